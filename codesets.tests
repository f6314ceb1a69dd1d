const release_2026: [u8] = embed "examples/2026.vocab"
const release_2027: [u8] = embed "examples/2027.vocab"
const hospital_sets: [u8] = embed "examples/hospital.sets"

test "all blood tests except bedside ones" {
  hospital = compile(each(release_2026, release_2027), hospital_sets)
  expect check(hospital, "lab-blood", "GLU-LAB") == :member
  expect check(hospital, "lab-blood", "CBC") == :member
  expect check(hospital, "lab-blood", "GLU-METER") == :not_member
  expect check(hospital, "lab-blood", "DIP") == :not_member
  expect check(hospital, "lab-blood", "GLU") == :needs_review
}

test "a misspelled name gets no verdict" {
  hospital = compile(release_2026, hospital_sets)
  expect check(hospital, "lab-blood", each("cbc", "CBC ", "")) fails :code
  expect check(hospital, "blood", "CBC") fails :set
  expect list_codes(hospital, "blood") fails :set
}

test "sets and their codes are listed in order" {
  hospital = compile(release_2027, hospital_sets)
  expect release(hospital) == "2027"
  expect list_sets(hospital).map(set => set.name) == ["bedside", "lab-blood", "urine"]

  listing = list_codes(hospital, "lab-blood")
  expect listing.members.map(code => code.id) == ["CBC", "FBC", "GLU-LAB", "LAC-LAB", "TROP"]
  expect listing.needs_review.map(code => code.id) == ["GLU", "LAC"]
}

test "an exclusion belongs to its own set, and wins over any set that's included there" {
  hospital = compile(release_2026, concat([
    hospital_sets,
    """
      set wider
        include set lab-blood
        include code GLU-METER
      set narrower
        include set wider
        exclude branch BEDSIDE
      """,
  ]))

  expect check(hospital, "wider", "GLU-METER") == :member
  expect check(hospital, "narrower", "GLU-METER") == :not_member

  // The doubt in lab-blood isn't inherited, since both replacements belong here.
  expect check(hospital, "wider", "GLU") == :member
}
