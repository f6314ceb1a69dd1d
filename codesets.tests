import ./src/comparison { Change }
import ./tests/fixtures { hospital_sets, release_2026, release_2027 }

test "all blood tests except bedside ones" {
  hospital = compile(each(release_2026, release_2027), hospital_sets)
  expect check(hospital, "lab-blood", "GLU-LAB") == :member
  expect check(hospital, "lab-blood", "CBC") == :member
  expect check(hospital, "lab-blood", "GLU-METER") == :not_member
  expect check(hospital, "lab-blood", "DIP") == :not_member
  expect check(hospital, "lab-blood", "GLU") == :needs_review
}

test "a misspelled name gets no verdict" {
  hospital = compile(release_2026, hospital_sets)
  expect check(hospital, "lab-blood", each("cbc", "CBC ", "")) fails :code
  expect check(hospital, "blood", "CBC") fails :set
  expect explain(hospital, "lab-blood", "cbc") fails :code
  expect list_codes(hospital, "blood") fails :set
}

test "sets and their codes are listed in order" {
  hospital = compile(release_2027, hospital_sets)
  expect release(hospital) == "2027"
  expect list_sets(hospital).map(set => set.name) == ["bedside", "lab-blood", "urine"]

  listing = list_codes(hospital, "lab-blood")
  expect listing.members.map(code => code.id) == ["CBC", "FBC", "GLU-LAB", "LAC-LAB", "TROP"]
  expect listing.needs_review.map(code => code.id) == ["GLU", "LAC"]
}

test "a rule on a set's own line is part of its title" {
  sets = "set lab Blood tests exclude branch BEDSIDE\ninclude code GLU-METER"
  expect list_sets(compile(release_2026, sets))
    == [SetInfo { name: "lab", title: "Blood tests exclude branch BEDSIDE" }]
}

test "an exclusion belongs to its own set, and wins over any set that's included there" {
  hospital = compile(release_2026, concat([
    hospital_sets,
    """
      set wider
        include set lab-blood
        include code GLU-METER
      set narrower
        include set wider
        exclude branch BEDSIDE
      """,
  ]))

  expect check(hospital, "wider", "GLU-METER") == :member
  expect check(hospital, "narrower", "GLU-METER") == :not_member

  // The doubt in lab-blood isn't inherited, since both replacements belong here.
  expect check(hospital, "wider", "GLU") == :member
}

fn why(vocabulary_file: [u8], code: Str) -> List<Text> {
  explain(compile(vocabulary_file, hospital_sets), "lab-blood", code).reasons
    .map(reason => reason.text)
}

expect why(release_2026, "LAB") == ["LAB isn't included by any rule of lab-blood"]
expect why(release_2027, "BLEED") == ["BLEED is retired, with no replacement"]

test "an exclusion is explained first, then what it overruled, then the set that it names" {
  expect why(release_2027, "GAS") == [
    `GAS is kept out of lab-blood by "exclude set bedside" (line 3)`,
    `GAS would otherwise be in lab-blood by "include descendants BLOOD" (line 2): BLOOD > GAS`,
    `GAS is in bedside by "include descendants BEDSIDE" (line 6): POC > GAS, where POC replaces BEDSIDE`,
  ]
}

test "a review is explained by each replacement" {
  expect why(release_2026, "GLU") == [
    "GLU is retired, and replaced by GLU-LAB (member), GLU-METER (not a member)",
    `GLU-LAB is in lab-blood by "include descendants BLOOD" (line 2): BLOOD > GLU-LAB`,
    `GLU-METER is kept out of lab-blood by "exclude set bedside" (line 3)`,
    `GLU-METER would otherwise be in lab-blood by "include descendants BLOOD" (line 2): BLOOD > GLU-METER`,
    `GLU-METER is in bedside by "include descendants BEDSIDE" (line 6): BEDSIDE > GLU-METER`,
  ]
}

test "of a retired code's replacements, a reason starts from the nearest" {
  codes = """
    release 1
    code TOP
    code MIDDLE
      parent TOP
    code LEAF
      parent MIDDLE
    retired OLD
      replacement TOP
      replacement MIDDLE
    """

  expect explain(compile(codes, "set s\ninclude branch OLD"), "s", "LEAF").reasons[0].text
    == `LEAF is in s by "include branch OLD" (line 2): MIDDLE > LEAF, where MIDDLE replaces OLD`
}

test "paths that meet again don't multiply the reasons" {
  var sets = "set s0\ninclude code A\n"
  for level in 1..=60 {
    sets.add("set s{level}\n" + "include set s{level - 1}\n".repeat(2))
  }

  expect explain(compile("release 1\ncode A", sets), "s60", "A").reasons.size == 121
}

fn ids(changes: [Change]) -> List<Text> { changes.map(change => change.code.id) }

test "a new release moves, splits, renames, withdraws and adds codes" {
  changes = compare(compile(release_2026, hospital_sets), compile(release_2027, hospital_sets))
  [bedside, blood, urine] = changes else panic("there are three sets")
  expect ids(bedside.entered) == ["GAS", "LAC-METER"] and bedside.left.is_empty()
  expect ids(blood.entered) == ["FBC", "LAC-LAB", "TROP"]
  expect ids(blood.left) == ["BLEED", "GAS", "LAC"]
  expect ids(blood.flagged) == ["LAC"]
  expect ids(blood.retired) == ["CBC"]
  expect urine.entered.is_empty() and urine.left.is_empty()
}

test "a set that only one catalog defines gains or loses all of its members" {
  codes = "release 1\ncode A"
  changes =
    compare(compile(codes, "set s\ninclude code A"), compile(codes, "set t\ninclude code A"))
  [removed, added] = changes else panic("there are two sets")
  expect removed.presence == :removed and ids(removed.left) == ["A"]
  expect added.presence == :added and ids(added.entered) == ["A"]
}
