// Which rules are outdated, which codes their warnings name, and which answers they come with.

import ../codesets { compare, compile, explain, list_codes, outdated_rules }
import ../src/catalog { Catalog }
import ../src/outdated { OutdatedRule }
import ./fixtures { hospital_sets, release_2026, release_2027, withdrawing_release }

expect outdated_rules(compile(release_2026, hospital_sets)).is_empty()

test "a rule that names a retired code is reported, with what it now applies to" {
  hospital = compile(release_2027, """
    set outer
      include set inner
      exclude branch BLEED
    set inner
      include code LAC
    """)

  expect outdated_rules(hospital) == [
    OutdatedRule { set: "outer", line: 3, rule: "exclude branch BLEED", affected_codes: [] },
    OutdatedRule {
      set: "inner",
      line: 5,
      rule: "include code LAC",
      affected_codes: ["LAC-LAB", "LAC-METER"],
    },
  ]
}

const definitions = """
  set lab-blood
    include descendants BLOOD
    exclude set bedside
  set bedside
    include descendants BEDSIDE
  set billable
    include set lab-blood
    include set bedside
  set urine
    include descendants URINE
  set counts
    include code CBC
  """

// This release splits one code and renames another.
const release_2 = """
  release 2
  code BLOOD
  code URINE
  code FBC
    parent BLOOD
  code METER
    parent BLOOD
  code DIP
    parent URINE
  retired BEDSIDE
    replacement METER
  retired CBC
    replacement FBC
  """

const line_5 = OutdatedRule {
  set: "bedside",
  line: 5,
  rule: "include descendants BEDSIDE",
  affected_codes: ["METER"],
}

const line_12 = OutdatedRule {
  set: "counts",
  line: 12,
  rule: "include code CBC",
  affected_codes: ["FBC"],
}

test "a code that an exclusion no longer keeps out is explained with a warning" {
  explanation = explain(compile(release_2, definitions), "lab-blood", "METER")
  expect explanation.verdict == :member and explanation.outdated_rules == [line_5]
}

test "another set's rule doesn't bear on a set, even if it names the code that's asked about" {
  hospital = compile(release_2, definitions)
  expect list_codes(hospital, "urine").outdated_rules.is_empty()
  explanation = explain(hospital, "urine", "CBC")
  expect explanation.verdict == :not_member and explanation.outdated_rules.is_empty()
}

test "a rule that's reached in two ways is given once, whatever the code" {
  hospital = compile(release_2, definitions)
  expect list_codes(hospital, "billable").outdated_rules == [line_5]
  explanation = explain(hospital, "billable", "DIP")
  expect explanation.verdict == :not_member and explanation.outdated_rules == [line_5]
}

test "the rules come in order of line, and not in the order that they're reached" {
  hospital = compile(
    release_2,
    definitions + "\nset all\nexclude code CBC\ninclude set counts\ninclude set billable",
  )

  line_14 = OutdatedRule { set: "all", line: 14, rule: "exclude code CBC", affected_codes: ["FBC"] }
  listing = list_codes(hospital, "all")
  expect listing.members.map(code => code.id) == ["BEDSIDE", "METER"]
  expect listing.outdated_rules == [line_5, line_12, line_14]
  expect list_codes(hospital, "counts").outdated_rules == [line_12]
}

test "a rule that's written twice is given for each of its lines" {
  hospital = compile(release_2, "set s\ninclude code CBC\ninclude code CBC")
  expect list_codes(hospital, "s").outdated_rules.map(entry => entry.line) == [2, 3]
}

fn warnings(before: Catalog, after: Catalog) -> List<(Text, List<OutdatedRule>)> {
  compare(before, after).map(changes => (changes.set, changes.outdated_rules))
}

test "a comparison has the second catalog's outdated rules, even for a set that's unchanged" {
  hospital = compile(release_2, definitions)
  mended = compile(
    release_2,
    definitions
      .replace("include descendants BEDSIDE", "include code METER")
      .replace("set counts\n  include code CBC", ""),
  )

  expect compare(hospital, mended)[2].presence == :removed
  expect warnings(hospital, mended)
    == [("bedside", []), ("billable", []), ("counts", []), ("lab-blood", []), ("urine", [])]

  expect compare(mended, hospital)[2].presence == :added
  expect warnings(each(mended, hospital), hospital) == [
    ("bedside", [line_5]),
    ("billable", [line_5]),
    ("counts", [line_12]),
    ("lab-blood", [line_5]),
    ("urine", []),
  ]
}

// What each outdated rule now applies to, if the set "all" has these rules.
fn targets(lab_rules: Str, all_rules: Str) -> List<Text> {
  vocabulary = "{withdrawing_release}\nretired MIX\nreplacement FBC\nreplacement BLEED"
  hospital = compile(vocabulary, "set lab\n{lab_rules}\nset all\n{all_rules}")
  outdated_rules(hospital)
    .filter(entry => entry.set == "all")
    .map(entry => { entry.affected_codes.join(" ") })
}

test "an exclusion's warning names the withdrawn codes that it keeps out" {
  (rule, if_one_is_kept, if_both_are) = each(
    ("exclude code BLEED", "BLEED", "BLEED"),
    ("exclude branch BLEED", "BLEED", "BLEED"),
    ("exclude code IVY", "BLEED", "BLEED"),
    ("exclude code COAG", "BLEED", "BLEED CLOT"),
    ("exclude code MIX", "BLEED FBC", "BLEED FBC"),
    ("exclude code CLOT", "", "CLOT"),
    ("exclude descendants BLEED", "", ""),
    ("include code IVY", "", ""),
  )

  rules = "include set lab\n{rule}"
  expect targets("keep code BLEED", rules) == [if_one_is_kept]
  expect targets("keep code BLEED\nkeep code CLOT", rules) == [if_both_are]
}

test "a warning names a withdrawn code only if a rule of the same set would bring it in" {
  expect targets("keep code BLEED", "include code FBC\nexclude code BLEED") == [""]
  expect targets("include code BLEED", "include set lab\nexclude code BLEED") == [""]
  expect targets("keep code BLEED", "keep code BLEED\nexclude code BLEED") == ["BLEED"]
}

test "two exclusions of one kept code both name it" {
  expect targets("keep code BLEED", "include set lab\nexclude code BLEED\nexclude code IVY")
    == ["BLEED", "BLEED"]
}
