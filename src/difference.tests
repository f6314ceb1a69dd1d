import ../codesets { compile }
import ./sides { Sides }

const older_codes = """
  release 1
  code A
  code B
    parent A
  code C
    parent A
  retired R
    replacement A
    replacement B
  retired GONE
  """

const newer_codes = """
  release 2
  retired R
    replacement A
  code NEW
  code B
    parent A
    parent NEW
  code A
  retired C
  """

fn said(difference: Difference?) -> Text? { difference.map(found => found.sentence()) }

test "a link is missing if the other release lacks it, or either of its codes" {
  sets = "set s\ninclude code A"
  (before, after) = (compile(older_codes, sets), compile(newer_codes, sets))
  sides = Sides(before, after)
  (older, newer) = (sides.older, sides.newer)
  (was, now) = (before.vocabulary.numbers, after.vocabulary.numbers)
  expect missing_parent(older, was["B"], was["A"]) is none
  expect said(missing_parent(older, was["C"], was["A"])) == "C lost the parent A"
  expect said(missing_parent(newer, now["B"], now["NEW"])) == "B gained the parent NEW"
  expect missing_replacement(newer, now["R"], now["A"]) is none
  expect said(missing_replacement(older, was["R"], was["B"])) == "R lost the replacement B"
}

test "a code was retired or reinstated only if both releases have it" {
  sets = "set s\ninclude code A"
  (before, after) = (compile(older_codes, sets), compile(newer_codes, sets))
  was = before.vocabulary.numbers
  (forward, backward) = (Sides(before, after), Sides(after, before))
  expect said(retirement(forward.older, was["C"])) == "C was retired"
  expect said(retirement(backward.newer, was["C"])) == "C was reinstated"

  code = was[each("A", "R", "GONE")]
  expect retirement(forward.older, code) is none and retirement(backward.newer, code) is none
}

test "a rule is matched by its three words, whatever its line or spacing" {
  before = compile(older_codes, """
    set s
      include code A
      include branch B
      include code C
      include set t
      keep code A
      keep code B
    set t
      include code A
    """)

  after = compile(newer_codes, """
    set t
      include code B
    set s
      include set t
      exclude code C
      include descendants B
      include   code   A  # As before.
      keep code B
    """)

  rules = compared_rules(Sides(before, after).older, "s", :include)
  expect rules.map(rule => said(rule.missing) else "in both") == [
    "in both",
    `set s lost the rule "include branch B"`,
    `set s lost the rule "include code C"`,
    "in both",
    `set s lost the rule "keep code A"`,
    "in both",
  ]
}
