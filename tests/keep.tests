// The rule "keep code X", in a release that has withdrawn BLEED and CLOT.

import ../codesets { compile, list_codes, outdated_rules }
import ../src/catalog { Catalog }
import ../src/outdated { OutdatedRule }

const release_2 = """
  release 2
  code BLOOD
  code FBC
  code GAS
    parent BLOOD
  retired BLEED
  retired CLOT
  retired CBC
    replacement FBC
  retired IVY
    replacement BLEED
  retired COAG
    replacement BLEED
    replacement CLOT
  """

// `rules` start on line 3.
fn with_lab(rules: Str, vocabulary: Str = release_2) -> Catalog {
  compile(vocabulary, """
    set lab
      include descendants BLOOD
      {rules}
    set all
      include set lab
    set other
      include branch BLOOD
    """)
}

// The members, and then the codes that need review, each with a question mark.
fn listed(hospital: Catalog, set: Str) -> List<Text> {
  listing = list_codes(hospital, set)
  listing.members.map(code => code.id) + listing.needs_review.map(code => "{code.id}?")
}

test "keeping a code that isn't withdrawn includes it, and needs no other rule" {
  hospital = compile(release_2, "set old\nkeep code GAS\nkeep code CBC\nkeep code IVY")
  expect listed(hospital, "old") == ["CBC", "FBC", "GAS"]
  expect outdated_rules(hospital) == [
    OutdatedRule { set: "old", line: 3, rule: "keep code CBC", current_codes: ["FBC"] },
    OutdatedRule { set: "old", line: 4, rule: "keep code IVY", current_codes: [] },
  ]
}

fn refusal(rule: Str) -> Text {
  _ = with_lab(rule) catch mistake { return "{mistake.line}: {mistake.message}" }
  "accepted"
}

test "any other form of keep is refused with its line" {
  expect refusal("keep") == "3: expected code"
  expect refusal("keep BLEED") == `3: expected code, not "BLEED"`
  expect refusal("keep branch BLEED") == `3: expected code, not "branch"`
  expect refusal("keep descendants BLOOD") == `3: expected code, not "descendants"`
  expect refusal("keep set other") == `3: expected code, not "set"`
  expect refusal("keep code") == "3: expected a code"
  expect refusal("keep code BLEED CLOT") == `3: expected the end of the line, not "CLOT"`
  expect refusal("keep code NOPE") == "3: unknown code NOPE"
}
