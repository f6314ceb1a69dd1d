// The rule "keep code X", in a release that has withdrawn BLEED and CLOT.

import ../codesets { compare, compile, explain, list_codes, outdated_rules, trace_changes }
import ../src/catalog { Catalog }
import ../src/outdated { OutdatedRule }
import ./fixtures { lab_sets, withdrawing_release }

fn with_lab(rules: Str, vocabulary: Str = withdrawing_release) -> Catalog {
  compile(vocabulary, lab_sets(rules))
}

// The members, and then the codes that need review, each with a question mark.
fn listed(hospital: Catalog, set: Str) -> List<Text> {
  listing = list_codes(hospital, set)
  listing.members.map(code => code.id) + listing.needs_review.map(code => "{code.id}?")
}

test "keeping a code that isn't withdrawn includes it, and needs no other rule" {
  hospital = compile(withdrawing_release, "set old\nkeep code GAS\nkeep code CBC\nkeep code IVY")
  expect listed(hospital, "old") == ["CBC", "FBC", "GAS"]
  expect outdated_rules(hospital) == [
    OutdatedRule { set: "old", line: 3, rule: "keep code CBC", affected_codes: ["FBC"] },
    OutdatedRule { set: "old", line: 4, rule: "keep code IVY", affected_codes: [] },
  ]
}

test "a withdrawn code belongs where it's kept, and the codes that it replaces follow it" {
  hospital = with_lab("keep code BLEED")
  set = each("lab", "all")
  expect listed(hospital, set) == ["BLEED", "GAS", "IVY", "COAG?"]
  expect listed(hospital, "other") == ["BLOOD", "GAS"]
  expect outdated_rules(hospital).is_empty()
  expect listed(with_lab("keep code BLEED\nkeep code CLOT"), set)
    == ["BLEED", "CLOT", "COAG", "GAS", "IVY"]
}

test "no other rule brings in a withdrawn code, and each is still outdated" {
  rule = each("include code BLEED", "include branch BLEED", "include code IVY", "keep code COAG")
  expect listed(with_lab(rule), "all") == ["GAS"]
  expect outdated_rules(with_lab("keep code BLEED\n{rule}"))
    == [OutdatedRule { set: "lab", line: 4, rule, affected_codes: [] }]
}

test "an exclusion wins over keep, in the set that keeps the code or in one that includes it" {
  exclusion = "exclude {each("code BLEED", "branch BLEED", "code IVY", "branch COAG", "set ward")}"
  rules = "{exclusion}\nset ward\nkeep code BLEED"
  expect listed(with_lab("keep code BLEED\n{rules}"), "all") == ["GAS"]
  expect listed(with_lab("include set ward\n{rules}"), "all") == ["GAS"]
}

test "an exclusion that doesn't cover a kept code leaves it in" {
  exclusion = "exclude {each("descendants BLEED", "descendants IVY", "code CLOT", "code CBC")}"
  expect listed(with_lab("keep code BLEED\n{exclusion}"), "lab") == ["BLEED", "GAS", "IVY", "COAG?"]
}

test "a member that's withdrawn and kept is compared as retired, and hasn't left" {
  before = with_lab("keep code BLEED", withdrawing_release.replace("retired BLEED", "code BLEED"))
  [all, lab, _] = compare(before, with_lab("keep code BLEED")) else panic("there are three sets")
  for changes in [all, lab] {
    expect changes.retired.map(change => change.code.id) == ["BLEED"]
    expect changes.left.is_empty() and changes.entered.is_empty()
  }
}

fn why(rules: Str, set: Str, code: Str) -> List<Text> {
  explain(with_lab(rules), set, code).reasons.map(reason => reason.text)
}

test "a kept code's reasons cite the rules that bring it in" {
  expect why("keep code BLEED\ninclude code BLEED", "lab", "COAG") == [
    "COAG is retired, and replaced by BLEED (member), CLOT (not a member)",
    `BLEED is in lab by "keep code BLEED" (line 3)`,
    "CLOT is retired, with no replacement",
  ]

  expect why("keep code BLEED", "all", "BLEED") == [
    `BLEED is in all by "include set lab" (line 5)`,
    `BLEED is in lab by "keep code BLEED" (line 3)`,
  ]
}

test "a withdrawn code has one reason if no set that's used keeps it" {
  expect why("keep code BLEED", "other", "BLEED") == ["BLEED is retired, with no replacement"]
  expect why("exclude code BLEED", "all", "BLEED") == ["BLEED is retired, with no replacement"]
}

test "a kept code's reasons cite the exclusion that wins" {
  rules = "keep code BLEED\nexclude code IVY"
  in_lab: List<Text> = [
    `BLEED is kept out of lab by "exclude code IVY" (line 4), where BLEED replaces IVY`,
    `BLEED would otherwise be in lab by "keep code BLEED" (line 3)`,
  ]

  expect why(rules, "lab", "BLEED") == in_lab
  expect why(rules, "all", "BLEED") == ["BLEED is retired, with no replacement"] + in_lab
}

// Each cause, with the codes that it changed in the set.
fn causes_in(set: Str, before: Catalog, after: Catalog) -> List<Text> {
  trace_changes(before, after, set).map(group => {
    "{group.text}: {group.changes.map(changed => changed.change.code.id).join(" ")}"
  })
}

test "the rule that keeps a code is the cause, and not one that only includes it" {
  (without, kept) = (with_lab("include code BLEED"), with_lab("keep code BLEED\nkeep code IVY"))
  set = each("lab", "all")
  expect causes_in(set, without, kept)
    == [`set lab gained the rule "keep code BLEED": BLEED COAG IVY`]
  expect causes_in(set, kept, without)
    == [`set lab lost the rule "keep code BLEED": BLEED COAG IVY`]
}

test "an exclusion is the cause if it comes to cover a kept code" {
  rules = "keep code BLEED\nexclude code CBC"
  expect causes_in("all", with_lab(rules), with_lab("keep code BLEED\nexclude code IVY"))
    == [`set lab gained the rule "exclude code IVY": BLEED COAG IVY`]

  relinked = withdrawing_release.replace("replacement FBC", "replacement BLEED")
  expect causes_in("all", with_lab(rules), with_lab(rules, relinked))
    == ["CBC gained the replacement BLEED: BLEED COAG IVY"]
}

test "a kept code that's withdrawn in only one release changes by its replacements" {
  replaced = withdrawing_release.replace("retired BLEED", "retired BLEED\nreplacement FBC")
  (before, after) = (with_lab("keep code BLEED"), with_lab("", replaced))
  expect causes_in("all", before, after) == ["BLEED gained the replacement FBC: BLEED COAG IVY"]
  expect causes_in("all", after, before) == ["BLEED lost the replacement FBC: BLEED COAG IVY"]
}
