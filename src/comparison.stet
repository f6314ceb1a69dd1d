// How each set differs between two catalogs. Sets are matched by name, and codes by id.

import ./catalog { Catalog }
import ./cause_truth { is_change }
import ./expansion { Verdict }
import ./list_helpers { in_order, is_ascending }
import ./outdated { OutdatedRule, bear_on, outdated_for_each }
import ./sides { Side, Sides }
import ./vocabulary { Code }

// `code` is from the newer release, unless that has dropped it. A verdict is none where the catalog
// lacks the code or the set.
pub data Change { code: Code, before: Verdict?, after: Verdict? }

// Whether the set is defined in both catalogs, only the newer or only the older.
pub type Presence = in_both | added | removed

// Each list of changes is in order of id.
pub data SetChanges {
  set: Text,
  presence: Presence,
  entered: List<Change>,
  left: List<Change>,
  // Codes that now need review, and didn't. One that was a member is in `left` too.
  flagged: List<Change>,
  // Codes that needed review, and no longer do. One that's now a member is in `entered` too.
  cleared: List<Change>,
  // Members that have been retired, and still belong through their replacements or by being kept.
  retired: List<Change>,
  // Those that bear on the set in the newer catalog, in order of line.
  outdated_rules: List<OutdatedRule>,
}

// Whether `changes` has just the codes that get this verdict in one catalog and not in the other.
pub spec fn lists_exactly(
  changes: [Change],
  set: Str,
  verdict: Verdict,
  here: Catalog,
  there: Catalog,
) -> Bool {
  every id: Text {
    (any change in changes { change.code.id == id })
      == (here.verdict_on(set, id) == verdict and there.verdict_on(set, id) != verdict)
  }
}

// Whether a code is a member in both catalogs, and was retired between them.
pub spec fn stays_though_retired(set: Str, id: Str, before: Catalog, after: Catalog) -> Bool {
  before.verdict_on(set, id) == :member
    and after.verdict_on(set, id) == :member
    and before.vocabulary.code_with(id)?.is_retired == false
    and after.vocabulary.code_with(id)?.is_retired == true
}

// Whether each change has its code's real entry and verdicts, and they're in order with no repeats.
pub spec fn is_accurate(changes: [Change], set: Str, before: Catalog, after: Catalog) -> Bool {
  is_ascending(changes.map(change => change.code.id)) and every change in changes {
    id = change.code.id
    change.before == before.verdict_on(set, id)
      and change.after == after.verdict_on(set, id)
      and (after.vocabulary.code_with(id) else before.vocabulary.code_with(id)) == change.code
  }
}

pub spec fn SetChanges.is_exact(self, before: Catalog, after: Catalog) -> Bool {
  (@presence is :added) == not before.set_numbers.has(@set)
    and (@presence is :removed) == not after.set_numbers.has(@set)
    and lists_exactly(@entered, @set, :member, after, before)
    and lists_exactly(@left, @set, :member, before, after)
    and lists_exactly(@flagged, @set, :needs_review, after, before)
    and lists_exactly(@cleared, @set, :needs_review, before, after)
    and every id: Text {
      (any change in @retired { change.code.id == id })
        == stays_though_retired(@set, id, before, after)
    }
    and is_accurate(@entered, @set, before, after)
    and is_accurate(@left, @set, before, after)
    and is_accurate(@flagged, @set, before, after)
    and is_accurate(@cleared, @set, before, after)
    and is_accurate(@retired, @set, before, after)
}

pub spec fn SetChanges.has_its_warnings(self, after: Catalog) -> Bool {
  set = after.set_numbers.get(@set) else return @outdated_rules.is_empty()
  bear_on(@outdated_rules, after, set)
}

// The changes to every set of either catalog, even one that has none, in order of name.
pub fn compare_sets(before: Catalog, after: Catalog) -> List<SetChanges> {
  claim every changes in result { changes.is_exact(before, after) }
  claim every changes in result { changes.has_its_warnings(after) }
  claim every name: Text {
    (any changes in result { changes.set == name })
      == (before.set_numbers.has(name) or after.set_numbers.has(name))
  }

  claim is_ascending(result.map(changes => changes.set))

  sides = Sides(before, after)
  outdated = outdated_for_each(after)
  set_names(before, after).map(name => compare_set(name, sides, outdated))
}

// The sets of either catalog, in order.
pub fn set_names(before: Catalog, after: Catalog) -> List<Text> {
  claim every name: Text {
    result.has(name) == (before.set_numbers.has(name) or after.set_numbers.has(name))
  }

  claim is_ascending(result)

  in_order(before.set_numbers.keys() + after.set_numbers.keys())
}

// The codes that entered, left, were flagged or were cleared, once each and in order of id.
pub fn changes_in(set: Str, sides: Sides) -> List<Change> {
  spec before = sides.older.here
  spec after = sides.newer.here
  claim every id: Text {
    (any change in result { change.code.id == id }) == is_change(set, id, before, after)
  }

  claim is_accurate(result, set, before, after)

  ids = only_here(sides.newer, set, :member)
    + only_here(sides.older, set, :member)
    + only_here(sides.newer, set, :needs_review)
    + only_here(sides.older, set, :needs_review)
  describe(in_order(ids), set, sides.older.here, sides.newer.here)
}

// `outdated` has the rules that bear on each set of the newer catalog.
fn compare_set(set: Str, sides: Sides, outdated: [List<OutdatedRule>]) -> SetChanges {
  proved require sides.older.here.set_numbers.has(set) or sides.newer.here.set_numbers.has(set)
  proved require outdated.size == sides.newer.here.definitions.size
  proved require every number, entries in outdated { bear_on(entries, sides.newer.here, number) }
  claim result.set == set and result.has_its_warnings(sides.newer.here)
  claim result.is_exact(sides.older.here, sides.newer.here)

  before = sides.older.here
  after = sides.newer.here
  SetChanges {
    set,
    presence: presence(before.set_numbers.has(set), after.set_numbers.has(set)),
    entered: describe(only_here(sides.newer, set, :member), set, before, after),
    left: describe(only_here(sides.older, set, :member), set, before, after),
    flagged: describe(only_here(sides.newer, set, :needs_review), set, before, after),
    cleared: describe(only_here(sides.older, set, :needs_review), set, before, after),
    retired: describe(retired_only_here(sides.newer, set), set, before, after),
    outdated_rules: if after.set_numbers.get(set) is some(number) { outdated[number] } else { [] },
  }
}

table presence(was_defined: Bool, is_defined: Bool) -> Presence {
  false | _     => :added
  true  | false => :removed
  true  | true  => :in_both
}

// The ids that get this verdict here, and not there.
fn only_here(side: Side, set: Str, verdict: Verdict) -> List<Text> {
  require verdict is not :not_member
  claim every id: Text {
    result.has(id)
      == (side.here.verdict_on(set, id) == verdict and side.there.verdict_on(set, id) != verdict)
  }

  claim is_ascending(result)

  number = side.here.set_numbers.get(set) else return []
  other_number: Size? = side.there.set_numbers.get(set)
  codes = side.here.codes_with(number, verdict)
    .filter(code => side.verdict_there(other_number, code) != verdict)
  side.here.vocabulary.sorted_ids(codes)
}

// The ids that are members on both sides, and are retired here but active there.
fn retired_only_here(side: Side, set: Str) -> List<Text> {
  claim every id: Text {
    result.has(id) == stays_though_retired(set, id, side.there, side.here)
  }

  claim is_ascending(result)

  number = side.here.set_numbers.get(set) else return []
  other_number: Size? = side.there.set_numbers.get(set)
  codes = side.here.codes_with(number, :member).filter(code => {
    side.here.vocabulary.codes[code].is_retired
      and side.verdict_there(other_number, code) == :member
      and side.counterparts[code] is some(other)
      and not side.there.vocabulary.codes[other].is_retired
  })

  prove every id: Text {
    if stays_though_retired(set, id, side.there, side.here) {
      side.here.vocabulary.numbers.get(id) is some(code) and codes.has(code)
    }
  }

  side.here.vocabulary.sorted_ids(codes)
}

fn describe(ids: [Text], set: Str, before: Catalog, after: Catalog) -> List<Change> {
  claim every id: Text {
    (any change in result { change.code.id == id }) == ids.has(id)
  }

  claim if is_ascending(ids) { is_accurate(result, set, before, after) }

  ids.map(id => {
    vocabulary = if after.vocabulary.numbers.has(id) { after.vocabulary } else { before.vocabulary }
    Change {
      code: vocabulary.codes[vocabulary.numbers[id]],
      before: before.look_up(set, id),
      after: after.look_up(set, id),
    }
  })
}
