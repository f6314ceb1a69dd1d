// The changes between two catalogs, grouped by cause, so that each edit can be reviewed once.

import ./catalog { Catalog }
import ./comparison { Change, changes_in, set_names }
import ./difference { Difference }
import ./tracer { Tracer }

pub data SetChange { set: Text, change: Change }

// A cause, with a sentence that states it. Its changes are in order of set, and then of id.
pub data CauseGroup { cause: Difference, text: Text, changes: List<SetChange> }

pub fn trace_all(before: Catalog, after: Catalog) -> List<CauseGroup> {
  var tracer = Tracer(before, after)
  changes = set_names(before, after).flat_map(set => set_changes(tracer, set))

  var codes = List.filled(after.definitions.size, List<Size>())
  for changed in changes {
    set = after.set_numbers.get(changed.set) else continue
    code = after.vocabulary.numbers.get(changed.change.code.id) else continue
    codes[set].push(code)
  }

  // A set has a higher number than those that it uses.
  for set, changed in codes { tracer.trace(set, changed) }

  group(tracer, changes)
}

// The sets that this one uses are traced only for the codes that changed in it.
pub fn trace_one(before: Catalog, after: Catalog, name: Str) -> List<CauseGroup> {
  var tracer = Tracer(before, after)
  changes = set_changes(tracer, name)
  if after.set_numbers.get(name) is some(set) and before.set_numbers.has(name) {
    codes = changes.filter_map(changed => after.vocabulary.numbers.get(changed.change.code.id))

    // A retired code's causes come from its replacements in the same set, and from no other set.
    active = codes.filter(code => not after.vocabulary.codes[code].is_retired)
    for used in after.used_sets.walk(set).nodes[1..].sorted() { tracer.trace(used, active) }
    tracer.trace(set, codes)
  }

  group(tracer, changes)
}

fn set_changes(tracer: Tracer, set: Str) -> List<SetChange> {
  changes_in(set, tracer.older, tracer.newer).map(change => SetChange { set, change })
}

// The cause with the most changes comes first, and ties are in order of sentence.
fn group(tracer: Tracer, changes: [SetChange]) -> List<CauseGroup> {
  var by_cause = Map<Difference, List<SetChange>>()
  for changed in changes {
    for cause in tracer.causes_of(changed.set, changed.change.code.id) {
      by_cause.get_or_insert(cause, []).push(changed)
    }
  }

  var groups =
    by_cause.map((cause, listed) => CauseGroup { cause, text: cause.sentence(), changes: listed })
  groups.sort_by(each => (-each.changes.size, each.text[..]))
  groups
}
