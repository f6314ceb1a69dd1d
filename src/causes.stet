// The changes between two catalogs, grouped by cause, so that each edit can be reviewed once.

import ./catalog { Catalog }
import ./cause_truth { are_in_order, are_true, is_change, is_real, is_true_change, lists }
import ./comparison { Change, changes_in, set_names }
import ./difference { Difference }
import ./sides { Sides }
import ./tracer { Tracer }

pub data SetChange { set: Text, change: Change }

// A cause, with a sentence that states it. Its changes are in order of set, and then of id.
pub data CauseGroup { cause: Difference, text: Text, changes: List<SetChange> }

pub fn trace_all(before: Catalog, after: Catalog) -> List<CauseGroup> {
  claim are_true(result, before, after) and are_in_order(result)
  claim every set: Text {
    every id: Text { lists(result, set, id) == is_change(set, id, before, after) }
  }

  var tracer = Tracer(before, after)
  changes = set_names(before, after).flat_map(set => set_changes(tracer.sides, set))

  var codes = List.filled(after.definitions.size, List<Size>())
  for changed in changes {
    set = after.set_numbers.get(changed.set) else continue
    code = after.vocabulary.numbers.get(changed.change.code.id) else continue
    codes[set].push(code)
  }

  // A set has a higher number than those that it uses.
  for set, changed in codes { tracer.trace(set, changed) }

  group(tracer, changes)
}

// The sets that this one uses are traced only for the codes that changed in it.
pub fn trace_one(before: Catalog, after: Catalog, name: Str) -> List<CauseGroup> {
  claim are_true(result, before, after) and are_in_order(result)
  claim every set: Text {
    every id: Text {
      lists(result, set, id) == (set == name and is_change(set, id, before, after))
    }
  }

  var tracer = Tracer(before, after)
  changes = set_changes(tracer.sides, name)
  if after.set_numbers.get(name) is some(set) and before.set_numbers.has(name) {
    codes = changes.filter_map(changed => after.vocabulary.numbers.get(changed.change.code.id))

    // A replaced code's causes come from its replacements in the same set, and from no other set.
    final = codes.filter(code => after.vocabulary.is_final(code))
    for used in after.used_sets.walk(set).nodes[1..].sorted() { tracer.trace(used, final) }
    tracer.trace(set, codes)
  }

  group(tracer, changes)
}

fn set_changes(sides: Sides, set: Str) -> List<SetChange> {
  spec before = sides.older.here
  spec after = sides.newer.here
  claim every changed in result {
    changed.set == set and is_true_change(changed, before, after)
  }

  claim every id: Text {
    if is_change(set, id, before, after) {
      any changed in result { changed.change.code.id == id }
    }
  }

  changes_in(set, sides).map(change => SetChange { set, change })
}

// The cause with the most changes comes first, and ties are in order of sentence.
fn group(tracer: Tracer, changes: [SetChange]) -> List<CauseGroup> {
  spec before = tracer.sides.older.here
  spec after = tracer.sides.newer.here
  proved require every changed in changes { is_true_change(changed, before, after) }
  claim are_true(result, before, after) and are_in_order(result)
  claim every changed in changes { lists(result, changed.set, changed.change.code.id) }
  claim every each in result {
    every changed in each.changes { changes.has(changed) }
  }

  var by_cause = Map<Difference, List<SetChange>>()
  for at, changed in changes {
    invariant every cause, listed in by_cause {
      is_real(cause, before, after)
        and not listed.is_empty()
        and every each in listed { changes.has(each) }
    }

    invariant every done in changes[..at] {
      any _, listed in by_cause { listed.has(done) }
    }

    causes = tracer.causes_of(changed.set, changed.change.code.id)
    add_under_each(edit by_cause, causes, changed)
    prove by_cause.has(causes[0]) and by_cause[causes[0]].has(changed)
  }

  var groups = by_cause.keys()
    .map(cause => CauseGroup { cause, text: cause.sentence(), changes: by_cause[cause] })

  groups.sort_by(each => (-each.changes.size, each.text[..]))
  groups
}

fn add_under_each(
  edit by_cause: Map<Difference, List<SetChange>>,
  causes: [Difference],
  changed: SetChange,
) {
  claim every cause in causes { by_cause.has(cause) and by_cause[cause].has(changed) }
  claim every cause, listed in old by_cause {
    by_cause.has(cause) and every each in listed { by_cause[cause].has(each) }
  }

  claim every cause, listed in by_cause {
    (causes.has(cause) or (old by_cause).has(cause)) and every each in listed {
      each == changed or ((old by_cause).has(cause) and (old by_cause)[cause].has(each))
    }
  }

  for cause in causes { by_cause.get_or_insert(cause, []).push(changed) }
}
