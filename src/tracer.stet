// Works out why a code's verdict in a set differs between two catalogs. README.md has the steps.

import ./catalog { Catalog }
import ./cause_truth { is_real, is_ruled_in_both }
import ./difference {
  Difference, has_replacements_there, missing_replacement, missing_replacements, retirement,
}
import ./list_helpers { distinct }
import ./route_laws { are_real, give_a_cause, is_selected }
import ./routes { Route, find_routes }
import ./selection { select }
import ./sides { Sides }

// One change's causes can come from others: the same code's in a set that's used, or a
// replacement's in the same set. So `traced` holds them, by the set's and the code's numbers in the
// newer catalog, and each is worked out once.
pub type Tracer { pub readonly sides: Sides, traced: Map<(Size, Size), List<Difference>> }
  claim every _, causes in @traced { are_causes(causes, @sides.older.here, @sides.newer.here) }

// Whether there's at least one, and they're all real.
pub spec fn are_causes(causes: [Difference], before: Catalog, after: Catalog) -> Bool {
  not causes.is_empty() and every cause in causes { is_real(cause, before, after) }
}

pub fn Tracer.new(before: Catalog, after: Catalog) -> Tracer {
  claim identical(result.sides.older.here, before) and identical(result.sides.newer.here, after)

  Tracer { sides: Sides(before, after), traced: Map() }
}

// The causes of a change, once it's been traced.
pub fn Tracer.causes_of(self, set: Str, id: Str) -> List<Difference> {
  claim are_causes(result, @sides.older.here, @sides.newer.here)

  (before, after) = (@sides.older.here, @sides.newer.here)
  match (before.set_numbers.has(set), after.set_numbers.has(set)) {
    (false, true) => return [:set_added(set)]
    (true, false) => return [:set_removed(set)]
    else => {}
  }

  match (before.vocabulary.numbers.has(id), after.vocabulary.numbers.has(id)) {
    (false, true) => return [:code_added(id)]
    (true, false) => return [:code_dropped(id)]
    else => {}
  }

  code = after.vocabulary.numbers[id]
  if retirement(@sides.newer, code) is some(difference) { return [difference] }
  @traced.get((after.set_numbers[set], code)) else panic("a change is traced before it's needed")
}

// Traces those of these codes that changed in a set, and that are active in both releases or
// retired in both. The sets that it uses must be traced first. The numbers are the newer catalog's.
pub fn Tracer.trace(edit self, set: Size, codes: [Size]) {
  after = @sides.newer.here
  name = after.definitions[set].name
  older_set = @sides.older.here.set_numbers.get(name) else return
  changed = codes.filter(code => {
    @sides.newer.verdict_there(older_set, code) is some(was)
      and was != after.expansions[set].verdict(code)
      and retirement(@sides.newer, code) is none
  })

  prove every code in changed { has_new_verdict(name, code, @sides.older.here, after) }
  ruled = changed.filter(code => not @is_replaced_in_either(code))
  prove every code in ruled {
    is_moved_by_rules(
      @sides,
      name,
      after.vocabulary.codes[code].id,
      has_entered: after.expansions[set].verdict(code) is :member,
    )
  } by {
    final_code_moves_by_rules(self, set, code)
  }

  entered = ruled.filter(code => after.expansions[set].verdict(code) is :member)
  left = ruled.filter(code => after.expansions[set].verdict(code) is not :member)
  replaced = changed.filter(code => @is_replaced_in_either(code))
  @trace_by_rules(name, entered, have_entered: true)
  @trace_by_rules(name, left, have_entered: false)

  // A code's replacements have lower numbers, so they're traced before it is.
  for code in replaced.sorted() { @traced[(set, code)] = @replacement_causes(name, code) }
}

fn Tracer.is_replaced_in_either(self, code: Size) -> Bool {
  not @sides.newer.here.vocabulary.is_final(code)
    or (@sides.newer.counterparts[code] is some(other)
      and not @sides.older.here.vocabulary.is_final(other))
}

// Whether both catalogs have the set and the code, and differ in the verdict but not in whether the
// code is retired.
spec fn has_new_verdict(set: Str, code: Size, before: Catalog, after: Catalog) -> Bool {
  entry = after.vocabulary.codes.get(code) else return false
  before.vocabulary.code_with(entry.id)?.is_retired == entry.is_retired
    and before.verdict_on(set, entry.id) is some(was)
    and after.verdict_on(set, entry.id) is some(now)
    and was != now
}

fn Tracer.trace_by_rules(edit self, set: Str, codes: [Size], have_entered: Bool) {
  proved require every code in codes {
    @sides.newer.here.vocabulary.codes.get(code) is some(entry)
      and is_moved_by_rules(@sides, set, entry.id, have_entered)
  }

  if codes.is_empty() { return }
  ids = @sides.newer.here.vocabulary.ids(codes)
  routes = deciding_routes(@sides, set, ids, have_entered)
  number = @sides.newer.here.set_numbers[set]
  for at, code in codes { @traced[(number, code)] = @route_causes(routes[at], ids[at]) }
}

// Whether a code is active in both releases or withdrawn in both, and has entered or left the set.
spec fn is_moved_by_rules(sides: Sides, set: Str, id: Str, has_entered: Bool) -> Bool {
  (before, after) = (sides.older.here, sides.newer.here)
  is_ruled_in_both(id, before.vocabulary, after.vocabulary)
    and before.verdict_on(set, id) is some(was)
    and after.verdict_on(set, id) is some(now)
    and (now is :member) == has_entered
    and (was is :member) != has_entered
}

// A final code is never flagged, so if its verdict changed, it has entered or left.
proof fn final_code_moves_by_rules(tracer: Tracer, set: Size, code: Size) {
  spec after = tracer.sides.newer.here

  require set < after.definitions.size
  require has_new_verdict(after.definitions[set].name, code, tracer.sides.older.here, after)
  require not tracer.is_replaced_in_either(code)

  claim is_moved_by_rules(
    tracer.sides,
    after.definitions[set].name,
    after.vocabulary.codes[code].id,
    has_entered: after.expansions[set].verdict(code) is :member,
  )
}

// The routes to the deciding rules of each of these codes, which have all entered or all left.
fn deciding_routes(sides: Sides, set: Str, ids: [Text], have_entered: Bool) -> List<List<Route>> {
  proved require every id in ids { is_moved_by_rules(sides, set, id, have_entered) }
  claim every routes in result { give_a_cause(routes) and are_real(sides.newer, routes) }

  inside = if have_entered { sides.newer } else { sides.older }
  outside = if have_entered { sides.older } else { sides.newer }
  catalog = outside.here
  rules = catalog.definitions[catalog.set_numbers[set]].rules
  included = select(catalog.vocabulary, catalog.expansions, rules, :include)
  not_included = ids.filter(id => not included.has(catalog.vocabulary.numbers[id]))

  exclusions = find_routes(outside, set, :exclude, ids)
  inclusions = find_routes(inside, set, :include, not_included)
  ids.map(id => {
    prove is_ruled_in_both(id, inside.here.vocabulary, inside.there.vocabulary)
    prove is_ruled_in_both(id, outside.here.vocabulary, outside.there.vocabulary)
    prove inside.here.verdict_on(set, id) == :member and outside.here.verdict_on(set, id) != :member
    prove are_real(sides.newer, exclusions[id])
    prove inclusions.has(id) or is_selected(outside.here, set, :include, id)
    proof route_laws.rules_decide(inside.here, set, id)
    proof route_laws.rules_decide(outside.here, set, id)
    if inclusions.get(id) is some(routes) { exclusions[id] + routes } else { exclusions[id] }
  })
}

fn Tracer.route_causes(self, routes: [Route], id: Str) -> List<Difference> {
  proved require give_a_cause(routes) and are_real(@sides.newer, routes)
  claim are_causes(result, @sides.older.here, @sides.newer.here)

  distinct(routes.flat_map(route => match route {
    :intact => []
    :missing_link(difference) | :missing_rule(difference) => [difference]
    :through_set(used) => @causes_of(used, id)
  }))
}

// For a code that's retired in both releases, and has replacements in either.
fn Tracer.replacement_causes(self, set: Str, code: Size) -> List<Difference> {
  proved require has_new_verdict(set, code, @sides.older.here, @sides.newer.here)
  proved require @sides.newer.here.vocabulary.is_retired(code) and @is_replaced_in_either(code)
  claim are_causes(result, @sides.older.here, @sides.newer.here)

  (before, after) = (@sides.older.here, @sides.newer.here)
  older_code = before.vocabulary.numbers[after.vocabulary.codes[code].id]
  edits = missing_replacements(@sides.older, older_code) + missing_replacements(@sides.newer, code)
  changed = @changed_replacements(set, code)

  // With the same replacements, and the same verdict on each, the code's verdict would be the same.
  prove if edits.is_empty() and changed.is_empty() {
    before.expansions[before.set_numbers[set]].verdict(older_code)
      == after.expansions[after.set_numbers[set]].verdict(code)
  } by {
    same_replacements_agree(@sides, set, older_code, code)
  }

  prove not (edits.is_empty() and changed.is_empty())
  inherited = changed.flat_map(id => @causes_of(set, id))
  prove changed.is_empty() or not inherited.is_empty()
  prove edits.is_empty() or are_causes(edits, before, after)
  prove inherited.is_empty() or are_causes(inherited, before, after)
  causes = edits + inherited
  prove are_causes(causes, before, after)
  distinct(causes)
}

// The replacements that a code has in both releases, and whose verdicts in the set changed.
fn Tracer.changed_replacements(self, set: Str, code: Size) -> List<Text> {
  claim if result.is_empty() and has_replacements_there(@sides.newer, code) {
    have_same_verdicts(
      set,
      @sides.newer.here.vocabulary.replacements.targets[code],
      @sides.older.here,
      @sides.newer.here,
    )
  }

  (before, after) = (@sides.older.here, @sides.newer.here)
  replacements = after.vocabulary.replacements.targets[code]
  var changed = List<Text>()
  for replacement in replacements {
    if missing_replacement(@sides.newer, code, replacement) is not none { continue }
    id = after.vocabulary.codes[replacement].id
    if before.look_up(set, id) != after.look_up(set, id) { changed.push(id) }
  }

  changed
}

spec fn have_same_verdicts(set: Str, codes: [Size], before: Catalog, after: Catalog) -> Bool {
  every code in codes {
    after.vocabulary.codes.get(code) is some(entry)
      and before.verdict_on(set, entry.id) == after.verdict_on(set, entry.id)
  }
}

proof fn same_replacements_agree(sides: Sides, set: Str, older_code: Size, code: Size) {
  spec older = sides.older
  spec newer = sides.newer
  spec before = older.here
  spec after = newer.here

  require before.vocabulary.is_retired(older_code) and after.vocabulary.is_retired(code)
  require before.vocabulary.is_replaced(older_code) or after.vocabulary.is_replaced(code)
  require newer.counterparts[code] == older_code
  require before.set_numbers.has(set) and after.set_numbers.has(set)
  require has_replacements_there(older, older_code) and has_replacements_there(newer, code)

  spec was = before.expansions[before.set_numbers[set]]
  spec now = after.expansions[after.set_numbers[set]]
  spec older_replacements = before.vocabulary.replacements.targets[older_code]
  spec replacements = after.vocabulary.replacements.targets[code]

  require have_same_verdicts(set, replacements, before, after)

  claim was.verdict(older_code) == now.verdict(code)

  prove older.counterparts[older_code] == code
  prove every next in replacements {
    newer.counterparts[next] is some(other)
      and older_replacements.has(other)
      and was.verdict(other) == now.verdict(next)
  }

  prove every other in older_replacements {
    older.counterparts[other] is some(next)
      and replacements.has(next)
      and newer.counterparts[next] == other
      and was.verdict(other) == now.verdict(next)
  }

  prove was.consensus(older_replacements) == now.consensus(replacements)
  prove was.follows_replacements(before.vocabulary) and now.follows_replacements(after.vocabulary)
}
