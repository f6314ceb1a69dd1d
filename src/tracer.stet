// Works out why a code's verdict in a set differs between two catalogs. README.md has the steps.

import ./catalog { Catalog }
import ./comparison { Side }
import ./definitions { Effect }
import ./difference { Difference, missing_replacement, retirement }
import ./routes { Route, distinct, find_routes }
import ./selection { select }

// One change's causes can come from others: the same code's in a set that's used, or a
// replacement's in the same set. So `traced` keeps them, by the set's and the code's numbers in the
// newer catalog, and each is worked out once.
pub type Tracer {
  pub readonly older: Side,
  pub readonly newer: Side,
  traced: Map<(Size, Size), List<Difference>>,
}

pub fn Tracer.new(before: Catalog, after: Catalog) -> Tracer {
  Tracer {
    older: Side(before, after, is_newer: false),
    newer: Side(after, before, is_newer: true),
    traced: Map(),
  }
}

// The causes of a change, once it's been traced.
pub fn Tracer.causes_of(self, set: Str, id: Str) -> List<Difference> {
  (before, after) = (@older.here, @newer.here)
  if not before.set_numbers.has(set) { return [:set_added(set)] }
  if not after.set_numbers.has(set) { return [:set_removed(set)] }
  if not before.vocabulary.numbers.has(id) { return [:code_added(id)] }
  code = after.vocabulary.numbers.get(id) else return [:code_dropped(id)]
  if retirement(@newer, code) is some(difference) { return [difference] }
  @traced.get((after.set_numbers[set], code)) else panic("a change is traced before it's needed")
}

// Traces those of these codes that changed in a set, and that are active in both releases or
// retired in both. The sets that it uses must be traced first. The numbers are the newer catalog's.
pub fn Tracer.trace(edit self, set: Size, codes: [Size]) {
  after = @newer.here
  older_set = @older.here.set_numbers.get(after.definitions[set].name) else return
  var entered = List<Size>(), left = List<Size>(), retired = List<Size>()
  for code in codes {
    was = @newer.verdict_there(older_set, code) else continue
    verdict = after.expansions[set].verdict(code)
    if verdict == was or retirement(@newer, code) is not none { continue }
    if after.vocabulary.codes[code].is_retired {
      retired.push(code)
    } else if verdict is :member {
      entered.push(code)
    } else {
      left.push(code)
    }
  }

  @trace_active(set, entered, have_entered: true)
  @trace_active(set, left, have_entered: false)

  // A code's replacements have lower numbers, so they're traced before it is.
  for code in retired.sorted() { @traced[(set, code)] = @replacement_causes(set, code) }
}

fn Tracer.trace_active(edit self, set: Size, codes: [Size], have_entered: Bool) {
  if codes.is_empty() { return }
  name = @newer.here.definitions[set].name
  ids = @newer.here.vocabulary.ids(codes)
  routes = if have_entered {
    deciding_routes(@newer, @older, name, ids)
  } else {
    deciding_routes(@older, @newer, name, ids)
  }

  for at, code in codes {
    @traced[(set, code)] = distinct(routes[at].flat_map(route => @route_causes(route, ids[at])))
  }
}

// The routes to the deciding rules of each of these codes, which are members only on the inside.
fn deciding_routes(inside: Side, outside: Side, set: Str, ids: [Text]) -> List<List<Route>> {
  catalog = outside.here
  rules = catalog.definitions[catalog.set_numbers[set]].rules
  included = select(catalog.vocabulary, catalog.expansions, rules, :include)
  not_included = ids.filter(id => not included.has(catalog.vocabulary.numbers[id]))

  exclusions = find_routes(outside, set, :exclude, ids)
  inclusions = find_routes(inside, set, :include, not_included)
  ids.map(id => exclusions[id] + (inclusions.get(id) else []))
}

fn Tracer.route_causes(self, route: Route, id: Str) -> List<Difference> {
  match route {
    :intact => []
    :missing_link(difference) | :missing_rule(difference) => [difference]
    :through_set(used) => @causes_of(used, id)
  }
}

// For a code that's retired in both releases.
fn Tracer.replacement_causes(self, set: Size, code: Size) -> List<Difference> {
  (before, after) = (@older.here, @newer.here)
  name = after.definitions[set].name
  older_code = before.vocabulary.numbers[after.vocabulary.codes[code].id]
  lost = before.vocabulary.replacements.targets[older_code].filter_map(
    replacement => missing_replacement(@older, older_code, replacement)
  )
  gained_or_changed = after.vocabulary.replacements.targets[code].flat_map(replacement => {
    if missing_replacement(@newer, code, replacement) is some(gained) { return [gained] }
    id = after.vocabulary.codes[replacement].id
    if before.look_up(name, id) == after.look_up(name, id) { [] } else { @causes_of(name, id) }
  })

  distinct(lost + gained_or_changed)
}
