// The ways in which a set's rules select a code in one catalog, and where each of them breaks in
// the other. Paths multiply where codes have several parents, so they aren't followed one by one.
// Each code takes its routes from the codes above it, and those that end alike are merged.

import ./definitions { Effect, Scope }
import ./difference {
  ComparedRule, Difference, compared_rules, missing_parent, missing_replacement, retirement, shows,
}
import ./list_helpers { distinct }
import ./route_laws {
  account_for, are_all_real, are_real, are_real_rules, carry_over, cover_names, cover_sets,
  follow_parents, follow_replacements, go_on_as, routes_at, start_from, takes_from_each_parent,
  takes_from_each_retired, takes_from_parent, takes_from_retired,
}
import ./sides { Side }

// What the other catalog makes of a route from a code to a rule that selects it.
pub type Route =
  | intact
  // This is the route's first link that's missing there, counting from the code.
  | missing_link(Difference)
  // The rule itself is missing, so its links don't matter.
  | missing_rule(Difference)
  // Both catalogs have the rule, and it names this set.
  | through_set(Text)

// Some codes, each with its routes.
pub type Routes = Map<Size, List<Route>>

// A root is a code that a rule applies to. The rule selects the root, its descendants or both.
pub type Reach = root | descendants

pub fn Reach.is_part_of(self, scope: Scope) -> Bool {
  match scope {
    :code => self is :root
    :descendants => self is :descendants
    :branch => true
  }
}

// The routes of each of these final codes, to the set's rules that have this effect. A code that
// none of them selects has none.
pub fn find_routes(side: Side, set: Str, effect: Effect, ids: [Text]) -> Map<Text, List<Route>> {
  require side.here.set_numbers.has(set) and side.there.set_numbers.has(set)
  require ids.all(id => side.here.vocabulary.numbers.has(id))
  claim every id in ids { result.has(id) }
  claim every id, routes in result { account_for(routes, side, set, effect, id) }

  codes = ids.map(id => side.here.vocabulary.numbers[id])
  rules = compared_rules(side, set, effect)

  // A rule selects a code by its name or an older one, by an ancestor, or by a set that has it.
  by_name = through_names(side, rules, effect)
  roots = through_replacements(side, rules, selecting: :descendants)
  inherited = through_parents(side, roots, codes)
  set_rules = rules.filter(rule => rule.selector is :set(_))
  var found = Map<Text, List<Route>>()
  for at, code in codes {
    invariant every id in ids[..at] { found.has(id) }
    invariant every id, routes in found { account_for(routes, side, set, effect, id) }

    by_sets = through_sets(side, set_rules, code)
    proof route_laws.rules_are_accounted_for(
      side, set, effect, rules, by_name, roots, inherited, by_sets, code,
    )
    found[ids[at]] = routes_of(by_name, code) + inherited[code] + by_sets
  }

  found
}

fn routes_of(routes: Routes, code: Size) -> List<Route> {
  claim result == routes_at(routes, code)

  routes.get(code) else []
}

// The codes that are named by the rules with this reach.
fn starts(side: Side, rules: [ComparedRule], selecting: Reach) -> Routes {
  claim start_from(result, rules, selecting)
  claim if are_real_rules(side, rules) { are_all_real(side, result) }

  var routes = Routes()
  for at, rule in rules {
    invariant start_from(routes, rules[..at], selecting)

    if rule.selector is :codes(scope, named) and selecting.is_part_of(scope) {
      routes.get_or_insert(named, [])
        .push(if rule.missing is some(difference) { :missing_rule(difference) } else { :intact })
    }
  }

  routes
}

// The routes of the final codes that the rules select as their roots.
fn through_names(side: Side, rules: [ComparedRule], effect: Effect) -> Routes {
  proved require are_real_rules(side, rules)
  claim are_all_real(side, result) and cover_names(result, side, rules, effect)

  followed = through_replacements(side, rules, selecting: :root)
  proof route_laws.replacements_cover_names(side, rules, followed)
  match effect {
    :exclude => followed
    :include => withdrawn_only_if_kept(side, rules, followed)
  }
}

// An inclusion doesn't follow replacements to a withdrawn code, so the only routes of such a code
// are to the rules that keep it.
fn withdrawn_only_if_kept(side: Side, rules: [ComparedRule], take routes: Routes) -> Routes {
  proved require are_real_rules(side, rules)
  proved require are_all_real(side, routes) and cover_names(routes, side, rules, :exclude)
  claim are_all_real(side, result) and cover_names(result, side, rules, :include)

  vocabulary = side.here.vocabulary
  kept = starts(side, rules.filter(rule => rule.is_keep), selecting: :root)
  for code in routes.keys() {
    invariant are_all_real(side, routes) and cover_names(routes, side, rules, :include)

    is_withdrawn = vocabulary.codes[code].is_retired and vocabulary.is_final(code)
    if is_withdrawn { routes[code] = routes_of(kept, code) }
  }

  routes
}

// The routes of the codes that the rules name, and of all that replace them. A replacement has a
// lower number than the codes that it replaces.
fn through_replacements(side: Side, rules: [ComparedRule], selecting: Reach) -> Routes {
  proved require are_real_rules(side, rules)
  claim start_from(result, rules, selecting)
  claim are_all_real(side, result) and follow_replacements(side, result)

  replacements = side.here.vocabulary.replacements
  named = starts(side, rules, selecting)
  reached = replacements.reached_from(named.keys())
  codes = reached.keys().sorted().reversed()
  prove codes.all_distinct(code => code)
  var routes = Routes()
  for at, code in codes {
    invariant are_all_real(side, routes)
    invariant every other: Size { routes.has(other) == codes[..at].has(other) }
    invariant every done, listed in routes {
      carry_over(routes_at(named, done), listed)
        and takes_from_each_retired(side, reached, routes, done, listed)
    }

    routes[code] = from_retired(side, reached, routes, routes_of(named, code), code)
  }

  prove every code: Size { routes.has(code) == reached.has(code) }
  proof route_laws.every_link_is_followed(side, reached, routes)

  routes
}

// A code's own routes, and those of the codes that it replaces, so far as they were reached.
fn from_retired(
  side: Side,
  reached: Set<Size>,
  routes: Routes,
  own: [Route],
  code: Size,
) -> List<Route> {
  proved require are_all_real(side, routes) and are_real(side, own)
  claim are_real(side, result) and carry_over(own, result)
  claim takes_from_each_retired(side, reached, routes, code, result)

  vocabulary = side.here.vocabulary
  var found = copy own
  for at, retired in vocabulary.replacements.sources[code] {
    invariant are_real(side, found) and carry_over(own, found)
    invariant every done in vocabulary.replacements.sources[code][..at] {
      not reached.has(done) or takes_from_retired(side, routes, done, code, found)
    }

    if not reached.has(retired) { continue }
    add_across(edit found, side, routes[retired], missing_replacement(side, retired, code), retired)
  }

  distinct(found)
}

// The routes that these codes and their ancestors have by way of their parents, which have lower
// numbers. `roots` has the codes whose descendants are selected.
fn through_parents(side: Side, roots: Routes, codes: [Size]) -> Routes {
  proved require are_all_real(side, roots)
  claim are_all_real(side, result) and follow_parents(side, roots, result)
  claim every code in codes { result.has(code) }

  lineage = side.here.vocabulary.parents.reached_from(codes).keys().sorted()
  prove lineage.all_distinct(code => code)
  var routes = Routes()
  for at, code in lineage {
    invariant every other: Size { routes.has(other) == lineage[..at].has(other) }
    invariant are_all_real(side, routes) and follow_parents(side, roots, routes)

    routes[code] = from_parents(side, roots, routes, code)
  }

  routes
}

fn from_parents(side: Side, roots: Routes, routes: Routes, code: Size) -> List<Route> {
  proved require are_all_real(side, roots) and are_all_real(side, routes)
  claim are_real(side, result) and takes_from_each_parent(side, roots, routes, code, result)

  parents = side.here.vocabulary.parents.targets[code]
  var found = List<Route>()
  for at, parent in parents {
    invariant are_real(side, found)
    invariant every done in parents[..at] {
      takes_from_parent(side, roots, routes, done, code, found)
    }

    missing = missing_parent(side, code, parent)
    add_across(edit found, side, routes_of(roots, parent), missing, parent)
    add_across(edit found, side, routes[parent], missing, parent)
  }

  distinct(found)
}

// Extends some routes by a link that leads to `end`, and is nearer to the code than their others.
fn add_across(
  edit found: List<Route>,
  side: Side,
  routes: [Route],
  missing: Difference?,
  end: Size,
) {
  proved require are_real(side, routes) and are_real(side, found)
  proved require if missing is some(link) { shows(side, link) } else { true }
  claim are_real(side, found)
  claim go_on_as(routes, found, is_intact: missing is none) and carry_over(old found, found)

  link = missing else return found.extend(routes)
  cause = retirement(side, end) else link
  found.append(routes.map(route => if route is :missing_rule(_) {
    route
  } else {
    :missing_link(cause)
  }))
}

fn through_sets(side: Side, rules: [ComparedRule], code: Size) -> List<Route> {
  proved require are_real_rules(side, rules)
  claim are_real(side, result) and cover_sets(result, side, rules, code)

  rules.filter_map(rule => {
    :set(used) = rule.selector else return none
    if side.here.expansions[used].verdict(code) is not :member { return none }
    if rule.missing is some(difference) {
      Route.missing_rule(difference)
    } else {
      Route.through_set(side.here.definitions[used].name)
    }
  })
}
