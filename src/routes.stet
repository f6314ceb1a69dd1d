// The ways in which a set's rules select a code in one catalog, and where each of them breaks in
// the other. Paths multiply where codes have several parents, so they aren't followed one by one.
// Each code takes its routes from the codes above it, and those that end alike are merged.

import ./comparison { Side }
import ./definitions { Effect, Scope, Selector }
import ./difference { Difference, compared_rules, missing_parent, missing_replacement, retirement }

// What the other catalog makes of a route from a code to a rule that selects it.
pub type Route =
  | intact
  // This is the route's first link that's missing there, counting from the code.
  | missing_link(Difference)
  // The rule itself is missing, so its links don't matter.
  | missing_rule(Difference)
  // Both catalogs have the rule, and it names this set.
  | through_set(Text)

// Some codes, each with its routes.
type Routes = Map<Size, List<Route>>

// The routes of each of these active codes, to the set's rules that have this effect. A code that
// none of them selects has none. Both catalogs must have the set.
pub fn find_routes(side: Side, set: Str, effect: Effect, ids: [Text]) -> Map<Text, List<Route>> {
  codes = ids.map(id => side.here.vocabulary.numbers[id])
  rules = compared_rules(side, set, effect)
  for_itself = through_replacements(side, starts(rules, except: :descendants))
  for_descendants = through_replacements(side, starts(rules, except: :code))
  inherited = through_parents(side, for_descendants, codes)
  set_rules = rules.filter(((selector, _)) => selector is :set(_))
  var found = Map<Text, List<Route>>()
  for at, code in codes {
    found[ids[at]] =
      routes_of(for_itself, code) + inherited[code] + through_sets(side, set_rules, code)
  }

  found
}

fn routes_of(routes: Routes, code: Size) -> List<Route> { routes.get(code) else [] }

// The codes that the rules name, leaving out the rules with one scope.
fn starts(rules: [(Selector, Difference?)], except: Scope) -> Routes {
  var routes = Routes()
  for (selector, missing) in rules {
    if selector is :codes(scope, named) and scope != except {
      routes.get_or_insert(named, [])
        .push(if missing is some(rule) { :missing_rule(rule) } else { :intact })
    }
  }

  routes
}

// Hands each retired code's routes on to its replacements, which have lower numbers.
fn through_replacements(side: Side, named: Routes) -> Routes {
  replacements = side.here.vocabulary.replacements
  reached = replacements.reached_from(named.keys())
  var routes = Routes()
  for code in reverse reached.keys().sorted() {
    handed_on = replacements.sources[code]
      .filter(retired => reached.has(retired))
      .flat_map(retired => {
        across(
          routes[retired],
          missing_replacement(side, retired, code).map(link => retirement(side, retired) else link),
        )
      })

    routes[code] = distinct(routes_of(named, code) + handed_on)
  }

  routes
}

// The routes that these codes and their ancestors have by way of their parents, which have lower
// numbers. `roots` has the codes whose descendants are selected.
fn through_parents(side: Side, roots: Routes, codes: [Size]) -> Routes {
  parents = side.here.vocabulary.parents
  var routes = Routes()
  for code in parents.reached_from(codes).keys().sorted() {
    routes[code] = distinct(parents.targets[code].flat_map(parent => {
      across(
        routes_of(roots, parent) + routes[parent],
        missing_parent(side, code, parent).map(link => retirement(side, parent) else link),
      )
    }))
  }

  routes
}

// Extends some routes by a link that's nearer to the code than their others.
fn across(routes: [Route], missing: Difference?) -> List<Route> {
  link = missing else return routes
  routes.map(route => if route is :missing_rule(_) { route } else { :missing_link(link) })
}

fn through_sets(side: Side, rules: [(Selector, Difference?)], code: Size) -> List<Route> {
  rules.filter_map(((selector, missing)) => {
    :set(used) = selector else return none
    if side.here.expansions[used].verdict(code) is not :member { return none }
    if missing is some(rule) {
      Route.missing_rule(rule)
    } else {
      Route.through_set(side.here.definitions[used].name)
    }
  })
}

pub fn distinct<T: Key + Copy>(items: [T]) -> List<T> { Set.of(items).into_list() }
