// Why a rule that selects a code in only one catalog always gives a cause. These are for the claims
// in routes.stet. A route stays intact only along links that both catalogs have, so if all of a
// code's routes are intact, the rule selects it in both.

import ./catalog { Catalog }
import ./cause_truth { is_ruled_in_both }
import ./dag { Dag }
import ./definitions { Effect }
import ./difference { ComparedRule, are_compared, has_link_there, shows }
import ./routes { Reach, Route, Routes }
import ./selection { any_rule_selects, covers }
import ./sides { Side }
import ./vocabulary { Vocabulary, ancestors_are_active }

pub spec fn are_real(side: Side, routes: [Route]) -> Bool {
  every route in routes {
    if route is :missing_link(difference) | :missing_rule(difference) { shows(side, difference) }
  }
}

pub spec fn are_all_real(side: Side, routes: Routes) -> Bool {
  every _, listed in routes { are_real(side, listed) }
}

pub spec fn are_real_rules(side: Side, rules: [ComparedRule]) -> Bool {
  every rule in rules {
    if rule.missing is some(difference) { shows(side, difference) }
  }
}

pub spec fn give_a_cause(routes: [Route]) -> Bool {
  any route in routes { route is not :intact }
}

pub spec fn routes_at(routes: Routes, code: Size) -> [Route] {
  if routes.has(code) { routes[code] } else { [] }
}

// Whether some routes go on as `later` ones, which give a cause if those did, or if the way between
// isn't in the other catalog.
pub spec fn go_on_as(routes: [Route], later: [Route], is_intact: Bool) -> Bool {
  routes.is_empty()
    or (not later.is_empty() and (give_a_cause(later) or (is_intact and not give_a_cause(routes))))
}

// The same, where there's no link between them that could be missing.
pub spec fn carry_over(routes: [Route], later: [Route]) -> Bool {
  go_on_as(routes, later, is_intact: true)
}

pub spec fn is_selected(catalog: Catalog, set: Str, effect: Effect, id: Str) -> Bool {
  catalog.set_numbers.get(set) is some(number)
    and catalog.vocabulary.numbers.get(id) is some(code)
    and any_rule_selects(
      catalog.vocabulary,
      catalog.expansions,
      catalog.definitions[number].rules,
      effect,
      code,
    )
}

// Whether the routes are real, and give a cause if only this side's rules select the code.
pub spec fn account_for(routes: [Route], side: Side, set: Str, effect: Effect, id: Str) -> Bool {
  are_real(side, routes)
    and (give_a_cause(routes)
      or not is_ruled_in_both(id, side.here.vocabulary, side.there.vocabulary)
      or not is_selected(side.here, set, effect, id)
      or is_selected(side.there, set, effect, id))
}

// Whether the other release has both codes, and its graph leads from one to the other.
pub spec fn reaches_there(side: Side, graph: Dag, from: Size, to: Size) -> Bool {
  from < side.counterparts.size
    and to < side.counterparts.size
    and side.counterparts[from] is some(start)
    and side.counterparts[to] is some(end)
    and start != end
    and graph.reaches(start, end)
}

// Whether each code's routes go on to those of its replacements.
pub spec fn follow_replacements(side: Side, routes: Routes) -> Bool {
  replacements = side.here.vocabulary.replacements
  every code, _ in routes {
    code < replacements.targets.size and every next in replacements.targets[code] {
      routes.has(next) and takes_from_retired(side, routes, code, next, routes[next])
    }
  }
}

// The same for one replacement, whose routes are `listed`.
pub spec fn takes_from_each_retired(
  side: Side,
  reached: Set<Size>,
  routes: Routes,
  code: Size,
  listed: [Route],
) -> Bool {
  replacements = side.here.vocabulary.replacements
  code < replacements.sources.size and every retired in replacements.sources[code] {
    not reached.has(retired) or takes_from_retired(side, routes, retired, code, listed)
  }
}

pub spec fn takes_from_retired(
  side: Side,
  routes: Routes,
  retired: Size,
  code: Size,
  listed: [Route],
) -> Bool {
  is_intact = has_link_there(side, side.there.vocabulary.replacements, retired, code)
  routes.has(retired) and go_on_as(routes[retired], listed, is_intact)
}

pub proof fn every_link_is_followed(side: Side, reached: Set<Size>, routes: Routes) {
  spec replacements = side.here.vocabulary.replacements

  require every code: Size { routes.has(code) == reached.has(code) }
  require every code in reached {
    code < replacements.targets.size
      and every next in replacements.targets[code] { reached.has(next) }
  }

  require every code, listed in routes {
    takes_from_each_retired(side, reached, routes, code, listed)
  }

  claim follow_replacements(side, routes)
}

// Whether the routes give a cause if one of the rules names a set that has the code.
pub spec fn cover_sets(routes: [Route], side: Side, rules: [ComparedRule], code: Size) -> Bool {
  every rule in rules {
    if rule.selector is :set(used)
        and used < side.here.expansions.size
        and side.here.expansions[used].verdict(code) is :member {
      give_a_cause(routes)
    }
  }
}

// Whether the routes of a code's parents go on to its own, which are `listed`. Those in `roots`
// begin below the code.
pub spec fn takes_from_each_parent(
  side: Side,
  roots: Routes,
  routes: Routes,
  code: Size,
  listed: [Route],
) -> Bool {
  parents = side.here.vocabulary.parents
  code < parents.targets.size and every parent in parents.targets[code] {
    takes_from_parent(side, roots, routes, parent, code, listed)
  }
}

pub spec fn takes_from_parent(
  side: Side,
  roots: Routes,
  routes: Routes,
  parent: Size,
  code: Size,
  listed: [Route],
) -> Bool {
  is_intact = has_link_there(side, side.there.vocabulary.parents, code, parent)
  routes.has(parent)
    and go_on_as(routes[parent], listed, is_intact)
    and go_on_as(routes_at(roots, parent), listed, is_intact)
}

pub spec fn follow_parents(side: Side, roots: Routes, routes: Routes) -> Bool {
  every code, listed in routes { takes_from_each_parent(side, roots, routes, code, listed) }
}

// Whether each rule with this reach has a route at the code that it names. The route gives a cause
// if the rule is missing.
pub spec fn start_from(routes: Routes, rules: [ComparedRule], selecting: Reach) -> Bool {
  every rule in rules {
    if rule.selector is :codes(scope, named) and selecting.is_part_of(scope) {
      routes.has(named)
        and not routes[named].is_empty()
        and (rule.missing is none or give_a_cause(routes[named]))
    }
  }
}

proof fn replacements_pass_routes_on(side: Side, routes: Routes, named: Size, root: Size) {
  require follow_replacements(side, routes), routes.has(named)
  require side.here.vocabulary.replacements.reaches(named, root)
  claim routes.has(root)
    and go_on_as(
      routes[named],
      routes[root],
      named == root or reaches_there(side, side.there.vocabulary.replacements, named, root),
    )
  decreases named

  replacements = side.here.vocabulary.replacements
  if named != root
      and replacements.targets[named].first_where(next => replacements.reaches(next, root))
        is some(next) {
    replacements_pass_routes_on(side, routes, next, root)
  }
}

// This is `applies_to` for a compared rule, whose code has the number `named` in this release.
spec fn is_root_of(
  vocabulary: Vocabulary,
  rule: ComparedRule,
  effect: Effect,
  named: Size,
  root: Size,
) -> Bool {
  vocabulary.is_final(root)
    and vocabulary.replacements.reaches(named, root)
    and (vocabulary.is_active(root) or effect is :exclude or (rule.is_keep and named == root))
}

spec fn selects_by_name(side: Side, rule: ComparedRule, effect: Effect, code: Size) -> Bool {
  rule.selector is :codes(scope, named)
    and scope is not :descendants
    and is_root_of(side.here.vocabulary, rule, effect, named, code)
}

// Whether the other catalog has the rule, and its replacements lead from the rule's code to this.
spec fn leads_there(side: Side, rule: ComparedRule, code: Size) -> Bool {
  rule.missing is none
    and rule.selector is :codes(_, named)
    and (named == code or reaches_there(side, side.there.vocabulary.replacements, named, code))
}

// Whether the routes give a cause for each code that a rule selects by name on this side only.
pub spec fn cover_names(routes: Routes, side: Side, rules: [ComparedRule], effect: Effect) -> Bool {
  every rule in rules {
    every code: Size {
      if selects_by_name(side, rule, effect, code) {
        give_a_cause(routes_at(routes, code)) or leads_there(side, rule, code)
      }
    }
  }
}

// An exclusion follows every replacement, so the search finds all that it selects by name.
pub proof fn replacements_cover_names(side: Side, rules: [ComparedRule], routes: Routes) {
  require start_from(routes, rules, :root), follow_replacements(side, routes)
  claim cover_names(routes, side, rules, :exclude)

  prove every rule in rules {
    every code: Size {
      if selects_by_name(side, rule, :exclude, code) {
        give_a_cause(routes_at(routes, code)) or leads_there(side, rule, code)
      }
    }
  } by {
    if rule.selector is :codes(_, named) { replacements_pass_routes_on(side, routes, named, code) }
  }
}

proof fn parents_pass_routes_on(side: Side, roots: Routes, routes: Routes, root: Size, code: Size) {
  require follow_parents(side, roots, routes), routes.has(code)
  require code != root and side.here.vocabulary.parents.reaches(code, root)
  claim go_on_as(
    routes_at(roots, root),
    routes[code],
    reaches_there(side, side.there.vocabulary.parents, code, root)
      and side.counterparts[root] is some(other)
      and side.there.vocabulary.is_active(other),
  )
  decreases code

  parents = side.here.vocabulary.parents
  if parents.targets[code].first_where(next => parents.reaches(next, root)) is some(next) {
    // The prover finds this by itself, but only in its longer search.
    prove takes_from_parent(side, roots, routes, next, code, routes[code])
    if next != root { parents_pass_routes_on(side, roots, routes, root, next) }
  }
}

spec fn selects_below(side: Side, rule: ComparedRule, root: Size, code: Size) -> Bool {
  rule.selector is :codes(scope, named)
    and root != code
    and side.here.vocabulary.stands_for(root, named)
    and covers(side.here.vocabulary.parents, scope, root, code)
}

// Whether the other catalog has the rule, and it selects the code there by way of `root`.
spec fn selects_there(
  side: Side,
  rule: ComparedRule,
  effect: Effect,
  root: Size,
  code: Size,
) -> Bool {
  there = side.there.vocabulary
  rule.missing is none
    and rule.selector is :codes(scope, named)
    and max(named, max(root, code)) < side.counterparts.size
    and side.counterparts[named] is some(other_named)
    and side.counterparts[root] is some(other_root)
    and side.counterparts[code] is some(other_code)
    and is_root_of(there, rule, effect, other_named, other_root)
    and covers(there.parents, scope, other_root, other_code)
}

proof fn shared_rule_selects_there(
  side: Side,
  set: Str,
  effect: Effect,
  rules: [ComparedRule],
  rule: ComparedRule,
  root: Size,
  code: Size,
) {
  require are_compared(rules, side, set, effect), rules.has(rule)
  require code < side.here.vocabulary.codes.size, selects_there(side, rule, effect, root, code)
  claim is_selected(side.there, set, effect, side.here.vocabulary.codes[code].id)

  prove side.there.set_numbers.has(set)
}

// A rule that selects a code below `root` gives a cause, or selects it in the other catalog too.
proof fn ancestor_is_accounted_for(
  side: Side,
  rules: [ComparedRule],
  roots: Routes,
  inherited: Routes,
  rule: ComparedRule,
  effect: Effect,
  root: Size,
  code: Size,
) {
  require start_from(roots, rules, :descendants), follow_replacements(side, roots)
  require follow_parents(side, roots, inherited), inherited.has(code)
  require rules.has(rule), selects_below(side, rule, root, code)
  claim give_a_cause(inherited[code]) or selects_there(side, rule, effect, root, code)

  if rule.selector is :codes(_, named) { replacements_pass_routes_on(side, roots, named, root) }
  parents_pass_routes_on(side, roots, inherited, root, code)
}

// Between them, the three ways that find_routes searches miss no rule that selects the code.
pub proof fn rules_are_accounted_for(
  side: Side,
  set: Str,
  effect: Effect,
  rules: [ComparedRule],
  by_name: Routes,
  roots: Routes,
  inherited: Routes,
  by_sets: [Route],
  code: Size,
) {
  require are_compared(rules, side, set, effect)
  require cover_names(by_name, side, rules, effect), cover_sets(by_sets, side, rules, code)
  require start_from(roots, rules, :descendants), follow_replacements(side, roots)
  require follow_parents(side, roots, inherited), inherited.has(code)

  require code < side.here.vocabulary.codes.size

  spec vocabulary = side.here.vocabulary
  spec id = vocabulary.codes[code].id
  spec is_ruled = is_ruled_in_both(id, vocabulary, side.there.vocabulary)
  claim if is_ruled and is_selected(side.here, set, effect, id) {
    give_a_cause(routes_at(by_name, code))
      or give_a_cause(inherited[code])
      or give_a_cause(by_sets)
      or is_selected(side.there, set, effect, id)
  }

  prove every rule in rules {
    if is_ruled and selects_by_name(side, rule, effect, code) and leads_there(side, rule, code) {
      selects_there(side, rule, effect, code, code)
    }
  }

  prove every rule in rules {
    every root: Size {
      if selects_below(side, rule, root, code) {
        give_a_cause(inherited[code]) or selects_there(side, rule, effect, root, code)
      }
    }
  } by {
    ancestor_is_accounted_for(side, rules, roots, inherited, rule, effect, root, code)
  }

  prove every rule in rules {
    every root: Size {
      if selects_there(side, rule, effect, root, code) { is_selected(side.there, set, effect, id) }
    }
  } by {
    shared_rule_selects_there(side, set, effect, rules, rule, root, code)
  }

  // A withdrawn root has nothing below it.
  prove every root: Size {
    if vocabulary.is_withdrawn(root) and vocabulary.parents.reaches(code, root) { code == root }
  } by {
    if vocabulary.is_active(code) { ancestors_are_active(vocabulary, code, root) }
  }
}

// An active or withdrawn code's verdict, in terms of names.
pub proof fn rules_decide(catalog: Catalog, set: Str, id: Str) {
  require catalog.set_numbers.has(set), is_ruled_in_both(id, catalog.vocabulary, catalog.vocabulary)
  claim (catalog.verdict_on(set, id) == :member)
    == (is_selected(catalog, set, :include, id) and not is_selected(catalog, set, :exclude, id))
}
