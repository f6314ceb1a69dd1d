// Why a rule that selects a code in only one catalog always gives a cause. These are for the claims
// in routes.stet. A route stays intact only along links that both catalogs have, so if all of a
// code's routes are intact, the rule selects it in both.

import ./catalog { Catalog }
import ./cause_truth { has_active, has_withdrawn, is_ruled_in_both }
import ./dag { Dag }
import ./definitions { Effect }
import ./difference { ComparedRule, are_compared, has_link_there, shows }
import ./routes { Reach, Route, Routes }
import ./selection { any_rule_selects, covers }
import ./sides { Side }
import ./vocabulary { ancestors_are_active }

pub spec fn are_real(side: Side, routes: [Route]) -> Bool {
  every route in routes {
    if route is :missing_link(difference) | :missing_rule(difference) { shows(side, difference) }
  }
}

pub spec fn are_all_real(side: Side, routes: Routes) -> Bool {
  every _, listed in routes { are_real(side, listed) }
}

pub spec fn are_real_rules(side: Side, rules: [ComparedRule]) -> Bool {
  every rule in rules {
    if rule.missing is some(difference) { shows(side, difference) }
  }
}

pub spec fn give_a_cause(routes: [Route]) -> Bool {
  any route in routes { route is not :intact }
}

pub spec fn routes_at(routes: Routes, code: Size) -> [Route] {
  if routes.has(code) { routes[code] } else { [] }
}

// Whether some routes go on as `later` ones, which give a cause if those did, or if the way between
// isn't in the other catalog.
pub spec fn go_on_as(routes: [Route], later: [Route], is_intact: Bool) -> Bool {
  routes.is_empty()
    or (not later.is_empty() and (give_a_cause(later) or (is_intact and not give_a_cause(routes))))
}

// The same, where there's no link between them that could be missing.
pub spec fn carry_over(routes: [Route], later: [Route]) -> Bool {
  go_on_as(routes, later, is_intact: true)
}

pub spec fn is_selected(catalog: Catalog, set: Str, effect: Effect, id: Str) -> Bool {
  catalog.set_numbers.get(set) is some(number)
    and catalog.vocabulary.numbers.get(id) is some(code)
    and any_rule_selects(
      catalog.vocabulary,
      catalog.expansions,
      catalog.definitions[number].rules,
      effect,
      code,
    )
}

// Whether the routes are real, and give a cause if only this side's rules select the code.
pub spec fn account_for(routes: [Route], side: Side, set: Str, effect: Effect, id: Str) -> Bool {
  are_real(side, routes)
    and (give_a_cause(routes)
      or not is_ruled_in_both(id, side.here.vocabulary, side.there.vocabulary)
      or not is_selected(side.here, set, effect, id)
      or is_selected(side.there, set, effect, id))
}

// Whether the other release has both codes, and its graph leads from one to the other.
pub spec fn reaches_there(side: Side, graph: Dag, from: Size, to: Size) -> Bool {
  from < side.counterparts.size
    and to < side.counterparts.size
    and side.counterparts[from] is some(start)
    and side.counterparts[to] is some(end)
    and start != end
    and graph.reaches(start, end)
}

// Whether each code's routes go on to those of its replacements.
pub spec fn follow_replacements(side: Side, routes: Routes) -> Bool {
  replacements = side.here.vocabulary.replacements
  every code, _ in routes {
    code < replacements.targets.size and every next in replacements.targets[code] {
      routes.has(next) and takes_from_retired(side, routes, code, next, routes[next])
    }
  }
}

// The same for one replacement, whose routes are `listed`.
pub spec fn takes_from_each_retired(
  side: Side,
  reached: Set<Size>,
  routes: Routes,
  code: Size,
  listed: [Route],
) -> Bool {
  replacements = side.here.vocabulary.replacements
  code < replacements.sources.size and every retired in replacements.sources[code] {
    not reached.has(retired) or takes_from_retired(side, routes, retired, code, listed)
  }
}

pub spec fn takes_from_retired(
  side: Side,
  routes: Routes,
  retired: Size,
  code: Size,
  listed: [Route],
) -> Bool {
  is_intact = has_link_there(side, side.there.vocabulary.replacements, retired, code)
  routes.has(retired) and go_on_as(routes[retired], listed, is_intact)
}

pub proof fn every_link_is_followed(side: Side, reached: Set<Size>, routes: Routes) {
  spec replacements = side.here.vocabulary.replacements

  require every code: Size { routes.has(code) == reached.has(code) }
  require every code in reached {
    code < replacements.targets.size
      and every next in replacements.targets[code] { reached.has(next) }
  }

  require every code, listed in routes {
    takes_from_each_retired(side, reached, routes, code, listed)
  }

  claim follow_replacements(side, routes)
}

// Whether the routes give a cause if one of the rules names a set that has the code.
pub spec fn cover_sets(routes: [Route], side: Side, rules: [ComparedRule], code: Size) -> Bool {
  every rule in rules {
    if rule.selector is :set(used)
        and used < side.here.expansions.size
        and side.here.expansions[used].verdict(code) is :member {
      give_a_cause(routes)
    }
  }
}

// Whether the routes of a code's parents go on to its own, which are `listed`. Those in `roots`
// begin below the code.
pub spec fn takes_from_each_parent(
  side: Side,
  roots: Routes,
  routes: Routes,
  code: Size,
  listed: [Route],
) -> Bool {
  parents = side.here.vocabulary.parents
  code < parents.targets.size and every parent in parents.targets[code] {
    takes_from_parent(side, roots, routes, parent, code, listed)
  }
}

pub spec fn takes_from_parent(
  side: Side,
  roots: Routes,
  routes: Routes,
  parent: Size,
  code: Size,
  listed: [Route],
) -> Bool {
  is_intact = has_link_there(side, side.there.vocabulary.parents, code, parent)
  routes.has(parent)
    and go_on_as(routes[parent], listed, is_intact)
    and go_on_as(routes_at(roots, parent), listed, is_intact)
}

pub spec fn follow_parents(side: Side, roots: Routes, routes: Routes) -> Bool {
  every code, listed in routes { takes_from_each_parent(side, roots, routes, code, listed) }
}

// Whether each rule with this reach has a route at the code that it names. The route gives a cause
// if the rule is missing.
pub spec fn start_from(routes: Routes, rules: [ComparedRule], selecting: Reach) -> Bool {
  every rule in rules {
    if rule.selector is :codes(scope, named) and selecting.is_part_of(scope) {
      routes.has(named)
        and not routes[named].is_empty()
        and (rule.missing is none or give_a_cause(routes[named]))
    }
  }
}

proof fn replacements_pass_routes_on(side: Side, routes: Routes, named: Size, root: Size) {
  require follow_replacements(side, routes), routes.has(named)
  require side.here.vocabulary.replacements.reaches(named, root)
  claim routes.has(root)
    and go_on_as(
      routes[named],
      routes[root],
      named == root or reaches_there(side, side.there.vocabulary.replacements, named, root),
    )
  decreases named

  replacements = side.here.vocabulary.replacements
  if named != root
      and replacements.targets[named].first_where(next => replacements.reaches(next, root))
        is some(next) {
    replacements_pass_routes_on(side, routes, next, root)
  }
}

proof fn parents_pass_routes_on(side: Side, roots: Routes, routes: Routes, root: Size, code: Size) {
  require follow_parents(side, roots, routes), routes.has(code)
  require code != root and side.here.vocabulary.parents.reaches(code, root)
  claim go_on_as(
    routes_at(roots, root),
    routes[code],
    reaches_there(side, side.there.vocabulary.parents, code, root)
      and side.counterparts[root] is some(other)
      and side.there.vocabulary.is_active(other),
  )
  decreases code

  parents = side.here.vocabulary.parents
  if parents.targets[code].first_where(next => parents.reaches(next, root)) is some(next) {
    // The prover finds this by itself, but only in its longer search.
    prove takes_from_parent(side, roots, routes, next, code, routes[code])
    if next != root { parents_pass_routes_on(side, roots, routes, root, next) }
  }
}

// The three searches that find_routes makes, for a rule that selects the code by way of `root`.
proof fn rule_gives_a_cause_or_selects(
  side: Side,
  rules: [ComparedRule],
  for_itself: Routes,
  for_descendants: Routes,
  inherited: Routes,
  rule: ComparedRule,
  root: Size,
  code: Size,
) {
  require start_from(for_itself, rules, :root), follow_replacements(side, for_itself)
  require start_from(for_descendants, rules, :descendants),
    follow_replacements(side, for_descendants)
  require follow_parents(side, for_descendants, inherited), inherited.has(code)
  require rules.has(rule)
  claim if rule.selector is :codes(scope, named)
      and side.here.vocabulary.stands_for(root, named)
      and covers(side.here.vocabulary.parents, scope, root, code)
      and side.counterparts[code] is some(other_code)
      and side.there.vocabulary.is_active(other_code) {
    give_a_cause(routes_at(for_itself, code))
      or give_a_cause(inherited[code])
      or (rule.missing is none
        and side.counterparts[named] is some(other_named)
        and side.counterparts[root] is some(other_root)
        and side.there.vocabulary.stands_for(other_root, other_named)
        and covers(side.there.vocabulary.parents, scope, other_root, other_code))
  }

  if rule.selector is :codes(scope, named)
      and side.here.vocabulary.stands_for(root, named)
      and covers(side.here.vocabulary.parents, scope, root, code) {
    if root == code {
      replacements_pass_routes_on(side, for_itself, named, root)
    } else {
      replacements_pass_routes_on(side, for_descendants, named, root)
      parents_pass_routes_on(side, for_descendants, inherited, root, code)
    }
  }
}

pub proof fn rules_are_accounted_for(
  side: Side,
  set: Str,
  effect: Effect,
  rules: [ComparedRule],
  for_itself: Routes,
  for_descendants: Routes,
  inherited: Routes,
  by_sets: [Route],
  code: Size,
) {
  require are_compared(rules, side, set, effect), cover_sets(by_sets, side, rules, code)
  require start_from(for_itself, rules, :root), follow_replacements(side, for_itself)
  require start_from(for_descendants, rules, :descendants),
    follow_replacements(side, for_descendants)
  require follow_parents(side, for_descendants, inherited), inherited.has(code)

  require code < side.here.vocabulary.codes.size

  spec id = side.here.vocabulary.codes[code].id
  claim if side.here.vocabulary.is_active(code)
      and has_active(side.there.vocabulary, id)
      and is_selected(side.here, set, effect, id) {
    give_a_cause(routes_at(for_itself, code))
      or give_a_cause(inherited[code])
      or give_a_cause(by_sets)
      or is_selected(side.there, set, effect, id)
  }

  vocabulary = side.here.vocabulary
  prove every rule in rules {
    every root: Size {
      if rule.selector is :codes(scope, named)
          and vocabulary.stands_for(root, named)
          and covers(vocabulary.parents, scope, root, code)
          and has_active(side.there.vocabulary, id) {
        give_a_cause(routes_at(for_itself, code))
          or give_a_cause(inherited[code])
          or is_selected(side.there, set, effect, id)
      }
    }
  } by {
    rule_gives_a_cause_or_selects(
      side, rules, for_itself, for_descendants, inherited, rule, root, code,
    )
  }

  // An active code is covered only from an active root, so it doesn't matter which rules keep.
  prove every root: Size {
    if vocabulary.is_active(code) and vocabulary.parents.reaches(code, root) {
      vocabulary.is_active(root)
    }
  } by {
    ancestors_are_active(vocabulary, code, root)
  }
}

// Like rules_are_accounted_for, for a code that's withdrawn in both releases, and so has no
// parents.
pub proof fn withdrawn_code_is_accounted_for(
  side: Side,
  set: Str,
  effect: Effect,
  rules: [ComparedRule],
  for_itself: Routes,
  kept: Routes,
  by_sets: [Route],
  code: Size,
) {
  require are_compared(rules, side, set, effect), cover_sets(by_sets, side, rules, code)
  require start_from(for_itself, rules, :root), follow_replacements(side, for_itself)
  require start_from(kept, rules.filter(rule => rule.is_keep), :root)

  require code < side.here.vocabulary.codes.size

  spec id = side.here.vocabulary.codes[code].id
  spec by_name = routes_at(if effect is :include { kept } else { for_itself }, code)
  spec is_withdrawn =
    side.here.vocabulary.is_withdrawn(code) and has_withdrawn(side.there.vocabulary, id)
  claim if is_withdrawn and is_selected(side.here, set, effect, id) {
    give_a_cause(by_name) or give_a_cause(by_sets) or is_selected(side.there, set, effect, id)
  }

  prove every rule in rules {
    if is_withdrawn
        and rule.selector is :codes(scope, named)
        and scope is not :descendants
        and side.here.vocabulary.replacements.reaches(named, code)
        and (effect is :exclude or (rule.is_keep and named == code)) {
      give_a_cause(by_name) or is_selected(side.there, set, effect, id)
    }
  } by {
    if rule.selector is :codes(_, named) {
      replacements_pass_routes_on(side, for_itself, named, code)
    }
  }
}

// An active or withdrawn code's verdict, in terms of names.
pub proof fn rules_decide(catalog: Catalog, set: Str, id: Str) {
  require catalog.set_numbers.has(set), is_ruled_in_both(id, catalog.vocabulary, catalog.vocabulary)
  claim (catalog.verdict_on(set, id) == :member)
    == (is_selected(catalog, set, :include, id) and not is_selected(catalog, set, :exclude, id))
}
