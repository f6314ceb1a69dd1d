// What must never happen to someone who writes an exclusion. These hold for every code of every
// catalog, retired or not, whatever else the set's rules say.

import ./codesets { outdated_rules }
import ./src/catalog { Catalog }
import ./src/definitions { Rule, Scope, Selector }
import ./src/expansion { disagreement_is_flagged }
import ./src/selection { covers }

pub spec fn excludes(catalog: Catalog, set: Size, selector: Selector) -> Bool {
  set < catalog.definitions.size and any rule in catalog.definitions[set].rules {
    rule.effect is :exclude and rule.selector == selector
  }
}

pub spec fn is_member(catalog: Catalog, set: Size, code: Size) -> Bool {
  set < catalog.expansions.size and catalog.expansions[set].verdict(code) is :member
}

// Nothing that an exclusion covers is a member, and nor is a retired code that leads to it, even if
// the rule's code has been replaced since it was written.
pub proof fn excluded_code_stays_out(
  catalog: Catalog,
  set: Size,
  scope: Scope,
  named: Size,
  root: Size,
  code: Size,
  current: Size,
) {
  require excludes(catalog, set, :codes(scope, named))
  require catalog.vocabulary.stands_for(root, named), catalog.vocabulary.stands_for(current, code)
  require covers(catalog.vocabulary.parents, scope, root, current)
  claim not is_member(catalog, set, code)

  disagreement_is_flagged(catalog.vocabulary, catalog.expansions[set], code, current)
}

// An exclusion never lapses in silence. Either all that it names stays out, or it's listed as
// outdated.
pub proof fn exclusion_holds_or_is_reported(catalog: Catalog, set: Size, rule: Rule, code: Size) {
  require set < catalog.definitions.size and catalog.definitions[set].rules.has(rule)
  require rule.effect is :exclude and catalog.vocabulary.is_active(code)
  require rule.selector is :codes(scope, named)
    and named < catalog.vocabulary.codes.size
    and covers(catalog.vocabulary.parents, scope, named, code)
  claim if outdated_rules(catalog) returns outdated {
    not is_member(catalog, set, code)
      or any entry in outdated { entry.line == rule.line and entry.rule == rule.text }
  }

  if rule.selector is :codes(scope, named) and catalog.vocabulary.is_active(named) {
    excluded_code_stays_out(catalog, set, scope, named, named, code, code)
  }
}

// A set shares no member with a set that it excludes.
pub proof fn excluded_set_stays_out(catalog: Catalog, set: Size, other: Size, code: Size) {
  require excludes(catalog, set, :set(other))
  claim not (is_member(catalog, set, code) and is_member(catalog, other, code))
  decreases code

  vocabulary = catalog.vocabulary
  if vocabulary.is_retired(code) and vocabulary.replacements.targets[code].first() is some(next) {
    excluded_set_stays_out(catalog, set, other, next)
  }
}
