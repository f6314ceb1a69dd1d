// Why a withdrawn code is only in the sets that it's kept for. These are for claims.

import ./catalog { Catalog }
import ./selection { any_rule_selects, selects }

// Whether a set keeps a code, or a set that it includes does, directly or through others.
pub spec fn includes_a_keeper(catalog: Catalog, set: Size, code: Size) -> Bool {
  decreases set

  definition = catalog.definitions.get(set) else return false
  definition.keeps(code) or any rule in definition.rules {
    rule.effect is :include
      and rule.selector is :set(used)
      and used < set
      and includes_a_keeper(catalog, used, code)
  }
}

// Whether a set keeps a code, or a set that it includes or excludes does, at any remove.
pub spec fn uses_a_keeper(catalog: Catalog, set: Size, code: Size) -> Bool {
  any holder, definition in catalog.definitions {
    catalog.used_sets.reaches(set, holder) and definition.keeps(code)
  }
}

pub proof fn members_are_kept(catalog: Catalog, set: Size, code: Size) {
  require set < catalog.definitions.size and catalog.vocabulary.is_withdrawn(code)

  spec rules = catalog.definitions[set].rules
  spec is_included = any_rule_selects(catalog.vocabulary, catalog.expansions, rules, :include, code)
  claim is_included or catalog.expansions[set].verdict(code) is :not_member
  claim if is_included {
    includes_a_keeper(catalog, set, code) and uses_a_keeper(catalog, set, code)
  }

  decreases set

  if rules.first_where(rule => {
    rule.effect is :include and selects(catalog.vocabulary, catalog.expansions, rule, code)
  }) is some(rule) and rule.selector is :set(used) {
    members_are_kept(catalog, used, code)
    prove catalog.used_sets.has_link(set, used)
  }
}
