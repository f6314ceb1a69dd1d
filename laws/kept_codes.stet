// What someone who keeps a withdrawn code can rely on, and someone who doesn't.

import ../src/catalog { Catalog }
import ../src/definitions { Rule }
import ../src/keeping { includes_a_keeper, members_are_kept }
import ./exclusions { is_member }

// A withdrawn code is in a set only if that set keeps it, or a set that it includes does, directly
// or through others.
pub proof fn withdrawn_code_needs_keeping(catalog: Catalog, set: Str, id: Str) {
  require catalog.vocabulary.numbers.has(id) and catalog.set_numbers.has(set)
  require catalog.vocabulary.is_withdrawn(catalog.vocabulary.numbers[id])
  claim catalog.verdict_on(set, id) == :not_member
    or includes_a_keeper(catalog, catalog.set_numbers[set], catalog.vocabulary.numbers[id])

  members_are_kept(catalog, catalog.set_numbers[set], catalog.vocabulary.numbers[id])
}

// A set with no exclusions never loses a withdrawn code that it keeps, or that's in a set that it
// includes.
pub proof fn kept_code_isnt_lost(catalog: Catalog, set: Size, rule: Rule, code: Size) {
  require set < catalog.definitions.size and catalog.definitions[set].rules.has(rule)
  require every other in catalog.definitions[set].rules { other.effect is :include }
  require catalog.vocabulary.is_withdrawn(code)
  require (rule.is_keep and rule.selector == :codes(:code, code))
    or (rule.selector is :set(used) and is_member(catalog, used, code))
  claim is_member(catalog, set, code)
}
