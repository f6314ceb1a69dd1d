// It's safe to believe a warning that an exclusion applies to nothing.

import ../codesets { outdated_rules }
import ../src/catalog { Catalog }
import ../src/definitions { Rule }
import ../src/outdated { OutdatedRule, are_all_outdated, is_outdated, overrules_withdrawn }
import ../src/selection { any_rule_selects, applies_to, is_chosen, selects }
import ../src/vocabulary { ancestors_are_active }

// Whether this is an exclusion of a retired code, and its warning says that it applies to nothing.
pub spec fn is_called_dead(catalog: Catalog, rule: Rule, warnings: [OutdatedRule]) -> Bool {
  rule.effect is :exclude and is_outdated(catalog.vocabulary, rule) and every warning in warnings {
    warning.line != rule.line or warning.affected_codes.is_empty()
  }
}

// Whether one of these rules is the same as this one, on whatever line.
pub spec fn has_like(rules: [Rule], rule: Rule) -> Bool {
  any other in rules {
    other.effect == rule.effect
      and other.selector == rule.selector
      and other.is_keep == rule.is_keep
  }
}

// Whether two catalogs differ only in that some exclusions that were called dead have been deleted.
pub spec fn is_tidied(before: Catalog, after: Catalog, warnings: [OutdatedRule]) -> Bool {
  identical(before.vocabulary, after.vocabulary)
    and before.definitions.size == after.definitions.size
    and every set, definition in before.definitions {
      (every rule in after.definitions[set].rules { has_like(definition.rules, rule) })
        and every rule in definition.rules {
          has_like(after.definitions[set].rules, rule) or is_called_dead(before, rule, warnings)
        }
    }
}

// Exclusions that are said to apply to nothing can be deleted without changing any verdict.
pub proof fn dead_exclusions_can_go(before: Catalog, after: Catalog, set: Size, code: Size) {
  require set < before.definitions.size
  claim if outdated_rules(before) returns warnings {
    if is_tidied(before, after, warnings) {
      before.expansions[set].verdict(code) == after.expansions[set].verdict(code)
    }
  }

  if outdated_rules(before) returns warnings {
    if is_tidied(before, after, warnings) { verdict_stays(before, after, warnings, set, code) }
  }
}

// The rest of this file is that law's proof.

proof fn verdict_stays(
  before: Catalog,
  after: Catalog,
  warnings: [OutdatedRule],
  set: Size,
  code: Size,
) {
  require are_all_outdated(warnings, before), is_tidied(before, after, warnings)
  require set < before.definitions.size
  claim before.expansions[set].verdict(code) == after.expansions[set].verdict(code)
  decreases set + code

  vocabulary = before.vocabulary
  if vocabulary.is_replaced(code) {
    prove every next in vocabulary.replacements.targets[code] {
      before.expansions[set].verdict(next) == after.expansions[set].verdict(next)
    } by {
      verdict_stays(before, after, warnings, set, next)
    }
  } else {
    prove every used in 0..set {
      before.expansions[used].verdict(code) == after.expansions[used].verdict(code)
    } by {
      verdict_stays(before, after, warnings, used, code)
    }

    (rules, remaining) = (before.definitions[set].rules, after.definitions[set].rules)
    (earlier, tidied) = (before.expansions[..set], after.expansions[..set])
    prove every rule in rules {
      if is_called_dead(before, rule, warnings) {
        not (selects(vocabulary, earlier, rule, code)
          and any_rule_selects(vocabulary, earlier, rules, :include, code))
      }
    } by {
      dead_exclusion_overrules_nothing(before, warnings, set, rule, code)
    }

    prove any_rule_selects(vocabulary, earlier, rules, :include, code)
      == any_rule_selects(vocabulary, tidied, remaining, :include, code)
    prove is_chosen(vocabulary, earlier, rules, code)
      == is_chosen(vocabulary, tidied, remaining, code)
  }
}

proof fn dead_exclusion_overrules_nothing(
  catalog: Catalog,
  warnings: [OutdatedRule],
  set: Size,
  rule: Rule,
  code: Size,
) {
  require are_all_outdated(warnings, catalog), is_called_dead(catalog, rule, warnings)
  require set < catalog.definitions.size and catalog.definitions[set].rules.has(rule)

  spec vocabulary = catalog.vocabulary
  spec definition = catalog.definitions[set]
  spec earlier = catalog.expansions[..set]
  claim not (selects(vocabulary, earlier, rule, code)
    and any_rule_selects(vocabulary, earlier, definition.rules, :include, code))

  // Its warning would name any active code that it applies to, and this code if it overruled that.
  prove any warning in warnings {
    warning.reports(catalog, definition, rule) and warning.affected_codes.is_empty()
  }

  prove every root, listed in vocabulary.codes {
    vocabulary.numbers.get(listed.id) == root
      and not overrules_withdrawn(catalog, definition, rule, root)
      and (vocabulary.is_withdrawn(root) or not applies_to(vocabulary, rule, root))
  }

  // A withdrawn code has nothing below it.
  prove every root: Size {
    if vocabulary.is_withdrawn(root) and vocabulary.parents.reaches(code, root) { code == root }
  } by {
    if vocabulary.is_active(code) { ancestors_are_active(vocabulary, code, root) }
  }
}
