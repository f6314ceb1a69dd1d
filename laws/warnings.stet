// What someone who relies on the warnings about outdated rules is never left to miss.

import ../codesets { explain, list_codes }
import ../src/catalog { Catalog }
import ../src/definitions { Rule }

// Nobody is told that a code belongs, with no hint that one of the set's rules has lost its code.
// An inclusion that keeps a withdrawn code still has it.
pub proof fn no_warning_means_no_lapse(catalog: Catalog, set: Size, rule: Rule, id: Str) {
  require set < catalog.definitions.size and catalog.definitions[set].rules.has(rule)
  claim if explain(catalog, catalog.definitions[set].name, id) returns explanation {
    if explanation.outdated_rules.is_empty() and rule.selector is :codes(_, named) {
      not catalog.vocabulary.is_retired(named)
        or (rule.is_keep and catalog.vocabulary.is_withdrawn(named))
    }
  }
}

// Moving an exclusion into a set of its own never hides its warning, however many sets lie between.
pub proof fn warnings_are_passed_on(catalog: Catalog, set: Size, rule: Rule, other: Size) {
  require set < catalog.definitions.size and other < catalog.definitions.size
  require catalog.definitions[set].rules.has(rule) and rule.selector == :set(other)
  claim if list_codes(catalog, catalog.definitions[set].name) returns outer {
    if list_codes(catalog, catalog.definitions[other].name) returns inner {
      every warning in inner.outdated_rules {
        any given in outer.outdated_rules {
          given.line == warning.line and given.rule == warning.rule
        }
      }
    }
  }

  prove catalog.used_sets.has_link(set, other)
  prove every holder: Size {
    if catalog.used_sets.reaches(other, holder) { catalog.used_sets.reaches(set, holder) }
  }
}
