// What must never happen to someone who writes an exclusion. These hold for every code of every
// catalog, retired or not, whatever else the set's rules say. The later ones are for someone who
// keeps a withdrawn code, and the last two for someone who reviews a release by its causes.

import ./codesets { compare, compile, explain, list_codes, outdated_rules, trace_changes }
import ./src/catalog { Catalog }
import ./src/cause_truth { lists }
import ./src/dag
import ./src/definitions { Rule, Scope, Selector }
import ./src/definitions_format { RuleWords, WrittenSet, is_set_as_written, sets_in }
import ./src/expansion { disagreement_is_flagged }
import ./src/keeping { includes_a_keeper, members_are_kept }
import ./src/layout { rows, statements_in }
import ./src/outdated { OutdatedRule, are_all_outdated, is_outdated, overrules_withdrawn }
import ./src/selection { any_rule_selects, applies_to, covers, is_chosen, selects }
import ./src/vocabulary { ancestors_are_active }
import ./src/vocabulary_format { WrittenCode, codes_in_file, is_at }

pub spec fn excludes(catalog: Catalog, set: Size, selector: Selector) -> Bool {
  set < catalog.definitions.size and any rule in catalog.definitions[set].rules {
    rule.effect is :exclude and rule.selector == selector
  }
}

pub spec fn is_member(catalog: Catalog, set: Size, code: Size) -> Bool {
  set < catalog.expansions.size and catalog.expansions[set].verdict(code) is :member
}

// Nothing that an exclusion covers is a member, and nor is a retired code that leads to it, even if
// the rule's code has been replaced since it was written.
pub proof fn excluded_code_stays_out(
  catalog: Catalog,
  set: Size,
  scope: Scope,
  named: Size,
  root: Size,
  code: Size,
  current: Size,
) {
  require excludes(catalog, set, :codes(scope, named))
  require catalog.vocabulary.stands_for(root, named), catalog.vocabulary.stands_for(current, code)
  require covers(catalog.vocabulary.parents, scope, root, current)
  claim not is_member(catalog, set, code)

  disagreement_is_flagged(catalog.vocabulary, catalog.expansions[set], code, current)
}

// The code that an exclusion names is never a member, and nor is any that replaces it, even if
// they're withdrawn and kept.
pub proof fn keeping_never_beats_an_exclusion(
  catalog: Catalog,
  set: Size,
  scope: Scope,
  named: Size,
  code: Size,
) {
  require excludes(catalog, set, :codes(scope, named)), scope is not :descendants
  require catalog.vocabulary.replacements.reaches(named, code)
  claim not is_member(catalog, set, code)
  decreases code

  vocabulary = catalog.vocabulary
  if vocabulary.is_replaced(code) and vocabulary.replacements.targets[code].first() is some(next) {
    dag.reaches_is_transitive(vocabulary.replacements, named, code, next)
    keeping_never_beats_an_exclusion(catalog, set, scope, named, next)
  }
}

// Nobody is told that a code belongs, with no hint that one of the set's rules has lost its code.
// An inclusion that keeps a withdrawn code still has it.
pub proof fn no_warning_means_no_lapse(catalog: Catalog, set: Size, rule: Rule, id: Str) {
  require set < catalog.definitions.size and catalog.definitions[set].rules.has(rule)
  claim if explain(catalog, catalog.definitions[set].name, id) returns explanation {
    if explanation.outdated_rules.is_empty() and rule.selector is :codes(_, named) {
      not catalog.vocabulary.is_retired(named)
        or (rule.is_keep and catalog.vocabulary.is_withdrawn(named))
    }
  }
}

// Moving an exclusion into a set of its own never hides its warning, however many sets lie between.
pub proof fn warnings_are_passed_on(catalog: Catalog, set: Size, rule: Rule, other: Size) {
  require set < catalog.definitions.size and other < catalog.definitions.size
  require catalog.definitions[set].rules.has(rule) and rule.selector == :set(other)
  claim if list_codes(catalog, catalog.definitions[set].name) returns outer {
    if list_codes(catalog, catalog.definitions[other].name) returns inner {
      every warning in inner.outdated_rules {
        any given in outer.outdated_rules {
          given.line == warning.line and given.rule == warning.rule
        }
      }
    }
  }

  prove catalog.used_sets.has_link(set, other)
  prove every holder: Size {
    if catalog.used_sets.reaches(other, holder) { catalog.used_sets.reaches(set, holder) }
  }
}

// Whether this is an exclusion of a retired code, and its warning says that it applies to nothing.
pub spec fn is_called_dead(catalog: Catalog, rule: Rule, warnings: [OutdatedRule]) -> Bool {
  rule.effect is :exclude and is_outdated(catalog.vocabulary, rule) and every warning in warnings {
    warning.line != rule.line or warning.affected_codes.is_empty()
  }
}

// Whether one of these rules is the same as this one, on whatever line.
pub spec fn has_like(rules: [Rule], rule: Rule) -> Bool {
  any other in rules {
    other.effect == rule.effect
      and other.selector == rule.selector
      and other.is_keep == rule.is_keep
  }
}

// Whether two catalogs differ only in that some exclusions that were called dead have been deleted.
pub spec fn is_tidied(before: Catalog, after: Catalog, warnings: [OutdatedRule]) -> Bool {
  identical(before.vocabulary, after.vocabulary)
    and before.definitions.size == after.definitions.size
    and every set, definition in before.definitions {
      (every rule in after.definitions[set].rules { has_like(definition.rules, rule) })
        and every rule in definition.rules {
          has_like(after.definitions[set].rules, rule) or is_called_dead(before, rule, warnings)
        }
    }
}

// Exclusions that are said to apply to nothing can be deleted without changing any verdict.
pub proof fn dead_exclusions_can_go(before: Catalog, after: Catalog, set: Size, code: Size) {
  require set < before.definitions.size
  claim if outdated_rules(before) returns warnings {
    if is_tidied(before, after, warnings) {
      before.expansions[set].verdict(code) == after.expansions[set].verdict(code)
    }
  }

  if outdated_rules(before) returns warnings {
    if is_tidied(before, after, warnings) { verdict_stays(before, after, warnings, set, code) }
  }
}

proof fn verdict_stays(
  before: Catalog,
  after: Catalog,
  warnings: [OutdatedRule],
  set: Size,
  code: Size,
) {
  require are_all_outdated(warnings, before), is_tidied(before, after, warnings)
  require set < before.definitions.size
  claim before.expansions[set].verdict(code) == after.expansions[set].verdict(code)
  decreases set + code

  vocabulary = before.vocabulary
  if vocabulary.is_replaced(code) {
    prove every next in vocabulary.replacements.targets[code] {
      before.expansions[set].verdict(next) == after.expansions[set].verdict(next)
    } by {
      verdict_stays(before, after, warnings, set, next)
    }
  } else {
    prove every used in 0..set {
      before.expansions[used].verdict(code) == after.expansions[used].verdict(code)
    } by {
      verdict_stays(before, after, warnings, used, code)
    }

    (rules, remaining) = (before.definitions[set].rules, after.definitions[set].rules)
    (earlier, tidied) = (before.expansions[..set], after.expansions[..set])
    prove every rule in rules {
      if is_called_dead(before, rule, warnings) {
        not (selects(vocabulary, earlier, rule, code)
          and any_rule_selects(vocabulary, earlier, rules, :include, code))
      }
    } by {
      dead_exclusion_overrules_nothing(before, warnings, set, rule, code)
    }

    prove any_rule_selects(vocabulary, earlier, rules, :include, code)
      == any_rule_selects(vocabulary, tidied, remaining, :include, code)
    prove is_chosen(vocabulary, earlier, rules, code)
      == is_chosen(vocabulary, tidied, remaining, code)
  }
}

proof fn dead_exclusion_overrules_nothing(
  catalog: Catalog,
  warnings: [OutdatedRule],
  set: Size,
  rule: Rule,
  code: Size,
) {
  require are_all_outdated(warnings, catalog), is_called_dead(catalog, rule, warnings)
  require set < catalog.definitions.size and catalog.definitions[set].rules.has(rule)

  spec vocabulary = catalog.vocabulary
  spec definition = catalog.definitions[set]
  spec earlier = catalog.expansions[..set]
  claim not (selects(vocabulary, earlier, rule, code)
    and any_rule_selects(vocabulary, earlier, definition.rules, :include, code))

  // Its warning would name any active code that it applies to, and this code if it overruled that.
  prove any warning in warnings {
    warning.reports(catalog, definition, rule) and warning.affected_codes.is_empty()
  }

  prove every root, listed in vocabulary.codes {
    vocabulary.numbers.get(listed.id) == root
      and not overrules_withdrawn(catalog, definition, rule, root)
      and (vocabulary.is_withdrawn(root) or not applies_to(vocabulary, rule, root))
  }

  // A withdrawn code has nothing below it.
  prove every root: Size {
    if vocabulary.is_withdrawn(root) and vocabulary.parents.reaches(code, root) { code == root }
  } by {
    if vocabulary.is_active(code) { ancestors_are_active(vocabulary, code, root) }
  }
}

// A set shares no member with a set that it excludes.
pub proof fn excluded_set_stays_out(catalog: Catalog, set: Size, other: Size, code: Size) {
  require excludes(catalog, set, :set(other))
  claim not (is_member(catalog, set, code) and is_member(catalog, other, code))
  decreases code

  vocabulary = catalog.vocabulary
  if vocabulary.is_replaced(code) and vocabulary.replacements.targets[code].first() is some(next) {
    excluded_set_stays_out(catalog, set, other, next)
  }
}

// The same from end to end, in terms of the files alone: if one has "exclude branch X" under a set,
// and the other has "parent X" under a code, then that code isn't a member.
pub proof fn written_exclusion_holds(
  vocabulary_file: [u8],
  definitions_file: [u8],
  set: WrittenSet,
  rule: RuleWords,
  code: WrittenCode,
  name: Str,
  id: Str,
) {
  require sets_in(statements_in(rows(definitions_file))).has(set) and set.name == name
  require set.rules.has(rule) and rule.verb == "exclude" and rule.kind == "branch"
  require codes_in_file(vocabulary_file).has(code) and code.node.name == id
  require not code.is_retired and code.node.targets.has(rule.target)
  claim if compile(vocabulary_file, definitions_file) returns catalog {
    catalog.verdict_on(name, id) == :not_member
  }

  if compile(vocabulary_file, definitions_file) returns catalog {
    vocabulary = catalog.vocabulary
    prove catalog.set_numbers.has(name) and vocabulary.numbers.has(id)
    (number, child) = (catalog.set_numbers[name], vocabulary.numbers[id])
    prove is_set_as_written(catalog.definitions, vocabulary, catalog.definitions[number], set)
    prove is_at(vocabulary, child, code)
    if set.rules.find(rule) is some(at) {
      selector = catalog.definitions[number].rules[at].selector
      prove selector is :codes(:branch, _)
      if selector is :codes(_, parent) {
        prove vocabulary.parents.has_link(child, parent)
        prove vocabulary.is_active(parent)
        excluded_code_stays_out(catalog, number, :branch, parent, parent, child, child)
      }
    }
  }
}

// A withdrawn code is in a set only if that set keeps it, or a set that it includes does, directly
// or through others.
pub proof fn withdrawn_code_needs_keeping(catalog: Catalog, set: Str, id: Str) {
  require catalog.vocabulary.numbers.has(id) and catalog.set_numbers.has(set)
  require catalog.vocabulary.is_withdrawn(catalog.vocabulary.numbers[id])
  claim catalog.verdict_on(set, id) == :not_member
    or includes_a_keeper(catalog, catalog.set_numbers[set], catalog.vocabulary.numbers[id])

  members_are_kept(catalog, catalog.set_numbers[set], catalog.vocabulary.numbers[id])
}

// A set with no exclusions never loses a withdrawn code that it keeps, or that's in a set that it
// includes.
pub proof fn kept_code_isnt_lost(catalog: Catalog, set: Size, rule: Rule, code: Size) {
  require set < catalog.definitions.size and catalog.definitions[set].rules.has(rule)
  require every other in catalog.definitions[set].rules { other.effect is :include }
  require catalog.vocabulary.is_withdrawn(code)
  require (rule.is_keep and rule.selector == :codes(:code, code))
    or (rule.selector is :set(used) and is_member(catalog, used, code))
  claim is_member(catalog, set, code)
}

// Reading the causes in place of the comparison misses nothing that it lists as a change.
pub proof fn no_change_goes_unreviewed(before: Catalog, after: Catalog) {
  claim if trace_changes(before, after, none) returns groups {
    if compare(before, after) returns comparison {
      every changes in comparison {
        every listed in [changes.entered, changes.left, changes.flagged, changes.cleared] {
          every change in listed { lists(groups, changes.set, change.code.id) }
        }
      }
    }
  }
}

// If only the definitions were edited, the vocabulary is never blamed.
pub proof fn an_unchanged_release_is_no_cause(before: Catalog, after: Catalog, set: Str?) {
  require identical(before.vocabulary, after.vocabulary)
  claim if trace_changes(before, after, set) returns groups {
    every group in groups {
      group.cause is :set_added(_) | :set_removed(_) | :rule_gained(_) | :rule_lost(_)
    }
  }
}
