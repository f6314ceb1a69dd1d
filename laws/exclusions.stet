// What must never happen to someone who writes an exclusion. These hold for every code of every
// catalog, retired or not, whatever else the set's rules say.

import ../codesets { compile }
import ../src/catalog { Catalog }
import ../src/dag
import ../src/definitions { Scope, Selector }
import ../src/definitions_format { RuleWords, WrittenSet, is_set_as_written, sets_in }
import ../src/expansion { disagreement_is_flagged }
import ../src/layout { rows, statements_in }
import ../src/selection { covers }
import ../src/vocabulary_format { WrittenCode, codes_in_file, is_at }

pub spec fn excludes(catalog: Catalog, set: Size, selector: Selector) -> Bool {
  set < catalog.definitions.size and any rule in catalog.definitions[set].rules {
    rule.effect is :exclude and rule.selector == selector
  }
}

pub spec fn is_member(catalog: Catalog, set: Size, code: Size) -> Bool {
  set < catalog.expansions.size and catalog.expansions[set].verdict(code) is :member
}

// Nothing that an exclusion covers is a member, and nor is a retired code that leads to it, even if
// the rule's code has been replaced since it was written.
pub proof fn excluded_code_stays_out(
  catalog: Catalog,
  set: Size,
  scope: Scope,
  named: Size,
  root: Size,
  code: Size,
  current: Size,
) {
  require excludes(catalog, set, :codes(scope, named))
  require catalog.vocabulary.stands_for(root, named), catalog.vocabulary.stands_for(current, code)
  require covers(catalog.vocabulary.parents, scope, root, current)
  claim not is_member(catalog, set, code)

  disagreement_is_flagged(catalog.vocabulary, catalog.expansions[set], code, current)
}

// The code that an exclusion names is never a member, and nor is any that replaces it, even if
// they're withdrawn and kept.
pub proof fn keeping_never_beats_an_exclusion(
  catalog: Catalog,
  set: Size,
  scope: Scope,
  named: Size,
  code: Size,
) {
  require excludes(catalog, set, :codes(scope, named)), scope is not :descendants
  require catalog.vocabulary.replacements.reaches(named, code)
  claim not is_member(catalog, set, code)
  decreases code

  vocabulary = catalog.vocabulary
  if vocabulary.is_replaced(code) and vocabulary.replacements.targets[code].first() is some(next) {
    dag.reaches_is_transitive(vocabulary.replacements, named, code, next)
    keeping_never_beats_an_exclusion(catalog, set, scope, named, next)
  }
}

// A set shares no member with a set that it excludes.
pub proof fn excluded_set_stays_out(catalog: Catalog, set: Size, other: Size, code: Size) {
  require excludes(catalog, set, :set(other))
  claim not (is_member(catalog, set, code) and is_member(catalog, other, code))
  decreases code

  vocabulary = catalog.vocabulary
  if vocabulary.is_replaced(code) and vocabulary.replacements.targets[code].first() is some(next) {
    excluded_set_stays_out(catalog, set, other, next)
  }
}

// The same from end to end, in terms of the files alone: if one has "exclude branch X" under a set,
// and the other has "parent X" under a code, then that code isn't a member.
pub proof fn written_exclusion_holds(
  vocabulary_file: [u8],
  definitions_file: [u8],
  set: WrittenSet,
  rule: RuleWords,
  code: WrittenCode,
  name: Str,
  id: Str,
) {
  require sets_in(statements_in(rows(definitions_file))).has(set) and set.name == name
  require set.rules.has(rule) and rule.verb == "exclude" and rule.kind == "branch"
  require codes_in_file(vocabulary_file).has(code) and code.node.name == id
  require not code.is_retired and code.node.targets.has(rule.target)
  claim if compile(vocabulary_file, definitions_file) returns catalog {
    catalog.verdict_on(name, id) == :not_member
  }

  if compile(vocabulary_file, definitions_file) returns catalog {
    vocabulary = catalog.vocabulary
    prove catalog.set_numbers.has(name) and vocabulary.numbers.has(id)
    (number, child) = (catalog.set_numbers[name], vocabulary.numbers[id])
    prove is_set_as_written(catalog.definitions, vocabulary, catalog.definitions[number], set)
    prove is_at(vocabulary, child, code)
    if set.rules.find(rule) is some(at) {
      selector = catalog.definitions[number].rules[at].selector
      prove selector is :codes(:branch, _)
      if selector is :codes(_, parent) {
        prove vocabulary.parents.has_link(child, parent)
        prove vocabulary.is_active(parent)
        excluded_code_stays_out(catalog, number, :branch, parent, parent, child, child)
      }
    }
  }
}
