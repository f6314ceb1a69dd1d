// What it means for a reason to be true. These are for claims, and share no code with reasons.stet.

import ./catalog { Catalog }
import ./definitions { Effect, Rule }
import ./keeping { uses_a_keeper }
import ./reasons { Fact, Match, Reason }
import ./selection { any_rule_selects, applies_to, covers, selects }
import ./vocabulary { Vocabulary }

// Whether a reason names a real set and code, and its fact is true of them.
pub spec fn is_true(catalog: Catalog, reason: Reason) -> Bool {
  any set in 0..catalog.definitions.size {
    any code in 0..catalog.vocabulary.codes.size {
      is_about(catalog, reason, set, code) and is_true_fact(catalog, reason.fact, set, code)
    }
  }
}

pub spec fn is_about(catalog: Catalog, reason: Reason, set: Size, code: Size) -> Bool {
  catalog.definitions.get(set)?.name == reason.set
    and catalog.vocabulary.codes.get(code)?.id == reason.code
}

// Each fact also agrees with the set's verdict on the code.
pub spec fn is_true_fact(catalog: Catalog, fact: Fact, set: Size, code: Size) -> Bool {
  vocabulary = catalog.vocabulary
  if set >= catalog.definitions.size or code >= vocabulary.codes.size { return false }
  rules = catalog.definitions[set].rules
  verdict = catalog.expansions[set].verdict(code)
  replacements = vocabulary.replacements.targets[code]
  vocabulary.is_replaced(code) == (fact is :replaced(_)) and match fact {
    :included(cited) => verdict is :member and cites_one(catalog, cited, rules, :include, code)
    :excluded(cited) => verdict is :not_member and cites_one(catalog, cited, rules, :exclude, code)
    :overruled(cited) => verdict is :not_member
      and cites_one(catalog, cited, rules, :include, code)
      and any_rule_selects(vocabulary, catalog.expansions, rules, :exclude, code)
    :not_included | :withdrawn => verdict is :not_member
      and vocabulary.is_withdrawn(code) == (fact is :withdrawn)
      and not any_rule_selects(vocabulary, catalog.expansions, rules, :include, code)
    :replaced(ids) => not ids.is_empty()
      and ids.size == replacements.size
      and every at, id in ids { vocabulary.numbers.get(id) == replacements[at] }
  }
}

pub spec fn cites_one(
  catalog: Catalog,
  cited: Match,
  rules: [Rule],
  effect: Effect,
  code: Size,
) -> Bool {
  any rule in rules { rule.effect == effect and cites(catalog, cited, rule, code) }
}

// Whether this quotes a rule that selects the code, and shows how it does.
pub spec fn cites(catalog: Catalog, cited: Match, rule: Rule, code: Size) -> Bool {
  vocabulary = catalog.vocabulary
  cited.line == rule.line
    and cited.rule == rule.text
    and selects(vocabulary, catalog.expansions, rule, code)
    and match rule.selector {
      :set(_) => cited.path.is_empty() and cited.retired_code is none
      :codes(_, named) => is_shortest_path(vocabulary, cited.path, rule, code)
        and if vocabulary.is_replaced(named) {
          cited.retired_code == vocabulary.codes[named].id
        } else {
          cited.retired_code is none
        }
    }
}

// Whether a path goes from parent to child, from a root of the rule down to the code, and no root
// has a shorter one.
pub spec fn is_shortest_path(vocabulary: Vocabulary, path: [Text], rule: Rule, code: Size) -> Bool {
  path.size > 0
    and vocabulary.numbers.get(path[0]) is some(top)
    and is_root(vocabulary, top, rule, code)
    and vocabulary.numbers.get(path[path.size - 1]) == code
    and every at in 1..path.size { vocabulary.has_parent(path[at], path[at - 1]) }
    and every root: Size {
      not (is_root(vocabulary, root, rule, code)
        and vocabulary.parents.reaches_within(code, root, path.size - 2))
    }
}

// Whether `root` is the rule's code or a replacement of it, and makes the rule select `code`.
pub spec fn is_root(vocabulary: Vocabulary, root: Size, rule: Rule, code: Size) -> Bool {
  rule.selector is :codes(scope, _)
    and applies_to(vocabulary, rule, root)
    and covers(vocabulary.parents, scope, root, code)
}

// Whether the first reason is about this set and code, and is one that decides the verdict.
pub spec fn starts_with_decision(
  catalog: Catalog,
  reasons: [Reason],
  set: Size,
  code: Size,
) -> Bool {
  reasons.first() is some(first)
    and is_about(catalog, first, set, code)
    and first.fact is not :overruled(_)
}

// Whether each of a set's rules that selects the code is cited.
pub spec fn cites_every_rule(catalog: Catalog, reasons: [Reason], set: Size, code: Size) -> Bool {
  set < catalog.definitions.size and every rule in catalog.definitions[set].rules {
    if selects(catalog.vocabulary, catalog.expansions, rule, code) {
      any reason in reasons {
        is_about(catalog, reason, set, code) and is_citation(catalog, reason.fact, rule, code)
      }
    }
  }
}

pub spec fn is_citation(catalog: Catalog, fact: Fact, rule: Rule, code: Size) -> Bool {
  fact is :included(cited) | :excluded(cited) | :overruled(cited)
    and (fact is :excluded(_)) == (rule.effect is :exclude)
    and cites(catalog, cited, rule, code)
}

// Whether a code is active, or is withdrawn and kept by the set or by one that it uses.
pub spec fn is_explained_by_rules(catalog: Catalog, set: Size, code: Size) -> Bool {
  catalog.vocabulary.is_active(code)
    or (catalog.vocabulary.is_withdrawn(code) and uses_a_keeper(catalog, set, code))
}

// Whether the reasons begin with a deciding one, and leave out no rule of the set that selects the
// code or one that replaces it, so long as that's active or kept.
pub spec fn are_complete(catalog: Catalog, reasons: [Reason], set: Size, code: Size) -> Bool {
  starts_with_decision(catalog, reasons, set, code) and every successor: Size {
    if catalog.vocabulary.replacements.reaches(code, successor)
        and is_explained_by_rules(catalog, set, successor) {
      cites_every_rule(catalog, reasons, set, successor)
    }
  }
}
