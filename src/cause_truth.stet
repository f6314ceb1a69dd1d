// What it means for a cause to be real, and for an answer to have every change. These are for
// claims, and share no code with the modules that find the causes.

import ./catalog { Catalog }
import ./causes { CauseGroup, SetChange }
import ./definitions { Rule }
import ./difference { Difference, Link, SetRule }
import ./vocabulary { Vocabulary }

pub spec fn is_real(cause: Difference, before: Catalog, after: Catalog) -> Bool {
  opaque

  (older, newer) = (before.vocabulary, after.vocabulary)
  match cause {
    :set_added(set) => after.set_numbers.has(set) and not before.set_numbers.has(set)
    :set_removed(set) => before.set_numbers.has(set) and not after.set_numbers.has(set)
    :code_added(id) => newer.numbers.has(id) and not older.numbers.has(id)
    :code_dropped(id) => older.numbers.has(id) and not newer.numbers.has(id)
    :code_retired(id) => has_active(older, id) and has_retired(newer, id)
    :code_reinstated(id) => has_retired(older, id) and has_active(newer, id)
    :parent_gained(link) =>
      newer.has_parent(link.code, link.target) and not older.has_parent(link.code, link.target)
    :parent_lost(link) =>
      older.has_parent(link.code, link.target) and not newer.has_parent(link.code, link.target)
    :replacement_gained(link) => has_replacement(newer, link) and not has_replacement(older, link)
    :replacement_lost(link) => has_replacement(older, link) and not has_replacement(newer, link)
    :rule_gained(held) => is_only_here(held, after, before)
    :rule_lost(held) => is_only_here(held, before, after)
  }
}

spec fn has_active(vocabulary: Vocabulary, id: Str) -> Bool {
  vocabulary.numbers.get(id) is some(code) and vocabulary.is_active(code)
}

spec fn has_retired(vocabulary: Vocabulary, id: Str) -> Bool {
  vocabulary.numbers.get(id) is some(code) and vocabulary.is_retired(code)
}

spec fn has_withdrawn(vocabulary: Vocabulary, id: Str) -> Bool {
  vocabulary.numbers.get(id) is some(code) and vocabulary.is_withdrawn(code)
}

// Whether a code is active in both releases, or withdrawn in both.
pub spec fn is_ruled_in_both(id: Str, one: Vocabulary, other: Vocabulary) -> Bool {
  (has_active(one, id) and has_active(other, id))
    or (has_withdrawn(one, id) and has_withdrawn(other, id))
}

spec fn has_replacement(vocabulary: Vocabulary, link: Link) -> Bool {
  vocabulary.numbers.get(link.code) is some(from)
    and vocabulary.numbers.get(link.target) is some(to)
    and vocabulary.replacements.has_link(from, to)
}

// Whether both catalogs have the set, and only this one's has a rule with those three words.
spec fn is_only_here(held: SetRule, here: Catalog, there: Catalog) -> Bool {
  here.set_numbers.get(held.set) is some(set)
    and there.set_numbers.get(held.set) is some(other_set)
    and any rule in here.definitions[set].rules {
      rule.text == held.rule and every other in there.definitions[other_set].rules {
        not say_the_same(here, rule, there, other)
      }
    }
}

spec fn say_the_same(here: Catalog, rule: Rule, there: Catalog, other: Rule) -> Bool {
  rule.effect == other.effect and rule.is_keep == other.is_keep and match rule.selector {
    :codes(scope, named) => other.selector is :codes(other_scope, other_named)
      and scope == other_scope
      and here.vocabulary.codes.get(named)?.id == there.vocabulary.codes.get(other_named)?.id
    :set(used) => other.selector is :set(other_used)
      and here.definitions.get(used)?.name == there.definitions.get(other_used)?.name
  }
}

// Whether the code entered or left the set, or was flagged or cleared in it.
pub spec fn is_change(set: Str, id: Str, before: Catalog, after: Catalog) -> Bool {
  (was, now) = (before.verdict_on(set, id), after.verdict_on(set, id))
  (was == :member) != (now == :member) or (was == :needs_review) != (now == :needs_review)
}

// Whether this is a change, with its code's real entry and verdicts.
pub spec fn is_true_change(changed: SetChange, before: Catalog, after: Catalog) -> Bool {
  id = changed.change.code.id
  is_change(changed.set, id, before, after)
    and changed.change.before == before.verdict_on(changed.set, id)
    and changed.change.after == after.verdict_on(changed.set, id)
    and (after.vocabulary.code_with(id) else before.vocabulary.code_with(id)) == changed.change.code
}

pub spec fn lists(groups: [CauseGroup], set: Str, id: Str) -> Bool {
  any group in groups {
    any changed in group.changes { changed.set == set and changed.change.code.id == id }
  }
}

// Whether each group has a real cause, and one or more true changes.
pub spec fn are_true(groups: [CauseGroup], before: Catalog, after: Catalog) -> Bool {
  every group in groups {
    is_real(group.cause, before, after)
      and not group.changes.is_empty()
      and every changed in group.changes { is_true_change(changed, before, after) }
  }
}

// Whether each cause comes once, with the most changes first, and ties in order of sentence.
pub spec fn are_in_order(groups: [CauseGroup]) -> Bool {
  groups.all_distinct(group => group.cause) and every at in 1..groups.size {
    (first, second) = (groups[at - 1], groups[at])
    first.changes.size > second.changes.size
      or (first.changes.size == second.changes.size and first.text <= second.text)
  }
}
