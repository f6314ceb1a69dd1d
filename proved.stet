// What must never happen to someone who writes an exclusion. These hold for every code of every
// catalog, retired or not, whatever else the set's rules say.

import ./src/catalog { Catalog }
import ./src/definitions { Selector }
import ./src/expansion { disagreement_is_flagged }

pub spec fn excludes(catalog: Catalog, set: Size, selector: Selector) -> Bool {
  set < catalog.definitions.size and any rule in catalog.definitions[set].rules {
    rule.effect is :exclude and rule.selector == selector
  }
}

pub spec fn is_member(catalog: Catalog, set: Size, code: Size) -> Bool {
  set < catalog.expansions.size and catalog.expansions[set].verdict(code) is :member
}

// Nothing in an excluded branch is a member, and nor is a retired code that leads into it, even if
// the branch's root has been replaced since the rule was written.
pub proof fn excluded_branch_stays_out(
  catalog: Catalog,
  set: Size,
  named: Size,
  root: Size,
  code: Size,
  current: Size,
) {
  require excludes(catalog, set, :codes(:branch, named))
  require catalog.vocabulary.stands_for(root, named), catalog.vocabulary.stands_for(current, code)
  require catalog.vocabulary.parents.reaches(current, root)
  claim not is_member(catalog, set, code)

  disagreement_is_flagged(catalog.vocabulary, catalog.expansions[set], code, current)
}

// A set shares no member with a set that it excludes.
pub proof fn excluded_set_stays_out(catalog: Catalog, set: Size, other: Size, code: Size) {
  require excludes(catalog, set, :set(other))
  claim not (is_member(catalog, set, code) and is_member(catalog, other, code))
  decreases code

  vocabulary = catalog.vocabulary
  if vocabulary.is_retired(code) and vocabulary.replacements.targets[code].first() is some(next) {
    excluded_set_stays_out(catalog, set, other, next)
  }
}
