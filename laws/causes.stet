// What someone who reviews a release by its causes can rely on.

import ../codesets { compare, trace_changes }
import ../src/catalog { Catalog }
import ../src/cause_truth { lists }

// Reading the causes in place of the comparison misses nothing that it lists as a change.
pub proof fn no_change_goes_unreviewed(before: Catalog, after: Catalog) {
  claim if trace_changes(before, after, none) returns groups {
    if compare(before, after) returns comparison {
      every changes in comparison {
        every listed in [changes.entered, changes.left, changes.flagged, changes.cleared] {
          every change in listed { lists(groups, changes.set, change.code.id) }
        }
      }
    }
  }
}

// If only the definitions were edited, the vocabulary is never blamed.
pub proof fn an_unchanged_release_is_no_cause(before: Catalog, after: Catalog, set: Str?) {
  require identical(before.vocabulary, after.vocabulary)
  claim if trace_changes(before, after, set) returns groups {
    every group in groups {
      group.cause is :set_added(_) | :set_removed(_) | :rule_gained(_) | :rule_lost(_)
    }
  }
}
