// A set's verdict on every code of a release. A replaced code's comes from its replacements.

import bitset { BitSet }
import ./code_set { CodeSet }
import ./vocabulary { Vocabulary }

pub type Verdict = member | not_member | needs_review

pub data Expansion { members: CodeSet, flagged: CodeSet }

pub fn Expansion.verdict(self, code: Size) -> Verdict {
  if @members.has(code) {
    :member
  } else if @flagged.has(code) {
    :needs_review
  } else {
    :not_member
  }
}

// The verdict that these codes share, or a review if they don't share one.
pub spec fn Expansion.consensus(self, codes: [Size]) -> Verdict {
  if every code in codes { @verdict(code) is :not_member } { return :not_member }
  if every code in codes { @verdict(code) is :member } { :member } else { :needs_review }
}

pub spec fn Expansion.follows_replacements(self, vocabulary: Vocabulary) -> Bool {
  every code: Size {
    if vocabulary.is_replaced(code) {
      @verdict(code) == @consensus(vocabulary.replacements.targets[code])
        and not (@members.has(code) and @flagged.has(code))
    } else {
      not @flagged.has(code)
    }
  }
}

// Extends the members that a set's rules chose with a verdict on each replaced code.
pub fn expand(vocabulary: Vocabulary, chosen: [Size]) -> Expansion {
  proved require every code in chosen { vocabulary.is_final(code) }

  claim every code: Size {
    vocabulary.is_replaced(code) or result.members.has(code) == chosen.has(code)
  }

  claim result.follows_replacements(vocabulary)

  // Only a code that leads to a member can belong or be in doubt. These are in ascending order, so
  // each one's replacements are settled before it is.
  replacements = vocabulary.replacements
  leading = replacements.reaching(chosen)
  candidates = leading.list()

  var members = BitSet.of(chosen)
  for at, code in candidates {
    invariant every other: Size {
      vocabulary.is_replaced(other) or members.has(other) == chosen.has(other)
    }

    invariant every other: Size {
      if members.has(other) { leading.has(other) }
    }

    invariant every other: Size {
      if vocabulary.is_replaced(other) {
        members.has(other)
          == (leading.has(other)
            and (at == candidates.size or other < candidates[at])
            and every next in replacements.targets[other] { members.has(next) })
      }
    }

    // No settled code has this one as a replacement, and no candidate lies before the next.
    prove every other in 0..=code { not replacements.has_link(other, code) }
    prove every other: Size {
      if leading.has(other) and other > code {
        at + 1 < candidates.size and candidates[at + 1] <= other
      }
    }

    // A candidate with no replacements was chosen, so it's a member already.
    if replacements.targets[code].all(next => members.has(next)) { members.add(code) }
  }

  var flagged = copy leading
  flagged.remove_all(members)
  prove every code: Size {
    if vocabulary.is_replaced(code) {
      leading.has(code) == any next in replacements.targets[code] { leading.has(next) }
    } else {
      leading.has(code) == chosen.has(code)
    }
  }

  size = vocabulary.codes.size
  Expansion { members: CodeSet(members, size), flagged: CodeSet(flagged, size) }
}

// No disagreement is hidden, however long the chain of replacements: a code that isn't flagged has
// the same verdict as every code that it leads to.
pub proof fn disagreement_is_flagged(
  vocabulary: Vocabulary,
  set: Expansion,
  code: Size,
  successor: Size,
) {
  require set.follows_replacements(vocabulary), vocabulary.replacements.reaches(code, successor)
  claim set.verdict(code) is :needs_review or set.verdict(code) == set.verdict(successor)
  decreases code

  replacements = vocabulary.replacements
  if code != successor
      and replacements.targets[code].first_where(next => replacements.reaches(next, successor))
        is some(next) {
    disagreement_is_flagged(vocabulary, set, next, successor)
  }
}
