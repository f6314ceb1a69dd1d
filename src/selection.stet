// Which active and withdrawn codes a set's rules choose.

import bitset { BitSet }
import ./dag { Dag }
import ./definitions { Effect, Rule, Scope }
import ./expansion { Expansion }
import ./vocabulary { Vocabulary }

// Whether `code` is within the scope that starts at `root`.
pub spec fn covers(parents: Dag, scope: Scope, root: Size, code: Size) -> Bool {
  match scope {
    :code => code == root
    :descendants => code != root and parents.reaches(code, root)
    :branch => parents.reaches(code, root)
  }
}

// Whether a rule's scope starts at `root`. A rule that names a retired code applies to its
// replacements, or else an exclusion would lapse when its code was renamed. An exclusion applies to
// withdrawn ones too, or the code that it names could follow a kept replacement into the set.
pub spec fn applies_to(vocabulary: Vocabulary, rule: Rule, root: Size) -> Bool {
  rule.selector is :codes(_, named)
    and if not vocabulary.is_withdrawn(root) {
      vocabulary.stands_for(root, named)
    } else if rule.effect is :exclude {
      vocabulary.replacements.reaches(named, root)
    } else {
      rule.is_keep and root == named
    }
}

// The codes that a rule applies to, given the one that it names.
pub fn roots_of(vocabulary: Vocabulary, rule: Rule, named: Size) -> List<Size> {
  proved require rule.selector is :codes(_, code) and code == named
  claim every root: Size { result.has(root) == applies_to(vocabulary, rule, root) }
  claim result.all_distinct(root => root)

  may_be_withdrawn = rule.effect is :exclude or (rule.is_keep and vocabulary.is_final(named))
  var roots = vocabulary.final_codes(named)
  if not may_be_withdrawn { roots.retain(root => not vocabulary.codes[root].is_retired) }
  roots
}

// `sets` are the sets that a rule may use.
pub spec fn selects(vocabulary: Vocabulary, sets: [Expansion], rule: Rule, code: Size) -> Bool {
  match rule.selector {
    :set(other) => other < sets.size and sets[other].verdict(code) is :member
    :codes(scope, _) => any root: Size {
      applies_to(vocabulary, rule, root) and covers(vocabulary.parents, scope, root, code)
    }
  }
}

pub spec fn any_rule_selects(
  vocabulary: Vocabulary,
  sets: [Expansion],
  rules: [Rule],
  effect: Effect,
  code: Size,
) -> Bool {
  any rule in rules {
    rule.effect == effect and selects(vocabulary, sets, rule, code)
  }
}

pub spec fn is_chosen(
  vocabulary: Vocabulary,
  sets: [Expansion],
  rules: [Rule],
  code: Size,
) -> Bool {
  vocabulary.is_final(code)
    and any_rule_selects(vocabulary, sets, rules, :include, code)
    and not any_rule_selects(vocabulary, sets, rules, :exclude, code)
}

pub spec fn is_overruled(
  vocabulary: Vocabulary,
  sets: [Expansion],
  rules: [Rule],
  code: Size,
) -> Bool {
  any_rule_selects(vocabulary, sets, rules, :include, code)
    and any_rule_selects(vocabulary, sets, rules, :exclude, code)
}

pub data Choice {
  // The final codes that some rule includes and no rule excludes.
  chosen: List<Size>,
  // The codes that one rule includes and another excludes.
  overruled: BitSet,
}

pub fn choose(vocabulary: Vocabulary, sets: [Expansion], rules: [Rule]) -> Choice {
  claim every code: Size {
    result.chosen.has(code) == is_chosen(vocabulary, sets, rules, code)
  }

  claim every code: Size {
    result.overruled.has(code) == is_overruled(vocabulary, sets, rules, code)
  }

  var chosen = select(vocabulary, sets, rules, :include)
  var overruled = select(vocabulary, sets, rules, :exclude)
  overruled.retain_all(chosen)
  chosen.remove_all(overruled)
  Choice { chosen: chosen.list().filter(code => vocabulary.is_final(code)), overruled }
}

// The codes that the rules with one effect select.
pub fn select(vocabulary: Vocabulary, sets: [Expansion], rules: [Rule], effect: Effect) -> BitSet {
  claim every code: Size {
    result.has(code) == any_rule_selects(vocabulary, sets, rules, effect, code)
  }

  var selection = Selection { codes: BitSet.new(), branches: Set(), descendants_of: Set() }
  for at, rule in rules {
    invariant every code: Size {
      selection.has(vocabulary.parents, code)
        == any_rule_selects(vocabulary, sets, rules[..at], effect, code)
    }

    if rule.effect == effect { selection.add(vocabulary, sets, rule) }
  }

  selection.all(vocabulary.parents)
}

// Scopes are gathered by their roots, each once, so that one search covers them all, however they
// overlap.
type Selection { codes: BitSet, branches: Set<Size>, descendants_of: Set<Size> }

spec fn Selection.has(self, parents: Dag, code: Size) -> Bool {
  @codes.has(code)
    or (any root in @branches { covers(parents, :branch, root, code) })
    or any root in @descendants_of { covers(parents, :descendants, root, code) }
}

fn Selection.all(self, parents: Dag) -> BitSet {
  claim every code: Size { result.has(code) == @has(parents, code) }

  children = @descendants_of.keys().flat_map(root => parents.sources[root])
  prove every code: Size {
    every root in @descendants_of {
      parents.reaches_any(code, parents.sources[root]) == covers(parents, :descendants, root, code)
    }
  } by {
    dag.reaches_by_a_source(parents, code, root)
  }

  var selected = parents.reaching(@branches.keys() + children)
  selected.add_all(@codes)
  selected
}

fn Selection.add(edit self, vocabulary: Vocabulary, sets: [Expansion], rule: Rule) {
  spec parents = vocabulary.parents
  claim every code: Size {
    @has(parents, code) == ((old self).has(parents, code) or selects(vocabulary, sets, rule, code))
  }

  match rule.selector {
    :set(other) => sets[other].members.add_to(edit @codes)
    :codes(scope, named) => {
      roots = roots_of(vocabulary, rule, named)
      for at, root in roots {
        invariant every code: Size {
          @has(parents, code)
            == ((old self).has(parents, code)
              or any done in roots[..at] { covers(parents, scope, done, code) })
        }

        match scope {
          :code => @codes.add(root)
          :branch => @branches.add(root)
          :descendants => @descendants_of.add(root)
        }
      }
    }
  }
}
