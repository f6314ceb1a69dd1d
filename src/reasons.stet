// Why a code got its verdict. A catalog stores only verdicts, so reasons are found when asked for.

import ./catalog { Catalog }
import ./dag { Walk }
import ./definitions { Effect, Rule, Scope }
import ./expansion { Verdict }
import ./keeping { uses_a_keeper, members_are_kept }
import ./selection { any_rule_selects, roots_of, selects }
import ./truth {
  are_complete, cites, cites_every_rule, cites_one, is_about, is_citation, is_explained_by_rules,
  is_root, is_true, is_true_fact, starts_with_decision,
}

// A rule that selects a code.
pub data Match {
  line: Int,
  rule: Text,
  // From the rule's code down to the one that it selects. It's empty if the rule names a set.
  path: List<Text>,
  // The rule's code, if that's been replaced. The path then starts at a replacement.
  retired_code: Text?,
}

// `overruled` is an inclusion that lost to an exclusion, and `withdrawn` stands in for
// `not_included` if the code is retired with no replacement.
pub type Fact =
  | included(Match)
  | excluded(Match)
  | overruled(Match)
  | not_included
  | replaced(List<Text>)
  | withdrawn

// One fact about a code and a set, with a sentence that states it.
pub data Reason { set: Text, code: Text, fact: Fact, text: Text }

// The facts behind a verdict, beginning with one that decides it. They go on through the sets that
// this one uses, and the code's replacements. It's a list, with each fact once, since a tree could
// grow exponentially where those paths meet again.
pub fn find_reasons(catalog: Catalog, set: Size, code: Size) -> List<Reason> {
  proved require set < catalog.definitions.size and code < catalog.vocabulary.codes.size
  claim every reason in result { is_true(catalog, reason) }
  claim are_complete(catalog, result, set, code)

  sets = catalog.used_sets.walk(set)
  codes = catalog.vocabulary.replacements.walk(code).nodes
  var reasons = List<Reason>()
  for at, successor in codes {
    invariant if at == 0 {
      reasons.is_empty()
    } else {
      starts_with_decision(catalog, reasons, set, code)
    }

    invariant every done in codes[..at] {
      if is_explained_by_rules(catalog, set, done) { cites_every_rule(catalog, reasons, set, done) }
    }

    reasons.append(reasons_about(catalog, sets, successor))
  }

  reasons
}

// The facts about one code. `sets` goes from the set that's asked about to those that it uses.
fn reasons_about(catalog: Catalog, sets: Walk, code: Size) -> List<Reason> {
  proved require identical(sets.dag, catalog.used_sets) and sets.start < catalog.definitions.size
  claim every reason in result { is_true(catalog, reason) }
  claim starts_with_decision(catalog, result, sets.start, code)
  claim if is_explained_by_rules(catalog, sets.start, code) {
    cites_every_rule(catalog, result, sets.start, code)
  }

  vocabulary = catalog.vocabulary
  set = sets.start
  if not vocabulary.is_final(code) {
    replacements = vocabulary.ids(vocabulary.replacements.targets[code])
    return [state(catalog, set, code, :replaced(replacements))]
  }

  if vocabulary.codes[code].is_retired and not has_keeper_among(catalog, sets, code) {
    proof members_are_kept(catalog, set, code)
    return [state(catalog, set, code, :withdrawn)]
  }

  ancestors = vocabulary.parents.walk(code)
  var reasons =
    facts_from_rules(catalog, set, ancestors).map(fact => state(catalog, set, code, fact))
  for used in sets.nodes[1..] {
    for fact in facts_from_rules(catalog, used, ancestors) {
      // Most of the sets that a large set uses have nothing to do with any one code.
      if fact is not :not_included | :withdrawn { reasons.push(state(catalog, used, code, fact)) }
    }
  }

  reasons
}

fn has_keeper_among(catalog: Catalog, sets: Walk, code: Size) -> Bool {
  proved require identical(sets.dag, catalog.used_sets)
  claim result == uses_a_keeper(catalog, sets.start, code)

  catalog.keepers.get(code) is some(keepers) and keepers.any(set => sets.has(set))
}

spec fn is_ancestry(catalog: Catalog, ancestors: Walk) -> Bool {
  identical(ancestors.dag, catalog.vocabulary.parents)
    and catalog.vocabulary.is_final(ancestors.start)
}

// What one set's rules say about the active or withdrawn code that `ancestors` starts from.
fn facts_from_rules(catalog: Catalog, set: Size, ancestors: Walk) -> List<Fact> {
  proved require is_ancestry(catalog, ancestors)
  claim every fact in result { is_true_fact(catalog, fact, set, ancestors.start) }
  claim result.first() is some(first) and first is not :overruled(_)
  claim every rule in catalog.definitions[set].rules {
    if selects(catalog.vocabulary, catalog.expansions, rule, ancestors.start) {
      any fact in result { is_citation(catalog, fact, rule, ancestors.start) }
    }
  }

  rules = catalog.definitions[set].rules
  exclusions = matches(catalog, rules, :exclude, ancestors)
  inclusions = matches(catalog, rules, :include, ancestors)

  spec code = ancestors.start
  spec is_included = any_rule_selects(catalog.vocabulary, catalog.expansions, rules, :include, code)
  spec is_excluded = any_rule_selects(catalog.vocabulary, catalog.expansions, rules, :exclude, code)
  prove is_included == not inclusions.is_empty() and is_excluded == not exclusions.is_empty()
  prove catalog.expansions[set].verdict(code)
    == if is_included and not is_excluded { Verdict.member } else { Verdict.not_member }

  excluded = exclusions.map(rule => Fact.excluded(rule))
  if inclusions.is_empty() {
    is_withdrawn = catalog.vocabulary.codes[ancestors.start].is_retired
    return excluded + [if is_withdrawn { Fact.withdrawn } else { Fact.not_included }]
  }

  if exclusions.is_empty() { return inclusions.map(rule => Fact.included(rule)) }
  excluded + inclusions.map(rule => Fact.overruled(rule))
}

fn matches(catalog: Catalog, rules: [Rule], effect: Effect, ancestors: Walk) -> List<Match> {
  proved require is_ancestry(catalog, ancestors)
  claim every cited in result { cites_one(catalog, cited, rules, effect, ancestors.start) }
  claim every rule in rules {
    if rule.effect == effect
        and selects(catalog.vocabulary, catalog.expansions, rule, ancestors.start) {
      any cited in result { cites(catalog, cited, rule, ancestors.start) }
    }
  }

  rules.filter_map(rule => {
    if rule.effect == effect { match_rule(catalog, rule, ancestors) } else { none }
  })
}

fn match_rule(catalog: Catalog, rule: Rule, ancestors: Walk) -> Match? {
  proved require is_ancestry(catalog, ancestors)
  claim (result is not none)
    == selects(catalog.vocabulary, catalog.expansions, rule, ancestors.start)
  claim if result is some(cited) { cites(catalog, cited, rule, ancestors.start) }

  vocabulary = catalog.vocabulary
  match rule.selector {
    :set(other) => {
      if catalog.expansions[other].verdict(ancestors.start) is not :member { return none }
      Match { line: rule.line, rule: rule.text, path: [], retired_code: none }
    }
    :codes(scope, named) => {
      roots = roots_of(vocabulary, rule, named).filter(root => is_in_scope(scope, root, ancestors))
      prove every root: Size {
        roots.has(root) == is_root(vocabulary, root, rule, ancestors.start)
      }

      path = try ancestors.path_from_nearest(roots)
      retired_code: Text? = if path[0] == named { none } else { vocabulary.codes[named].id }
      Match { line: rule.line, rule: rule.text, path: vocabulary.ids(path), retired_code }
    }
  }
}

fn is_in_scope(scope: Scope, root: Size, ancestors: Walk) -> Bool {
  match scope {
    :code => root == ancestors.start
    :descendants => root != ancestors.start and ancestors.has(root)
    :branch => ancestors.has(root)
  }
}

fn state(catalog: Catalog, set: Size, code: Size, take fact: Fact) -> Reason {
  claim is_about(catalog, result, set, code) and result.fact == old fact

  name = catalog.definitions[set].name
  id = catalog.vocabulary.codes[code].id
  text: Text = match fact {
    :included(rule) => "{id} is in {name} by {rule.citation()}"
    :excluded(rule) => "{id} is kept out of {name} by {rule.citation()}"
    :overruled(rule) => "{id} would otherwise be in {name} by {rule.citation()}"
    :not_included => "{id} isn't included by any rule of {name}"
    :withdrawn => "{id} is retired, with no replacement"
    :replaced(replacements) => {
      judged = replacements.map(other => {
        "{other} ({label(catalog.expansions[set].verdict(catalog.vocabulary.numbers[other]))})"
      })

      "{id} is retired, and replaced by {judged.join(", ")}"
    }
  }

  Reason { set: name, code: id, fact, text }
}

fn Match.citation(self) -> Text {
  var text = "\"{@rule}\" (line {@line})"
  if @path.size > 1 { text.add(": {@path.join(" > ")}") }
  if @retired_code is some(retired) { text.add(", where {@path[0]} replaces {retired}") }
  text
}

table label(verdict: Verdict) -> Str {
  :member       => "member"
  :not_member   => "not a member"
  :needs_review => "needs review"
}
