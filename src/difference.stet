// The ways in which two catalogs can differ, so far as they change a verdict.

import ./catalog { Catalog }
import ./cause_truth { is_real }
import ./dag { Dag }
import ./definitions { Effect, Rule, Selector }
import ./sides { Side }

// `target` is the code's parent, or its replacement.
pub data Link { code: Text, target: Text }

pub data SetRule { set: Text, rule: Text }

pub type Difference =
  | set_added(Text)
  | set_removed(Text)
  | code_added(Text)
  | code_dropped(Text)
  | code_retired(Text)
  | code_reinstated(Text)
  | parent_gained(Link)
  | parent_lost(Link)
  | replacement_gained(Link)
  | replacement_lost(Link)
  | rule_gained(SetRule)
  | rule_lost(SetRule)

pub fn Difference.sentence(self) -> Text {
  match self {
    :set_added(set) => "set {set} was added"
    :set_removed(set) => "set {set} was removed"
    :code_added(code) => "{code} was added"
    :code_dropped(code) => "{code} was dropped"
    :code_retired(code) => "{code} was retired"
    :code_reinstated(code) => "{code} was reinstated"
    :parent_gained(link) => "{link.code} gained the parent {link.target}"
    :parent_lost(link) => "{link.code} lost the parent {link.target}"
    :replacement_gained(link) => "{link.code} gained the replacement {link.target}"
    :replacement_lost(link) => "{link.code} lost the replacement {link.target}"
    :rule_gained(held) => "set {held.set} gained the rule \"{held.rule}\""
    :rule_lost(held) => "set {held.set} lost the rule \"{held.rule}\""
  }
}

// The rest of this file takes something that one side has, and says how the other side differs, if
// it does. Codes go by their numbers on the first side.

pub spec fn shows(side: Side, difference: Difference) -> Bool {
  if side.is_newer {
    is_real(difference, side.there, side.here)
  } else {
    is_real(difference, side.here, side.there)
  }
}

// `graph` is one of the other release's.
pub spec fn has_link_there(side: Side, graph: Dag, code: Size, target: Size) -> Bool {
  code < side.counterparts.size
    and target < side.counterparts.size
    and side.counterparts[code] is some(from)
    and side.counterparts[target] is some(to)
    and graph.has_link(from, to)
}

// A code that the other release lacks was neither retired nor reinstated.
pub fn retirement(side: Side, code: Size) -> Difference? {
  claim if result is some(difference) { shows(side, difference) }
  claim (result is none)
    == if side.counterparts[code] is some(other) {
      side.there.vocabulary.is_retired(other) == side.here.vocabulary.is_retired(code)
    } else {
      true
    }

  entry = side.here.vocabulary.codes[code]
  other = side.there.vocabulary.codes[try side.counterparts[code]]
  if entry.is_retired == other.is_retired { return none }
  if entry.is_retired == side.is_newer {
    :code_retired(entry.id)
  } else {
    :code_reinstated(entry.id)
  }
}

pub fn missing_parent(side: Side, code: Size, parent: Size) -> Difference? {
  proved require side.here.vocabulary.parents.has_link(code, parent)
  claim if result is some(difference) { shows(side, difference) }
  claim (result is none) == has_link_there(side, side.there.vocabulary.parents, code, parent)

  if is_linked_there(side, side.there.vocabulary.parents, code, parent) { return none }
  link = named_link(side, code, parent)
  if side.is_newer { :parent_gained(link) } else { :parent_lost(link) }
}

pub fn missing_replacement(side: Side, code: Size, replacement: Size) -> Difference? {
  proved require side.here.vocabulary.replacements.has_link(code, replacement)
  claim if result is some(difference) { shows(side, difference) }
  claim (result is none)
    == has_link_there(side, side.there.vocabulary.replacements, code, replacement)

  if is_linked_there(side, side.there.vocabulary.replacements, code, replacement) { return none }
  link = named_link(side, code, replacement)
  if side.is_newer { :replacement_gained(link) } else { :replacement_lost(link) }
}

pub spec fn has_replacements_there(side: Side, code: Size) -> Bool {
  replacements = side.here.vocabulary.replacements
  code < replacements.targets.size and every next in replacements.targets[code] {
    has_link_there(side, side.there.vocabulary.replacements, code, next)
  }
}

pub fn missing_replacements(side: Side, code: Size) -> List<Difference> {
  claim every difference in result { shows(side, difference) }
  claim if result.is_empty() { has_replacements_there(side, code) }

  side.here.vocabulary.replacements.targets[code].filter_map(
    replacement => missing_replacement(side, code, replacement)
  )
}

fn is_linked_there(side: Side, graph: Dag, code: Size, target: Size) -> Bool {
  side.counterparts[code] is some(from)
    and side.counterparts[target] is some(to)
    and graph.links(from, to)
}

fn named_link(side: Side, code: Size, target: Size) -> Link {
  codes = side.here.vocabulary.codes
  Link { code: codes[code].id, target: codes[target].id }
}

spec fn has_rule_there(side: Side, set: Str, effect: Effect, compared: ComparedRule) -> Bool {
  side.there.set_numbers.get(set) is some(number)
    and any rule in side.there.definitions[number].rules {
      rule.effect == effect and rule.is_keep == compared.is_keep and match compared.selector {
        :codes(scope, named) => rule.selector is :codes(other_scope, other)
          and other_scope == scope
          and named < side.counterparts.size
          and side.counterparts[named] == other
        :set(_) => true
      }
    }
}

// `missing` says so if the other side's set has no rule with the same three words.
pub data ComparedRule { selector: Selector, is_keep: Bool, missing: Difference? }

pub spec fn are_compared(rules: [ComparedRule], side: Side, set: Str, effect: Effect) -> Bool {
  number = side.here.set_numbers.get(set) else return false
  (every rule in rules { is_compared(side, set, effect, rule) })
    and every rule in side.here.definitions[number].rules {
      if rule.effect == effect {
        any compared in rules {
          compared.selector == rule.selector and compared.is_keep == rule.is_keep
        }
      }
    }
}

// A set's rules with one effect.
pub fn compared_rules(side: Side, set: Str, effect: Effect) -> List<ComparedRule> {
  require side.here.set_numbers.has(set) and side.there.set_numbers.has(set)
  claim are_compared(result, side, set, effect)

  others = Set.of(rules_of(side.there, set, effect).map(rule => key_of(rule)))
  prove are_keys_of(others, side.there, set, effect)
  rules_of(side.here, set, effect).map(rule => compare_rule(side, set, rule, others))
}

spec fn is_compared(side: Side, set: Str, effect: Effect, rule: ComparedRule) -> Bool {
  if rule.missing is some(difference) {
    shows(side, difference)
  } else {
    has_rule_there(side, set, effect, rule)
  }
}

// What makes two rules the same: their three words, in one catalog's numbers.
data RuleKey { effect: Effect, is_keep: Bool, selector: Selector }

fn key_of(rule: Rule) -> RuleKey {
  RuleKey { effect: rule.effect, is_keep: rule.is_keep, selector: rule.selector }
}

spec fn are_keys_of(keys: Set<RuleKey>, catalog: Catalog, set: Str, effect: Effect) -> Bool {
  number = catalog.set_numbers.get(set) else return false
  rules = catalog.definitions[number].rules
  (every rule in rules {
    if rule.effect == effect { keys.has(key_of(rule)) }
  })
    and every key in keys {
      any rule in rules { rule.effect == effect and key_of(rule) == key }
    }
}

// `others` has each rule with the same effect in the other side's set.
fn compare_rule(side: Side, set: Str, rule: Rule, others: Set<RuleKey>) -> ComparedRule {
  proved require side.here.set_numbers.get(set) is some(number)
    and side.here.definitions[number].rules.has(rule)
  proved require are_keys_of(others, side.there, set, rule.effect)
  claim result.selector == rule.selector and result.is_keep == rule.is_keep
  claim is_compared(side, set, rule.effect, result)

  Rule { selector, is_keep, .. } = rule
  if key_there(side, rule) is some(key) and others.has(key) {
    return ComparedRule { selector, is_keep, missing: none }
  }

  held = SetRule { set, rule: rule.text }
  missing: Difference = if side.is_newer { :rule_gained(held) } else { :rule_lost(held) }
  ComparedRule { selector, is_keep, missing }
}

fn rules_of(catalog: Catalog, set: Str, effect: Effect) -> List<Rule> {
  catalog.definitions[catalog.set_numbers[set]].rules.filter(rule => rule.effect == effect)
}

// A rule's key in the other catalog's numbers, or none if that lacks the code or set that it names.
fn key_there(side: Side, rule: Rule) -> RuleKey? {
  selector: Selector = match rule.selector {
    :codes(scope, named) => :codes(scope, try side.counterparts[named])
    :set(used) => :set(try side.there.set_numbers.get(side.here.definitions[used].name))
  }

  RuleKey { ..key_of(rule), selector }
}
