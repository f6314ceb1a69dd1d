// The ways in which two catalogs can differ, so far as they change a verdict.

import ./catalog { Catalog }
import ./comparison { Side }
import ./dag { Dag }
import ./definitions { Effect, Rule, Selector }

// `target` is the code's parent, or its replacement.
pub data Link { code: Text, target: Text }

pub data SetRule { set: Text, rule: Text }

pub type Difference =
  | set_added(Text)
  | set_removed(Text)
  | code_added(Text)
  | code_dropped(Text)
  | code_retired(Text)
  | code_reinstated(Text)
  | parent_gained(Link)
  | parent_lost(Link)
  | replacement_gained(Link)
  | replacement_lost(Link)
  | rule_gained(SetRule)
  | rule_lost(SetRule)

pub fn Difference.sentence(self) -> Text {
  match self {
    :set_added(set) => "set {set} was added"
    :set_removed(set) => "set {set} was removed"
    :code_added(code) => "{code} was added"
    :code_dropped(code) => "{code} was dropped"
    :code_retired(code) => "{code} was retired"
    :code_reinstated(code) => "{code} was reinstated"
    :parent_gained(link) => "{link.code} gained the parent {link.target}"
    :parent_lost(link) => "{link.code} lost the parent {link.target}"
    :replacement_gained(link) => "{link.code} gained the replacement {link.target}"
    :replacement_lost(link) => "{link.code} lost the replacement {link.target}"
    :rule_gained(held) => "set {held.set} gained the rule \"{held.rule}\""
    :rule_lost(held) => "set {held.set} lost the rule \"{held.rule}\""
  }
}

// The rest of this file takes something that one side has, and says how the other side differs, if
// it does. Codes go by their numbers on the first side.

// A code that the other release lacks was neither retired nor reinstated.
pub fn retirement(side: Side, code: Size) -> Difference? {
  entry = side.here.vocabulary.codes[code]
  other = side.there.vocabulary.codes[try side.counterparts[code]]
  if entry.is_retired == other.is_retired { return none }
  if entry.is_retired == side.is_newer {
    :code_retired(entry.id)
  } else {
    :code_reinstated(entry.id)
  }
}

pub fn missing_parent(side: Side, code: Size, parent: Size) -> Difference? {
  if is_linked_there(side, side.there.vocabulary.parents, code, parent) { return none }
  link = named_link(side, code, parent)
  if side.is_newer { :parent_gained(link) } else { :parent_lost(link) }
}

pub fn missing_replacement(side: Side, code: Size, replacement: Size) -> Difference? {
  if is_linked_there(side, side.there.vocabulary.replacements, code, replacement) { return none }
  link = named_link(side, code, replacement)
  if side.is_newer { :replacement_gained(link) } else { :replacement_lost(link) }
}

fn is_linked_there(side: Side, graph: Dag, code: Size, target: Size) -> Bool {
  side.counterparts[code] is some(from)
    and side.counterparts[target] is some(to)
    and graph.links(from, to)
}

fn named_link(side: Side, code: Size, target: Size) -> Link {
  codes = side.here.vocabulary.codes
  Link { code: codes[code].id, target: codes[target].id }
}

// A set's rules with one effect. Each has a difference if the other side's set lacks it.
pub fn compared_rules(side: Side, set: Str, effect: Effect) -> List<(Selector, Difference?)> {
  others = Set.of(rules_of(side.there, set, effect).map(rule => rule.selector))
  rules_of(side.here, set, effect).map(rule => {
    if selector_there(side, rule.selector) is some(selector) and others.has(selector) {
      return (rule.selector, none)
    }

    held = SetRule { set, rule: rule.text }
    (
      rule.selector,
      some(if side.is_newer { Difference.rule_gained(held) } else { Difference.rule_lost(held) }),
    )
  })
}

fn rules_of(catalog: Catalog, set: Str, effect: Effect) -> List<Rule> {
  catalog.definitions[catalog.set_numbers[set]].rules.filter(rule => rule.effect == effect)
}

// The same words, in the other catalog's numbers.
fn selector_there(side: Side, selector: Selector) -> Selector? {
  match selector {
    :codes(scope, named) => :codes(scope, try side.counterparts[named])
    :set(used) => :set(try side.there.set_numbers.get(side.here.definitions[used].name))
  }
}
