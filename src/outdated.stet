// The rules that name a retired code. Nothing else warns that such a rule has changed its meaning,
// or lapsed.

import ./definitions { Definition, Rule }
import ./vocabulary { Vocabulary, is_ascending }

// A rule that names a retired code. It applies to `current_codes` instead, which may be empty.
pub data OutdatedRule { set: Text, line: Int, rule: Text, current_codes: List<Text> }

pub spec fn is_outdated(vocabulary: Vocabulary, rule: Rule) -> Bool {
  rule.selector is :codes(_, named) and vocabulary.is_retired(named)
}

// Whether this cites an outdated rule, with just the codes that it now applies to.
pub spec fn OutdatedRule.reports(
  self,
  vocabulary: Vocabulary,
  set: Definition,
  rule: Rule,
) -> Bool {
  @set == set.name
    and @line == rule.line
    and @rule == rule.text
    and rule.selector is :codes(_, named)
    and vocabulary.is_retired(named)
    and is_ascending(@current_codes)
    and every id: Text {
      @current_codes.has(id)
        == (vocabulary.numbers.get(id) is some(code) and vocabulary.stands_for(code, named))
    }
}

pub fn outdated_in(vocabulary: Vocabulary, set: Definition) -> List<OutdatedRule> {
  claim every rule in set.rules {
    if is_outdated(vocabulary, rule) {
      any entry in result { entry.reports(vocabulary, set, rule) }
    }
  }

  claim every entry in result {
    any rule in set.rules { entry.reports(vocabulary, set, rule) }
  }

  set.rules.filter_map(rule => report(vocabulary, set, rule))
}

fn report(vocabulary: Vocabulary, set: Definition, rule: Rule) -> OutdatedRule? {
  claim (result is not none) == is_outdated(vocabulary, rule)
  claim if result is some(entry) { entry.reports(vocabulary, set, rule) }

  :codes(_, named) = rule.selector else return none
  if not vocabulary.codes[named].is_retired { return none }
  current_codes = vocabulary.sorted_ids(vocabulary.current_codes(named))
  OutdatedRule { set: set.name, line: rule.line, rule: rule.text, current_codes }
}
