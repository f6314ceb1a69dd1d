// The rules that name a retired code. Nothing else warns that such a rule has changed its meaning,
// or lapsed.

import ./catalog { Catalog }
import ./definitions { Definition, Rule }
import ./vocabulary { Vocabulary, is_ascending }

// A rule that names a retired code. It applies to `current_codes` instead, which may be empty.
pub data OutdatedRule { set: Text, line: Int, rule: Text, current_codes: List<Text> }

pub spec fn is_outdated(vocabulary: Vocabulary, rule: Rule) -> Bool {
  rule.selector is :codes(_, named) and vocabulary.is_retired(named)
}

// Whether this cites an outdated rule, with just the codes that it now applies to.
pub spec fn OutdatedRule.reports(
  self,
  vocabulary: Vocabulary,
  set: Definition,
  rule: Rule,
) -> Bool {
  @set == set.name
    and @line == rule.line
    and @rule == rule.text
    and rule.selector is :codes(_, named)
    and vocabulary.is_retired(named)
    and is_ascending(@current_codes)
    and every id: Text {
      @current_codes.has(id)
        == (vocabulary.numbers.get(id) is some(code) and vocabulary.stands_for(code, named))
    }
}

// Whether these are just the outdated rules that bear on a set, in order of line. Those are its
// own, and the ones of each set that it includes or excludes, at any remove.
pub spec fn bear_on(entries: [OutdatedRule], catalog: Catalog, set: Size) -> Bool {
  (every holder, definition in catalog.definitions {
    every rule in definition.rules {
      if catalog.used_sets.reaches(set, holder) and is_outdated(catalog.vocabulary, rule) {
        any entry in entries { entry.reports(catalog.vocabulary, definition, rule) }
      }
    }
  })
    and (every entry in entries {
      any holder, definition in catalog.definitions {
        catalog.used_sets.reaches(set, holder)
          and any rule in definition.rules { entry.reports(catalog.vocabulary, definition, rule) }
      }
    })
    and every at in 1..entries.size { entries[at - 1].line <= entries[at].line }
}

// The outdated rules that bear on a set. It looks only at the sets that this one uses.
pub fn outdated_for(catalog: Catalog, set: Size) -> List<OutdatedRule> {
  proved require set < catalog.definitions.size
  claim bear_on(result, catalog, set)

  catalog.used_sets.walk(set).nodes
    .flat_map(holder => outdated_in(catalog.vocabulary, catalog.definitions[holder]))
    .sorted_by(entry => entry.line)
}

// The same for every set, by its number. Each rule is handed to the sets that it bears on, since a
// walk from each set would take quadratic time on a long chain of sets.
pub fn outdated_for_each(catalog: Catalog) -> List<List<OutdatedRule>> {
  claim result.size == catalog.definitions.size
  claim every set, entries in result { bear_on(entries, catalog, set) }

  var lists = List.filled(catalog.definitions.size, List<OutdatedRule>())
  for entry in all_outdated(catalog) {
    for set in catalog.used_sets.reaching([catalog.set_numbers[entry.set]]).list() {
      lists[set].push(entry)
    }
  }

  lists
}

// The outdated rules of all the sets, in order of line.
pub fn all_outdated(catalog: Catalog) -> List<OutdatedRule> {
  catalog.definitions
    .flat_map(set => outdated_in(catalog.vocabulary, set))
    .sorted_by(entry => entry.line)
}

fn outdated_in(vocabulary: Vocabulary, set: Definition) -> List<OutdatedRule> {
  claim every rule in set.rules {
    if is_outdated(vocabulary, rule) {
      any entry in result { entry.reports(vocabulary, set, rule) }
    }
  }

  claim every entry in result {
    any rule in set.rules { entry.reports(vocabulary, set, rule) }
  }

  set.rules.filter_map(rule => report(vocabulary, set, rule))
}

fn report(vocabulary: Vocabulary, set: Definition, rule: Rule) -> OutdatedRule? {
  claim (result is not none) == is_outdated(vocabulary, rule)
  claim if result is some(entry) { entry.reports(vocabulary, set, rule) }

  :codes(_, named) = rule.selector else return none
  if not vocabulary.codes[named].is_retired { return none }
  current_codes = vocabulary.sorted_ids(vocabulary.current_codes(named))
  OutdatedRule { set: set.name, line: rule.line, rule: rule.text, current_codes }
}
