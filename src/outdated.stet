// The rules that name a retired code. Nothing else warns that such a rule has changed its meaning,
// or lapsed. A rule that keeps a withdrawn code isn't among them, since its author meant it.

import ./catalog { Catalog }
import ./definitions { Definition, Rule }
import ./list_helpers { is_ascending }
import ./selection { any_rule_selects, roots_of, selects }
import ./vocabulary { Vocabulary }

// A rule that names a retired code. `affected_codes` are the active codes that it applies to
// instead, and the withdrawn ones that it overrules.
pub data OutdatedRule { set: Text, line: Int, rule: Text, affected_codes: List<Text> }

pub spec fn is_outdated(vocabulary: Vocabulary, rule: Rule) -> Bool {
  rule.selector is :codes(_, named)
    and vocabulary.is_retired(named)
    and not (rule.is_keep and vocabulary.is_withdrawn(named))
}

// Whether an exclusion selects a withdrawn code that another rule of its set would bring in.
pub spec fn overrules_withdrawn(catalog: Catalog, set: Definition, rule: Rule, code: Size) -> Bool {
  rule.effect is :exclude
    and catalog.vocabulary.is_withdrawn(code)
    and selects(catalog.vocabulary, catalog.expansions, rule, code)
    and any_rule_selects(catalog.vocabulary, catalog.expansions, set.rules, :include, code)
}

// Whether this cites an outdated rule, with just the codes that it now applies to.
pub spec fn OutdatedRule.reports(self, catalog: Catalog, set: Definition, rule: Rule) -> Bool {
  vocabulary = catalog.vocabulary
  @set == set.name
    and @line == rule.line
    and @rule == rule.text
    and is_outdated(vocabulary, rule)
    and rule.selector is :codes(_, named)
    and is_ascending(@affected_codes)
    and every id: Text {
      @affected_codes.has(id)
        == (vocabulary.numbers.get(id) is some(code)
          and (vocabulary.stands_for(code, named) or overrules_withdrawn(catalog, set, rule, code)))
    }
}

// Whether these report all the outdated rules of the sets that `is_holder` picks, and no others.
spec fn report_just(
  entries: [OutdatedRule],
  catalog: Catalog,
  is_holder: fn(Size) -> Bool,
) -> Bool {
  (every holder, set in catalog.definitions {
    every rule in set.rules {
      if is_holder(holder) and is_outdated(catalog.vocabulary, rule) {
        any entry in entries { entry.reports(catalog, set, rule) }
      }
    }
  })
    and every entry in entries {
      any holder, set in catalog.definitions {
        is_holder(holder) and any rule in set.rules { entry.reports(catalog, set, rule) }
      }
    }
}

spec fn are_in_line_order(entries: [OutdatedRule]) -> Bool {
  every at in 1..entries.size { entries[at - 1].line <= entries[at].line }
}

// Whether these are just the outdated rules of all the sets, in order of line.
pub spec fn are_all_outdated(entries: [OutdatedRule], catalog: Catalog) -> Bool {
  report_just(entries, catalog, _ => true) and are_in_line_order(entries)
}

// Whether these are just the outdated rules that bear on a set, in order of line. Those are its
// own, and the ones of each set that it includes or excludes, at any remove.
pub spec fn bear_on(entries: [OutdatedRule], catalog: Catalog, set: Size) -> Bool {
  report_just(entries, catalog, holder => catalog.used_sets.reaches(set, holder))
    and are_in_line_order(entries)
}

// The outdated rules that bear on a set. It looks only at the sets that this one uses.
pub fn outdated_for(catalog: Catalog, set: Size) -> List<OutdatedRule> {
  proved require set < catalog.definitions.size
  claim bear_on(result, catalog, set)

  holders = catalog.used_sets.walk(set).nodes

  // The walk misses no set that's used.
  prove every holder, _ in catalog.definitions {
    if catalog.used_sets.reaches(set, holder) { holders.has(holder) }
  }

  outdated_among(catalog, holders)
}

// The same for every set, by its number. Each rule is handed to the sets that it bears on, since a
// walk from each set would take quadratic time on a long chain of sets.
pub fn outdated_for_each(catalog: Catalog) -> List<List<OutdatedRule>> {
  claim result.size == catalog.definitions.size
  claim every set, entries in result { bear_on(entries, catalog, set) }

  outdated = all_outdated(catalog)
  var lists = List.filled(catalog.definitions.size, List<OutdatedRule>())
  for done, entry in outdated {
    invariant every set, entries in lists { is_share_of(entries, outdated[..done], catalog, set) }

    users = catalog.used_sets.reaching([catalog.set_numbers[entry.set]]).list()
    push_to_each(edit lists, users, entry)
  }

  prove every set, entries in lists { bear_on(entries, catalog, set) } by {
    share_bears_on(entries, outdated, catalog, set)
  }

  lists
}

// Whether `entries` has just those of `outdated` whose set this one reaches, in order of line.
spec fn is_share_of(
  entries: [OutdatedRule],
  outdated: [OutdatedRule],
  catalog: Catalog,
  set: Size,
) -> Bool {
  (every entry in outdated {
    if is_reached(entry, catalog, set) { entries.has(entry) }
  })
    and (every entry in entries { outdated.has(entry) and is_reached(entry, catalog, set) })
    and are_in_line_order(entries)
}

spec fn is_reached(entry: OutdatedRule, catalog: Catalog, set: Size) -> Bool {
  catalog.set_numbers.get(entry.set) is some(holder) and catalog.used_sets.reaches(set, holder)
}

fn push_to_each(edit lists: List<List<OutdatedRule>>, sets: [Size], entry: OutdatedRule) {
  proved require sets.all_distinct(set => set)
  claim lists.size == (old lists).size
  claim every set, entries in lists {
    entries == if sets.has(set) { (old lists)[set] + [entry] } else { (old lists)[set] }
  }

  for set in sets { lists[set].push(entry) }
}

proof fn share_bears_on(
  entries: [OutdatedRule],
  outdated: [OutdatedRule],
  catalog: Catalog,
  set: Size,
) {
  require are_all_outdated(outdated, catalog), is_share_of(entries, outdated, catalog, set)
  claim bear_on(entries, catalog, set)
}

pub fn all_outdated(catalog: Catalog) -> List<OutdatedRule> {
  claim are_all_outdated(result, catalog)

  holders: List<Size> = List.filled_by(catalog.definitions.size, set => set)
  outdated_among(catalog, holders)
}

// The outdated rules that these sets hold, in order of line.
fn outdated_among(catalog: Catalog, holders: [Size]) -> List<OutdatedRule> {
  proved require every holder in holders { holder < catalog.definitions.size }
  claim report_just(result, catalog, holder => holders.has(holder)) and are_in_line_order(result)

  holders.flat_map(holder => outdated_in(catalog, holder)).sorted_by(entry => entry.line)
}

fn outdated_in(catalog: Catalog, set: Size) -> List<OutdatedRule> {
  proved require set < catalog.definitions.size
  claim report_just(result, catalog, holder => holder == set)

  catalog.definitions[set].rules.filter_map(rule => report(catalog, set, rule))
}

fn report(catalog: Catalog, set: Size, rule: Rule) -> OutdatedRule? {
  proved require set < catalog.definitions.size and catalog.definitions[set].rules.has(rule)
  claim (result is not none) == is_outdated(catalog.vocabulary, rule)
  claim if result is some(entry) { entry.reports(catalog, catalog.definitions[set], rule) }

  vocabulary = catalog.vocabulary
  :codes(scope, named) = rule.selector else return none
  if not vocabulary.codes[named].is_retired { return none }
  if rule.is_keep and vocabulary.is_final(named) { return none }

  // A withdrawn code has no descendants, so a rule on those overrules nothing there.
  var codes = roots_of(vocabulary, rule, named)
  codes.retain(root => {
    not vocabulary.codes[root].is_retired
      or (scope is not :descendants and catalog.overruled_withdrawn[set].has(root))
  })

  OutdatedRule {
    set: catalog.definitions[set].name,
    line: rule.line,
    rule: rule.text,
    affected_codes: vocabulary.sorted_ids(codes),
  }
}
