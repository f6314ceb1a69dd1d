// Set definitions compiled against one release. Each verdict is worked out here, once.

import bitset { BitSet }
import ./code_set { CodeSet }
import ./dag { Dag }
import ./definitions { Definition, Rule }
import ./expansion { Expansion, Verdict, expand }
import ./selection { choose, is_chosen, is_overruled }
import ./vocabulary { Vocabulary }

// Inside the library, a set goes by its number, which is its position in each list.
pub type Catalog {
  pub readonly vocabulary: Vocabulary,
  pub readonly definitions: List<Definition>,
  pub readonly expansions: List<Expansion>,
  pub readonly set_numbers: Map<Text, Size>,
  // Each set links to those that its rules name.
  pub readonly used_sets: Dag,
  // The sets that keep each code, so that no rule need be read to explain one that isn't kept.
  pub readonly keepers: Keepers,
  // The withdrawn codes that each set both includes and excludes, which its warnings name.
  pub readonly overruled_withdrawn: List<CodeSet>,
}
  claim @expansions.size == @definitions.size
  claim are_in_order(@definitions)
  claim every name, set in @set_numbers {
    set < @definitions.size and @definitions[set].name == name
  }
  claim every set, definition in @definitions { @set_numbers.get(definition.name) == set }
  claim @used_sets.targets.size == @definitions.size
  claim every set, definition in @definitions {
    every used: Size {
      @used_sets.has_link(set, used) == any rule in definition.rules { rule.selector == :set(used) }
    }
  }
  claim are_keepers(@keepers, @definitions)
  claim every set, expanded in @expansions {
    obeys(expanded, @definitions[set].rules, @vocabulary, @expansions[..set])
  }
  claim @overruled_withdrawn.size == @definitions.size
  claim every set, codes in @overruled_withdrawn {
    are_overruled_withdrawn(codes, @definitions[set].rules, @vocabulary, @expansions[..set])
  }

pub type Keepers = Map<Size, List<Size>>

spec fn are_keepers(keepers: Keepers, definitions: [Definition]) -> Bool {
  every code: Size {
    every set: Size {
      (keepers.has(code) and keepers[code].has(set))
        == (set < definitions.size and definitions[set].keeps(code))
    }
  }
}

fn find_keepers(definitions: [Definition]) -> Keepers {
  claim are_keepers(result, definitions)

  var keepers = Keepers()
  for set, definition in definitions {
    for at, rule in definition.rules {
      invariant every code: Size {
        every other: Size {
          (keepers.has(code) and keepers[code].has(other))
            == if other == set {
              any done in definition.rules[..at] { done.keeps(code) }
            } else {
              other < set and definitions[other].keeps(code)
            }
        }
      }

      if rule.is_keep and rule.selector is :codes(_, named) {
        keepers.get_or_insert(named, []).push(set)
      }
    }
  }

  keepers
}

// Whether each set uses only the sets that come before it.
fn are_in_order(definitions: [Definition]) -> Bool {
  every set, definition in definitions {
    definition.rules.all(rule => if rule.selector is :set(used) { used < set } else { true })
  }
}

// Whether a set has the right verdict on every code, given the sets that come before it.
pub spec fn obeys(
  set: Expansion,
  rules: [Rule],
  vocabulary: Vocabulary,
  earlier: [Expansion],
) -> Bool {
  set.follows_replacements(vocabulary) and every code: Size {
    vocabulary.is_replaced(code)
      or (set.verdict(code) is :member) == is_chosen(vocabulary, earlier, rules, code)
  }
}

spec fn are_overruled_withdrawn(
  codes: CodeSet,
  rules: [Rule],
  vocabulary: Vocabulary,
  earlier: [Expansion],
) -> Bool {
  every code: Size {
    codes.has(code)
      == (vocabulary.is_withdrawn(code) and is_overruled(vocabulary, earlier, rules, code))
  }
}

pub fn Catalog.new(take vocabulary: Vocabulary, take definitions: List<Definition>) -> Catalog {
  require are_in_order(definitions)
  proved require definitions.all_distinct(definition => definition.name)
  claim identical(result.vocabulary, old vocabulary) and result.definitions == old definitions

  withdrawn = vocabulary.withdrawn_codes()
  var expansions = List<Expansion>(), overruled_withdrawn = List<CodeSet>()
  var set_numbers = Map<Text, Size>()
  for set, definition in definitions {
    invariant expansions.size == set and overruled_withdrawn.size == set

    compiled = compile_set(definition.rules, vocabulary, withdrawn, expansions)
    expansions.push(compiled.expansion)
    overruled_withdrawn.push(compiled.overruled_withdrawn)
    set_numbers[definition.name] = set
  }

  used_sets = Dag(definitions.map(definition => definition.used_sets()))
  keepers = find_keepers(definitions)
  Catalog {
    vocabulary,
    definitions,
    expansions,
    set_numbers,
    used_sets,
    keepers,
    overruled_withdrawn,
  }
}

type CompiledSet { expansion: Expansion, overruled_withdrawn: CodeSet }

fn compile_set(
  rules: [Rule],
  vocabulary: Vocabulary,
  withdrawn: BitSet,
  earlier: [Expansion],
) -> CompiledSet {
  proved require every code: Size { withdrawn.has(code) == vocabulary.is_withdrawn(code) }
  claim obeys(result.expansion, rules, vocabulary, earlier)
  claim are_overruled_withdrawn(result.overruled_withdrawn, rules, vocabulary, earlier)

  var choice = choose(vocabulary, earlier, rules)
  choice.overruled.retain_all(withdrawn)
  CompiledSet {
    expansion: expand(vocabulary, choice.chosen),
    overruled_withdrawn: CodeSet(choice.overruled, vocabulary.codes.size),
  }
}

// What a question named that the catalog doesn't have.
pub type Unknown = set | code

pub fn Catalog.find_set(self, name: Str) -> Size { @set_numbers.get(name) else fail Unknown.set }

pub fn Catalog.find_code(self, id: Str) -> Size {
  @vocabulary.numbers.get(id) else fail Unknown.code
}

// The verdict by names, or none if the catalog lacks the set or the code.
pub spec fn Catalog.verdict_on(self, set: Str, code: Str) -> Verdict? {
  @expansions[try @set_numbers.get(set)].verdict(try @vocabulary.numbers.get(code))
}

pub fn Catalog.look_up(self, set: Str, code: Str) -> Verdict? {
  claim result == @verdict_on(set, code)

  set_number = try @set_numbers.get(set)
  code_number = try @vocabulary.numbers.get(code)
  @expansions[set_number].verdict(code_number)
}

// A set's members, or the codes that it flags.
pub fn Catalog.codes_with(self, set: Size, verdict: Verdict) -> List<Size> {
  require verdict is not :not_member
  claim every code: Size {
    result.has(code) == (@expansions[set].verdict(code) == verdict)
  }

  claim result.all_distinct(code => code)

  if verdict is :member { @expansions[set].members.list() } else { @expansions[set].flagged.list() }
}
