// Set definitions, and the reader of their file. README.md describes the format.

import ./definitions_format {
  RuleWords, WrittenSet, are_definitions_in, are_set_sections, define_just, is_rule,
  is_rule_as_written, is_set_as_written, is_valid_definitions, mistakes_in_sets_remain, rule_in,
  set_in, sets_in,
}
import ./layout { Section, Statement, rows, statements_in }
import ./outline { Outline, dependency_order, is_complete, positions_by_name }
import ./source { Line, Mention, Mistake }
import ./vocabulary { Vocabulary }

pub type Effect = include | exclude

// A branch is a code together with its descendants.
pub type Scope = code | descendants | branch

// A code goes by its number in the vocabulary, and a set by its position among the definitions.
pub type Selector = codes(Scope, Size) | set(Size)

// "keep code X" is "include code X" with `is_keep`, which only matters once X is withdrawn.
pub data Rule { effect: Effect, selector: Selector, is_keep: Bool = false, line: Int, text: Text }

pub data Definition { name: Text, title: Text, rules: List<Rule> }

pub fn Definition.used_sets(self) -> List<Size> {
  @rules.filter_map(rule => if rule.selector is :set(used) { used } else { none })
}

pub spec fn Rule.keeps(self, code: Size) -> Bool {
  @is_keep and @selector is :codes(_, named) and named == code
}

pub spec fn Definition.keeps(self, code: Size) -> Bool {
  any rule in @rules { rule.keeps(code) }
}

// A set as it's written, before its names are looked up. A rule with no scope names a set.
type Entry { heading: Mention, title: Str, rules: List<WrittenRule> }
type WrittenRule { verb: Verb, scope: Scope?, target: Mention }

// A rule's first word.
table Verb | effect: Effect {
  include  | :include
  exclude  | :exclude
  keep     | :include
}

spec fn Entry.written(self) -> WrittenSet {
  WrittenSet {
    name: @heading.name.bytes,
    title: @title.bytes,
    rules: @rules.map(rule => rule.words()),
  }
}

spec fn WrittenRule.words(self) -> RuleWords {
  kind = @scope?.name else "set"
  RuleWords {
    line: @target.line,
    verb: @verb.name.bytes,
    kind: kind.bytes,
    target: @target.name.bytes,
  }
}

// The definitions, with each one after those that it uses.
pub fn read_definitions(contents: [u8], vocabulary: Vocabulary) -> List<Definition> {
  claim succeeds == is_valid_definitions(contents, vocabulary.id_list())
  claim if succeeds { are_definitions_in(result, vocabulary, contents) }
  claim if succeeds { result.all_distinct(set => set.name) }

  entries = read_entries(source.lines(:definitions, contents))
  outlines = entries.map(entry => entry.outline())
  prove outlines.map(outline => outline.node())
    == sets_in(statements_in(rows(contents))).map(set => set.node())
  positions = positions_by_name(:definitions, "set", outlines)
  number_sets(entries, dependency_order(:definitions, "set", outlines, positions), vocabulary)
}

// Numbers the sets in this order, and looks up the names in their rules.
fn number_sets(entries: [Entry], order: [u32], vocabulary: Vocabulary) -> List<Definition> {
  spec written = entries.map(entry => entry.written())
  proved require is_complete(order, entries.size)
  claim succeeds == every set in written { set.is_usable(vocabulary.id_list()) }
  claim if succeeds { define_just(result, vocabulary, written) }
  claim if succeeds { result.all_distinct(set => set.name) }

  var definitions = List<Definition>(), numbers = Map<Text, Size>()
  for done, position in order {
    invariant definitions.size == done
    invariant every number, set in definitions { numbers.get(set.name) == number }
    invariant every name, number in numbers { number < done and definitions[number].name == name }
    invariant every at in 0..done {
      written[order[at]].is_usable(vocabulary.id_list())
        and is_set_as_written(definitions, vocabulary, definitions[at], written[order[at]])
    }

    Entry { heading, title, rules } = entries[position]

    // Such a set would be empty, when its author probably meant "everything except these".
    if not rules.any(rule => rule.verb.effect is :include) {
      fail mistake_at(heading, "set {heading.name} has no include rule")
    }

    resolved = rules.map(rule => rule.resolve(vocabulary, numbers))
    prove every at, rule in resolved {
      is_rule_as_written(definitions, vocabulary, rule, rules[at].words())
    }

    if numbers.has(heading.name) { panic("positions_by_name refuses a repeated set") }
    numbers[heading.name] = definitions.size
    definitions.push(Definition { name: heading.name, title, rules: resolved })
  }

  definitions
}

fn mistake_at(mention: Mention, message: Str) -> Mistake {
  Mistake { file: :definitions, line: mention.line, message }
}

fn read_entries(lines: [Line]) -> List<Entry> {
  spec statements = lines.map(line => line.statement())
  claim succeeds == are_set_sections(statements)
  claim if succeeds { result.map(entry => entry.written()) == sets_in(statements) }

  var entries = List<Entry>()
  for done, line in lines {
    invariant are_set_sections(statements[..done])
    invariant entries.map(entry => entry.written()) == sets_in(statements[..done])

    proof mistakes_in_sets_remain(statements, done + 1)
    prove statements[..done + 1] == statements[..done] + [line.statement()]
    read_line(line, edit entries)
  }

  entries
}

// Starts an entry, or adds a rule to the last one.
fn read_line(take line: Line, edit entries: List<Entry>) {
  spec statement = (old line).statement()
  spec before = (old entries).map(entry => entry.written())
  claim succeeds
    == if statement.is_heading(:definitions) {
      statement.has_two_words()
    } else {
      not before.is_empty() and is_rule(statement)
    }

  claim if succeeds {
    entries.map(entry => entry.written()) == with_statement(before, statement)
  }

  word = line.word("a keyword")
  if word == "set" {
    heading = line.mention("the set's name")
    entries.push(Entry { heading, title: line.rest, rules: [] })
    return
  }

  verb = Verb.from_name(word)
    else fail line.mistake("expected set, include, exclude or keep, not \"{word}\"")
  if entries.is_empty() { fail line.mistake("a rule belongs under a \"set\" line") }
  entries[entries.size - 1].rules.push(read_rule(verb, line))
}

// What one more statement makes of the sets so far.
spec fn with_statement(sets: [WrittenSet], statement: Statement) -> [WrittenSet] {
  if statement.is_heading(:definitions) or sets.is_empty() {
    return sets + [set_in(Section { heading: statement, body: [] })]
  }

  open = sets[sets.size - 1]
  sets[..sets.size - 1] + [WrittenSet { ..open, rules: open.rules + [rule_in(statement)] }]
}

fn read_rule(verb: Verb, take line: Line) -> WrittenRule {
  choices = if verb is :keep { "code" } else { "code, descendants, branch or set" }
  word = line.word(choices)
  scope = Scope.from_name(word)
  is_allowed = if verb is :keep { scope == :code } else { scope is not none or word == "set" }
  if not is_allowed { fail line.mistake("expected {choices}, not \"{word}\"") }

  target = line.mention(if scope is none { "a set's name" } else { "a code" })
  line.finish()
  WrittenRule { verb, scope, target }
}

fn Entry.outline(self) -> Outline {
  claim result.node() == @written().node()

  proof same_sets_are_named(@rules)
  references = @rules.filter(rule => rule.scope is none).map(rule => rule.target)
  Outline { heading: @heading, references }
}

proof fn same_sets_are_named(rules: [WrittenRule]) {
  claim rules.filter(rule => rule.scope is none).map(rule => rule.target.name.bytes)
    == rules.map(rule => rule.words()).filter(rule => rule.kind == "set").map(rule => rule.target)
  decreases rules.size

  if not rules.is_empty() { same_sets_are_named(rules[..rules.size - 1]) }
}

fn WrittenRule.resolve(self, vocabulary: Vocabulary, set_numbers: Map<Text, Size>) -> Rule {
  name = @target.name
  selector: Selector = if @scope is some(scope) {
    :codes(scope, vocabulary.numbers.get(name) else fail mistake_at(@target, "unknown code {name}"))
  } else {
    :set(set_numbers[name])
  }

  kind = @scope?.name else "set"
  Rule {
    effect: @verb.effect,
    selector,
    is_keep: @verb is :keep,
    line: @target.line,
    text: "{@verb.name} {kind} {name}",
  }
}
