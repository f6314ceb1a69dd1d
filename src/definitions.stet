// Set definitions, and the reader of their file. README.md describes the format.

import ./outline { Outline, dependency_order }
import ./source { Line, Mention, Mistake }
import ./vocabulary { Vocabulary }

pub type Effect = include | exclude

// A branch is a code together with its descendants.
pub type Scope = code | descendants | branch

// A code goes by its number in the vocabulary, and a set by its position among the definitions.
pub type Selector = codes(Scope, Size) | set(Size)

pub data Rule { effect: Effect, selector: Selector, line: Int, text: Text }
pub data Definition { name: Text, title: Text, rules: List<Rule> }

pub fn Definition.used_sets(self) -> List<Size> {
  @rules.filter_map(rule => if rule.selector is :set(used) { used } else { none })
}

// A set as it's written, before its names are looked up. A rule with no scope names a set.
type Entry { heading: Mention, title: Str, rules: List<WrittenRule> }
type WrittenRule { effect: Effect, scope: Scope?, target: Mention }

// The definitions, with each one after those that it uses.
pub fn read_definitions(contents: [u8], vocabulary: Vocabulary) -> List<Definition> {
  entries = read_entries(source.lines(:definitions, contents))
  order = dependency_order(:definitions, "set", entries.map(entry => entry.outline()))

  var definitions = List<Definition>(), numbers = Map<Text, Size>()
  for position in order {
    Entry { heading, title, rules } = entries[position]

    // Such a set would be empty, when its author probably meant "everything except these".
    if not rules.any(rule => rule.effect is :include) {
      fail mistake_at(heading, "set {heading.name} has no include rule")
    }

    resolved = rules.map(rule => rule.resolve(vocabulary, numbers))
    numbers[heading.name] = definitions.size
    definitions.push(Definition { name: heading.name, title, rules: resolved })
  }

  definitions
}

fn mistake_at(mention: Mention, message: Str) -> Mistake {
  Mistake { file: :definitions, line: mention.line, message }
}

fn read_entries(lines: [Line]) -> List<Entry> {
  var entries = List<Entry>()
  for unread in lines {
    var line = unread
    word = line.word("a keyword")
    if word == "set" {
      heading = line.mention("the set's name")
      entries.push(Entry { heading, title: line.rest, rules: [] })
      continue
    }

    effect = Effect.from_name(word)
      else fail line.mistake("expected set, include or exclude, not \"{word}\"")
    if entries.is_empty() { fail line.mistake("a rule belongs under a \"set\" line") }
    entries[entries.size - 1].rules.push(read_rule(effect, line))
  }

  entries
}

fn read_rule(effect: Effect, take line: Line) -> WrittenRule {
  choices = "code, descendants, branch or set"
  word = line.word(choices)
  scope = Scope.from_name(word)
  if scope is none and word != "set" { fail line.mistake("expected {choices}, not \"{word}\"") }

  target = line.mention(if scope is none { "a set's name" } else { "a code" })
  line.finish()
  WrittenRule { effect, scope, target }
}

fn Entry.outline(self) -> Outline {
  references = @rules.filter(rule => rule.scope is none).map(rule => rule.target)
  Outline { heading: @heading, references }
}

fn WrittenRule.resolve(self, vocabulary: Vocabulary, set_numbers: Map<Text, Size>) -> Rule {
  name = @target.name
  selector: Selector = if @scope is some(scope) {
    :codes(scope, vocabulary.numbers.get(name) else fail mistake_at(@target, "unknown code {name}"))
  } else {
    :set(set_numbers[name])
  }

  kind = @scope?.name else "set"
  Rule { effect: @effect, selector, line: @target.line, text: "{@effect.name} {kind} {name}" }
}
