// Writes a drawn world as files, in any of the layouts that README.md allows.

import random { Rng }
import ../codesets { compile }
import ../src/catalog { Catalog }
import ./model { Scale, World, one_of }

// What one line says. Only a code's or a set's first line has a label, which is its name or title.
pub data Statement { words: Text, label: Text? = none }

// `lines` has the line that each statement is on.
pub data File { text: Text, statements: List<Statement>, lines: List<Int> }

pub data Sample { world: World, vocabulary: File, definitions: File }

pub fn Sample.draw(seed: u64, scale: Scale) -> Sample {
  var rng = random.new(seed)
  world = World.draw(scale, edit rng)
  Sample.of(world, edit rng)
}

pub fn Sample.of(world: World, edit rng: Rng) -> Sample {
  vocabulary = lay_out(vocabulary_statements(world, edit rng), edit rng)
  definitions = lay_out(definitions_statements(world), edit rng)
  Sample { world, vocabulary, definitions }
}

pub fn Sample.compiled(self) -> Catalog { compile(@vocabulary.text, @definitions.text) }

// The line of each of the world's rules.
pub fn Sample.rule_lines(self) -> List<Int> {
  var lines = List<Int>()
  for at, statement in @definitions.statements {
    if statement.label is none { lines.push(@definitions.lines[at]) }
  }

  lines
}

// The codes are in any order, and some links are given twice.
fn vocabulary_statements(world: World, edit rng: Rng) -> List<Statement> {
  var statements: List<Statement> = [Statement { words: "release drawn" }]
  var entries = world.codes.values()
  rng.shuffle(edit entries)
  for entry in entries {
    (heading, link) = if entry.is_retired { ("retired", "replacement") } else { ("code", "parent") }
    statements.push(Statement { words: "{heading} {entry.id}", label: entry.name })
    for at, other in entry.links {
      statements.push(Statement { words: "{link} {other}" })
      if rng.below(4) == 0 {
        statements.push(Statement { words: "{link} {one_of(entry.links[..at + 1], edit rng)}" })
      }
    }
  }

  statements
}

fn definitions_statements(world: World) -> List<Statement> {
  var statements = List<Statement>()
  for set, title in world.sets {
    statements.push(Statement { words: "set {set}", label: title })
    for rule in world.rules {
      if rule.set == set { statements.push(Statement { words: rule.text() }) }
    }
  }

  statements
}

const margins: List<Text> = ["", "", "  ", "\t", " \t "]
const gaps: List<Text> = [" ", " ", "   ", "\t", "\t "]
const comments: List<Text> = ["", "#", "# Why.", "#code A", "# exclude code A", "## É"]
const endings: List<Text> = ["\n", "\r\n"]

pub fn lay_out(statements: [Statement], edit rng: Rng) -> File {
  var rows = List<Text>(), lines = List<Int>()
  for statement in statements {
    while rng.below(4) == 0 {
      rows.push(one_of(margins, edit rng) + one_of(comments, edit rng))
    }

    var row = one_of(margins, edit rng)
    for word in statement.words.words() { row.add(word + one_of(gaps, edit rng)) }
    row.add(statement.label else one_of(comments, edit rng))
    rows.push(row.trim_end() + one_of(margins, edit rng))
    lines.push(rows.size)
  }

  var text = one_of(["", "\u{feff}"], edit rng)
  for at, row in rows {
    text.add(row)
    if at < rows.size - 1 or rng.below(2) == 0 { text.add(one_of(endings, edit rng)) }
  }

  File { text, statements, lines }
}
