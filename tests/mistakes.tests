// One mistake, planted anywhere in a drawn file, is refused with its own line.

import random
import ../codesets { compile }
import ../src/source { File }
import ./files { Sample, Statement, lay_out }

// In these, ";" separates lines, "!" marks the line at fault, and OLD is a name that the file has.
const vocabulary_mistakes: List<(Text, Text)> = [
  ("!cod NEW", `expected code, retired, parent or replacement, not "cod"`),
  ("!retired", "expected a code"),
  ("!code #NEW", "expected a code"),
  ("!code NEW\u{200b}", "a word has the invisible character U+200B"),
  ("!code NEW a\u{2028}b", "a line has to end with LF or CR LF"),
  ("code NEW; !parent", "expected a code"),
  ("retired NEW; !replacement OLD OLD", "expected the end of the line"),
  ("code NEW; !replacement OLD", `a replacement belongs under a "retired" line`),
  ("retired NEW; replacement OLD; !parent OLD", `a parent belongs under a "code" line`),
  ("code NEW; !retired NEW", "code NEW is already defined on line"),
  ("code NEW; !parent new", "unknown code new"),
  ("retired NEW; replacement OLD; !replacement new", "unknown code new"),
  ("code UP; retired GONE; code NEW; parent UP; !parent GONE", "GONE is retired"),
  ("code NEW; parent UP; !code UP; parent UP", "code UP leads back to itself"),
  ("!retired X; replacement OLD; replacement Y; retired Y; replacement X", "code X leads back"),
]

const definitions_mistakes: List<(Text, Text)> = [
  (
    "set new; include set OLD; !exlude set OLD",
    `expected set, include, exclude or keep, not "exlude"`,
  ),
  ("set new; include set OLD; !exclude sets OLD", "expected code, descendants, branch or set"),
  ("set new; include set OLD; !keep set OLD", `expected code, not "set"`),
  ("set new; !keep code NEW", "unknown code NEW"),
  ("set new; include set OLD; !exclude branch", "expected a code"),
  ("set new; include set OLD; !exclude set OLD OLD", "expected the end of the line"),
  ("set new; include set OLD; !exclude descendants NEW", "unknown code NEW"),
  ("set new; include set OLD; !exclude code new", "unknown code new"),
  ("set new; include set OLD; !exclude set NEW", "unknown set NEW"),
  ("set new; include set OLD; !set new; include set OLD", "set new is already defined on line"),
  ("!set new", "set new has no include rule"),
  ("!set new; exclude set OLD", "set new has no include rule"),
  ("!set x; include set y; set y; include set OLD; exclude set x", "set x leads back to itself"),
]

test "a planted mistake is refused with its file and line" (seed: u64) {
  sample = Sample.draw(seed, :small)
  var rng = random.new(seed)
  for file in File.all {
    (written, mistakes, old_name) = match file {
      :vocabulary => (sample.vocabulary, vocabulary_mistakes, sample.world.codes.keys()[0])
      :definitions => (sample.definitions, definitions_mistakes, sample.world.sets.keys()[0])
    }

    for (lines, message) in mistakes {
      // It goes just before a code or a set, or at the end.
      var start = rng.below(written.statements.size + 1)
      while written.statements.get(start) is some(next) and next.label is none { start += 1 }

      rows = lines.replace("OLD", old_name).split(';').map(row => row.trim())
      planted = rows.map(row => Statement { words: row.trim_prefix("!") })
      spoiled =
        lay_out(written.statements[..start] + planted + written.statements[start..], edit rng)
      at_fault = start + (rows.find_where(row => row.starts_with("!")) else panic("mark a line"))

      var texts = [sample.vocabulary.text, sample.definitions.text]
      texts[Int(file)] = spoiled.text
      expect refusal(texts[0], texts[1])
        .starts_with("{file.name}, line {spoiled.lines[at_fault]}: {message}")
    }
  }
}

test "a byte that isn't UTF-8 is refused with its file and line" (seed: u64, at: u16) {
  sample = Sample.draw(seed, :small)
  file = each(File.all)
  var files = [copy sample.vocabulary.text.bytes, copy sample.definitions.text.bytes]
  edit spoiled = files[Int(file)]
  position = at % (spoiled.size + 1)
  line = spoiled[..position].count(byte => byte == '\n') + 1
  spoiled.insert(position, 0xff)
  expect refusal(files[0], files[1]) == "{file.name}, line {line}: this isn't valid UTF-8"
}

// The zeros may run past the file's end, as they do if a crash leaves a file longer than its data.
test "zeros over any part of a file are refused at the line where they begin" (
  seed: u64,
  size: u8,
) {
  sample = Sample.draw(seed, :small)
  file = each(File.all)
  texts = [sample.vocabulary.text, sample.definitions.text]
  whole = texts[Int(file)].bytes
  zeros = List.filled(Int(size) + 1, u8(0))
  for start in 0..=whole.size {
    var files = [copy texts[0].bytes, copy texts[1].bytes]
    files[Int(file)] = concat([whole[..start], zeros, whole[min(start + zeros.size, whole.size)..]])
    line = whole[..start].count(byte => byte == '\n') + 1
    problem = if files[Int(file)].utf8() is none { "isn't valid UTF-8" } else { "has a zero byte" }
    expect refusal(files[0], files[1]) == "{file.name}, line {line}: this {problem}"
  }
}

test "a name, a title or a comment may hold any ASCII character but a zero or a line break" {
  byte = each(1..128)
  if byte is 0xa..=0xd { return }
  text = "a{Char(u8(byte))}b"
  vocabulary_file = "release 1 # {text}\n# {text}\ncode A {text}"
  expect refusal(vocabulary_file, "set s {text}\n# {text}\ninclude code A # {text}") == "accepted"
}

// The new link is the only line that can be at fault, whatever the others make of it.
test "one more link between any two codes is accepted, or refused for what's wrong with it" (
  seed: u64,
) {
  sample = Sample.draw(seed, :small)
  world = sample.world
  written = sample.vocabulary.statements
  var rng = random.new(seed)
  for from, entry in world.codes {
    for to, target in world.codes {
      at = heading_of(written, from) + 1
      link = Statement { words: "{if entry.is_retired { "replacement" } else { "parent" }} {to}" }
      file = lay_out(written[..at] + [link] + written[at..], edit rng)
      said = refusal(file.text, "")
      if target.is_retired and not entry.is_retired {
        expect said == "vocabulary, line {file.lines[at]}: {to} is retired, so it can't be a parent"
      } else if world.distance(to, from) is none {
        expect said == "accepted"
      } else {
        cycle = said.cut_last(':').1?.words().filter(word => word != "->") else []
        expect cycle.size >= 2 and cycle.first() == cycle.last()
        for step in 1..cycle.size {
          (below, above) = (cycle[step - 1], cycle[step])
          expect world.codes[below].links.has(above) or (below == from and above == to)
        }

        line = file.lines[heading_of(file.statements, cycle[0])]
        expect said.starts_with("vocabulary, line {line}: code {cycle[0]} leads back to itself: ")
      }
    }
  }
}

fn heading_of(statements: [Statement], id: Str) -> Int {
  statements.find_where(said => said.label is not none and said.words.ends_with(" {id}"))
    else panic("every code has a heading")
}

fn refusal(vocabulary_file: [u8], definitions_file: [u8]) -> Text {
  _ = compile(vocabulary_file, definitions_file) catch mistake { return "{mistake}" }
  "accepted"
}
