// Which files are refused, and with what line and message.

import random
import ../codesets { compile, explain }
import ../src/source { File }
import ./files { Sample, Statement, lay_out }
import ./fixtures { hospital_sets, lab_sets, release_2026, withdrawing_release }

fn refusal(vocabulary_file: [u8], definitions_file: [u8] = "") -> Text {
  _ = compile(vocabulary_file, definitions_file) catch mistake { return "{mistake}" }
  "accepted"
}

test "a line that can't be read is refused" {
  expect refusal("") == `vocabulary, line 1: a vocabulary begins with "release NAME"`
  expect refusal("\ncode A") == `vocabulary, line 2: a vocabulary begins with "release NAME"`
  expect refusal("release") == "vocabulary, line 1: expected the release's name"
  expect refusal("release 1\ncode # A") == "vocabulary, line 2: expected a code"
  expect refusal("release 1\nrelease 2")
    == `vocabulary, line 2: expected code, retired, parent or replacement, not "release"`
  expect refusal("release 1\ncode A\nparent B C")
    == `vocabulary, line 3: expected the end of the line, not "C"`
  expect refusal("release 1\ncode A\u{a0}Name")
    == "vocabulary, line 2: a word has the invisible character U+00A0"
  expect refusal("release 1\ncode A Name\rparent B")
    == "vocabulary, line 2: a line has to end with LF or CR LF"
  expect refusal(concat(["release 1\ncode A ", [0xe9]]))
    == "vocabulary, line 2: this isn't valid UTF-8"
}

test "a code can't hold any character that doesn't show" {
  number = each(0x7f, 0xad, 0x34f, 0x180e, 0x200b, 0x200d, 0x2060, 0x2063, 0x3164, 0xfe0f, 0xe0041)
  char = Char.of(u32(number)) else panic("these are characters")
  expect refusal("release 1\ncode A\ncode A{char}")
    == "vocabulary, line 3: a word has the invisible character U+{number.hex(4).upper_ascii()}"
}

test "a blank braille pattern can't make a second code that looks like the first" {
  expect refusal("release 1\ncode METER\ncode METER\u{2800}")
    == "vocabulary, line 3: a word has the invisible character U+2800"
}

test "codes that don't fit together are refused" {
  expect refusal("release 1\nparent A")
    == `vocabulary, line 2: a parent belongs under a "code" line`
  expect refusal("release 1\nretired A\nparent B")
    == `vocabulary, line 3: a parent belongs under a "code" line`
  expect refusal("release 1\ncode A\nreplacement B")
    == `vocabulary, line 3: a replacement belongs under a "retired" line`
  expect refusal("release 1\ncode A\nretired A")
    == "vocabulary, line 3: code A is already defined on line 2"
  expect refusal("release 1\ncode A\nparent a") == "vocabulary, line 3: unknown code a"
  expect refusal("release 1\ncode A\nparent B\nretired B")
    == "vocabulary, line 3: B is retired, so it can't be a parent"
  expect refusal("release 1\ncode A\nparent B\ncode B\nparent A")
    == "vocabulary, line 2: code A leads back to itself: A -> B -> A"
  expect refusal("release 1\nretired A\nreplacement A")
    == "vocabulary, line 2: code A leads back to itself: A -> A"
}

test "a code that's split into its children is refused as their parent, and not as a cycle" {
  expect refusal("""
    release 2
    retired LAC
      replacement LAC-LAB
    code LAC-LAB
      parent LAC
    """)
    == "vocabulary, line 5: LAC is retired, so it can't be a parent"
}

const two_codes = "release 1\ncode A\ncode B"

test "a rule that can't be read is refused, and never skipped" {
  expect refusal(two_codes, "set") == "definitions, line 1: expected the set's name"
  expect refusal(two_codes, "include code A")
    == `definitions, line 1: a rule belongs under a "set" line`
  expect refusal(two_codes, "set s\nexlude code A")
    == `definitions, line 2: expected set, include, exclude or keep, not "exlude"`
  expect refusal(two_codes, "set s\nexclude A")
    == `definitions, line 2: expected code, descendants, branch or set, not "A"`
  expect refusal(two_codes, "set s\nexclude code") == "definitions, line 2: expected a code"
  expect refusal(two_codes, "set s\nexclude code A B")
    == `definitions, line 2: expected the end of the line, not "B"`
}

test "an exclusion can't be lost after a line break of another kind" {
  hidden = "{each("\u{b}", "\u{c}", "\r", "\u{85}", "\u{2028}", "\u{2029}")}exclude code B"
  expect refusal(two_codes, "set s Title{hidden}\ninclude branch A")
    == "definitions, line 1: a line has to end with LF or CR LF"
  expect refusal(two_codes, "set s\ninclude branch A # Why.{hidden}")
    == "definitions, line 2: a line has to end with LF or CR LF"
}

test "sets that don't fit together are refused" {
  expect refusal(two_codes, "set s\nexclude code A")
    == "definitions, line 1: set s has no include rule"
  expect refusal(two_codes, "set s\ninclude code A\nexclude code C")
    == "definitions, line 3: unknown code C"
  expect refusal(two_codes, "set s\ninclude code A\nexclude set t")
    == "definitions, line 3: unknown set t"
  expect refusal(two_codes, "set s\ninclude code A\nset s")
    == "definitions, line 3: set s is already defined on line 1"
  expect refusal(two_codes, "set s\ninclude set t\nset t\ninclude code A\nexclude set s")
    == "definitions, line 1: set s leads back to itself: s -> t -> s"
}

test "any other form of keep is refused with its line" {
  expect refusal(withdrawing_release, lab_sets("keep")) == "definitions, line 3: expected code"
  expect refusal(withdrawing_release, lab_sets("keep BLEED"))
    == `definitions, line 3: expected code, not "BLEED"`
  expect refusal(withdrawing_release, lab_sets("keep branch BLEED"))
    == `definitions, line 3: expected code, not "branch"`
  expect refusal(withdrawing_release, lab_sets("keep descendants BLOOD"))
    == `definitions, line 3: expected code, not "descendants"`
  expect refusal(withdrawing_release, lab_sets("keep set other"))
    == `definitions, line 3: expected code, not "set"`
  expect refusal(withdrawing_release, lab_sets("keep code"))
    == "definitions, line 3: expected a code"
  expect refusal(withdrawing_release, lab_sets("keep code BLEED CLOT"))
    == `definitions, line 3: expected the end of the line, not "CLOT"`
  expect refusal(withdrawing_release, lab_sets("keep code NOPE"))
    == "definitions, line 3: unknown code NOPE"
}

test "a vocabulary whose end was overwritten with zero bytes is refused" {
  start = release_2026.find_bytes("any method") else panic("GLU's name has it")
  zeroed = concat([release_2026[..start], List.filled(release_2026.size - start, u8(0))])
  expect refusal(zeroed, hospital_sets) == "vocabulary, line 29: this has a zero byte"
}

test "a zero byte in a title or a comment is refused" {
  expect refusal(release_2026, hospital_sets.replace("blood tests", "blood\u{0}tests"))
    == "definitions, line 1: this has a zero byte"
  expect refusal(release_2026, hospital_sets.replace("BLOOD", "BLOOD # a\u{0}b"))
    == "definitions, line 2: this has a zero byte"
}

test "a name may hold another control character" {
  hospital = compile(release_2026.replace("Lactate", "Lac\u{1}tate"), hospital_sets)
  expect explain(hospital, "lab-blood", "LAC").code.name == "Lac\u{1}tate"
}

// The zeros may run past the file's end, as they do if a crash leaves a file longer than its data.
test "zeros over any part of a file are refused at the line where they begin" (
  seed: u64,
  size: u8,
) {
  sample = Sample.draw(seed, :small)
  file = each(File.all)
  texts = [sample.vocabulary.text, sample.definitions.text]
  whole = texts[Int(file)].bytes
  zeros = List.filled(Int(size) + 1, u8(0))
  for start in 0..=whole.size {
    var files = [copy texts[0].bytes, copy texts[1].bytes]
    files[Int(file)] = concat([whole[..start], zeros, whole[min(start + zeros.size, whole.size)..]])
    line = whole[..start].count(byte => byte == '\n') + 1
    problem = if files[Int(file)].utf8() is none { "isn't valid UTF-8" } else { "has a zero byte" }
    expect refusal(files[0], files[1]) == "{file.name}, line {line}: this {problem}"
  }
}

test "a name, a title or a comment may hold any ASCII character but a zero or a line break" {
  byte = each(1..128)
  if byte is 0xa..=0xd { return }
  text = "a{Char(u8(byte))}b"
  vocabulary_file = "release 1 # {text}\n# {text}\ncode A {text}"
  expect refusal(vocabulary_file, "set s {text}\n# {text}\ninclude code A # {text}") == "accepted"
}

// In these, ";" separates lines, "!" marks the line at fault, and OLD is a name that the file has.
const vocabulary_mistakes: List<(Text, Text)> = [
  ("!cod NEW", `expected code, retired, parent or replacement, not "cod"`),
  ("!retired", "expected a code"),
  ("!code #NEW", "expected a code"),
  ("!code NEW\u{200b}", "a word has the invisible character U+200B"),
  ("!code NEW a\u{2028}b", "a line has to end with LF or CR LF"),
  ("code NEW; !parent", "expected a code"),
  ("retired NEW; !replacement OLD OLD", "expected the end of the line"),
  ("code NEW; !replacement OLD", `a replacement belongs under a "retired" line`),
  ("retired NEW; replacement OLD; !parent OLD", `a parent belongs under a "code" line`),
  ("code NEW; !retired NEW", "code NEW is already defined on line"),
  ("code NEW; !parent new", "unknown code new"),
  ("retired NEW; replacement OLD; !replacement new", "unknown code new"),
  ("code UP; retired GONE; code NEW; parent UP; !parent GONE", "GONE is retired"),
  ("code NEW; parent UP; !code UP; parent UP", "code UP leads back to itself"),
  ("!retired X; replacement OLD; replacement Y; retired Y; replacement X", "code X leads back"),
]

const definitions_mistakes: List<(Text, Text)> = [
  (
    "set new; include set OLD; !exlude set OLD",
    `expected set, include, exclude or keep, not "exlude"`,
  ),
  ("set new; include set OLD; !exclude sets OLD", "expected code, descendants, branch or set"),
  ("set new; include set OLD; !keep set OLD", `expected code, not "set"`),
  ("set new; !keep code NEW", "unknown code NEW"),
  ("set new; include set OLD; !exclude branch", "expected a code"),
  ("set new; include set OLD; !exclude set OLD OLD", "expected the end of the line"),
  ("set new; include set OLD; !exclude descendants NEW", "unknown code NEW"),
  ("set new; include set OLD; !exclude code new", "unknown code new"),
  ("set new; include set OLD; !exclude set NEW", "unknown set NEW"),
  ("set new; include set OLD; !set new; include set OLD", "set new is already defined on line"),
  ("!set new", "set new has no include rule"),
  ("!set new; exclude set OLD", "set new has no include rule"),
  ("!set x; include set y; set y; include set OLD; exclude set x", "set x leads back to itself"),
]

test "a planted mistake is refused with its file and line" (seed: u64) {
  sample = Sample.draw(seed, :small)
  var rng = random.new(seed)
  for file in File.all {
    (written, mistakes, old_name) = match file {
      :vocabulary => (sample.vocabulary, vocabulary_mistakes, sample.world.codes.keys()[0])
      :definitions => (sample.definitions, definitions_mistakes, sample.world.sets.keys()[0])
    }

    for (lines, message) in mistakes {
      // It goes just before a code or a set, or at the end.
      var start = rng.below(written.statements.size + 1)
      while written.statements.get(start) is some(next) and next.label is none { start += 1 }

      rows = lines.replace("OLD", old_name).split(';').map(row => row.trim())
      planted = rows.map(row => Statement { words: row.trim_prefix("!") })
      spoiled =
        lay_out(written.statements[..start] + planted + written.statements[start..], edit rng)
      at_fault = start + (rows.find_where(row => row.starts_with("!")) else panic("mark a line"))

      var texts = [sample.vocabulary.text, sample.definitions.text]
      texts[Int(file)] = spoiled.text
      expect refusal(texts[0], texts[1])
        .starts_with("{file.name}, line {spoiled.lines[at_fault]}: {message}")
    }
  }
}

test "a byte that isn't UTF-8 is refused with its file and line" (seed: u64, at: u16) {
  sample = Sample.draw(seed, :small)
  file = each(File.all)
  var files = [copy sample.vocabulary.text.bytes, copy sample.definitions.text.bytes]
  edit spoiled = files[Int(file)]
  position = at % (spoiled.size + 1)
  line = spoiled[..position].count(byte => byte == '\n') + 1
  spoiled.insert(position, 0xff)
  expect refusal(files[0], files[1]) == "{file.name}, line {line}: this isn't valid UTF-8"
}

// The new link is the only line that can be at fault, whatever the others make of it.
test "one more link between any two codes is accepted, or refused for what's wrong with it" (
  seed: u64,
) {
  sample = Sample.draw(seed, :small)
  world = sample.world
  written = sample.vocabulary.statements
  var rng = random.new(seed)
  for from, entry in world.codes {
    for to, target in world.codes {
      at = heading_of(written, from) + 1
      link = Statement { words: "{if entry.is_retired { "replacement" } else { "parent" }} {to}" }
      file = lay_out(written[..at] + [link] + written[at..], edit rng)
      said = refusal(file.text)
      if target.is_retired and not entry.is_retired {
        expect said == "vocabulary, line {file.lines[at]}: {to} is retired, so it can't be a parent"
      } else if world.distance(to, from) is none {
        expect said == "accepted"
      } else {
        cycle = said.cut_last(':').1?.words().filter(word => word != "->") else []
        expect cycle.size >= 2 and cycle.first() == cycle.last()
        for step in 1..cycle.size {
          (below, above) = (cycle[step - 1], cycle[step])
          expect world.codes[below].links.has(above) or (below == from and above == to)
        }

        line = file.lines[heading_of(file.statements, cycle[0])]
        expect said.starts_with("vocabulary, line {line}: code {cycle[0]} leads back to itself: ")
      }
    }
  }
}

fn heading_of(statements: [Statement], id: Str) -> Int {
  statements.find_where(said => said.label is not none and said.words.ends_with(" {id}"))
    else panic("every code has a heading")
}
