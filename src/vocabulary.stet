// One release of a vocabulary, and the reader of its file. README.md describes the format.

import bitset { BitSet }
import ./dag { Dag }
import ./layout { Section, Statement, rows, statements_in }
import ./list_helpers { is_ascending }
import ./outline { Node, Outline, are_positions, dependency_order, is_complete, positions_by_name }
import ./source { Line, Mistake }
import ./vocabulary_format {
  WrittenCode, are_code_sections, are_named, code_in, codes_in, has_just, has_no_retired_parent,
  is_as_written, is_pair, is_valid_vocabulary, is_vocabulary_in, mistakes_in_codes_remain,
}

pub data Code { id: Text, name: Text, is_retired: Bool }

// Inside the library, a code goes by its number, which is its position in `codes` and its node in
// both graphs. A number means nothing in another release.
pub type Vocabulary {
  pub readonly release: Text,
  pub readonly codes: List<Code>,
  pub readonly numbers: Map<Text, Size>,
  pub readonly parents: Dag,
  pub readonly replacements: Dag,
}
  claim @parents.targets.size == @codes.size, @replacements.targets.size == @codes.size
  claim every number, code in @codes { @numbers.get(code.id) == number }
  claim every id, number in @numbers { number < @codes.size and @codes[number].id == id }

  // A retired code is outside the hierarchy.
  claim every number, code in @codes {
    every parent in @parents.targets[number] {
      not code.is_retired and parent < @codes.size and not @codes[parent].is_retired
    }
  }

  // Only a retired code has replacements.
  claim every number, code in @codes { code.is_retired or @replacements.targets[number].is_empty() }

pub spec fn Vocabulary.is_active(self, code: Int) -> Bool {
  0 <= code < @codes.size and not @codes[code].is_retired
}

pub spec fn Vocabulary.is_retired(self, code: Int) -> Bool {
  0 <= code < @codes.size and @codes[code].is_retired
}

pub spec fn Vocabulary.is_withdrawn(self, code: Int) -> Bool {
  @is_retired(code) and @replacements.targets[code].is_empty()
}

pub spec fn Vocabulary.is_replaced(self, code: Int) -> Bool {
  @is_retired(code) and not @replacements.targets[code].is_empty()
}

// Whether a code is active or withdrawn. A set's rules decide the verdict on such a code.
pub fn Vocabulary.is_final(self, code: Size) -> Bool {
  claim result == (@is_active(code) or @is_withdrawn(code))

  code < @codes.size and @replacements.targets[code].is_empty()
}

pub fn Vocabulary.withdrawn_codes(self) -> BitSet {
  claim every code: Size { result.has(code) == @is_withdrawn(code) }

  var withdrawn = BitSet.new()
  for number, code in @codes {
    if code.is_retired and @is_final(number) { withdrawn.add(number) }
  }

  withdrawn
}

// Whether `current` is an active code that is `code`, or that replaces it at any remove.
pub spec fn Vocabulary.stands_for(self, current: Int, code: Int) -> Bool {
  @is_active(current) and @replacements.reaches(code, current)
}

// A final code itself, or the final codes that a replaced one leads to, nearest first.
pub fn Vocabulary.final_codes(self, code: Size) -> List<Size> {
  claim every last: Size {
    result.has(last) == (@is_final(last) and @replacements.reaches(code, last))
  }

  claim result.all_distinct(last => last)

  // Most rules name a final code, and a walk would take most of their time.
  if @is_final(code) { return [code] }
  var reached = copy @replacements.walk(code).nodes
  reached.retain(found => @is_final(found))
  reached
}

pub proof fn ancestors_are_active(vocabulary: Vocabulary, code: Size, ancestor: Size) {
  require vocabulary.is_active(code), vocabulary.parents.reaches(code, ancestor)
  claim vocabulary.is_active(ancestor)
  decreases code

  parents = vocabulary.parents
  if code != ancestor
      and parents.targets[code].first_where(next => parents.reaches(next, ancestor)) is some(next) {
    ancestors_are_active(vocabulary, next, ancestor)
  }
}

pub spec fn Vocabulary.id_list(self) -> [List<u8>] { @codes.map(code => code.id.bytes) }

pub spec fn Vocabulary.code_with(self, id: Str) -> Code? { @codes.get(try @numbers.get(id)) }

pub spec fn Vocabulary.has_parent(self, id: Str, parent: Str) -> Bool {
  @numbers.get(id) is some(from)
    and @numbers.get(parent) is some(to)
    and @parents.has_link(from, to)
}

pub fn Vocabulary.ids(self, codes: [Size]) -> List<Text> { codes.map(code => @codes[code].id) }

pub fn Vocabulary.sorted_ids(self, codes: [Size]) -> List<Text> {
  claim every id: Text {
    result.has(id) == (@numbers.get(id) is some(number) and codes.has(number))
  }

  claim if codes.all_distinct(code => code) { is_ascending(result) }

  @ids(codes).sorted()
}

pub fn Vocabulary.sorted_codes(self, codes: [Size]) -> List<Code> {
  claim every id: Text {
    (any code in result { code.id == id })
      == (@numbers.get(id) is some(number) and codes.has(number))
  }

  claim every code in result { @code_with(code.id) == code }
  claim if codes.all_distinct(code => code) { is_ascending(result.map(code => code.id)) }

  codes.sorted_by(code => @codes[code].id[..]).map(code => @codes[code])
}

// A code as it's written. It refers to its replacements if it's retired, or else to its parents.
type Entry { outline: Outline, name: Str, is_retired: Bool }

spec fn Entry.written(self) -> WrittenCode {
  WrittenCode { node: @outline.node(), name: @name.bytes, is_retired: @is_retired }
}

pub fn read_vocabulary(contents: [u8]) -> Vocabulary {
  claim succeeds == is_valid_vocabulary(contents)
  claim if succeeds { is_vocabulary_in(result, contents) }

  lines = source.lines(:vocabulary, contents)
  first = lines.first() else fail Mistake { file: :vocabulary, line: 1, message: no_release }
  release = read_release(first)
  spec statements = statements_in(rows(contents))[1..]
  prove lines[1..].map(line => line.statement()) == statements
  entries = read_entries(lines[1..])
  outlines = entries.map(entry => entry.outline)
  prove outlines.map(outline => outline.node()) == codes_in(statements).map(code => code.node)
  positions = positions_by_name(:vocabulary, "code", outlines)

  // This comes first, or a retired parent that its child replaces would look like a cycle.
  refuse_retired_parents(entries, positions)
  number_codes(release, entries, dependency_order(:vocabulary, "code", outlines, positions))
}

// A code under a retired parent would drop out of every branch without a word.
fn refuse_retired_parents(entries: [Entry], positions: Map<Text, Size>) {
  proved require are_positions(positions, entries.map(entry => entry.outline))
  claim succeeds == has_no_retired_parent(entries.map(entry => entry.written()))

  for entry in entries {
    if entry.is_retired { continue }
    for parent in entry.outline.references {
      if positions.get(parent.name) is some(position) and entries[position].is_retired {
        message = "{parent.name} is retired, so it can't be a parent"
        fail Mistake { file: :vocabulary, line: parent.line, message }
      }
    }
  }
}

// Numbers the codes in this order, which has each one after those that it refers to.
fn number_codes(release: Str, entries: [Entry], order: [u32]) -> Vocabulary {
  spec written = entries.map(entry => entry.written())
  proved require is_complete(order, entries.size), has_no_retired_parent(written)
  claim result.release == release and has_just(result, written)

  var codes = List<Code>(), numbers = Map<Text, Size>()
  var parents = List<List<Size>>(), replacements = List<List<Size>>()
  for done, position in order {
    invariant codes.size == done and parents.size == done and replacements.size == done
    invariant every number, code in codes { numbers.get(code.id) == number }
    invariant every known, number in numbers { number < codes.size and codes[number].id == known }
    invariant every at in 0..done {
      is_as_written(codes, codes[at], parents[at], replacements[at], written[order[at]])
    }

    invariant every at in 0..done {
      every parent in parents[at] { parent < done and not codes[parent].is_retired }
    }

    Entry { outline, name, is_retired } = entries[position]
    links = Set.of(outline.references.map(reference => numbers[reference.name])).keys()
    prove are_named(codes, links, written[position].node.targets)

    id = outline.heading.name
    if numbers.has(id) { panic("positions_by_name refuses a repeated code") }
    numbers[id] = codes.size
    codes.push(Code { id, name, is_retired })
    parents.push(if is_retired { [] } else { links })
    replacements.push(if is_retired { links } else { [] })
  }

  Vocabulary { release, codes, numbers, parents: Dag(parents), replacements: Dag(replacements) }
}

const no_release = "a vocabulary begins with \"release NAME\""

fn read_release(take line: Line) -> Text {
  claim succeeds == is_pair((old line).statement(), "release")
  claim if succeeds { result == (old line).statement().word(1) }

  if line.word("a keyword") != "release" { fail line.mistake(no_release) }
  release = line.word("the release's name")
  line.finish()
  release
}

type Keyword = code | retired | parent | replacement

fn read_entries(lines: [Line]) -> List<Entry> {
  spec statements = lines.map(line => line.statement())
  claim succeeds == are_code_sections(statements)
  claim if succeeds { result.map(entry => entry.written()) == codes_in(statements) }

  var entries = List<Entry>()
  for done, line in lines {
    invariant are_code_sections(statements[..done])
    invariant entries.map(entry => entry.written()) == codes_in(statements[..done])

    proof mistakes_in_codes_remain(statements, done + 1)
    prove statements[..done + 1] == statements[..done] + [line.statement()]
    read_line(line, edit entries)
  }

  entries
}

// Starts an entry, or adds a link to the last one.
fn read_line(take line: Line, edit entries: List<Entry>) {
  spec statement = (old line).statement()
  spec before = (old entries).map(entry => entry.written())
  claim succeeds
    == if statement.is_heading(:vocabulary) {
      statement.has_two_words()
    } else {
      before.last() is some(open)
        and is_pair(statement, if open.is_retired { "replacement" } else { "parent" })
    }

  claim if succeeds {
    entries.map(entry => entry.written()) == with_statement(before, statement)
  }

  word = line.word("a keyword")
  keyword = Keyword.from_name(word)
    else fail line.mistake("expected code, retired, parent or replacement, not \"{word}\"")
  code = line.mention("a code")
  match keyword {
    :code | :retired => {
      outline = Outline { heading: code, references: [] }
      entries.push(Entry { outline, name: line.rest, is_retired: keyword is :retired })
    }
    :parent | :replacement => {
      line.finish()
      owner = if keyword is :parent { Keyword.code } else { Keyword.retired }
      if entries.last()?.is_retired != (owner is :retired) {
        fail line.mistake("a {word} belongs under a \"{owner.name}\" line")
      }

      entries[entries.size - 1].outline.references.push(code)
    }
  }
}

// What one more statement makes of the codes so far.
spec fn with_statement(codes: [WrittenCode], statement: Statement) -> [WrittenCode] {
  if statement.is_heading(:vocabulary) or codes.is_empty() {
    return codes + [code_in(Section { heading: statement, body: [] })]
  }

  open = codes[codes.size - 1]
  node = Node { ..open.node, targets: open.node.targets + [statement.word(1)] }
  codes[..codes.size - 1] + [WrittenCode { ..open, node }]
}
