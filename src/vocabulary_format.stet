// What a vocabulary's file says, and when it's valid. This is README.md's format, for claims.

import ./layout { Section, Statement, is_over, is_readable, rows, sections_of, statements_in }
import ./outline { Node, fit_together }
import ./vocabulary { Code, Vocabulary }

// The node has the code's id, and its replacements if it's retired, or else its parents.
pub spec data WrittenCode { node: Node, name: List<u8>, is_retired: Bool }

pub spec fn code_in(section: Section) -> WrittenCode {
  WrittenCode {
    node: Node { name: section.heading.word(1), targets: section.body.map(link => link.word(1)) },
    name: section.heading.after(2),
    is_retired: section.heading.word(0) == "retired",
  }
}

pub spec fn codes_in(statements: [Statement]) -> [WrittenCode] {
  sections_of(statements, :vocabulary).map(section => code_in(section))
}

pub spec fn codes_in_file(contents: [u8]) -> [WrittenCode] {
  statements = statements_in(rows(contents))
  if statements.is_empty() { [] } else { codes_in(statements[1..]) }
}

pub spec fn ids_in(contents: [u8]) -> [List<u8>] {
  codes_in_file(contents).map(code => code.node.name)
}

pub spec fn is_valid_vocabulary(contents: [u8]) -> Bool {
  statements = statements_in(rows(contents))
  (every row in rows(contents) { is_readable(row) })
    and not statements.is_empty()
    and is_pair(statements[0], "release")
    and are_code_sections(statements[1..])
    and fit_together(codes_in_file(contents).map(code => code.node))
    and has_no_retired_parent(codes_in_file(contents))
}

// Whether a statement is this keyword and one more word.
pub spec fn is_pair(statement: Statement, keyword: [u8]) -> Bool {
  statement.has_two_words() and statement.word(0) == keyword and is_over(statement.after(2))
}

pub spec fn are_code_sections(statements: [Statement]) -> Bool {
  every section in sections_of(statements, :vocabulary) {
    section.heading.is_heading(:vocabulary)
      and section.heading.has_two_words()
      and every link in section.body {
        is_pair(link, if section.heading.word(0) == "retired" { "replacement" } else { "parent" })
      }
  }
}

pub spec fn has_no_retired_parent(codes: [WrittenCode]) -> Bool {
  every code in codes {
    every other in codes {
      code.is_retired or not other.is_retired or not code.node.targets.has(other.node.name)
    }
  }
}

// Whether a vocabulary has all that its file says, and nothing else.
pub spec fn is_vocabulary_in(vocabulary: Vocabulary, contents: [u8]) -> Bool {
  statements = statements_in(rows(contents))
  not statements.is_empty()
    and vocabulary.release == statements[0].word(1)
    and has_just(vocabulary, codes_in_file(contents))
}

pub spec fn has_just(vocabulary: Vocabulary, codes: [WrittenCode]) -> Bool {
  (every written in codes {
    any number in 0..vocabulary.codes.size { is_at(vocabulary, number, written) }
  })
    and every number in 0..vocabulary.codes.size {
      any written in codes { is_at(vocabulary, number, written) }
    }
}

pub spec fn is_at(vocabulary: Vocabulary, number: Size, written: WrittenCode) -> Bool {
  number < vocabulary.codes.size
    and is_as_written(
      vocabulary.codes,
      vocabulary.codes[number],
      vocabulary.parents.targets[number],
      vocabulary.replacements.targets[number],
      written,
    )
}

pub spec fn is_as_written(
  codes: [Code],
  code: Code,
  parents: [Size],
  replacements: [Size],
  written: WrittenCode,
) -> Bool {
  code.id == written.node.name
    and code.name == written.name
    and code.is_retired == written.is_retired
    and if code.is_retired {
      parents.is_empty() and are_named(codes, replacements, written.node.targets)
    } else {
      replacements.is_empty() and are_named(codes, parents, written.node.targets)
    }
}

// Whether the links lead to just the codes with these ids, once each.
pub spec fn are_named(codes: [Code], links: [Size], ids: [List<u8>]) -> Bool {
  links.all_distinct(link => link)
    and (every link in links { link < codes.size and ids.has(codes[link].id.bytes) })
    and every id in ids {
      any link in links { link < codes.size and codes[link].id == id }
    }
}

// More lines can't mend a section that has a mistake.
pub proof fn mistakes_in_codes_remain(statements: [Statement], count: Size) {
  require count <= statements.size
  claim if are_code_sections(statements) { are_code_sections(statements[..count]) }
  decreases statements.size

  if count < statements.size {
    mistakes_in_codes_remain(statements[..statements.size - 1], count)
  }
}
