// How both kinds of file divide into sections, lines and words, for claims about their readers.

import ./source { File, first_invisible, has_line_break }

// A line that isn't blank or a comment, without the space around it.
pub spec data Statement { line: Int, text: List<u8> }

pub spec fn rows(contents: [u8]) -> [List<u8>] {
  (if contents.starts_with("\u{feff}") { contents[3..] } else { contents }).parts('\n')
}

pub spec fn is_readable(row: [u8]) -> Bool {
  not row.has(0) and row.utf8() is some(text) and not has_line_break(text.trim())
}

pub spec fn statements_in(rows: [List<u8>]) -> [Statement] {
  last = rows.last() else return []
  earlier = statements_in(rows[..rows.size - 1])
  if is_over(last.trim()) { return earlier }
  earlier + [Statement { line: rows.size, text: last.trim() }]
}

// Whether there's nothing here but a comment.
pub spec fn is_over(text: [u8]) -> Bool { text.is_empty() or text[0] == '#' }

pub spec fn first_word(text: [u8]) -> [u8] {
  text[..text.find_where(byte => byte == ' ' or byte == '\t') else text.size]
}

const spaces = ascii_set(" \t\n\r\u{c}")

pub spec fn after_word(text: [u8]) -> [u8] {
  text[first_word(text).size..].trim_start_chars(spaces)
}

// Every text in a real file is within the size, but one in a proof has no limit.
pub spec fn has_word(text: [u8]) -> Bool {
  not is_over(text)
    and first_word(text).utf8() is some(word)
    and word.size <= Size.max_items()
    and first_invisible(word) is none
}

// What's left after this many words.
pub spec fn Statement.after(self, words: Int) -> [u8] {
  if words <= 0 { @text } else { after_word(@after(words - 1)) }
}

// Words are counted from 0.
pub spec fn Statement.word(self, at: Int) -> [u8] { first_word(@after(at)) }

pub spec fn Statement.has_two_words(self) -> Bool { has_word(@text) and has_word(@after(1)) }

pub spec fn Statement.is_heading(self, file: File) -> Bool {
  match file {
    :vocabulary => @word(0) == "code" or @word(0) == "retired"
    :definitions => @word(0) == "set"
  }
}

// A code's or a set's first line, and the lines under it.
pub spec data Section { heading: Statement, body: List<Statement> }

// Each statement belongs to the nearest heading above it. If the first isn't a heading, it starts a
// section anyway, which no format allows.
pub spec fn sections_of(statements: [Statement], file: File) -> [Section] {
  claim result.is_empty() == statements.is_empty()

  last = statements.last() else return []
  earlier = sections_of(statements[..statements.size - 1], file)
  if last.is_heading(file) or earlier.is_empty() {
    return earlier + [Section { heading: last, body: [] }]
  }

  open = earlier[earlier.size - 1]
  earlier[..earlier.size - 1] + [Section { ..open, body: open.body + [last] }]
}

// The sections have every statement, once and in order.
pub proof fn sections_lose_nothing(statements: [Statement], file: File) {
  claim sections_of(statements, file).flat_map(section => [section.heading] + section.body)
    == statements
}
