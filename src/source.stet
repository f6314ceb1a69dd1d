// What the two file formats share: lines of words, and the way that a mistake is reported.

import unicode
import ./layout {
  Statement, after_word, first_word, has_word, is_over, is_readable, rows, statements_in,
}

pub type File = vocabulary | definitions

// Why a file was refused. Lines are counted from 1.
pub data Mistake { file: File, line: Int, message: Text }

pub Mistake is Shown {
  fn text(self) -> Text { "{@file.name}, line {@line}: {@message}" }
}

// A line that's read a word at a time. `rest` is what's left, with no space around it.
pub type Line { file: File, pub readonly number: Int, pub readonly rest: Str }

pub spec fn Line.statement(self) -> Statement { Statement { line: @number, text: @rest.bytes } }

// The lines that aren't blank or comments.
pub fn lines(file: File, contents: [u8]) -> List<Line> {
  claim succeeds == every row in rows(contents) { is_readable(row) }
  claim if succeeds {
    result.map(line => line.statement()) == statements_in(rows(contents))
  }

  spec all = rows(contents)
  var found = List<Line>(), number = 0
  for bytes in (contents.strip_prefix("\u{feff}") else contents).split('\n') {
    invariant number <= all.size and _rest.remaining() == all[number..]
    invariant every row in all[..number] { is_readable(row) }

    // No statement of the rows that have been read is lost.
    invariant found.map(line => line.statement()) == statements_in(all[..number])

    number += 1
    text = bytes.utf8() else fail Mistake { file, line: number, message: "this isn't valid UTF-8" }
    line = Line { file, number, rest: text.trim() }

    // A crash can leave zeros in place of lines, which would be lost in a title or a comment.
    if bytes.has(0) { fail line.mistake("this has a zero byte") }

    // An editor may show two lines here, and the second would be lost in a title or a comment.
    if has_line_break(line.rest) { fail line.mistake("a line has to end with LF or CR LF") }
    if not line.is_finished() { found.push(line) }
  }

  found
}

pub fn has_line_break(text: Str) -> Bool {
  text.chars.any(char => char is '\u{b}' | '\u{c}' | '\r' | '\u{85}' | '\u{2028}' | '\u{2029}')
}

pub fn Line.mistake(self, message: Str) -> Mistake {
  Mistake { file: @file, line: @number, message }
}

fn Line.is_finished(self) -> Bool { @rest.is_empty() or @rest.starts_with("#") }

const blank = ascii_set(" \t")

// Takes the next word. `wanted` describes it, in case it's missing.
pub fn Line.word(edit self, wanted: Str) -> Str {
  claim succeeds == has_word(old @rest)
  claim if succeeds {
    result == first_word(old @rest) and @rest == after_word(old @rest)
  }

  claim @number == old @number

  if @is_finished() { fail @mistake("expected {wanted}") }
  end = @rest.find_in(blank) else @rest.size
  word = @rest[..end]
  @rest = @rest[end..].trim_start()

  // Two codes mustn't differ by something that nobody can see.
  if first_invisible(word) is some(char) {
    fail @mistake("a word has the invisible character U+{Int(char).hex(4).upper_ascii()}")
  }

  word
}

pub fn first_invisible(word: Str) -> Char? { word.chars.first_where(char => is_invisible(char)) }

fn is_invisible(char: Char) -> Bool {
  char.is_space()
    or char.is_unsafe_to_print()
    or unicode.is_default_ignorable(char)
    // Unicode doesn't call these format characters and blanks ignorable, but they have no shape.
    or char is '\u{fff9}'..='\u{fffc}' | '\u{13430}'..='\u{1343f}'
    or char is '\u{2800}' | '\u{13441}' | '\u{13442}' | '\u{16fe4}' | '\u{1d159}'
}

// Refuses anything but a comment in the rest of the line.
pub fn Line.finish(self) {
  claim succeeds == is_over(@rest)

  if not @is_finished() {
    fail @mistake("expected the end of the line, not \"{@rest}\"")
  }
}

// A code or a set's name, and the line that it's on.
pub data Mention { name: Str, line: Int }

pub fn Line.mention(edit self, wanted: Str) -> Mention {
  Mention { name: @word(wanted), line: @number }
}
