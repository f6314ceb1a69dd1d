// How both kinds of file divide into lines and words, for claims about their readers.

import ./source { first_invisible, has_line_break }

// A line that isn't blank or a comment, without the space around it.
pub spec data Statement { line: Int, text: List<u8> }

pub spec fn rows(contents: [u8]) -> [List<u8>] {
  (if contents.starts_with("\u{feff}") { contents[3..] } else { contents }).parts('\n')
}

pub spec fn is_readable(row: [u8]) -> Bool {
  row.utf8() is some(text) and not has_line_break(text.trim())
}

pub spec fn statements_in(rows: [List<u8>]) -> [Statement] {
  last = rows.last() else return []
  earlier = statements_in(rows[..rows.size - 1])
  if is_over(last.trim()) { return earlier }
  earlier + [Statement { line: rows.size, text: last.trim() }]
}

// Whether there's nothing here but a comment.
pub spec fn is_over(text: [u8]) -> Bool { text.is_empty() or text[0] == '#' }

pub spec fn first_word(text: [u8]) -> [u8] {
  text[..text.find_where(byte => byte == ' ' or byte == '\t') else text.size]
}

pub spec fn after_word(text: [u8]) -> [u8] { text[first_word(text).size..].trim_start() }

pub spec fn has_word(text: [u8]) -> Bool {
  not is_over(text) and first_word(text).utf8() is some(word) and first_invisible(word) is none
}
