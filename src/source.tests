// The claims about reading share the code's tests of characters, so every one is tried here.

import unicode

fn every_char() -> List<Char> {
  List.filled_by(0x110000, number => u32(number)).filter_map(number => Char.of(number))
}

// These are letters, marks and symbols by their category, but Unicode's charts give them no shape.
const blanks = "\u{2800}\u{fffc}\u{13441}\u{13442}\u{16fe4}\u{1d159}"

// The only format characters that are drawn: Arabic, Syriac and Kaithi signs that span others.
const drawn_formats =
  "\u{600}\u{601}\u{602}\u{603}\u{604}\u{605}\u{6dd}\u{70f}\u{890}\u{891}\u{8e2}\u{110bd}\u{110cd}"

fn may_not_show(char: Char) -> Bool {
  if drawn_formats.chars.has(char) { return false }
  ["Cc", "Cf", "Zs", "Zl", "Zp"].has(unicode.category(char).label)
    or unicode.is_default_ignorable(char)
    or blanks.chars.has(char)
    or char is '\u{10fe80}'..='\u{10feff}'  // Private characters that std uses for stray bytes.
}

test "a character is invisible just if it may not show, wherever it is in a word" {
  (before, after) = each(("", "A"), ("A", "B"), ("É", ""))
  misjudged = every_char()
    .filter(char => (first_invisible("{before}{char}{after}") == char) != may_not_show(char))
  expect misjudged.map(char => Int(char).hex(4)) == []
}

test "the line breaks are those of Unicode, wherever they are in a line" {
  (before, after) = each(("", "A"), ("A", "B"), ("É", ""))
  breaks = every_char().filter(char => has_line_break("{before}{char}{after}"))
  expect breaks.map(char => Int(char)) == [0xb, 0xc, 0xd, 0x85, 0x2028, 0x2029]
}
