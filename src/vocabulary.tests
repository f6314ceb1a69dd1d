fn Vocabulary.parents_of(self, id: Str) -> List<Text> { @ids(@parents.targets[@numbers[id]]) }
fn Vocabulary.current_ids(self, id: Str) -> List<Text> { @ids(@current_codes(@numbers[id])) }

test "a code can have several parents, which may come later in the file" {
  vocabulary = read_vocabulary("""
    # A comment.
    release 2027-01  # Another.

    code WBC White cells # per liter
      parent BLOOD  # And another.
      parent COUNT
      parent BLOOD
    code BLOOD Blood test
    code COUNT
    """)

  expect vocabulary.release == "2027-01"
  expect vocabulary.parents_of("WBC") == ["BLOOD", "COUNT"]
  expect vocabulary.codes[vocabulary.numbers["WBC"]].name == "White cells # per liter"
}

test "replacements are followed until they reach active codes" {
  vocabulary = read_vocabulary("""
    release 1
    retired OLDEST
      replacement OLD
      replacement A
      replacement GONE
    retired OLD
      replacement A
      replacement B
    retired GONE
    code A
    code B
    """)

  expect vocabulary.current_ids("OLDEST") == ["A", "B"]
  expect vocabulary.current_ids("GONE") == []
  expect vocabulary.current_ids("A") == ["A"]
}

test "a file from a Windows editor is read" {
  vocabulary = read_vocabulary("\u{feff}release 1\r\ncode A\tSérum\r\ncode B\r\n\tparent A\r\n")
  expect vocabulary.codes[0] == Code { id: "A", name: "Sérum", is_retired: false }
  expect vocabulary.parents_of("B") == ["A"]
}

fn refusal(contents: [u8]) -> Text {
  _ = read_vocabulary(contents) catch mistake { return "{mistake.line}: {mistake.message}" }
  "accepted"
}

test "a line that can't be read is refused" {
  expect refusal("") == `1: a vocabulary begins with "release NAME"`
  expect refusal("\ncode A") == `2: a vocabulary begins with "release NAME"`
  expect refusal("release") == "1: expected the release's name"
  expect refusal("release 1\ncode # A") == "2: expected a code"
  expect refusal("release 1\nrelease 2")
    == `2: expected code, retired, parent or replacement, not "release"`
  expect refusal("release 1\ncode A\nparent B C") == `3: expected the end of the line, not "C"`
  expect refusal("release 1\ncode A\u{a0}Name") == "2: a word has the invisible character U+00A0"
  expect refusal("release 1\ncode A Name\rparent B") == "2: a line has to end with LF or CR LF"
  expect refusal(concat(["release 1\ncode A ", [0xe9]])) == "2: this isn't valid UTF-8"
}

test "a code can't hold any character that doesn't show" {
  number = each(0x7f, 0xad, 0x34f, 0x180e, 0x200b, 0x200d, 0x2060, 0x2063, 0x3164, 0xfe0f, 0xe0041)
  char = Char.of(u32(number)) else panic("these are characters")
  expect refusal("release 1\ncode A\ncode A{char}")
    == "3: a word has the invisible character U+{number.hex(4).upper_ascii()}"
}

test "a blank braille pattern can't make a second code that looks like the first" {
  expect refusal("release 1\ncode METER\ncode METER\u{2800}")
    == "3: a word has the invisible character U+2800"
}

// The claims about reading use the code's own test of characters, so they can't show this.
test "a code and its name can hold any character that shows" {
  for number in List.filled_by(94, at => 0x21 + at)
      + [0xa9, 0xb5, 0xe9, 0x301, 0x3b1, 0x2026, 0x8840, 0x1f9ea] {
    char = Char.of(u32(number)) else panic("these are characters")
    expect read_vocabulary("release 1\ncode A{char} B{char}\u{a0}C").codes
      == [Code { id: "A{char}", name: "B{char}\u{a0}C", is_retired: false }]
  }
}

test "codes that don't fit together are refused" {
  expect refusal("release 1\nparent A") == `2: a parent belongs under a "code" line`
  expect refusal("release 1\nretired A\nparent B") == `3: a parent belongs under a "code" line`
  expect refusal("release 1\ncode A\nreplacement B")
    == `3: a replacement belongs under a "retired" line`
  expect refusal("release 1\ncode A\nretired A") == "3: code A is already defined on line 2"
  expect refusal("release 1\ncode A\nparent a") == "3: unknown code a"
  expect refusal("release 1\ncode A\nparent B\nretired B")
    == "3: B is retired, so it can't be a parent"
  expect refusal("release 1\ncode A\nparent B\ncode B\nparent A")
    == "2: code A leads back to itself: A -> B -> A"
  expect refusal("release 1\nretired A\nreplacement A") == "2: code A leads back to itself: A -> A"
}

test "a code that's split into its children is refused as their parent, and not as a cycle" {
  expect refusal("""
    release 2
    retired LAC
      replacement LAC-LAB
    code LAC-LAB
      parent LAC
    """)
    == "5: LAC is retired, so it can't be a parent"
}
