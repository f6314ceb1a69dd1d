fn Vocabulary.parents_of(self, id: Str) -> List<Text> { @ids(@parents.targets[@numbers[id]]) }
fn Vocabulary.final_ids(self, id: Str) -> List<Text> { @ids(@final_codes(@numbers[id])) }

test "a code can have several parents, which may come later in the file" {
  vocabulary = read_vocabulary("""
    # A comment.
    release 2027-01  # Another.

    code WBC White cells # per liter
      parent BLOOD  # And another.
      parent COUNT
      parent BLOOD
    code BLOOD Blood test
    code COUNT
    """)

  expect vocabulary.release == "2027-01"
  expect vocabulary.parents_of("WBC") == ["BLOOD", "COUNT"]
  expect vocabulary.codes[vocabulary.numbers["WBC"]].name == "White cells # per liter"
}

test "replacements are followed until they reach active or withdrawn codes" {
  vocabulary = read_vocabulary("""
    release 1
    retired OLDEST
      replacement OLD
      replacement A
      replacement GONE
    retired OLD
      replacement A
      replacement B
    retired GONE
    code A
    code B
    """)

  expect vocabulary.final_ids("OLDEST") == ["A", "GONE", "B"]
  expect vocabulary.final_ids("GONE") == ["GONE"]
  expect vocabulary.final_ids("A") == ["A"]
}

test "a file from a Windows editor is read" {
  vocabulary = read_vocabulary("\u{feff}release 1\r\ncode A\tSérum\r\ncode B\r\n\tparent A\r\n")
  expect vocabulary.codes[0] == Code { id: "A", name: "Sérum", is_retired: false }
  expect vocabulary.parents_of("B") == ["A"]
}

// The claims about reading use the code's own test of characters, so they can't show this.
test "a code and its name can hold any character that shows" {
  for number in List.filled_by(94, at => 0x21 + at)
      + [0xa9, 0xb5, 0xe9, 0x301, 0x3b1, 0x2026, 0x8840, 0x1f9ea] {
    char = Char.of(u32(number)) else panic("these are characters")
    expect read_vocabulary("release 1\ncode A{char} B{char}\u{a0}C").codes
      == [Code { id: "A{char}", name: "B{char}\u{a0}C", is_retired: false }]
  }
}
