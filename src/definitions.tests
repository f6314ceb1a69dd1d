import ./vocabulary { read_vocabulary }

fn read(contents: Str) -> List<Definition> {
  read_definitions(contents, read_vocabulary("release 1\ncode A\ncode B"))
}

test "a set comes after the sets that it uses, wherever they're written" {
  definitions = read("""
    set outer Everything else
      include   branch A  # A comment.
      exclude set inner
    set inner
      include descendants B
    """)

  expect definitions.map(definition => definition.name) == ["inner", "outer"]
  expect definitions[1].title == "Everything else"
  expect definitions[1].rules == [
    Rule { effect: :include, selector: :codes(:branch, 0), line: 2, text: "include branch A" },
    Rule { effect: :exclude, selector: :set(0), line: 3, text: "exclude set inner" },
  ]
}

expect read("# No sets yet.").is_empty()

fn refusal(contents: Str) -> Text {
  _ = read(contents) catch mistake { return "{mistake.line}: {mistake.message}" }
  "accepted"
}

test "a rule that can't be read is refused, and never skipped" {
  expect refusal("set") == "1: expected the set's name"
  expect refusal("include code A") == `1: a rule belongs under a "set" line`
  expect refusal("set s\nexlude code A")
    == `2: expected set, include, exclude or keep, not "exlude"`
  expect refusal("set s\nexclude A") == `2: expected code, descendants, branch or set, not "A"`
  expect refusal("set s\nexclude code") == "2: expected a code"
  expect refusal("set s\nexclude code A B") == `2: expected the end of the line, not "B"`
}

test "an exclusion can't be lost after a line break of another kind" {
  hidden = "{each("\u{b}", "\u{c}", "\r", "\u{85}", "\u{2028}", "\u{2029}")}exclude code B"
  expect refusal("set s Title{hidden}\ninclude branch A") == "1: a line has to end with LF or CR LF"
  expect refusal("set s\ninclude branch A # Why.{hidden}")
    == "2: a line has to end with LF or CR LF"
}

test "sets that don't fit together are refused" {
  expect refusal("set s\nexclude code A") == "1: set s has no include rule"
  expect refusal("set s\ninclude code A\nexclude code C") == "3: unknown code C"
  expect refusal("set s\ninclude code A\nexclude set t") == "3: unknown set t"
  expect refusal("set s\ninclude code A\nset s") == "3: set s is already defined on line 1"
  expect refusal("set s\ninclude set t\nset t\ninclude code A\nexclude set s")
    == "1: set s leads back to itself: s -> t -> s"
}
