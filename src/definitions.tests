import ./vocabulary { read_vocabulary }

fn read(contents: Str) -> List<Definition> {
  read_definitions(contents, read_vocabulary("release 1\ncode A\ncode B"))
}

test "a set comes after the sets that it uses, wherever they're written" {
  definitions = read("""
    set outer Everything else
      include   branch A  # A comment.
      exclude set inner
    set inner
      include descendants B
    """)

  expect definitions.map(definition => definition.name) == ["inner", "outer"]
  expect definitions[1].title == "Everything else"
  expect definitions[1].rules == [
    Rule { effect: :include, selector: :codes(:branch, 0), line: 2, text: "include branch A" },
    Rule { effect: :exclude, selector: :set(0), line: 3, text: "exclude set inner" },
  ]
}

expect read("# No sets yet.").is_empty()
