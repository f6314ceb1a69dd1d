import ./definitions { read_definitions }
import ./vocabulary { read_vocabulary }

const release = """
  release 1
  code BLOOD
  code BEDSIDE
  code GLUCOSE
    parent BLOOD
  code METER
    parent GLUCOSE
    parent BEDSIDE
  retired WARD
    replacement BEDSIDE
  retired GONE
  retired SPLIT
    replacement WARD
    replacement GONE
  """

fn chosen(rules: [Str]) -> List<Text> {
  codes = read_vocabulary(release)
  definition = read_definitions("set s\n" + rules.join("\n"), codes)[0]
  codes.ids(choose(codes, [], definition.rules).chosen).sorted()
}

expect chosen(["include code BLOOD"]) == ["BLOOD"]
expect chosen(["include descendants BLOOD"]) == ["GLUCOSE", "METER"]
expect chosen(["include branch BLOOD"]) == ["BLOOD", "GLUCOSE", "METER"]

test "an exclusion wins over another parent, in any order, and over the code's own name" {
  expect chosen(["include branch BLOOD", "exclude branch BEDSIDE"]) == ["BLOOD", "GLUCOSE"]
  expect chosen(["exclude branch BEDSIDE", "include branch BLOOD"]) == ["BLOOD", "GLUCOSE"]
  expect chosen(["exclude branch BEDSIDE", "include code METER"]) == []
}

test "excluding one code leaves its descendants" {
  expect chosen(["include branch BLOOD", "exclude code GLUCOSE"]) == ["BLOOD", "METER"]
}

test "a rule that names a retired code applies to its replacements" {
  expect chosen(["include branch BLOOD", "exclude branch WARD"]) == ["BLOOD", "GLUCOSE"]
  expect chosen(["include code WARD"]) == ["BEDSIDE"]
  expect chosen(["include branch GONE"]) == []
}

fn roots(written: Str) -> List<Text> {
  codes = read_vocabulary(release)
  rule = read_definitions("set s\n{written}\ninclude code BLOOD", codes)[0].rules[0]
  :codes(_, named) = rule.selector else panic("the rule names a code")
  codes.sorted_ids(roots_of(codes, rule, named))
}

test "a rule applies to a withdrawn code only if it excludes it, or keeps it by name" {
  expect roots("{each("include", "keep")} code SPLIT") == ["BEDSIDE"]
  expect roots("exclude code SPLIT") == ["BEDSIDE", "GONE"]
  expect roots("include code GONE") == []
  expect roots("{each("exclude", "keep")} code GONE") == ["GONE"]
}
