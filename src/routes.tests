import ../codesets { compile }
import ./sides { Sides }

// The routes of a code to the inclusions of the set s, in the newer of two catalogs.
fn described(older: (Text, Text), newer: (Text, Text), id: Str) -> List<Text> {
  before = compile("release 1\n" + older.0, "set s\n" + older.1)
  after = compile("release 2\n" + newer.0, "set s\n" + newer.1)
  find_routes(Sides(before, after).newer, "s", :include, [id])[id]
    .map(route => match route {
      :intact => "intact"
      :missing_link(difference) | :missing_rule(difference) => difference.sentence()
      :through_set(set) => "through {set}"
    })
    .sorted()
}

const apart = "code TOP\ncode MID\ncode LEAF"
const joined = "code TOP\ncode MID\nparent TOP\ncode LEAF\nparent MID"

test "a route breaks at the missing link that's nearest to the code" {
  rule = "include descendants TOP"
  expect described((apart, rule), (joined, rule), "LEAF") == ["LEAF gained the parent MID"]
  expect described((apart, rule), (joined, rule), "MID") == ["MID gained the parent TOP"]
  expect described((apart, rule), (joined, rule), "TOP").is_empty()
  expect described((joined, rule), (joined + "\nparent TOP", rule), "LEAF")
    == ["LEAF gained the parent TOP", "intact"]
}

test "a missing rule hides the missing links on the way to it" {
  expect described((apart, "include code TOP"), (joined, "include branch TOP"), "LEAF")
    == [`set s gained the rule "include branch TOP"`]
}

test "a route goes back through replacements, and a retirement stands for the link to it" {
  rule = "include code OLD"
  newer: (Text, Text) =
    (apart + "\nretired NEXT\nreplacement LEAF\nretired OLD\nreplacement NEXT", rule)
  expect described((apart + "\nretired NEXT\nreplacement LEAF\nretired OLD", rule), newer, "LEAF")
    == ["OLD gained the replacement NEXT"]
  expect described((apart + "\ncode NEXT\nretired OLD", rule), newer, "LEAF")
    == ["NEXT was retired"]
  expect described((apart + "\nretired OLD", rule), newer, "LEAF")
    == ["NEXT gained the replacement LEAF"]
}

test "a parent that was retired stands for the link to it" {
  rule = "include branch TOP"
  expect described(("code TOP\nretired MID\ncode LEAF", rule), (joined, rule), "LEAF")
    == ["MID was reinstated"]
}

test "a rule on descendants has no route from a replacement to itself" {
  rule = "include descendants OLD"
  newer: (Text, Text) = (joined + "\nretired OLD\nreplacement TOP\nreplacement MID", rule)
  expect described((joined + "\nretired OLD", rule), newer, "MID")
    == ["OLD gained the replacement TOP"]
}

test "a rule that names a set is a route for that set's members" {
  files: (Text, Text) = (apart, "include set t\nset t\ninclude code LEAF")
  expect described(files, files, "LEAF") == ["through t"]
  expect described(files, files, "MID").is_empty()
}
