import ./vocabulary { read_vocabulary }

// The verdict on a retired code with these replacements, in a set that has IN and ALSO-IN.
fn verdict_for(replacements: [Str]) -> Verdict {
  codes = read_vocabulary("""
    release 1
    retired ASKED
    {replacements.map(id => "replacement {id}").join("\n")}
    code IN
    code ALSO-IN
    code OUT
    retired RENAMED
      replacement IN
    retired SPLIT
      replacement IN
      replacement OUT
    retired GONE
    """)

  expand(codes, [codes.numbers["IN"], codes.numbers["ALSO-IN"]]).verdict(codes.numbers["ASKED"])
}

test "a retired code gets the verdict that its replacements agree on" {
  expect verdict_for(["IN", "ALSO-IN"]) == :member
  expect verdict_for(["RENAMED"]) == :member
  expect verdict_for(["OUT", "GONE"]) == :not_member
  expect verdict_for([]) == :not_member
}

test "a disagreement anywhere among the replacements needs review" {
  expect verdict_for(["IN", "OUT"]) == :needs_review
  expect verdict_for(["RENAMED", "OUT"]) == :needs_review
  expect verdict_for(["SPLIT"]) == :needs_review
  expect verdict_for(["IN", "GONE"]) == :needs_review
}
