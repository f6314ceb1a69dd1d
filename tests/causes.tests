// Why the sets changed, after small edits to one catalog.

import ../codesets { compile, trace_changes }
import ../src/catalog { Catalog }
import ../src/causes { CauseGroup }

const definitions = """
  set lab
    include descendants BLOOD
    exclude set bedside
  set bedside
    include descendants BEDSIDE
  """

const links: List<(Text, Text)> = [
  ("BLOOD", "code"),
  ("BEDSIDE", "code"),
  ("GAS", "code BLOOD"),
  ("LAB", "code BLOOD"),
  ("PH", "code GAS"),
  ("METER", "code BLOOD BEDSIDE"),
  ("GLU", "retired LAB METER"),
]

// Each edit gives a code its heading and then its parents or replacements, or drops it if it's "".
fn edited(edits: [(Text, Text)], sets: Str = definitions) -> Catalog {
  var file: Text = "release 1\n"
  for id, entry in Map.of_pairs(links + edits) {
    [heading, ..] = entry.words().list() else continue
    file.add("{heading} {id}\n")
    for other in entry.words().list()[1..] {
      file.add(if heading == "code" { "parent {other}\n" } else { "replacement {other}\n" })
    }
  }

  compile(file, sets)
}

fn shown(groups: [CauseGroup]) -> Text {
  lines = groups.flat_map(group => {
    [group.text] + group.changes.map(changed => {
      change = changed.change
      "  {changed.set} {change.code.id}: {change.before?.name else "absent"} -> {change.after?.name else "absent"}"
    })
  })

  lines.join("\n")
}

test "a new parent is the cause in its own set, and in one that excludes it" {
  expect shown(trace_changes(edited([]), edited([("GAS", "code BLOOD BEDSIDE")]), none)) == """
    GAS gained the parent BEDSIDE
      bedside GAS: not_member -> member
      bedside PH: not_member -> member
      lab GAS: member -> not_member
      lab PH: member -> not_member
    """
}

test "a retired code loses a replacement, and a code is dropped" {
  expect shown(trace_changes(edited([]), edited([("GLU", "retired LAB"), ("PH", "")]), none)) == """
    GLU lost the replacement METER
      bedside GLU: needs_review -> not_member
      lab GLU: needs_review -> member
    PH was dropped
      lab PH: member -> absent
    """
}

test "a rule is no cause if it only moved, or decides nothing" {
  after = edited([], """
    set lab
      exclude set bedside
      include descendants BLOOD
      include code PH
      exclude code LAB
    set bedside
      include descendants BEDSIDE
    set gases
      include branch GAS
    """)

  expect shown(trace_changes(edited([]), after, none)) == """
    set gases was added
      gases GAS: absent -> member
      gases PH: absent -> member
    set lab gained the rule "exclude code LAB"
      lab GLU: needs_review -> not_member
      lab LAB: member -> not_member
    """
}

test "edits that change no verdict aren't causes" {
  expect trace_changes(edited([]), edited([("PH", "code LAB"), ("URINE", "code")]), none).is_empty()
}

test "a set that neither catalog has is refused" {
  after = edited([("PH", "code LAB"), ("URINE", "code")])
  expect trace_changes(edited([]), after, some(each("Lab", ""))) fails :set
  expect trace_changes(edited([]), after, "lab").is_empty()
}

test "a set that only one catalog has can be asked about" {
  more = edited([], definitions + "\nset ph\ninclude code PH")
  expect shown(trace_changes(edited([]), more, "ph"))
    == "set ph was added\n  ph PH: absent -> member"
  expect shown(trace_changes(more, edited([]), "ph"))
    == "set ph was removed\n  ph PH: member -> absent"
}

fn in_lab(edits: [(Text, Text)]) -> Text { shown(trace_changes(edited([]), edited(edits), "lab")) }

test "one set's causes can lie in a set that it uses, whose own changes aren't listed" {
  expect shown(trace_changes(edited([("GAS", "code BLOOD BEDSIDE")]), edited([]), "lab")) == """
    GAS lost the parent BEDSIDE
      lab GAS: not_member -> member
      lab PH: not_member -> member
    """
}

test "an inclusion that selects a code in both catalogs gives no cause, even by new links" {
  expect in_lab([("METER", "code GAS")]) == """
    METER lost the parent BEDSIDE
      lab GLU: needs_review -> member
      lab METER: not_member -> member
    """
}

test "a code that loses its inclusion and meets an exclusion is under both causes" {
  expect in_lab([("GAS", "code"), ("PH", "code GAS BEDSIDE")]) == """
    GAS lost the parent BLOOD
      lab GAS: member -> not_member
      lab PH: member -> not_member
    PH gained the parent BEDSIDE
      lab PH: member -> not_member
    """
}

test "of two missing links on a path, the first is the cause" {
  expect in_lab([("GAS", "code"), ("PH", "code")]) == """
    GAS lost the parent BLOOD
      lab GAS: member -> not_member
    PH lost the parent GAS
      lab PH: member -> not_member
    """
}

test "retiring a rule's code is the cause, whether the rule then selects less or more" {
  expect in_lab([("BEDSIDE", "retired METER"), ("METER", "code BLOOD")]) == """
    BEDSIDE was retired
      lab BEDSIDE: not_member -> member
      lab GLU: needs_review -> member
      lab METER: not_member -> member
    """

  expect in_lab([("BEDSIDE", "retired BLOOD"), ("METER", "code BLOOD")]) == """
    BEDSIDE was retired
      lab GAS: member -> not_member
      lab GLU: needs_review -> not_member
      lab LAB: member -> not_member
      lab PH: member -> not_member
    """
}

test "a retired code that's dropped from a chain of replacements wasn't reinstated" {
  sets = "set s\ninclude code OLD"
  before = edited([("OLD", "retired NEXT"), ("NEXT", "retired PH")], sets)
  expect shown(trace_changes(before, edited([("OLD", "retired")], sets), "s")) == """
    NEXT lost the replacement PH
      s PH: member -> not_member
    NEXT was dropped
      s NEXT: member -> absent
    OLD lost the replacement NEXT
      s OLD: member -> not_member
    """
}
