// Why the sets changed, after small edits to one catalog.

import ../codesets { compile, trace_changes }
import ../src/catalog { Catalog }
import ../src/causes { CauseGroup }

const definitions = """
  set lab
    include descendants BLOOD
    exclude set bedside
  set bedside
    include descendants BEDSIDE
  """

const links: List<(Text, Text)> = [
  ("BLOOD", "code"),
  ("BEDSIDE", "code"),
  ("GAS", "code BLOOD"),
  ("LAB", "code BLOOD"),
  ("PH", "code GAS"),
  ("METER", "code BLOOD BEDSIDE"),
  ("GLU", "retired LAB METER"),
]

// Each edit gives a code its heading and then its parents or replacements, or drops it if it's "".
fn edited(edits: [(Text, Text)], sets: Str = definitions) -> Catalog {
  var file: Text = "release 1\n"
  for id, entry in Map.of_pairs(links + edits) {
    [heading, ..] = entry.words().list() else continue
    file.add("{heading} {id}\n")
    for other in entry.words().list()[1..] {
      file.add(if heading == "code" { "parent {other}\n" } else { "replacement {other}\n" })
    }
  }

  compile(file, sets)
}

fn shown(groups: [CauseGroup]) -> Text {
  lines = groups.flat_map(group => {
    [group.text] + group.changes.map(changed => {
      change = changed.change
      "  {changed.set} {change.code.id}: {change.before?.name else "absent"} -> {change.after?.name else "absent"}"
    })
  })

  lines.join("\n")
}

test "a new parent is the cause in its own set, and in one that excludes it" {
  expect shown(trace_changes(edited([]), edited([("GAS", "code BLOOD BEDSIDE")]))) == """
    GAS gained the parent BEDSIDE
      bedside GAS: not_member -> member
      bedside PH: not_member -> member
      lab GAS: member -> not_member
      lab PH: member -> not_member
    """
}

test "a retired code loses a replacement, and a code is dropped" {
  expect shown(trace_changes(edited([]), edited([("GLU", "retired LAB"), ("PH", "")]))) == """
    GLU lost the replacement METER
      bedside GLU: needs_review -> not_member
      lab GLU: needs_review -> member
    PH was dropped
      lab PH: member -> absent
    """
}

test "a rule is no cause if it only moved, or decides nothing" {
  after = edited([], """
    set lab
      exclude set bedside
      include descendants BLOOD
      include code PH
      exclude code LAB
    set bedside
      include descendants BEDSIDE
    set gases
      include branch GAS
    """)

  expect shown(trace_changes(edited([]), after)) == """
    set gases was added
      gases GAS: absent -> member
      gases PH: absent -> member
    set lab gained the rule "exclude code LAB"
      lab GLU: needs_review -> not_member
      lab LAB: member -> not_member
    """
}

test "edits that change no verdict aren't causes" {
  expect trace_changes(edited([]), edited([("PH", "code LAB"), ("URINE", "code")])).is_empty()
}
