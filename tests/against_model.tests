// Every call of the library, on drawn worlds, against the model.

import ../codesets {
  SetInfo, check, compare, compile, explain, list_codes, list_sets, outdated_rules, release,
}
import ../src/comparison { Change }
import ../src/outdated { OutdatedRule }
import ../src/reasons { Match, Reason }
import ../src/vocabulary { Code }
import ./files { Sample }
import ./model { Entry, Scale, World }

fn as_code(entry: Entry) -> Code {
  Code { id: entry.id, name: entry.name, is_retired: entry.is_retired }
}

test "all that was written is read, however it's laid out" (seed: u64, scale: Scale) {
  sample = Sample.draw(seed, scale)
  world = sample.world
  hospital = sample.compiled()
  expect release(hospital) == "drawn"

  read = hospital.vocabulary
  expect read.codes.size == world.codes.size
  for id, entry in world.codes {
    number = read.numbers[id]
    links = (read.ids(read.parents.targets[number]), read.ids(read.replacements.targets[number]))
    expect read.codes[number] == as_code(entry)
    expect links == if entry.is_retired { ([], entry.links) } else { (entry.links, []) }
  }

  expect list_sets(hospital)
    == world.sets.keys().sorted().map(name => SetInfo { name, title: world.sets[name] })
  rules =
    hospital.definitions.flat_map(set => set.rules.map(rule => (rule.line, set.name, rule.text)))
  lines = sample.rule_lines()
  expect rules.sorted()
    == List.filled_by(lines.size, at => (lines[at], world.rules[at].set, world.rules[at].text()))
}

test "verdicts and listings" (seed: u64, scale: Scale) {
  sample = Sample.draw(seed, scale)
  world = sample.world
  hospital = sample.compiled()
  codes = world.codes.values().map(as_code).sorted_by(code => code.id[..])
  for set, _ in world.sets {
    for id, _ in world.codes { expect check(hospital, set, id) == world.verdict(set, id) }

    listing = list_codes(hospital, set)
    expect listing.members == codes.filter(code => world.verdict(set, code.id) == :member)
    expect listing.needs_review
      == codes.filter(code => world.verdict(set, code.id) == :needs_review)
  }
}

test "comparisons" (older_seed: u64, newer_seed: u64, scale: Scale) {
  (first, second) = (Sample.draw(older_seed, scale), Sample.draw(newer_seed, scale))
  (older, newer) = (first.world, second.world)
  report = compare(first.compiled(), second.compiled())
  all_ids = Set.of(older.codes.keys() + newer.codes.keys()).keys().sorted()
  expect report.map(changes => changes.set)
    == Set.of(older.sets.keys() + newer.sets.keys()).keys().sorted()

  for changes in report {
    expect (changes.presence == :added) == not older.sets.has(changes.set)
    expect (changes.presence == :removed) == not newer.sets.has(changes.set)
    expect changes.outdated_rules == bearing_on(second, changes.set)
    rows = all_ids.filter_map(id => {
      entry = try (newer.codes.get(id) else older.codes.get(id))
      some(Change {
        code: as_code(entry),
        before: older.verdict(changes.set, id),
        after: newer.verdict(changes.set, id),
      })
    })

    expect changes.entered == rows.filter(row => row.before != :member and row.after == :member)
    expect changes.left == rows.filter(row => row.before == :member and row.after != :member)
    expect changes.flagged
      == rows.filter(row => row.before != row.after and row.after == :needs_review)
    expect changes.cleared
      == rows.filter(row => row.before != row.after and row.before == :needs_review)

    stayed = rows.filter(row => row.before == :member and row.after == :member)
    expect changes.retired
      == stayed.filter(row => row.code.is_retired and not older.codes[row.code.id].is_retired)
  }
}

fn all_outdated(sample: Sample) -> List<OutdatedRule> {
  world = sample.world
  var expected = List<OutdatedRule>()
  for at, rule in world.rules {
    if rule.kind is :set or not world.codes[rule.target].is_retired { continue }
    if rule.is_keep and world.is_withdrawn(rule.target) { continue }
    named = world.final_codes(rule.target).filter(id => {
      not world.codes[id].is_retired
        or (rule.is_exclusion and world.selects(rule, id) and world.rules.any(other => {
          other.set == rule.set and not other.is_exclusion and world.selects(other, id)
        }))
    })

    expected.push(OutdatedRule {
      set: rule.set,
      line: sample.rule_lines()[at],
      rule: rule.text(),
      affected_codes: Set.of(named).keys().sorted(),
    })
  }

  expected
}

fn bearing_on(sample: Sample, set: Str) -> List<OutdatedRule> {
  all_outdated(sample).filter(entry => sample.world.depends_on(set, entry.set))
}

test "outdated rules" (seed: u64, scale: Scale) {
  sample = Sample.draw(seed, scale)
  expect outdated_rules(sample.compiled()) == all_outdated(sample)
}

test "deleting the exclusions that apply to nothing changes no verdict" (seed: u64, scale: Scale) {
  sample = Sample.draw(seed, scale)
  hospital = sample.compiled()
  var rows = sample.definitions.text.split('\n').list()
  for entry in outdated_rules(hospital) {
    if entry.rule.starts_with("exclude") and entry.affected_codes.is_empty() {
      rows[entry.line - 1] = ""
    }
  }

  tidied = compile(sample.vocabulary.text, rows.join("\n"))
  for set, _ in sample.world.sets {
    for id, _ in sample.world.codes { expect check(tidied, set, id) == check(hospital, set, id) }
  }
}

test "an answer has the outdated rules that bear on its set" (seed: u64, scale: Scale) {
  sample = Sample.draw(seed, scale)
  hospital = sample.compiled()
  for set, _ in sample.world.sets {
    expected = bearing_on(sample, set)
    expect list_codes(hospital, set).outdated_rules == expected
    for id, _ in sample.world.codes { expect explain(hospital, set, id).outdated_rules == expected }
  }
}

test "every reason is true, and no matching rule is left out" (seed: u64, scale: Scale) {
  sample = Sample.draw(seed, scale)
  world = sample.world
  hospital = sample.compiled()
  for set, _ in world.sets {
    for id, _ in world.codes {
      given = explain(hospital, set, id).reasons
      expect given[0].set == set and given[0].code == id
      expect Set.of(given.map(reason => reason.text)).size == given.size
      expect Set.of(given.map(reason => reason.code)) == Set.of(world.successors(id))
      for reason in given {
        expect world.depends_on(set, reason.set)
        expect_true(sample, reason)
        expect reason.text == sentence(world, reason)
      }

      for last in world.final_codes(id) {
        expect given.any(reason => reason.set == set and reason.code == last)
        if not world.codes[last].is_retired or world.keeps(set, last) {
          expect_cited(world, given, set, last)
        } else {
          expect given.filter(reason => reason.code == last).map(reason => reason.fact)
            == [:withdrawn]
        }
      }
    }
  }
}

fn expect_cited(world: World, given: [Reason], set: Str, id: Str) {
  for rule in world.rules.filter(each => each.set == set) {
    is_cited = given.any(reason => {
      reason.set == set
        and reason.code == id
        and reason.fact is :included(cited) | :excluded(cited) | :overruled(cited)
        and cited.rule == rule.text()
    })

    expect is_cited == world.selects(rule, id)
    if rule.kind is :set { expect_cited(world, given, rule.target, id) }
  }
}

fn expect_true(sample: Sample, reason: Reason) {
  world = sample.world
  entry = world.codes[reason.code]
  verdict = world.verdict(reason.set, reason.code)
  expect (entry.is_retired and not entry.links.is_empty()) == (reason.fact is :replaced(_))
  match reason.fact {
    :included(cited) | :excluded(cited) | :overruled(cited) => {
      expect (verdict == :member) == (reason.fact is :included(_))
      expect_true_match(sample, reason, cited)
    }
    :not_included | :withdrawn => {
      expect entry.is_retired == (reason.fact is :withdrawn)
      expect world.rules.all(
        rule => rule.set != reason.set or rule.is_exclusion or not world.selects(rule, entry.id)
      )
    }
    :replaced(replacements) => expect replacements == entry.links and not replacements.is_empty()
  }
}

fn expect_true_match(sample: Sample, reason: Reason, cited: Match) {
  world = sample.world
  rule = world.rules[sample.rule_lines().find(cited.line) else panic("no rule is on that line")]
  expect rule.set == reason.set and rule.text() == cited.rule
  expect rule.is_exclusion == (reason.fact is :excluded(_)) and world.selects(rule, reason.code)

  path = cited.path
  expect path.is_empty() == (rule.kind is :set)
  root = path.first() else return
  expect world.final_codes(rule.target).has(root) and path.last() == reason.code
  expect rule.kind is :branch or (path.size == 1) == (rule.kind is :code)
  for step in 1..path.size { expect world.codes[path[step]].links.has(path[step - 1]) }
  expect cited.retired_code == if root == rule.target { none } else { some(rule.target) }

  // No path that would make the rule apply is shorter, even from another replacement.
  distances = world.final_codes(rule.target).filter_map(top => world.distance(reason.code, top))
  expect distances.filter(steps => steps > 0 or rule.kind is not :descendants).min()
    == path.size - 1
}

// What a reason should say, going by its data and the model's verdicts.
fn sentence(world: World, reason: Reason) -> Text {
  said: Text = match reason.fact {
    :included(cited) => "is in {reason.set} by {citation(cited)}"
    :excluded(cited) => "is kept out of {reason.set} by {citation(cited)}"
    :overruled(cited) => "would otherwise be in {reason.set} by {citation(cited)}"
    :not_included => "isn't included by any rule of {reason.set}"
    :withdrawn => "is retired, with no replacement"
    :replaced(replacements) => {
      judged = replacements.map(id => {
        verdict = world.verdict(reason.set, id) else panic("a replacement is a code")
        "{id} ({verdict.name.replace("not_", "not a ").replace("_", " ")})"
      })

      "is retired, and replaced by {judged.join(", ")}"
    }
  }

  "{reason.code} {said}"
}

fn citation(cited: Match) -> Text {
  path: Text = if cited.path.size < 2 { "" } else { ": " + cited.path.join(" > ") }
  renaming = cited.retired_code.map(id => ", where {cited.path[0]} replaces {id}") else ""
  "\"{cited.rule}\" (line {cited.line}){path}{renaming}"
}

test "a damaged file is compiled, or refused at one of its lines" (
  seed: u64,
  at: u16,
  cut: u8,
  noise: List<u8>,
) {
  sample = Sample.draw(seed, :small)
  var files = [copy sample.vocabulary.text.bytes, copy sample.definitions.text.bytes]
  edit damaged = files[each(0, 1)]
  start = at % damaged.size
  damaged = concat([damaged[..start], noise, damaged[min(start + cut, damaged.size)..]])

  _ = compile(files[0], files[1]) catch mistake {
    expect 1 <= mistake.line <= files[Int(mistake.file)].split('\n').count()
  }
}
