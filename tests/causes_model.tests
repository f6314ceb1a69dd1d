// A slow, plain model of README.md's steps for a change's causes. It lists every path in full, and
// shares no logic with the library.

import random
import ../codesets { trace_changes }
import ../src/causes { SetChange }
import ../src/comparison { Change }
import ../src/vocabulary { Code }
import ./edits { with_edits }
import ./files { Sample }
import ./model { Rule, Scale, World }

// One link of a path. It leads up to a parent, or back to the code that `from` replaces.
data Step { from: Text, to: Text, is_parent: Bool }

fn causes_of(older: World, newer: World, set: Str, id: Str) -> List<Text> {
  if not older.sets.has(set) { return ["set {set} was added"] }
  if not newer.sets.has(set) { return ["set {set} was removed"] }
  was = older.codes.get(id) else return ["{id} was added"]
  now = newer.codes.get(id) else return ["{id} was dropped"]
  if retirement(older, newer, id) is some(cause) { return [cause] }

  var found = List<Text>()
  if now.is_retired and not (older.is_withdrawn(id) and newer.is_withdrawn(id)) {
    for other in was.links + now.links {
      if not was.links.has(other) {
        found.push("{id} gained the replacement {other}")
      } else if not now.links.has(other) {
        found.push("{id} lost the replacement {other}")
      } else if older.verdict(set, other) != newer.verdict(set, other) {
        found.append(causes_of(older, newer, set, other))
      }
    }

    return found
  }

  has_entered = newer.verdict(set, id) == :member
  (inside, outside) = if has_entered { (newer, older) } else { (older, newer) }
  selecting = outside.rules.filter(rule => rule.set == set and outside.selects(rule, id))
  for rule in selecting.filter(rule => rule.is_exclusion) {
    found.append(causes_from(older, newer, rule, id, selects_in_newer: not has_entered))
  }

  if selecting.all(rule => rule.is_exclusion) {
    for rule in inside.rules {
      if rule.set == set and not rule.is_exclusion and inside.selects(rule, id) {
        found.append(causes_from(older, newer, rule, id, selects_in_newer: has_entered))
      }
    }
  }

  found
}

fn retirement(older: World, newer: World, id: Str) -> Text? {
  match ((try older.codes.get(id)).is_retired, (try newer.codes.get(id)).is_retired) {
    (false, true) => "{id} was retired"
    (true, false) => "{id} was reinstated"
    else => none
  }
}

fn causes_from(
  older: World,
  newer: World,
  rule: Rule,
  id: Str,
  selects_in_newer: Bool,
) -> List<Text> {
  (here, there, verb) = if selects_in_newer {
    (newer, older, "gained")
  } else {
    (older, newer, "lost")
  }

  if not there.rules.has(rule) { return ["set {rule.set} {verb} the rule \"{rule.text()}\""] }
  if rule.kind is :set { return causes_of(older, newer, rule.target, id) }
  paths(here, id, rule.target)
    .filter(
      path => rule.kind is :branch
        or path.any(step => step.is_parent) == (rule.kind is :descendants)
    )
    .map(path => {
      step = path.first_where(step => not has_step(there, step)) else panic("the path is whole")
      retirement(older, newer, step.to)
        else if step.is_parent {
          "{step.from} {verb} the parent {step.to}"
        } else {
          "{step.to} {verb} the replacement {step.from}"
        }
    })
}

fn has_step(world: World, step: Step) -> Bool {
  (holder, link) = if step.is_parent { (step.from, step.to) } else { (step.to, step.from) }
  world.codes.get(holder) is some(entry)
    and entry.is_retired != step.is_parent
    and entry.links.has(link)
}

fn paths(world: World, from: Str, goal: Str) -> List<List<Step>> {
  if from == goal { return [[]] }
  up = if world.codes[from].is_retired { [] } else { world.codes[from].links }
  back = world.successors(goal)
    .filter(id => world.codes[id].is_retired and world.codes[id].links.has(from))
  steps = up.map(to => Step { from, to, is_parent: true })
    + back.map(to => Step { from, to, is_parent: false })
  steps.flat_map(step => paths(world, step.to, goal).map(rest => [step] + rest))
}

// Each of a set's changes, once for each time that a cause is found.
fn traced(older: World, newer: World, set: Str) -> List<(Text, SetChange)> {
  Set.of(older.codes.keys() + newer.codes.keys()).keys().sorted().flat_map(id => {
    (before, after) = (older.verdict(set, id), newer.verdict(set, id))
    if (before else :not_member) == (after else :not_member) { return [] }
    entry = newer.codes.get(id) else older.codes[id]
    change = Change {
      code: Code { id, name: entry.name, is_retired: entry.is_retired },
      before,
      after,
    }

    sentences = causes_of(older, newer, set, id)
    expect not sentences.is_empty()
    sentences.map(sentence => (sentence, SetChange { set, change }))
  })
}

fn grouped(found: [(Text, SetChange)]) -> List<(Text, List<SetChange>)> {
  var groups = Map<Text, List<SetChange>>()
  for (sentence, changed) in found { groups.get_or_insert(sentence, []).push_unique(changed) }

  groups.keys()
    .sorted_by(sentence => (-groups[sentence].size, copy sentence.bytes))
    .map(sentence => (sentence, groups[sentence]))
}

fn expect_as_modeled(first: Sample, second: Sample) {
  (before, after) = (first.compiled(), second.compiled())
  var all = List<(Text, SetChange)>()
  for set in Set.of(first.world.sets.keys() + second.world.sets.keys()).keys().sorted() {
    found = traced(first.world, second.world, set)
    expect trace_changes(before, after, set).map(group => (group.text, group.changes))
      == grouped(found)
    all.extend(found)
  }

  expect trace_changes(before, after, none).map(group => (group.text, group.changes))
    == grouped(all)
}

test "the causes after some edits, and after undoing them" (seed: u64, scale: Scale) {
  var rng = random.new(seed)
  first = Sample.of(World.draw(scale, edit rng), edit rng)
  second = Sample.of(with_edits(first.world, edit rng), edit rng)
  expect_as_modeled(first, second)
  expect_as_modeled(second, first)
}

test "the causes between two unrelated catalogs" (older_seed: u64, newer_seed: u64, scale: Scale) {
  expect_as_modeled(Sample.draw(older_seed, scale), Sample.draw(newer_seed, scale))
}
