// Every call of the library, on drawn worlds, against the model.

import random
import ../codesets { check, compare, compile, explain, list_codes }
import ../src/catalog { Catalog }
import ../src/comparison { Change }
import ../src/reasons { Match, Reason }
import ../src/vocabulary { Code }
import ./model { World, all_ids, all_sets }

fn drawn(seed: u64) -> World {
  var rng = random.new(seed)
  World.draw(edit rng)
}

fn compiled(world: World) -> Catalog { compile(world.vocabulary_file(), world.definitions_file()) }

test "verdicts and listings" (seed: u64) {
  world = drawn(seed)
  hospital = compiled(world)
  for set in world.sets {
    for id, _ in world.codes { expect check(hospital, set, id) == world.verdict(set, id) }

    listing = list_codes(hospital, set)
    expect listing.members.map(code => code.id)
      == all_ids.filter(id => world.verdict(set, id) == :member)
    expect listing.needs_review.map(code => code.id)
      == all_ids.filter(id => world.verdict(set, id) == :needs_review)
  }
}

test "comparisons" (older_seed: u64, newer_seed: u64) {
  older = drawn(older_seed)
  newer = drawn(newer_seed)
  report = compare(compiled(older), compiled(newer))
  expect report.map(changes => changes.set)
    == all_sets.filter(set => older.sets.has(set) or newer.sets.has(set))

  for changes in report {
    rows = all_ids.filter_map(id => {
      entry = try (newer.codes.get(id) else older.codes.get(id))
      code = Code { id, name: "", is_retired: entry.is_retired }
      some(Change {
        code,
        before: older.verdict(changes.set, id),
        after: newer.verdict(changes.set, id),
      })
    })

    expect changes.entered == rows.filter(row => row.before != :member and row.after == :member)
    expect changes.left == rows.filter(row => row.before == :member and row.after != :member)
    expect changes.flagged
      == rows.filter(row => row.before != row.after and row.after == :needs_review)
    expect changes.cleared
      == rows.filter(row => row.before != row.after and row.before == :needs_review)

    stayed = rows.filter(row => row.before == :member and row.after == :member)
    expect changes.retired
      == stayed.filter(row => row.code.is_retired and not older.codes[row.code.id].is_retired)
  }
}

test "every reason is true, and no matching rule is left out" (seed: u64) {
  world = drawn(seed)
  hospital = compiled(world)
  for set in world.sets {
    for id, _ in world.codes {
      given = explain(hospital, set, id).reasons
      expect given[0].set == set and given[0].code == id
      for reason in given { expect_true(world, reason) }
      for last in world.final_codes(id) {
        expect given.any(reason => reason.set == set and reason.code == last)
        if not world.codes[last].is_retired { expect_cited(world, given, set, last) }
      }
    }
  }
}

fn expect_cited(world: World, given: [Reason], set: Str, id: Str) {
  for rule in world.rules.filter(each => each.set == set) {
    is_cited = given.any(reason => {
      reason.set == set
        and reason.code == id
        and reason.cause is :included(cited) | :excluded(cited) | :overruled(cited)
        and cited.rule == rule.text()
    })

    expect is_cited == world.selects(rule, id)
    if rule.kind is :set { expect_cited(world, given, rule.target, id) }
  }
}

fn expect_true(world: World, reason: Reason) {
  entry = world.codes[reason.code]
  verdict = world.verdict(reason.set, reason.code)
  expect entry.is_retired == (reason.cause is :replaced(_) | :withdrawn)
  match reason.cause {
    :included(cited) | :excluded(cited) | :overruled(cited) => {
      expect (verdict == :member) == (reason.cause is :included(_))
      expect_true_match(world, reason, cited)
    }
    :not_included => expect world.rules.all(
      rule => rule.set != reason.set or rule.is_exclusion or not world.selects(rule, entry.id)
    )
    :replaced(replacements) => expect replacements == entry.links and not replacements.is_empty()
    :withdrawn => expect entry.links.is_empty()
  }
}

fn expect_true_match(world: World, reason: Reason, cited: Match) {
  expect world.definitions_file().lines()[cited.line - 1] == cited.rule
  rule = world.rules.first_where(each => each.set == reason.set and each.text() == cited.rule)
    else panic("the set has no such rule")
  expect rule.is_exclusion == (reason.cause is :excluded(_)) and world.selects(rule, reason.code)

  path = cited.path
  expect path.is_empty() == (rule.kind is :set)
  root = path.first() else return
  expect world.final_codes(rule.target).has(root) and path.last() == reason.code
  expect rule.kind is :branch or (path.size == 1) == (rule.kind is :code)
  for step in 1..path.size { expect world.codes[path[step]].links.has(path[step - 1]) }
  expect cited.retired_code == if root == rule.target { none } else { some(rule.target) }
}

test "a damaged file is compiled, or refused at one of its lines" (
  seed: u64,
  at: u16,
  cut: u8,
  noise: List<u8>,
) {
  world = drawn(seed)
  var files = [world.vocabulary_file().into_bytes(), world.definitions_file().into_bytes()]
  edit damaged = files[each(0, 1)]
  start = at % damaged.size
  damaged = concat([damaged[..start], noise, damaged[min(start + cut, damaged.size)..]])

  _ = compile(files[0], files[1]) catch mistake {
    expect 1 <= mistake.line <= files[Int(mistake.file)].split('\n').count()
  }
}
