// Makes small edits to a drawn world, as a new release or a set's author would. Two worlds that are
// drawn apart share so little that a path seldom gets past its first link.

import random { Rng }
import ./model { Kind, Rule, World, one_of }

pub fn with_edits(world: World, edit rng: Rng) -> World {
  var edited = copy world
  for _ in 0..=rng.below(4 + world.codes.size / 4) {
    // The first codes are the ones with many descendants.
    id = one_of(edited.codes.keys().first_items(10 << rng.below(5)), edit rng)
    match rng.below(12) {
      0..=3 => toggle_link(edit edited, id, edit rng)
      4 | 5 => toggle_retirement(edit edited, id)
      6 => drop_code(edit edited, id)
      7 => add_rule(edit edited, id, edit rng)
      8 => drop_rule(edit edited, edit rng)
      9 => edited.rules.push(edited.draw_keep(one_of(edited.sets.keys(), edit rng), edit rng))
      10 => toggle_keep(edit edited, edit rng)
      else => drop_set(edit edited, edit rng)
    }
  }

  // The lines of a set's rules mean nothing.
  rng.shuffle(edit edited.rules)
  order = edited.sets.keys()
  edited.rules.sort_by(rule => order.find(rule.set) else panic("a rule has a set"))
  edited
}

// A code links only to earlier ones, so there's no cycle.
fn toggle_link(edit world: World, id: Str, edit rng: Rng) {
  ids = world.codes.keys()
  is_retired = world.codes[id].is_retired
  choices = ids[..ids.find(id) else panic("it's a code")].filter(
    other => is_retired or not world.codes[other].is_retired
  )
  edit links = world.codes[id].links
  if not links.is_empty() and rng.below(2) == 0 {
    _ = links.remove(rng.below(links.size))
  } else if not choices.is_empty() {
    links.push_unique(one_of(choices, edit rng))
  }
}

// A code's parents become its replacements, or the other way round.
fn toggle_retirement(edit world: World, id: Str) {
  world.codes[id].is_retired = not world.codes[id].is_retired
  retired = world.codes.keys().filter(other => world.codes[other].is_retired)
  for other in world.codes.keys() {
    if not retired.has(other) {
      world.codes[other].links.retain(parent => not retired.has(parent))
    }
  }
}

fn drop_code(edit world: World, id: Str) {
  if world.rules.any(rule => rule.kind is not :set and rule.target == id) { return }
  world.codes.retain((other, _) => other != id)
  for other in world.codes.keys() { world.codes[other].links.retain(link => link != id) }
}

fn add_rule(edit world: World, id: Str, edit rng: Rng) {
  (set, other) = (one_of(world.sets.keys(), edit rng), one_of(world.sets.keys(), edit rng))
  kind = Kind.all[rng.below(if world.depends_on(other, set) { 3 } else { 4 })]
  target: Text = if kind is :set { other } else { id }
  world.rules.push(Rule { set, is_exclusion: rng.below(2) == 0, kind, target })
}

fn toggle_keep(edit world: World, edit rng: Rng) {
  at = rng.below(world.rules.size)
  edit rule = world.rules[at]
  if rule.kind is :code and not rule.is_exclusion { rule.is_keep = not rule.is_keep }
}

fn drop_rule(edit world: World, edit rng: Rng) {
  rule = world.rules.remove(rng.below(world.rules.size))
  is_needed = not world.rules.any(other => other.set == rule.set and not other.is_exclusion)
  if is_needed { world.rules.push(rule) }
}

fn drop_set(edit world: World, edit rng: Rng) {
  set = one_of(world.sets.keys(), edit rng)
  is_used = world.rules.any(rule => rule.kind is :set and rule.target == set)
  if is_used or world.sets.size == 1 { return }
  world.sets.retain((other, _) => other != set)
  world.rules.retain(rule => rule.set != set)
}
