// A slow, plain model of README.md's rules, which shares no logic with the library. It draws
// worlds in which codes often have several parents. files.tests writes them out.

import random { Rng }
import ../src/expansion { Verdict }

// `links` are a retired code's replacements, or an active one's parents.
pub data Entry { id: Text, name: Text, is_retired: Bool, links: List<Text> }

pub type Kind = code | descendants | branch | set
pub data Rule { set: Text, is_exclusion: Bool, kind: Kind, target: Text, is_keep: Bool = false }

// `sets` has each set's title. The sets and rules are in the order that they're written.
pub data World { codes: Map<Text, Entry>, sets: Map<Text, Text>, rules: List<Rule> }

// Rules overlap most in a small world. A large one has long paths, and fills several words of a
// bit set.
pub table Scale | code_count: Size {
  small         | 10
  large         | 140
}

// Some of these look like keywords or comments, or differ only in case.
const odd_ids: List<Text> = ["A", "a", "AB", "10", "9", "code", "parent", "set", "x#1", "É"]
const set_names: List<Text> = ["p", "P", "A", "set", "include"]
const labels: List<Text> = ["", "Blood test", "two  spaces", "a\tb", "# 1", "parent A", "Sérum # 2"]

pub fn World.verdict(self, set: Str, id: Str) -> Verdict? {
  if not @sets.has(set) or not @codes.has(id) { return none }
  answers = @final_codes(id).map(last => @belongs(set, last))
  if not answers.has(true) {
    :not_member
  } else if answers.has(false) {
    :needs_review
  } else {
    :member
  }
}

fn World.belongs(self, set: Str, id: Str) -> Bool {
  matching = @rules.filter(rule => rule.set == set and @selects(rule, id))
  matching.any(rule => not rule.is_exclusion) and not matching.any(rule => rule.is_exclusion)
}

pub fn World.is_withdrawn(self, id: Str) -> Bool {
  @codes[id].is_retired and @codes[id].links.is_empty()
}

pub fn World.keeps(self, set: Str, id: Str) -> Bool {
  @rules.any(rule => rule.is_keep and rule.target == id and @depends_on(set, rule.set))
}

pub fn World.selects(self, rule: Rule, id: Str) -> Bool {
  if @is_withdrawn(id) and not rule.is_exclusion and rule.kind is not :set {
    return rule.is_keep and rule.target == id
  }

  match rule.kind {
    :set => @belongs(rule.target, id)
    :code => @final_codes(rule.target).has(id)
    :descendants => @final_codes(rule.target).any(root => @is_below(id, root))
    :branch => @final_codes(rule.target).any(root => id == root or @is_below(id, root))
  }
}

fn World.is_below(self, id: Str, root: Str) -> Bool {
  @codes[id].links.any(parent => parent == root or @is_below(parent, root))
}

// The fewest steps from a code up to `root`.
pub fn World.distance(self, id: Str, root: Str) -> Int? {
  if id == root { return 0 }
  (try @codes[id].links.filter_map(parent => @distance(parent, root)).min()) + 1
}

pub fn World.depends_on(self, set: Str, other: Str) -> Bool {
  set == other
    or @rules.any(rule => rule.set == set and rule.kind is :set and @depends_on(rule.target, other))
}

// A code, and every code that its replacements lead through.
pub fn World.successors(self, id: Str) -> List<Text> {
  entry = @codes[id]
  if entry.is_retired { [entry.id] + entry.links.flat_map(next => @successors(next)) } else { [id] }
}

// Where a code's replacements end, whether in an active code or a withdrawn one.
pub fn World.final_codes(self, id: Str) -> List<Text> {
  entry = @codes[id]
  if not entry.is_retired or entry.links.is_empty() { return [id] }
  entry.links.flat_map(next => @final_codes(next))
}

pub fn World.draw(scale: Scale, edit rng: Rng) -> World {
  var world = World { codes: Map(), sets: Map(), rules: [] }
  ids = List.filled_by(scale.code_count, at => odd_ids.get(at) else "C{at}")
  for id in most_of(ids, edit rng) {
    is_retired = rng.below(3) == 0
    var links = List<Text>()
    for _, earlier in world.codes {
      is_linked = rng.below(max(3, world.codes.size / 2)) == 0
      if is_linked and (is_retired or not earlier.is_retired) { links.push(earlier.id) }
    }

    world.codes[id] = Entry { id, name: one_of(labels, edit rng), is_retired, links }
  }

  var sets = List<Text>(), rules = List<Rule>()
  for set in most_of(set_names, edit rng) {
    for position in 0..=rng.below(4) {
      kind = Kind.all[rng.below(if sets.is_empty() { 3 } else { 4 })]

      // The first codes are the ones with many descendants.
      codes = world.codes.keys()
      targets = if kind is :set { sets[..] } else { codes.first_items(10 << rng.below(5)) }
      is_exclusion = position > 0 and rng.below(2) == 0
      rules.push(Rule { set, is_exclusion, kind, target: one_of(targets, edit rng) })
    }

    for _ in 0..rng.below(3) { rules.push(world.draw_keep(set, edit rng)) }
    sets.push(set)
  }

  rng.shuffle(edit sets)
  rng.shuffle(edit rules)
  for set in sets {
    world.sets[set] = one_of(labels, edit rng)
    world.rules.extend(rules.filter(rule => rule.set == set))
  }

  world
}

// Most of these name one of a few withdrawn codes, so that they meet each other and the exclusions.
pub fn World.draw_keep(self, set: Str, edit rng: Rng) -> Rule {
  withdrawn = @codes.keys().filter(id => @is_withdrawn(id))
  codes = if withdrawn.is_empty() or rng.below(3) == 0 { @codes.keys() } else { withdrawn }
  target = one_of(codes.first_items(3 << rng.below(3)), edit rng)
  Rule { set, is_exclusion: false, kind: :code, target, is_keep: true }
}

pub fn one_of(choices: [Text], edit rng: Rng) -> Text { choices[rng.below(choices.size)] }

fn most_of(names: [Text], edit rng: Rng) -> List<Text> {
  var chosen = copy names
  rng.shuffle(edit chosen)
  chosen.truncate(names.size - rng.below(2))
  chosen
}

pub fn Rule.text(self) -> Text {
  verb = if @is_exclusion { "exclude" } else if @is_keep { "keep" } else { "include" }
  "{verb} {@kind.name} {@target}"
}
