// A slow, plain model of README.md's rules, which shares no logic with the library. It draws small
// worlds, in which codes often have several parents, and writes them out as files.

import random { Rng }
import ../src/expansion { Verdict }

// `links` are a retired code's replacements, or an active one's parents.
pub data Entry { id: Text, is_retired: Bool, links: List<Text> }

pub type Kind = code | descendants | branch | set
pub data Rule { set: Text, is_exclusion: Bool, kind: Kind, target: Text }
pub data World { codes: Map<Text, Entry>, sets: List<Text>, rules: List<Rule> }

pub const all_ids: List<Text> = ["A", "B", "C", "D", "E", "F", "G", "H", "I", "J"]
pub const all_sets: List<Text> = ["p", "q", "r", "s"]

pub fn World.verdict(self, set: Str, id: Str) -> Verdict? {
  if not @sets.has(set) or not @codes.has(id) { return none }
  answers = @final_codes(id).map(last => not @codes[last].is_retired and @belongs(set, last))
  if not answers.has(true) {
    :not_member
  } else if answers.has(false) {
    :needs_review
  } else {
    :member
  }
}

fn World.belongs(self, set: Str, id: Str) -> Bool {
  matching = @rules.filter(rule => rule.set == set and @selects(rule, id))
  matching.any(rule => not rule.is_exclusion) and not matching.any(rule => rule.is_exclusion)
}

pub fn World.selects(self, rule: Rule, id: Str) -> Bool {
  match rule.kind {
    :set => @belongs(rule.target, id)
    :code => @final_codes(rule.target).has(id)
    :descendants => @final_codes(rule.target).any(root => @is_below(id, root))
    :branch => @final_codes(rule.target).any(root => id == root or @is_below(id, root))
  }
}

fn World.is_below(self, id: Str, root: Str) -> Bool {
  @codes[id].links.any(parent => parent == root or @is_below(parent, root))
}

// Where a code's replacements end, whether in an active code or a withdrawn one.
pub fn World.final_codes(self, id: Str) -> List<Text> {
  entry = @codes[id]
  if not entry.is_retired or entry.links.is_empty() { return [id] }
  entry.links.flat_map(next => @final_codes(next))
}

pub fn World.draw(edit rng: Rng) -> World {
  var world = World { codes: Map(), sets: [], rules: [] }
  for id in most_of(all_ids, edit rng) {
    is_retired = rng.below(3) == 0
    var links = List<Text>()
    for _, earlier in world.codes {
      if (is_retired or not earlier.is_retired) and rng.below(3) == 0 { links.push(earlier.id) }
    }

    world.codes[id] = Entry { id, is_retired, links }
  }

  for set in most_of(all_sets, edit rng) {
    for position in 0..=rng.below(4) {
      kind = Kind.all[rng.below(if world.sets.is_empty() { 3 } else { 4 })]
      targets = if kind is :set { world.sets } else { world.codes.keys() }
      is_exclusion = position > 0 and rng.below(2) == 0
      world.rules.push(Rule { set, is_exclusion, kind, target: targets[rng.below(targets.size)] })
    }

    world.sets.push(set)
  }

  rng.shuffle(edit world.sets)
  rng.shuffle(edit world.rules)
  world
}

fn most_of(names: [Text], edit rng: Rng) -> List<Text> {
  var chosen = copy names
  rng.shuffle(edit chosen)
  chosen.truncate(names.size - rng.below(2))
  chosen
}

pub fn Rule.text(self) -> Text {
  "{if @is_exclusion { "exclude" } else { "include" }} {@kind.name} {@target}"
}

pub fn World.vocabulary_file(self) -> Text {
  var file = "release drawn\n"
  for entry in @codes.values().sorted_by(entry => entry.id) {
    (heading, link) = if entry.is_retired { ("retired", "replacement") } else { ("code", "parent") }
    file.add("{heading} {entry.id}\n")
    for other in entry.links { file.add("{link} {other}\n") }
  }

  file
}

pub fn World.definitions_file(self) -> Text {
  var file = ""
  for set in @sets {
    file.add("set {set}\n")
    for rule in @rules {
      if rule.set == set { file.add("{rule.text()}\n") }
    }
  }

  file
}
