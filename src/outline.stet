// Entries that refer to each other by name: codes to their parents or replacements, and sets to the
// sets that they use.

import graph { Graph }
import ./source { File, Mention, Mistake }

// A code or a set, and the others that it refers to.
pub data Outline { heading: Mention, references: List<Mention> }

// The same, with only the names.
pub spec data Node { name: List<u8>, targets: List<List<u8>> }

pub spec fn Outline.node(self) -> Node {
  Node { name: @heading.name.bytes, targets: @references.map(reference => reference.name.bytes) }
}

// Whether no name is repeated or unknown, and there's no cycle.
pub spec fn fit_together(nodes: [Node]) -> Bool {
  nodes.all_distinct(node => node.name)
    and every node in nodes {
      every target in node.targets {
        any other in nodes { other.name == target }
      }
    }
    and not any positions: List<u32> { is_circular(nodes, positions) }
}

// Whether each of these nodes refers to one of them, as those of a cycle do.
pub spec fn is_circular(nodes: [Node], positions: [u32]) -> Bool {
  not positions.is_empty() and every from in positions {
    any to in positions { refers_to(nodes, from, to) }
  }
}

pub spec fn refers_to(nodes: [Node], from: Int, to: Int) -> Bool {
  0 <= from < nodes.size and 0 <= to < nodes.size and nodes[from].targets.has(nodes[to].name)
}

// Whether `order` has every position once.
pub spec fn is_complete(order: [u32], count: Int) -> Bool {
  order.size == count
    and every position in order { position < count }
    and every position in 0..count {
      any listed in order { listed == position }
    }
}

// The entries' positions, with each one after those that it refers to. It refuses an unknown name
// and a cycle. `noun` is what a message calls an entry.
pub fn dependency_order(
  file: File,
  noun: Str,
  entries: [Outline],
  positions: Map<Text, Size>,
) -> List<u32> {
  spec nodes = entries.map(entry => entry.node())
  proved require are_positions(positions, entries)
  claim succeeds == fit_together(nodes)
  claim if succeeds { is_complete(result, entries.size) }

  references = link(file, noun, entries, positions)
  prove every from, node in nodes {
    every at, target in node.targets {
      positions.get(entries[from].references[at].name) is some(to) and nodes[to].name == target
    }
  }

  order = references.reverse_toposort() catch cycle {
    // The search isn't proved to find only real cycles, and a valid file must not be refused.
    if not is_cycle(entries, cycle.nodes) { panic("the search found a cycle that isn't there") }
    first = entries[cycle.nodes[0]].heading
    names = cycle.nodes.map(position => entries[position].heading.name).join(" -> ")
    message = "{noun} {first.name} leads back to itself: {names} -> {first.name}"
    fail Mistake { file, line: first.line, message }
  }

  prove every cycle: List<u32> { not is_circular(nodes, cycle) } by {
    order_rules_out(nodes, order, cycle)
  }

  order
}

pub spec fn are_positions(positions: Map<Text, Size>, entries: [Outline]) -> Bool {
  every position, entry in entries { positions.get(entry.heading.name) == position }
    and every name, position in positions {
      position < entries.size and entries[position].heading.name == name
    }
}

// Where each entry is. It refuses a repeated name.
pub fn positions_by_name(file: File, noun: Str, entries: [Outline]) -> Map<Text, Size> {
  claim succeeds == entries.map(entry => entry.node()).all_distinct(node => node.name)
  claim if succeeds { are_positions(result, entries) }

  var positions = Map<Text, Size>()
  for position, entry in entries {
    invariant are_positions(positions, entries[..position])

    Mention { name, line } = entry.heading
    if positions.get(name) is some(first) {
      message = "{noun} {name} is already defined on line {entries[first].heading.line}"
      fail Mistake { file, line, message }
    }

    positions[name] = position
  }

  positions
}

spec fn has_edges(
  graph: Graph,
  from: Size,
  references: [Mention],
  positions: Map<Text, Size>,
) -> Bool {
  from < graph.node_count
    and graph.first_edge(from + 1) == graph.first_edge(from) + references.size
    and graph.first_edge(from + 1) <= graph.targets.size
    and every at, reference in references {
      positions.get(reference.name) is some(to) and graph.targets[graph.first_edge(from) + at] == to
    }
}

fn link(file: File, noun: Str, entries: [Outline], positions: Map<Text, Size>) -> Graph {
  claim succeeds == every entry in entries {
    every reference in entry.references { positions.has(reference.name) }
  }

  claim if succeeds {
    result.node_count == entries.size
      and every from, entry in entries { has_edges(result, from, entry.references, positions) }
  }

  var references = Graph.new()
  for done, entry in entries {
    for added, mention in entry.references {
      invariant references.node_count == done
        and references.first_edge(done) + added == references.targets.size
      invariant every from in 0..done {
        has_edges(references, from, entries[from].references, positions)
      }

      Mention { name, line } = mention
      target = positions.get(name)
        else fail Mistake { file, line, message: "unknown {noun} {name}" }
      references.add(target)
    }

    references.end_node()
  }

  references
}

fn is_cycle(entries: [Outline], cycle: [u32]) -> Bool {
  claim if result { is_circular(entries.map(entry => entry.node()), cycle) }

  not cycle.is_empty() and every at, from in cycle {
    next = entries[cycle[if at + 1 < cycle.size { at + 1 } else { 0 }]].heading.name
    entries[from].references.any(reference => reference.name == next)
  }
}

// Whether each node comes after those that it refers to.
spec fn is_ordered(nodes: [Node], order: [u32]) -> Bool {
  every at, from in order {
    every to in 0..nodes.size {
      if refers_to(nodes, from, to) {
        any earlier in 0..at { order[earlier] == to }
      }
    }
  }
}

proof fn order_rules_out(nodes: [Node], order: [u32], cycle: [u32]) {
  require is_ordered(nodes, order), is_complete(order, nodes.size)
  claim not is_circular(nodes, cycle)

  no_cycle_among(nodes, order, cycle, order.size)
  if is_circular(nodes, cycle) { prove cycle[0] < nodes.size and order.has(cycle[0]) }
}

proof fn no_cycle_among(nodes: [Node], order: [u32], cycle: [u32], count: Size) {
  require is_ordered(nodes, order), count <= order.size
  claim if is_circular(nodes, cycle) {
    every at in 0..count { not cycle.has(order[at]) }
  }

  decreases count

  if count > 0 { no_cycle_among(nodes, order, cycle, count - 1) }
}
