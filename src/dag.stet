// A directed graph with no cycles, which can be searched in both directions. It links codes to
// their parents, and retired codes to their replacements.

import bitset { BitSet }

// Nodes are numbered so that every link leads to a lower number, which rules out cycles.
// A node links to its targets, and its sources link to it.
pub type Dag { pub readonly targets: List<List<Size>>, pub readonly sources: List<List<Size>> }
  claim @sources.size == @targets.size
  claim every node, targets in @targets {
    every target in targets { target < node and @sources[target].has(node) }
  }
  claim every node, sources in @sources {
    every source in sources { source < @targets.size and @targets[source].has(node) }
  }

pub fn Dag.new(take targets: List<List<Size>>) -> Dag {
  require every node, linked in targets { linked.all(target => target < node) }
  claim result.targets == old targets

  var sources = List.filled(targets.size, List<Size>())
  for node, linked in targets {
    for target in linked { sources[target].push(node) }
  }

  Dag { targets, sources }
}

// Whether any number of links, or none, lead from one node to the other.
pub spec fn Dag.reaches(self, from: Int, to: Int) -> Bool {
  claim if result { to <= from }
  decreases from

  from == to
    or (0 <= from < @targets.size
      and any next in @targets[from] { next < from and @reaches(next, to) })
}

pub spec fn Dag.reaches_any(self, from: Int, goals: [Size]) -> Bool {
  any goal in goals { @reaches(from, goal) }
}

// The goals, and every node that leads to one of them.
pub fn Dag.reaching(self, goals: [Size]) -> BitSet {
  claim every node: Int { result.has(node) == @reaches_any(node, goals) }

  var found = BitSet.of(goals), queue = copy goals, done = 0
  while done < queue.size {
    invariant every node: Int {
      found.has(node) == any queued in queue { queued == node }
    }

    invariant every node in queue { @reaches_any(node, goals) }

    // Nothing is missed, since every link into a finished node has been followed.
    invariant every at in 0..done {
      queue[at] < @sources.size and every source in @sources[queue[at]] { found.has(source) }
    }

    current = queue[done]
    for visited, source in @sources[current] {
      invariant every node in queue { @reaches_any(node, goals) }
      invariant every at in 0..done {
        queue[at] < @sources.size and every other in @sources[queue[at]] { found.has(other) }
      }

      invariant every other in @sources[current][..visited] { found.has(other) }

      if found.add(source) { queue.push(source) }
    }

    done += 1
  }

  prove @is_closed(found)
  prove every node: Int {
    every goal in goals {
      if @reaches(node, goal) { found.has(node) }
    }
  } by {
    closed_set_has(self, found, node, goal)
  }

  found
}

// The nodes that one node leads to, itself included, nearest first.
pub type Walk { pub readonly nodes: List<Size>, arrivals: Map<Size, Arrival> }

// How a walk got to a node: by a link from this one, after this many links in all.
type Arrival { from: Size, distance: Size }

pub fn Dag.walk(self, start: Size) -> Walk {
  claim every node: Size { result.nodes.has(node) == @reaches(start, node) }

  var nodes: List<Size> = [start], arrivals = Map<Size, Arrival>(), done = 0
  arrivals[start] = Arrival { from: start, distance: 0 }
  while done < nodes.size {
    invariant every node: Size { arrivals.has(node) == nodes.has(node) }
    invariant every node in nodes { @reaches(start, node) }

    // Nothing is missed, since every link out of a finished node has been followed.
    invariant every at in 0..done {
      nodes[at] < @targets.size and every target in @targets[nodes[at]] { arrivals.has(target) }
    }

    current = nodes[done]
    distance = arrivals[current].distance + 1
    for visited, target in @targets[current] {
      invariant every other in @targets[current][..visited] { arrivals.has(other) }

      if arrivals.has(target) { continue }
      proof reaches_is_transitive(self, start, current, target)
      arrivals[target] = Arrival { from: current, distance }
      nodes.push(target)
    }

    done += 1
  }

  prove every node: Size {
    if @reaches(start, node) { nodes.has(node) }
  } by {
    closed_list_has(self, nodes, start, node)
  }

  Walk { nodes, arrivals }
}

pub fn Walk.start(self) -> Size { @nodes[0] }
pub fn Walk.has(self, node: Size) -> Bool { @arrivals.has(node) }
pub fn Walk.distance_to(self, node: Size) -> Size { @arrivals[node].distance }

// A shortest path from the walk's start to one of its nodes, with both ends.
pub fn Walk.path_to(self, end: Size) -> List<Size> {
  var path: List<Size> = [end], node = end
  while node != @start() {
    node = @arrivals[node].from
    path.push(node)
  }

  path.reversed()
}

proof fn reaches_is_transitive(dag: Dag, from: Int, via: Int, to: Int) {
  require dag.reaches(from, via), dag.reaches(via, to)
  claim dag.reaches(from, to)
  decreases from

  if from != via and dag.targets[from].first_where(next => dag.reaches(next, via)) is some(next) {
    reaches_is_transitive(dag, next, via, to)
  }
}

pub proof fn reaches_by_a_source(dag: Dag, from: Size, to: Size) {
  require to < dag.sources.size
  claim dag.reaches_any(from, dag.sources[to]) == (from != to and dag.reaches(from, to))
  decreases from

  if dag.sources[to].first_where(source => dag.reaches(from, source)) is some(source) {
    reaches_is_transitive(dag, from, source, to)
  } else if from != to
      and dag.reaches(from, to)
      and dag.targets[from].first_where(next => dag.reaches(next, to)) is some(next) {
    reaches_by_a_source(dag, next, to)
  }
}

// Whether every node that links to one of `nodes` is among them.
spec fn Dag.is_closed(self, nodes: BitSet) -> Bool {
  every node, targets in @targets {
    every target in targets {
      if nodes.has(target) { nodes.has(node) }
    }
  }
}

proof fn closed_set_has(dag: Dag, nodes: BitSet, from: Int, to: Size) {
  require dag.is_closed(nodes), nodes.has(to), dag.reaches(from, to)
  claim nodes.has(from)
  decreases from

  if from != to and dag.targets[from].first_where(next => dag.reaches(next, to)) is some(next) {
    closed_set_has(dag, nodes, next, to)
  }
}

proof fn closed_list_has(dag: Dag, nodes: [Size], from: Size, to: Size) {
  require every node in nodes {
    node < dag.targets.size and every target in dag.targets[node] { nodes.has(target) }
  }

  require nodes.has(from), dag.reaches(from, to)
  claim nodes.has(to)
  decreases from

  if from != to and dag.targets[from].first_where(next => dag.reaches(next, to)) is some(next) {
    closed_list_has(dag, nodes, next, to)
  }
}
