// A directed graph with no cycles, which can be searched in both directions. It links codes to
// their parents, retired codes to their replacements, and sets to the sets that they use.

import bitset { BitSet }

// Nodes are numbered so that every link leads to a lower number, which rules out cycles.
// A node links to its targets, and its sources link to it.
pub type Dag { pub readonly targets: List<List<Size>>, pub readonly sources: List<List<Size>> }
  claim @sources.size == @targets.size
  claim every node, targets in @targets {
    every target in targets { target < node and @sources[target].has(node) }
  }
  claim every node, sources in @sources {
    every source in sources { source < @targets.size and @targets[source].has(node) }
  }

pub fn Dag.new(take targets: List<List<Size>>) -> Dag {
  require every node, linked in targets { linked.all(target => target < node) }
  claim result.targets == old targets

  var sources = List.filled(targets.size, List<Size>())
  for node, linked in targets {
    for target in linked { sources[target].push(node) }
  }

  Dag { targets, sources }
}

pub spec fn Dag.has_link(self, from: Int, to: Size) -> Bool {
  0 <= from < @targets.size and @targets[from].has(to)
}

// It searches the shorter list, since a node can have thousands of links.
pub fn Dag.links(self, from: Size, to: Size) -> Bool {
  claim result == @has_link(from, to)

  if @targets[from].size <= @sources[to].size {
    @targets[from].has(to)
  } else {
    @sources[to].has(from)
  }
}

// Whether any number of links, or none, lead from one node to the other.
pub spec fn Dag.reaches(self, from: Int, to: Int) -> Bool {
  claim if result { to <= from }
  decreases from

  from == to
    or (0 <= from < @targets.size
      and any next in @targets[from] { next < from and @reaches(next, to) })
}

pub spec fn Dag.reaches_any(self, from: Int, goals: [Size]) -> Bool {
  any goal in goals { @reaches(from, goal) }
}

// The goals, and every node that leads to one of them.
pub fn Dag.reaching(self, goals: [Size]) -> BitSet {
  claim every node: Int { result.has(node) == @reaches_any(node, goals) }

  var found = BitSet.of(goals), queue = found.list(), done = 0
  while done < queue.size {
    decreases @sources.size - done
    invariant queue.all_distinct(node => node) and done <= @sources.size
    invariant every node: Int {
      found.has(node) == any queued in queue { queued == node }
    }

    // Nothing is missed, since every link into a finished node has been followed.
    invariant every at in 0..done {
      queue[at] < @sources.size and every source in @sources[queue[at]] { found.has(source) }
    }

    current = queue[done]
    for visited, source in @sources[current] {
      invariant queue.all_distinct(node => node)
      invariant every node in queue { @reaches_any(node, goals) }
      invariant every other in @sources[current][..visited] { found.has(other) }

      if found.add(source) { queue.push(source) }
    }

    done += 1

    // No node is finished twice, so the loop ends.
    proof pigeonhole_in_range(queue[..done], node => node, 0, @sources.size)
  }

  // Every link into a found node was followed, so no path to a goal starts outside them.
  prove @is_closed(found)
  prove every node: Int {
    every goal in goals {
      if @reaches(node, goal) { found.has(node) }
    }
  } by {
    closed_set_has(self, found, node, goal)
  }

  found
}

// The starts, and every node that one of them leads to.
pub fn Dag.reached_from(self, starts: [Size]) -> Set<Size> {
  claim every start in starts { result.has(start) }
  claim every node in result {
    node < @targets.size and every target in @targets[node] { result.has(target) }
  }

  var found = Set.of(starts), queue = found.keys(), done = 0
  while done < queue.size {
    decreases @targets.size - done
    invariant queue.all_distinct(node => node) and done <= @targets.size
    invariant every node: Size { found.has(node) == queue.has(node) }

    // Nothing is missed, since every link out of a finished node has been followed.
    invariant every at in 0..done {
      queue[at] < @targets.size and every target in @targets[queue[at]] { found.has(target) }
    }

    current = queue[done]
    for visited, target in @targets[current] {
      invariant queue.all_distinct(node => node)
      invariant every node: Size { found.has(node) == queue.has(node) }
      invariant every other in @targets[current][..visited] { found.has(other) }

      if found.add(target) { queue.push(target) }
    }

    done += 1

    // No node is finished twice, so the loop ends.
    proof pigeonhole_in_range(queue[..done], node => node, 0, @targets.size)
  }

  found
}

// Whether at most this many links lead from one node to the other.
pub spec fn Dag.reaches_within(self, from: Int, to: Int, links: Int) -> Bool {
  decreases links

  links >= 0
    and (from == to
      or (0 <= from < @targets.size
        and links > 0
        and any next in @targets[from] { @reaches_within(next, to, links - 1) }))
}

// The nodes that one node leads to, itself included, nearest first.
pub type Walk {
  pub readonly dag: read Dag,
  pub readonly start: Size,
  pub readonly nodes: List<Size>,
  arrivals: Map<Size, Arrival>,
}
  claim every node: Size { @arrivals.has(node) == @dag.reaches(@start, node) }
  claim are_real(@arrivals, @dag, @start)
  claim every node, _ in @arrivals { has_no_shortcut(@arrivals, @dag, node) }

// How a walk got to a node: by a link from this one, after this many links in all.
type Arrival { from: Size, distance: Size }

// Whether each arrival but the start's is by a link, from a node that's one link nearer.
spec fn are_real(arrivals: Map<Size, Arrival>, dag: Dag, start: Size) -> Bool {
  arrivals.get(start)?.distance == 0 and every node, arrival in arrivals {
    node == start
      or (dag.has_link(arrival.from, node)
        and arrivals.get(arrival.from) is some(previous)
        and arrival.distance == previous.distance + 1)
  }
}

// Whether the walk got to each of a node's targets, and at most one link later.
spec fn has_no_shortcut(arrivals: Map<Size, Arrival>, dag: Dag, node: Size) -> Bool {
  node < dag.targets.size and arrivals.has(node) and every target in dag.targets[node] {
    arrivals.has(target) and arrivals[target].distance <= arrivals[node].distance + 1
  }
}

pub fn Dag.walk(self, start: Size) -> Walk {
  claim identical(result.dag, self) and result.start == start
  claim every node: Size { result.nodes.has(node) == @reaches(start, node) }
  claim result.nodes.first() == start and result.nodes.all_distinct(node => node)

  var nodes: List<Size> = [start], arrivals = Map<Size, Arrival>(), done = 0
  arrivals[start] = Arrival { from: start, distance: 0 }
  while done < nodes.size {
    decreases @targets.size - done
    invariant done <= @targets.size
    invariant every node: Size { arrivals.has(node) == nodes.has(node) }
    invariant every node in nodes { @reaches(start, node) }
    invariant nodes.first() == start and nodes.all_distinct(node => node)
    invariant are_real(arrivals, self, start)

    // The nodes come nearest first, and those that are waiting are within one link of each other.
    invariant every later in 0..nodes.size {
      every at in 0..later {
        arrivals[nodes[at]].distance <= arrivals[nodes[later]].distance
      }
    }

    invariant done == nodes.size or every node in nodes {
      arrivals[node].distance <= arrivals[nodes[done]].distance + 1
    }

    // Nothing is missed, since every link out of a finished node has been followed.
    invariant every at in 0..done { has_no_shortcut(arrivals, self, nodes[at]) }

    current = nodes[done]
    distance = arrivals[current].distance + 1
    for visited, target in @targets[current] {
      invariant every node: Size { arrivals.has(node) == nodes.has(node) }
      invariant nodes[done] == current and arrivals[current].distance + 1 == distance
      invariant every node in nodes { arrivals[node].distance <= distance }
      invariant every other in @targets[current][..visited] { arrivals.has(other) }

      if arrivals.has(target) { continue }
      proof reaches_is_transitive(self, start, current, target)
      arrivals[target] = Arrival { from: current, distance }
      nodes.push(target)
    }

    done += 1

    // No node is finished twice, so the loop ends.
    proof pigeonhole_in_range(nodes[..done], node => node, 0, @targets.size)
  }

  prove every node: Size {
    if @reaches(start, node) { nodes.has(node) }
  } by {
    closed_list_has(self, nodes, start, node)
  }

  Walk { dag: self, start, nodes, arrivals }
}

pub fn Walk.has(self, node: Size) -> Bool {
  claim result == @dag.reaches(@start, node)

  @arrivals.has(node)
}

// A shortest path from any of these nodes of the walk back to its start, with both ends.
pub fn Walk.path_from_nearest(self, ends: [Size]) -> List<Size>? {
  claim (result is none) == ends.is_empty()
  claim if result is some(path) {
    path.size > 0
      and ends.has(path[0])
      and path.last() == @start
      and every at in 1..path.size { @dag.has_link(path[at], path[at - 1]) }
  }

  claim if result is some(path) {
    every end in ends { not @dag.reaches_within(@start, end, path.size - 2) }
  }

  nearest = try ends.min_by(end => @arrivals[end].distance)
  var path: List<Size> = [nearest], node = nearest
  while node != @start {
    decreases @arrivals[node].distance
    invariant path.first() == nearest and path.last() == node
    invariant @arrivals.has(node)
      and path.size + @arrivals[node].distance == @arrivals[nearest].distance + 1

    node = @arrivals[node].from
    path.push(node)
  }

  prove every end in ends {
    if @dag.reaches_within(@start, end, path.size - 2) { @arrivals[end].distance <= path.size - 2 }
  } by {
    distance_is_least(self, @start, end, path.size - 2)
  }

  path
}

proof fn distance_is_least(walk: Walk, from: Size, to: Size, links: Int) {
  require walk.arrivals.has(from), walk.dag.reaches_within(from, to, links)
  claim walk.arrivals.has(to) and walk.arrivals[to].distance <= walk.arrivals[from].distance + links
  decreases links

  dag = walk.dag
  if from != to
      and dag.targets[from].first_where(next => dag.reaches_within(next, to, links - 1))
        is some(next) {
    distance_is_least(walk, next, to, links - 1)
  }
}

pub proof fn reaches_is_transitive(dag: Dag, from: Int, via: Int, to: Int) {
  require dag.reaches(from, via), dag.reaches(via, to)
  claim dag.reaches(from, to)
  decreases from

  if from != via and dag.targets[from].first_where(next => dag.reaches(next, via)) is some(next) {
    reaches_is_transitive(dag, next, via, to)
  }
}

pub proof fn reaches_by_a_source(dag: Dag, from: Size, to: Size) {
  require to < dag.sources.size
  claim dag.reaches_any(from, dag.sources[to]) == (from != to and dag.reaches(from, to))
  decreases from

  if dag.sources[to].first_where(source => dag.reaches(from, source)) is some(source) {
    reaches_is_transitive(dag, from, source, to)
  } else if from != to
      and dag.reaches(from, to)
      and dag.targets[from].first_where(next => dag.reaches(next, to)) is some(next) {
    reaches_by_a_source(dag, next, to)
  }
}

// Whether every node that links to one of `nodes` is among them.
spec fn Dag.is_closed(self, nodes: BitSet) -> Bool {
  every node, targets in @targets {
    every target in targets {
      if nodes.has(target) { nodes.has(node) }
    }
  }
}

proof fn closed_set_has(dag: Dag, nodes: BitSet, from: Int, to: Size) {
  require dag.is_closed(nodes), nodes.has(to), dag.reaches(from, to)
  claim nodes.has(from)
  decreases from

  if from != to and dag.targets[from].first_where(next => dag.reaches(next, to)) is some(next) {
    closed_set_has(dag, nodes, next, to)
  }
}

proof fn closed_list_has(dag: Dag, nodes: [Size], from: Size, to: Size) {
  require every node in nodes {
    node < dag.targets.size and every target in dag.targets[node] { nodes.has(target) }
  }

  require nodes.has(from), dag.reaches(from, to)
  claim nodes.has(to)
  decreases from

  if from != to and dag.targets[from].first_where(next => dag.reaches(next, to)) is some(next) {
    closed_list_has(dag, nodes, next, to)
  }
}
