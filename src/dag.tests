// 4 leads to 0 by way of 1, and also the longer way, by 3 and 2. Nothing links 5 to the rest.
fn diamond() -> Dag { Dag([[], [0], [0], [2], [3, 1], []]) }

expect diamond().reaching([0]).list() == [0, 1, 2, 3, 4]
expect diamond().reaching([1, 5, 1]).list() == [1, 4, 5]
expect diamond().reaching([]).is_empty()

expect diamond().reached_from([4]) == Set.of([0, 1, 2, 3, 4])
expect diamond().reached_from([3, 5, 3]) == Set.of([0, 2, 3, 5])
expect diamond().reached_from([]).is_empty()

test "a link is found from either end" {
  (from, to) = (each(0..6), each(0..6))
  expect diamond().links(from, to) == diamond().targets[from].has(to)
}

test "a walk visits each node once, and keeps a shortest path to it" {
  dag = diamond()
  walk = dag.walk(4)
  expect walk.nodes == [4, 3, 1, 2, 0]
  expect walk.path_from_nearest([0]) == [0, 1, 4]
  expect walk.path_from_nearest([0, 3, 2]) == [3, 4]
  expect walk.path_from_nearest([4]) == [4]
}
