type Town = north | south | east | west

test "an edge is on a loop exactly if its end leads to its start" (roads: List<(Town, Town)>) {
  var edges = Edges<Town>()
  for (from, to) in roads { edges.add(from, to) }
  expect edges.are_on_loops() == roads.map(((from, to)) => {
    graph
      .reachable([to], town => roads.filter(road => road.0 == town).map(road => road.1))
      .has(from)
  })
}
