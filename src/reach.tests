import graph

type File = u32 where it < 8

test "the same files are reached, in whatever order the pages come" (
  pages: List<(File, File, File)>,
) {
  files = List.filled_by(8, file => u32(file))
  var reach = Reach(8, files, 0), leads_to = List.filled(8, List<u32>())
  for (page, one, other) in pages {
    reach.add_links(page, [one, other])
    leads_to[page].extend([one, other])
  }

  expect files.map(file => reach.has(file)) == graph.Graph.of_u32_lists(leads_to).reached([0])
}
