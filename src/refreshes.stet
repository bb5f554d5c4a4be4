// Finds the instant refreshes that send visitors round and round.
import graph

// An instant refresh, from its page's file to the one that it lands on after any redirects.
pub data Hop { from: u32, to: u32 }

// Returns whether each leads back to its own page. A page may have several, and any may be
// followed.
pub fn are_on_loops(hops: [Hop]) -> List<Bool> {
  var numbers = Map<u32, Bool>()
  edges = hops.map(
    hop => (numbers.position_or_insert(hop.from, true), numbers.position_or_insert(hop.to, true))
  )

  files = graph.Graph.from_edges(numbers.size, edges) else panic("every file has a number")
  loops = files.strongly_connected_components().labels
  edges.map(((from, to)) => loops[from] == loops[to])
}
