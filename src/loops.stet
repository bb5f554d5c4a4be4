// Finds the edges of a graph that are on loops, whatever its nodes are.
import graph

pub type Edges<Node: Key + Copy + Owned> { numbers: Map<Node, Int>, numbered: List<(Int, Int)> }

pub fn Edges.new<Node: Key + Copy>() -> Edges<Node> { Edges { numbers: Map(), numbered: [] } }

pub fn Edges.add(edit self, from: Node, to: Node) {
  edge = (@number(from), @number(to))
  @numbered.push(edge)
}

fn Edges.number(edit self, node: Node) -> Int {
  from node

  @numbers.get_or_insert(node, @numbers.size)
}

// Returns whether each edge leads back to its start, in the order that they were added.
pub fn Edges.are_on_loops(self) -> List<Bool> {
  nodes = graph.Graph.from_edges(@numbers.size, @numbered) else panic("every node has a number")
  components = nodes.strongly_connected_components().labels
  @numbered.map(((from, to)) => components[from] == components[to])
}
