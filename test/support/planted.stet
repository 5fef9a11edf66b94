// Problems that are known to have an answer, since their routes are the shortest under hidden
// costs.

import graph
import routeweights { Path, Step }
import ./problem { Problem }

// Nodes are numbered from 0, and `ends` has the two that each edge joins. The hidden costs are in
// steps.
pub data Planted { problem: Problem, ends: List<(Int, Int)>, hidden: List<u32>, step: Step = 1 }

// The smallest total change can't be more than this.
pub fn Planted.hidden_change(self) -> Int {
  var total = 0
  for index, edge in @problem.edges { total += (Int(@hidden[index]) - edge.cost).abs() }
  total
}

pub fn route_along(path: graph.ShortestPath, lead: Int = 0) -> Path {
  Path { nodes: path.nodes.map(node => "{node}"), edges: path.edges.map(edge => Size(edge)), lead }
}
