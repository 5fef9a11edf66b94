// Square grids, whose nodes are numbered row by row from the top left corner.

import routeweights { Path }

// Returns the ends of the streets that lead to each node in turn: the one from its left, and then
// the one from above.
pub fn streets(width: Size) -> List<(Int, Int)> {
  var ends = List<(Int, Int)>()
  for node in 0..width * width {
    if node % width > 0 { ends.push((node - 1, node)) }
    if node >= width { ends.push((node - width, node)) }
  }

  ends
}

// Returns a path along those streets. The end can't be above the start, or to its left.
pub fn across_and_down(width: Size, start: Int, end: Int) -> Path {
  var nodes: List<Text> = ["{start}"], edges = List<Size>(), node = start
  while node != end {
    is_across = node % width < end % width
    node += if is_across { 1 } else { width }
    nodes.push("{node}")
    edges.push(
      if is_across { streets_before(width, node) } else { streets_before(width, node + 1) - 1 }
    )
  }

  Path { nodes, edges }
}

// How many streets lead to nodes with lower numbers than this.
fn streets_before(width: Size, node: Int) -> Int {
  (from_left, from_above) = (node - node.ceil_div(width), max(0, node - width))
  from_left + from_above
}
