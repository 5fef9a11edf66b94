// Finds the routes that others imply, so that the search for rivals can leave them out. The answer
// is still checked against every route.
//
// A path that broke the lead of a part of a route would make a detour that broke the same lead for
// the whole. And if every edge is two-way, a route's reverse has its rivals' reverses, and no more.

import ./network { Edge, Path }
import ./turning { turned }

// Returns the positions of some routes, in order, whose leads are met only if all the others' are.
pub fn essential_routes(edges: [Edge], routes: [Path]) -> List<Size> {
  (index, is_reversible) = (Index(routes), edges.all(edge => edge.is_two_way))
  var is_implied = routes.map(route => route.edges.is_empty()), essential = List<Size>()

  // No route implies one that comes before it in this order, unless they imply each other.
  order = List
    .filled_by(routes.size, position => Size(position))
    .sorted_by(position => (-routes[position].edges.size, -routes[position].lead))
  for position in order {
    if is_implied[position] { continue }
    essential.push(position)
    route = routes[position]
    var parts = index.parts_of(route, routes)
    if is_reversible { parts.append(index.parts_of(turned(route), routes)) }
    for part in parts {
      if routes[part].lead <= route.lead { is_implied[part] = true }
    }
  }

  essential.sorted()
}

// A long route has very many parts, so only those between the ends of some route are looked up.
type Index {
  starts: Set<Text> = Set(),
  ends: Set<Text> = Set(),
  pairs: Set<(Text, Text)> = Set(),
  by_edges: Map<List<Size>, List<Size>> = Map(),
}

fn Index.new(routes: [Path]) -> Index {
  var index = Index {}
  for position, route in routes {
    index.starts.add(route.start())
    index.ends.add(route.end())
    index.pairs.add((route.start(), route.end()))
    index.by_edges.get_or_insert(route.edges, []).push(position)
  }

  index
}

// Returns the positions of the routes that follow some or all of this path.
fn Index.parts_of(self, path: Path, routes: [Path]) -> List<Size> {
  var parts = List<Size>(), firsts = List<Size>()
  for last, end in path.nodes {
    if @ends.has(end) {
      for first in firsts {
        start = path.nodes[first]
        if not @pairs.has((start, end)) { continue }
        alike = @by_edges.get(path.edges[first..last]) else continue
        parts.append(alike.filter(position => routes[position].start() == start))
      }
    }

    if @starts.has(end) { firsts.push(last) }
  }

  parts
}
