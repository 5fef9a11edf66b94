// Finds the routes that others imply, so that the search for rivals can leave them out. The answer
// is still checked against every route.
//
// A path that broke the lead of a part of a route would make a detour that broke the same lead for
// the whole. And if every edge is two-way, a route's reverse has its rivals' reverses, and no more.

import ./network { Edge, Path }
import ./turning { turned }

// Returns the positions of some routes, in order, whose leads are met only if all the others' are.
pub fn essential_routes(edges: [Edge], routes: [Path]) -> List<Size> {
  is_reversible = edges.all(edge => edge.is_two_way)
  var remaining = Remaining(routes), essential = List<Size>()

  // No route implies one that comes before it in this order, unless they imply each other.
  order = List
    .filled_by(routes.size, position => Size(position))
    .sorted_by(position => (-routes[position].edges.size, -routes[position].lead))
  for position in order {
    route = routes[position]
    if route.edges.is_empty() or remaining.is_struck[position] { continue }
    essential.push(position)
    remaining.strike_parts(route, routes)
    if is_reversible { remaining.strike_parts(turned(route), routes) }
  }

  essential.sorted()
}

// The routes that no essential one has implied so far. A long route has very many parts, so only
// those between the ends of a remaining route are looked up.
type Remaining {
  is_struck: List<Bool>,
  starts: Set<Text> = Set(),
  ends: Set<Text> = Set(),
  counts: Map<(Text, Text), Int> = Map(),
  by_edges: Map<List<Size>, List<Size>> = Map(),
}

fn Remaining.new(routes: [Path]) -> Remaining {
  var all = Remaining { is_struck: List.filled(routes.size, false) }
  for position, route in routes {
    all.starts.add(route.start())
    all.ends.add(route.end())
    all.counts.increment((route.start(), route.end()))
    all.by_edges.get_or_insert(route.edges, []).push(position)
  }

  all
}

// Strikes out the routes that follow some or all of this path, with no larger a lead.
fn Remaining.strike_parts(edit self, path: Path, routes: [Path]) {
  var firsts = List<Size>()
  for last, end in path.nodes {
    if @ends.has(end) {
      for first in firsts {
        start = path.nodes[first]
        edit count = @counts.get((start, end)) else continue
        if count == 0 { continue }
        alike = @by_edges.get(path.edges[first..last]) else continue
        for position in alike {
          part = routes[position]
          if @is_struck[position] or part.start() != start or part.lead > path.lead { continue }
          @is_struck[position] = true
          count -= 1
        }
      }
    }

    if @starts.has(end) { firsts.push(last) }
  }
}
