// Finds the paths that beat the desired routes, or come within their leads.

import big { Integer }
import ./costs { Costs }
import ./network { Path }
import ./rules { shortfall }
import ./atlas as search { Atlas }

// Another path between the ends of routes[route].
pub data Rival { route: Size, path: Path }

// Returns rivals that break their routes' leads, at least one for each route whose lead isn't met.
pub fn find_rivals(atlas: Atlas, costs: Costs, routes: [Path]) -> List<Rival> {
  var by_start = Map<Text, List<Size>>()
  for index, route in routes {
    if not route.edges.is_empty() { by_start.get_or_insert(route.start(), []).push(index) }
  }

  var rivals = List<Rival>()
  for start, indexes in by_start {
    tree = atlas.search(costs, start)
    for index in indexes {
      route = routes[index]
      var paths = List<Path>()
      if atlas.distance(tree, route.end()) != costs.scaled_sum(route.edges) {
        shortest = atlas.shortest_path(tree, route.end()) else panic("the route reaches its end")
        paths = shortcuts(route, shortest, costs)
      }

      if paths.is_empty() and route.lead > 0 {
        for approach in atlas.approaches(costs, tree, route) {
          if approach is :close(path) { paths.push(path) }
        }
      }

      for path in take paths { rivals.push(Rival { route: index, path }) }
    }
  }

  rivals
}

// Returns the route with one shortcut taken, for each place where the shortest path leaves it and
// rejoins it further on for less. If the shortest path is cheaper overall, there's such a place.
//
// The shortest path itself would be a poor rival. A route with n possible shortcuts has 2^n ways to
// combine them, and ruling out one combination doesn't rule out the others.
fn shortcuts(route: Path, shortest: Path, costs: Costs) -> List<Path> {
  var positions = Map<Text, Size>()
  for position, node in route.nodes { positions[node] = position }

  // The two paths last met at shortest.nodes[left], which is route.nodes[fork].
  var paths = List<Path>(), left = 0, fork = 0
  for back, node in shortest.nodes {
    join = positions.get(node) else continue
    detour = shortest.edges[left..back]
    if fork < join and costs.is_cheaper(detour, route.edges[fork..join]) {
      paths.push(Path {
        nodes: route.nodes[..fork] + shortest.nodes[left..back] + route.nodes[join..],
        edges: route.edges[..fork] + detour + route.edges[join..],
      })
    }

    (left, fork) = (back, join)
  }

  paths
}

// How far the route is from having its lead over this rival, times the costs' denominator.
internal fn Rival.shortfall(self, routes: [Path], costs: Costs) -> Integer {
  claim result.value() == shortfall(self, routes, costs)

  route = routes[@route]
  needed = costs.scaled_sum(route.edges).add(costs.denominator.mul_int(route.lead))
  needed.sub(costs.scaled_sum(@path.edges))
}

// An edge, and how many more times a route takes it than a rival does.
pub data Imbalance { edge: Size, excess: Int }

// Returns the edges that matter when a route is compared with a rival. Those that both take cancel.
internal fn Rival.imbalances(self, routes: [Path]) -> List<Imbalance> {
  var excesses = Map<Size, Int>()
  for edge in routes[@route].edges { excesses.get_or_insert(edge, 0) += 1 }
  for edge in @path.edges { excesses.get_or_insert(edge, 0) -= 1 }
  excesses.filter_map((edge, excess) => if excess != 0 { Imbalance { edge, excess } } else { none })
}
