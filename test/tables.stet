// Gives a backbone a full routing table, which may take at most twice as long as a thinned one.
//
// Its arguments are the number of sites and how many backbones to draw.

import routeweights { Path }
import ./support/arguments
import ./support/backbones { full_table }
import ./support/problem { Problem }
import ./support/timing { compare_times }

fn main() {
  match arguments.numbers() {
    [sites, count] => for seed in 0..count { compare_with_thinned(full_table(seed, sites).problem) }
    [] => compare_with_thinned(full_table(0, 150).problem)
    else => panic("give two arguments, or none")
  }
}

fn compare_with_thinned(full: Problem) {
  thin = Problem { ..full, routes: thinned(full.routes) }
  name = "{full.routes.size} routes, thinned to {thin.routes.size}"
  compare_times(name, full, thin, forever, (full_time, thin_time) => full_time <= thin_time * 2)
}

// Leaves out the routes that are a part of another, and one of each route and its reverse. In a
// full table, a route is known by its ends, and every part of one is a route too.
fn thinned(routes: [Path]) -> List<Path> {
  var parts = Set<(Text, Text)>()
  for route in routes {
    parts.add((route.nodes[1], route.end()))
    parts.add((route.start(), route.nodes[route.edges.size - 1]))
  }

  routes.filter(
    route => route.start() < route.end() and not parts.has((route.start(), route.end()))
  )
}
