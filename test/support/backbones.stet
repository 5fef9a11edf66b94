// Draws backbones like an operator's.

import graph
import random
import routeweights { Edge, Path, Step }
import ./planted { Planted, route_along }
import ./problem { Problem }

// The lead can't be more than the step. That percentage of the current costs miss the step.
pub data Plan { step: Step = 1, lead: Int = 1, stray_percent: Int = 0 }

data Site { x: F64, y: F64 }

// This is the first that the default effort doesn't settle, so all of that effort is spent.
pub fn hard_backbone() -> Planted { backbone(22, 150, 10) }

// It has as many routes as sites. A link's current cost follows its length, unless a flat one is
// given.
pub fn backbone(seed: Int, site_count: Size, flat_cost: Int, plan: Plan = Plan {}) -> Planted {
  step = plan.step
  var rng = random.new(seed), strays = random.stream(seed, 1)
  sites = List.filled_by(site_count, _ => Site { x: rng.float(), y: rng.float() })
  ends = links(sites)
  var edges = List<Edge>(), hidden = List<u32>()
  for (from, to) in ends {
    length = (100.0 * distance(sites[from], sites[to])).floor().to_int() else panic("it's small")
    steps = (if flat_cost > 0 { flat_cost } else { 1 + length }).ceil_div(step)
    is_stray = step > 1 and strays.below(100) < plan.stray_percent
    cost = step * steps + if is_stray { strays.between(1, step - 1) } else { 0 }
    is_locked = rng.chance(0.1)
    hidden_cost = if is_locked {
      cost
    } else {
      step * rng.between((3 * steps).ceil_div(10), 5 * steps / 2)
    }

    hidden.push(u32(hidden_cost))
    edges.push(Edge {
      from: "{from}",
      to: "{to}",
      cost,
      allowed: if is_locked { :locked } else { :between(step, 65_535) },
      is_two_way: true,
    })
  }

  network = graph.Network.undirected(site_count, ends) else panic("the links join the sites")
  var routes = List<Path>()
  while routes.size < site_count {
    (from, to) = (rng.below(site_count), rng.below(site_count))
    paths = network.shortest_paths([from], hidden)
    found = paths.path(to) else panic("the ring joins every site")
    if from == to or has_a_close_rival(found, paths, ends, hidden, plan.lead) { continue }
    routes.push(route_along(found, plan.lead))
  }

  Planted { problem: Problem { edges, routes }, ends, hidden, step }
}

// Every link costs 10. Each ordered pair of sites that has just one shortest path under the hidden
// costs has it as a route, with a lead of 1.
pub fn full_table(seed: Int, site_count: Size) -> Planted {
  drawn = backbone(seed, site_count, 10)
  network = graph.Network.undirected(site_count, drawn.ends) else panic("the links join the sites")
  var routes = List<Path>()
  for from in 0..site_count {
    paths = network.shortest_paths([from], drawn.hidden)
    for to in 0..site_count {
      found = paths.path(to) else panic("the ring joins every site")
      if from == to or has_a_close_rival(found, paths, drawn.ends, drawn.hidden, 1) { continue }
      routes.push(route_along(found, 1))
    }
  }

  Planted { ..drawn, problem: Problem { ..drawn.problem, routes } }
}

// Joins each site to its three nearest, and to its neighbors on a ring. The ring joins the sites in
// order of their angle from the middle.
fn links(sites: [Site]) -> List<(Int, Int)> {
  numbers = List.filled_by(sites.size, number => number)
  ring = numbers.sorted_by(number => (sites[number].y - 0.5).atan2(sites[number].x - 0.5))
  var ends = Set<(Int, Int)>()
  for at, from in ring {
    nearest = numbers.sorted_by(to => distance(sites[from], sites[to]))
    for to in nearest[1..4] + [ring[(at + 1) % ring.size]] {
      ends.add((min(from, to), max(from, to)))
    }
  }

  ends.keys()
}

fn distance(a: Site, b: Site) -> F64 { ((a.x - b.x).powi(2) + (a.y - b.y).powi(2)).sqrt() }

// Whether some other link leads to one of the path's nodes for less than the lead more.
fn has_a_close_rival(
  path: graph.ShortestPath,
  paths: graph.ShortestPaths,
  ends: [(Int, Int)],
  costs: [u32],
  lead: Int,
) -> Bool {
  for link, (a, b) in ends {
    if path.edges.has(u32(link)) { continue }
    for (from, to) in [(a, b), (b, a)] {
      reach = paths.cost(from) else continue
      if path.nodes.has(u32(to))
          and paths.cost(to) is some(best)
          and Int(reach) + costs[link] < Int(best) + lead {
        return true
      }
    }
  }

  false
}
