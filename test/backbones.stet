// Asks for whole costs on backbones like an operator's, and prints the times and gaps. Some hidden
// costs in steps give every route its lead, so there's an answer, and the floor can't be above
// them.
//
// Its arguments are the number of sites, a current cost for every link (or 0 for costs that follow
// the links' lengths), how many backbones to draw, and optionally the effort. In place of the
// effort, give a step, a lead, and how many links in a hundred have a cost that misses the step.

import graph
import random
import routeweights { Edge, Effort, Path, Step, default_effort, solve, solve_whole }
import tasks
import ./audit { audit, audit_whole }

// Sites are numbered from 0, and `ends` has the two that each link joins.
pub data Backbone {
  edges: List<Edge>,
  routes: List<Path>,
  step: Step,
  ends: List<(Int, Int)>,
  hidden: List<u32>,
  hidden_change: Int,
}

// The lead can't be more than the step. That percentage of the current costs miss the step.
pub data Plan { step: Step = 1, lead: Int = 1, stray_percent: Int = 0 }

data Site { x: F64, y: F64 }

pub data Standing { total: Int, floor: Int }

fn main() {
  numbers = Env.args().map(argument => argument.to_int() else panic("each argument is a number"))
  match numbers {
    [sites, cost, count] => survey(sites, cost, count, default_effort)
    [sites, cost, count, effort] => survey(sites, cost, count, effort)
    [sites, cost, count, step, lead, stray_percent] =>
      survey(sites, cost, count, default_effort, Plan { step, lead, stray_percent })
    [] => {
      for seed in 0..5 {
        for cost in [0, 10] { settle_closely(backbone(seed, 150, cost)) }
        for lead in [5, 1] {
          settle_closely(backbone(seed, 60, 10, Plan { step: 5, lead }))
        }
      }

      // Rounding each cost to its nearer rung left these undecided, even at the default effort.
      for seed in 0..4 {
        strayed = backbone(seed, 60, 10, Plan { step: 5, lead: 1, stray_percent: 20 })
        if tried(strayed, default_effort / 10) is none {
          panic("costs that miss the step are no obstacle")
        }
      }

      // slow/full_effort.stet takes this one on to the default effort.
      hard = hard_backbone()
      never_worsens([3_000_000, 10_000_000, 30_000_000].map(effort => tried(hard, effort)))
    }
    else => panic("give three, four or six arguments, or none")
  }
}

// This is the first that the default effort doesn't settle, so all of that effort is spent.
pub fn hard_backbone() -> Backbone { backbone(22, 150, 10) }

fn survey(sites: Size, cost: Int, count: Int, effort: Effort, plan: Plan = Plan {}) {
  for seed in 0..count { _ = tried(backbone(seed, sites, cost, plan), effort) }
}

// The total has to come within that percentage of the floor, in under a minute.
pub fn settle_closely(
  problem: Backbone,
  percent: Int = 2,
  effort: Effort = default_effort,
) -> ignorable Standing? {
  found = tasks.isolated(
    limits: tasks.Limits { cpu: :total(60s) },
    () => tried(problem, effort),
  ) catch tasks.StopReport(stop) {
    panic("{stop}")
  }

  if not (found is some(standing) and 100 * standing.total <= (100 + percent) * standing.floor) {
    panic("the total is within {percent}% of the floor")
  }

  found
}

pub fn never_worsens(steps: [Standing?]) {
  for at in 1..steps.size {
    before = steps[at - 1] else continue
    if not (steps[at] is some(after)
        and after.total <= before.total
        and after.floor >= before.floor) {
      panic("more effort never gives a worse answer")
    }
  }
}

// Returns none if the effort leaves it undecided.
pub fn tried(problem: Backbone, effort: Effort) -> Standing? {
  (edges, routes) = (problem.edges, problem.routes)
  started = Clock.monotonic()
  outcome = solve_whole(edges, routes, effort, problem.step)
  elapsed = Clock.monotonic() - started
  fractional = solve(edges, routes)
  audit(fractional, edges, routes)
  audit_whole(outcome, fractional, edges, routes, problem.step)
  found = match outcome {
    :whole(adjusted) => adjusted
    :undecided(_) => {
      Console.print("{edges.size} links: undecided in {elapsed}")
      return none
    }
    :impossible(_) | :needs_fractions(_) => panic("the hidden costs meet every lead")
  }

  total = found.adjustment.total_change.to_int() else panic("the total is small")
  floor = found.floor.to_int() else panic("the floor is small")
  if floor > problem.hidden_change { panic("the hidden costs don't change less than the floor") }
  Console.print("{edges.size} links: total {total}, floor {floor}, in {elapsed}")
  Standing { total, floor }
}

// It has as many routes as sites. A link's current cost follows its length, unless a flat one is
// given.
pub fn backbone(seed: Int, site_count: Size, flat_cost: Int, plan: Plan = Plan {}) -> Backbone {
  step = plan.step
  var rng = random.new(seed), strays = random.stream(seed, 1)
  sites = List.filled_by(site_count, _ => Site { x: rng.float(), y: rng.float() })
  ends = links(sites)
  var edges = List<Edge>(), hidden = List<u32>(), hidden_change = 0
  for (from, to) in ends {
    length = (100.0 * distance(sites[from], sites[to])).floor().to_int() else panic("it's small")
    steps = (if flat_cost > 0 { flat_cost } else { 1 + length }).ceil_div(step)
    is_stray = step > 1 and strays.below(100) < plan.stray_percent
    cost = step * steps + if is_stray { strays.between(1, step - 1) } else { 0 }
    is_locked = rng.chance(0.1)
    hidden_cost = if is_locked {
      cost
    } else {
      step * rng.between((3 * steps).ceil_div(10), 5 * steps / 2)
    }

    hidden.push(u32(hidden_cost))
    hidden_change += (hidden_cost - cost).abs()
    edges.push(Edge {
      from: "{from}",
      to: "{to}",
      cost,
      allowed: if is_locked { :locked } else { :between(step, 65_535) },
      is_two_way: true,
    })
  }

  network = graph.Network.undirected(site_count, ends) else panic("the links join the sites")
  var routes = List<Path>()
  while routes.size < site_count {
    (from, to) = (rng.below(site_count), rng.below(site_count))
    paths = network.shortest_paths([from], hidden)
    found = paths.path(to) else panic("the ring joins every site")
    if from == to or has_a_close_rival(found, paths, ends, hidden, plan.lead) { continue }
    routes.push(route_along(found, plan.lead))
  }

  Backbone { edges, routes, step, ends, hidden, hidden_change }
}

// Every link costs 10. Each ordered pair of sites that has just one shortest path under the hidden
// costs has it as a route, with a lead of 1.
pub fn full_table(seed: Int, site_count: Size) -> Backbone {
  drawn = backbone(seed, site_count, 10)
  network = graph.Network.undirected(site_count, drawn.ends) else panic("the links join the sites")
  var routes = List<Path>()
  for from in 0..site_count {
    paths = network.shortest_paths([from], drawn.hidden)
    for to in 0..site_count {
      found = paths.path(to) else panic("the ring joins every site")
      if from == to or has_a_close_rival(found, paths, drawn.ends, drawn.hidden, 1) { continue }
      routes.push(route_along(found, 1))
    }
  }

  Backbone { ..drawn, routes }
}

pub fn route_along(path: graph.ShortestPath, lead: Int) -> Path {
  Path { nodes: path.nodes.map(node => "{node}"), edges: path.edges.map(edge => Size(edge)), lead }
}

// Joins each site to its three nearest, and to its neighbors on a ring. The ring joins the sites in
// order of their angle from the middle.
fn links(sites: [Site]) -> List<(Int, Int)> {
  numbers = List.filled_by(sites.size, number => number)
  ring = numbers.sorted_by(number => (sites[number].y - 0.5).atan2(sites[number].x - 0.5))
  var ends = Set<(Int, Int)>()
  for at, from in ring {
    nearest = numbers.sorted_by(to => distance(sites[from], sites[to]))
    for to in nearest[1..4] + [ring[(at + 1) % ring.size]] {
      ends.add((min(from, to), max(from, to)))
    }
  }

  ends.keys()
}

fn distance(a: Site, b: Site) -> F64 { ((a.x - b.x).powi(2) + (a.y - b.y).powi(2)).sqrt() }

// Whether some other link leads to one of the path's nodes for less than the lead more.
fn has_a_close_rival(
  path: graph.ShortestPath,
  paths: graph.ShortestPaths,
  ends: [(Int, Int)],
  costs: [u32],
  lead: Int,
) -> Bool {
  for link, (a, b) in ends {
    if path.edges.has(u32(link)) { continue }
    for (from, to) in [(a, b), (b, a)] {
      reach = paths.cost(from) else continue
      if path.nodes.has(u32(to))
          and paths.cost(to) is some(best)
          and Int(reach) + costs[link] < Int(best) + lead {
        return true
      }
    }
  }

  false
}
