// Gives a backbone a full routing table, which may take at most twice as long as a thinned one.
// With no arguments, it also asks for whole costs on tables of 100 sites.
//
// Its arguments are the number of sites and how many backbones to draw.

import routeweights { Fraction, Path, default_effort, solve }
import ./audit { audit }
import ./support/backbones { full_table }
import ./support/problem { Problem }
import ./support/settling { settle_closely }

fn main() {
  match Env.args().map(argument => argument.to_int() else panic("each argument is a number")) {
    [sites, count] => for seed in 0..count { compare_with_thinned(full_table(seed, sites).problem) }
    [] => {
      compare_with_thinned(full_table(0, 150).problem)

      // More effort is never worse. slow/full_tables.stet spends all of it.
      for seed in [0, 1, 2, 4] {
        settle_closely(full_table(seed, 100), 10, default_effort / 4)
      }
    }
    else => panic("give two arguments, or none")
  }
}

// It takes the best of up to three runs of each, in case the machine is busy.
fn compare_with_thinned(full: Problem) {
  thin = Problem { ..full, routes: thinned(full.routes) }
  var full_time: Duration = 24h, thin_time: Duration = 24h
  for _ in 0..3 {
    ((total, time), (thin_total, other_time)) = (timed(full), timed(thin))
    if total != thin_total { panic("the thinned table has the same total") }
    (full_time, thin_time) = (min(full_time, time), min(thin_time, other_time))
    if full_time <= thin_time * 2 { break }
  }

  Console.print("{full.routes.size} routes in {full_time}, and {thin.routes.size} in {thin_time}")
  if full_time > thin_time * 2 { panic("the full table takes at most twice as long") }
}

fn timed(problem: Problem) -> (Fraction, Duration) {
  started = Clock.monotonic()
  outcome = solve(problem.edges, problem.routes)
  elapsed = Clock.monotonic() - started
  audit(outcome, problem.edges, problem.routes)
  :adjusted(adjustment) = outcome else panic("the hidden costs meet every lead")
  (adjustment.total_change, elapsed)
}

// Leaves out the routes that are a part of another, and one of each route and its reverse. In a
// full table, a route is known by its ends, and every part of one is a route too.
fn thinned(routes: [Path]) -> List<Path> {
  var parts = Set<(Text, Text)>()
  for route in routes {
    parts.add((route.nodes[1], route.end()))
    parts.add((route.start(), route.nodes[route.edges.size - 1]))
  }

  routes.filter(
    route => route.start() < route.end() and not parts.has((route.start(), route.end()))
  )
}
