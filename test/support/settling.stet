// Asks for whole costs on a planted problem, and judges how close they come to the floor.

import routeweights { Effort, default_effort, solve, solve_whole }
import ../audit { audit, audit_whole }
import ./planted { Planted }
import ./timing { timed }

pub data Standing { total: Int, floor: Int }

// The total has to come within that percentage of the floor, in under a minute.
pub fn settle_closely(
  planted: Planted,
  percent: Int = 2,
  effort: Effort = default_effort,
) -> ignorable Standing? {
  found = timed("whole costs", 60s, () => tried(planted, effort)).result
  if not (found is some(standing) and 100 * standing.total <= (100 + percent) * standing.floor) {
    panic("the total is within {percent}% of the floor")
  }

  found
}

pub fn never_worsens(standings: [Standing?]) {
  for at in 1..standings.size {
    before = standings[at - 1] else continue
    if not (standings[at] is some(after)
        and after.total <= before.total
        and after.floor >= before.floor) {
      panic("more effort never gives a worse answer")
    }
  }
}

// Returns none if the effort leaves it undecided.
pub fn tried(planted: Planted, effort: Effort) -> Standing? {
  (edges, routes) = (planted.problem.edges, planted.problem.routes)
  solved = timed("whole costs", forever, () => solve_whole(edges, routes, effort, planted.step))
  fractional = solve(edges, routes)
  audit(fractional, edges, routes)
  audit_whole(solved.result, fractional, edges, routes, planted.step)
  found = match solved.result {
    :whole(adjusted) => adjusted
    :undecided(_) => {
      Console.print("{edges.size} links: undecided in {solved.time}")
      return none
    }
    :impossible(_) | :needs_fractions(_) => panic("the hidden costs meet every lead")
  }

  total = found.adjustment.total_change.to_int() else panic("the total is small")
  floor = found.floor.to_int() else panic("the floor is small")
  if floor > planted.hidden_change() { panic("the hidden costs don't change less than the floor") }
  Console.print("{edges.size} links: total {total}, floor {floor}, in {solved.time}")
  Standing { total, floor }
}
