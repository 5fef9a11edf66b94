import ../test/support/problem { Problem }
import ./check_costs { confirms_favor }
import ./rungs { are_in_steps }
import ./samples { hub, knot, rim, routes_through, stretched }

fn dive_into(problem: Problem, step: Step, to_beat: F64, work_limit: Int = 10_000_000) -> Fit? {
  (edges, routes) = (problem.edges, problem.routes)
  var fitter = Fitter(edges, routes), diver = Diver(edges, step)
  fitter.round_leads(step)
  :fitted(fit) = fitter.propose_within([]) else return none
  diver.dive(edit fitter, [], fit, to_beat, work_limit)
}

test "a dive has to beat the total, within the limit" {
  problem = Problem { edges: hub(), routes: routes_through(hub(), rim) }
  expect dive_into(problem, 1, 3.0) is some(fit) and fit.costs.scaled_change(hub()).to_int() == 2
  expect dive_into(problem, 1, 2.0) is none and dive_into(problem, 1, 3.0, 0) is none
}

test "a dive ends where no whole costs would do" {
  routes = routes_through(hub(), rim + ["A H B", "B H C", "C H A"])
  expect dive_into(Problem { edges: hub(), routes }, 1, F64.infinity(), Int.max_value()) is none
}

test "the costs that a dive finds are in steps, and favor the routes" {
  step = each(1, 5)
  var found = 0
  for seed in 0..200 {
    problem = stretched(knot(seed, 14, 20), seed, step, 0.3)
    fit = dive_into(problem, step, F64.infinity()) else continue
    expect are_in_steps(fit.costs, problem.edges, step)
    expect confirms_favor(fit.costs, problem.edges, problem.routes)
    found += 1
  }

  expect found >= 30
}

test "no dive is due once the best total is close to the bound" {
  (to_beat, is_due) = each((103.0, false), (104.0, true), (F64.infinity(), true))
  expect Schedule {}.is_due(0, to_beat, 100.0) == is_due
}

test "each dive that fails puts the next one off for longer" {
  var schedule = Schedule {}
  for wait in [0, 25, 50, 75, 100, 125] {
    schedule.put_off(900, 1000)
    expect schedule.is_due(1000 + wait, 2.0, 1.0) and not schedule.is_due(999 + wait, 2.0, 1.0)
  }
}
