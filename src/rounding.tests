import ./network { Allowed }
import ./model { others }
import ./samples { road, routes_through, sample, stretched, wide_bypass, with_leads }

fn extra_over_x(edges: [Edge], lead: Int, step: Step, start: Str = "A") -> Int {
  rival = Rival { route: 0, path: routes_through(edges, ["{start} X B"])[0] }
  extra_lead(rival, edges, routes_through(edges, ["{start} B"], lead), step)
}

test "among multiples of the step, a lead is rounded up to one" {
  (lead, step, extra) = each((0, 5, 0), (1, 5, 4), (5, 5, 0), (6, 5, 4), (3, 10, 7), (3, 1, 0))
  expect extra_over_x(wide_bypass(), lead, step) == extra
}

test "a locked cost that misses the step shifts the rounding, and one that may move ends it" {
  var edges = wide_bypass()
  (allowed, extra) = each((Allowed.locked, 1), (Allowed.between(1, 42), 0))
  edges[1] = road("A", "X", 7, allowed)
  expect extra_over_x(edges, 1, 5) == extra
}

test "a cost that misses the step doesn't matter if both paths take it" {
  expect extra_over_x(wide_bypass() + [road("S", "A", 7)], 1, 5, start: "S A") == 4
}

test "if no cost misses the step, every rival's lead rounds up to the scouting lead" {
  (seed, step) = (each(0..200), each(1, 2, 5))
  problem = stretched(with_leads(sample(seed, 5, 10, 9), seed, 3), seed, step, 0.0)
  for index, route in problem.routes {
    for path in others(problem.edges, route) {
      extra = extra_lead(Rival { route: index, path }, problem.edges, problem.routes, step)
      expect route.lead + extra == scouting_lead(route.lead, step)
    }
  }
}

expect scouting_lead(Int.max_value() - 1, 10) == Int.max_value()
