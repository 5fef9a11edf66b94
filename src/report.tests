import big { Integer }
import sim
import tasks
import ../routeweights { default_effort, solve, solve_whole }
import ./model { alternatives, least_change }
import ./samples {
  bypass, hub, rim, road, routes_through, sample, street, tiny_sample, wide_bypass, wide_hub,
}

fn report_on(edges: [Edge], route: Str, lead: Int = 0) -> Text {
  routes = routes_through(edges, [route], lead)
  report(solve(edges, routes), edges, routes)
}

expect report_on([road("A", "B", 1)], "A B") == "Every route is already a shortest one."

test "each change is followed by its rivals" {
  edges = [road("A", "B", 9, :locked), street("X", "A", 2), road("X", "B", 2, :locked)]
  expect report_on(edges, "A B") == """
    Change 1 cost, by 5 in all.
    Set edge 1 (X <> A) from 2 to 7, or else:
      A > X > B beats route 0 (A > B)
    """
}

test "a new cost that's a fraction is given exactly, and so is the total" {
  (edges, routes) = (hub(), routes_through(hub(), rim))
  expect report(solve(edges, routes), edges, routes) == """
    Change 3 costs, by 3/2 in all.
    Set edge 0 (H <> A) from 1 to 3/2, or else:
      A > H > B beats route 0 (A > B)
      C > H > A beats route 2 (C > A)
    Set edge 1 (H <> B) from 1 to 3/2, or else:
      A > H > B beats route 0 (A > B)
      B > H > C beats route 1 (B > C)
    Set edge 2 (H <> C) from 1 to 3/2, or else:
      B > H > C beats route 1 (B > C)
      C > H > A beats route 2 (C > A)
    """
}

test "a conflict lists its rivals, and then its limits" {
  edges = [
    road("A", "B", 9, :between(8, 9)),
    road("A", "X", 2, :locked),
    road("X", "B", 2, :between(2, 5)),
  ]
  expect report_on(edges, "A B") == """
    No allowed costs favor every route. One of these always happens:
      A > X > B beats route 0 (A > B)
    That's because:
      edge 0 (A > B) can't cost less than 8
      edge 1 (A > X) is locked at 2
      edge 2 (X > B) can't cost more than 5
    """
}

test "a rival on a parallel edge can be told from its route" {
  edges = [road("A", "B", 9), road("A", "B", 2, :locked)]
  routes = [Path { nodes: ["A", "B"], edges: [0] }]
  text = report(solve(edges, routes), edges, routes)
  expect text.ends_with("A > B by edges [1] beats route 0 (A > B)")
}

test "rivals that visit the same nodes can be told from each other" {
  edges = [
    road("A", "B", 9, :locked),
    road("A", "X", 2),
    road("A", "X", 3),
    road("X", "B", 2, :locked),
  ]
  expect report_on(edges, "A B") == """
    Change 2 costs, by 9 in all.
    Set edge 1 (A > X) from 2 to 7, or else:
      A > X > B by edges [1, 3] beats route 0 (A > B)
    Set edge 2 (A > X) from 3 to 7, or else:
      A > X > B by edges [2, 3] beats route 0 (A > B)
    """
}

test "a node's name is printed as it is, even if it looks like a path" {
  edges = [
    road("P > Q", "R", 9, :between(1, 20)),
    road("P > Q", "X", 2, :locked),
    road("X", "R", 2, :locked),
  ]

  routes = [Path { nodes: ["P > Q", "R"], edges: [0] }]
  expect report(solve(edges, routes), edges, routes) == """
    Change 1 cost, by 5 in all.
    Set edge 0 (P > Q > R) from 9 to 4, or else:
      P > Q > X > R beats route 0 (P > Q > R)
    """
}

expect report_on([road("A", "B", 1)], "A B", 2) == "Every route already has its lead."

test "a rival that would only tie or come close is said to break the lead" {
  expect report_on(bypass(), "A B", 3) == """
    Change 1 cost, by 3 in all.
    Set edge 2 (X > B) from 2 to 5, or else:
      A > X > B breaks the lead of 3 for route 0 (A > B)
    """
}

test "a conflict among leads has no limits to list" {
  routes = routes_through(bypass(), ["A B"], 1) + routes_through(bypass(), ["A X B"])
  expect report(solve(bypass(), routes), bypass(), routes) == """
    No allowed costs favor every route. One of these always happens:
      A > X > B breaks the lead of 1 for route 0 (A > B)
      A > B beats route 1 (A > X > B)
    No lock or range is to blame.
    """
}

test "a report on whole costs says that they're the smallest, or else gives the floor" {
  routes = routes_through(bypass(), ["A B"], 3)
  :whole(found) = solve_whole(bypass(), routes) else panic("it's possible")
  (floor, words) = each(
    (3, "That's the smallest change that whole costs allow."),
    (2, "That may not be the least. The floor for whole costs is a change of 2."),
  )

  outcome: WholeOutcome = :whole(WholeAdjustment { ..found, floor: Integer.from_int(floor) })
  expect report_whole(outcome, bypass(), routes) == """
    Change 1 cost, by 3 in all.
    {words}
    Set edge 2 (X > B) from 2 to 5, or else:
      A > X > B breaks the lead of 3 for route 0 (A > B)
    """
}

test "a conflict reads the same with whole costs" {
  routes = routes_through(bypass(), ["A B"], 8)
  expect report_whole(solve_whole(bypass(), routes), bypass(), routes)
    == report(solve(bypass(), routes), bypass(), routes)
}

test "a report with no whole costs shows the fractions, and doesn't say to set them" {
  edges = hub() + [road("Y", "Z", 1, :locked), road("Y", "Z", 1)]
  routes = routes_through(edges, rim + ["A H B", "B H C", "C H A"])
    + [Path { nodes: ["Y", "Z"], edges: [6], lead: 1 }]
  (effort, verdict) = each(
    (1_000_000, "No whole costs favor every route, though fractions would."),
    (0, "Undecided: the effort ran out before whole costs were found or ruled out."),
  )

  expect report_whole(solve_whole(edges, routes, effort), edges, routes) == """
    {verdict}
    There's nothing to apply. With fractions, the costs would change by 5/2 in all:
      edge 0 (H <> A) would go from 1 to 3/2 (not whole), or else:
        A > H > B beats route 0 (A > B)
        C > H > A beats route 2 (C > A)
      edge 1 (H <> B) would go from 1 to 3/2 (not whole), or else:
        A > H > B beats route 0 (A > B)
        B > H > C beats route 1 (B > C)
      edge 2 (H <> C) would go from 1 to 3/2 (not whole), or else:
        B > H > C beats route 1 (B > C)
        C > H > A beats route 2 (C > A)
      edge 7 (Y > Z) would go from 1 to 2, or else:
        Y > Z by edges [7] breaks the lead of 1 for route 6 (Y > Z)
    """
}

test "a report on costs in steps gives the step" {
  (edges, routes) = (wide_bypass(), routes_through(wide_bypass(), ["A B"], 1))
  :whole(found) = solve_whole(edges, routes, step: 5) else panic("it's possible")
  (floor, words) = each(
    (5, "That's the smallest change that costs in steps of 5 allow."),
    (2, "That may not be the least. The floor for costs in steps of 5 is a change of 2."),
  )

  outcome: WholeOutcome = :whole(WholeAdjustment { ..found, floor: Integer.from_int(floor) })
  expect report_whole(outcome, edges, routes, step: 5) == """
    Change 1 cost, by 5 in all.
    {words}
    Set edge 2 (X > B) from 10 to 15, or else:
      A > X > B breaks the lead of 1 for route 0 (A > B)
    """
}

test "a step of 1 reads the same as none, and so does a conflict with any step" {
  (lead, step) = each((1, 1), (33, 5))
  (edges, routes) = (wide_bypass(), routes_through(wide_bypass(), ["A B"], lead))
  expect report_whole(solve_whole(edges, routes, step: step), edges, routes, step)
    == report_whole(solve_whole(edges, routes), edges, routes)
}

test "a report with no costs in steps marks a whole cost that misses the step" {
  (edges, routes) = (wide_bypass(), routes_through(wide_bypass(), ["A B"], 31))
  (effort, verdict) = each(
    (1_000_000, "No costs in steps of 5 favor every route, though finer values would."),
    (0, "Undecided: the effort ran out before costs in steps of 5 were found or ruled out."),
  )

  expect report_whole(solve_whole(edges, routes, effort, step: 5), edges, routes, step: 5) == """
    {verdict}
    There's nothing to apply. With finer values, the costs would change by 31 in all:
      edge 2 (X > B) would go from 10 to 41 (not a multiple of 5), or else:
        A > X > B breaks the lead of 31 for route 0 (A > B)
    """
}

test "a fraction misses the step too, and a multiple isn't marked" {
  edges = wide_hub() + [road("Y", "Z", 9, :locked), road("Y", "Z", 1)]
  routes = routes_through(edges, rim, 1) + [Path { nodes: ["Y", "Z"], edges: [6], lead: 1 }]
  text = report_whole(solve_whole(edges, routes, 0, step: 5), edges, routes, step: 5)
  expect text.count("from 10 to 31/2 (not a multiple of 5), or else:") == 3
  expect text.contains("from 1 to 10, or else:")
}

test "a report that isn't given the step doesn't rule out whole costs that would do" {
  edges = hub().map(edge => match edge.allowed {
    :locked => Edge { ..edge, cost: 31 }
    :between(_, _) => Edge { ..edge, cost: 10, allowed: :between(1, 19) }
  })

  routes = routes_through(edges, rim)
  outcome = solve_whole(edges, routes, step: 5)
  text = report_whole(outcome, edges, routes)
  expect text.starts_with("No costs in steps of 5 favor every route, though finer values would.")
  expect text == report_whole(outcome, edges, routes, step: 5)
  expect solve_whole(edges, routes) is :whole(found)
    and found.adjustment.total_change.to_int() == 17
}

test "a report that isn't given the step speaks of the one that was solved with" {
  (lead, verdict, change) = each(
    (1, "That's the smallest change that costs in steps of 5 allow.", "to 15,"),
    (31, "No costs in steps of 5 favor every route", "to 41 (not a multiple of 5),"),
  )

  (edges, routes) = (wide_bypass(), routes_through(wide_bypass(), ["A B"], lead))
  text = report_whole(solve_whole(edges, routes, step: 5), edges, routes)
  expect text.contains(verdict) and text.contains(change)
}

test "a report that's given another step isn't accepted, whatever the outcome" {
  (lead, effort, other) = (each(1, 31, 33), each(0, 1_000_000), each(1, 10))
  (edges, routes) = (wide_bypass(), routes_through(wide_bypass(), ["A B"], lead))
  outcome = solve_whole(edges, routes, effort, step: 5)
  sim.allow_panics(1)
  expect tasks.isolated(() => report_whole(outcome, edges, routes, other)) fails tasks.StopReport(_)
}

// Returns the step that a report's verdict speaks of.
fn step_in(text: Str) -> Int {
  if text.contains("whole costs") { return 1 }
  rest = text.cut_text("costs in steps of ").1 else panic("the report says which costs it means")
  rest.cut(' ').0.to_int() else panic("the step is a number")
}

test "a report's verdict is of the step that was solved with, and trying all costs bears it out" {
  (problem, step, effort) = (tiny_sample(each(0..400)), each(1, 2, 3), each(0, default_effort))
  outcome = solve_whole(problem.edges, problem.routes, effort, step)
  text = routeweights.report_whole(outcome, problem.edges, problem.routes)
  if outcome is not :impossible(_) {
    least = least_change(problem, 1, step_in(text))
    if text.starts_with("No ") { expect least is none }
    if text.contains("That's the smallest change") {
      expect least is some(total) and (total == 0 or text.contains(", by {total} in all."))
    }

    expect step_in(text) == step
  }

  expect text == routeweights.report_whole(outcome, problem.edges, problem.routes, step)
}

// The paths that a reader could take these words to mean.
fn readings(words: Str, candidates: [Path]) -> List<Path> {
  candidates.filter(path => words == "{path}" or words == "{path} by edges {path.edges}")
}

test "a report's words for a rival fit that path and no other" (seed: Int) {
  problem = sample(seed, 5, 14, 30)
  outcome = solve(problem.edges, problem.routes)
  rivals = match outcome {
    :adjusted(adjustment) => adjustment.changes.flat_map(change => change.rivals)
    :impossible(conflict) => conflict.reasons.map(reason => reason.rival)
  }

  text = report(outcome, problem.edges, problem.routes)
  defeats = text.lines().filter(line => line.contains(" beats "))
  expect defeats.size == rivals.size
  for at, rival in rivals {
    route = problem.routes[rival.route]
    (words, beaten) = defeats[at].trim().cut_text(" beats ")
    expect readings(words, alternatives(problem.edges, route)) == [rival.path]
    expect beaten == "route {rival.route} ({route})"
  }
}
