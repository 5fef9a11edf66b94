import big { Integer }
import ../routeweights { WholeAdjustment, default_effort, solve, solve_whole }
import ./network { Edge }
import ./samples { bypass, hub, rim, routes_through }

fn whole(
  edges: [Edge],
  routes: [Str],
  lead: Int = 0,
  effort: Int = default_effort,
) -> WholeAdjustment {
  :whole(found) =
    solve_whole(edges, routes_through(edges, routes, lead), effort) else panic("it's possible")
  found
}

fn spokes_of(found: WholeAdjustment) -> List<Int> {
  costs = found.adjustment.costs.to_ints() else panic("they're whole")
  costs[..3].sorted()
}

fn total_and_floor(found: WholeAdjustment) -> (Int, Int) {
  (
    found.adjustment.total_change.to_int() else panic("it's whole"),
    found.floor.to_int() else panic("it's small"),
  )
}

test "halves round a hub become whole, at the least extra change" {
  (lead, spokes, total) = each((0, [1, 2, 2], 2), (2, [2, 3, 3], 5))
  found = whole(hub(), rim, lead)
  expect spokes_of(found) == spokes and total_and_floor(found) == (total, total)
  expect found.is_smallest()
}

test "costs that are whole already take no effort" {
  effort = each(0, 1, default_effort, Int.max_value())
  found = whole(hub(), rim, 1, effort)
  expect spokes_of(found) == [2, 2, 2] and total_and_floor(found) == (3, 3)
  expect whole(bypass(), ["A B"], 0, effort).adjustment.changes.is_empty()
}

test "a conflict is the same with whole costs, at any effort" {
  routes = routes_through(bypass(), ["A B"], 8)
  expect solve(bypass(), routes) is :impossible(conflict)
    and solve_whole(bypass(), routes, each(0, 1, default_effort)) == :impossible(conflict)
}

test "bad input is refused with whole costs too" {
  expect solve_whole(bypass(), routes_through(bypass(), ["A B"], -1)) fails :negative_lead(0)
}

test "routes that have to tie may need fractions" {
  routes = routes_through(hub(), ["A B", "B C", "C A", "A H B", "B H C", "C H A"])
  :needs_fractions(adjustment) = solve_whole(hub(), routes) else panic("no whole costs would do")
  expect adjustment.changes.map(change => "{change.new_cost}") == ["3/2", "3/2", "3/2"]
  expect solve_whole(hub(), routes, 0) == :undecided(adjustment)
}

test "two hubs need a floor that's above the fractional total, though that's whole" {
  edges = hub() + hub("2")
  texts = ["A B", "B C", "C A", "A2 B2", "B2 C2", "C2 A2"]
  routes = routes_through(edges, texts)
  :adjusted(fractional) = solve(edges, routes) else panic("it's possible")
  expect fractional.total_change.to_int() == 3
  expect total_and_floor(whole(edges, texts)) == (4, 4)
  expect solve_whole(edges, routes, 0) == :undecided(fractional)
}

test "whole costs may be as large as an Int holds" {
  top = Int.max_value()
  edges = hub().map(edge => match edge.allowed {
    :locked => Edge { ..edge, cost: top }
    :between(_, _) => Edge { ..edge, allowed: :between(0, top) }
  })

  found = whole(edges, rim, top - 1)
  expect spokes_of(found) == [top - 1, top, top] and found.is_smallest()
  expect found.floor == Integer.from_int(top).mul_int(3).sub_int(4)
}
