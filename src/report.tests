import ../routeweights { solve }
import ./samples { road, routes_through, street }

fn report_on(edges: [Edge], route: Str) -> Text {
  routes = routes_through(edges, [route])
  report(solve(edges, routes), edges, routes)
}

expect report_on([road("A", "B", 1)], "A B") == "Every route is already a shortest one."

test "each change is followed by its rivals" {
  edges = [road("A", "B", 9, :locked), street("X", "A", 2), road("X", "B", 2, :locked)]
  expect report_on(edges, "A B") == """
    Change 1 cost, by 5 in all.
    Set edge 1 (X <> A) from 2 to 7, or else:
      A > X > B beats route 0 (A > B)
    """
}

test "a conflict lists its rivals, and then its limits" {
  edges = [
    road("A", "B", 9, :between(8, 9)),
    road("A", "X", 2, :locked),
    road("X", "B", 2, :between(2, 5)),
  ]
  expect report_on(edges, "A B") == """
    No allowed costs favor every route. One of these always happens:
      A > X > B beats route 0 (A > B)
    That's because:
      edge 0 (A > B) can't cost less than 8
      edge 1 (A > X) is locked at 2
      edge 2 (X > B) can't cost more than 5
    """
}

test "a rival on a parallel edge can be told from its route" {
  edges = [road("A", "B", 9), road("A", "B", 2, :locked)]
  routes = [Path { nodes: ["A", "B"], edges: [0] }]
  text = report(solve(edges, routes), edges, routes)
  expect text.ends_with("A > B by edges [1] beats route 0 (A > B)")
}
