import ./samples { costs_of, routes_through, triangle }

test "wrong distances can't vouch for a beaten route" {
  routes = routes_through(triangle, ["A B C"])
  distances = Map<Text, Integer>.of(
    [("A", 0), ("B", 4), ("C", each(9, 10))],
    ((name, n)) => (name, Integer.from_int(n)),
  )
  expect not confirms_shortest(routes, triangle, costs_of([4, 6, 9], 3), distances)
}
