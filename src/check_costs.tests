import ./samples { costs_of, routes_through, triangle }

fn accepts(numerators: [Int]) -> Bool {
  confirms_favor(costs_of(numerators, 3), triangle, routes_through(triangle, [
    "A B C", "Elsewhere",
  ]))
}

test "a tie is accepted, and a defeat by a fraction isn't" {
  expect accepts([4, 6, 10]) and not accepts([4, 6, 9])
}

test "costs that break a range or a lock, or leave out an edge, are rejected" {
  expect accepts([3, 6, 27]) and accepts([9, 6, 27])
  expect not accepts(each<List<Int>>([2, 6, 27], [10, 6, 27], [3, 5, 27], [3, 7, 27], [3, 6]))
}

test "a beaten route is noticed wherever it is among good ones" {
  var routes = routes_through(triangle, ["A B", "B C", "A C", "C A"])
  expect confirms_favor(costs_of([4, 6, 9], 3), triangle, routes)
  routes.insert(each(0..=4), Path.through(triangle, ["A", "B", "C"]))
  expect not confirms_favor(costs_of([4, 6, 9], 3), triangle, routes)
}
