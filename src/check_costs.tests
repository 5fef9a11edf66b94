import big { Integer }
import ./samples { road, routes_through, street }

fn thirds(numerators: [Int]) -> Costs {
  Costs { numerators: numerators.map(n => Integer.from_int(n)), denominator: Integer.from_int(3) }
}

const triangle: List<Edge> = [
  road("A", "B", 2, :between(1, 3)),
  road("B", "C", 2, :locked),
  street("C", "A", 3, :between(0, 9)),
]

fn accepts(numerators: [Int]) -> Bool {
  confirms_favor(thirds(numerators), triangle, routes_through(triangle, ["A B C", "Elsewhere"]))
}

test "a tie is accepted, and a defeat by a fraction isn't" {
  expect accepts([4, 6, 10]) and not accepts([4, 6, 9])
}

test "costs that break a range or a lock, or leave out an edge, are rejected" {
  expect accepts([3, 6, 27]) and accepts([9, 6, 27])
  expect not accepts(each<List<Int>>([2, 6, 27], [10, 6, 27], [3, 5, 27], [3, 7, 27], [3, 6]))
}

test "wrong distances can't vouch for a beaten route" {
  routes = routes_through(triangle, ["A B C"])
  distances = Map<Text, Integer>.of(
    [("A", 0), ("B", 4), ("C", each(9, 10))],
    ((name, n)) => (name, Integer.from_int(n)),
  )
  expect not confirms_shortest(routes, triangle, thirds([4, 6, 9]), distances)
}

test "a beaten route is noticed wherever it is among good ones" {
  var routes = routes_through(triangle, ["A B", "B C", "A C", "C A"])
  expect confirms_favor(thirds([4, 6, 9]), triangle, routes)
  routes.insert(each(0..=4), Path.through(triangle, ["A", "B", "C"]))
  expect not confirms_favor(thirds([4, 6, 9]), triangle, routes)
}
