import ../test/support/problem { Problem }
import ./samples {
  hub, rim, road, routes_through, sample, two_way, wide_bypass, with_leads, with_parts,
}

fn Fitter.spokes_with(edit self, first_spoke: (Int, Int)) -> Text {
  var narrowed = hub()
  narrowed[0].allowed = :between(first_spoke.0, first_spoke.1)
  @constraints.confine(narrowed)
  :fitted(fit) = @propose() else return "impossible"
  [0, 1, 2].map(edge => "{fit.costs.of_edge(edge)}").join(" ")
}

test "a fit keeps to the ranges that were given last" {
  var fitter = Fitter(hub(), routes_through(hub(), rim))
  expect fitter.spokes_with((1, 9)) == "3/2 3/2 3/2"
  expect fitter.spokes_with((1, 1)) == "1 2 2"
  expect fitter.spokes_with((5, 9)) is "5 1 2" | "5 2 1"
  expect fitter.spokes_with((1, 9)) == "3/2 3/2 3/2"
}

test "every fit counts as work, even one that changes nothing" {
  var fitter = Fitter(hub(), routes_through(hub(), rim))
  _ = fitter.spokes_with((1, 9))
  before = fitter.work()
  _ = fitter.spokes_with((1, 9))
  expect fitter.work() > before > 0
}

test "a fit with rounded leads pushes back a rival that the true lead would let be" {
  var edges = wide_bypass()
  edges[2].cost = 15
  (lead, cost) = each((5, 15), (6, 20), (10, 20))
  routes = routes_through(edges, ["A B"], lead)
  var fitter = Fitter(edges, routes)
  _ = fitter.propose()
  fitter.round_leads(5)
  expect fitter.propose() is :fitted(fit) and fit.costs.to_ints() == [20, 10, cost]
}

test "a lead is rounded once a stray has to stay or to move, and no longer when it may do either" {
  var edges = wide_bypass()
  edges[1] = Edge { ..edges[1], cost: 7, allowed: :between(1, 7) }
  routes = routes_through(edges, ["A B"], 1)
  var fitter = Fitter(edges, routes), narrowed = copy edges
  fitter.round_leads(5)
  for (lowest, highest, cost) in [(1, 7, 14), (7, 7, 15), (1, 5, 20), (1, 7, 14)] {
    narrowed[1] = Edge { ..edges[1], cost: highest, allowed: :between(lowest, highest) }
    fitter.constraints.confine(narrowed)
    expect fitter.propose() is :fitted(fit) and fit.costs.to_ints() == [20, highest, cost]
  }
}

test "a detour that several routes share is forbidden once, with the largest of their leads" {
  edges = wide_bypass() + ["S", "T", "U"].map(start => road(start, "A", 1))
  routes = [("S A B", 1), ("T A B", 7), ("U A B", 2)].flat_map(
    ((text, lead)) => routes_through(edges, [text], lead)
  )
  var fitter = Fitter(edges, routes)
  _ = fitter.propose()
  expect fitter.constraints.forbidden.map((_, rival) => rival.route) == [1]
}

fn work_on(problem: Problem) -> Int {
  var fitter = Fitter(problem.edges, problem.routes)
  _ = fitter.propose()
  fitter.work()
}

test "routes that ask for nothing more than others do take no work" {
  seed = each(0..500)
  problem = with_leads(two_way(sample(seed, 7, 14, 30)), seed, 5)
  expect work_on(with_parts(problem, seed, 0)) == work_on(problem)
}
