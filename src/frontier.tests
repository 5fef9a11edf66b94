import sim
import tasks
import ./network { Allowed }
import ./rivals { Rival }
import ./samples { bypass, road, routes_through, wide_bypass }

// X to B has to rise from 2 to 5.
fn started(step: Step = 1) -> Frontier {
  Frontier(bypass(), routes_through(bypass(), ["A B"], 3), step)
}

fn by_x(weight: Int) -> List<Reason> {
  rival = Rival { route: 0, path: routes_through(bypass(), ["A X B"])[0] }
  [Reason { rival, weight: Integer.from_int(weight) }]
}

fn Frontier.floor_is(self, floor: Int) -> Bool { @floor() == Integer.from_int(floor) }

test "the floor is the bound that the reasons show, rounded up" {
  var frontier = started()
  expect frontier.floor_is(0)
  (weight, scale, floor) = each((1, 1, 3), (1, 2, 2), (1, 3, 1))
  frontier.bound_by(by_x(weight), Integer.from_int(scale))
  expect frontier.floor_is(floor)
}

test "the floor counts the lead that the steps round up to" {
  var frontier = Frontier(wide_bypass(), routes_through(wide_bypass(), ["A B"], 6), 5)
  frontier.bound_by(by_x(1), Integer.from_int(1))
  expect frontier.floor_is(10)
}

test "the floor is a multiple of the step, unless a cost that misses it may move" {
  var edges = wide_bypass()
  (allowed, floor) =
    each((Allowed.locked, 5), (Allowed.between(7, 9), 5), (Allowed.between(7, 10), 2))
  edges.push(road("B", "C", 7, allowed))
  var frontier = Frontier(edges, routes_through(edges, ["A B"], 5), 5)
  frontier.bound_by(by_x(1), Integer.from_int(3))
  expect frontier.floor_is(floor)
}

test "beyond what its cuts force, a region with no stray left has a floor in whole steps" {
  edges = wide_bypass() + [road("B", "C", 7)]
  var frontier = Frontier(edges, routes_through(edges, ["A B"], 5), 5)
  frontier.split(Cut { edge: 3, is_at_least: true, value: 10 })
  frontier.bound_by(by_x(1), Integer.from_int(3))
  expect frontier.current?.floor == Integer.from_int(3 + 5)
}

test "weaker reasons don't lower the floor" {
  var frontier = started()
  frontier.bound_by(by_x(1), Integer.from_int(1))
  frontier.bound_by([], Integer.from_int(1))
  expect frontier.floor_is(3)
}

test "no weights raise the floor past the truth" {
  var frontier = started()
  frontier.bound_by(by_x(each(1..6)), Integer.from_int(each(1..6)))
  expect frontier.floor() is some(floor) and floor.sub_int(3).sign() <= 0
}

test "a side that waits holds the floor down until it's ruled out" {
  var frontier = started()
  frontier.split(Cut { edge: 2, is_at_least: true, value: 5 })
  frontier.bound_by([], Integer.from_int(1))  // The cut alone forces a change of 3.
  expect frontier.floor_is(0)
  frontier.turn_to_lowest()
  expect frontier.current?.cuts == [Cut { edge: 2, is_at_least: false, value: 4 }]
  frontier.rule_out(by_x(1))
  expect frontier.floor_is(3)
}

test "the side that waits starts at the next rung, which may be the current cost" {
  var frontier = started(step: 4)
  (is_at_least, value, next) = each((true, 8, 4), (true, 4, 2), (false, 0, 2), (false, 2, 4))
  frontier.split(Cut { edge: 2, is_at_least, value })
  expect frontier.waiting.peek()?.cuts
    == [Cut { edge: 2, is_at_least: not is_at_least, value: next }]
}

test "a region that holds an answer can't be ruled out" {
  var frontier = started()
  frontier.split(Cut { edge: 2, is_at_least: false, value: 5 })
  sim.allow_panics(1)
  expect tasks.isolated(() => {
    var tried = copy frontier
    tried.rule_out(by_x(1))
  }) fails tasks.StopReport(_)
}

test "there's no floor once every region is ruled out" {
  var frontier = Frontier(bypass(), routes_through(bypass(), ["A B"], 8), 1)
  frontier.rule_out(by_x(1))
  frontier.turn_to_lowest()
  expect frontier.current is none and frontier.floor() is none
}
