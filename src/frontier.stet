// Keeps the books of the search for costs in steps: the regions in which they could still lie, and
// the least change in each. This is proved, and trusts neither the solver nor the search. Whatever
// the search does, it can't lose any such costs that favor the routes, or overstate their change.

import big { Integer }
import ./check_reasons { are_sound, lower_bound }
import ./costs { Costs }
import ./cuts { Cut, is_inside, keeps_to, lies_beyond, narrow, with_cut }
import ./fraction { Fraction, Positive, round_up }
import ./network { Edge, Path }
import ./reasons { Reason }
import ./rounding { grain, total_extra_lead }
import ./rungs { Step }
import ./rules {
  favors, holds_off, is_allowed, is_floor, is_in_steps, is_whole, movement, permits, price,
  total_change,
}

// The allowed costs that keep to the cuts, the latest of which is last. None that are in steps and
// favor the routes are a smaller change than the floor. The bound is the floor before it's rounded
// up, and only guides the search. Only a Frontier makes regions, so that no floor goes unproved.
pub type Region {
  pub readonly cuts: List<Cut>,
  pub readonly floor: Integer,
  pub readonly bound: Fraction,
}

// The search works on the current region.
pub type Frontier {
  pub readonly edges: List<Edge>,
  pub readonly routes: List<Path>,
  pub readonly step: Step,
  pub readonly current: Region?,
  waiting: Heap<Region>,
}
  claim every costs: Costs {
    if is_in_steps(costs, @edges, @step) and favors(costs, @edges, @routes) {
      (@current is some(region) and holds(region, costs, @edges))
        or any other in @waiting.items() { holds(other, costs, @edges) }
    }
  }

// Starts with all of the allowed costs as the current region.
pub fn Frontier.new(edges: [Edge], routes: [Path], step: Step) -> Frontier {
  claim identical(result.edges[..], edges) and identical(result.routes[..], routes)
  claim result.step == step

  bound = Fraction { numerator: Integer.from_int(0), denominator: Integer.from_int(1) }
  Frontier {
    edges,
    routes,
    step,
    current: Region { cuts: [], floor: Integer.from_int(0), bound },
    waiting: Heap(),
  }
}

// Makes the region with the lowest floor the current one. There's none if all are ruled out.
pub fn Frontier.turn_to_lowest(edit self) {
  if @current.take() is some(region) { @waiting.push(region, is_lower) }
  @current = @waiting.pop(is_lower)
}

fn is_lower(a: Region, b: Region) -> Bool {
  order = a.floor.compare(b.floor)
  order < 0 or (order == 0 and a.bound.minus(b.bound).numerator.negative)
}

// Splits the current region at the cut. The side that keeps to it stays current, and the other
// waits. No rung lies between them.
pub fn Frontier.split(edit self, cut: Cut) {
  region = @current.take() else panic("there's a current region")
  other_side = region.with_cut(cut.opposite(@edges[cut.edge], @step))
  @current = region.with_cut(cut)
  prove every costs: Costs {
    if is_in_steps(costs, @edges, @step) and holds(region, costs, @edges) {
      (@current is some(side) and holds(side, costs, @edges)) or holds(other_side, costs, @edges)
    }
  }

  @waiting.push(other_side, is_lower)
}

// A part of a region keeps its floor.
fn Region.with_cut(self, cut: Cut) -> Region {
  claim identical(result.floor, @floor)
  claim every costs: Costs {
    if keeps_to(costs, @cuts) and is_inside(costs, cut) { keeps_to(costs, result.cuts) }
  }

  Region { ..self, cuts: with_cut(@cuts, cut) }
}

// Gives the current region the floor that the reasons show, when each counts for weight / scale.
// A later fit may miss a rounded lead that an earlier one met, so a floor is never lowered.
pub fn Frontier.bound_by(edit self, reasons: [Reason], scale: Positive) {
  region = @current.take() else panic("there's a current region")
  narrowed = narrow(@edges, region.cuts, @step)
  moved = Costs.current(narrowed)
  forced = moved.scaled_change(@edges)
  further = scaled_bound(narrowed, reasons, scale, @edges, @routes, @step)

  // Beyond what the cuts force, the change is a multiple of the grain.
  unit = grain(narrowed, @step)
  units = round_up(Fraction { numerator: further, denominator: scale.mul_int(unit) })
  floor = forced.add(units.mul_int(unit))
  prove every costs: Costs {
    if is_in_steps(costs, @edges, @step)
        and favors(costs, @edges, @routes)
        and keeps_to(costs, region.cuts) {
      floor.value() <= total_change(costs, @edges)
    }
  } by {
    changes_add_up(costs, moved, narrowed, @edges, @edges.size)
    rounding_up_is_safe(units.value(), unit, scale.value(), total_change(costs, narrowed))
  }

  bound = Fraction { numerator: further.add(forced.mul(scale)), denominator: scale }
  bounded = Region { ..region, floor, bound }
  @current = if is_lower(bounded, region) { region } else { bounded }
}

// Drops the current region. The reasons have to show that no costs in it favor the routes.
pub fn Frontier.rule_out(edit self, reasons: [Reason]) {
  region = @current.take() else panic("there's a current region")
  narrowed = narrow(@edges, region.cuts, @step)
  if scaled_bound(narrowed, reasons, Integer.from_int(0), @edges, @routes, @step).sign() <= 0 {
    panic("the solver's conflict is real")
  }
}

// Returns the least total change that costs in steps could have, or none if there are no such
// costs.
pub fn Frontier.floor(self) -> Integer? {
  claim if result is some(floor) { is_floor(floor.value(), @edges, @routes, @step) }
  claim if result is none {
    every costs: Costs {
      not (is_in_steps(costs, @edges, @step) and favors(costs, @edges, @routes))
    }
  }

  var lowest = @current.map(region => copy region.floor)
  for at, region in @waiting.unordered() {
    invariant every costs: Costs {
      if (@current is some(first) and holds(first, costs, @edges))
          or (any other in @waiting.items()[..at] { holds(other, costs, @edges) }) {
        lowest is some(least) and least.value() <= total_change(costs, @edges)
      }
    }

    if lowest is some(known) and known.compare(region.floor) <= 0 { continue }
    lowest = region.floor
  }

  lowest
}

// Returns a number that scale × the change from the narrowed edges' costs can't be less than.
fn scaled_bound(
  narrowed: [Edge],
  reasons: [Reason],
  scale: Integer,
  edges: [Edge],
  routes: [Path],
  step: Step,
) -> Integer {
  claim every costs: Costs {
    if is_in_steps(costs, narrowed, step)
        and is_allowed(costs, narrowed)
        and favors(costs, edges, routes) {
      result.value() <= scale.value() * total_change(costs, narrowed)
    }
  }

  if not are_sound(reasons, edges, routes) { panic("the solver's rivals are real") }
  lower_bound(reasons, scale, narrowed, routes)
    .add(total_extra_lead(reasons, narrowed, routes, step))
}

spec fn holds(region: Region, costs: Costs, edges: [Edge]) -> Bool {
  keeps_to(costs, region.cuts) and region.floor.value() <= total_change(costs, edges)
}

proof fn changes_add_up(costs: Costs, moved: Costs, narrowed: [Edge], edges: [Edge], count: Int) {
  require is_whole(costs),
    is_whole(moved),
    lies_beyond(costs, narrowed, edges),
    0 <= count <= edges.size
  require every index, edge in narrowed { price(moved, index) == edge.cost }
  claim range_list(0, count).sum(at => movement(costs, edges, at))
    == range_list(0, count).sum(at => movement(costs, narrowed, at))
      + range_list(0, count).sum(at => movement(moved, edges, at))
  decreases count

  if count > 0 { changes_add_up(costs, moved, narrowed, edges, count - 1) }
}

proof fn rounding_up_is_safe(units: Int, unit: Int, scale: Int, total: Int) {
  require unit > 0, scale > 0, total % unit == 0, (units - 1) * (scale * unit) < scale * total
  claim units * unit <= total
}
