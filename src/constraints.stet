// Puts the problem in the solver's terms, and reads its answers back. Each edge has two variables,
// and each rival that's forbidden to win has a constraint, whose margin is the extra lead that
// rounding asks for.

import big { Integer }
import ./costs { Costs }
import ./network { Edge, Path }
import ./reasons { Reason }
import ./rivals { Rival }
import ./rounding { Rounder }
import ./row { Term }
import ./rungs { Step }
import ./simplex { Multiplier, Optimum, Solver, Verdict }

pub type Constraints {
  edges: [Edge],
  routes: [Path],
  solver: Solver,
  pub readonly rounder: Rounder,

  // The rivals that are forbidden now, by the numbers of their constraints.
  pub readonly forbidden: Map<Size, Rival> = Map(),
}

pub fn Constraints.new(edges: [Edge], routes: [Path]) -> Constraints {
  solver = Solver(edges.flat_map(edge => [edge.highest() - edge.cost, edge.cost - edge.lowest()]))
  Constraints { edges, routes, solver, rounder: Rounder(edges, routes) }
}

// An edge's two variables say how far its cost goes up, and how far down.
fn up_variable(edge: Size) -> Size { 2 * edge }

fn down_variable(edge: Size) -> Size { 2 * edge + 1 }

// The rival has to cost at least as much as its route and its rounded lead together.
pub fn Constraints.forbid(edit self, take rival: Rival) {
  var terms = List<Term>(), room = Integer.from_int(-@routes[rival.route].lead)
  for imbalance in rival.imbalances(@routes) {
    (index, excess) = (imbalance.edge, Integer.from_int(imbalance.excess))
    edge = @edges[index]
    room = room.sub(excess.mul_int(edge.cost))
    if edge.cost < edge.highest() {
      terms.push(Term { variable: up_variable(index), coefficient: excess })
    }

    if edge.cost > edge.lowest() {
      terms.push(Term { variable: down_variable(index), coefficient: excess.neg() })
    }
  }

  constraint = @solver.constrain(terms, room)
  @solver.set_margin(constraint, @rounder.extra_lead_over(rival))
  @forbidden[constraint] = rival
}

// Lets go of the rivals that the last costs held off with room to spare, if the solver allows it.
pub fn Constraints.forget_loose(edit self) {
  for constraint in @solver.forget_loose_constraints() { _ = @forbidden.swap_remove(constraint) }
}

// Gives each route the extra lead that costs in these steps would need, from now on.
pub fn Constraints.round_leads(edit self, step: Step) {
  @rounder.step = step
  for constraint, rival in @forbidden {
    @solver.set_margin(constraint, @rounder.extra_lead_over(rival))
  }
}

// Keeps each cost to the range that it has in `narrowed`. Where that settles whether a stray stays
// as it is, the leads that it's part of are rounded again.
pub fn Constraints.confine(edit self, take narrowed: List<Edge>) {
  for index, edge in @edges {
    (lowest, highest) =
      (narrowed[index].lowest() - edge.cost, narrowed[index].highest() - edge.cost)
    @solver.confine(up_variable(index), max(lowest, 0), max(highest, 0))
    @solver.confine(down_variable(index), max(-highest, 0), max(-lowest, 0))
  }

  altered = @rounder.confine(narrowed)
  if altered.is_empty() { return }
  for constraint, rival in @forbidden {
    if rival.path.edges.any(edge => altered.has(edge))
        or @routes[rival.route].edges.any(edge => altered.has(edge)) {
      @solver.set_margin(constraint, @rounder.extra_lead_over(rival))
    }
  }
}

pub fn Constraints.solve(edit self) -> Verdict { @solver.solve() }

pub fn Constraints.work(self) -> Int { @solver.work }

pub fn Constraints.costs_at(self, optimum: Optimum) -> Costs {
  numerators = List.filled_by(@edges.size, index => {
    change = optimum.numerators[up_variable(index)].sub(optimum.numerators[down_variable(index)])
    optimum.denominator.mul_int(@edges[index].cost).add(change)
  })

  Costs { numerators, denominator: optimum.denominator }
}

pub fn Constraints.reasons_for(self, multipliers: [Multiplier]) -> List<Reason> {
  multipliers.map(multiplier => Reason {
    rival: @forbidden.get(multiplier.constraint) else panic("a forgotten constraint doesn't count"),
    weight: multiplier.weight,
  })
}
