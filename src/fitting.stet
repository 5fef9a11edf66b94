// Fits costs to the routes: finds the rivals that win under the costs so far, forbids each to win,
// and solves again. That ends, since there are only so many rivals, and the solver only forgets one
// after it has moved on to a new optimum, which it never goes back from.
//
// Here and in the checks, a rival wins if it breaks its route's lead.

import big { Integer }
import ./costs { Costs }
import ./network { Edge, Path }
import ./reasons { Reason }
import ./rivals { Rival, find_rivals }
import ./row { Term }
import ./search { Atlas }
import ./simplex { Multiplier, Optimum, Solver }
import ./trend { Trend }

// Fitted costs come with reasons that show, when each counts for weight / scale, that no smaller
// change would do.
pub data Fit { costs: Costs, reasons: List<Reason>, scale: Integer }

pub type Proposal = fitted(Fit) | impossible(List<Reason>)

// The input has to be valid.
pub fn propose(edges: [Edge], routes: [Path]) -> Proposal {
  atlas = Atlas(edges)
  var solver =
    Solver(edges.flat_map(edge => [edge.highest() - edge.cost, edge.cost - edge.lowest()]))
  var known = List<Rival>(), trend = Trend(edges)
  loop {
    optimum = match solver.solve() {
      :optimal(found) => found
      :infeasible(multipliers) => return :impossible(reasons_for(multipliers, known))
    }

    costs = costs_at(optimum, edges)
    trend.follow(costs)
    winners = find_winners(atlas, costs, trend, routes)
    if winners.is_empty() {
      reasons = reasons_for(optimum.multipliers, known)
      return :fitted(Fit { costs, reasons, scale: optimum.scale })
    }

    solver.forget_loose_constraints()
    for rival in winners { forbid(edit solver, rival, edges, routes) }
    known.append(winners)
  }
}

// Returns rivals that win under these costs, at least one for each route that's beaten. Where it
// can, it takes those that are also the cheapest under the trend, since far fewer rounds are then
// needed.
fn find_winners(atlas: Atlas, costs: Costs, trend: Trend, routes: [Path]) -> List<Rival> {
  winners = find_rivals(atlas, costs, routes)
  if winners.is_empty() { return winners }
  var steady = find_rivals(atlas, trend.costs, routes)
  steady.retain(rival => rival.shortfall(routes, costs).sign() > 0)
  served = Set.of(steady.map(rival => rival.route))
  steady + winners.filter(rival => not served.has(rival.route))
}

// The solver has two variables for each edge, which say how far its cost rises and falls.
fn rise(edge: Size) -> Size { 2 * edge }

fn fall(edge: Size) -> Size { 2 * edge + 1 }

// Adds the constraint that the rival costs at least as much as its route and its lead together.
fn forbid(edit solver: Solver, rival: Rival, edges: [Edge], routes: [Path]) {
  var terms = List<Term>(), room = Integer.from_int(-routes[rival.route].lead)
  for imbalance in rival.imbalances(routes) {
    (index, excess) = (imbalance.edge, Integer.from_int(imbalance.excess))
    edge = edges[index]
    room = room.sub(excess.mul_int(edge.cost))
    if edge.cost < edge.highest() {
      terms.push(Term { variable: rise(index), coefficient: excess })
    }

    if edge.cost > edge.lowest() {
      terms.push(Term { variable: fall(index), coefficient: excess.neg() })
    }
  }

  solver.constrain(terms, room)
}

fn costs_at(optimum: Optimum, edges: [Edge]) -> Costs {
  numerators = List.filled_by(edges.size, index => {
    change = optimum.numerators[rise(index)].sub(optimum.numerators[fall(index)])
    optimum.denominator.mul_int(edges[index].cost).add(change)
  })

  Costs { numerators, denominator: optimum.denominator }
}

// Each known rival made one constraint, in order.
fn reasons_for(multipliers: [Multiplier], known: [Rival]) -> List<Reason> {
  multipliers.map(multiplier => Reason {
    rival: known[multiplier.constraint],
    weight: multiplier.weight,
  })
}
