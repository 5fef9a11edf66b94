// Fits costs to the routes: finds the rivals that win under the costs so far, forbids each to win,
// and solves again. That ends, since there are only so many rivals, and the solver only forgets one
// after it has moved on to a new optimum, which it never goes back from.
//
// Here and in the checks, a rival wins if it breaks its route's lead.

import big { Integer }
import ./costs { Costs }
import ./frontier { Region }
import ./network { Edge, Path }
import ./reasons { Reason }
import ./rivals { Imbalance, Rival }
import ./rounding { Rounder, is_stray }
import ./rungs { Step }
import ./row { Term }
import ./scouting { Scout }
import ./simplex { Multiplier, Optimum, Solver }
import ./trend { Trend }

// Fitted costs come with reasons that show, when each counts for weight / scale, that no smaller
// change would do.
pub data Fit { costs: Costs, reasons: List<Reason>, scale: Integer }

pub type Proposal = fitted(Fit) | impossible(List<Reason>)

// What's been learned so far, so that one fit can carry on from the last.
pub type Fitter {
  pub readonly edges: [Edge],
  pub readonly routes: [Path],
  scout: Scout,
  solver: Solver,
  known: List<Rival> = [],
  trend: Trend,
  pub readonly rounder: Rounder,
}

// Most fits within a region end in a round or two, and the trend would double their searches.
const rounds_without_trend = 3

// The input has to be valid.
pub fn Fitter.new(edges: [Edge], routes: [Path]) -> Fitter {
  solver = Solver(edges.flat_map(edge => [edge.highest() - edge.cost, edge.cost - edge.lowest()]))
  Fitter {
    edges,
    routes,
    scout: Scout(edges, routes),
    solver,
    trend: Trend(edges),
    rounder: Rounder(edges, routes),
  }
}

// Has later fits give each route the extra lead that costs in these steps would need.
pub fn Fitter.round_leads(edit self, step: Step) {
  @rounder.step = step
  for constraint in @solver.margins.keys() { @round_lead(constraint) }
}

fn Fitter.round_lead(edit self, constraint: Size) {
  @solver.set_margin(constraint, @rounder.extra_lead_over(@known[constraint]))
}

// Keeps each cost in later fits to the range that it has in `narrowed`. Where that settles whether
// a stray stays as it is, the leads that it's part of are rounded again.
fn Fitter.confine(edit self, take narrowed: List<Edge>) {
  for index, edge in @edges {
    (lowest, highest) =
      (narrowed[index].lowest() - edge.cost, narrowed[index].highest() - edge.cost)
    @solver.confine(rise(index), max(lowest, 0), max(highest, 0))
    @solver.confine(fall(index), max(-highest, 0), max(-lowest, 0))
  }

  altered = @rounder.confine(narrowed)
  if altered.is_empty() { return }
  for constraint in @solver.margins.keys() {
    rival = @known[constraint]
    if rival.path.edges.any(edge => altered.has(edge))
        or @routes[rival.route].edges.any(edge => altered.has(edge)) {
      @round_lead(constraint)
    }
  }
}

// Makes the first fit, which has every rival still to find, and so follows the trend throughout.
pub fn Fitter.propose(edit self) -> Proposal { @fit(plain_rounds: 0) }

pub fn Fitter.propose_within(edit self, region: Region) -> Proposal {
  @confine(region.narrow(@edges, @rounder.step))
  @fit(plain_rounds: rounds_without_trend)
}

// It consults the trend after the plain rounds.
fn Fitter.fit(edit self, plain_rounds: Int) -> Proposal {
  var rounds = 0
  loop {
    optimum = match @solver.solve() {
      :optimal(found) => found
      :infeasible(multipliers) => return :impossible(reasons_for(multipliers, @known))
    }

    costs = costs_at(optimum, @edges)
    @trend.follow(costs)
    var winners = @rounded_winners(costs, costs)
    if winners.is_empty() {
      reasons = reasons_for(optimum.multipliers, @known)
      return :fitted(Fit { costs, reasons, scale: optimum.scale })
    }

    rounds += 1
    if rounds > plain_rounds { winners = @steadied(winners, costs) }
    @solver.forget_loose_constraints()
    for rival in distinct(winners, @routes) {
      forbid(edit @solver, rival, @edges, @routes)
      @known.push(rival)
      @round_lead(@known.size - 1)
    }
  }
}

// Returns rivals that win under these costs, at least one unless every lead is met.
pub fn Fitter.winners(edit self, costs: Costs) -> List<Rival> { @scout.rivals(costs) }

// Returns a stray that's compared with one of these edges, by a known rival that's within a step of
// winning.
pub fn Fitter.stray_beside(self, edges: Set<Size>, costs: Costs) -> Size? {
  for constraint, _ in @solver.margins {
    rival = @known[constraint]
    if rival.shortfall(@routes, costs).add(costs.denominator.mul_int(@rounder.step)).sign() <= 0 {
      continue
    }

    compared = rival.imbalances(@routes).map(imbalance => imbalance.edge)
    if compared.any(edge => edges.has(edge))
        and compared.first_where(edge => is_stray(@rounder.narrowed[edge], @rounder.step))
          is some(stray) {
      return stray
    }
  }

  none
}

// The work so far, in units that each take about as long whatever the problem is.
pub fn Fitter.work(self) -> Int { @solver.work + @scout.work }

// Where it can, it replaces a route's winners with those that are also the cheapest under the
// trend, since far fewer rounds are then needed.
fn Fitter.steadied(edit self, winners: [Rival], costs: Costs) -> List<Rival> {
  steady = @rounded_winners(@trend.costs, costs)
  served = Set.of(steady.map(rival => rival.route))
  steady + winners.filter(rival => not served.has(rival.route))
}

// Returns rivals that come close under the guide's costs, and break a rounded lead under these.
fn Fitter.rounded_winners(edit self, guide: Costs, costs: Costs) -> List<Rival> {
  var found = @scout.rivals(guide, @rounder.step)
  found.retain(rival => @rounder.lets_win(rival, costs))
  found
}

// Routes that overlap often have rivals that take the same detour. Returns one for each detour,
// whose route has the largest lead.
fn distinct(take rivals: List<Rival>, routes: [Path]) -> List<Rival> {
  var by_detour = Map<List<Imbalance>, Rival>()
  for rival in take rivals {
    detour = rival.imbalances(routes).sorted_by(imbalance => imbalance.edge)
    if by_detour.get(detour) is some(kept) and routes[kept.route].lead >= routes[rival.route].lead {
      continue
    }

    by_detour[detour] = rival
  }

  by_detour.values()
}

// The solver has two variables for each edge, which say how far its cost rises and falls.
fn rise(edge: Size) -> Size { 2 * edge }

fn fall(edge: Size) -> Size { 2 * edge + 1 }

// Adds the constraint that the rival costs at least as much as its route and its lead together.
fn forbid(edit solver: Solver, rival: Rival, edges: [Edge], routes: [Path]) {
  var terms = List<Term>(), room = Integer.from_int(-routes[rival.route].lead)
  for imbalance in rival.imbalances(routes) {
    (index, excess) = (imbalance.edge, Integer.from_int(imbalance.excess))
    edge = edges[index]
    room = room.sub(excess.mul_int(edge.cost))
    if edge.cost < edge.highest() {
      terms.push(Term { variable: rise(index), coefficient: excess })
    }

    if edge.cost > edge.lowest() {
      terms.push(Term { variable: fall(index), coefficient: excess.neg() })
    }
  }

  solver.constrain(terms, room)
}

fn costs_at(optimum: Optimum, edges: [Edge]) -> Costs {
  numerators = List.filled_by(edges.size, index => {
    change = optimum.numerators[rise(index)].sub(optimum.numerators[fall(index)])
    optimum.denominator.mul_int(edges[index].cost).add(change)
  })

  Costs { numerators, denominator: optimum.denominator }
}

// Each known rival made one constraint, in order.
fn reasons_for(multipliers: [Multiplier], known: [Rival]) -> List<Reason> {
  multipliers.map(multiplier => Reason {
    rival: known[multiplier.constraint],
    weight: multiplier.weight,
  })
}
