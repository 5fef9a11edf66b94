// Fits costs to the routes: finds the rivals that win under the costs so far, forbids each to win,
// and solves again. That ends, since there are only so many rivals, and the solver only forgets one
// after it has moved on to a new optimum, which it never goes back from.
//
// Here and in the checks, a rival wins if it breaks its route's lead.

import big { Integer }
import ./constraints { Constraints }
import ./costs { Costs }
import ./cuts { Cut, narrow }
import ./network { Edge, Path }
import ./reasons { Reason }
import ./rivals { Imbalance, Rival }
import ./rungs { Step }
import ./scouting { Scout }
import ./trend { Trend }

// Fitted costs come with reasons that show, when each counts for weight / scale, that no smaller
// change would do.
pub data Fit { costs: Costs, reasons: List<Reason>, scale: Integer }

pub type Proposal = fitted(Fit) | impossible(List<Reason>)

// What's been learned so far, so that one fit can carry on from the last.
pub type Fitter {
  pub readonly edges: [Edge],
  pub readonly routes: [Path],
  pub readonly constraints: Constraints,
  scout: Scout,
  trend: Trend,
}

// Most fits within cuts end in a round or two, and the trend would double their searches.
const rounds_without_trend = 3

// The input has to be valid.
pub fn Fitter.new(edges: [Edge], routes: [Path]) -> Fitter {
  Fitter {
    edges,
    routes,
    constraints: Constraints(edges, routes),
    scout: Scout(edges, routes),
    trend: Trend(edges),
  }
}

// Has later fits give each route the extra lead that costs in these steps would need.
pub fn Fitter.round_leads(edit self, step: Step) { @constraints.round_leads(step) }

// Makes the first fit, which has every rival still to find, and so follows the trend throughout.
pub fn Fitter.propose(edit self) -> Proposal { @fit(plain_rounds: 0) }

pub fn Fitter.propose_within(edit self, cuts: [Cut]) -> Proposal {
  @constraints.confine(narrow(@edges, cuts, @constraints.rounder.step))
  @fit(plain_rounds: rounds_without_trend)
}

// It consults the trend after the plain rounds.
fn Fitter.fit(edit self, plain_rounds: Int) -> Proposal {
  var rounds = 0
  loop {
    optimum = match @constraints.solve() {
      :optimal(found) => found
      :infeasible(multipliers) => return :impossible(@constraints.reasons_for(multipliers))
    }

    costs = @constraints.costs_at(optimum)
    @trend.follow(costs)
    var winners = @rounded_winners(costs, costs)
    if winners.is_empty() {
      reasons = @constraints.reasons_for(optimum.multipliers)
      return :fitted(Fit { costs, reasons, scale: optimum.scale })
    }

    rounds += 1
    if rounds > plain_rounds { winners = @steadied(winners, costs) }
    @constraints.forget_loose()
    for rival in distinct(winners, @routes) { @constraints.forbid(rival) }
  }
}

// Returns rivals that win under these costs, at least one unless every lead is met.
pub fn Fitter.winners(edit self, costs: Costs) -> List<Rival> { @scout.rivals(costs) }

// The work so far, in units that each take about as long whatever the problem is.
pub fn Fitter.work(self) -> Int { @constraints.work() + @scout.work }

// Where it can, it replaces a route's winners with those that are also the cheapest under the
// trend, since far fewer rounds are then needed.
fn Fitter.steadied(edit self, winners: [Rival], costs: Costs) -> List<Rival> {
  steady = @rounded_winners(@trend.costs, costs)
  served = Set.of(steady.map(rival => rival.route))
  steady + winners.filter(rival => not served.has(rival.route))
}

// Returns rivals that come close under the guide's costs, and break a rounded lead under these.
fn Fitter.rounded_winners(edit self, guide: Costs, costs: Costs) -> List<Rival> {
  var found = @scout.rivals(guide, @constraints.rounder.step)
  found.retain(rival => @constraints.rounder.lets_win(rival, costs))
  found
}

// Routes that overlap often have rivals that take the same detour. Returns one for each detour,
// whose route has the largest lead.
fn distinct(take rivals: List<Rival>, routes: [Path]) -> List<Rival> {
  var by_detour = Map<List<Imbalance>, Rival>()
  for rival in take rivals {
    detour = rival.imbalances(routes).sorted_by(imbalance => imbalance.edge)
    if by_detour.get(detour) is some(kept) and routes[kept.route].lead >= routes[rival.route].lead {
      continue
    }

    by_detour[detour] = rival
  }

  by_detour.values()
}
