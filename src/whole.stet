// Searches for costs in steps by branch and bound. It fits costs within a region, splits that
// region at one that's between rungs, and goes down one side. When a descent can't better the best
// costs so far, the next starts from the region with the lowest floor, which raises the floor of
// all. While the best costs are far from that floor, a Diver takes turns with it to find better
// ones.
//
// The effort only decides when to stop, and never what to try next. That's why more of it can't
// give a worse answer.

import big { Integer }
import ./branching { History }
import ./costs { Costs }
import ./diving { Diver }
import ./fitting { Fit, Fitter }
import ./fraction { rough }
import ./frontier { Frontier, Region }
import ./outcome { Adjustment, Asked }
import ./rules { favors, is_consistent, is_floor, is_in_steps }
import ./rungs { Step }
import ./trimming { trim }

// The best costs in steps that were found, and the least change that any could have. There's no
// floor if all are ruled out.
pub data Findings { best: Adjustment?, floor: Integer? }

type Explorer {
  frontier: Frontier,
  fitter: Fitter,
  history: History,
  diver: Diver,
  work_limit: Int,
  best: Adjustment? = none,
}
  claim identical(@frontier.edges[..], @fitter.edges)
  claim if @best is some(adjustment) {
    is_consistent(adjustment, @frontier.edges)
      and identical(adjustment.asked, Asked(@frontier.step))
  }
  claim every method {
    identical(@frontier.edges, old @frontier.edges)
      and identical(@frontier.routes, old @frontier.routes)
      and @frontier.step == old @frontier.step
  }

// A region that's been split, as it was before its fit raised the floor, and that fit.
data Fork { region: Region, fit: Fit }

// Carries on from the fitter's fit with fractions. A fit that's been begun is always finished.
pub fn branch_and_bound(take fitter: Fitter, step: Step, effort: Int) -> Findings {
  spec edges = old fitter.edges
  spec routes = old fitter.routes
  claim if result.best is some(adjustment) {
    is_consistent(adjustment, edges) and identical(adjustment.asked, Asked(step))
  }

  claim if result.floor is some(floor) { is_floor(floor.value(), edges, routes, step) }
  claim if result.floor is none {
    every costs: Costs {
      not (is_in_steps(costs, edges, step) and favors(costs, edges, routes))
    }
  }

  fitter.round_leads(step)
  var explorer = Explorer {
    frontier: Frontier(fitter.edges, fitter.routes, step),
    history: History(fitter.edges, fitter.routes, step),
    diver: Diver(fitter.edges, step),
    work_limit: fitter.work().saturating_add(effort),
    fitter,
  }

  explorer.explore()
  Findings { floor: explorer.frontier.floor(), best: take explorer.best }
}

fn Explorer.explore(edit self) {
  while @can_go_on() {
    if @split_current() is some(top) {
      @offer_dive(top)
      @descend()
    }

    @frontier.turn_to_lowest()
  }
}

// Splits one region after another, at most once for each edge. It could otherwise go on shifting
// one half from edge to edge, across their whole ranges.
fn Explorer.descend(edit self) {
  for _ in 0..@fitter.edges.size {
    if not @can_go_on() or @split_current() is none { return }
  }
}

fn Explorer.offer_dive(edit self, top: Fork) {
  to_beat = @best.map(found => rough(found.total_change)) else F64.infinity()
  found = @diver.take_turn(edit @fitter, top.region, top.fit, to_beat, @work_limit) else return
  @keep(found)
}

// Fits costs within the current region, and splits it at one that's between rungs. Returns none if
// the fit settles the region instead: it has no costs, or none that would better the best, or the
// fit is in steps, and so is the best that it has.
fn Explorer.split_current(edit self) -> Fork? {
  region = copy @frontier.current else panic("a region that's promising exists")
  fit = try @bound(region)
  if not @is_promising() { return none }
  cut = @history.choose_cut(fit.costs, region.cuts, @fitter.constraints) else {
    @keep(fit)
    return none
  }

  @frontier.split(cut)
  Fork { region, fit }
}

// Fits costs within the current region, which is given, and raises its floor or else rules it out.
// The history learns what its last cut was worth.
fn Explorer.bound(edit self, region: Region) -> Fit? {
  match take @fitter.propose_within(region.cuts) {
    :fitted(fit) => {
      @frontier.bound_by(fit.reasons, fit.scale)
      bounded = @frontier.current else panic("a region that's bounded stays current")
      @history.record(region.cuts, bounded.bound.minus(region.bound))
      fit
    }
    :impossible(reasons) => {
      @frontier.rule_out(reasons)

      // A dead end is worth as much as a cut that doubles the bound.
      @history.record(region.cuts, region.bound)
      none
    }
  }
}

// The fit is in steps, and betters the best. It's lost if the effort runs out while it's trimmed.
fn Explorer.keep(edit self, take fit: Fit) {
  @best = trim(edit @fitter, fit, @frontier.step, @work_limit) else return
}

fn Explorer.can_go_on(self) -> Bool { @fitter.work() < @work_limit and @is_promising() }

// Whether the current region might hold costs in steps that are a smaller change than the best.
fn Explorer.is_promising(self) -> Bool {
  region = @frontier.current else return false
  found = @best else return true
  region.floor.compare(found.total_change.numerator) < 0
}
