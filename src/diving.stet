// Looks for good costs in steps, by rounding one cost after another. The branch and bound has to
// keep every cut that led to a dead end, and among many routes it seldom gets past them all. A dive
// here rules nothing out, so it's free to take back the cuts that are to blame, and carry on.

import ./branching { gaps }
import ./cuts { Cut, with_cut }
import ./fitting { Fit, Fitter }
import ./fraction { Fraction, rough }
import ./frontier { Region }
import ./network { Edge, Path }
import ./reasons { Reason, loads }
import ./rungs { Step }

// What one dive passes on to the next.
pub type Diver {
  step: Step,

  // How many dead ends each edge has had a part in.
  troubles: List<Int>,

  schedule: Schedule = Schedule {},
}

// How many dives have found nothing, and the fitter's work at which the next is due.
type Schedule { failures: Int = 0, due: Int = 0 }

// The branch and bound does well enough on its own, once the best total is no more than this many
// times its bound.
const close_ratio = 1.03

// There may be nothing to find, so each failure leaves more of the effort to the branch and bound.
// After this many, the wait that follows another is as long as that dive was.
const failures_for_even_shares = 4

fn Schedule.is_due(self, work: Int, to_beat: F64, bound: F64) -> Bool {
  work >= @due and to_beat > close_ratio * bound
}

// A dive has found nothing, between these two readings of the fitter's work.
fn Schedule.put_off(edit self, started: Int, ended: Int) {
  wait = (ended - started).saturating_mul(@failures) / failures_for_even_shares
  @due = ended.saturating_add(wait)
  @failures += 1
}

// Some cuts, the best costs that keep to them, and their total change.
data Stage { cuts: List<Cut>, fit: Fit, total: F64 }

// After this many, it's better to start again with the troublesome edges.
const max_retreats = 2

// An edge that's rounded more often is likely passing a half back and forth, across its whole
// range.
const max_turns = 4

pub fn Diver.new(edges: [Edge], step: Step) -> Diver {
  Diver { step, troubles: List.filled(edges.size, 0) }
}

// Dives from a region and its fit, or returns none at once if no dive is due.
pub fn Diver.take_turn(
  edit self,
  edit fitter: Fitter,
  region: Region,
  fit: Fit,
  to_beat: F64,
  work_limit: Int,
) -> Fit? {
  started = fitter.work()
  if not @schedule.is_due(started, to_beat, rough(region.bound)) { return none }
  found = @dive(edit fitter, region.cuts, fit, to_beat, work_limit)
  if found is none { @schedule.put_off(started, fitter.work()) }
  found
}

// Starts from some cuts and their fit, and returns costs in steps that change less than `to_beat`,
// if it finds some before the fitter's work reaches the limit.
fn Diver.dive(
  edit self,
  edit fitter: Fitter,
  cuts: [Cut],
  fit: Fit,
  to_beat: F64,
  work_limit: Int,
) -> Fit? {
  (edges, routes) = (fitter.edges, fitter.routes)
  var stage = Stage(cuts, fit, edges), turns = List.filled(edges.size, 0), retreats = 0
  while stage.total < to_beat and retreats <= max_retreats and fitter.work() < work_limit {
    cut = @choose_cut(stage.fit, turns, edges, routes) else return take stage.fit

    turns[cut.edge] += 1
    if turns[cut.edge] > max_turns { break }
    stage = match take @round(edit fitter, stage, cut) {
      :reached(next) => next
      :blocked(blamed) => {
        if blamed.is_empty() { break }
        retreats += 1
        for culprit in blamed { @troubles[culprit.edge] += 1 }
        wider = stage.cuts.filter(kept => not blamed.has(kept))
        :fitted(found) = fitter.propose_within(wider) else break
        Stage(wider, found, edges)
      }
    }
  }

  none
}

fn Stage.new(take cuts: List<Cut>, take fit: Fit, edges: [Edge]) -> Stage {
  change = Fraction {
    numerator: fit.costs.scaled_change(edges),
    denominator: fit.costs.denominator,
  }

  Stage { cuts, fit, total: rough(change) }
}

// Returns none if the costs are in steps. Those that many reasons rest on come first, while the
// others can still make up for them, and so do those that are near a rung or have given trouble.
fn Diver.choose_cut(self, fit: Fit, turns: [Int], edges: [Edge], routes: [Path]) -> Cut? {
  var weights = List.filled(edges.size, 0.0)
  for reason in fit.reasons {
    weight = rough(Fraction { numerator: reason.weight, denominator: copy fit.scale })
    for imbalance in reason.rival.imbalances(routes) { weights[imbalance.edge] += weight }
  }

  found = gaps(fit.costs, edges, @step)
  chosen = try found.max_by(gap => {
    distance = 0.1 + min(gap.part, 1.0 - gap.part)
    weights[gap.edge] * F64(1 + @troubles[gap.edge]) / (distance * F64(1 + turns[gap.edge]).powi(2))
  })

  chosen.nearer(edges)
}

// If both sides of a cut are dead ends, the earlier cuts that are to blame.
type Attempt = reached(Stage) | blocked(Set<Cut>)

// Takes the cut if that adds no more than a step to the total, and otherwise the better side of it.
fn Diver.round(edit self, edit fitter: Fitter, stage: Stage, cut: Cut) -> Attempt {
  (edges, routes) = (fitter.edges, fitter.routes)
  var best: Stage? = none, blamed = Set<Cut>()
  for side in [cut, cut.opposite(edges[cut.edge], @step)] {
    narrower = with_cut(stage.cuts, side)
    match fitter.propose_within(narrower) {
      :fitted(found) => {
        next = Stage(narrower, found, edges)
        if next.total <= stage.total + F64(@step) { return :reached(next) }
        if not (best is some(first) and first.total <= next.total) { best = next }
      }
      :impossible(reasons) => {
        @troubles[cut.edge] += 1
        blamed.extend(in_the_way(stage.cuts, reasons, edges, routes))
      }
    }
  }

  if take best is some(next) { :reached(next) } else { :blocked(blamed) }
}

// Returns the cuts that hold a cost back from where the reasons press it.
fn in_the_way(cuts: [Cut], reasons: [Reason], edges: [Edge], routes: [Path]) -> List<Cut> {
  pressures = loads(reasons, routes, edges.size)
  cuts.filter(cut => pressures[cut.edge].sign() == if cut.is_at_least { 1 } else { -1 })
}
