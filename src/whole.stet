// Searches for costs in steps by branch and bound. It fits costs within a region, splits that
// region at one that's between rungs, and goes down one side. When a descent can't better the best
// costs so far, the next starts from the region with the lowest floor, which raises the floor of
// all. While the best costs are far from that floor, a Diver takes turns with it to find better
// ones.
//
// The effort only decides when to stop, and never what to try next. That's why more of it can't
// give a worse answer.

import ./branching { History }
import ./diving { Diver }
import ./fitting { Fitter }
import ./fraction { rough }
import ./frontier { Frontier }
import ./outcome { Adjustment, Asked }
import ./rules { is_consistent }
import ./trimming { trim }

// Returns the best costs in steps that it finds. A fit that's been begun is always finished.
pub fn search(edit frontier: Frontier, edit fitter: Fitter, effort: Int) -> Adjustment? {
  proved require identical(frontier.edges[..], fitter.edges)
  claim identical(frontier.edges, old frontier.edges)
    and identical(frontier.routes, old frontier.routes)
    and frontier.step == old frontier.step
  claim if result is some(adjustment) {
    is_consistent(adjustment, frontier.edges) and identical(adjustment.asked, Asked(frontier.step))
  }

  (edges, step) = (fitter.edges, frontier.step)
  fitter.round_leads(step)
  work_limit = fitter.work().saturating_add(effort)
  var best: Adjustment? = none
  var history = History(edges, fitter.routes, step)
  var diver = Diver(edges, step)
  var depth = 0
  while fitter.work() < work_limit {
    // A descent could otherwise go on shifting one half from edge to edge, across their whole
    // ranges.
    if not is_promising(frontier, best) or depth > edges.size {
      frontier.turn_to_lowest()
      depth = 0
      if not is_promising(frontier, best) { break }
    }

    region = copy frontier.current else panic("a region that's promising exists")
    fit = match fitter.propose_within(region.cuts) {
      :fitted(found) => found
      :impossible(reasons) => {
        // A dead end is worth as much as a cut that doubles the bound.
        if region.cuts.last() is some(cut) { history.record(cut, region.bound) }
        frontier.rule_out(reasons)
        continue
      }
    }

    frontier.bound_by(fit.reasons, fit.scale)
    if region.cuts.last() is some(cut) and frontier.current is some(bounded) {
      history.record(cut, bounded.bound.minus(region.bound))
    }

    if not is_promising(frontier, best) { continue }
    cut = history.choose_cut(fit.costs, region.cuts, fitter.constraints) else {
      best = trim(edit fitter, fit, step, work_limit) else break
      continue
    }

    to_beat = best.map(found => rough(found.total_change)) else F64.infinity()
    if depth == 0
        and diver.take_turn(edit fitter, region, fit, to_beat, work_limit) is some(found) {
      best = trim(edit fitter, found, step, work_limit) else break
    }

    frontier.split(cut)
    depth += 1
  }

  best
}

// Whether the current region might hold costs in steps that are a smaller change than the best.
fn is_promising(frontier: Frontier, best: Adjustment?) -> Bool {
  region = frontier.current else return false
  found = best else return true
  region.floor.compare(found.total_change.numerator) < 0
}
