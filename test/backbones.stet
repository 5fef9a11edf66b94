// Asks for whole costs on backbones like an operator's, and prints the times and gaps. Some hidden
// costs in steps give every route its lead, so there's an answer, and the floor can't be above
// them.
//
// Its arguments are the number of sites, a current cost for every link (or 0 for costs that follow
// the links' lengths), how many backbones to draw, and optionally the effort. In place of the
// effort, give a step, a lead, and how many links in a hundred have a cost that misses the step.

import routeweights { Effort, default_effort }
import ./support/arguments
import ./support/backbones { Plan, backbone, hard_backbone }
import ./support/settling { never_worsens, settle_closely, tried }

fn main() {
  match arguments.numbers() {
    [sites, cost, count] => survey(sites, cost, count, default_effort)
    [sites, cost, count, effort] => survey(sites, cost, count, effort)
    [sites, cost, count, step, lead, stray_percent] =>
      survey(sites, cost, count, default_effort, Plan { step, lead, stray_percent })
    [] => {
      for seed in 0..5 {
        for cost in [0, 10] { settle_closely(backbone(seed, 150, cost)) }
        for lead in [5, 1] {
          settle_closely(backbone(seed, 60, 10, Plan { step: 5, lead }))
        }
      }

      // Rounding each cost to its nearer rung left these undecided, even at the default effort.
      for seed in 0..4 {
        strayed = backbone(seed, 60, 10, Plan { step: 5, lead: 1, stray_percent: 20 })
        if tried(strayed, default_effort / 10) is none {
          panic("costs that miss the step are no obstacle")
        }
      }

      // slow/full_effort.stet takes this one on to the default effort.
      hard = hard_backbone()
      never_worsens([3_000_000, 10_000_000, 30_000_000].map(effort => tried(hard, effort)))
    }
    else => panic("give three, four or six arguments, or none")
  }
}

fn survey(sites: Size, cost: Int, count: Int, effort: Effort, plan: Plan = Plan {}) {
  for seed in 0..count { _ = tried(backbone(seed, sites, cost, plan), effort) }
}
