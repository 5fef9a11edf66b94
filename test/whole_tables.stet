// Asks for whole costs on full routing tables, which have to come within 10% of the floor.
//
// To print times and gaps instead, give the number of sites and how many backbones to draw.

import cores
import routeweights { Effort, default_effort }
import ./support/arguments
import ./support/backbones { full_table }
import ./support/settling { Standing, settle_closely, tried }

// Some tables of one size, and the effort that each is given.
data Batch { sites: Size, seeds: List<Int>, effort: Effort }

// More effort is never worse. slow/full_tables.stet spends all of it.
const batches: List<Batch> = [
  Batch { sites: 50, seeds: List.filled_by(40, seed => seed), effort: default_effort / 25 },
  Batch { sites: 100, seeds: [0, 1, 2, 4], effort: default_effort / 4 },
]

fn main() {
  match arguments.numbers() {
    [sites, count] => for seed in 0..count { _ = tried(full_table(seed, sites), default_effort) }

    // The batches run side by side, which keeps the script under a minute.
    [] => _ = cores.map(batches, batch => settle_all(batch))
    else => panic("give two arguments, or none")
  }
}

fn settle_all(batch: Batch) -> List<Standing?> {
  batch.seeds.map(seed => settle_closely(full_table(seed, batch.sites), 10, batch.effort))
}
