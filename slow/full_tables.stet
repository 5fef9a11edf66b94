// Spends all of the default effort on full tables of 100 sites. The last three are among the
// hardest of the first 120. Time it with `stet build`, which optimizes.

import ../test/support/backbones { full_table }
import ../test/support/settling { settle_closely }

fn main() {
  for seed in [0, 1, 2, 3, 4, 5, 28, 55, 91] { settle_closely(full_table(seed, 100), 10) }
}
