// Spends all of the default effort on a backbone. Time it with `stet build`, which optimizes.

import ../test/support/backbones { hard_backbone }
import ../test/support/settling { never_worsens, settle_closely, tried }

fn main() {
  hard = hard_backbone()
  never_worsens([tried(hard, 10_000_000), settle_closely(hard)])
}
