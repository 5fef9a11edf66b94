// Asks for whole costs on full routing tables, which have to come within 10% of the floor.
//
// To print times and gaps instead, give the number of sites and how many backbones to draw.

import routeweights { default_effort }
import ./support/arguments
import ./support/backbones { full_table }
import ./support/settling { settle_closely, tried }

fn main() {
  match arguments.numbers() {
    [sites, count] => for seed in 0..count { _ = tried(full_table(seed, sites), default_effort) }
    [] => for seed in 0..40 {
      settle_closely(full_table(seed, 50), 10, default_effort / 25)
    }
    else => panic("give two arguments, or none")
  }
}
