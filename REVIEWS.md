# Reviews

## 2027-01-09, of d0ca2ff
I called the package from a program of my own, and found one bug. I saw no wrong cost, floor or
verdict, and no panic that README.md doesn't warn of.

### What I tried
- About 20,000 tiny networks with steps of 1 to 10, at eight efforts each, against trying every
  cost. All agreed, and more effort was never worse.
- About 25,000 networks of up to some 70 edges that were built from hidden costs, with routes that
  have to tie, tight leads, wide ranges, and current costs that miss the step.
- 10,000 with costs, leads and steps near the largest Int. Also no edges, a repeated route, and
  one-node routes with odd names.
- Backbones of 30 to 500 sites: the ticket's case 8, locked costs that miss the step, one-way links,
  tied routes and 1,500 routes. Also grids, leaves and spines, and a fan of 2,000 rivals. The
  slowest call took 24 s.
- Changing a dozen-edge network a little at a time to make it slower, which found the bug.

### Bug: a dozen edges with costs up to 20 are left undecided, with a step of 2
All of these edges are two-way, and allowed 0 to 20, except that edge 10 is locked.

| Edge | 0 | 1 | 2 | 3 | 4 | 5 | 6 | 7 | 8 | 9 | 10 | 11 |
|-|-|-|-|-|-|-|-|-|-|-|-|-|
| Ends | A B | B C | C D | D E | E F | F G | G A | B F | B G | C A | C A | D E |
| Cost | 4 | 18 | 20 | 6 | 4 | 6 | 18 | 0 | 6 | 3 | 15 | 19 |

| Route | Its edges | Lead |
|-|-|-:|
| C B | 1 | 0 |
| D C B | 2, 1 | 0 |
| E D C A | 11, 2, 9 | 1 |
| F G A | 5, 6 | 1 |
| F B C | 7, 1 | 3 |
| G A C | 6, 9 | 13 |
| B F E | 7, 4 | 0 |
| A G F | 6, 5 | 0 |
| A C D | 9, 2 | 0 |

The call is `solve_whole(edges, routes, step: 2)`.

- **The right answer** is `:needs_fractions`. NOTES.md says that the default effort settles a dozen
  edges with costs and ranges up to 20, and the ticket says that the effort works the same with a
  step. G A C's lead over edge 10 holds edge 9 to at most 2. The leads of F G A and F B C then need
  edges 5 and 6 to cost just 1 more than edges 7 and 1, but all four can only be even.
- **The program** gives `:undecided`, after 11 s. With an effort of 1,000,000,000 it gives the right
  answer. So it does at the default, in under 1 ms, if edge 9 starts at 4.

It's rare: 10,000 drawn networks of this size were all settled, each within 40 ms.

### For the owner to decide
README.md or NOTES.md allows each of these, but they could hurt a user.

1. **A report that isn't given the step says false things, with no warning.** Solve the wide bypass
   with lead 1 and step 5, and call `report_whole(outcome, edges, routes)`. It says of 15, "That's
   the smallest change that whole costs allow", though 11 would do. Or take the wide hub with its
   rim locked at 31, its spokes allowed 1 to 19, and no leads. With step 5, that call says "No whole
   costs favor every route", though 16, 16 and 15 do. Should the outcome carry its step?
2. **The costs to set may miss the step.** In the wide bypass with lead 1, let A to X cost 7 and be
   allowed 1 to 42. Step 5 gives the costs [20, 7, 15]. That's the open question in NOTES.md, and
   the ticket's "every new cost is a multiple" can be read to rule it out.
3. **With ranges like a router's, even four edges can be undecided,** if routes have to tie and an
   unlocked cost misses the step. Take two-way edges A X at 12, X B at 12 and A Y at 20, each
   allowed 1 to 65,535, and Y B locked at 9. The routes are A X B and A Y B, and the step is 10.
   No costs would do, since one route's cost ends in 0, 2 or 4, and the other's in 9. It's
   `:undecided` after 11 s, though ranges up to 99 are settled in 1 ms. Networks of that kind that do
   have an answer were left undecided too: 1 in 2,000 of about 20 edges, 7 in 200 of about 35, and
   16 in 40 of about 65.
4. **A step that's far above the current costs gives a loose answer, or none.** Eight backbones of
   60 sites, with every cost at 1, leads of 1 and a step of 10, got totals of 2 to 4.5 times their
   floors. One of 150 sites, with every cost at 10 and no locks, was undecided with a step of 100.

## 2027-01-09, a second review, of c264dc5
The code is as it was for the review above, whose bug and gaps are still open. That one looked
mostly at steps, so I looked at `solve`, conflicts, reports and large sets of routes. I found two
bugs, both of speed. I saw no wrong cost, verdict or report, and no panic.

### What I tried
- Adding the package by `stet add`, and running README.md's three examples. They print what it says.
- 40,000 small networks with no step, at three efforts and by `solve`, against the package as it was
  before steps (d83b153). Every report was the same.
- Following the words of 120,000 reports on tiny networks, against every path without a loop. They
  had parallel edges, loops and costs of 0. Freeing the edges that a conflict left out never ended it.
- Over 600,000 dozen-edge networks with a step of 1, changed a little at a time to make them slower.
  The slowest that the searches ended on was settled in 0.2 s.
- Backbones with leads up to 100, costs in the thousands, and bad routes among good ones. Also fat
  trees, tori, hypercubes, full meshes, and the same routes given ten times.
- Turning every route round, and giving a route for every pair of sites, which found the bugs.

### Bug 1: routes to one hub take minutes, where the same routes from it take seconds or less
Take a grid of 120 by 120 nodes, joined by 28,560 two-way edges at cost 1, each allowed 1 to 65,535.
Each of the 14,399 nodes but the top left corner has a route to that corner, with no lead. It goes
up its column, and then left along the top row. The call is `solve(edges, routes)`.

- **The right answer** is that nothing changes, in about a second or less. README.md says of routes
  that are already shortest, "thousands of them are confirmed in under a second". It mentions a few
  searches for each start, but sets no limit on the starts. Traffic to one gateway or depot is an
  ordinary thing to ask for.
- **The program** says that nothing changes, after 92 s. With each route turned round, which on
  two-way edges is the same problem, it takes 0.3 s. A grid of 71 by 71, with 5,040 routes, takes
  9 s against 0.05 s.

It's slow when costs have to change, too. Take the links and hidden costs of `backbone(0, 3000, 0)`
in test/backbones.stet. Give each other site a route to site 0 that's shortest under the hidden
costs, with no lead. The total of 2,141 takes 111 s, and 10 s with the routes turned round.

### Bug 2: a full routing table for 150 sites takes minutes, mostly on routes that add nothing
Take the 373 links and hidden costs of `backbone(1, 150, 10)`. Give a route with lead 1 for every
ordered pair of sites that has just one shortest path under the hidden costs. That's 19,836 routes.
The call is `solve(edges, routes)`.

- **The right answer** is a total of 743321/620, in seconds. Most of the routes are another's
  reverse or a part of another, and so ask for nothing more. The 2,246 that are left get that same
  total in 15 s. An operator who hands over her whole table can't know that she should thin it,
  since README.md says that the time depends mostly on the changes and the ties.
- **The program** gives that total after 109 s. Seeds 0 and 2 take 87 s and 78 s, against 9 s and
  7 s when they're thinned. Another backbone of that kind took 156 s. `solve_whole` has to do the
  same work first, whatever its effort.

### For the owner to decide
1. **With many routes, a backbone of 100 sites often gets no whole costs.** Give
   `backbone(seed, 100, 10)` a full table, as in bug 2. Five of the seeds 0 to 5 are `:undecided` at
   the default effort, after 17 to 50 s, though their hidden costs would do. So was one of three
   backbones of 150 sites with 1,500 routes, and a full mesh of 40 sites with 400. README.md warns
   of this only for much larger networks or routes that have to tie, and these are neither.
2. **One route can take minutes where all costs are equal,** as README.md says. Take a two-way grid
   at cost 1, allowed 1 to 65,535, and a route round three sides. With 1,104 edges it takes 60 s,
   and with 1,740 I stopped it at 150 s. With costs drawn from 1 to 100, that takes 14 ms. No effort
   limits this part of the work. Should one?
