# Notes

## Open questions
- **Must new costs be whole numbers?** SPEC.md asks for the smallest change from an exact linear
  solver, and that answer can have fractions, even though the input is whole. So new costs are exact
  fractions, and are never rounded, since rounding could let a rival win. A system that only takes
  whole numbers would need an integer search on top of this one, which is a much harder problem.
  Without one, I may get fractions where whole numbers would be just as small a change, or where no
  whole numbers would do at all, and I'm not told which.
- **Should a change name every rival that it holds off?** SPEC.md says "the rival paths that made it
  necessary". It names those that show that the total is the smallest. If two locked paths tie, and
  my route has to fall to meet them, only one is named. Naming all could take millions of paths.
- **Is a tie good enough?** SPEC.md says "a shortest one", so it is. The smallest change leaves a
  route tied with the rivals that forced it, and a system that splits traffic among equal paths will
  use those too.
- **What if a current cost is outside its own range?** "All costs stay in range" and "nothing is
  changed" could then disagree, so that input is refused.
- **Should a conflict name as few limits as possible?** It names every limit that holds the routes
  back from its rivals, even where fewer would be a conflict already. If a route's two edges can't
  cost less than 5 each and its rival is locked at 2, both are named, since both would have to fall.

## What must always hold
1. With the new costs, no path between the ends of one of my routes is cheaper than that route.
2. My locked edges never change, and every cost stays in its range.
3. If my routes are already shortest, nothing is changed.
4. No costs that favor my routes are a smaller total change than the ones that I'm given.
5. I'm told that it's impossible only when no allowed costs favor all of my routes.
6. Every change names at least one rival path, and each would beat its route if that change were
   undone, even in part.
7. Loosening limits that a conflict doesn't name never ends it. Loosening one that it names, in the
   direction that it names, brings my routes nearer to its rivals.

## Other rules
- The total change is the sum of how far each edge's cost moves, up or down.
- Costs and ranges can't be negative, since a loop that paid its travelers would leave no path
  shortest.
- A route that visits a node twice is refused. A route of one node and no edges is accepted.
- An edge is one-way unless it's marked two-way, and then both directions share one cost.
- A rival follows its route except for one detour, and needn't be the cheapest such path.
- A report gives a rival by its nodes, and by its edges too if another path visits the same nodes.
  It prints the nodes' names as they are, even if they hold " > " or a line break.
- A conflict doesn't name a limit that only keeps a cost from going below 0, since I can't loosen
  that.
