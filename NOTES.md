# Notes

## Open questions
None.

## What must always hold
Costs are *in steps* if each is a multiple of my step, or is its edge's current cost. The step is 1
unless I give one, and then they're just whole costs.

1. With the new costs, no other path between the ends of one of my routes comes within that route's
   lead of it, and none is cheaper. A path that visits a node twice can't break a lead.
2. My locked edges never change, and every cost stays in its range.
3. If every lead is already met, nothing is changed.
4. No costs that meet my leads are a smaller total change than the ones that I'm given, unless I ask
   for whole costs.
5. I'm told of a conflict only when no allowed costs meet all of my leads, and whatever the effort.
6. Every change names at least one rival path, and each would break its route's lead if that change
   were undone, even in part. For costs in steps, each would if the change were taken back by one
   step, or in full.
7. Loosening limits that a conflict doesn't name never ends it. Loosening one that it names, in the
   direction that it names, brings my routes nearer to their leads over its rivals.
8. If I ask for whole costs and get them, they're all whole, and every new cost is a multiple of my
   step. No costs in steps that meet the leads change less than the floor. The floor is never below
   the smallest fractional total.
9. I'm told that no costs in steps would do only when that's true.
10. If the best fractional costs that are found are already in steps, I get them at any effort.
11. The same call always gives the same answer. More effort never gives a larger total, a lower
    floor, or "undecided" in place of an answer. Enough effort gives the smallest total, or shows
    that no costs in steps would do.
12. A report's verdict is true of the step that I solved with.
13. Every route that I give gets its own lead, whatever other routes I give with it.
14. Turning every edge and route round never changes the smallest total, or whether there's a
    conflict.

## Other rules
- The total change is the sum of how far each edge's cost moves, up or down.
- Costs and ranges can't be negative, since a loop that paid its travelers would leave no path
  shortest. A current cost that's outside its own range is refused, and so is a negative lead.
- A route that visits a node twice is refused. A route of one node and no edges is accepted, and has
  any lead.
- A path that takes a parallel edge is another path, even though it visits the route's nodes.
- An edge is one-way unless it's marked two-way, and then both directions share one cost.
- A rival follows its route except for one detour, and needn't be the cheapest such path.
- Where one route asks for all that another does, rivals and conflicts name the one that asks for
  more, or else the first. That goes for a part or a repeat with no larger a lead, and for its
  reverse if all edges are two-way.
- A change needn't name every rival, nor a conflict the fewest limits.
- A report gives a rival by its nodes, and by its edges too if another path visits the same nodes.
  It prints the nodes' names as they are, even if they hold " > " or a line break.
- A report gives the lead that a rival would break, and says "beats" only where the lead is 0.
- A report calls a whole total the smallest when it equals the floor, and otherwise gives the floor.
  When I asked for whole costs and got none, it doesn't tell me to set the fractional ones.
- With a step above 1, a report gives the step wherever it would speak of whole costs. If I get no
  costs to set, it marks each change that misses the step.
- A report that's given another step than I solved with panics, even for a conflict.
- A conflict doesn't name a limit that only keeps a cost from going below 0, since I can't loosen
  that. If leads contradict each other, it may name no limits at all.
- The effort can't be negative. At 0, I get costs only if the best fractional ones are in steps.
- A step below 1 isn't accepted. Ranges and leads needn't be multiples of the step.
- At the default effort, a dozen edges with costs and ranges up to 20 are settled exactly, with any
  step. A backbone of 150 sites and 150 routes gets whole costs within 2% of the floor, in under a
  minute. So does one of 60 sites and 60 routes, with every cost at 10, and a step and leads of 5. A
  full table of 100 sites gets them within 10%.
- Routes to one place take at most three times as long as the same routes from it, with the edges
  turned round. A full table takes at most twice as long as a thinned one.
- A backbone's ring joins its sites in order of their angle from the middle.
