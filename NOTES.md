# Notes

## Open questions
None.

## What must always hold
Costs are *in steps* if each is a multiple of my step, or is its edge's current cost. The step is 1
unless I give one, and then they're just whole costs.

1. With the new costs, every route that I give has its own lead, whatever other routes I give with
   it. No other path between its ends comes within that lead of it, and none is cheaper. A path that
   visits a node twice can't break a lead.
2. My locked edges never change, and every cost stays in its range.
3. If every lead is already met, nothing is changed.
4. No costs that meet my leads are a smaller total change than the ones that I'm given. If I ask for
   whole costs and get them, they're in steps, and I'm given a floor instead. No costs in steps that
   meet my leads change less than that, and it's never below the smallest fractional total.
5. Every change names at least one rival path, and each would break its route's lead if that change
   were undone, even in part. For costs in steps, each would if the change were taken back by one
   step, or in full.
6. A verdict is always true, whatever the effort. I'm told of a conflict only when no allowed costs
   meet all of my leads, and that no costs in steps would do only when none would. A report's
   verdict is true of the step that I solved with.
7. Loosening limits that a conflict doesn't name never ends it. Loosening one that it names, in the
   direction that it names, brings my routes nearer to their leads over its rivals.
8. At any effort, I'm told of a conflict if there is one, and I get the best fractional costs that
   are found if they're already in steps. More effort never gives a larger total, a lower floor, or
   "undecided" in place of an answer. Enough effort gives the smallest total, or shows that no costs
   in steps would do.
9. The same call always gives the same answer.
10. Turning every edge and route round never changes the smallest total, or whether there's a
    conflict.

## Other rules
- A route of one node and no edges is accepted, and has any lead.
- A path that takes a parallel edge is another path, even though it visits the route's nodes.
- A rival needn't be the cheapest path that takes one detour from its route.
- Where one route asks for all that another does, rivals and conflicts name the one that asks for
  more, or else the first. That goes for a part or a repeat with no larger a lead, and for its
  reverse if all edges are two-way.
- A report gives a rival by its nodes, and by its edges too if another path visits the same nodes.
  It prints the nodes' names as they are, even if they hold " > " or a line break.
- A report gives the lead that a rival would break, and says "beats" only where the lead is 0.
- A report calls a whole total the smallest when it equals the floor, and otherwise gives the floor.
  When I asked for whole costs and got none, it doesn't tell me to set the fractional ones.
- With a step above 1, a report gives the step wherever it would speak of whole costs. If I get no
  costs to set, it marks each change that misses the step.
