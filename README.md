# routeweights
Adjusts edge costs as little as possible so that given routes become the shortest, or shows that no costs could favor them all.

You supply the current costs, the range that each may take, and the paths that you want. The package finds rival paths that beat yours, forbids them to win, and solves again for the smallest total change, until no rival wins. All of its arithmetic is exact. You can also ask that a route win by a margin, so that routers don't split its traffic, and that the new costs be whole, or in round numbers such as fives.

## Using it
Add it to your project with `stet add PATH/TO/THIS/FOLDER net/routeweights`.

```stet
import net/routeweights { Edge, Path, report, solve }

fn main() {
  edges = [
    Edge { from: "A", to: "B", cost: 9, allowed: :between(7, 20) },
    Edge { from: "A", to: "X", cost: 2, allowed: :locked },
    Edge { from: "X", to: "B", cost: 2, allowed: :between(1, 5), is_two_way: true },
  ]

  routes = [Path.through(edges, ["A", "B"])]
  outcome = solve(edges, routes)
  Console.print(report(outcome, edges, routes))
}
```
```
Change 2 costs, by 5 in all.
Set edge 0 (A > B) from 9 to 7, or else:
  A > X > B beats route 0 (A > B)
Set edge 2 (X <> B) from 2 to 5, or else:
  A > X > B beats route 0 (A > B)
```

Edges and routes are known by their positions in your lists. You can give a whole routing table, without thinning it. demo/main.stet is a longer example, with a conflict.

| Call | What it does |
|-|-|
| `Path.through(edges, nodes, lead = 0)` | Makes a path from its nodes. To choose among parallel edges, write `Path { nodes, edges, lead }` instead, where `lead` is optional too. |
| `solve(edges, routes)` | Returns `:adjusted(Adjustment)` or `:impossible(Conflict)`. It fails with an `InputError` if a range is negative, a current cost is outside its range, or a route is broken, visits a node twice or has a negative lead. |
| `report(outcome, edges, routes)` | Puts either outcome into words. |
| `solve_whole(edges, routes, effort = default_effort, step = 1)` | Like `solve`, but for whole costs, each new one a multiple of the step. Its four outcomes are listed below. |
| `report_whole(outcome, edges, routes)` | Puts any of those into words, for the step that you solved with. |

A route's **lead** is how much more every other path between its ends has to cost. A path that visits a node twice doesn't count. A rival *wins* if it breaks that lead, and costs *favor* the routes if they're allowed and no rival wins.

An **Adjustment** has the new `costs`, the `total_change`, and the `changes`. Each change has its `edge`, `old_cost` and `new_cost`, and `rivals` that made it necessary: with the other costs as given, each of those would win if this change were undone, even in part. Other paths might too, so closing off those rivals may not save the change. Where several answers tie for the smallest change, you get one of them, and always the same one.

A **Conflict** has `reasons`, which are rivals of which one always wins, each with a `weight`, and `limits`, which are the locks and ends of ranges that stand in the way. It may not be the smallest such set, or the only one. To keep all your routes, you have to loosen at least one of those limits, and one may not be enough. If it names none, the leads contradict each other.

- **New costs can be fractions,** and in large problems they often are, even where whole numbers would do as well. `costs.of_edge(i)` and `costs.of_path(path)` give a `Fraction`, and `costs.to_ints()` gives whole numbers if they all are. Don't round them, since a rival could then win, but call `solve_whole`. If only the ratios matter to your system, `costs.numerators` are whole numbers that favor the same routes, but they're `costs.denominator` times as large, locked edges included.
- **A route with no lead may tie with its rivals.** It's a shortest path, and may not be the only one.

## Leads and whole costs
Either can be used without the other. Here, `solve` would meet the leads by setting each spoke to 5/2.

```stet
import net/routeweights { Allowed, Edge, Path, report_whole, solve_whole }

fn link(from: Str, to: Str, cost: Int, allowed: Allowed) -> Edge {
  Edge { from, to, cost, allowed, is_two_way: true }
}

fn main() {
  spokes = ["A", "B", "C"].map(site => link("H", site, 1, :between(1, 9)))
  rim = [link("A", "B", 3, :locked), link("B", "C", 3, :locked), link("C", "A", 3, :locked)]
  edges = spokes + rim
  routes = rim.map(edge => Path.through(edges, [edge.from, edge.to], lead: 2))

  outcome = solve_whole(edges, routes)
  Console.print(report_whole(outcome, edges, routes))
  if outcome is :whole(found) and found.adjustment.costs.to_ints() is some(costs) {
    Console.print("The routers get {costs}.")
  }
}
```
```
Change 3 costs, by 5 in all.
That's the smallest change that whole costs allow.
Set edge 0 (H <> A) from 1 to 3, or else:
  C > H > A breaks the lead of 2 for route 2 (C > A)
Set edge 1 (H <> B) from 1 to 3, or else:
  B > H > C breaks the lead of 2 for route 1 (B > C)
Set edge 2 (H <> C) from 1 to 2, or else:
  B > H > C breaks the lead of 2 for route 1 (B > C)
  C > H > A breaks the lead of 2 for route 2 (C > A)
The routers get [3, 3, 2, 3, 3, 3].
```

| Outcome | What it means |
|-|-|
| `:whole(WholeAdjustment)` | Its `adjustment` has whole costs, and no whole costs could change less than its `floor`. `is_smallest()` says whether the total equals the floor. |
| `:impossible(Conflict)` | Not even fractions would do. It's the conflict that `solve` gives, whatever the effort. |
| `:needs_fractions(Adjustment)` | No whole costs would do. The adjustment is the one that `solve` gives, to show which costs are the trouble. |
| `:undecided(Adjustment)` | The effort ran out before whole costs were found or ruled out. The adjustment is again the one with fractions. |

The **effort** counts steps of work, and not time, so the same call always gives the same answer. It's any Int from 0 up, and `default_effort` is 250,000,000, which takes 9 to 14 s on a backbone if it's all needed. The best fractional costs are found first, at no cost in effort, and if they're whole you get them. More effort never gives a larger total, a lower floor, or `:undecided` in place of an answer, and enough of it settles any problem.

## Costs in steps
Give `solve_whole` a **step** to have every new cost be a multiple of it. It's any Int from 1 up, and one below that panics, as a negative effort does. Ranges and leads needn't be multiples of it. Here, whole costs would set X to B to 11.

```stet
import net/routeweights { Edge, Path, report_whole, solve_whole }

fn main() {
  edges = [
    Edge { from: "A", to: "B", cost: 20, allowed: :locked },
    Edge { from: "A", to: "X", cost: 10, allowed: :locked },
    Edge { from: "X", to: "B", cost: 10, allowed: :between(1, 42) },
  ]

  routes = [Path.through(edges, ["A", "B"], lead: 1)]
  outcome = solve_whole(edges, routes, step: 5)
  Console.print(report_whole(outcome, edges, routes))
}
```
```
Change 1 cost, by 5 in all.
That's the smallest change that costs in steps of 5 allow.
Set edge 2 (X > B) from 10 to 15, or else:
  A > X > B breaks the lead of 1 for route 0 (A > B)
```

The outcomes, the floor and the effort are as above, with "whole costs" read as "costs in steps". So `:needs_fractions` means that no costs in steps would do, and its adjustment may well be whole: with a lead of 31, it sets X to B to 41. Each change names rivals that would win if it were taken back by one step, or in full.

- **A current cost that misses the step may stay as it is.** Costs are *in steps* if each is a multiple of the step or is unchanged. So an edge at 7 only moves if a rival calls for it, and then to a multiple. To have every cost be a multiple, round the current ones before you ask, which makes the search much faster too.
- **A step that's far above the current costs may give a loose answer, or none.** With unlocked costs of 1 and a step of 10, eight backbones of 60 sites got totals of 1.4 to 2 times their floors. A larger network or step may be `:undecided`.
- **An outcome records its step,** as `outcome.step()`, so a report needn't be told it. You may still pass `step` to `report_whole`, which panics if it's another one. `==` ignores the step, so a conflict or a fractional adjustment equals the one that `solve` gives.

## What's proved, and what isn't
The search for an answer isn't proved. `solve` and `solve_whole` check the answer on every call, and panic rather than return one that fails. The checks are proved, so any answer that they return has the properties below. That covers the outcome itself, and not the words of a report.

For every adjustment, whole or not:
- Under the new costs, no path between a route's ends is cheaper than the route, and no other path without a loop comes within its lead. That's checked for every route that you gave, including those that the search left out because others imply them.
- Locked edges keep their costs, and the others are in range.
- `changes` has every edge whose cost moved and no others, once each and in order, with the right costs, and `total_change` is right.
- Every change names at least one rival, and each is another path without a loop. The route has its lead over that rival with nothing to spare, and would lose it if any part of that one change were undone.
- With a step above 1, the route may have less than a step to spare. It would lose its lead if the change were taken back by one step, or in full.

For an adjustment from `solve`, or one that comes in place of whole costs:
- No allowed costs that favor the routes are a smaller total change, whether whole or fractional.
- If every lead is already met, `solve` gives an adjustment that changes nothing.
- With every edge and route turned round, `solve` gives the same total. It gives a conflict either both ways or neither.

For `solve_whole`, at any effort and with any step:
- The costs in `:whole` are whole, and each one that changed is a multiple of the step. The others may miss it.
- No costs in steps that favor the routes change less than its floor. So when `is_smallest()` is true, none change less than its total.
- That floor is never below the smallest fractional total.
- It says `:needs_fractions` only if no costs in steps favor the routes.
- It gives a conflict just when `solve` does.
- The outcome records the step that you gave.

For a conflict:
- No allowed costs favor all the routes. Its rivals are other paths without loops, and under any allowed costs, one of them wins.
- Every weight is positive. Counting each reason by its weight, the routes and their leads come to more in all than their rivals, under any costs that keep just the listed limits and aren't negative.
- No limit is missing: whatever you do to the costs, locks and ranges of edges that it doesn't name, you won't get an adjustment.
- Every limit is in the way. It's a lock or an end of a range, and moving that edge's cost past it would bring those two weighted totals closer. For a lock, that's true of one of the two directions.
- Limits are listed once each, in order, and none only keeps a cost from going below 0.

These are proved outright, for calls that don't panic:
- `solve` and `solve_whole` refuse just the input that's described above, and the error names an edge or route that has that fault.
- `Path.through` succeeds just when it's given a node, and exactly one edge leads from each node to the next. Its path follows those nodes, and has the lead that was given.
- `of_edge`, `of_path` and `to_ints` give the right values, and `to_ints` gives none only if a cost isn't a whole number that fits in an Int.

src/rules.stet defines the terms, without calling the code that they judge. The claims on `solve` and `solve_whole` are in routeweights.stet, and the laws that follow from them are in proved.stet.

These are only tested:
- That the search always ends, with an answer that passes the checks. It's compared with trying every cost on tiny networks, and with trying every path on small ones. It's also run on larger ones that are full of ties or have huge costs, where test/audit.stet goes over the rivals and limits with arithmetic of its own.
- That more effort never gives a worse answer, and that enough settles the problem. The proofs would let the search give up with `:undecided`, or stop at a total that's far above the floor. Whole costs and costs in steps are compared with trying every cost on tiny networks, and followed from an effort of 0 until they're settled on small ones. Some of those have current costs that miss the step.
- That the default effort settles a dozen edges with costs and ranges up to 20. Also that it comes within 2% on a backbone of 150 sites, or on one of 60 with a step of 5, and within 10% on a full table of 100. The runs that spend all of that effort are in slow/, which is run by hand.
- That routes to a hub take about as long as routes from it, and a full table about as long as a thinned one.
- That `solve_whole` passes on the very conflict or fractions that `solve` gives, and returns its costs if they're in steps. So it too changes nothing if every lead is met.
- That a rival takes just one detour from its route, and isn't named twice for one change or conflict.
- That fractions are in lowest terms.
- That a report's verdict is true of your step, and that its words for a rival fit just that path. Its other words are tested by example, as are those of the errors, and which `PathError` is given.

## Speed
The time depends mostly on how many costs have to change, and on how many paths nearly tie. There's no limit on size. These are grids of two-way streets from test/large.stet, on one core:

| Edges | Routes | Current costs | Costs changed | Time | Arguments |
|-:|-:|-|-:|-:|-|
| 1,012 | 100 | 1 to 100 | 173 | 0.5 s | `23 100 100 50` |
| 1,984 | 200 | 1 to 100 | 345 | 5 s | `32 200 100 50` |
| 9,940 | 200 | 1 to 100 | 256 | 4 s | `71 200 100 10` |
| 1,012 | 100 | all 1 | 225 | 5 s | `23 100 1 9` |
| 1,984 | 200 | all 1 | 511 | 19 s | `32 200 1 9` |

Routes that share a start or an end share their searches. So thousands that are already shortest are confirmed in under a second, if each leads from or to one of a few places. But a single route can be slow:
- **If it's far from shortest, and very many paths tie.** A route round three sides of a grid whose edges all cost 1 takes 0.1 s with 364 edges, 7 s with 760 and 32 s with 1,104.
- **If it's very long, and beaten all along its length.** Each rival is a whole path, so a route of 2,000 edges with a shortcut beside each takes 3 s and 480 MB. Twice the length takes four times the memory, and about eight times as long.

The effort doesn't limit this part of the work. To put a limit on the time, call `solve` inside `tasks.isolated`, as test/growth.stet does.

### Routes to a hub
These are from test/hubs.stet. Every node but one has a route to that one, and the last column is for the same problem with every edge and route turned round.

| Network | Edges | Routes | Total change | To the hub | From it | Argument |
|-|-:|-:|-:|-:|-:|-|
| A two-way grid | 28,560 | 14,399 | 0 | 0.2 s | 0.15 s | none |
| The same, with one dear edge | 28,560 | 14,399 | 3 | 0.25 s | 0.2 s | none |
| The same, one-way | 28,560 | 14,399 | 3 | 0.25 s | 0.2 s | none |
| A backbone of 3,000 sites | 8,372 | 2,999 | 2,141 | 2.8 s | 2.4 s | `3000` |

### Whole costs
These are backbones from test/backbones.stet, on one core. Each has as many routes as sites, all with a lead of 1. The gap is how far the total is above the floor, and it's 0 for those that are settled. Every one got whole costs, and those of 150 sites took under 25 MB.

| Sites | Links | Current costs | Effort | Settled | Worst gap | Median time | Worst time | Arguments |
|-:|-:|-|-|-:|-:|-:|-:|-|
| 60 | 140 | by length | default | 100 of 100 | 0 | 0.01 s | 2 s | `60 0 100` |
| 150 | 374 | by length | default | 97 of 100 | 0.3% | 0.2 s | 13 s | `150 0 100` |
| 150 | 374 | all 10 | default | 98 of 100 | 0.2% | 0.2 s | 14 s | `150 10 100` |
| 150 | 374 | all 10 | 10,000,000 | 68 of 100 | 0.8% | 0.2 s | 0.7 s | `150 10 100 10000000` |
| 300 | 779 | all 10 | default | 4 of 10 | 0.9% | 13 s | 13 s | `300 10 10` |

The effort is looked at between solves, so the search can run over by up to three. Its memory grows with the effort that's spent. The default may leave you with `:undecided`:
- **If the problem is much larger.** It does so on some full tables of 150 sites, as below.
- **If routes that have to tie force a half that no one edge is to blame for.** Ruling out whole costs then takes effort in proportion to the ranges. A network of 18 edges that's built that way takes 10 ms with costs up to 20. With costs up to 65,535, it's undecided after 5 s and 90 MB.

### Full tables
These are from test/tables.stet. Every link of a backbone costs 10, and nearly every ordered pair of sites has a route with a lead of 1. The search leaves out a route that's a part of another with at least its lead, or a reverse of one if all edges are two-way. So with fractions, none of these took more than 1.5 times as long as a table that was thinned by hand.

| Sites | Routes | Median time | Worst time | Arguments |
|-:|-:|-:|-:|-|
| 100 | about 9,000 | 0.3 s | 1.1 s | `100 10` |
| 150 | about 19,000 | 2 s | 5 s | `150 10` |

These are from test/whole_tables.stet, for whole costs at the default effort:

| Sites | Settled | Undecided | Median gap | Worst gap | Median time | Worst time | Arguments |
|-:|-:|-:|-:|-:|-:|-:|-|
| 50 | 18 of 20 | 0 | 0 | 1.4% | 0.8 s | 9 s | `50 20` |
| 100 | 0 of 20 | 0 | 1.9% | 4.4% | 9 s | 14 s | `100 20` |
| 150 | 0 of 10 | 2 | 3.6% | 6.0% | 13 s | 17 s | `150 10` |

In a longer run, each of 300 tables of 100 sites came within 10% of its floor.

### Costs in steps
These are backbones of the same kind, at the default effort. Links that aren't locked are allowed from one step to 65,535, and costs by length are rounded up to the step. Every one got costs in steps, and those of 300 sites took 25 MB.

| Sites | Current costs | Step | Lead | Settled | Worst gap | Median time | Worst time | Arguments |
|-:|-|-:|-:|-:|-:|-:|-:|-|
| 60 | all 10 | 5 | 5 | 100 of 100 | 0 | 0.01 s | 0.07 s | `60 10 100 5 5 0` |
| 60 | all 10 | 5 | 1 | 100 of 100 | 0 | 0.01 s | 0.04 s | `60 10 100 5 1 0` |
| 60 | all 10 | 10 | 1 | 100 of 100 | 0 | 0.01 s | 0.1 s | `60 10 100 10 1 0` |
| 150 | all 10 | 5 | 5 | 100 of 100 | 0 | 0.2 s | 7 s | `150 10 100 5 5 0` |
| 150 | all 10 | 5 | 1 | 100 of 100 | 0 | 0.2 s | 7 s | `150 10 100 5 1 0` |
| 150 | by length | 10 | 1 | 100 of 100 | 0 | 0.2 s | 5 s | `150 0 100 10 1 0` |
| 300 | all 10 | 5 | 1 | 5 of 10 | 4.1% | 12 s | 13 s | `300 10 10 5 1 0` |

A lead that's smaller than the step is no harder, since the search rounds it up to what costs in steps would have to give. Where an unlocked cost misses the step, it first has to decide whether that cost stays or moves, so many of those make the gaps much wider. These have a step of 5 and leads of 1, and each cost is 10 or else 11 to 14:

| Sites | Costs that miss the step | Settled | Undecided | Median gap | Worst gap | Worst time | Arguments |
|-:|-:|-:|-:|-:|-:|-:|-|
| 60 | 5% | 19 of 20 | 0 | 0 | 0.5% | 9 s | `60 10 20 5 1 5` |
| 60 | all | 3 of 20 | 0 | 4% | 15% | 11 s | `60 10 20 5 1 100` |
| 150 | 5% | 2 of 20 | 0 | 6% | 11% | 13 s | `150 10 20 5 1 5` |
| 150 | all | 0 of 20 | 0 | 28% | 49% | 13 s | `150 10 20 5 1 100` |

Small networks are nearly always settled within milliseconds, whatever their costs and the step. Of a dozen edges with costs and ranges up to 20, the slowest that a search for slow ones found took 0.9 s.

**With wide ranges, that can't be promised.** Several routes that have to tie, or whose leads leave no room, can together rule out costs in steps where no one rival does. The search then takes effort in proportion to the ranges. Among drawn networks that were full of ties, with ranges up to 65,535, all of 100,000 with six edges were settled at once. With eight edges, 2 in 50,000 took seconds, and with twelve, the default effort left 5 in 30,000 unsettled. Narrow the ranges if you meet one.
