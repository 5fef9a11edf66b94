# routeweights
This package adjusts the costs of a network's edges as little as possible, so that the routes you want become the shortest ones. If no costs could do that, it shows you why. It's for an operator who knows which way traffic should go, but whose routers only accept edge costs.

You give it the current costs, the range that each may take, and your routes. It returns the new costs and, for each change, the rival paths that made it necessary. All of its arithmetic is exact.

## Getting started
In your own Stet project, run `stet add PATH/TO/THIS/FOLDER net/routeweights`. Then put this program in src/main.stet, and run it with `stet run src/main.stet`.

```stet
import net/routeweights { Edge, Path, report, solve }

fn main() {
  edges = [
    Edge { from: "A", to: "B", cost: 9, allowed: :between(7, 20) },
    Edge { from: "A", to: "X", cost: 2, allowed: :locked },
    Edge { from: "X", to: "B", cost: 2, allowed: :between(1, 5), is_two_way: true },
  ]

  routes = [Path.through(edges, ["A", "B"])]
  outcome = solve(edges, routes)
  Console.print(report(outcome, edges, routes))
}
```
```
Change 2 costs, by 5 in all.
Set edge 0 (A > B) from 9 to 7, or else:
  A > X > B beats route 0 (A > B)
Set edge 2 (X <> B) from 2 to 5, or else:
  A > X > B beats route 0 (A > B)
```

For a longer example, with a conflict, run `stet run demo/main.stet` in this folder.

An edge is one-way unless it's marked two-way, and then both directions share one cost. Edges and routes are known by their positions in your lists. To choose among parallel edges, write `Path { nodes, edges }` in place of `Path.through`. You can give a whole routing table, without thinning it.

**A route may tie with its rivals,** unless you give it a *lead*, as in `Path.through(edges, nodes, lead: 1)`. Every other path between its ends then has to cost that much more, unless it visits a node twice. A rival *wins* if it breaks that lead, and costs *favor* your routes if they're allowed and no rival wins.

`solve` fails with an `InputError` if a range is negative, a current cost is outside its range, or a route is broken, visits a node twice or has a negative lead. Otherwise it returns one of two outcomes, and `report` puts either into words.

- `:adjusted(Adjustment)` has the new `costs`, the `changes`, and the `total_change`, which is the sum of how far each cost moves, up or down. Each change has its `edge`, `old_cost`, `new_cost` and `rivals`. Other paths might call for it too, so closing off those rivals may not save the change. Where several answers tie, you always get the same one.
- `:impossible(Conflict)` has `reasons`, which are weighted rivals of which one always wins, and `limits`, which are the locks and ends of ranges that stand in the way. They may not be the smallest such set, or the only one. You have to loosen at least one of those limits, and one may not be enough. If it names none, your leads contradict each other.

**New costs can be fractions,** and in large problems they often are. `costs.of_edge(i)` and `costs.of_path(path)` give a `Fraction`, and `costs.to_ints()` gives whole numbers if they all are. Don't round them, since a rival could then win, but call `solve_whole`. If only the ratios matter to you, `costs.numerators` favor the same routes, but they're `costs.denominator` times as large, locked edges included.

## Whole costs and round numbers
`solve_whole(edges, routes, effort = default_effort, step = 1)` makes every new cost a multiple of the *step*, so by default they're whole. Ranges and leads needn't be multiples of it. In this example, a step of 1 would set X to B to 11.

```stet
import net/routeweights { Edge, Path, report_whole, solve_whole }

fn main() {
  edges = [
    Edge { from: "A", to: "B", cost: 20, allowed: :locked },
    Edge { from: "A", to: "X", cost: 10, allowed: :locked },
    Edge { from: "X", to: "B", cost: 10, allowed: :between(1, 42) },
  ]

  routes = [Path.through(edges, ["A", "B"], lead: 1)]
  outcome = solve_whole(edges, routes, step: 5)
  Console.print(report_whole(outcome, edges, routes))
  if outcome is :whole(found) and found.adjustment.costs.to_ints() is some(costs) {
    Console.print("The routers get {costs}.")
  }
}
```
```
Change 1 cost, by 5 in all.
That's the smallest change that costs in steps of 5 allow.
Set edge 2 (X > B) from 10 to 15, or else:
  A > X > B breaks the lead of 1 for route 0 (A > B)
The routers get [20, 10, 15].
```

**A current cost that misses the step may stay as it is.** Costs are *in steps* if each is a multiple of the step or is unchanged. To have every cost be a multiple, round the current ones before you ask, which makes the search much faster too.

| Outcome | What it means |
|-|-|
| `:whole(WholeAdjustment)` | Its `adjustment` is in steps, and no costs in steps could change less than its `floor`. `is_smallest()` says whether the total equals the floor. |
| `:impossible(Conflict)` | Not even fractions would do. It's the conflict that `solve` gives. |
| `:needs_fractions(Adjustment)` | No costs in steps would do. The adjustment is the one that `solve` gives, which may be whole and still miss the step. |
| `:undecided(Adjustment)` | The effort ran out before costs in steps were found or ruled out. The adjustment is again the one that `solve` gives. |

The *effort* counts work and not time, so the same call always gives the same answer. `default_effort` is 250,000,000, which takes 9 to 14 s on a backbone if it's all needed. The best fractional costs take no effort, so at 0 you get costs just when those are in steps. More effort never gives a worse answer, and enough of it settles any problem.

A negative effort or a step below 1 panics. An outcome records its step as `outcome.step()`, which `==` ignores. You needn't pass `step` to `report_whole`, and it panics if you pass another one, even for a conflict.

## What's proved, and what's only tested
The search for an answer isn't proved. `solve` and `solve_whole` check the answer on every call, and panic rather than return one that fails. The checks are proved, so any outcome that they return has these properties.

- **The routes get their leads.** Under the new costs, no path between a route's ends is cheaper than the route, and no other path without a loop comes within its lead. Locked edges keep their costs, and the others are in range.
- **The changes are listed truly.** `changes` has just the edges that moved, once each and in order, with the right costs and total.
- **Every change is needed.** It names at least one rival, and each is another path without a loop that would win if any part of that one change were undone. With a step above 1, it would win if the change were taken back by one step, or in full.
- **`solve` gives the smallest change,** whether whole or fractional, and changes nothing if every lead is already met. An adjustment that comes in place of whole costs is the smallest too. Turning every edge and route round changes neither the total nor whether there's a conflict.
- **The verdicts of `solve_whole` are true,** at any effort. The costs in `:whole` are in steps. No costs in steps that favor the routes change less than its floor, which is never below the smallest fractional total. It says `:needs_fractions` only if no costs in steps would do, and gives a conflict just when `solve` does. The outcome records your step.
- **A conflict is real.** Under any allowed costs, one of its rivals wins. Counting each by its positive weight, the routes and their leads come to more than the rivals, under any costs that keep just the listed limits and aren't negative. So changing edges that it doesn't name never gets you an adjustment.
- **Every limit in a conflict is in the way.** Moving that edge's cost past it brings those two totals closer, and for a lock, one of the two directions does. Limits are listed once each, in order, and none only keeps a cost from going below 0.

Three things are proved outright, for calls that don't panic. Just the input that's described above is refused, with an error that names an edge or route that has that fault. `Path.through` gives the path and lead that you asked for, just when it's given a node and exactly one edge leads from each node to the next. And `of_edge`, `of_path` and `to_ints` give the right values.

The rest is only tested, by example, against a slow model that tries every path and cost, and by an audit of larger problems:
- The search always ends, with an answer that passes the checks.
- More effort never gives a larger total, a lower floor or `:undecided` in place of an answer, and enough settles the problem.
- `solve_whole` passes on the very conflict or fractions that `solve` gives, and returns its costs if they're in steps. So it too changes nothing if every lead is met.
- A rival takes just one detour from its route, and isn't named twice for one change or conflict. Fractions are in lowest terms.
- The words of reports and errors are right, and so is the choice of `PathError`.
- The default effort settles a dozen edges with costs and ranges up to 20, with any step. In under a minute, it comes within 2% of the floor on a backbone of 150 sites and 150 routes, or of 60 and 60 with every cost at 10 and a step and leads of 5. It comes within 10% on a full table of 100 sites.
- Routes to one place take at most three times as long as the same routes from it, and a full table at most twice as long as a thinned one.

## Speed and limits
There's no limit on size. The time depends mostly on how many costs have to change, and on how many paths nearly tie. Thousands of routes that are already shortest are confirmed in under a second, if each leads from or to one of a few places.

These times are for one core at the default effort, and a busy machine may take twice as long. The *gap* is how far a total is above its floor. To repeat a row, build its script from test/ and run that with the arguments, as in `stet build test/large.stet -o tmp/large && tmp/large 23 100 100 50`. Each script's first lines say what its arguments mean.

| Costs | Problem | Median time | Worst time | Worst gap | Script | Arguments |
|-|-|-:|-:|-:|-|-|
| Fractions | A grid of 1,012 edges and 100 routes | 0.5 s | | | large | `23 100 100 50` |
| Fractions | A grid of 9,940 edges and 200 routes | 4 s | | | large | `71 200 100 10` |
| Fractions | A grid of 1,984 edges that all cost 1, and 200 routes | 19 s | | | large | `32 200 1 9` |
| Fractions | Routes from 3,000 sites to one hub | 3 s | | | hubs | `3000` |
| Fractions | Full tables of 150 sites, with about 19,000 routes | 2 s | 5 s | | tables | `150 10` |
| Whole | Backbones of 150 sites and 150 routes | 0.2 s | 14 s | 0.2% | backbones | `150 10 100` |
| Whole | Backbones of 300 sites and 300 routes | 13 s | 13 s | 0.9% | backbones | `300 10 10` |
| Whole | Full tables of 100 sites | 9 s | 14 s | 4.4% | whole_tables | `100 20` |
| Whole | Full tables of 150 sites, of which 2 in 10 are undecided | 13 s | 17 s | 6% | whole_tables | `150 10` |
| Fives | Backbones of 150 sites | 0.2 s | 7 s | 0 | backbones | `150 10 100 5 1 0` |
| Fives | The same, where every current cost misses the step | | 13 s | 49% | backbones | `150 10 20 5 1 100` |

**The effort doesn't limit `solve`,** or the part of `solve_whole` that finds the fractional costs. To limit the time, make the call inside `tasks.isolated`, as test/support/timing.stet does. Even a single route can be slow:
- It's slow if it's far from shortest and very many paths tie. A route round three sides of a grid whose edges all cost 1 takes 7 s with 760 edges, and 32 s with 1,104.
- It's slow if it's very long, and beaten all along its length. A route of 2,000 edges with a shortcut beside each takes 3 s and 480 MB. Twice the length takes four times the memory, and about eight times as long.

**The default effort may leave a wide gap, or `:undecided`,** in four cases:
- The problem is large, as a full table of 150 sites is.
- Many unlocked costs miss the step, as in the table's last row.
- The step is far above the current costs. With costs of 1 and a step of 10, backbones of 60 sites got totals of 1.4 to 2 times their floors.
- The ranges are wide, and several routes have to tie or have leads that leave no room. The search then takes effort in proportion to the ranges, so narrow them if you can. Among drawn networks that were full of ties, with ranges up to 65,535, 2 in 50,000 with eight edges took seconds, and 5 in 30,000 with twelve weren't settled. One of 18 edges that's built that way is undecided after 5 s and 90 MB.

The effort is looked at between solves, so the search can run over by up to three of them. Its memory grows with the effort that's spent, and was about 25 MB on backbones of 300 sites.

## Working on the package
Run `stet prove --thorough` and `stet test --thorough --scripts` before you commit. The scripts in slow/ spend all of the default effort, so build and run those by hand. NOTES.md has the rules that a change has to keep.

- src/fitting.stet finds the fractional costs, and src/whole.stet goes on to costs in steps.
- The files src/check_*.stet check the answers, and src/frontier.stet keeps the floor. They're proved against the terms in src/rules.stet. The package's claims are in routeweights.stet, and the laws that follow from them are in proved.stet.
- `solve` is tested in routeweights.tests, and `solve_whole` in src/whole.tests. They share the networks in src/samples.tests and the slow model in src/model.tests.
- The scripts in test/ solve large problems. They share test/support/, and test/audit.stet, which goes over an outcome with arithmetic of its own.
