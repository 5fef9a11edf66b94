# routeweights
Adjusts edge costs as little as possible so that given routes become the shortest, or shows that no costs could favor them all.

You supply the current costs, the range that each may take, and the paths that you want. The package finds rival paths that beat yours, forbids them to win, and solves again for the smallest total change, until no rival wins. All of its arithmetic is exact.

## Using it
Add it to your project with `stet add PATH/TO/THIS/FOLDER net/routeweights`.

```stet
import net/routeweights { Edge, Path, report, solve }

fn main() {
  edges = [
    Edge { from: "A", to: "B", cost: 9, allowed: :between(7, 20) },
    Edge { from: "A", to: "X", cost: 2, allowed: :locked },
    Edge { from: "X", to: "B", cost: 2, allowed: :between(1, 5), is_two_way: true },
  ]

  routes = [Path.through(edges, ["A", "B"])]
  outcome = solve(edges, routes)
  Console.print(report(outcome, edges, routes))
}
```
```
Change 2 costs, by 5 in all.
Set edge 0 (A > B) from 9 to 7, or else:
  A > X > B beats route 0 (A > B)
Set edge 2 (X <> B) from 2 to 5, or else:
  A > X > B beats route 0 (A > B)
```

Edges and routes are known by their positions in your lists. demo/main.stet is a longer example, with a conflict.

| Call | What it does |
|-|-|
| `Path.through(edges, nodes)` | Makes a path from its nodes. To choose among parallel edges, write `Path { nodes, edges }` instead. |
| `solve(edges, routes)` | Returns `:adjusted(Adjustment)` or `:impossible(Conflict)`. It fails with an `InputError` if a range is negative, a current cost is outside its range, or a route is broken or visits a node twice. |
| `report(outcome, edges, routes)` | Puts either outcome into words. |

An **Adjustment** has the new `costs`, the `total_change`, and the `changes`. Each change has its `edge`, `old_cost` and `new_cost`, and `rivals` that made it necessary: with the other costs as given, each of those would beat its route if this change were undone, even in part. Other paths might too, so closing off those rivals may not save the change. Where several answers tie for the smallest change, you get one of them, and always the same one.

A **Conflict** has `reasons`, which are rivals of which one always wins, each with a `weight`, and `limits`, which are the locks and ends of ranges that stand in the way. It may not be the smallest such set, or the only one. To keep all your routes, you have to loosen at least one of those limits, and one may not be enough.

- **New costs can be fractions,** and in large problems they often are, even where whole numbers would do as well. `costs.of_edge(i)` and `costs.of_path(path)` give a `Fraction`, and `costs.to_ints()` gives whole numbers if they all are. Don't round them, since a rival could then win. If only the ratios matter to your system, `costs.numerators` are whole numbers that favor the same routes, but they're `costs.denominator` times as large, locked edges included.
- **A route may tie with its rivals.** It's a shortest path, and may not be the only one.

## What's proved, and what isn't
The search for an answer isn't proved. `solve` checks the answer on every call, and panics rather than return one that fails. The checks are proved, so any answer that it returns has the properties below.

For an adjustment:
- No path between a route's ends is cheaper than the route, under the new costs.
- Locked edges keep their costs, and the others are in range.
- No allowed costs that favor the routes are a smaller total change, whether whole or fractional.
- If the routes are already shortest, the answer is an adjustment that changes nothing.
- `changes` has every edge whose cost moved and no others, once each and in order, with the right costs, and `total_change` is right.
- Every change names at least one rival. Each is a real path that ties with its route, and would beat it if any part of that one change were undone.

For a conflict:
- No allowed costs favor all the routes. Its rivals are real paths, and under any allowed costs, one of them wins.
- Every weight is positive. Counting each reason by its weight, the routes cost more in all than their rivals, under any costs that keep just the listed limits and aren't negative.
- No limit is missing: whatever you do to the costs, locks and ranges of edges that it doesn't name, you won't get an adjustment.
- No limit is idle or points the wrong way. Each is its edge's own lock or end of range, and moving that cost the way that it can't go would narrow that weighted gap. For a lock, one of the two ways would. None only keeps a cost from going below 0. They're listed once each, in order.

These are proved outright, for calls that don't panic:
- `solve` refuses just the input that's described above, and its error names an edge or route that has that fault.
- `Path.through` succeeds just when it's given a node, and exactly one edge leads from each node to the next. Its path follows those nodes.
- `of_edge`, `of_path` and `to_ints` give the right values, and `to_ints` gives none only if a cost isn't a whole number that fits in an Int.

src/rules.stet defines the terms, without calling the code that they judge. The claims on `solve` are in routeweights.stet, and the laws that follow from them are in proved.stet.

These are only tested:
- That the search always ends, with an answer that passes the checks. It's compared with trying every cost on tiny networks, and with trying every path on small ones. It's also run on larger ones that are full of ties or have huge costs, where test/audit.stet goes over the rivals and limits with arithmetic of its own.
- That a rival takes just one detour from its route, and isn't named twice for one change or conflict.
- That fractions are in lowest terms.
- That the report's words for a rival fit just that path. Its other words are tested by example, as are those of the errors, and which `PathError` is given.

## Speed
The time depends mostly on how many costs have to change, and on how many paths nearly tie. There's no limit on size. These are grids of two-way streets from test/large.stet, on one core:

| Edges | Routes | Current costs | Costs changed | Time | Arguments |
|-:|-:|-|-:|-:|-|
| 1,012 | 100 | 1 to 100 | 173 | 2 s | `23 100 100 50` |
| 1,984 | 200 | 1 to 100 | 345 | 18 s | `32 200 100 50` |
| 9,940 | 200 | 1 to 100 | 256 | 10 s | `71 200 100 10` |
| 1,012 | 100 | all 1 | 225 | 13 s | `23 100 1 9` |
| 1,984 | 200 | all 1 | 511 | 72 s | `32 200 1 9` |

Routes that are already shortest take a few searches for each start, so thousands of them are confirmed in under a second. But a single route can be slow:
- **If it's far from shortest, and very many paths tie.** A route round three sides of a grid whose edges all cost 1 takes 0.2 s with 364 edges, 21 s with 760 and 68 s with 1,104.
- **If it's very long, and beaten all along its length.** Each rival is a whole path, so a route of 2,000 edges with a shortcut beside each takes 8 s and 400 MB. Twice the length takes four times the memory, and about eight times as long.

To put a limit on the time, call `solve` inside `tasks.isolated`, as test/growth.stet does.
