# routeweights
Adjusts edge costs as little as possible so that given routes become the shortest, or shows that no costs could favor them all.

You supply the current costs, the range that each may take, and the paths that you want. The package finds rival paths that beat yours, forbids them to win, and solves again for the smallest total change, until no rival wins. All of its arithmetic is exact.

## Using it
Add it to your project with `stet add PATH/TO/THIS/FOLDER net/routeweights`.

```stet
import net/routeweights { Edge, Path, report, solve }

fn main() {
  edges = [
    Edge { from: "A", to: "B", cost: 9, allowed: :between(7, 20) },
    Edge { from: "A", to: "X", cost: 2, allowed: :locked },
    Edge { from: "X", to: "B", cost: 2, allowed: :between(1, 5), is_two_way: true },
  ]

  routes = [Path.through(edges, ["A", "B"])]
  outcome = solve(edges, routes)
  Console.print(report(outcome, edges, routes))
}
```
```
Change 2 costs, by 5 in all.
Set edge 0 (A > B) from 9 to 7, or else:
  A > X > B beats route 0 (A > B)
Set edge 2 (X <> B) from 2 to 5, or else:
  A > X > B beats route 0 (A > B)
```

Edges and routes are known by their positions in your lists. demo/main.stet is a longer example, with a conflict.

| Call | What it does |
|-|-|
| `Path.through(edges, nodes)` | Makes a path from its nodes. To choose among parallel edges, write `Path { nodes, edges }` instead. |
| `solve(edges, routes)` | Returns `:adjusted(Adjustment)` or `:impossible(Conflict)`. It fails with an `InputError` if a range is negative, a current cost is outside its range, or a route is broken or visits a node twice. |
| `report(outcome, edges, routes)` | Puts either outcome into words. |

An **Adjustment** has the new `costs`, the `total_change`, and the `changes`. Each change has its `edge`, `old_cost` and `new_cost`, and the `rivals` that made it necessary: with the other costs as given, each of those would beat its route if this change were undone, even in part. Where several answers tie for the smallest change, you get one of them, and always the same one.

A **Conflict** has `reasons`, which are rivals of which one always wins, and `limits`, which are the locks and ends of ranges that stand in the way. It may not be the smallest such set, or the only one.

- **New costs can be fractions,** and in large problems they often are. `costs.of_edge(i)` and `costs.of_path(path)` give a `Fraction`, and `costs.to_ints()` gives whole numbers if they all are. Don't round them, since a rival could then win. If only the ratios matter to your system, `costs.numerators` are whole numbers that favor the same routes, but they're `costs.denominator` times as large, locked edges included.
- **A route may tie with its rivals.** It's a shortest path, and may not be the only one.

## What's proved, and what isn't
`solve` checks its answer on every call, and panics rather than return one that fails the check. It's proved that any answer which it returns has these properties:
- No path between a route's ends is cheaper than the route, under the new costs.
- Locked edges keep their costs, and the others are in range.
- No allowed costs that favor the routes are a smaller total change, whether whole or fractional.
- If the routes are already shortest, the answer is an adjustment that changes nothing.
- `changes` has every edge whose cost moved and no others, with the right costs, and `total_change` is right.
- If the answer is `:impossible`, no allowed costs favor all the routes. Its rivals are real paths, and under any allowed costs, one of them wins.

src/rules.stet defines the terms, and the claims are in routeweights.stet and proved.stet.

These are only tested:
- That the search always ends, with an answer that passes the check. It's compared with trying every cost on tiny networks, and run on larger ones that are full of ties or have huge costs.
- The rivals that are listed for each change, the limits that are listed for a conflict, and the report's words.
- Which input is refused. It's proved that nothing but the input's validation makes `solve` fail.

## Speed
The time depends mostly on how many costs have to change, and on how many paths nearly tie. There's no limit on size. These are grids of two-way streets from test/large.stet, on one core:

| Edges | Routes | Current costs | Costs changed | Time |
|-:|-:|-|-:|-:|
| 1,012 | 100 | 1 to 100 | 173 | 0.7 s |
| 1,984 | 200 | 1 to 100 | 345 | 8 s |
| 9,940 | 200 | 1 to 100 | 115 | 2 s |
| 1,012 | 100 | all 1 | 178 | 4 s |
| 1,984 | 200 | all 1 | 392 | 86 s |
