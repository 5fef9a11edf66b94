// Laws that follow from the claims of `solve`, each about a harm that must never happen. This file
// is only here for its proofs, and the package's users can't import it.

import ./routeweights { Costs, Edge, Path, solve }
import ./src/rules { favors, is_shortest, movement, price, total_change }

// If the routes are already shortest, nothing is changed, and they're never called impossible.
pub fn leaves_good_costs_alone(edges: [Edge], routes: [Path]) -> ProofOnly<Bool> {
  claim if succeeds { result }

  current = Costs.current(edges)
  outcome = solve(edges, routes)
  spec is_good = every route in routes { is_shortest(route, edges, current) }
  prove if is_good { favors(current, edges, routes) }
  prove total_change(current, edges) == 0
  :adjusted(adjustment) = outcome else return proof_only(not is_good)
  prove if is_good { total_change(adjustment.costs, edges) <= 0 }
  prove if is_good {
    every index in 0..edges.size { movement(adjustment.costs, edges, index) == 0 }
  }

  proof_only(
    not is_good
      or (adjustment.changes.is_empty() and every index, edge in edges {
        price(adjustment.costs, index) == edge.cost * adjustment.costs.denominator.value()
      })
  )
}

// An operator who applies the list of changes never touches a locked edge.
pub fn never_lists_a_locked_edge(edges: [Edge], routes: [Path]) -> Bool {
  claim if succeeds { result }

  :adjusted(adjustment) = solve(edges, routes) else return true
  adjustment.changes.all(change => edges[change.edge].allowed is not :locked)
}
