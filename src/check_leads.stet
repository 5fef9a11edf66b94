// Checks that a route has its lead, given distances from its start that leave no shortcut. This is
// proved, and doesn't trust the search that put up the fences.
//
// Any other path joins its route for good at some node, by an edge that isn't the route's. If it
// has no loop, it avoids the rest of the route until then. So it's enough to show, for each node of
// the route, that getting there in that way costs the lead more than the route does.

import big { Integer }
import ./atlas { Approach, Fence }
import ./check_distances { leave_no_shortcut, no_walk_is_a_shortcut }
import ./costs { Costs }
import ./network { Edge, Path }
import ./rules { has_its_lead, is_alternative, is_walk, length, price, revisits_a_node }

pub fn edges_by_node(edges: [Edge]) -> Map<Text, List<Size>> {
  claim lists_every_edge(result, edges)

  var touching = Map<Text, List<Size>>()
  for index, edge in edges {
    invariant every at in 0..index {
      is_listed(touching, edges[at].from, at) and is_listed(touching, edges[at].to, at)
    }

    touching.get_or_insert(edge.from, []).push(index)
    touching.get_or_insert(edge.to, []).push(index)
  }

  touching
}

spec fn is_listed(touching: Map<Text, List<Size>>, node: Text, edge: Int) -> Bool {
  touching.get(node) is some(listed) and any index in listed { index == edge }
}

pub spec fn lists_every_edge(touching: Map<Text, List<Size>>, edges: [Edge]) -> Bool {
  every index, edge in edges {
    is_listed(touching, edge.from, index) and is_listed(touching, edge.to, index)
  }
}

// A leg is an edge's position along the route, and there's an approach for each.
pub fn confirms_lead(
  route: Path,
  approaches: [Approach],
  edges: [Edge],
  touching: Map<Text, List<Size>>,
  costs: Costs,
  distances: Map<Text, Integer>,
) -> Bool {
  proved require leave_no_shortcut(edges, costs, distances), lists_every_edge(touching, edges)
  claim if result { has_its_lead(route, edges, costs) }

  if not route.runs_along(edges) or route.has_loop() { return false }
  if not (distances.get(route.start()) is some(origin) and origin.is_zero()) { return false }

  var needed = costs.denominator.mul_int(route.lead)
  for leg, edge in route.edges {
    invariant needed.value()
      == length(costs, route.edges[..leg]) + route.lead * costs.denominator.value()

    // No path can join the route at any node so far without losing by the lead.
    invariant every earlier in 0..leg { is_dear_to_join(route, earlier, edges, costs) }

    needed = needed.add(costs.numerators[edge])
    :clear(fence) = approaches[leg] else return false
    least = fence.get(route.nodes[leg + 1]) else return false
    if least.compare(needed) < 0 or fence.has(route.start()) { return false }
    if not confirms_fence(fence, route, leg, edges, touching, costs, distances) { return false }
    prove every walk: Path {
      every count in 0..=walk.edges.size {
        if keeps_off(walk, count, route, leg, edges) and walk.nodes[count] == route.nodes[leg + 1] {
          least.value() <= length(costs, walk.edges[..count])
        }
      }
    } by {
      fence_holds(walk, count, fence, route, leg, edges, costs, distances)
    }

    prove is_dear_to_join(route, leg, edges, costs)
  }

  prove every other: Path {
    if is_alternative(other, route, edges) {
      length(costs, route.edges) + route.lead * costs.denominator.value()
        <= length(costs, other.edges)
    }
  } by {
    loses_where_it_joins(other, other.edges.size, route, route.edges.size, edges, costs)
  }

  true
}

fn confirms_fence(
  fence: Fence,
  route: Path,
  leg: Size,
  edges: [Edge],
  touching: Map<Text, List<Size>>,
  costs: Costs,
  distances: Map<Text, Integer>,
) -> Bool {
  proved require leg < route.edges.size, lists_every_edge(touching, edges)
  claim if result { has_no_gap(fence, route, leg, edges, costs, distances) }

  rest = route.nodes[leg + 1..]
  for node, least in fence {
    invariant every done, bound in fence {
      _rest.has(done) or every index in 0..edges.size {
        guards(done, bound.value(), index, fence, route, leg, edges, costs, distances)
      }
    }

    listed = touching.get(node) else return false
    for at, index in listed {
      invariant every earlier in listed[..at] {
        guards(node, least.value(), earlier, fence, route, leg, edges, costs, distances)
      }

      if index == route.edges[leg] and node == route.nodes[leg + 1] { continue }
      (edge, needed) = (edges[index], least.sub(costs.numerators[index]))
      if edge.to == node and is_too_near(edge.from, needed, rest, fence, distances) { return false }
      if edge.is_two_way
          and edge.from == node
          and is_too_near(edge.to, needed, rest, fence, distances) {
        return false
      }
    }
  }

  true
}

fn is_too_near(
  node: Text,
  needed: Integer,
  rest: [Text],
  fence: Fence,
  distances: Map<Text, Integer>,
) -> Bool {
  claim result != is_far(node, needed.value(), rest, fence, distances)

  distance = distances.get(node) else return false
  if distance.compare(needed) >= 0 { return false }
  if fence.get(node) is some(least) and least.compare(needed) >= 0 { return false }
  not rest.has(node)
}

// A path that avoids the rest of the route can't reach this node for less than is needed.
spec fn is_far(
  node: Text,
  needed: Int,
  rest: [Text],
  fence: Fence,
  distances: Map<Text, Integer>,
) -> Bool {
  distance = distances.get(node) else return true
  distance.value() >= needed
    or (fence.get(node) is some(least) and least.value() >= needed)
    or rest.has(node)
}

spec fn guards(
  node: Text,
  least: Int,
  index: Int,
  fence: Fence,
  route: Path,
  leg: Int,
  edges: [Edge],
  costs: Costs,
  distances: Map<Text, Integer>,
) -> Bool {
  if not (0 <= leg < route.edges.size and 0 <= index < edges.size) { return true }
  if index == route.edges[leg] and node == route.nodes[leg + 1] { return true }
  (edge, rest, needed) = (edges[index], route.nodes[leg + 1..], least - price(costs, index))
  (edge.to != node or is_far(edge.from, needed, rest, fence, distances))
    and (not edge.is_two_way
      or edge.from != node
      or is_far(edge.to, needed, rest, fence, distances))
}

// Every edge into the fence, but for the route's own, comes from a node that's far enough away.
spec fn has_no_gap(
  fence: Fence,
  route: Path,
  leg: Int,
  edges: [Edge],
  costs: Costs,
  distances: Map<Text, Integer>,
) -> Bool {
  every node, least in fence {
    every index in 0..edges.size {
      guards(node, least.value(), index, fence, route, leg, edges, costs, distances)
    }
  }
}

// The walk starts where the route does. For `count` legs it keeps off the part of the route that
// follows this leg, and doesn't end by taking this leg.
spec fn keeps_off(walk: Path, count: Int, route: Path, leg: Int, edges: [Edge]) -> Bool {
  is_walk(walk, edges)
    and walk.nodes[0] == route.nodes[0]
    and 0 <= count <= walk.edges.size
    and 0 <= leg < route.edges.size
    and (every i in 0..count { not route.nodes[leg + 1..].has(walk.nodes[i]) })
    and (count == 0
      or walk.nodes[count] != route.nodes[leg + 1]
      or walk.edges[count - 1] != route.edges[leg])
}

spec fn is_dear_to_join(route: Path, leg: Int, edges: [Edge], costs: Costs) -> Bool {
  every walk: Path {
    every count in 0..=walk.edges.size {
      if keeps_off(walk, count, route, leg, edges) and walk.nodes[count] == route.nodes[leg + 1] {
        length(costs, route.edges[..leg + 1]) + route.lead * costs.denominator.value()
          <= length(costs, walk.edges[..count])
      }
    }
  }
}

proof fn fence_holds(
  walk: Path,
  count: Int,
  fence: Fence,
  route: Path,
  leg: Int,
  edges: [Edge],
  costs: Costs,
  distances: Map<Text, Integer>,
) {
  require keeps_off(walk, count, route, leg, edges), not fence.has(route.nodes[0])
  require leave_no_shortcut(edges, costs, distances),
    has_no_gap(fence, route, leg, edges, costs, distances)
  require distances.get(route.nodes[0]) is some(origin) and origin.value() == 0
  claim if fence.get(walk.nodes[count]) is some(least) {
    least.value() <= length(costs, walk.edges[..count])
  }

  decreases count

  if count > 0 and fence.get(walk.nodes[count]) is some(least) {
    prove guards(
      walk.nodes[count],
      least.value(),
      walk.edges[count - 1],
      fence,
      route,
      leg,
      edges,
      costs,
      distances,
    )
    no_walk_is_a_shortcut(walk, count - 1, edges, costs, distances)
    fence_holds(walk, count - 1, fence, route, leg, edges, costs, distances)
  }
}

// The other path is at the same node after `count` legs as the route is after `join`, and has so
// far kept off the route's later nodes.
proof fn loses_where_it_joins(
  other: Path,
  count: Int,
  route: Path,
  join: Int,
  edges: [Edge],
  costs: Costs,
) {
  require is_walk(route, edges),
    not revisits_a_node(route),
    is_walk(other, edges),
    not revisits_a_node(other)
  require 0 <= count <= other.edges.size, 0 <= join <= route.edges.size
  require other.nodes[0] == route.nodes[0], other.nodes[count] == route.nodes[join]
  require every i in 0..count { not route.nodes[join..].has(other.nodes[i]) }
  require other.edges[..count] != route.edges[..join]
  require every leg in 0..route.edges.size { is_dear_to_join(route, leg, edges, costs) }
  claim length(costs, route.edges[..join]) + route.lead * costs.denominator.value()
    <= length(costs, other.edges[..count])
  decreases join

  if other.edges[count - 1] == route.edges[join - 1] {
    loses_where_it_joins(other, count - 1, route, join - 1, edges, costs)
  }
}
