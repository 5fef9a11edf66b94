// Cuts, which confine a fit to a part of the allowed costs.

import ./costs { Costs }
import ./network { Allowed, Edge }
import ./rules { is_allowed, is_in_steps, permits, price }
import ./rungs { Step, rung_at_least, rung_at_most }

// An edge's cost is at least this value, or else at most this value.
pub data Cut { edge: Size, is_at_least: Bool, value: Int }

// Returns the cut that has all of the edge's other rungs.
pub fn Cut.opposite(self, edge: Edge, step: Step) -> Cut {
  value = if @is_at_least {
    rung_at_most(@value - 1, edge, step)
  } else {
    rung_at_least(@value + 1, edge, step)
  }

  Cut { edge: @edge, is_at_least: not @is_at_least, value }
}

// The cut goes last, and replaces any like it, so that the list stays short however many are made.
pub fn with_cut(cuts: [Cut], cut: Cut) -> List<Cut> {
  claim every costs: Costs {
    if keeps_to(costs, cuts) and is_inside(costs, cut) { keeps_to(costs, result) }
  }

  cuts.filter(other => other.edge != cut.edge or other.is_at_least != cut.is_at_least) + [cut]
}

// Returns the edges with the cuts' ranges, and each cost moved as far as it must to be in range.
// Each range starts and ends on a rung, so a cost that's between rungs has one on either side.
pub fn narrow(edges: [Edge], cuts: [Cut], step: Step) -> List<Edge> {
  claim result.size == edges.size
  claim every costs: Costs {
    if is_in_steps(costs, edges, step) and is_allowed(costs, edges) and keeps_to(costs, cuts) {
      lies_beyond(costs, result, edges)
        and is_in_steps(costs, result, step)
        and is_allowed(costs, result)
    }
  }

  var narrowed = edges.map(edge => from_rung_to_rung(edge, step))
  for cut in cuts {
    edit edge = narrowed[cut.edge]
    if cut.is_at_least {
      edge.allowed = :between(cut.value, edge.highest())
      edge.cost = max(edge.cost, cut.value)
    } else {
      edge.allowed = :between(edge.lowest(), cut.value)
      edge.cost = min(edge.cost, cut.value)
    }
  }

  narrowed
}

fn from_rung_to_rung(edge: Edge, step: Step) -> Edge {
  :between(lowest, highest) = edge.allowed else return edge
  allowed: Allowed = :between(rung_at_least(lowest, edge, step), rung_at_most(highest, edge, step))
  Edge { ..edge, allowed }
}

// The costs are in the narrowed ranges, and the way to each passes through its narrowed edge's
// cost.
pub spec fn lies_beyond(costs: Costs, narrowed: [Edge], edges: [Edge]) -> Bool {
  narrowed.size == edges.size and every index, edge in narrowed {
    permits(edge, price(costs, index), 1)
      and (edges[index].cost <= edge.cost <= price(costs, index)
        or price(costs, index) <= edge.cost <= edges[index].cost)
  }
}

pub spec fn is_inside(costs: Costs, cut: Cut) -> Bool {
  if cut.is_at_least {
    price(costs, cut.edge) >= cut.value
  } else {
    price(costs, cut.edge) <= cut.value
  }
}

pub spec fn keeps_to(costs: Costs, cuts: [Cut]) -> Bool {
  every cut in cuts { is_inside(costs, cut) }
}
