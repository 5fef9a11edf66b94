// An outcome in words, for the operator.

import ./network { Edge, Path }
import ./outcome { Adjustment, Conflict, Limit, Outcome, WholeAdjustment, WholeOutcome }
import ./rivals { Rival }
import ./rungs { Step }

// The edges and routes have to be those that were solved. The text has no final newline.
pub fn report(outcome: Outcome, edges: [Edge], routes: [Path]) -> Text {
  lines = match outcome {
    :adjusted(adjustment) => adjustment_lines(adjustment, edges, routes)
    :impossible(conflict) => conflict_lines(conflict, edges, routes)
  }

  lines.join("\n")
}

pub fn report_whole(
  outcome: WholeOutcome,
  edges: [Edge],
  routes: [Path],
  step: Step? = none,
) -> Text {
  require step is none or step == outcome.step()

  terms = terms_for(outcome.step())
  lines = match outcome {
    :whole(found) => whole_lines(found, edges, routes, terms)
    :impossible(conflict) => conflict_lines(conflict, edges, routes)
    :needs_fractions(adjustment) => fraction_lines(
      "No {terms.wanted} favor every route, though {terms.finer} would.",
      adjustment,
      edges,
      routes,
      outcome.step(),
    )
    :undecided(adjustment) => fraction_lines(
      "Undecided: the effort ran out before {terms.wanted} were found or ruled out.",
      adjustment,
      edges,
      routes,
      outcome.step(),
    )
  }

  lines.join("\n")
}

// The words for the costs that were asked for, for all the others, and for one of those others.
data Terms { wanted: Text, finer: Text, miss: Text }

fn terms_for(step: Step) -> Terms {
  if step == 1 {
    return Terms { wanted: "whole costs", finer: "fractions", miss: "not whole" }
  }

  Terms {
    wanted: "costs in steps of {step}",
    finer: "finer values",
    miss: "not a multiple of {step}",
  }
}

fn whole_lines(found: WholeAdjustment, edges: [Edge], routes: [Path], terms: Terms) -> List<Text> {
  standing = if found.is_smallest() {
    "That's the smallest change that {terms.wanted} allow."
  } else {
    "That may not be the least. The floor for {terms.wanted} is a change of {found.floor}."
  }

  var lines = adjustment_lines(found.adjustment, edges, routes)
  lines.insert(1, standing)
  lines
}

// These costs are no use to the operator's routers, so nothing here tells her to set them.
fn fraction_lines(
  verdict: Str,
  adjustment: Adjustment,
  edges: [Edge],
  routes: [Path],
  step: Step,
) -> List<Text> {
  (parallel, total, terms) = (parallel_hops(edges), adjustment.total_change, terms_for(step))
  var lines: List<Text> = [
    verdict,
    "There's nothing to apply. With {terms.finer}, the costs would change by {total} in all:",
  ]
  for change in adjustment.changes {
    is_multiple = change.new_cost.to_int() is some(cost) and cost % step == 0
    remark = if is_multiple { "" } else { " ({terms.miss})" }
    move = "from {change.old_cost} to {change.new_cost}{remark}"
    lines.push("  {edge_name(edges, change.edge)} would go {move}, or else:")
    for rival in change.rivals { lines.push("    {defeat(rival, routes, parallel)}") }
  }

  lines
}

fn adjustment_lines(adjustment: Adjustment, edges: [Edge], routes: [Path]) -> List<Text> {
  if adjustment.changes.is_empty() {
    has_leads = routes.any(route => route.lead > 0)
    return [
      if has_leads {
        "Every route already has its lead."
      } else {
        "Every route is already a shortest one."
      },
    ]
  }

  count = adjustment.changes.size.with_noun("cost", "costs")
  parallel = parallel_hops(edges)
  var lines: List<Text> = ["Change {count}, by {adjustment.total_change} in all."]
  for change in adjustment.changes {
    lines.push(
      "Set {edge_name(edges, change.edge)} from {change.old_cost} to {change.new_cost}, or else:"
    )
    for rival in change.rivals { lines.push("  {defeat(rival, routes, parallel)}") }
  }

  lines
}

fn conflict_lines(conflict: Conflict, edges: [Edge], routes: [Path]) -> List<Text> {
  parallel = parallel_hops(edges)
  var lines: List<Text> = ["No allowed costs favor every route. One of these always happens:"]
  for reason in conflict.reasons { lines.push("  {defeat(reason.rival, routes, parallel)}") }
  lines.push(
    if conflict.limits.is_empty() { "No lock or range is to blame." } else { "That's because:" }
  )
  for limit in conflict.limits {
    lines.push("  {edge_name(edges, limit.edge)} {obstacle(limit, edges)}")
  }

  lines
}

// A rival is given by its nodes, and by its edges too if another path visits the same nodes.
fn defeat(rival: Rival, routes: [Path], parallel: Set<Hop>) -> Text {
  path = rival.path
  is_ambiguous = any i in 0..path.edges.size { parallel.has((path.nodes[i], path.nodes[i + 1])) }
  way = if is_ambiguous { " by edges {path.edges}" } else { "" }
  route = routes[rival.route]
  verb = if route.lead > 0 { "breaks the lead of {route.lead} for" } else { "beats" }
  "{path}{way} {verb} route {rival.route} ({route})"
}

// From one node to another.
type Hop = (Text, Text)

// Returns the hops that can be taken by more than one edge.
fn parallel_hops(edges: [Edge]) -> Set<Hop> {
  var counts = Map<Hop, Int>()
  for edge in edges {
    counts.increment((edge.from, edge.to))
    if edge.is_two_way and edge.from != edge.to { counts.increment((edge.to, edge.from)) }
  }

  Set.of(counts.filter_map((hop, count) => if count > 1 { hop } else { none }))
}

fn obstacle(limit: Limit, edges: [Edge]) -> Text {
  edge = edges[limit.edge]
  match limit.obstacle {
    :locked => "is locked at {edge.cost}"
    :cannot_fall => "can't cost less than {edge.lowest()}"
    :cannot_rise => "can't cost more than {edge.highest()}"
  }
}

// The number tells parallel edges apart.
fn edge_name(edges: [Edge], index: Size) -> Text {
  edge = edges[index]
  "edge {index} ({edge.from} {if edge.is_two_way { "<>" } else { ">" }} {edge.to})"
}
