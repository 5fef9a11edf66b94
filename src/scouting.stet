// Decides which searches it takes to find the routes' rivals, and makes them.

import ./costs { Costs }
import ./network { Edge, Path }
import ./rivals { Rival, find_rivals }
import ./rounding { scouting_lead }
import ./rungs { Step }
import ./atlas { Atlas }
import ./thinning { essential_routes }
import ./turning { choose_hubs, search_count, turned, turned_edges }

pub type Scout {
  forward: Beat,

  // The routes to hubs. They and the edges are turned round.
  backward: Beat,

  // About how much work a call of `rivals` takes, and how much they all have so far.
  work_per_call: Int,
  pub readonly work: Int = 0,
}

// Some of the routes, and where each is in the caller's list.
data Beat { atlas: Atlas, routes: List<Path>, positions: List<Size> }

pub fn Scout.new(edges: [Edge], routes: [Path]) -> Scout {
  positions = essential_routes(edges, routes)
  essential = positions.map(position => routes[position])
  hubs = choose_hubs(essential)

  // Each search goes over the network once, and the rest of a round a few times more.
  work_per_call =
    (search_count(essential, hubs) + 10) * edges.size + 8 * essential.sum(route => route.nodes.size)
  var forward = Beat { atlas: Atlas(edges), routes: [], positions: [] }
  var backward = Beat { atlas: Atlas(turned_edges(edges)), routes: [], positions: [] }
  for at, route in take essential {
    if hubs.has(route.end()) {
      backward.add(positions[at], turned(route))
    } else {
      forward.add(positions[at], route)
    }
  }

  Scout { forward, backward, work_per_call }
}

fn Beat.add(edit self, position: Size, take route: Path) {
  @positions.push(position)
  @routes.push(route)
}

// Returns rivals that break their routes' leads, at least one unless every lead is met.
// With a step, it goes by each route's `scouting_lead` instead.
pub fn Scout.rivals(edit self, costs: Costs, step: Step = 1) -> List<Rival> {
  @work += @work_per_call
  @forward.rivals(costs, step)
    + @backward.rivals(costs, step).map(rival => Rival { ..rival, path: turned(rival.path) })
}

fn Beat.rivals(self, costs: Costs, step: Step) -> List<Rival> {
  var found = if step == 1 {
    find_rivals(@atlas, costs, @routes)
  } else {
    rounded = @routes.map(route => Path { ..route, lead: scouting_lead(route.lead, step) })
    find_rivals(@atlas, costs, rounded)
  }

  for edit rival in found { rival.route = @positions[rival.route] }
  found
}
