// What the tests and scripts give the package to solve.

import routeweights { Edge, Path }

pub data Problem { edges: List<Edge>, routes: List<Path> }

// This is apart from src/turning.stet, which it's used to check.
pub fn turned(problem: Problem) -> Problem {
  Problem {
    edges: problem.edges.map(edge => Edge { ..edge, from: edge.to, to: edge.from }),
    routes: problem.routes.map(turned_route),
  }
}

pub fn turned_route(route: Path) -> Path {
  Path { ..route, nodes: route.nodes.reversed(), edges: route.edges.reversed() }
}
