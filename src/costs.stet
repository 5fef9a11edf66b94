// A cost for each edge of a network.

import big { Integer }
import ./fraction { Fraction, Positive }
import ./network { Edge, Path }
import ./rules { length, movement, total_change }

// The costs share a denominator, so that paths can be added up and compared as whole numbers.
pub data Costs { numerators: List<Integer>, denominator: Positive }

pub fn Costs.current(edges: [Edge]) -> Costs {
  claim result.denominator.value() == 1 and result.numerators.size == edges.size
  claim every index, edge in edges { result.numerators[index].value() == edge.cost }

  Costs {
    numerators: edges.map(edge => Integer.from_int(edge.cost)),
    denominator: Integer.from_int(1),
  }
}

pub fn Costs.of_edge(self, edge: Size) -> Fraction {
  require edge < @numerators.size
  claim result.numerator.value() * @denominator.value()
    == @numerators[edge].value() * result.denominator.value()

  Fraction(@numerators[edge], @denominator)
}

pub fn Costs.of_path(self, path: Path) -> Fraction {
  require path.edges.all(edge => edge < @numerators.size)
  claim result.numerator.value() * @denominator.value()
    == length(self, path.edges) * result.denominator.value()

  Fraction(@scaled_sum(path.edges), @denominator)
}

// Returns none if some cost isn't a whole number that fits in an Int.
pub fn Costs.to_ints(self) -> List<Int>? {
  claim if result is some(ints) { ints.size == @numerators.size }
  claim if result is some(ints) {
    every edge, whole in ints { whole * @denominator.value() == @numerators[edge].value() }
  }

  claim if result is none {
    any numerator in @numerators {
      every whole: Int { whole * @denominator.value() != numerator.value() }
    }
  }

  var ints = List<Int>()
  for numerator in @numerators {
    ints.push(try Fraction { numerator, denominator: copy @denominator }.to_int())
  }

  ints
}

internal fn Costs.is_cheaper(self, edges: [Size], other_edges: [Size]) -> Bool {
  @scaled_sum(edges).compare(@scaled_sum(other_edges)) < 0
}

// The total cost of these edges, times the denominator.
internal fn Costs.scaled_sum(self, edges: [Size]) -> Integer {
  claim result.value() == length(self, edges)

  var sum = Integer.from_int(0)
  for edge in edges { sum = sum.add(@numerators[edge]) }

  sum
}

// The sum of how far each cost is from its edge's current one, times the denominator.
internal fn Costs.scaled_change(self, edges: [Edge]) -> Integer {
  claim result.value() == total_change(self, edges)

  var sum = Integer.from_int(0)
  for index, edge in edges {
    invariant sum.value() == range_list(0, index).sum(at => movement(self, edges, at))

    sum = sum.add(@numerators[index].sub(@denominator.mul_int(edge.cost)).abs())
  }

  sum
}
