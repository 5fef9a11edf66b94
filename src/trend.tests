import ./samples { costs_of, road }

test "a trend moves a part of the way to the latest costs" {
  var trend = Trend([road("A", "B", 16), road("B", "C", 16), road("C", "D", 16)])
  trend.follow(costs_of([0, 48, 96], 3))
  expect trend.costs.to_ints() == [15, 16, 17]
}

// The search for shortest paths relies on this.
test "a trend never goes below 0" (history: List<u8>) {
  var trend = Trend([road("A", "B", 0)])
  for latest in history.map(n => Int(n)) + List.filled(1000, 0) {
    trend.follow(costs_of([latest], 3))
    expect not trend.costs.numerators[0].negative
  }
}
