// Times the package's calls, and audits what they return.

import routeweights { Adjustment, Fraction, InputError, solve }
import tasks
import ../audit { audit }
import ./problem { Problem }

pub data Timed<T> { result: T, time: Duration }

// It panics, giving the name, if the work takes more CPU time than the limit.
pub fn timed<T: Copy + Owned>(
  name: Str,
  limit: Duration,
  work: concurrent fn() -> T fails InputError,
) -> Timed<T> {
  started = Clock.monotonic()
  limits = tasks.Limits { cpu: :total(limit) }
  result = tasks.isolated(limits, f: () => work()) catch tasks.StopReport(stop) {
    panic("{name}: {stop}")
  }

  Timed { result, time: Clock.monotonic() - started }
}

// Each problem has to have an answer. The time and the limit are for all of them together.
pub fn adjust_all(name: Str, problems: [Problem], limit: Duration) -> Timed<List<Adjustment>> {
  solved = timed(name, limit, () => problems.map(problem => solve(problem.edges, problem.routes)))
  var adjustments = List<Adjustment>()
  for at, outcome in solved.result {
    audit(outcome, problems[at].edges, problems[at].routes)
    :adjusted(adjustment) = outcome else panic("{name}: each problem has an answer")
    adjustments.push(adjustment)
  }

  Timed { result: adjustments, time: solved.time }
}

pub fn adjust(name: Str, problem: Problem, limit: Duration = forever) -> Timed<Adjustment> {
  solved = adjust_all(name, [problem], limit)
  Timed { result: solved.result[0], time: solved.time }
}

// Solves two problems, which have to have the same total change, and times that `are_alike`. It
// takes the best of up to three runs of each, in case the machine is busy. Returns the total.
pub fn compare_times(
  name: Str,
  one: Problem,
  other: Problem,
  limit: Duration,
  are_alike: fn(Duration, Duration) -> Bool,
) -> ignorable Fraction {
  var time = forever, other_time = forever, totals = List<Fraction>()
  for _ in 0..3 {
    (first, second) = (adjust(name, one, limit), adjust(name, other, limit))
    (time, other_time) = (min(time, first.time), min(other_time, second.time))
    totals.append([first.result.total_change, second.result.total_change])
    if are_alike(time, other_time) { break }
  }

  Console.print("{name}: {totals[0]} in {time}, against {other_time}")
  if totals.any(total => total != totals[0]) { panic("{name}: the totals are the same") }
  if not are_alike(time, other_time) { panic("{name}: the times are alike") }
  totals[0]
}
