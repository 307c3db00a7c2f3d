import ./grid { Description }
import ./samples { triangle, valley }

fn run(description: Description, listed: [Size]) -> Sweep {
  var sweep = Sweep(snapshot.prepare(description), Set.of(listed))
  while sweep.next_line() is some(line) {
    expect not sweep.is_finished() and sweep.tally().verdict() is not :secure
    sweep.record(outage.check(sweep.intact.grid, line))
  }

  expect sweep.is_finished()
  sweep
}

test "a sweep is secure once its last failure has passed" {
  sweep = run(triangle(), [0, 1, 2])
  expect sweep.tally().verdict() == :secure and sweep.checked == 3 and sweep.failed == 0
}

test "one split makes a sweep insecure, and the rest are still checked" {
  sweep = run(valley(), [0, 1, 4])
  expect sweep.lines[0] == 4
  expect sweep.tally().verdict() == :insecure and sweep.checked == 3 and sweep.failed == 1
}

test "listed failures go worst first, whatever order they were listed in" {
  var network = valley()
  network.lines[1].limit_mw = 50
  expect run(network, [0, 2, 4, 3]).lines[..] == [3, 4, 2, 0]
}

test "the verdict covers only the listed failures" {
  expect run(valley(), [0, 1, 2]).tally().verdict() == :secure
}

test "a network that's already overloaded is insecure, though losing that line would pass" {
  var network = triangle()
  network.lines[2].limit_mw = 50
  sweep = run(network, [2])
  expect sweep.tally().verdict() == :insecure and sweep.failed == 0
}
