import random
import ./grid { Description, Mw }
import ./samples { Sketch, valley }

fn intact(description: Description) -> Frozen<Outcome> {
  Frozen.of(outage.check(Frozen.of(grid.build(description)), none))
}

test "splits come first, by lost demand, and then the loss that overloads a line" {
  network = valley(95)
  names = worst_first(intact(network)).map(at => Text(network.lines[at].name))
  expect names[..2] == ["town-farm", "mine-farm"]

  var weak_detour = valley()
  weak_detour.lines[1].limit_mw = 50
  expect worst_first(intact(weak_detour))[..3] == [3, 4, 2]
}

test "a split that cuts off no demand still comes before the worst overload" {
  var network = samples.triangle(1)
  network.stations.push(grid.Station { name: "shed" })
  network.lines.push(samples.line("town-shed"))
  expect worst_first(intact(network))[0] == 3
}

test "a lightly loaded line comes before a busy one, if its loss does more harm" {
  var network = samples.triangle()
  network.lines[2].limit_mw = 70
  expect worst_first(intact(network)).last() == some(2)
}

test "a harmless short line in a long ring comes after the losses that overload" {
  var network = samples.chain(20, 100)
  for edit line in network.lines { line.reactance = 1e6 }
  network.lines.push(samples.line("19-0", 1e-6))
  network.stations.push(grid.Station { name: "town", demand_mw: 100 })
  for name in ["0-town", "0-town-2"] { network.lines.push(samples.line(name, 1.0, 60)) }
  expect worst_first(intact(network))[..2] == [20, 21]
}

test "an overload between short parallel lines in a long ring comes first" {
  var network = samples.chain(4, 1_000_000)
  for edit station in network.stations { station.demand_mw = 0 }
  network.stations[3].demand_mw = 900_000
  network.lines = [
    samples.line("0-1", 1e6, 1_000_000),
    samples.line("1-2", 1e-6, 674_990),
    samples.line("1-2-2", 3e-6, 1_000_000),
    samples.line("2-3", 1e6, 1_000_000),
    samples.line("3-0", 3e5, 900_000),
  ]

  // Only the loss of the last line overloads another, by 10 MW.
  expect worst_first(intact(network))[0] == 4
}

// The loss of the last line, and no other, takes its twin over its limit by `excess_mw`.
fn add_weak_pair(edit network: Description, excess_mw: Mw) {
  network.stations.push(grid.Station { name: "farm", demand_mw: 10 })
  network.lines.push(samples.line("{network.slack}-farm", 1.0, 10 - excess_mw))
  network.lines.push(samples.line("{network.slack}-farm-2", 1.0, 20))
}

test "a small overload comes before harmless losses of huge flows, beside short lines" {
  var network = samples.chain(4, 1_000_000)
  for edit station in network.stations { station.demand_mw = 0 }
  network.stations[1].demand_mw = 900_000
  network.lines = [
    samples.line("0-1", 300.0, 1_000_000),
    samples.line("0-1-2", 500.0, 1_000_000),
    samples.line("1-2", 1e-6, 0),
    samples.line("2-3", 2e-6, 0),
    samples.line("3-1", 7e-6, 0),
  ]

  add_weak_pair(edit network, 0.005)
  expect worst_first(intact(network))[0] == network.lines.size - 1
}

// The true harm of a loss, from a full check: whether it splits the network, and then the demand
// that it cuts off, or else the most overload that it adds to one line.
fn harm(before: Outcome, outcome: Outcome) -> (Bool, F64) {
  dark = outcome.stations_cut_off()
  if not dark.is_empty() { return (true, F64(dark.sum(station => station.demand_mw))) }

  var worst = -F64.infinity()
  for at, line in outcome.grid.lines {
    if outcome.lost != some(at) {
      worst = max(worst, F64(outcome.flows[at].abs() - max(line.limit_mw, before.flows[at].abs())))
    }
  }

  (false, worst)
}

// What a trainee would call new trouble, on comparing the two results.
fn is_new_trouble(before: Outcome, outcome: Outcome) -> Bool {
  outcome.is_cut_off.has(true)
    or outcome.overloads().any(at => outcome.flows[at].abs() > before.flows[at].abs())
}

// This allows nothing for rounding, since a result shows even one watt of overload.
fn expect_new_trouble_first(network: Description) {
  before = intact(network)
  outcomes = worst_first(before).map(lost => outage.check(before.grid, lost))
  expect outcomes.map(outcome => not is_new_trouble(before, outcome)).is_sorted()
}

fn expect_worst_first(network: Description) {
  expect_new_trouble_first(network)
  before = intact(network)
  harms = worst_first(before).map(lost => harm(before, outage.check(before.grid, lost)))
  for at in 1..harms.size {
    (splits, megawatts) = harms[at]
    expect harms[at - 1] >= (splits, megawatts - 0.001)
  }
}

test "the order agrees with full checks" (parts: Sketch) {
  var network = samples.sketch(parts)
  expect_worst_first(network)

  // Reactances within a hundredfold spread a flow over more lines.
  for edit line in network.lines { line.reactance = line.reactance.pow(1.0 / 6.0) }
  expect_worst_first(network)
}

fn long_ring(edit rng: random.Rng) -> Description {
  size = 10 + rng.below(40)
  reach = [1, 2, size - 1][rng.below(3)]
  stations = List.filled_by(size, i => grid.Station { name: "{i}", demand_mw: Mw(rng.below(20)) })
  lines = List.filled_by(size + rng.below(12), i => {
    step = if i < size { 1 } else { 1 + rng.below(reach) }
    reactance = [1e-6, 1e-3, 0.3, 1e6, 1e6][rng.below(5)]
    samples.line("{i % size}-{(i + step) % size}-{i}", reactance, Mw(rng.below(300)))
  })

  Description { slack: "0", stations, lines }
}

test "the order agrees with full checks on long rings, whatever the reactances" (seed: u32) {
  var rng = random.new(seed)
  expect_worst_first(long_ring(edit rng))
}

test "one watt of new overload comes before every harmless loss, whatever the flows" (seed: u32) {
  var rng = random.new(seed)
  var network = long_ring(edit rng)
  scale = [1, 1_000, 50_000][rng.below(3)]
  for edit station in network.stations { station.demand_mw *= scale }

  longest = [0.1, 10.0, 1e3, 1e6][rng.below(4)]
  for edit line in network.lines {
    line.reactance = min(line.reactance, longest)
    line.limit_mw = 1_000_000
  }

  // No loss in the ring changes the old overloads in this loop, which hangs off one station.
  hub = rng.below(network.stations.size)
  for name in ["a", "b", "c", "d"] { network.stations.push(grid.Station { name, demand_mw: 1 }) }
  for name in ["{hub}-a", "a-b", "b-c", "c-d", "d-{hub}"] {
    network.lines.push(samples.line(name, 1e-6 * F64(1 + rng.below(50)), 0))
  }

  add_weak_pair(edit network, 0.000001)
  expect_new_trouble_first(network)
}

test "every line is ranked once, whatever the reactances" (parts: Sketch) {
  network = samples.sketch(parts)
  expect worst_first(intact(network)).sorted() == List.filled_by(network.lines.size, at => Size(at))
}

fn count_steps(network: Description) -> Int {
  var ranking = Ranking(intact(network), List.filled_by(network.lines.size, at => Size(at)))
  var steps = 0
  while not ranking.is_finished() {
    ranking.step()
    steps += 1
  }

  steps
}

test "a step makes a few dozen estimates, or one full solution" {
  var ring = samples.chain(100, 1000)
  ring.lines.push(samples.line("99-0"))
  expect count_steps(ring) == 4

  // With this spread of reactances, no estimate is trusted.
  for edit line in ring.lines { line.reactance = 1e6 }
  ring.lines[0].reactance = 1e-6
  expect count_steps(ring) == 100
}

test "ranking some of the lines keeps the order that they have among all" (seed: u32) {
  var rng = random.new(seed)
  before = intact(long_ring(edit rng))
  listed = List.filled_by(before.grid.lines.size, at => Size(at)).filter(at => at % 3 != seed % 3)
  var ranking = Ranking(before, listed)
  while not ranking.is_finished() { ranking.step() }
  expect ranking.order() == worst_first(before).filter(line => listed.has(line))
}
