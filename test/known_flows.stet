// A network of the largest size whose flows are known without solving it, and checks of what a
// console is told about it. This shares no code with the server.
//
// Each station's angle is chosen first. That gives each line's flow, and the flows give the power
// that each station has to put in. One more line, the spare, is left out of those sums, so the
// chosen flows are the true ones once the spare is lost.
import json { Json }
import ./networks { Line, Mw, Station }

data Load { line: Text, flow_mw: Mw, limit_mw: Mw }
data Report { lost: Text?, passed: Bool, overloads: List<Load>, slack_mw: Mw, flows: List<Load>? }
data Finding is Json { result: Report }

const slack = "s250"

pub type KnownNetwork {
  stations: List<Station>,
  lines: List<Line>,
  loads_without_spare: List<Load>,
}

// Many of the lines' names begin with this one, and it comes after them all.
pub const spare = "l1"

// Every tenth line is 1 MW over its limit.
pub fn KnownNetwork.new() -> KnownNetwork {
  var stations = List.filled_by(500, i => Station { name: "s{i}" })
  var lines = List<Line>(), loads = List<Load>()
  for i in 0..1000 {
    (from, to) = networks.ends_in_two_rings(i)
    name = if i == 999 { spare } else { "l{1000 - i}" }
    reactance = [1, 2, 5, 8][i * i / 7 % 4]
    flow_mw = if name == spare {
      Mw(0)
    } else {
      Mw(angle(from) - angle(to)).div(reactance, :half_even)
    }

    limit_mw = if i % 10 == 0 and flow_mw.abs() > 1 { flow_mw.abs() - 1 } else { Mw(1_000_000) }
    lines.push(Line { name, from: "s{from}", to: "s{to}", reactance: F64(reactance), limit_mw })
    loads.push(Load { line: name, flow_mw, limit_mw })
    stations[if flow_mw > 0 { from } else { to }].generation_mw += flow_mw.abs()
    stations[if flow_mw > 0 { to } else { from }].demand_mw += flow_mw.abs()
  }

  KnownNetwork { stations, lines, loads_without_spare: loads }
}

fn angle(station: Int) -> Int { station * station % 997 }

pub fn KnownNetwork.snapshot_request(self) -> Text { networks.request(slack, @stations, @lines) }

// A sweep that lists every line by name.
pub fn KnownNetwork.sweep_request(self) -> Text {
  `{"type":"sweep","lines":` + json.encode(@lines.map(line => line.name)) + "}"
}

// Checks a `loaded` or an `answer` from the names and numbers that it shows.
pub fn KnownNetwork.check_flows(self, message: Str, lost: Str?) {
  report = json.decode<Finding>(message).result
  flows = report.flows else panic("there are no flows")
  if (report.lost else "") != (lost else "") { panic("the wrong line was lost") }
  if flows.map(load => load.line) != @lines.map(line => line.name) {
    panic("the flows aren't one for each line")
  }

  if report.overloads != overloads_among(flows) { panic("the overloads don't match the flows") }
  if lost == some(spare) and flows != @loads_without_spare { panic("the flows are wrong") }

  var left_over = Map.of(@stations, each => (each.name, each.generation_mw - each.demand_mw))
  left_over[slack] += report.slack_mw
  for at, line in @lines {
    left_over[line.from] -= flows[at].flow_mw
    left_over[line.to] += flows[at].flow_mw
  }

  for name, power in left_over {
    if power.abs() > 0.001 { panic("station {name} doesn't balance") }
  }
}

// With the spare open and nothing lost, the flows are the chosen ones too.
pub fn KnownNetwork.check_spare_open(self, answer: Str) {
  @check_flows(answer, none)
  flows = json.decode<Finding>(answer).result.flows else panic("there are no flows")
  if flows != @loads_without_spare { panic("the planned flows are wrong") }
}

// Checks all of a sweep's `checked` messages, given the network's `loaded`.
pub fn KnownNetwork.check_sweep(self, loaded: Str, messages: [Text]) {
  reports = messages.map(message => json.decode<Finding>(message).result)
  names = reports.map(report => Text(report.lost else ""))
  if names.sorted() != @lines.map(line => line.name).sorted() {
    panic("the results aren't one for each line")
  }

  at_spare = names.find(spare) else panic("the spare is one of the lines")
  if reports[at_spare].overloads != overloads_among(@loads_without_spare) {
    panic("the overloads are wrong")
  }

  intact = json.decode<Finding>(loaded).result.flows else panic("there are no flows")
  intact_flows = Map.of(intact, load => (load.line, load.flow_mw))
  added = reports.map(report => most_added(report, intact_flows))
  for at in 1..reports.size {
    if added[at] > added[at - 1] + 0.001 {
      panic("{names[at]} does more harm than {names[at - 1]}, which came first")
    }
  }
}

fn overloads_among(loads: [Load]) -> List<Load> {
  loads.filter(load => load.flow_mw.abs() > load.limit_mw)
}

// A sweep shows only the lines that are overloaded. That's enough, if the loss adds to one of them.
fn most_added(report: Report, intact_flows: Map<Text, Mw>) -> Mw {
  report.overloads
      .map(load => load.flow_mw.abs() - max(load.limit_mw, intact_flows[load.line].abs()))
      .filter(added => added > 0)
      .max()
    else panic("every failure of this network adds to some overload")
}
