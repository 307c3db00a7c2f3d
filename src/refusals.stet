// Every way that a request can be refused, and what the console is told.
import json
import ./grid { Flaw }
import ./plan { PlanFlaw }

pub data Refusal { code: Code, message: Text, stations: List<Text>? = none }

pub type Code =
  | bad_request
  | bad_network
  | stale_snapshot
  | no_snapshot
  | unknown_line
  | empty_sweep
  | too_many_sweeps
  | bad_plan
  | plan_splits
  | unknown_study

// Chooses the refusal for a plan's flaw. Not every one is a `bad_plan`.
pub fn for_plan(flaw: PlanFlaw) -> Refusal {
  match flaw {
    :unknown_station(name) => bad_plan("no station is named {name}")
    :repeated_station(name) => bad_plan("the plan lists station {name} twice")
    :loses_open_line(name) => bad_plan("line {name} can't be lost, since the plan opens it")
    :unknown_line(name) => unknown_line(name)
    :splits(stations) => plan_splits(stations)
  }
}

// ---- One function for each code

pub fn bad_request(error: json.Error) -> Refusal {
  Refusal { code: :bad_request, message: "{error}" }
}

pub fn bad_network(flaw: Flaw) -> Refusal {
  message = match flaw {
    :too_large => "a network has at most {grid.max_stations} stations and {grid.max_lines} lines"
    :repeated_station(name) => "two stations are named {name}"
    :repeated_line(name) => "two lines are named {name}"
    :unknown_station(name) => "no station is named {name}"
    :loops_back(name) => "line {name} has the same station at both ends"
    :not_connected(name) => "station {name} has no route to the slack station"
  }

  Refusal { code: :bad_network, message }
}

pub fn stale_snapshot() -> Refusal {
  Refusal { code: :stale_snapshot, message: "a newer snapshot has already been loaded" }
}

pub fn no_snapshot() -> Refusal {
  Refusal { code: :no_snapshot, message: "send a snapshot first" }
}

pub fn unknown_line(name: Str) -> Refusal {
  Refusal { code: :unknown_line, message: "no line is named {name}" }
}

pub fn empty_sweep() -> Refusal {
  Refusal { code: :empty_sweep, message: "a sweep needs at least one line" }
}

pub fn too_many_sweeps(limit: Int) -> Refusal {
  Refusal { code: :too_many_sweeps, message: "a console may run {limit} sweeps at once" }
}

fn bad_plan(take message: Text) -> Refusal { Refusal { code: :bad_plan, message } }

fn plan_splits(take stations: List<Text>) -> Refusal {
  Refusal {
    code: :plan_splits,
    message: "the open lines cut stations off from the slack station",
    stations,
  }
}

pub fn unknown_study() -> Refusal {
  Refusal { code: :unknown_study, message: "this console has no running sweep with that number" }
}
