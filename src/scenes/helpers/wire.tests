// The requests that scenes send, and ways to look at what comes back.
import json
import /src/grid { Description, Mw, Name, Power }
import /src/plan { Figures, Plan }
import /src/protocol { Message, Request, SweepRequest, new_what_if }
import /src/report { Report }
import /src/samples { results_of }

// ---- Requests

pub fn snapshot(description: Description) -> Text { json.encode(Request.snapshot(description)) }

pub fn what_if(line: Name? = none, plan: Plan? = none) -> Text {
  json.encode(Request.what_if(new_what_if(line, plan)))
}

pub fn sweep(lines: List<Name>? = none, plan: Plan? = none) -> Text {
  json.encode(Request.sweep(SweepRequest { lines, plan }))
}

// The study is a number, or any spelling of one.
pub fn stop<T: Shown>(study: T) -> Text { `{"type":"stop","study":` + "{study}}" }

pub fn generating(name: Name, generation_mw: Power) -> Plan {
  Plan { stations: [Figures { name, generation_mw }] }
}

// For tests that draw their requests. Each is for a network that has a line named "0-1".
pub type RequestKind = snapshot | what_if | sweep | mistake
pub type Batch = List<RequestKind> where 1 <= it.size <= 6

pub fn RequestKind.request(self, ring: Description) -> Text {
  match self {
    :snapshot => snapshot(ring)
    :what_if => what_if("0-1")
    :sweep => sweep(ring.lines[..15].map(line => line.name))
    :mistake => what_if("moon")
  }
}

// ---- Messages

pub fn messages(text: Str) -> List<Message> { text.lines().map(line => json.decode<Message>(line)) }

pub fn refusal(code: Str, message: Str) -> Text {
  json.object().put("type", "error").put("code", code).put("message", message).finish()
}

pub const no_snapshot = refusal("no_snapshot", "send a snapshot first")

pub const unknown_study =
  refusal("unknown_study", "this console has no running sweep with that number")

// Returns the kind of request that this message is the reply to, if it's a reply.
pub fn kind_answered(message: Message) -> RequestKind? {
  match message {
    :loaded(_) => :snapshot
    :answer(_) => :what_if
    :started(_) => :sweep
    :error(_) => :mistake
    else => none
  }
}

pub fn requests_answered(heard: [Message]) -> List<RequestKind> { heard.filter_map(kind_answered) }

pub fn lost_lines(heard: [Message]) -> List<Text> {
  results_of(heard).map(result => Text(result.lost else panic("no line was lost")))
}

pub fn flows(result: Report) -> List<Mw> { (result.flows else []).map(each => each.flow_mw) }
