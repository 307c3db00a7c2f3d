// What consoles and the server say to each other: one JSON object on each line.
import json { Json }
import ./grid { Description, Mw, Name }
import ./outage { Outcome }
import ./plan { Plan }
import ./refusals { Refusal }
import ./report { Report }
import ./sweep { Verdict }

pub type Request = snapshot(Description) | what_if(WhatIf) | sweep(SweepRequest) | stop(StopRequest)
pub Request is Json { tag = :member("type") }

// `line` is doubly optional only so that a null one, which is read as some(none), can be refused
// while a null plan counts as left out. Other modules see just `lost`.
pub type WhatIf { line: Name?? = none, pub readonly plan: Plan? = none }
  where line is not some(none), "\"line\": is null",
    line is not none or plan is not none, "\"line\": is needed"

pub WhatIf is Json

// Returns none for a what-if of the planned network with nothing lost.
pub fn WhatIf.lost(self) -> Name? {
  claim if result is some(name) { @line == some(some(name)) } else { @line is none }

  try @line
}

// With no list, it covers every line that isn't open.
pub data SweepRequest { lines: List<Name>? = none, plan: Plan? = none }

// An Int field would refuse some whole numbers, such as 3.0 and 1e30.
pub data StopRequest { study: json.Number }
  where is_whole(study), "\"study\": must be a whole number"

// Returns none if the number is too large to have been given out.
pub fn StopRequest.id(self) -> Int? { plain_spelling(@study).to_int() }

// A float would round 1.00000000000000000001 to a whole number, so this goes by the spelling. A
// plain one never ends its decimal places with a zero, so the number is whole exactly if its
// exponent moves the point past them all. An exponent that's too long for an Int does that unless
// it's negative.
fn is_whole(number: json.Number) -> Bool {
  spelling = plain_spelling(number)
  (digits, exponent) = spelling.cut('e')
  places = digits.cut('.').1?.size else 0
  power = exponent else "0"
  if power.to_int() is some(shift) { places <= shift } else { not power.starts_with("-") }
}

// It has no spare zeros, and an exponent only if the number is tiny or huge.
fn plain_spelling(number: json.Number) -> Text {
  json.normalize(number.source) catch _ { panic("a number is valid JSON") }
}

pub type Message =
  | loaded(Loaded)
  | answer(Finding)
  | started(Started)
  | checked(Finding)
  | verdict(Conclusion)
  | superseded(Superseded)
  | abandoned(StudyLabel)
  | error(Refusal)
  | closing(Closing)

pub Message is Json { tag = :member("type") }

pub data Loaded { snapshot: Int, tolerance_mw: Mw, result: Report }
pub data StudyLabel { study: Int, snapshot: Int }

// `planned` is true if the study has a plan, and is left out if it hasn't.
pub data Finding { study: Int, snapshot: Int, planned: Bool?, result: Report }
pub data Started { study: Int, snapshot: Int, planned: Bool?, listed: Size }

pub data Conclusion {
  study: Int,
  snapshot: Int,
  planned: Bool?,
  verdict: Verdict,
  checked: Size,
  failed: Size,
  intact_passed: Bool,
  stopped: Bool? = none,  // true if a `stop` ended the sweep, and otherwise left out
}

pub data Superseded { study: Int, snapshot: Int, by_snapshot: Int }

pub data Closing { reason: CloseReason }
pub type CloseReason = not_json | too_long | idle | full | shutdown

pub fn Message.line(self) -> Text {
  // The line reads back as the whole message.
  claim result.ends_with("\n") and json.spells(result.bytes[..result.size - 1], self)

  json.encode(self) + "\n"
}

pub fn loaded(snapshot: Int, intact: Outcome) -> Message {
  :loaded(Loaded { snapshot, tolerance_mw: outage.tolerance_mw, result: report.full(intact) })
}
