// A network that's ready to be studied.
import ./grid { Description, Flaw }
import ./outage { Outcome }

pub type Snapshot { pub readonly intact: Frozen<Outcome> }
  claim @intact.lost is none

pub fn prepare(description: Description) -> Snapshot fails Flaw {
  intact = Frozen.of(outage.check(Frozen.of(grid.build(description)), none))
  if intact.stations_cut_off() is [station, ..] { fail Flaw.not_connected(station.name) }
  Snapshot { intact }
}
