// A network that's ready to be studied.
import ./grid { Description, Flaw }
import ./islands
import ./outage { Outcome }
import ./ranking

pub type Snapshot {
  pub readonly intact: Frozen<Outcome>,
  pub readonly worst_first: Frozen<List<Size>>,
}
  claim @intact.lost is none and not @intact.is_cut_off.has(true)
  claim every line in 0..@intact.grid.lines.size { @worst_first.has(line) }
  claim @worst_first.all_distinct(line => line)
  claim ranking.puts_splits_first(@intact.grid, @worst_first)

pub fn prepare(description: Description) -> Snapshot fails Flaw {
  claim if succeeds { result.intact.grid.matches(description) }
  claim if description.is_well_formed() { succeeds or fails :not_connected(_) }

  // A network is refused as split only if it is.
  claim every grid.build(_) returned built {
    succeeds == every at in 0..built.stations.size { islands.is_connected(built, none, at) }
  }

  claim grid.build(description) called

  intact = Frozen.of(outage.check(Frozen.of(grid.build(description)), none))
  if intact.stations_cut_off() is [station, ..] { fail Flaw.not_connected(station.name) }
  Snapshot { intact, worst_first: Frozen.of(ranking.worst_first(intact)) }
}
