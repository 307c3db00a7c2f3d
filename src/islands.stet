// Finds the stations that the loss of a line cuts off from the slack station.
part lemmas/islands

import graph { Graph }
import ./grid { Grid }

// Whether a line that's still in service runs between two stations.
pub spec fn are_joined(grid: Grid, lost: Size?, a: Int, b: Int) -> Bool {
  any at, line in grid.lines {
    lost != some(at) and ((line.from == a and line.to == b) or (line.from == b and line.to == a))
  }
}

pub spec data Route { stations: List<Int> }

pub spec fn leads_to(grid: Grid, lost: Size?, route: Route, station: Int) -> Bool {
  stops = route.stations
  stops.size > 0
    and stops[0] == grid.slack
    and stops[stops.size - 1] == station
    and every i in 1..stops.size { are_joined(grid, lost, stops[i - 1], stops[i]) }
}

pub spec fn is_connected(grid: Grid, lost: Size?, station: Int) -> Bool {
  any route: Route { leads_to(grid, lost, route, station) }
}

// Says for each station whether it's cut off. If `lost` is none, every line is in service.
pub fn find_cut_off(grid: Grid, lost: Size?) -> List<Bool> {
  claim result.size == grid.stations.size
  claim every station, is_cut_off in result { is_cut_off == not is_connected(grid, lost, station) }

  reached = search(grid, lost)
  var is_cut_off = List.filled(grid.stations.size, true)
  for done, station in reached {
    invariant every other, flag in is_cut_off { flag == not is_among(other, reached, done) }

    is_cut_off[Int(station)] = false
  }

  prove every station in 0..grid.stations.size {
    is_among(station, reached, reached.size) == is_connected(grid, lost, station)
  } by {
    search_is_exact(grid, lost, reached, station)
  }

  is_cut_off
}

fn search(grid: Grid, lost: Size?) -> List<u32> {
  claim is_full_search(grid, lost, result)

  edges = edges_in_service(grid, lost)
  links = Graph.from_edges(grid.stations.size, edges) else panic("a Grid's lines join its stations")
  links.reachable([grid.slack])
}

fn edges_in_service(grid: Grid, lost: Size?) -> List<(Int, Int)> {
  claim every edge in result { are_joined(grid, lost, edge.0, edge.1) }
  claim every at, line in grid.lines {
    lost == some(at) or (result.has((line.from, line.to)) and result.has((line.to, line.from)))
  }

  var edges = List<(Int, Int)>()
  for at, line in grid.lines {
    if lost == some(at) { continue }
    edges.push((line.from, line.to))
    edges.push((line.to, line.from))
  }

  edges
}
