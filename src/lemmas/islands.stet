// Why a search from the slack station finds exactly the stations that a route leads to.
part of islands

spec fn is_among(station: Int, reached: [u32], count: Int) -> Bool {
  count <= reached.size and any i in 0..count { Int(reached[i]) == station }
}

// Each station was found from an earlier one.
spec fn is_grounded(grid: Grid, lost: Size?, reached: [u32]) -> Bool {
  every i, station in reached {
    Int(station) == grid.slack
      or any j in 0..i { are_joined(grid, lost, Int(reached[j]), Int(station)) }
  }
}

// No line in service leads out of the stations that were found.
spec fn is_closed(grid: Grid, lost: Size?, reached: [u32]) -> Bool {
  every at, line in grid.lines {
    lost == some(at)
      or is_among(line.from, reached, reached.size) == is_among(line.to, reached, reached.size)
  }
}

spec fn is_full_search(grid: Grid, lost: Size?, reached: [u32]) -> Bool {
  is_among(grid.slack, reached, reached.size)
    and is_grounded(grid, lost, reached)
    and is_closed(grid, lost, reached)
}

proof fn route_connects(grid: Grid, lost: Size?, route: Route, station: Int) {
  require leads_to(grid, lost, route, station)
  claim is_connected(grid, lost, station)
}

proof fn neighbor_is_connected(grid: Grid, lost: Size?, station: Int, neighbor: Int) {
  require is_connected(grid, lost, station) and are_joined(grid, lost, station, neighbor)
  claim is_connected(grid, lost, neighbor)

  prove every route: Route {
    if leads_to(grid, lost, route, station) { is_connected(grid, lost, neighbor) }
  } by {
    route_connects(grid, lost, Route { stations: route.stations + [neighbor] }, neighbor)
  }
}

proof fn reached_is_connected(grid: Grid, lost: Size?, reached: [u32], i: Int) {
  require 0 <= i < reached.size and is_grounded(grid, lost, reached)
  claim is_connected(grid, lost, Int(reached[i]))
  decreases i

  station = Int(reached[i])
  if station == grid.slack {
    route_connects(grid, lost, Route { stations: [station] }, station)
  } else {
    prove every j in 0..i {
      if are_joined(grid, lost, Int(reached[j]), station) { is_connected(grid, lost, station) }
    } by {
      reached_is_connected(grid, lost, reached, j)
      neighbor_is_connected(grid, lost, Int(reached[j]), station)
    }
  }
}

proof fn stop_is_reached(grid: Grid, lost: Size?, reached: [u32], route: Route, end: Int, i: Int) {
  require is_full_search(grid, lost, reached) and leads_to(grid, lost, route, end)
  require 0 <= i < route.stations.size
  claim is_among(route.stations[i], reached, reached.size)
  decreases i

  if i > 0 { stop_is_reached(grid, lost, reached, route, end, i - 1) }
}

proof fn search_is_exact(grid: Grid, lost: Size?, reached: [u32], station: Int) {
  require is_full_search(grid, lost, reached)
  claim is_among(station, reached, reached.size) == is_connected(grid, lost, station)

  prove every i in 0..reached.size { is_connected(grid, lost, Int(reached[i])) } by {
    reached_is_connected(grid, lost, reached, i)
  }

  prove every route: Route {
    if leads_to(grid, lost, route, station) { is_among(station, reached, reached.size) }
  } by {
    stop_is_reached(grid, lost, reached, route, station, route.stations.size - 1)
  }
}
