// Networks that several modules' tests share.
import ./grid { Description, LineDescription, Power, Reactance, Station }

// A line named after its ends, as in "dam-town".
pub fn line(name: Str, reactance: Reactance = 1.0, limit_mw: Power = 1000) -> LineDescription {
  [from, to, ..] = name.split('-').list() else panic("a line's name has both of its ends")
  LineDescription { name, from, to, reactance, limit_mw }
}

// The dam feeds 90 MW to the town: 60 directly, and 30 by way of the mill.
pub fn triangle(limit_mw: Power = 100) -> Description {
  Description {
    slack: "dam",
    stations: [
      Station { name: "dam", generation_mw: 90 },
      Station { name: "mill" },
      Station { name: "town", demand_mw: 90 },
    ],
    lines: ["dam-mill", "mill-town", "dam-town"].map(name => line(name, 1.0, limit_mw)),
  }
}

// The triangle, with a spur from the town to a farm and then a mine. The spur draws 6 MW, which the
// dam has to make up.
pub fn valley(limit_mw: Power = 100) -> Description {
  var network = triangle(limit_mw)
  network.stations.push(Station { name: "farm", generation_mw: 4, demand_mw: 3 })
  network.stations.push(Station { name: "mine", demand_mw: 7 })
  network.lines.push(line("town-farm"))
  network.lines.push(line("mine-farm"))
  network
}
