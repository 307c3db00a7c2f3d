import ./grid
import ./samples { line, valley }

fn names_cut_off(description: grid.Description, lost: Str?) -> List<Text> {
  built = grid.build(description)
  is_cut_off = find_cut_off(built, built.lines.find_where(each => lost == some(each.name)))
  var names = List<Text>()
  for at, station in built.stations {
    if is_cut_off[at] { names.push(station.name) }
  }

  names
}

test "losing a line of a ring cuts nobody off" {
  expect names_cut_off(valley(), each(none, "dam-mill", "mill-town", "dam-town")) == []
}

test "losing a line of a spur cuts off all that's beyond it, whichever way its lines point" {
  expect names_cut_off(valley(), "town-farm") == ["farm", "mine"]
  expect names_cut_off(valley(), "mine-farm") == ["mine"]
}

test "a parallel line keeps a spur connected" {
  var doubled = valley()
  doubled.lines.push(line("town-farm-2"))
  expect names_cut_off(doubled, "town-farm") == []
}

test "the side without the slack station is the one that's cut off" {
  from_the_mine = grid.Description { ..valley(), slack: "mine" }
  expect names_cut_off(from_the_mine, "mine-farm") == ["dam", "mill", "town", "farm"]
}
