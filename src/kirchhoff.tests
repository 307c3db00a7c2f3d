// A slow model that shares nothing with the solver. By Kirchhoff's theorem, a network's flows are
// the average of its spanning trees' flows, where a tree's weight is 1 / the product of its
// reactances. In a tree, a line carries the surplus of the stations behind it.
import ./grid { Grid }

// The stations that these lines join to the slack.
pub fn supplied(grid: Grid, lines: [Size]) -> Set<Size> {
  var found = Set.of([grid.slack])
  for _ in grid.stations {
    for at in lines {
      ends = [grid.lines[at].from, grid.lines[at].to]
      if ends.any(end => found.has(end)) { found.extend(ends) }
    }
  }

  found
}

pub fn lines_without(grid: Grid, lost: Size?) -> List<Size> {
  List.filled_by(grid.lines.size, at => Size(at)).filter(at => lost != some(at))
}

pub fn flows(grid: Grid, lost: Size?) -> List<F64> {
  lines = lines_without(grid, lost)
  stations = supplied(grid, lines)
  var sums = List.filled(grid.lines.size, 0.0), total_weight = 0.0
  for tree in subsets(lines) {
    if tree.size != stations.size - 1 or supplied(grid, tree) != stations { continue }
    var weight = 1.0
    for at in tree { weight /= grid.lines[at].reactance }
    total_weight += weight
    for at in tree {
      behind = stations.difference(supplied(grid, tree.filter(other => other != at)))
      surplus =
        F64(behind.keys().sum(i => grid.stations[i].generation_mw - grid.stations[i].demand_mw))
      sums[at] += weight * if behind.has(grid.lines[at].from) { surplus } else { -surplus }
    }
  }

  sums.map(sum => sum / total_weight)
}

fn subsets(items: [Size]) -> List<List<Size>> {
  var all: List<List<Size>> = [[]]
  for item in items { all.append(all.map(subset => subset + [item])) }
  all
}
