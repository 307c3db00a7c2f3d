// Turns a request for a study into the work that it needs, or refuses it. Nothing here touches the
// room.
import ./grid { Grid, Name }
import ./plan { Plan }
import ./preparation { Preparation }
import ./protocol { SweepRequest, WhatIf }
import ./refusals { Refusal }
import ./snapshot { Snapshot }
import ./study { Work }
import ./sweep { Sweep }

pub fn work_for_what_if(snapshot: Snapshot, asked: WhatIf) -> Work fails Refusal {
  claim succeeds == can_answer(snapshot.intact.grid, asked)
  claim if succeeds {
    result is :what_if(grid, line)
      and line.map(at => grid.lines[at].name) == asked.lost()
      and is_network_for(grid, snapshot.intact.grid, asked.plan)
  }

  lost = asked.lost()
  grid =
    network_to_study(snapshot.intact.grid, asked.plan, if lost is some(name) { [name] } else { [] })
  :what_if(grid, lost.map(name => find_line(grid, name)))
}

pub fn work_for_sweep(snapshot: Snapshot, asked: SweepRequest) -> Work fails Refusal {
  claim succeeds == can_sweep(snapshot.intact.grid, asked)
  claim if succeeds {
    result.is_new_sweep(asked.lines)
      and result.is_unfinished()
      and is_network_for(result.network(), snapshot.intact.grid, asked.plan)
  }

  grid = network_to_study(snapshot.intact.grid, asked.plan, asked.lines else [])
  listed = listed_lines(grid, asked.lines)
  if listed.is_empty() { fail refusals.empty_sweep() }
  if asked.plan is none { return :sweep(Sweep(snapshot, listed)) }
  :preparing(Frozen.of(Preparation(grid, listed)))
}

// With no plan, a study shares the snapshot's own network.
fn network_to_study(base: Frozen<Grid>, plan: Plan?, losses: [Name]) -> Frozen<Grid> {
  claim succeeds == (plan is not some(given) or given.fits(base, losses))
  claim if succeeds { is_network_for(result, base, plan) }
  claim if succeeds {
    (every name in losses { result.has_line(name) == base.has_line(name) })
      and (result.lines.size > 0) == any line in base.lines { not opens(plan, line.name) }
  }

  given = plan else return base
  Frozen.of(given.apply(base, losses) catch flaw { fail refusals.for_plan(flaw) })
}

fn listed_lines(grid: Grid, names: List<Name>?) -> Set<Size> {
  claim succeeds == every name in names else [] { grid.has_line(name) }
  claim if succeeds {
    every at in result { at < grid.lines.size }
  }

  claim if succeeds {
    every at, line in grid.lines {
      result.has(at) == if names is some(listed) { listed.has(line.name) } else { true }
    }
  }

  claim if succeeds {
    every name in names else [] {
      any at in result { grid.lines[at].name == name }
    }
  }

  given = names else return Set.of(List.filled_by(grid.lines.size, line => Size(line)))

  // Dropping repeats first bounds the searching, however long the list is.
  Set.of(Set.of(given).map(name => find_line(grid, name)))
}

fn find_line(grid: Grid, name: Str) -> Size {
  claim succeeds == grid.has_line(name)
  claim if succeeds { result < grid.lines.size and grid.lines[result].name == name }

  grid.lines.find_where(line => line.name == name) else fail refusals.unknown_line(name)
}

// ---- Terms for claims

pub spec fn can_answer(grid: Grid, asked: WhatIf) -> Bool {
  match asked.lost() {
    some(name) => can_study(grid, asked.plan, [name])
    none => can_study(grid, asked.plan, [])
  }
}

// A sweep has to be of one or more lines.
pub spec fn can_sweep(grid: Grid, asked: SweepRequest) -> Bool {
  can_study(grid, asked.plan, asked.lines else []) and match asked.lines {
    some(listed) => listed.size > 0
    none => any line in grid.lines { not opens(asked.plan, line.name) }
  }
}

// The network has the lines that are to be lost, and any plan fits it.
spec fn can_study(grid: Grid, plan: Plan?, losses: [Name]) -> Bool {
  (every name in losses { grid.has_line(name) })
    and (plan is not some(given) or given.fits(grid, losses))
}

spec fn opens(plan: Plan?, name: Str) -> Bool {
  plan is some(given) and any open in given.open { open == name }
}

// It's what the plan makes of the base, or with no plan, the base itself.
spec fn is_network_for(grid: Grid, base: Grid, plan: Plan?) -> Bool {
  if plan is some(given) { given.gives(base, grid) } else { identical(grid, base) }
}
