// A sweep's progress through its list of failures, and its verdict.
import ./grid { Grid, Name }
import ./outage { Outcome }
import ./ranking { Ranking }
import ./snapshot { Snapshot }

// Only a sweep that was stopped can be incomplete.
pub type Verdict = secure | insecure | incomplete

// What a sweep has found so far, and how many failures it has left to check.
pub data Tally { checked: Size, failed: Size, left: Size, intact_passed: Bool }

pub fn Tally.verdict(self) -> Verdict {
  if @failed > 0 or not @intact_passed { return :insecure }
  if @left > 0 { :incomplete } else { :secure }
}

pub type Sweep {
  pub readonly intact: Frozen<Outcome>,
  pub readonly lines: Frozen<List<Size>>,  // in the order that they're checked
  pub readonly checked: Size = 0,
  pub readonly failed: Size = 0,
  pub readonly outcomes: ProofOnly<List<Outcome>> = proof_only([]),
}
  claim @intact.lost is none
  claim every line in @lines { line < @intact.grid.lines.size }
  claim @lines.all_distinct(line => line) and ranking.puts_splits_first(@intact.grid, @lines)
  claim @outcomes.size == @checked and @checked <= @lines.size
  claim every at, outcome in @outcomes {
    outcome.grid == @intact.grid and outcome.lost == some(@lines[at])
  }
  claim @failed == @outcomes.count(outcome => not outcome.is_safe())

pub fn Sweep.new(snapshot: Snapshot, listed: Set<Size>) -> Sweep {
  require listed.all(line => line < snapshot.intact.grid.lines.size)
  claim identical(result.intact, snapshot.intact) and result.checked == 0

  // Ranking neither drops a failure nor adds one.
  claim every line in listed { result.lines.has(line) }
  claim every line in result.lines { listed.has(line) }

  // They keep the snapshot's order, whatever order they were listed in.
  claim result.lines == snapshot.worst_first.filter(line => listed.has(line))

  lines = snapshot.worst_first.filter(line => listed.has(line))
  Sweep { intact: snapshot.intact, lines: Frozen.of(lines) }
}

pub fn Sweep.of_ranking(ranking: Ranking) -> Sweep {
  proved require ranking.is_finished() and ranking.intact.lost is none
  proved require ranking.lines.all_distinct(line => line)
  proved require every line in ranking.lines { line < ranking.intact.grid.lines.size }

  Sweep { intact: ranking.intact, lines: Frozen.of(ranking.order()) }
}

pub spec fn Sweep.covers(self, names: List<Name>?) -> Bool {
  are_listed(@intact.grid, @lines, names)
}

// The lines are those that a console listed by name, or all of them if it gave no list.
pub spec fn are_listed(grid: Grid, lines: [Size], names: List<Name>?) -> Bool {
  listed = names else return every at in 0..grid.lines.size { lines.has(at) }
  (every name in listed {
    any at in lines { grid.lines.get(at) is some(line) and line.name == name }
  }) and every at in lines { grid.lines.get(at) is some(line) and listed.has(line.name) }
}

pub fn Sweep.next_line(self) -> Size? { @lines.get(@checked) }

pub fn Sweep.record(edit self, outcome: Outcome) {
  // An outcome for another line or another network must never count.
  require @next_line() is some(line) and outcome.lost == some(line) and outcome.grid == @intact.grid
  claim identical(@outcomes, old @outcomes + [outcome])
  claim identical(@lines, old @lines) and identical(@intact, old @intact)

  if not outcome.passes() { @failed += 1 }
  @checked += 1
  @outcomes = proof_only(@outcomes + [outcome])
}

// It goes on until every failure has been checked, even if one has already failed.
pub fn Sweep.is_finished(self) -> Bool {
  claim result == not (@checked < @lines.size)

  @checked == @lines.size
}

pub fn Sweep.tally(self) -> Tally {
  claim if result.verdict() is :incomplete { @checked < @lines.size }
  claim if result.verdict() is :secure { @checked == @lines.size and @has_passed_everything() }

  // There are no false alarms either.
  claim if result.verdict() is :insecure {
    not @intact.is_safe() or any outcome in @outcomes { not outcome.is_safe() }
  }

  Tally {
    checked: @checked,
    failed: @failed,
    left: @lines.size - @checked,
    intact_passed: @intact.passes(),
  }
}

pub spec fn Sweep.has_passed_everything(self) -> Bool {
  @intact.is_safe() and every line in @lines {
    any outcome in @outcomes {
      outcome.grid == @intact.grid and outcome.lost == some(line) and outcome.is_safe()
    }
  }
}

// Rule 1 in a console's own terms: each name that it listed has a passing result.
pub proof fn secure_means_every_name_passed(sweep: Sweep, names: List<Name>?, name: Name) {
  require sweep.covers(names) and sweep.tally().verdict() is :secure
  require if names is some(listed) { listed.has(name) } else { sweep.intact.grid.has_line(name) }

  claim any outcome in sweep.outcomes {
    outcome.grid == sweep.intact.grid
      and outcome.lost is some(lost)
      and sweep.intact.grid.lines[lost].name == name
      and outcome.is_safe()
  }
}
