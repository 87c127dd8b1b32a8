// Tells the household what a schedule does with one appliance's runs.
import ./calendar { Period }
import ./estimates { Estimates }
import ./loads { Load }
import ./shifting { Move, stays }
import ./time_of_day { ClockTime, half_hours_per_day }

pub data NewStart { start: ClockTime, runs: Int }

// Each of the appliance's runs is counted in one of `moved`, `kept` and `not_found`.
pub data LoadReport {
  name: Text,
  moved: Int,
  kept: Int,
  not_found: Int,
  moved_wh: Int,
  moved_to: List<NewStart>,
  moved_on_estimates: Int?,  // only if the call asked for estimates
}

// `moves` are this load's own, with one for each of its runs that was found.
pub fn LoadReport.new(
  load: Load,
  moves: [Move],
  periods: [Period],
  estimates: Estimates?,
) -> LoadReport {
  claim result.name == load.name
  claim result.moved == moves.count(move => not stays(move))
  claim result.kept == moves.count(move => stays(move))
  claim result.moved + result.kept + result.not_found == load.usual_starts(periods).size
  claim result.moved_wh == result.moved * load.profile_wh.sum()
  claim result.moved_to == new_starts(moves, periods)
  claim if estimates is some(made) {
    result.moved_on_estimates == moves.count(move => is_moved_on(made, load, move))
  } else {
    result.moved_on_estimates is none
  }

  moved = moves.count(move => move.is_moved())
  LoadReport {
    name: load.name,
    moved,
    kept: moves.size - moved,
    not_found: load.usual_starts(periods).size - moves.size,
    moved_wh: moved * load.profile_wh.sum(),
    moved_to: new_starts(moves, periods),
    moved_on_estimates: estimates.map(made => moves.count(move => is_moved_on(made, load, move))),
  }
}

fn is_moved_on(estimates: Estimates, load: Load, move: Move) -> Bool {
  move.is_moved() and any offset in 0..load.profile_wh.size {
    estimates.has(move.from + offset) or estimates.has(move.to + offset)
  }
}

spec fn is_moved_to(move: Move, periods: [Period], half_hour: Int) -> Bool {
  not stays(move) and move.to < periods.size and periods[move.to].half_hour == half_hour
}

// Lists the commonest time first, and then the earlier on the clock.
fn new_starts(moves: [Move], periods: [Period]) -> List<NewStart> {
  // Each time is listed once, with just the runs that were moved to it, and no run is left out.
  claim every entry in result {
    1 <= entry.runs == moves.count(move => is_moved_to(move, periods, entry.start.half_hour))
  }

  claim every at in 0..result.size {
    every earlier in 0..at { result[earlier].start != result[at].start }
  }

  claim result.sum(entry => entry.runs) == moves.count(move => not stays(move))

  var runs_at = [0; half_hours_per_day]
  for done, move in moves {
    invariant runs_at.sum() == moves[..done].count(each => not stays(each))
    invariant every half_hour in 0..half_hours_per_day {
      runs_at[half_hour] == moves[..done].count(each => is_moved_to(each, periods, half_hour))
    }

    if move.is_moved() { runs_at[periods[move.to].half_hour] += 1 }
  }

  var entries = List<NewStart>()
  for half_hour, runs in runs_at {
    invariant entries.sum(entry => entry.runs) == runs_at[..half_hour].sum()
    invariant every entry in entries {
      entry.start.half_hour < half_hour and 1 <= entry.runs == runs_at[entry.start.half_hour]
    }

    invariant every at in 0..entries.size {
      every earlier in 0..at { entries[earlier].start != entries[at].start }
    }

    if runs > 0 {
      entries.push(NewStart { start: ClockTime { half_hour }, runs })
    }
  }

  entries.sorted_by(entry => -entry.runs)
}
