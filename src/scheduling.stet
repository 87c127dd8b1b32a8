// Chooses when to run each appliance under one plan. It takes all of the runs out of the readings,
// and puts each back where it's then cheapest. With peak charges, tiers, or runs that compete for
// solar power, that isn't always the cheapest schedule as a whole.
import ./calendar { Span, periods_per_hour }
import ./loads { Load }
import ./marginal { Draft }
import ./plan { Plan }
import ./readings { Reading }
import ./shifting { Move, is_allowed }
import ./upload { Year }

// This reaches every time of day, without putting off today's dishes until tomorrow's.
const max_distance = 12 * periods_per_hour

// `room` is the time between the appliance's usual runs before and after this one.
type Run { load: Size, usual_start: Size, room: Span }

// Returns a move for each run that the readings show, by load and then by time.
pub fn schedule(plan: Plan, year: Year, loads: [Load]) -> List<Move> {
  require year.is_finished()
  claim every move in result { is_allowed(move, loads, year.calendar.periods) }

  var usage = copy year.readings
  runs = take_out_runs(edit usage, year, loads)

  var draft = Draft(plan, year, usage), moves = List<Move>()
  var busy_until = List<Size>.filled(loads.size, 0)
  for run in runs {
    profile = loads[run.load].profile_wh
    move = cheapest_move(draft, year, loads, run, busy_until[run.load])
    draft.place(profile, move)
    busy_until[run.load] = move.to + profile.size
    moves.push(move)
  }

  moves
}

// If two loads lay claim to the same energy, the first gets it.
fn take_out_runs(edit usage: [Reading?], year: Year, loads: [Load]) -> List<Run> {
  var runs = List<Run>()
  for index, load in loads {
    starts = load.usual_starts(year.calendar.periods)
    for at, usual_start in starts {
      if not shifting.shows_run(usage, load.profile_wh, usual_start) { continue }
      shifting.take_out(edit usage, load.profile_wh, usual_start)

      start = if at == 0 { 0 } else { starts[at - 1] + load.profile_wh.size }
      end = starts.get(at + 1) else usage.size
      runs.push(Run { load: index, usual_start, room: Span { start, end } })
    }
  }

  runs
}

// Of the starts that cost the same, it takes the nearest to the usual one, and then the earlier.
fn cheapest_move(draft: Draft, year: Year, loads: [Load], run: Run, busy_until: Size) -> Move {
  claim is_allowed(result, loads, year.calendar.periods)

  load = loads[run.load]
  length = load.profile_wh.size
  earliest = max(run.usual_start - max_distance, max(run.room.start, busy_until))
  latest = min(run.usual_start + max_distance, run.room.end - length)

  var best = Move { load: run.load, from: run.usual_start, to: run.usual_start }
  var best_score = (draft.cost(load.profile_wh, best), 0)
  for to in earliest..=latest {
    if not load.may_start(year.calendar.periods, to) { continue }
    if year.readings[to..to + length].any(reading => reading is none) { continue }

    move = Move { ..best, to }
    score = (draft.cost(load.profile_wh, move), (to - run.usual_start).abs())
    if score < best_score {
      best = move
      best_score = score
    }
  }

  best
}
