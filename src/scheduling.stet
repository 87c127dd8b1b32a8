// Chooses when to run each appliance under one plan. It takes all of the runs out of the readings,
// and puts each back where it's then cheapest. With peak charges, tiers, or runs that compete for
// solar power, that isn't always the cheapest schedule as a whole.
import ./calendar { Span, periods_per_hour }
import ./loads { Load }
import ./marginal { Draft }
import ./plan { Plan }
import ./readings { Reading }
import ./shifting { Move, is_allowed }
import ./upload { Year }

// This reaches every time of day, without putting off today's dishes until tomorrow's.
const max_distance = 12 * periods_per_hour

type Run {
  load: Size,
  usual_start: Size,
  room: Span,               // the time between the appliance's usual runs before and after this one
  runs_left_in_month: Int,  // of this appliance, counting this one
}

// Who is taken to pay when a run raises a month's peak. Later runs can then reach that peak for
// nothing, so a rise that no one run could justify may still pay. But they may not need to.
type PeakPayer = this_run | rest_of_month

// Returns one or more schedules that are worth pricing. They all have the same runs.
pub fn proposals(plan: Plan, year: Year, loads: [Load]) -> List<List<Move>> {
  claim every moves in result {
    every move in moves { is_allowed(move, loads, year.calendar.periods) }
  }

  cautious = schedule(plan, year, loads, :this_run)
  if plan.peak_charges.is_empty() { return [cautious] }
  [cautious, schedule(plan, year, loads, :rest_of_month)]
}

// Returns a move for each run that the readings show, by load and then by time.
fn schedule(plan: Plan, year: Year, loads: [Load], payer: PeakPayer = :this_run) -> List<Move> {
  require year.is_finished()
  claim every move in result { is_allowed(move, loads, year.calendar.periods) }

  var usage = copy year.readings
  runs = take_out_runs(edit usage, year, loads)

  var draft = Draft(plan, year, usage), moves = List<Move>()
  var busy_until = List<Size>.filled(loads.size, 0)
  for run in runs {
    profile = loads[run.load].profile_wh
    peak_sharers = if payer is :rest_of_month { run.runs_left_in_month } else { 1 }
    move = cheapest_move(draft, year, loads, run, busy_until[run.load], peak_sharers)
    draft.place(profile, move)
    busy_until[run.load] = move.to + profile.size
    moves.push(move)
  }

  moves
}

// If two loads lay claim to the same energy, the first gets it.
fn take_out_runs(edit usage: [Reading?], year: Year, loads: [Load]) -> List<Run> {
  periods = year.calendar.periods
  var runs = List<Run>()
  for index, load in loads {
    starts = load.usual_starts(periods)
    for at, usual_start in starts {
      if not shifting.shows_run(usage, load.profile_wh, usual_start) { continue }
      shifting.take_out(edit usage, load.profile_wh, usual_start)

      start = if at == 0 { 0 } else { starts[at - 1] + load.profile_wh.size }
      end = starts.get(at + 1) else usage.size
      month = periods[usual_start].date.month
      runs_left_in_month = starts[at..].count(later => periods[later].date.month == month)
      runs.push(Run { load: index, usual_start, room: Span { start, end }, runs_left_in_month })
    }
  }

  runs
}

// Of the starts that cost the same, it takes the nearest to the usual one, and then the earlier.
fn cheapest_move(
  draft: Draft,
  year: Year,
  loads: [Load],
  run: Run,
  busy_until: Size,
  peak_sharers: Int,
) -> Move {
  claim is_allowed(result, loads, year.calendar.periods)

  load = loads[run.load]
  length = load.profile_wh.size
  earliest = max(run.usual_start - max_distance, max(run.room.start, busy_until))
  latest = min(run.usual_start + max_distance, run.room.end - length)

  var best = Move { load: run.load, from: run.usual_start, to: run.usual_start }
  var best_score = (draft.cost(load.profile_wh, best, peak_sharers), 0)
  for to in earliest..=latest {
    if not load.may_start(year.calendar.periods, to) { continue }
    if year.readings[to..to + length].any(reading => reading is none) { continue }

    move = Move { ..best, to }
    score = (draft.cost(load.profile_wh, move, peak_sharers), (to - run.usual_start).abs())
    if score < best_score {
      best = move
      best_score = score
    }
  }

  best
}
