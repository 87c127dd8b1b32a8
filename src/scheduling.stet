// Chooses when to run each appliance under one plan. It takes an appliance's runs out of the
// readings, and puts each back where it's then cheapest. With peak charges, tiers, or runs that
// compete for solar power, that isn't always the cheapest schedule as a whole.
import json
import ./basis { Basis }
import ./calendar { Period, Span }
import ./loads { Load }
import ./marginal { Draft }
import ./plan { Plan }
import ./shifting { Move, is_allowed, stays }
import ./time_of_day { periods_per_hour }

// This reaches every time of day, without putting off today's dishes until tomorrow's.
const max_distance = 12 * periods_per_hour

type Run {
  load: Size,
  usual_start: Size,
  room: Span,               // the time between the appliance's usual runs before and after this one
  runs_left_in_month: Int,  // of this appliance, counting this one
}

fn Run.stay(self) -> Move { Move { load: @load, from: @usual_start, to: @usual_start } }

// Where the appliances that haven't had their turn are taken to be. With them in place, a run won't
// pile onto one that can't move. With them left out, several can together leave a peak that no one
// of them could lower.
type LaterLoads = in_place | left_out

// Who is taken to pay when a run raises a month's peak. Later runs can then reach that peak for
// nothing, so a rise that no one run could justify may still pay. But they may not need to.
type PeakPayer = this_run | rest_of_month

fn PeakPayer.sharers(self, run: Run) -> Int {
  if self is :rest_of_month { run.runs_left_in_month } else { 1 }
}

// Each move is of one of its appliance's usual runs, by 12 hours at most. No run is there twice,
// and a run that's moved overlaps no other run of its appliance.
pub spec fn is_orderly(moves: [Move], loads: [Load], periods: [Period]) -> Bool {
  moves.all(
    move => is_usual_run(move.load, move.from, loads, periods) and -24 <= move.to - move.from <= 24
  )
    and every later in 0..moves.size {
      every earlier in 0..later { is_clear_of(moves[earlier], moves[later], loads) }
    }
}

spec fn is_usual_run(load: Size, start: Size, loads: [Load], periods: [Period]) -> Bool {
  load < loads.size and loads[load].usual_starts(periods).has(start)
}

spec fn is_clear_of(earlier: Move, later: Move, loads: [Load]) -> Bool {
  if earlier.load != later.load { return true }
  both_stay = stays(earlier) and stays(later)
  earlier.from < later.from
    and (both_stay or earlier.to + run_length(loads, earlier.load) <= later.to)
}

spec fn run_length(loads: [Load], load: Int) -> Int { loads.get(load)?.profile_wh.size else 0 }

// Returns one or more schedules that are worth pricing, with the appliances placed in this order.
// They all have the same runs, whatever the order.
pub fn proposals(plan: Plan, basis: Basis, loads: [Load], order: [Size]) -> List<List<Move>> {
  proved require is_order_of(order, loads)
  claim every moves in result {
    every move in moves { is_allowed(move, loads, basis.calendar.periods) }
  }

  claim every moves in result { is_orderly(moves, loads, basis.calendar.periods) }

  runs = in_order(find_runs(basis, loads), order)
  cautious = schedule(plan, basis, loads, runs, :this_run, :in_place)
  if plan.peak_charges.is_empty() { return [cautious] }
  bold = schedule(plan, basis, loads, runs, :rest_of_month, :in_place)
  if loads.size == 1 { return [cautious, bold] }

  [
    cautious,
    bold,
    schedule(plan, basis, loads, runs, :this_run, :left_out),
    schedule(plan, basis, loads, runs, :rest_of_month, :left_out),
  ]
}

// Places the runs one after another, and returns a move for each.
fn schedule(
  plan: Plan,
  basis: Basis,
  loads: [Load],
  runs: [Run],
  payer: PeakPayer = :this_run,
  later_loads: LaterLoads = :in_place,
) -> List<Move> {
  require basis.is_whole_year()
  proved require every run in runs {
    is_usual_run(run.load, run.usual_start, loads, basis.calendar.periods)
  }

  proved require all_leave_room(runs)
  claim every move in result { is_allowed(move, loads, basis.calendar.periods) }
  claim is_orderly(result, loads, basis.calendar.periods)

  var draft = Draft(plan, basis), moves = List<Move>()
  if later_loads is :left_out { draft.lift(loads, runs.map(Run.stay)) }

  var busy_until = List<Size>.filled(loads.size, 0)
  for done, run in runs {
    invariant moves.size == done and busy_until.size == loads.size
    invariant every at, move in moves {
      move.load == runs[at].load
        and move.from == runs[at].usual_start
        and -24 <= move.to - move.from <= 24
        and move.to + run_length(loads, move.load) <= busy_until[move.load]
        and (stays(move) or move.to + run_length(loads, move.load) <= runs[at].room.end)
    }

    // So even a run that stays ends no sooner than the last, and `busy_until` never goes back.
    invariant every later in done..runs.size {
      busy_until[runs[later].load] <= runs[later].usual_start + run_length(loads, runs[later].load)
    }

    if done == 0 or runs[done - 1].load != run.load {
      own_runs = runs.filter(own => own.load == run.load)
      if later_loads is :in_place { draft.lift(loads, own_runs.map(Run.stay)) }
      foresee_peaks(edit draft, basis, loads, own_runs, payer)
    }

    profile = loads[run.load].profile_wh
    move = cheapest_move(draft, basis, loads, run, busy_until[run.load], payer.sharers(run))
    draft.place(profile, move)
    busy_until[run.load] = move.to + profile.size
    moves.push(move)
  }

  moves
}

// A run at a month's edge chooses between two months, and mustn't shun one for a peak that the
// appliance will set there anyway. Each month's second run, which is clear of its start, shows that
// peak. `runs` are those of one appliance.
fn foresee_peaks(edit draft: Draft, basis: Basis, loads: [Load], runs: [Run], payer: PeakPayer) {
  for month in basis.calendar.months {
    in_month = runs.filter(run => month.span.start <= run.usual_start < month.span.end)
    run = in_month.get(1) else continue
    move = cheapest_move(draft, basis, loads, run, 0, payer.sharers(run))
    draft.accept_peaks(loads[run.load].profile_wh, move)
  }
}

spec fn leaves_room(earlier: Run, later: Run) -> Bool {
  earlier.load != later.load or earlier.usual_start < earlier.room.end <= later.usual_start
}

spec fn all_leave_room(runs: [Run]) -> Bool {
  every later in 0..runs.size {
    every earlier in 0..later { leaves_room(runs[earlier], runs[later]) }
  }
}

// An order has each load's index once.
pub spec fn is_order_of(order: [Size], loads: [Load]) -> Bool {
  is_permutation(order, range_list(0, loads.size))
}

// The appliance with the highest draw goes first, since it's the hardest to fit under a peak. Ties
// go by name, and then by the other fields, so that the order in the request can't matter.
pub fn order_by_draw(loads: [Load]) -> List<Size> {
  claim is_order_of(result, loads)
  claim every later in 0..result.size {
    every earlier in 0..later { may_go_before(loads[result[earlier]], loads[result[later]]) }
  }

  keys = loads.map(
    load => (
      -(load.profile_wh.max() else panic("a profile isn't empty")),
      load.name,
      json.encode(load),
    )
  )
  List<Size>.filled_by(loads.size, index => index).sorted_by(index => keys[index])
}

spec fn may_go_before(first: Load, second: Load) -> Bool {
  first.profile_wh.max() is some(first_wh)
    and second.profile_wh.max() is some(second_wh)
    and (first_wh > second_wh or (first_wh == second_wh and first.name <= second.name))
}

// The appliance that's allowed the fewest half hours goes first, so that one with more choice
// doesn't take them. Ties go by draw.
pub fn order_by_hours(loads: [Load], periods: [Period]) -> List<Size> {
  claim is_order_of(result, loads)
  claim every later in 0..result.size {
    every earlier in 0..later {
      loads[result[earlier]].allowed_count(periods) <= loads[result[later]].allowed_count(periods)
    }
  }

  counts = loads.map(load => load.allowed_count(periods))
  order_by_draw(loads).sorted_by(index => counts[index])
}

// The same runs, with each appliance's together and still in order of time.
fn in_order(runs: [Run], order: [Size]) -> List<Run> {
  proved require all_leave_room(runs) and order.all_distinct(load => load)
  claim all_leave_room(result) and every run in result { runs.has(run) }
  claim every run in runs { result.has(run) or not order.has(run.load) }

  var ordered = List<Run>()
  for done, load in order {
    invariant every run in ordered { runs.has(run) and order[..done].has(run.load) }

    ordered += runs.filter(run => run.load == load)
  }

  ordered
}

// If two loads lay claim to the same energy, the first by draw gets it, whichever is placed first.
fn find_runs(basis: Basis, loads: [Load]) -> List<Run> {
  claim every run in result {
    is_usual_run(run.load, run.usual_start, loads, basis.calendar.periods)
  }

  claim all_leave_room(result)

  periods = basis.calendar.periods
  order = order_by_draw(loads)
  var usage = copy basis.usage(), runs = List<Run>()
  for done, index in order {
    invariant every run in runs {
      order[..done].has(run.load) and is_usual_run(run.load, run.usual_start, loads, periods)
    }

    invariant all_leave_room(runs)

    load = loads[index]
    starts = load.usual_starts(periods)
    for at, usual_start in starts {
      invariant every run in runs {
        run.load != index or at == starts.size or run.usual_start < run.room.end <= starts[at]
      }

      if not shifting.shows_run(usage, load.profile_wh, usual_start) { continue }
      shifting.take_out(edit usage, basis.usage(), load.profile_wh, usual_start)

      start = if at == 0 { 0 } else { starts[at - 1] + load.profile_wh.size }
      end = starts.get(at + 1) else usage.size
      month = periods[usual_start].date.month
      runs_left_in_month = starts[at..].count(later => periods[later].date.month == month)
      runs.push(Run { load: index, usual_start, room: Span { start, end }, runs_left_in_month })
    }
  }

  runs
}

// Whether a run may be moved to start at `to`.
spec fn is_open(to: Int, basis: Basis, load: Load, run: Run, busy_until: Size) -> Bool {
  end = to + load.profile_wh.size
  -24 <= to - run.usual_start <= 24
    and run.room.start <= to
    and busy_until <= to
    and end <= run.room.end
    and end <= basis.usage().size
    and load.may_start(basis.calendar.periods, to)
    and every at in to..end { basis.usage()[at] is not none }
}

fn cheapest_move(
  draft: Draft,
  basis: Basis,
  loads: [Load],
  run: Run,
  busy_until: Size,
  peak_sharers: Int,
) -> Move {
  claim is_allowed(result, loads, basis.calendar.periods)
  claim result.load == run.load and result.from == run.usual_start
  claim stays(result) or is_open(result.to, basis, loads[run.load], run, busy_until)

  // **Cheapest time.** Neither staying nor any open start costs less. Of those that cost the same,
  // none is nearer to the usual start, or as near and earlier.
  spec profile = loads[run.load].profile_wh
  claim every to: Size {
    if to == run.usual_start or is_open(to, basis, loads[run.load], run, busy_until) {
      (draft.cost(profile, result, peak_sharers), (result.to - result.from).abs(), result.to)
        <= (draft.cost(profile, Move { ..result, to }, peak_sharers), (to - result.from).abs(), to)
    }
  }

  usage = basis.usage()
  load = loads[run.load]
  length = load.profile_wh.size
  earliest = max(run.usual_start - max_distance, max(run.room.start, busy_until))
  latest = min(run.usual_start + max_distance, run.room.end - length)

  var best = run.stay()
  var best_score = (draft.cost(load.profile_wh, best, peak_sharers), 0)
  for to in earliest..latest + 1 {
    invariant stays(best) or best.to < to
    invariant best_score == (draft.cost(profile, best, peak_sharers), (best.to - best.from).abs())
    invariant every tried: Size {
      if tried == run.usual_start or (tried < to and is_open(tried, basis, load, run, busy_until)) {
        (best_score.0, best_score.1, best.to)
          <= (
            draft.cost(profile, Move { ..best, to: tried }, peak_sharers),
            (tried - best.from).abs(),
            tried,
          )
      }
    }

    if not load.may_start(basis.calendar.periods, to) { continue }
    if usage[to..to + length].any(reading => reading is none) { continue }

    move = Move { ..best, to }
    score = (draft.cost(load.profile_wh, move, peak_sharers), (to - run.usual_start).abs())
    if score < best_score {
      best = move
      best_score = score
    }
  }

  best
}
