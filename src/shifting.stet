// Works out what the meter would have read if appliances had run at other times.
import ./calendar { Period }
import ./loads { Load, Profile }
import ./readings { Reading }

// One run of the load with this index. It stays where it was if `to` equals `from`.
pub data Move { load: Size, from: Size, to: Size }

pub fn Move.is_moved(self) -> Bool { @to != @from }

// Claims use this in place of `is_moved`, so that a slip in either one fails a proof.
pub spec fn stays(move: Move) -> Bool { move.to == move.from }

pub spec fn all_stay(moves: [Move]) -> Bool { moves.all(move => stays(move)) }

// The same runs, with all of one load's at their usual times.
pub fn put_back(moves: [Move], load: Size) -> List<Move> {
  claim result.size == moves.size and every at, move in moves {
    result[at].load == move.load
      and result[at].from == move.from
      and result[at].to == if move.load == load { move.from } else { move.to }
  }

  moves.map(move => if move.load == load { Move { ..move, to: move.from } } else { move })
}

// What the household used, less what it generated. A move can't change what was generated.
pub spec fn net_wh(reading: Reading?) -> Int {
  if reading is some(known) { known.import_wh - known.export_wh } else { 0 }
}

pub spec fn total_net_wh(usage: [Reading?]) -> Int { usage.sum(reading => net_wh(reading)) }

pub spec fn is_allowed(move: Move, loads: [Load], periods: [Period]) -> Bool {
  move.load < loads.size and (stays(move) or loads[move.load].may_start(periods, move.to))
}

// What a move adds to the use in one period. It's negative where the run used to be.
spec fn change_wh(move: Move, loads: [Load], at: Int) -> Int {
  load = loads.get(move.load) else return 0
  (load.profile_wh.get(at - move.to) else 0) - (load.profile_wh.get(at - move.from) else 0)
}

spec fn has_right_exports(shifted: Reading?, metered: Reading?) -> Bool {
  spare_wh = metered?.export_wh else 0
  rise_wh = max(net_wh(shifted) - net_wh(metered), 0)
  (shifted?.export_wh else 0) == max(spare_wh - rise_wh, 0)
}

pub fn apply(usage: [Reading?], periods: [Period], loads: [Load], moves: [Move]) -> List<Reading?> {
  require usage.size == periods.size

  // **Allowed hours.** A run that's moved is wholly within its own appliance's allowed hours.
  proved require every move in moves { is_allowed(move, loads, periods) }

  // **Energy.** Not a watt-hour is made or lost, or hidden in a missing period.
  claim result.size == usage.size and total_net_wh(result) == total_net_wh(usage)
  claim every at in 0..usage.size { (result[at] is none) == (usage[at] is none) }

  // The household never uses more at a time when it allows none of its appliances to run.
  claim every at in 0..usage.size {
    net_wh(result[at]) <= net_wh(usage[at]) or loads.any(load => load.is_allowed_in(periods[at]))
  }

  // Each period changes by just what the runs take from it and bring to it.
  claim every at in 0..usage.size {
    net_wh(result[at]) == net_wh(usage[at]) + moves.sum(move => change_wh(move, loads, at))
  }

  // **Solar power.** Exports fall only where use rises, and by that much until they run out.
  claim every at in 0..usage.size { has_right_exports(result[at], usage[at]) }

  claim if all_stay(moves) { result == usage }

  var shifted = copy usage
  for done, move in moves {
    invariant every at in 0..usage.size {
      net_wh(shifted[at])
        == net_wh(usage[at]) + moves[..done].sum(each => change_wh(each, loads, at))
    }

    profile = loads[move.load].profile_wh
    take_out(edit shifted, usage, profile, move.from)
    put_in(edit shifted, usage, profile, move.to)
  }

  shifted
}

// What a run that begins at `start` draws in period `at`.
fn draw_wh(profile: Profile, start: Size, at: Size) -> Int {
  if start <= at < start + profile.size { profile[at - start] } else { 0 }
}

// Whether the imports are enough to have included such a run. A meter doesn't see what's used
// straight from solar panels, so there's no telling whether the appliance ran on those.
pub fn shows_run(usage: [Reading?], profile: Profile, start: Size) -> Bool {
  start + profile.size <= usage.size and every offset, wh in profile {
    usage[start + offset] is some(reading) and reading.import_wh >= wh
  }
}

// Where a change in one period's use comes from. Neither part is positive if the use falls.
pub data Supply { solar_wh: Int, grid_wh: Int }

// Only use beyond what was `metered` can take power that was exported. So a run that takes the
// place of one that was on the grid is on the grid too. `reading` has the changes so far.
pub fn supply(reading: Reading, metered: Reading?, added_wh: Int) -> Supply {
  Reading { import_wh, export_wh } = metered else panic("a move doesn't fill a missing period")
  rise_wh = (reading.import_wh - reading.export_wh) + added_wh - (import_wh - export_wh)
  solar_wh = reading.export_wh - (export_wh - rise_wh).clamp(0, export_wh)
  Supply { solar_wh, grid_wh: added_wh - solar_wh }
}

pub fn after_adding(reading: Reading?, metered: Reading?, added_wh: Int) -> Reading {
  claim reading is not none and net_wh(result) == net_wh(reading) + added_wh
  claim has_right_exports(result, metered)

  known = reading else panic("a run is only ever where there are readings")
  Supply { solar_wh, grid_wh } = supply(known, metered, added_wh)
  Reading { import_wh: known.import_wh + grid_wh, export_wh: known.export_wh - solar_wh }
}

pub fn take_out(edit usage: [Reading?], metered: [Reading?], profile: Profile, start: Size) {
  claim total_net_wh(usage) == total_net_wh(old usage) - profile.sum()
  claim every at in 0..usage.size {
    net_wh(usage[at]) == net_wh((old usage)[at]) - draw_wh(profile, start, at)
      and (usage[at] is none) == ((old usage)[at] is none)
      and (usage[at] == (old usage)[at] or has_right_exports(usage[at], metered[at]))
  }

  for offset, wh in profile {
    at = start + offset
    usage[at] = after_adding(usage[at], metered[at], -wh)
  }
}

pub fn put_in(edit usage: [Reading?], metered: [Reading?], profile: Profile, start: Size) {
  claim total_net_wh(usage) == total_net_wh(old usage) + profile.sum()
  claim every at in 0..usage.size {
    net_wh(usage[at]) == net_wh((old usage)[at]) + draw_wh(profile, start, at)
      and (usage[at] is none) == ((old usage)[at] is none)
      and (usage[at] == (old usage)[at] or has_right_exports(usage[at], metered[at]))
  }

  for offset, wh in profile {
    at = start + offset
    usage[at] = after_adding(usage[at], metered[at], wh)
  }
}
