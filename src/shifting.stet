// Works out what the meter would have read if appliances had run at other times.
import ./calendar { Period }
import ./loads { Load, Profile }
import ./readings { Reading }

// One run of the load with this index. It stays where it was if `to` equals `from`.
pub data Move { load: Size, from: Size, to: Size }

// What the household used, less what it generated. A move can't change what was generated.
pub spec fn net_wh(reading: Reading?) -> Int {
  if reading is some(known) { known.import_wh - known.export_wh } else { 0 }
}

pub spec fn total_net_wh(usage: [Reading?]) -> Int { usage.sum(reading => net_wh(reading)) }

pub spec fn is_allowed(move: Move, loads: [Load], periods: [Period]) -> Bool {
  move.load < loads.size and (move.to == move.from or loads[move.load].may_start(periods, move.to))
}

// What a move adds to the use in one period. It's negative where the run used to be.
spec fn change_wh(move: Move, loads: [Load], at: Int) -> Int {
  load = loads.get(move.load) else return 0
  (load.profile_wh.get(at - move.to) else 0) - (load.profile_wh.get(at - move.from) else 0)
}

spec fn has_right_exports(shifted: Reading?, metered: Reading?) -> Bool {
  spare_wh = metered?.export_wh else 0
  rise_wh = max(net_wh(shifted) - net_wh(metered), 0)
  (shifted?.export_wh else 0) == max(spare_wh - rise_wh, 0)
}

pub fn apply(usage: [Reading?], periods: [Period], loads: [Load], moves: [Move]) -> List<Reading?> {
  require usage.size == periods.size

  // **Allowed hours.** A run that's moved is wholly within its own appliance's allowed hours.
  proved require every move in moves { is_allowed(move, loads, periods) }

  // **Energy.** Not a watt-hour is made or lost, or hidden in a missing period.
  claim result.size == usage.size and total_net_wh(result) == total_net_wh(usage)
  claim every at in 0..usage.size { (result[at] is none) == (usage[at] is none) }

  // The household never uses more at a time when it allows none of its appliances to run.
  claim every at in 0..usage.size {
    net_wh(result[at]) <= net_wh(usage[at]) or loads.any(load => load.is_allowed_in(periods[at]))
  }

  // Each period changes by just what the runs take from it and bring to it.
  claim every at in 0..usage.size {
    net_wh(result[at]) == net_wh(usage[at]) + moves.sum(move => change_wh(move, loads, at))
  }

  // **Solar power.** Exports fall only where use rises, and by that much until they run out.
  claim every at in 0..usage.size { has_right_exports(result[at], usage[at]) }

  claim if moves.all(move => move.to == move.from) { result == usage }

  var shifted = copy usage
  for done, move in moves {
    invariant every at in 0..usage.size {
      net_wh(shifted[at])
        == net_wh(usage[at]) + moves[..done].sum(each => change_wh(each, loads, at))
    }

    profile = loads[move.load].profile_wh
    take_out(edit shifted, profile, move.from)
    put_in(edit shifted, profile, move)
  }

  shifted
}

// What a run that begins at `start` draws in period `at`.
fn draw_wh(profile: Profile, start: Size, at: Size) -> Int {
  if start <= at < start + profile.size { profile[at - start] } else { 0 }
}

// Whether the imports are enough to have included such a run. A meter doesn't see what's used
// straight from solar panels, so there's no telling whether the appliance ran on those.
pub fn shows_run(usage: [Reading?], profile: Profile, start: Size) -> Bool {
  start + profile.size <= usage.size and every offset, wh in profile {
    usage[start + offset] is some(reading) and reading.import_wh >= wh
  }
}

pub fn take_out(edit usage: [Reading?], profile: Profile, start: Size) {
  claim total_net_wh(usage) == total_net_wh(old usage) - profile.sum()
  claim every at in 0..usage.size { usage[at]?.export_wh == (old usage)[at]?.export_wh }
  claim every at in 0..usage.size {
    net_wh(usage[at]) == net_wh((old usage)[at]) - draw_wh(profile, start, at)
      and (usage[at] is none) == ((old usage)[at] is none)
  }

  for offset, wh in profile {
    reading = usage[start + offset] else panic("the readings show this run")
    usage[start + offset] = Reading { ..reading, import_wh: reading.import_wh - wh }
  }
}

// Where a moved run's energy comes from in one period.
pub data Supply { solar_wh: Size, grid_wh: Size }

// A run first uses what would have been exported. But what it already imported in this period is
// still imported, so a run that stays leaves the readings as they were.
pub fn supply(reading: Reading, profile: Profile, move: Move, at: Size) -> Supply {
  wh = draw_wh(profile, move.to, at)
  added_wh = max(wh - draw_wh(profile, move.from, at), 0)
  solar_wh = min(added_wh, reading.export_wh)
  Supply { solar_wh, grid_wh: wh - solar_wh }
}

pub fn put_in(edit usage: [Reading?], profile: Profile, move: Move) {
  claim total_net_wh(usage) == total_net_wh(old usage) + profile.sum()
  claim if move.to == move.from {
    every at in 0..usage.size { usage[at]?.export_wh == (old usage)[at]?.export_wh }
  }

  claim every at in 0..usage.size {
    net_wh(usage[at]) == net_wh((old usage)[at]) + draw_wh(profile, move.to, at)
      and (usage[at] is none) == ((old usage)[at] is none)
  }

  for offset in 0..profile.size {
    at = move.to + offset
    reading = usage[at] else panic("a run is only put where there are readings")
    Supply { solar_wh, grid_wh } = supply(reading, profile, move, at)
    usage[at] = Reading {
      import_wh: reading.import_wh + grid_wh,
      export_wh: reading.export_wh - solar_wh,
    }
  }
}
