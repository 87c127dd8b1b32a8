import ./samples { calendar_from, load_with, london, period_at }

test "an appliance runs once on each of its days, even as the clocks change" {
  load = load_with(
    `"profile_wh":[1],"usual_start":"01:30","days":["sun"],"months":[3,10],"allowed":[{}]`
  )
  dates = london()
  starts = load.usual_starts(dates.periods).map(start => dates.timestamp(start))
  expect starts.size == 9
  expect starts[0] == "2026-03-01T01:30:00+00:00"
  expect starts[4] == "2026-03-29T02:00:00+01:00"
  expect starts[8] == "2026-10-25T01:30:00+01:00"
}

test "all of a run has to be in the allowed hours, and in the year" {
  load = load_with(
    `"profile_wh":[9,0,9],"usual_start":"19:00",`
      + `"allowed":[{"from":"22:00","to":"06:00"},{"from":"06:00","to":"07:00"}]`
  )
  dates = london()
  for (timestamp, is_allowed) in [
    ("2026-01-05T21:30:00Z", false),
    ("2026-01-05T22:00:00Z", true),
    ("2026-01-06T05:30:00Z", true),
    ("2026-01-06T06:00:00Z", false),
    ("2026-12-31T22:30:00Z", true),
    ("2026-12-31T23:00:00Z", false),
  ] {
    expect load.may_start(dates.periods, period_at(dates, timestamp)) == is_allowed
  }
}

// At 00:01 on November 1, 2009, Newfoundland's clocks went back to 23:01 on October 31.
test "an appliance runs once a day, even if the clocks go back over midnight" {
  dates = calendar_from("2009-01", "America/St_Johns")
  load = load_with(`"profile_wh":[1],"allowed":[{}],"usual_start":"` + each("00:00", "23:30") + `"`)
  expect load.usual_starts(dates.periods).size == 365
}

test "a year that begins with that midnight has no run for the day before" {
  load = load_with(`"profile_wh":[1],"allowed":[{}],"usual_start":"23:30"`)
  expect load.usual_starts(calendar_from("2009-11", "America/St_Johns").periods).size == 365
}

// Samoa skipped December 30, 2011, and Kiritimati the day before the year from January 1995.
table Place  | zone_name: Str       | year: Int {
  london     | "Europe/London"      | 2026
  st_johns   | "America/St_Johns"   | 2009
  samoa      | "Pacific/Apia"       | 2011
  kiritimati | "Pacific/Kiritimati" | 1995
}

test "allowed hours hold from their start on a listed day until their end, and at no other time" (
  place: Place,
  allowed: Hours,
) {
  load = Load {
    ..load_with(`"profile_wh":[1],"usual_start":"00:00","allowed":[{}]`),
    allowed: [allowed],
  }

  (from, to) = (allowed.from.half_hour, allowed.to.half_hour)
  year_before = calendar_from("{place.year - 1}-01", place.zone_name).periods
  var today = year_before[year_before.size - 1], yesterday = today
  for period in calendar_from("{place.year}-01", place.zone_name).periods {
    if period.date > today.date {
      yesterday = today
      today = period
    }

    began_today = from <= period.half_hour and (period.half_hour < to or to < from)
    began_yesterday = period.half_hour < to < from
    expect load.is_allowed_in(period)
      == (began_today and allowed.lists(period) or began_yesterday and allowed.lists(yesterday))
  }
}

fn Hours.lists(self, day: Period) -> Bool {
  (@days else [day.weekday]).has(day.weekday)
    and (@months else [day.date.month]).has(day.date.month)
}
