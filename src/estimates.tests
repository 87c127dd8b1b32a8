import ./samples { period_at, reading, sparse_year }

fn estimate_at(year: Year, timestamp: Str, within_weeks: Weeks) -> Reading? {
  Estimator { within_weeks }.for_year(year).at(period_at(year.calendar, timestamp))
}

// ## Copying

test "the nearest week's import and export are copied, and the earlier wins a tie" {
  year = sparse_year([("2026-01-05T12:00:00Z", 100, 1), ("2026-02-02T12:00:00Z", 200, 2)])
  expect ["05", "12", "19", "26"].map(day => estimate_at(year, "2026-01-{day}T12:00:00Z", 4))
    == [none, reading(100, 1), reading(100, 1), reading(200, 2)]
  expect estimate_at(year, "2026-01-12T12:30:00Z", 52) is none
  expect estimate_at(year, "2026-01-13T12:00:00Z", 52) is none
}

test "an estimate is never copied, so copies reach just so many weeks" {
  year = sparse_year([("2026-06-01T12:00:00+01:00", 0, 0)])
  (within_weeks, count) = each((1, 2), (3, 6), (29, 50), (30, 51), (52, 51))
  expect Estimator { within_weeks }.for_year(year).values.count(value => value is not none) == count
}

test "the year's first and last days are 52 weeks apart" {
  year = sparse_year([("2026-12-31T23:30:00Z", 7, 0)])
  expect estimate_at(year, "2026-01-01T23:30:00Z", 52) == reading(7)
  expect estimate_at(year, "2026-01-01T23:30:00Z", 51) is none
}

test "of a repeated time, only the first can be copied, and both are estimated from other weeks" {
  (first, second) = ("2026-10-25T01:00:00+01:00", "2026-10-25T01:00:00Z")
  week_after = "2026-11-01T01:00:00Z"
  expect estimate_at(sparse_year([(first, 1, 0), (second, 2, 0)]), week_after, 1) == reading(1)
  expect estimate_at(sparse_year([(second, 2, 0)]), week_after, 52) is none
  expect estimate_at(sparse_year([(week_after, 3, 0)]), each(first, second), 1) == reading(3)
  expect estimate_at(sparse_year([(first, 1, 0), (week_after, 3, 0)]), second, 1) == reading(3)
}

test "a week in which a clock change skips the time has nothing to copy" {
  year = sparse_year([
    ("2026-03-22T01:00:00Z", 1, 0),
    ("2026-03-29T00:00:00Z", 2, 0),
    ("2026-03-29T02:00:00+01:00", 3, 0),
  ])
  expect estimate_at(year, "2026-04-05T01:00:00+01:00", 1) is none
  expect estimate_at(year, "2026-04-05T01:00:00+01:00", 2) == reading(1)
}

test "a month's estimates fill its own gaps, and leave the readings as they are" {
  year = sparse_year([("2026-01-24T00:00:00Z", 5, 0), ("2026-02-14T00:00:00Z", 0, 9)])
  february = Estimator { within_weeks: 2 }.for_month(year, year.calendar.months[1])
  expect february.added_to(year.readings).filter(priced => priced is not none)
    == [reading(5), reading(0, 9), reading(0, 9), reading(0, 9), reading(0, 9)]
}

// ## Totals

// January's estimates, where every half hour reads 100 Wh in and 7 out, but for the last few. The
// week before has `sources` at those times.
fn january_with(sources: [Reading?], total_wh: TotalWh) -> Estimates {
  var year = Year(samples.london())
  january = year.calendar.months[0]
  first = january.span.end - sources.size
  var usage = List.filled(first, reading(100, 7))
  for at, source in sources { usage[first - half_hours_per_week + at] = source }
  year.add(0, usage)
  year.finish()
  totals: Totals = [Total { month: january.name, import_wh: total_wh }]
  Estimator { within_weeks: 1, totals }.for_month(year, january)
}

// January's readings add up to 148,700 Wh here, and its one copy to 100.
test "a total is used if it scales the copies by a tenth to ten, and exports stay as copied" {
  (total_wh, scaled_wh) = each(
    (0, none),
    (148_700, none),
    (148_709, none),
    (148_710, some(10)),
    (148_800, some(100)),
    (149_700, some(1000)),
    (149_701, none),
    (1_000_000_000, none),
  )
  estimates = january_with([reading(100, 3)], total_wh)
  expect estimates.values.last_items(2) == [none, reading(scaled_wh else 100, 3)]
  expect estimates.scaled_months.is_empty() == (scaled_wh is none)
}

test "a total is ignored if the copies import nothing" {
  estimates = january_with([reading(0, 3)], each(148_600, 148_700))
  expect estimates.values.last_items(1) == [reading(0, 3)] and estimates.scaled_months.is_empty()
}

test "the running sum of scaled imports is rounded down" {
  expect scaled([reading(1, 5), none, reading(0), reading(1), reading(1)], 5)
    == [reading(1, 5), none, reading(0), reading(2), reading(2)]
}

test "the largest copies can be scaled to the largest total" {
  values = scaled(List.filled(31 * 48 + 2, reading(1_000_000)), 1_000_000_000)
  expect total_import_wh(values) == 1_000_000_000
}

// ## Waiting

// A year in which no two readings are alike, as far as `end`.
fn upload_until(dates: calendar.Calendar, end: Size, gap: Span) -> Year {
  Year(dates, List.filled_by(end, at => if gap.start <= at < gap.end { none } else { reading(at) }))
}

test "a month is ready just so many weeks past its end, and its estimates are then final" {
  (first_month, zone_name) = each(
    ("2026-01", "Europe/London"),
    ("2026-01", "Australia/Lord_Howe"),
    ("2026-01", "America/Santiago"),
    ("2026-01", "America/Nuuk"),
    ("2009-06", "America/St_Johns"),
    ("2011-06", "Pacific/Apia"),
    ("1994-06", "Pacific/Kiritimati"),
  )
  dates = samples.calendar_from(first_month, zone_name)
  estimator = Estimator { within_weeks: each(1, 4, 5) }
  for index, month in dates.months {
    // With nothing read until its last week's wait, the month has to look as far as it may.
    end = dates.weeks_past(month, estimator.within_weeks)
    gap = Span { start: 0, end: max(month.span.end, end - half_hours_per_week) }
    year = upload_until(dates, end, gap)
    expect estimator.is_ready(year, index)
    expect not estimator.is_ready(upload_until(dates, end - 1, gap), index)
    expect estimator.for_month(year, month).values
      == estimator.for_month(upload_until(dates, dates.periods.size, gap), month).values
  }
}

test "a month with nothing missing is ready at its end, whatever the month before it lacks" {
  dates = samples.london()
  year = upload_until(dates, dates.months[1].span.end, dates.months[0].span)
  expect [0, 1, 2].map(index => Estimator { within_weeks: 52 }.is_ready(year, index))
    == [false, true, false]
}
