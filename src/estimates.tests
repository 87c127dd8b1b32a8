import ./samples { period_at, reading, sparse_year }

fn estimate_at(year: Year, timestamp: Str, within_weeks: Weeks) -> Reading? {
  Estimator { within_weeks }.for_year(year).at(period_at(year.calendar, timestamp))
}

// ## Copying

test "the nearest week's import and export are copied, and the earlier wins a tie" {
  year = sparse_year([("2026-01-05T12:00:00Z", 100, 1), ("2026-02-02T12:00:00Z", 200, 2)])
  expect ["05", "12", "19", "26"].map(day => estimate_at(year, "2026-01-{day}T12:00:00Z", 4))
    == [none, reading(100, 1), reading(100, 1), reading(200, 2)]
  expect estimate_at(year, "2026-01-12T12:30:00Z", 52) is none
  expect estimate_at(year, "2026-01-13T12:00:00Z", 52) is none
}

test "an estimate is never copied, so copies reach just so many weeks" {
  year = sparse_year([("2026-06-01T12:00:00+01:00", 0, 0)])
  (within_weeks, count) = each((1, 2), (3, 6), (29, 50), (30, 51), (52, 51))
  expect Estimator { within_weeks }.for_year(year).values.count(value => value is not none) == count
}

test "the year's first and last days are 52 weeks apart" {
  year = sparse_year([("2026-12-31T23:30:00Z", 7, 0)])
  expect estimate_at(year, "2026-01-01T23:30:00Z", 52) == reading(7)
  expect estimate_at(year, "2026-01-01T23:30:00Z", 51) is none
}

test "of a repeated time, only the first can be copied, and both are estimated from other weeks" {
  (first, second) = ("2026-10-25T01:00:00+01:00", "2026-10-25T01:00:00Z")
  week_after = "2026-11-01T01:00:00Z"
  expect estimate_at(sparse_year([(first, 1, 0), (second, 2, 0)]), week_after, 1) == reading(1)
  expect estimate_at(sparse_year([(second, 2, 0)]), week_after, 52) is none
  expect estimate_at(sparse_year([(week_after, 3, 0)]), each(first, second), 1) == reading(3)
  expect estimate_at(sparse_year([(first, 1, 0), (week_after, 3, 0)]), second, 1) == reading(3)
}

test "a week in which a clock change skips the time has nothing to copy" {
  year = sparse_year([
    ("2026-03-22T01:00:00Z", 1, 0),
    ("2026-03-29T00:00:00Z", 2, 0),
    ("2026-03-29T02:00:00+01:00", 3, 0),
  ])
  expect estimate_at(year, "2026-04-05T01:00:00+01:00", 1) is none
  expect estimate_at(year, "2026-04-05T01:00:00+01:00", 2) == reading(1)
}

test "a month's estimates fill its own gaps, and leave the readings as they are" {
  year = sparse_year([("2026-01-24T00:00:00Z", 5, 0), ("2026-02-14T00:00:00Z", 0, 9)])
  february = Estimator { within_weeks: 2 }.for_month(year, year.calendar.months[1])
  expect february.added_to(year.readings).filter(priced => priced is not none)
    == [reading(5), reading(0, 9), reading(0, 9), reading(0, 9), reading(0, 9)]
}
