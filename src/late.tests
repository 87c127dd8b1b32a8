import ./estimates { Estimator, Total, Totals }
import ./samples { reading }

fn year_with(take readings: List<Reading?>) -> Year { Year(samples.london(), readings) }

test "a late batch fills what's missing, and passes over nulls and readings that are there" {
  var year = year_with([none, reading(1, 2), none, reading(3), none, none])
  expect add(edit year, ShownMonths(), 1, [reading(1, 2), reading(0), none, none, reading(4, 5)])
    == 2
  expect year.readings == [none, reading(1, 2), reading(0), reading(3), none, reading(4, 5)]
}

// Why a batch is refused, or none if it's taken. One that's refused has to change nothing.
fn refusal_of(
  year: Year,
  first_period: Size,
  batch: [Reading?],
  shown: ShownMonths = ShownMonths(),
) -> Refusal? {
  var tried = copy year
  _ = add(edit tried, shown, first_period, batch) catch refusal {
    expect tried.readings == year.readings and tried.has_gap == year.has_gap
    return refusal
  }

  none
}

test "a batch with a different import or export is refused whole, at the first of them" {
  year = year_with([none, reading(1, 2), reading(3)])
  expect refusal_of(year, 0, [reading(7), each(reading(0, 2), reading(1)), reading(4)])
    == Refusal(:conflict, "2026-01-01T00:30:00+00:00 already has a different reading")
}

test "a batch that isn't wholly before the upload is invalid, whatever it holds" {
  (first_period, time) = each((0, "01:00"), (2, "01:00"), (3, "01:30"))
  message = "2026-01-01T{time}:00+00:00 can't be late, since the upload hasn't passed it"
  expect refusal_of(year_with([none, reading(1)]), first_period, [reading(5), reading(5), none])
    == Refusal(:invalid, message)
}

test "a month has a gap until its last missing period is filled" {
  var year = year_with(List.filled(31 * 48, none))
  _ = add(edit year, ShownMonths(), 1, List.filled(31 * 48 - 1, reading(1)))
  expect year.has_gap == [true]
  _ = add(edit year, ShownMonths(), 0, [reading(1)])
  expect year.has_gap == [false]
}

// ## Months that have been shown

const february = 31 * 48

test "a shown month's readings may be sent again, but only a later month's gaps may be filled" {
  year = year_with(List.filled(february - 2, none) + [reading(1), none, none, reading(2)])
  var shown = ShownMonths()
  shown.add(1)
  shown.add(0)
  expect refusal_of(year, february - 2, [reading(1), none, reading(3)], shown) is none
  expect refusal_of(year, february - 2, [reading(1), reading(0), reading(3), reading(4)], shown)
    == Refusal(:conflict, "2026-01-31T23:30:00+00:00 is in a month that has been shown")
}

// ## Estimates that have been shown

const week = 7 * 48

// Every period until March reads 100 Wh, but for January's last two, and those times in these weeks
// before and after.
fn year_without(weeks: [Int]) -> Year {
  year_with(List.filled_by(february + 4 * week, at => {
    if weeks.any(away => february + away * week - at is 1 | 2) { none } else { reading(100) }
  }))
}

fn january_shown(estimators: [Estimator]) -> ShownMonths {
  var shown = ShownMonths()
  for estimator in estimators { shown.add(1, estimator) }
  shown
}

fn copied_at(time: Str) -> Refusal {
  Refusal(
    :conflict,
    "2026-{time}:00+00:00 would change the estimates of a month that has been shown",
  )
}

test "a late reading is refused just if a shown estimate would copy something else" {
  year = year_without([-1, 0, 1, 2, 3])
  shown = january_shown([Estimator { within_weeks: 4 }])
  expect refusal_of(
    year,
    february + week - 2,
    [reading(100), each(reading(101), reading(100, 1))],
    shown,
  ) == copied_at("02-07T23:30")
  expect refusal_of(year, february + week - 2, [reading(100), reading(100)], shown) is none

  // The week that's as near before January's end wins the tie.
  expect refusal_of(year, february + each(2, 3) * week - 2, [reading(101)], shown) is none
}

test "a late reading may not price a shown half hour that any call left unpriced" {
  year = year_without([-2, -1, 0, 1, 2])
  (one, two, three) =
    (Estimator { within_weeks: 1 }, Estimator { within_weeks: 2 }, Estimator { within_weeks: 3 })
  at = february + 2 * week - 1
  expect refusal_of(year, at, [reading(100)], january_shown([one, three])) is none
  expect refusal_of(year, at, [reading(100)], january_shown([one, two, three]))
    == copied_at("02-14T23:30")
}

test "a late reading is taken if every call's total scales it to the estimate that was shown" {
  // All of January's gaps copy from February 14.
  year = year_without([-4, -3, -2, -1, 0, 1])
  totals: Totals = [Total { month: year.calendar.months[0].name, import_wh: 150_000 }]
  scaled = Estimator { within_weeks: 6, totals }
  at = february + week - 2
  doubled = [reading(200), reading(200)]
  expect refusal_of(year, at, doubled, january_shown([scaled])) is none
  expect refusal_of(year, at, doubled[..1], january_shown([scaled])) == copied_at("02-07T23:00")
  expect refusal_of(year, at, doubled, january_shown([scaled, Estimator { within_weeks: 6 }]))
    == copied_at("02-07T23:00")
}

test "only the months that were shown with estimates keep them" {
  year = year_without([-1, 0, 1])
  var shown = ShownMonths()
  shown.add(1)
  shown.add(0, Estimator { within_weeks: 1 })
  expect refusal_of(year, february + week - 1, [reading(7)], shown) is none
}

test "the first period in the way is given, whatever the reason" {
  year = year_without([-1, 0, 1])
  shown = january_shown([Estimator { within_weeks: 1 }])
  batch = List.filled(3, reading(7))
  expect refusal_of(year, february + week - 2, batch, shown) == copied_at("02-07T23:00")
  expect refusal_of(year, february + week - 3, batch, shown)
    == Refusal(:conflict, "2026-02-07T22:30:00+00:00 already has a different reading")
}
