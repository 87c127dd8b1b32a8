import ./samples { reading }

fn year_with(take readings: List<Reading?>) -> Year { Year(samples.london(), readings) }

test "a late batch fills what's missing, and passes over nulls and readings that are there" {
  var year = year_with([none, reading(1, 2), none, reading(3), none, none])
  expect add(edit year, ShownMonths(), 1, [reading(1, 2), reading(0), none, none, reading(4, 5)])
    == 2
  expect year.readings == [none, reading(1, 2), reading(0), reading(3), none, reading(4, 5)]
}

// Why a batch is refused, or none if it's taken. One that's refused has to change nothing.
fn refusal_of(
  year: Year,
  first_period: Size,
  batch: [Reading?],
  shown: ShownMonths = ShownMonths(),
) -> Refusal? {
  var tried = copy year
  _ = add(edit tried, shown, first_period, batch) catch refusal {
    expect tried.readings == year.readings and tried.has_gap == year.has_gap
    return refusal
  }

  none
}

test "a batch with a different import or export is refused whole, at the first of them" {
  year = year_with([none, reading(1, 2), reading(3)])
  expect refusal_of(year, 0, [reading(7), each(reading(0, 2), reading(1)), reading(4)])
    == Refusal(:conflict, "2026-01-01T00:30:00+00:00 already has a different reading")
}

test "a batch that isn't wholly before the upload is invalid, whatever it holds" {
  (first_period, time) = each((0, "01:00"), (2, "01:00"), (3, "01:30"))
  message = "2026-01-01T{time}:00+00:00 can't be late, since the upload hasn't passed it"
  expect refusal_of(year_with([none, reading(1)]), first_period, [reading(5), reading(5), none])
    == Refusal(:invalid, message)
}

test "a month has a gap until its last missing period is filled" {
  var year = year_with(List.filled(31 * 48, none))
  _ = add(edit year, ShownMonths(), 1, List.filled(31 * 48 - 1, reading(1)))
  expect year.has_gap == [true]
  _ = add(edit year, ShownMonths(), 0, [reading(1)])
  expect year.has_gap == [false]
}

// ## Months that have been shown

const february = 31 * 48

test "a shown month's readings may be sent again, but only a later month's gaps may be filled" {
  year = year_with(List.filled(february - 2, none) + [reading(1), none, none, reading(2)])
  var shown = ShownMonths()
  shown.add(1)
  shown.add(0)
  expect refusal_of(year, february - 2, [reading(1), none, reading(3)], shown) is none
  expect refusal_of(year, february - 2, [reading(1), reading(0), reading(3), reading(4)], shown)
    == Refusal(:conflict, "2026-01-31T23:30:00+00:00 is in a month that has been shown")
}
