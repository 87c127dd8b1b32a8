import ./samples { calendar_from }

fn Calendar.half_hours_on(self, date: Str) -> List<Int> {
  @periods.filter(period => "{period.date}" == date).map(period => period.half_hour)
}

test "a year is twelve months, end to end, and may have a leap day" {
  year = calendar_from("2023-07", "Australia/Adelaide")
  expect year.periods.size == 366 * 48
  expect year.periods[0].weekday == :sat
  expect year.timestamp(0) == "2023-07-01T00:00:00+09:30"
  expect year.timestamp(year.months[6].span.start) == "2024-01-01T00:00:00+10:30"
  expect "{year.months[11].name}" == "2024-06"
  expect year.months[11].span.end == year.periods.size
  for index in 1..12 {
    expect year.months[index].span.start == year.months[index - 1].span.end
  }
}

test "a clock change skips or repeats half hours" {
  london = calendar_from("2026-01", "Europe/London")
  expect london.half_hours_on("2026-03-29")[..4] == [0, 1, 4, 5]
  expect london.half_hours_on("2026-10-25")[..7] == [0, 1, 2, 3, 2, 3, 4]
  expect calendar_from("2026-01", "Australia/Lord_Howe").half_hours_on("2026-10-04").size == 47
  expect calendar_from("2011-01", "Pacific/Apia").half_hours_on("2011-12-30").is_empty()
}

test "a period knows the day before it on the household's calendar, even before the year" {
  expect calendar_from("0001-01", each("UTC", "Etc/GMT-14", "Etc/GMT+12")).periods[0].day_before
    == Day { weekday: :sun, month: 12 }

  // Samoa's Thursday, December 29, ran into its Saturday.
  saturday = calendar_from("2011-01", "Pacific/Apia").periods.last()
  expect saturday?.day_before == Day { weekday: :thu, month: 12 }
}

test "periods follow the household's clock, and not UTC" {
  expect calendar_from("2026-01", "Asia/Kathmandu").timestamp(1) == "2026-01-01T00:30:00+05:45"
}

expect calendar_from("2026-01", "Europe/Atlantis") fails Refusal { code: :invalid, .. }
expect calendar_from("9999-01", "UTC") fails Refusal { code: :invalid, .. }
expect calendar_from("9998-12", "Pacific/Honolulu").periods.size == 365 * 48

// Nepal moved its clocks by a quarter of an hour as 1986 began.
expect calendar_from("1985-06", "Asia/Kathmandu") fails Refusal { code: :invalid, .. }

// Liberia's clocks were 44 minutes and 30 seconds behind UTC until 1972.
test "a period's timestamp names that very period" {
  (month, zone_name) = each(
    ("2026-01", "Europe/London"),
    ("2026-01", "Australia/Lord_Howe"),
    ("1970-01", "Africa/Monrovia"),
  )
  dates = calendar_from(month, zone_name)
  for period in 0..dates.periods.size {
    expect samples.period_at(dates, dates.timestamp(period)) == period
  }
}

// ## Finding periods by the clock

fn Calendar.week_after(self, timestamp: Str) -> Text? {
  clock = @periods[samples.period_at(self, timestamp)].clock()
  @timestamp(try @first_showing(clock + half_hours_per_week))
}

test "a week later is at the same time on the clock, and the first if that's repeated" {
  london = samples.london()
  expect london.week_after("2026-03-22T18:00:00Z") == "2026-03-29T18:00:00+01:00"
  expect london.week_after("2026-03-22T01:30:00Z") is none
  expect london.week_after("2026-10-18T01:30:00+01:00") == "2026-10-25T01:30:00+01:00"
  expect london.week_after("2026-10-25T01:30:00Z") == "2026-11-01T01:30:00+00:00"
  expect london.week_after("2026-12-24T23:30:00Z") == "2026-12-31T23:30:00+00:00"
  expect london.week_after("2026-12-25T00:00:00Z") is none

  samoa = calendar_from("2011-06", "Pacific/Apia")
  expect samoa.week_after("2011-12-23T12:00:00-10:00") is none
  expect samoa.week_after("2011-12-24T12:00:00-10:00") == "2011-12-31T12:00:00+14:00"
}

test "a time that the year only repeats isn't found in it" {
  // A minute into this year, the clocks went back to October.
  dates = calendar_from("2009-11", "America/St_Johns")
  expect dates.timestamp(1) == "2009-10-31T23:30:00-03:30"
  expect dates.first_showing(dates.periods[1].clock()) is none
  expect dates.first_showing(dates.periods[2].clock()) == 0
}

test "the weeks past a month's end are on the clock, and stop with the year" {
  london = samples.london()
  ends = [0, 1, 8, 11].map(at => london.timestamp(london.weeks_past(london.months[at], 5)))
  expect ends == [
    "2026-03-08T00:00:00+00:00", "2026-04-05T00:00:00+01:00", "2026-11-05T00:00:00+00:00",
    "2027-01-01T00:00:00+00:00",
  ]
}
