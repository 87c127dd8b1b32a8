fn parse(text: Str) -> Hours { json.decode_strict<Hours>(text) }

// The half hours that are covered on a day in January 2026, whose 2nd is a Friday.
fn covered(text: Str, day: Int = 2) -> List<Int> {
  hours = parse(text)
  calendar.Calendar(time.YearMonth { year: 2026, month: 1 }, "UTC").periods[(day - 1) * 48
      ..day * 48]
    .filter(period => hours.covers(period))
    .map(period => period.half_hour)
}

expect covered(`{}`).size == 48
expect covered(`{"from":"16:00","to":"17:30"}`) == [32, 33, 34]
expect covered(`{"from":"23:00","to":"01:00"}`) == [0, 1, 46, 47]
expect covered(`{"from":"23:00","to":"00:00"}`) == [46, 47]
expect covered(`{"from":"23:00","to":"24:00"}`) == [46, 47]
expect covered(`{"to":"00:30","days":["fri"],"months":[12,1]}`) == [0]
expect covered(`{"from":"23:00","to":"01:00","days":["fri"]}`, day: 3).is_empty()
expect covered(`{"months":[2]}`).is_empty()

test "hours that are unclear, or that split a reading, are refused" {
  text = each(
    `{"from":"07:00","to":"07:00"}`,
    `{"from":"24:00","to":"07:00"}`,
    `{"from":"07:15"}`,
    `{"to":"24:30"}`,
    `{"days":[]}`,
    `{"months":[13]}`,
  )
  expect parse(text) fails json.Error { .. }
}
