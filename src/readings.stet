// What a meter recorded, and which periods it has nothing for.
import ./calendar { Span }

// The energy that a request may give for one half hour. The limit is 2 MW of power.
pub type MeterWh = Int where 0 <= it <= 1_000_000

// A period's energy from and to the grid. A period with no reading is a none, and never a zero.
pub data Reading { import_wh: Size, export_wh: Size }

pub fn total_import_wh(readings: [Reading?]) -> Int {
  readings.sum(reading => reading?.import_wh else 0)
}

pub fn total_export_wh(readings: [Reading?]) -> Int {
  readings.sum(reading => reading?.export_wh else 0)
}

// Lists the stretches of `span` that have no readings, in order.
pub fn gaps(readings: [Reading?], span: Span) -> List<Span> {
  require span.end <= readings.size

  // **Missing periods.** Every period that has no reading is in a gap, and no other is.
  claim every at in span.start..span.end {
    (readings[at] is none) == result.any(gap => gap.start <= at < gap.end)
  }

  claim every gap in result { span.start <= gap.start < gap.end <= span.end }

  // Gaps are in order, with a reading between each and the next, so no period is stated twice.
  claim every at in 1..result.size { result[at - 1].end < result[at].start }
  claim result.sum(gap => gap.end - gap.start)
    == readings[span.start..span.end].count(reading => reading is none)

  spans_where(span, at => readings[at] is none)
}

// Lists the stretches of `span` whose periods pass a test, each as long as it can be, in order.
pub fn spans_where(span: Span, is_in: fn(Size) -> Bool) -> List<Span> {
  claim every at in span.start..span.end {
    is_in(at) == result.any(each => each.start <= at < each.end)
  }

  claim every each in result { span.start <= each.start < each.end <= span.end }
  claim every at in 1..result.size { result[at - 1].end < result[at].start }
  claim result.sum(each => each.end - each.start)
    == range_list(span.start, span.end).count(at => is_in(at))

  var found = List<Span>()
  for at in span.start..span.end {
    if not is_in(at) { continue }
    if found.last() is some(last) and last.end == at {
      found[found.size - 1] = Span { start: last.start, end: at + 1 }
    } else {
      found.push(Span { start: at, end: at + 1 })
    }
  }

  found
}

test "neighboring missing periods make one gap, which is cut at the ends of the span" {
  zero = Reading { import_wh: 0, export_wh: 0 }
  readings: List<Reading?> = [none, none, zero, none, none, none]
  expect gaps(readings, Span { start: 1, end: 5 })
    == [Span { start: 1, end: 2 }, Span { start: 3, end: 5 }]
  expect gaps(readings, Span { start: 2, end: 3 }).is_empty()
}
