// Finds whether a late batch would change estimates that have been shown. A shown month may have
// copied from the weeks after it, which haven't been shown and so can still be filled.
//
// Throughout, `after` is the year `before` with the batch's readings in its gaps. Each function
// returns the first period whose late reading is to blame, and asks a narrower question of the
// next.
import cores
import ./calendar { Month }
import ./estimates { Estimator, Weeks, copies, nearest_source }
import ./shown { ShownMonths, uploading_keeps }
import ./upload { Year, has_same_readings }

pub fn first_conflict(shown: ShownMonths, before: Year, after: Year) -> Size? {
  proved require identical(before.calendar, after.calendar)
  spec end = shown.end(before.calendar)
  proved require end <= before.readings.size == after.readings.size
  claim if result is none and before.readings[..end] == after.readings[..end] {
    shown.are_unchanged(before, after)
  }

  // Once the whole year has been shown, it has the same estimates under any estimator.
  prove if before.readings == after.readings { shown.are_unchanged(before, after) } by {
    uploading_keeps(shown, before, after)
  }

  prove if before.readings[..end] == after.readings[..end] {
    shown.all_keep_their_readings(before, after)
  }

  if shown.estimated.is_empty() { return none }

  // This takes longer for each estimator, so other connections mustn't wait for it. `compute` gives
  // up if the connection is canceled.
  source = cores.compute(() => first_to_change_any_month(shown, before, after))
    else first_to_change_any_month(shown, before, after)
  prove first_to_change_any_month(shown, before, after) returns _
  source
}

// Tries each shown month with the estimators that it was shown with.
fn first_to_change_any_month(shown: ShownMonths, before: Year, after: Year) -> Size? {
  claim if result is none
      and not shown.estimated.is_empty()
      and shown.all_keep_their_readings(before, after) {
    shown.are_unchanged(before, after)
  }

  var sources = List<Size>()
  for index, month in before.calendar.months[..shown.count] {
    invariant not sources.is_empty()
      or not shown.all_keep_their_readings(before, after)
      or every done in 0..index {
        every asked: Estimator {
          (shown.estimated.get(asked) else 0) <= done
            or asked.gives_same_estimates(before, after, before.calendar.months[done])
        }
      }

    askers = shown.estimated.keys().filter(asked => index < shown.estimated[asked])
    if first_to_change_one_month(month, askers, before, after) is some(source) {
      sources.push(source)
    }
  }

  sources.min()
}

// Compares one month's estimates as they were sent, after any scaling.
fn first_to_change_one_month(
  month: Month,
  askers: [Estimator],
  before: Year,
  after: Year,
) -> Size? {
  claim if result is none and has_same_readings(before, after, month.span) {
    every asked in askers { asked.gives_same_estimates(before, after, month) }
  }

  // Any number of calls may differ in just their totals, and those all copy the same readings.
  var sources = List<Size>()
  reaches = Set.of(askers.map(asked => asked.within_weeks)).keys()
  for done, weeks in reaches {
    invariant if sources.is_empty() and has_same_readings(before, after, month.span) {
      every asked in askers {
        not reaches[..done].has(asked.within_weeks)
          or asked.gives_same_estimates(before, after, month)
      }
    }

    source = first_to_change_copies(before, after, month, weeks) else continue

    // A total may scale the new copies to just what the old ones were.
    is_changed = askers.any(asked => {
      asked.within_weeks == weeks
        and asked.for_month(before, month) != asked.for_month(after, month)
    })

    if is_changed { sources.push(source) }
  }

  sources.min()
}

// Compares one month's copies, before any scaling.
fn first_to_change_copies(before: Year, after: Year, month: Month, within_weeks: Weeks) -> Size? {
  claim if result is none and has_same_readings(before, after, month.span) {
    every asked: Estimator {
      asked.within_weeks != within_weeks or asked.gives_same_estimates(before, after, month)
    }
  }

  old_copies = copies(before, month.span, within_weeks)
  new_copies = copies(after, month.span, within_weeks)
  var sources = List<Size>()
  for offset, copied in new_copies {
    invariant not sources.is_empty() or old_copies[..offset] == new_copies[..offset]

    if copied == old_copies[offset] { continue }
    at = month.span.start + offset

    // A period that's been filled itself has no source.
    source = if copied is none {
      none
    } else {
      nearest_source(after, after.calendar.periods[at].clock(), within_weeks)
    }

    sources.push(source else at)
  }

  sources.min()
}
