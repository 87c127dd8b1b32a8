import ./samples { load_with, london, reading }

// Moves a run of 600 Wh and then 400 Wh.
fn moved(usage: [Reading?], from: Size, to: Size) -> List<Reading?> {
  load = load_with(`"profile_wh":[600,400],"usual_start":"00:00","allowed":[{}]`)
  apply(usage, london().periods[..usage.size], [load], [Move { load: 0, from, to }])
}

test "a moved run uses spare solar power first, and imports the rest" {
  expect moved([reading(700), reading(400), none, reading(0, 900), reading(50, 100)], 0, 3)
    == [reading(100), reading(0), none, reading(0, 300), reading(350)]
}

test "a run gains no solar power in a period that it was already running in" {
  usage: List<Reading?> = [reading(600, 500), reading(400, 500), reading(0)]
  expect moved(usage, 0, 0) == usage
  expect moved(usage, 0, 1) == [reading(0, 500), reading(400, 300), reading(400)]
}

expect shows_run([reading(600), reading(400)], [600, 400], 0)
expect not shows_run([reading(601), reading(399, 50)], [600, 400], 0)
expect not shows_run([reading(600), none], [600, 0], 0)
expect not shows_run([reading(600), reading(600)], [600, 400], 1)
