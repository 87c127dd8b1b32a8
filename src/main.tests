// These tests run the real main on a simulated network and clock.
import json
import net
import tasks
import server/scenarios { checkpoint, send_sigterm, wait, write_bytes }
import ./messages {
  begin, begin_in_utc, car, compare_call, field, fillings, finish, first_bill_cents, flat,
  flat_plan, late_call, long_night, many_plans, night, outline, readings_call, replies_to,
  shift_call, standard, whole_days, with_estimate, with_field, year_call,
}
import ./samples

pub fn with_server(scenario: fn()) {
  scenarios.run(main, settings: ["--listen", "127.0.0.1:8090"], scenario)
}

// Sends lines on the named connection, and returns those that arrive within a second.
pub fn send(connection: Str, lines: [Str]) -> List<Text> {
  text = lines.map(line => "{line}\n").join("")
  write_bytes(connection, text, 1s).bytes().utf8_lossy().lines().map(line => Text(line))
}

fn receive(connection: Str) -> List<Text> { send(connection, []) }

// Sends a line, and returns only what had already arrived.
fn send_without_waiting(connection: Str, line: Str) -> Text {
  write_bytes(connection, "{line}\n", 0s).bytes().utf8_lossy()
}

// Work takes no time in these tests, so an app makes a call last by reading at its own pace.
type SlowApp { socket: net.Conn, received: List<u8> = [] }

fn SlowApp.new(requests: [Str]) -> SlowApp {
  socket = net.connect("127.0.0.1", scenarios.port)
  for request in requests { socket.add("{request}\n") }
  SlowApp { socket }
}

// Reads the 64 KB that the network holds, at most, and returns whether there was anything.
fn SlowApp.read_after(edit self, pause: Duration) -> Bool {
  wait(pause)
  Net.read_some(@socket, edit @received, 64 << 10) is :ok(size) and size > 0
}

// Reads until the server has no more to send, and returns the lines since this was last called.
fn SlowApp.catch_up(edit self) -> List<Text> {
  while @read_after(1s) {}
  replace(edit @received, []).utf8_lossy().lines().map(line => Text(line))
}

type PauseMinutes = Int where 1 <= it < 60

fn without_three_weeks() -> Text {
  year_call((day, _) => if day <= 31 { 100 } else if day <= 31 + 21 { none } else { 200 })
}

// The days that aren't missing read 100 Wh a half hour.
fn without_days(missing: [Int], days: Int = 365) -> Text {
  year_call((day, _) => if missing.has(day) { none } else { 100 }, days)
}

const march_10 = 31 + 28 + 10

// ## Connecting

test "a connection begins one year" with scenarios {
  with_server(() => {
    expect send("a", [begin, begin]) == [
      `{"reply":"begun","id":1,"from":"2026-01-01T00:00:00+00:00","to":"2027-01-01T00:00:00+00:00","half_hours":17520}`,
      `{"reply":"error","id":1,"code":"already_begun","message":"this connection has its year"}`,
    ]
  })
}

test "an invalid request is refused, and the connection carries on" with scenarios {
  with_server(() => {
    replies = send("a", [`{"id":7,"call":"dance"}`, with_field(begin, `"extra":1`), begin])
    expect replies[0].starts_with(`{"reply":"error","id":7,"code":"invalid"`)
    expect replies[1].starts_with(`{"reply":"error","id":1,"code":"invalid"`)
    expect replies[2].contains("begun")
  })
}

test "a line that isn't a request closes the connection" with scenarios {
  with_server(() => {
    reply = write_bytes("a", "hello\n{begin}\n", 1s)
    expect reply.bytes().utf8_lossy().lines() == [
      `{"reply":"error","code":"malformed","message":"each line must be a JSON object with an integer id"}`,
    ]
    expect reply.is_closed()
  })
}

test "a shutdown tells an idle client, and doesn't wait for it" with scenarios {
  with_server(() => {
    _ = send("a", [begin])
    since = checkpoint()
    send_sigterm()
    expect since.exit_codes() == [0]
    expect checkpoint().at - since.at < 1000
    expect receive("a")[0].contains(`"code":"shutting_down"`)
  })
}

// ## Uploading

test "nulls, skipped periods and the rest of the year are stated as missing" with scenarios {
  with_server(() => {
    first = readings_call("2026-01-01T00:00:00Z", "[100,null,7,200]", "[0,9,null,50]")
    summer = readings_call("2026-06-30T22:30:00Z", "[400]")
    expect send("a", [begin, first, summer, finish])[1..] == [
      `{"reply":"accepted","id":2,"next":"2026-01-01T02:00:00+00:00","finished_months":0}`,
      `{"reply":"accepted","id":2,"next":"2026-07-01T00:00:00+01:00","finished_months":6}`,
      `{"reply":"finished","id":3,"import_wh":700,"export_wh":50,"missing_half_hours":17517,"missing":[`
        + `{"from":"2026-01-01T00:30:00+00:00","to":"2026-01-01T01:30:00+00:00","half_hours":2},`
        + `{"from":"2026-01-01T02:00:00+00:00","to":"2026-06-30T23:30:00+01:00","half_hours":8681},`
        + `{"from":"2026-07-01T00:00:00+01:00","to":"2027-01-01T00:00:00+00:00","half_hours":8834}]}`,
    ]
  })
}

test "a batch that's refused adds nothing" with scenarios {
  with_server(() => {
    good = readings_call("2026-02-01T00:00:00Z", "[5]")
    expect field(send("a", [good, finish, begin, good, good]), "code")
      == ["not_begun", "not_begun", "-", "-", "out_of_order"]

    for bad in [
      readings_call("2025-12-31T23:30:00Z", "[1]"),
      readings_call("2027-01-01T00:00:00Z", "[1]"),
      readings_call("2026-12-31T23:30:00Z", "[1,1]"),
      readings_call("2026-03-01T00:15:00Z", "[1]"),
      readings_call("2026-03-01T00:00:00.0001Z", "[1]"),
      readings_call("2026-03-01T00:00:00Z", "[]"),
      readings_call("2026-03-01T00:00:00Z", "[1,-1]"),
      readings_call("2026-03-01T00:00:00Z", "[0.5]"),
      readings_call("2026-03-01T00:00:00Z", "[1000001]"),
      readings_call("2026-03-01T00:00:00Z", "[1,1]", "[1]"),
    ] {
      expect field(send("a", [bad]), "code") == ["invalid"]
    }

    next = readings_call("2026-02-01T00:30:00Z", "[1000000]")
    expect send("a", [next, finish])[1].contains(`"import_wh":1000005,`)
    late = readings_call("2026-12-01T00:00:00Z", "[1]")
    expect field(send("a", [late]), "code") == ["out_of_order"]
  })
}

// ## Comparing

test "a month is streamed as soon as its last reading arrives" with scenarios {
  with_server(() => {
    evening = readings_call("2026-01-31T23:00:00Z", "[1000]")
    expect outline(send("a", [begin, compare_call(4, [night, flat]), evening]))
      == ["1 begun", "4 opened", "2 accepted"]

    expect send("a", [readings_call("2026-01-31T23:30:00Z", "[1000]")])[1..] == [
      `{"reply":"month","id":4,"month":"2026-01","readings":{"import_wh":2000,"export_wh":0,`
        + `"missing_half_hours":1486,"missing":[{"from":"2026-01-01T00:00:00+00:00",`
        + `"to":"2026-01-31T23:00:00+00:00","half_hours":1486}]},"bills":[`
        + `{"plan":"night","month":"2026-01","parts":[`
        + `{"kind":"standing","quantity":1,"rate":0.0000,"cents":0},`
        + `{"kind":"energy","quantity":2000,"rate":30.0000,"cents":60}],"total_cents":60},`
        + `{"plan":"flat","month":"2026-01","parts":[`
        + `{"kind":"standing","quantity":1,"rate":0.0000,"cents":0},`
        + `{"kind":"energy","quantity":2000,"rate":25.0000,"cents":50}],"total_cents":50}]}`,
    ]

    rest = send("a", [readings_call("2026-12-31T23:30:00Z", "[400]")])
    expect rest.size == 1 + 11 + 1
    expect rest[12]
      == `{"reply":"ranking","id":4,"readings":{"import_wh":2400,"export_wh":0,`
        + `"missing_half_hours":17517,"missing":[`
        + `{"from":"2026-01-01T00:00:00+00:00","to":"2026-01-31T23:00:00+00:00","half_hours":1486},`
        + `{"from":"2026-02-01T00:00:00+00:00","to":"2026-12-31T23:30:00+00:00","half_hours":16031}]},`
        + `"plans":[`
        + `{"rank":1,"plan":"flat","annual_cents":60,"monthly_cents":[50,0,0,0,0,0,0,0,0,0,0,10]},`
        + `{"rank":2,"plan":"night","annual_cents":72,"monthly_cents":[60,0,0,0,0,0,0,0,0,0,0,12]}]}`
  })
}

test "a call gets the same replies whenever it's opened" with scenarios {
  with_server(() => {
    replies = send("a", [
      begin,
      compare_call(4, [night, flat]),
      readings_call("2026-03-31T22:00:00Z", "[1000,2000,null,4000]"),
      compare_call(5, [night, flat]),
      finish,
      compare_call(6, [night, flat]),
    ])
    by_call = [4, 5, 6].map(id => {
      label = "\"id\":{id}"
      replies.filter(reply => reply.contains(label)).map(reply => reply.replace(label, ""))
    })

    expect by_call[0].size == 1 + 12 + 1
    expect by_call[1] == by_call[0] and by_call[2] == by_call[0]
  })
}

test "a plan's hours go by each half hour's own date, even through midnight" with scenarios {
  with_server(() => {
    plan = `{"name":"fridays","cents_per_kwh":30,"bands":[`
      + `{"name":"night","hours":{"from":"22:00","to":"07:00","days":["fri"]},"cents_per_kwh":10}]}`
    friday = readings_call("2026-01-02T03:00:00Z", "[1000]")
    saturday = readings_call("2026-01-03T03:00:00Z", "[2000]")
    replies = send("a", [begin_in_utc, friday, saturday, finish, compare_call(4, [plan])])
    expect replies[17].contains(`"annual_cents":70,`)
  })
}

test "open calls take turns" with scenarios {
  with_server(() => {
    replies = outline(send("a", [begin, compare_call(4, [flat]), compare_call(5, [night]), finish]))
    expect replies[4..8] == ["4 month", "5 month", "4 month", "5 month"]
    expect replies[28..] == ["4 ranking", "5 ranking"]
  })
}

test "a call keeps its id until it's canceled" with scenarios {
  with_server(() => {
    open = compare_call(4, [flat])
    cancel = `{"id":9,"call":"cancel","target":4}`
    expect outline(send("a", [open, begin, open, open, cancel, cancel, finish])) == [
      "4 not_begun", "1 begun", "4 opened", "4 id_in_use", "4 canceled", "9 ok", "9 no_such_call",
      "3 finished",
    ]
    expect outline(send("a", [open])).last() == "4 ranking"
  })
}

test "plans need their own names, and share one quota while their calls are open" with scenarios {
  with_server(() => {
    many = many_plans(999)
    replies = send("a", [
      begin,
      compare_call(4, []),
      compare_call(4, [flat, flat]),
      compare_call(4, many),
      compare_call(5, [flat, night]),
      compare_call(5, [flat]),
    ])
    expect outline(replies)[1..]
      == ["4 invalid", "4 invalid", "4 opened", "5 too_many_plans", "5 opened"]
  })
}

test "a trial's plans count toward that quota until it's canceled" with scenarios {
  with_server(() => {
    replies = send("a", [
      begin_in_utc,
      shift_call(4, many_plans(1000)),
      compare_call(5, [flat]),
      `{"id":9,"call":"cancel","target":4}`,
      compare_call(5, many_plans(1000)),
    ])
    expect outline(replies)[1..]
      == ["4 opened", "5 too_many_plans", "4 canceled", "9 ok", "5 opened"]
  })
}

test "households that upload at once each get their own bill" with scenarios {
  with_server(() => {
    annual = simulate(only: [], () => tasks.map_index(3, n => {
      upload = readings_call("2026-05-01T00:00:00Z", "[{1000 * n}]")
      replies = send("client-{n}", [begin, compare_call(4, [flat]), upload, finish])
      json.parse(replies[16]).at("plans").item(0).at("annual_cents").int()
    }))

    expect annual == [0, 25, 50]
  })
}

// ## Apps that are slow to read, or close their sending side

test "an app may upload for minutes before it reads a month's bills" with scenarios {
  with_server(() => {
    _ = send("a", [begin, compare_call(4, many_plans(1000))])
    _ = send_without_waiting("a", readings_call("2026-01-31T23:30:00Z", "[1000]"))
    wait(5m)
    expect send("a", [finish]).any(reply => reply.starts_with(`{"reply":"ranking"`))
  })
}

test "an app that stalls for under an hour, after any request, loses no reply" with scenarios {
  requests = [
    begin,
    each(compare_call(4, many_plans(200)), shift_call(4, many_plans(120))),
    readings_call("2026-12-01T00:00:00Z", "[1000]"),
    finish,
  ]
  stalls_after = each(0..requests.size)
  with_server(() => {
    var received = ""
    for at, request in requests {
      received += send_without_waiting("slow", request)
      if at == stalls_after { wait(59m) }
    }

    received += write_bytes("slow", "", 1s).bytes().utf8_lossy()
    expect received.lines().map(line => Text(line)).sorted() == send("prompt", requests).sorted()
  })
}

test "an app that closes its sending side has an hour to read each part of its replies"
    with scenarios {
  plans = many_plans(each(1, 100))
  with_server(() => {
    var app = SlowApp([begin, finish, compare_call(4, plans)])
    Net.shutdown(app.socket)
    for _ in 0..3 { _ = app.read_after(59m) }
    expect outline(app.catch_up())[2..]
      == ["4 opened"] + List<Text>.filled(12, "4 month") + ["4 ranking"]
  })
}

test "a last line with no newline is ignored, even if it's a whole request" with scenarios {
  with_server(() => {
    var app = SlowApp([begin_in_utc, compare_call(4, [flat])])
    app.socket.add(finish)
    Net.shutdown(app.socket)
    expect outline(app.catch_up()) == ["1 begun", "4 opened", "4 unfinished_upload"]
  })
}

// ## Silence

test "a client may be silent for an hour" with scenarios {
  with_server(() => {
    _ = send("a", [begin])
    wait(59m)
    expect receive("a").is_empty()
    wait(2m)
    expect receive("a")[0].contains(`"code":"idle"`)
  })
}

test "a trial that takes over an hour gives every outcome and its ranking" with scenarios {
  with_server(() => {
    var app = SlowApp([begin, finish, shift_call(4, many_plans(400))])
    for _ in 0..4 { expect app.read_after(20m) }

    replies = app.catch_up()
    expect field(replies[replies.size - 1..], "reply") == ["ranking"]
    expect field(replies, "reply").count(kind => kind == "outcome") == 400
  })
}

test "a connection is idle only once its work is done, and silence counts from the last reply" (
  pauses: [PauseMinutes; 3],
  has_trial: Bool,
  has_unfinished_line: Bool,
) with scenarios {
  set_time_limit(120s)
  with_server(() => {
    // The comparison's replies outlast these reads, so the server has work to do throughout.
    var app = SlowApp([begin, finish, compare_call(4, many_plans(400))])
    if has_trial { app.socket.add("{shift_call(5, [flat])}\n") }
    if has_unfinished_line { app.socket.add(`{"id":6,`) }
    for minutes in pauses { expect app.read_after(1m * minutes) }

    replies = app.catch_up()
    expect field(replies, "reply").count(kind => kind == "ranking") == if has_trial { 2 } else { 1 }
    errors = field(replies, "code").filter(code => code != "-")
    if has_unfinished_line {
      expect errors == ["idle"]  // It has had its two minutes.
    } else {
      expect errors.is_empty()
      wait(1h - 30s)
      expect app.catch_up().is_empty()
      wait(1m)
      expect field(app.catch_up(), "code") == ["idle"]
    }
  })
}

test "a line has two minutes to arrive" with scenarios {
  with_server(() => {
    _ = send("a", [begin])
    _ = write_bytes("a", `{"id":6,`, 1s)
    wait(110s)
    expect receive("a").is_empty()
    wait(20s)
    expect field(receive("a"), "code") == ["idle"]
  })
}

test "a call can still be canceled after an hour, even by a line that was begun before it"
    with scenarios {
  cancel = `{"id":5,"call":"cancel","target":4}`
  sent_early = each(0, 10)
  with_server(() => {
    var app = SlowApp([begin, finish, compare_call(4, many_plans(1000))])
    app.socket.add(cancel[..sent_early])
    for _ in 0..8 { expect app.read_after(20m) }
    app.socket.add("{cancel[sent_early..]}\n")
    expect outline(app.catch_up().last_items(2)) == ["4 canceled", "5 ok"]
  })
}

test "a call that's waiting for readings doesn't keep its connection alive" with scenarios {
  with_server(() => {
    _ = send("a", [begin, each(compare_call(4, [flat]), shift_call(4, [flat]))])
    wait(59m)
    expect receive("a").is_empty()
    wait(2m)
    expect field(receive("a"), "code") == ["idle"]
  })
}

// ## Shifting

test "a trial waits for the year, and can change which plan is best" with scenarios {
  with_server(() => {
    upload = readings_call("2026-01-31T23:00:00Z", "[1500,500,0,0]")
    expect outline(send("a", [begin, shift_call(5, [flat, night]), upload]))
      == ["1 begun", "5 opened", "2 accepted"]

    replies = send("a", [finish])
    expect outline(replies) == ["3 finished", "5 outcome", "5 outcome", "5 ranking"]
    expect replies[1].contains(`"saving_cents":0,"loads":[{"name":"dishwasher","moved":0,"kept":1,`)
    expect replies[2].starts_with(
      `{"reply":"outcome","id":5,"plan":"night","unshifted_cents":60,"annual_cents":20,`
        + `"saving_cents":40,"loads":[{"name":"dishwasher","moved":1,"kept":0,"not_found":364,`
        + `"moved_wh":2000,"moved_to":[{"start":"00:00","runs":1}]}],"bills":[`
    )
    expect replies[3].contains(`"import_wh":2000,"export_wh":0,"missing_half_hours":17516,`)
    expect replies[3].ends_with(
      `[{"rank":1,"plan":"night","annual_cents":20,"monthly_cents":[0,20,0,0,0,0,0,0,0,0,0,0]},`
        + `{"rank":2,"plan":"flat","annual_cents":50,"monthly_cents":[50,0,0,0,0,0,0,0,0,0,0,0]}]}`
    )

    // The trial has left the readings as they were.
    expect send("a", [compare_call(4, [night])])[13].contains(`"annual_cents":60,`)
  })
}

test "a trial of many plans reports each once, in order" with scenarios {
  with_server(() => {
    names = List.filled_by(17, n => "plan {n}")
    replies = send("a", [begin, finish, shift_call(5, names.map(name => flat_plan(name)))])
    expect field(replies[3..], "plan") == names + ["-"]
    expect json.parse(replies[20]).at("plans").items().map(plan => plan.at("plan").text()) == names
  })
}

test "advice counts each load's own runs, and gives their new times, commonest first"
    with scenarios {
  with_server(() => {
    plan = `{"name":"odd","cents_per_kwh":30,"bands":[`
      + `{"name":"a","hours":{"from":"23:30","days":["thu","fri"]},"cents_per_kwh":10},`
      + `{"name":"b","hours":{"from":"21:00","to":"21:30","days":["sat"]},"cents_per_kwh":10},`
      + `{"name":"c","hours":{"from":"09:30","to":"10:00","days":["sun"]},"cents_per_kwh":10}]}`
    dishes = `{"name":"dishes","profile_wh":[700],"usual_start":"19:00","allowed":[{}]}`
    dryer = `{"name":"dryer","profile_wh":[300],"usual_start":"19:00","days":["fri","sat"],`
      + `"allowed":[{"to":"22:00"}]}`
    shift = shift_call(5, [plan], [dishes, dryer])

    // The readings go from Thursday to Tuesday.
    upload = readings_call("2026-01-01T00:00:00Z", "{List.filled(6 * 48, 1000)}")
    expect send("a", [begin, upload, finish, shift])[4].contains(
      `"saving_cents":62,"loads":[`
        + `{"name":"dishes","moved":4,"kept":2,"not_found":359,"moved_wh":2800,"moved_to":[`
        + `{"start":"23:30","runs":2},{"start":"09:30","runs":1},{"start":"21:00","runs":1}]},`
        + `{"name":"dryer","moved":1,"kept":1,"not_found":102,"moved_wh":300,"moved_to":[`
        + `{"start":"21:00","runs":1}]}],`
    )
  })
}

// ## Estimating

test "a gap is estimated for the call that asks, and is still stated as missing" with scenarios {
  with_server(() => {
    replies = send("a", [
      begin_in_utc,
      with_estimate(compare_call(4, [standard]), 4),
      compare_call(5, [standard]),
      without_three_weeks(),
    ])
    gap =
      `[{"from":"2026-02-01T00:00:00+00:00","to":"2026-02-22T00:00:00+00:00","half_hours":1008}]`
    told = `"missing_half_hours":1008,"missing":`
      + gap
      + `},"estimated":{"half_hours":1008,`
      + `"import_wh":134400,"export_wh":0,"stretches":`
      + gap
      + `,"scaled_months":[]},`

    asked = replies_to(4, replies)
    expect asked[0].contains(
      `"estimated":{"half_hours":0,"import_wh":0,"export_wh":0,"stretches":[],"scaled_months":[]}`
    )
    expect asked[1].contains(`"readings":{"import_wh":67200,"export_wh":0,` + told)
    expect first_bill_cents(asked[1]) == 5432
    expect asked[12].contains(told) and asked[12].contains(`"annual_cents":84010,`)

    plain = replies_to(5, replies)
    expect first_bill_cents(plain[1]) == 1694 and plain[12].contains(`"annual_cents":80272,`)
    expect not plain.any(reply => reply.contains("estimated"))
  })
}

test "a half hour with nothing to copy stays unpriced, and its month's total is ignored"
    with scenarios {
  totals: List<(Str, Int)> = each([], [("2026-02", 336_000)])
  with_server(() => {
    call = with_estimate(compare_call(4, [standard]), 1, totals)
    february = replies_to(4, send("a", [begin_in_utc, without_three_weeks(), call]))[1]
    expect february.contains(
      `"estimated":{"half_hours":672,"import_wh":100800,"export_wh":0,"stretches":[`
        + `{"from":"2026-02-01T00:00:00+00:00","to":"2026-02-08T00:00:00+00:00","half_hours":336},`
        + `{"from":"2026-02-15T00:00:00+00:00","to":"2026-02-22T00:00:00+00:00","half_hours":336}],`
        + `"scaled_months":[]}`
    )
    expect february.contains(`{"kind":"standing","quantity":21,`)
    expect first_bill_cents(february) == 4410
  })
}

test "each call's totals scale its own copies, and never a reading" with scenarios {
  cases = [(336_000, 8120, `["2026-02"]`), (80_640, 3013, `["2026-02"]`), (80_639, 5432, `[]`)]
  with_server(() => {
    calls = List.filled_by(cases.size, at => {
      with_estimate(compare_call(4 + at, [standard]), 4, [
        ("2026-02", cases[at].0),
        ("2026-01", 150_000),
      ])
    })

    replies = send("a", [begin_in_utc] + calls + [without_three_weeks()])
    for at, (_, cents, scaled_months) in cases {
      own = replies_to(4 + at, replies)
      expect own[0].contains(`{"kind":"energy","quantity":148800,`)
      expect first_bill_cents(own[1]) == cents
      expect own[12].contains(`"scaled_months":` + scaled_months)
    }
  })
}

test "a scaled estimate may be above the limit on a reading" with scenarios {
  upload = year_call((day, half_hour) => match (day, half_hour) {
    (5, 24) => 1_000_000
    (12, 24) => none
    else => 0
  })

  plan = flat_plan("flat", cents_per_kwh: "20")
  with_server(() => {
    call = with_estimate(compare_call(4, [plan]), 1, [("2026-01", 11_000_000)])
    january = replies_to(4, send("a", [begin_in_utc, upload, call]))[0]
    expect january.contains(`"estimated":{"half_hours":1,"import_wh":10000000,`)
    expect first_bill_cents(january) == 220_000
  })
}

test "the watt-hours that rounding leaves go to the later half hours" with scenarios {
  with_server(() => {
    upload =
      year_call((day, half_hour) => if day == 69 and 12 <= half_hour <= 14 { none } else { 100 })
    call = with_estimate(compare_call(4, [long_night]), 1, [("2026-03", 148_900)])
    march = replies_to(4, send("a", [begin_in_utc, upload, call]))[2]
    expect march.contains(`"quantity":43466,`) and march.contains(`"quantity":105434,`)
    expect first_bill_cents(march) == 3598
  })
}

test "a month with a gap waits for the weeks after it, and holds up no other call" with scenarios {
  with_server(() => {
    open = with_estimate(compare_call(4, [standard]), 2)
    _ = send("a", [begin_in_utc, open, compare_call(5, [standard])])
    var months = List<(Int, Text)>()
    for day in 1..=31 + 28 {
      if 18 <= day <= 31 { continue }
      date = if day <= 31 { "01-{day.zero_pad(2)}" } else { "02-{(day - 31).zero_pad(2)}" }
      imports = List.filled(48, if day <= 31 { 100 } else { 300 })
      replies = send("a", [readings_call("2026-{date}T00:00:00Z", "{imports}")])
      months += replies[1..].map(reply => (day, reply))
    }

    // February has nothing missing, so both calls get it on its last day.
    expect months.map(((day, reply)) => (day, json.parse(reply).at("id").int())).sorted()
      == [(31 + 1, 5), (31 + 14, 4), (31 + 28, 4), (31 + 28, 5)]
    january = months[1].1
    expect january.contains(`"estimated":{"half_hours":672,"import_wh":134400,`)
    expect first_bill_cents(january) == 5870

    rest = readings_call("2026-03-01T00:00:00Z", "{List.filled((365 - 59) * 48, 300)}")
    _ = send("a", [rest])
    expect replies_to(4, send("a", [open]))[0] == january
  })
}

test "a waiting call holds back its later months, until it's canceled or the upload is finished"
    with scenarios {
  with_server(() => {
    calls = [4, 5].map(id => with_estimate(compare_call(id, [standard]), 52))
    february = readings_call("2026-02-01T00:00:00Z", "{List.filled(28 * 48, 100)}")
    cancel = `{"id":9,"call":"cancel","target":4}`
    expect outline(send("a", [begin_in_utc] + calls + [february, cancel]))[3..]
      == ["2 accepted", "4 canceled", "9 ok"]
    expect field(send("a", [finish]), "month")[1..]
      == List.filled_by(12, at => "2026-{(at + 1).zero_pad(2)}") + ["-"]
  })
}

test "copies keep to the household's clock when it goes forward in the gap" with scenarios {
  plan = `{"name":"peaky","cents_per_kwh":20,"export_cents_per_kwh":10,"peak_charges":[`
    + `{"name":"six","hours":{"from":"18:00","to":"18:30"},"cents_per_kw":500}]}`
  probe = `{"name":"probe","cents_per_kwh":0,"bands":[`
    + `{"name":"six","hours":{"from":"18:00","to":"18:30"},"cents_per_kwh":1}]}`
  periods = samples.london().periods
  imports: List<Int?> = periods.map(period => {
    if "2026-03-29" <= "{period.date}" and period.date.month <= 4 { return none }
    if period.half_hour == 36 { 1000 } else { 100 }
  })

  exports = periods.map(period => if period.half_hour == 24 { 400 } else { 0 })
  with_server(() => {
    upload = readings_call("2026-01-01T00:00:00Z", json.encode(imports), "{exports}")
    call = with_estimate(compare_call(4, [plan, probe]), 3)
    april = replies_to(4, send("a", [begin, call, upload]))[3]
    expect april.contains(`"estimated":{"half_hours":1440,"import_wh":171000,"export_wh":12000,`)
    expect first_bill_cents(april) == 4300
    expect april.contains(`{"kind":"energy","name":"six","quantity":30000,`)
  })
}

test "a trial finds runs in estimates and moves runs into them, and says how many" with scenarios {
  trials = [4, 5].map(id => shift_call(id, [long_night], [car]))
  upload = year_call((day, half_hour) => {
    if 31 < day <= 31 + 21 { none } else if half_hour is 39 | 40 { 3600 } else { 100 }
  })

  with_server(() => {
    replies = send("a", [begin_in_utc, with_estimate(trials[0], 4), trials[1], upload])
    asked = replies_to(4, replies)
    expect asked[0].contains(`"unshifted_cents":118990,"annual_cents":68030,`)
    expect asked[0].contains(`"moved":364,"kept":1,"not_found":0,`)

    // January 31's run moves into the gap.
    expect asked[0].contains(`"moved_on_estimates":22}`)
    expect asked[1].contains(`"missing_half_hours":1008,`)
    expect asked[1].contains(`"estimated":{"half_hours":1008,"import_wh":247800,`)

    plain = replies_to(5, replies)
    expect plain[0].contains(`"unshifted_cents":112144,"annual_cents":64264,`)
    expect plain[0].contains(`"moved":342,"kept":2,"not_found":21,`)
    expect not plain.any(reply => reply.contains("estimate"))
  })
}

test "a trial looks for runs in the estimates as they were scaled" with scenarios {
  // The dishwasher's 2,000 Wh on February 1 is all that's missing.
  upload = year_call((day, half_hour) => match half_hour {
    46 | 47 if day == 32 => none
    46 => 1500
    47 => 500
    else => 0
  })

  (total_wh, counts, on_estimates) = each(
    (28 * 2000, `"moved":364,"kept":1,"not_found":0,`, 1),
    (28 * 2000 - 1, `"moved":363,"kept":1,"not_found":1,`, 0),
  )
  with_server(() => {
    call = with_estimate(shift_call(4, [night]), 1, [("2026-02", total_wh)])
    own = replies_to(4, send("a", [begin_in_utc, upload, call]))
    expect own[0].contains(counts) and own[0].contains("\"moved_on_estimates\":{on_estimates}}")
    expect own[1].contains(`"scaled_months":["2026-02"]`)
  })
}

test "an estimate that's invalid opens no call" with scenarios {
  open = each(compare_call(4, [standard]), shift_call(4, [standard]))
  with_server(() => {
    _ = send("a", [begin_in_utc, finish])
    for bad in [
      with_field(open, `"estimate":{}`),
      with_field(open, `"estimate":{"within_weeks":1.5}`),
      with_field(open, `"estimate":{"within_weeks":1,"totals":null}`),
      with_field(open, `"estimate":{"within_weeks":1,"totals":[{"month":"2026-02"}]}`),
      with_field(open, `"estimate":{"within_weeks":1,"total":[]}`),
      with_estimate(open, 0),
      with_estimate(open, 53),
      with_estimate(open, 4, [("2027-01", 1)]),
      with_estimate(open, 4, [("2026-01", 1), ("2025-12", 1)]),
      with_estimate(open, 4, [("2026-02", 1), ("2026-02", 1)]),
      with_estimate(open, 4, [("2026-02", -1)]),
      with_estimate(open, 4, [("2026-02", 1_000_000_001)]),
    ] {
      expect outline(send("a", [bad])) == ["4 invalid"]
    }

    for good in [
      with_field(open, `"estimate":{"within_weeks":1}`),
      with_estimate(open, 52, [("2026-12", 1_000_000_000), ("2026-01", 0)]),
    ] {
      expect outline(send("a", [good])).last() == "4 ranking"
    }

    expect send("a", [with_field(open, `"estimate":null`)]) == send("a", [open])
  })
}

// ## Late batches

test "a late batch fills a gap for a call that's open, and doesn't move the upload on"
    with scenarios {
  with_server(() => {
    _ = send("a", [begin_in_utc, compare_call(4, [standard]), without_days([10], days: 20)])
    expect send("a", [late_call("2026-01-10T00:00:00Z", whole_days(1, 200))]) == [
      `{"reply":"accepted","id":2,"next":"2026-01-21T00:00:00+00:00","finished_months":0,"filled":48}`,
    ]

    january = send("a", [readings_call("2026-01-21T00:00:00Z", whole_days(365 - 20, 100))])[1]
    expect january.contains(`"import_wh":153600,"export_wh":0,"missing_half_hours":0,"missing":[]`)
    expect first_bill_cents(january) == 4622
  })
}

test "a late batch may follow a finished upload, and its nulls stay missing" with scenarios {
  with_server(() => {
    batch = `{"id": 7, "call": "readings", "late": true, "from": "2026-03-10T06:00:00Z", `
      + `"import_wh": [300, null, 300]}`
    expect send("a", [begin_in_utc, without_days([march_10]), batch])[2]
      == `{"reply":"accepted","id":7,"next":"2027-01-01T00:00:00+00:00","finished_months":12,"filled":2}`

    march = replies_to(4, send("a", [compare_call(4, [standard])]))[2]
    expect march.contains(`"import_wh":144600,"export_wh":0,"missing_half_hours":46,`)
    gaps = json.parse(march).at("readings").at("missing").items()
    expect gaps.map(gap => gap.at("half_hours").int()) == [12, 1, 33]
    expect first_bill_cents(march) == 4442
  })
}

test "a late reading may repeat the one that's there, but not differ from it" with scenarios {
  with_server(() => {
    _ = send("a", [begin_in_utc, without_days([march_10])])
    from = "2026-03-10T23:30:00Z"
    replies = send("a", [
      late_call(from, "[250,101]"),
      late_call(from, "[250,100]", "[0,5]"),
      late_call(from, "[250,100]"),
      late_call(from, "[250,100]"),
      late_call(from, "[null,null]"),
      late_call(from, "[1,1]", "[null,null]"),
    ])
    differs = "conflict: 2026-03-11T00:00:00+00:00 already has a different reading"
    expect fillings(replies) == [differs, differs, "filled 1", "filled 0", "filled 0", "filled 0"]

    march = replies_to(4, send("a", [compare_call(4, [standard])]))[2]
    expect march.contains(`"import_wh":144250,"export_wh":0,"missing_half_hours":47,`)
    expect first_bill_cents(march) == 4435
  })
}

test "a late batch that leaves out its exports differs from a reading that has some"
    with scenarios {
  from = "2026-01-01T00:00:00Z"
  with_server(() => {
    _ = send("a", [begin_in_utc, readings_call(from, "[null,100]", "[0,50]")])
    replies = send("a", [late_call(from, "[100,100]"), late_call(from, "[100,100]", "[0,50]")])
    expect fillings(replies)
      == ["conflict: 2026-01-01T00:30:00+00:00 already has a different reading", "filled 1"]
  })
}

test "a batch is late only if it says so, and then has to be behind the upload" with scenarios {
  with_server(() => {
    tenth = readings_call("2026-01-10T00:00:00Z", whole_days(1, 200))
    expect outline(send("a", [with_field(tenth, `"late":true`)])) == ["2 not_begun"]

    _ = send("a", [begin_in_utc, without_days([10], days: 20)])
    for bad in [
      late_call("2026-01-20T23:30:00Z", "[100,100]"),
      late_call("2025-12-31T23:30:00Z", "[null,100]"),
      late_call("2026-01-10T00:15:00Z", "[1]"),
      late_call("2026-01-10T00:00:00Z", "[]"),
      late_call("2026-01-10T00:00:00Z", "[1000001]"),
      late_call("2026-01-10T00:00:00Z", "[1,1]", "[1]"),
      with_field(tenth, `"late":null`),
      with_field(tenth, `"late":1`),
    ] {
      expect outline(send("a", [bad])) == ["2 invalid"]
    }

    expect outline(send("a", [tenth, with_field(tenth, `"late":false`)]))
      == ["2 out_of_order", "2 out_of_order"]
    expect send("a", [with_field(readings_call("2026-01-21T00:00:00Z", "[100]"), `"late":false`)])
      == [`{"reply":"accepted","id":2,"next":"2026-01-21T00:30:00+00:00","finished_months":0}`]
  })
}

test "an estimate copies a late reading like any other" with scenarios {
  with_server(() => {
    replies = send("a", [
      begin_in_utc,
      without_days([march_10, march_10 + 7]),
      late_call("2026-03-10T00:00:00Z", whole_days(1, 300)),
      with_estimate(compare_call(4, [standard]), 1),
    ])
    march = replies_to(4, replies)[2]
    expect march.contains(`"estimated":{"half_hours":48,"import_wh":14400,`)
    expect first_bill_cents(march) == 4910
  })
}

test "an open trial finds runs in late batches, which may come in any order" with scenarios {
  trial = shift_call(4, [long_night], [car])
  imports = List.filled_by(365 * 48, at => if at % 48 is 39 | 40 { 3600 } else { 100 })
  with_server(() => {
    replies = send("a", [
      begin_in_utc,
      trial,
      readings_call("2026-01-01T00:00:00Z", "{imports[..31 * 48]}"),
      readings_call("2026-02-22T00:00:00Z", "{imports[52 * 48..181 * 48]}"),
      late_call("2026-02-11T00:00:00Z", "{imports[..11 * 48]}"),
      late_call("2026-02-01T00:00:00Z", "{imports[..10 * 48]}"),
      readings_call("2026-07-01T00:00:00Z", "{imports[181 * 48..]}"),
    ])
    expect fillings(replies[4..6]) == ["filled 528", "filled 480"]
    expect replies[7].contains(`"unshifted_cents":118990,"annual_cents":68030,`)
    expect replies[7].contains(`"moved":364,"kept":1,"not_found":0,`)
  })
}

test "a month that was waiting to estimate is sent once its last gap is filled" with scenarios {
  with_server(() => {
    _ = send("a", [
      begin_in_utc,
      with_estimate(compare_call(4, [standard]), 4),
      without_days([10], days: 31),
    ])
    expect outline(send("a", [late_call("2026-01-10T00:00:00Z", "[200]")])) == ["2 accepted"]
    replies = send("a", [late_call("2026-01-10T00:00:00Z", whole_days(1, 200))])
    expect fillings(replies[..1]) == ["filled 47"] and first_bill_cents(replies[1]) == 4622
  })
}

test "a month that has been shown isn't filled, even once its call is canceled" with scenarios {
  with_server(() => {
    open = compare_call(4, [standard])
    january = replies_to(4, send("a", [begin_in_utc, open, without_days([31, 32], days: 40)]))[0]
    both_days = late_call("2026-01-31T00:00:00Z", whole_days(2, 200))
    shown = "conflict: 2026-01-31T00:00:00+00:00 is in a month that has been shown"
    expect fillings(send("a", [both_days])) == [shown]

    _ = send("a", [`{"id":9,"call":"cancel","target":4}`])
    expect fillings(send("a", [both_days, late_call("2026-02-01T00:00:00Z", whole_days(1, 200))]))
      == [shown, "filled 48"]
    expect replies_to(4, send("a", [open])) == [january]
  })
}

test "a late batch for a later month can't change the estimates that were shown" with scenarios {
  with_server(() => {
    // January 31 copies January 17, since the weeks on each side of it are missing.
    open = with_estimate(compare_call(4, [standard]), 2)
    january =
      replies_to(4, send("a", [begin_in_utc, open, without_days([24, 31, 37, 38], days: 50)]))[0]
    replies = send("a", [
      late_call("2026-02-06T00:00:00Z", whole_days(2, 200)),
      late_call("2026-02-06T00:00:00Z", whole_days(1, 200)),
      late_call("2026-02-07T00:00:00Z", whole_days(1, 100)),
    ])
    expect fillings(replies) == [
      "conflict: 2026-02-07T00:00:00+00:00 would change the estimates of a month that has been shown",
      "filled 48",
      "filled 48",
    ]
    expect replies_to(5, send("a", [with_estimate(compare_call(5, [standard]), 2)]))
      == [january.replace(`"id":4`, `"id":5`)]
  })
}

test "a call that has ended has shown the whole year" with scenarios {
  open = each(compare_call(4, [standard]), shift_call(4, [night]))
  with_server(() => {
    first = replies_to(4, send("a", [begin_in_utc, without_days([365]), open]))
    batches = ["30", "31"].map(day => late_call("2026-12-{day}T00:00:00Z", whole_days(1, 100)))
    expect fillings(send("a", batches))
      == ["filled 0", "conflict: 2026-12-31T00:00:00+00:00 is in a month that has been shown"]
    expect replies_to(4, send("a", [open])) == first
  })
}

test "a late batch can't come between two plans of a trial" with scenarios {
  with_server(() => {
    _ = send("a", [begin_in_utc, without_days([365])])
    batch = late_call("2026-12-31T00:00:00Z", "[1000]")
    replies = outline(send("a", [shift_call(4, many_plans(9)), batch]))
    expect replies[8..] == ["4 outcome", "2 conflict", "4 outcome", "4 ranking"]
  })
}

// ## Privacy

test "nothing that a household is told depends on another's connection" with scenarios {
  with_server(() => {
    requests = [
      finish,
      `{"id":9,"call":"cancel","target":4}`,
      begin,
      compare_call(4, [flat, night]),
      shift_call(5, [flat, night]),
      readings_call("2026-01-31T23:00:00Z", "[1500,500,0,0]"),
      finish,
    ]
    alone = send("first", requests)
    expect field(alone, "reply").count(kind => kind == "ranking") == 2

    // The neighbor has other readings for the same times, the same ids, and all of its quota.
    many = many_plans(999)
    upload = readings_call("2026-01-31T23:00:00Z", "[7777]")
    expect outline(send("neighbor", [begin, upload, compare_call(4, many), shift_call(5, [flat])]))
      == ["1 begun", "2 accepted", "4 opened", "5 opened"]

    expect send("second", requests) == alone
    expect receive("neighbor").is_empty()
  })
}
