// These tests run the real main on a simulated network and clock.
import json
import server/scenarios { checkpoint, send_sigterm, wait, write_bytes }

const begin = `{"id":1,"call":"begin","first_month":"2026-01","time_zone":"Europe/London"}`
const finish = `{"id":3,"call":"finish"}`

fn with_server(scenario: fn()) {
  scenarios.run(main, settings: ["--listen", "127.0.0.1:8090"], scenario)
}

// Sends lines on the named connection, and returns those that arrive within a second.
fn send(connection: Str, lines: [Str]) -> List<Text> {
  text = lines.map(line => "{line}\n").join("")
  write_bytes(connection, text, 1s).bytes().utf8_lossy().lines().map(line => Text(line))
}

fn receive(connection: Str) -> List<Text> { send(connection, []) }

fn readings_call(from: Str, imports: Str, exports: Str = "null") -> Text {
  `{"id":2,"call":"readings","from":"`
    + from
    + `","import_wh":`
    + imports
    + `,"export_wh":`
    + exports
    + `}`
}

// A text field of each reply, or "-" if the reply has no such field.
fn field(replies: [Text], name: Str) -> List<Text> {
  replies.map(reply => json.parse(reply).at(name).opt_text() else "-")
}

test "a connection begins one year" with scenarios {
  with_server(() => {
    expect send("a", [begin, begin]) == [
      `{"reply":"begun","id":1,"from":"2026-01-01T00:00:00+00:00","to":"2027-01-01T00:00:00+00:00","half_hours":17520}`,
      `{"reply":"error","id":1,"code":"already_begun","message":"this connection has its year"}`,
    ]
  })
}

test "an invalid request is refused, and the connection carries on" with scenarios {
  with_server(() => {
    replies = send("a", [`{"id":7,"call":"dance"}`, begin.replace(`}`, `,"extra":1}`), begin])
    expect replies[0].starts_with(`{"reply":"error","id":7,"code":"invalid"`)
    expect replies[1].starts_with(`{"reply":"error","id":1,"code":"invalid"`)
    expect replies[2].contains("begun")
  })
}

test "a line that isn't a request closes the connection" with scenarios {
  with_server(() => {
    reply = write_bytes("a", "hello\n{begin}\n", 1s)
    expect reply.bytes().utf8_lossy().lines() == [
      `{"reply":"error","code":"malformed","message":"each line must be a JSON object with an integer id"}`,
    ]
    expect reply.is_closed()
  })
}

test "a client may be silent for an hour" with scenarios {
  with_server(() => {
    _ = send("a", [begin])
    wait(59m)
    expect receive("a").is_empty()
    wait(2m)
    expect receive("a")[0].contains(`"code":"idle"`)
  })
}

test "a shutdown tells an idle client, and doesn't wait for it" with scenarios {
  with_server(() => {
    _ = send("a", [begin])
    since = checkpoint()
    send_sigterm()
    expect since.exit_codes() == [0]
    expect checkpoint().at - since.at < 1000
    expect receive("a")[0].contains(`"code":"shutting_down"`)
  })
}

// ## Uploading

test "nulls, skipped periods and the rest of the year are stated as missing" with scenarios {
  with_server(() => {
    first = readings_call("2026-01-01T00:00:00Z", "[100,null,7,200]", "[0,9,null,50]")
    summer = readings_call("2026-06-30T22:30:00Z", "[400]")
    expect send("a", [begin, first, summer, finish])[1..] == [
      `{"reply":"accepted","id":2,"next":"2026-01-01T02:00:00+00:00","finished_months":0}`,
      `{"reply":"accepted","id":2,"next":"2026-07-01T00:00:00+01:00","finished_months":6}`,
      `{"reply":"finished","id":3,"import_wh":700,"export_wh":50,"missing_half_hours":17517,"missing":[`
        + `{"from":"2026-01-01T00:30:00+00:00","to":"2026-01-01T01:30:00+00:00","half_hours":2},`
        + `{"from":"2026-01-01T02:00:00+00:00","to":"2026-06-30T23:30:00+01:00","half_hours":8681},`
        + `{"from":"2026-07-01T00:00:00+01:00","to":"2027-01-01T00:00:00+00:00","half_hours":8834}]}`,
    ]
  })
}

test "a batch that's refused adds nothing" with scenarios {
  with_server(() => {
    good = readings_call("2026-02-01T00:00:00Z", "[5]")
    expect field(send("a", [good, finish, begin, good, good]), "code")
      == ["not_begun", "not_begun", "-", "-", "out_of_order"]

    for bad in [
      readings_call("2025-12-31T23:30:00Z", "[1]"),
      readings_call("2027-01-01T00:00:00Z", "[1]"),
      readings_call("2026-12-31T23:30:00Z", "[1,1]"),
      readings_call("2026-03-01T00:15:00Z", "[1]"),
      readings_call("2026-03-01T00:00:00.0001Z", "[1]"),
      readings_call("2026-03-01T00:00:00Z", "[]"),
      readings_call("2026-03-01T00:00:00Z", "[1,-1]"),
      readings_call("2026-03-01T00:00:00Z", "[0.5]"),
      readings_call("2026-03-01T00:00:00Z", "[1000001]"),
      readings_call("2026-03-01T00:00:00Z", "[1,1]", "[1]"),
    ] {
      expect field(send("a", [bad]), "code") == ["invalid"]
    }

    next = readings_call("2026-02-01T00:30:00Z", "[1000000]")
    expect send("a", [next, finish])[1].contains(`"import_wh":1000005,`)
    late = readings_call("2026-12-01T00:00:00Z", "[1]")
    expect field(send("a", [late]), "code") == ["out_of_order"]
  })
}
