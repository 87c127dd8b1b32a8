// These tests run the real main on a simulated network and clock.
import server/scenarios { checkpoint, send_sigterm, wait, write_bytes }

const begin = `{"id":1,"call":"begin","first_month":"2026-01","time_zone":"Europe/London"}`

fn with_server(scenario: fn()) {
  scenarios.run(main, settings: ["--listen", "127.0.0.1:8090"], scenario)
}

// Sends lines on the named connection, and returns those that arrive within a second.
fn send(connection: Str, lines: [Str]) -> List<Text> {
  text = lines.map(line => "{line}\n").join("")
  write_bytes(connection, text, 1s).bytes().utf8_lossy().lines().map(line => Text(line))
}

fn receive(connection: Str) -> List<Text> { send(connection, []) }

test "a connection begins one year" with scenarios {
  with_server(() => {
    expect send("a", [begin, begin]) == [
      `{"reply":"begun","id":1,"from":"2026-01-01T00:00:00+00:00","to":"2027-01-01T00:00:00+00:00","half_hours":17520}`,
      `{"reply":"error","id":1,"code":"already_begun","message":"this connection has its year"}`,
    ]
  })
}

test "an invalid request is refused, and the connection carries on" with scenarios {
  with_server(() => {
    replies = send("a", [`{"id":7,"call":"dance"}`, begin.replace(`}`, `,"extra":1}`), begin])
    expect replies[0].starts_with(`{"reply":"error","id":7,"code":"invalid"`)
    expect replies[1].starts_with(`{"reply":"error","id":1,"code":"invalid"`)
    expect replies[2].contains("begun")
  })
}

test "a line that isn't a request closes the connection" with scenarios {
  with_server(() => {
    reply = write_bytes("a", "hello\n{begin}\n", 1s)
    expect reply.bytes().utf8_lossy().lines() == [
      `{"reply":"error","code":"malformed","message":"each line must be a JSON object with an integer id"}`,
    ]
    expect reply.is_closed()
  })
}

test "a client may be silent for an hour" with scenarios {
  with_server(() => {
    _ = send("a", [begin])
    wait(59m)
    expect receive("a").is_empty()
    wait(2m)
    expect receive("a")[0].contains(`"code":"idle"`)
  })
}

test "a shutdown tells an idle client, and doesn't wait for it" with scenarios {
  with_server(() => {
    _ = send("a", [begin])
    since = checkpoint()
    send_sigterm()
    expect since.exit_codes() == [0]
    expect checkpoint().at - since.at < 1000
    expect receive("a")[0].contains(`"code":"shutting_down"`)
  })
}
