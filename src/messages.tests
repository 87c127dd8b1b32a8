// Writes requests and reads replies, for the tests of the whole server.
import json

// Adds a member to a JSON object.
pub fn with_field(object: Str, member: Str) -> Text { "{object.trim_suffix("}")},{member}}" }

// ## Plans and loads

pub fn flat_plan(name: Str, cents_per_kwh: Str = "25") -> Text {
  "\{\"name\":\"{name}\",\"cents_per_kwh\":{cents_per_kwh}}"
}

fn night_plan(cheap_until: Str) -> Text {
  `{"name":"night","cents_per_kwh":30,"bands":[{"name":"cheap","cents_per_kwh":10,`
    + "\"hours\":\{\"from\":\"00:00\",\"to\":\"{cheap_until}\"}}]}"
}

pub const flat = flat_plan("flat")
pub const standard = `{"name":"flat","cents_per_kwh":20,"cents_per_day":50}`
pub const night = night_plan(cheap_until: "05:00")
pub const long_night = night_plan(cheap_until: "07:00")

// One month's bills for a thousand of these are more than the network holds.
pub fn many_plans(count: Size) -> List<Text> { List.filled_by(count, n => flat_plan("plan {n}")) }

const dishwasher = `{"name":"dishwasher","profile_wh":[1500,500],"usual_start":"23:00",`
  + `"allowed":[{"from":"22:00","to":"07:00"}]}`

pub const car = `{"name":"car","profile_wh":[3500,3500],"usual_start":"19:30",`
  + `"allowed":[{"from":"18:00","to":"07:00"}]}`

// ## Requests

pub const begin = `{"id":1,"call":"begin","first_month":"2026-01","time_zone":"Europe/London"}`
pub const begin_in_utc = `{"id":1,"call":"begin","first_month":"2026-01","time_zone":"UTC"}`
pub const finish = `{"id":3,"call":"finish"}`

pub fn readings_call(from: Str, imports: Str, exports: Str = "null") -> Text {
  `{"id":2,"call":"readings",`
    + "\"from\":\"{from}\",\"import_wh\":{imports},\"export_wh\":{exports}}"
}

pub fn late_call(from: Str, imports: Str, exports: Str = "null") -> Text {
  with_field(readings_call(from, imports, exports), `"late":true`)
}

pub fn whole_days(count: Int, wh: Int) -> Text { "{List.filled(count * 48, wh)}" }

// Uploads the first days of 2026 in UTC. `import_at` is given the day, from 1, and the half hour.
pub fn year_call(import_at: fn(Int, Int) -> Int?, days: Int = 365) -> Text {
  imports = List.filled_by(days * 48, at => import_at(at / 48 + 1, at % 48))
  readings_call("2026-01-01T00:00:00Z", json.encode(imports))
}

pub fn compare_call(id: Int, plans: [Text]) -> Text {
  "\{\"id\":{id},\"call\":\"compare\",\"plans\":[{plans.join(",")}]}"
}

pub fn shift_call(id: Int, plans: [Text], loads: [Text] = [dishwasher]) -> Text {
  "\{\"id\":{id},\"call\":\"shift\",\"plans\":[{plans.join(",")}],\"loads\":[{loads.join(",")}]}"
}

pub fn with_estimate(call: Str, within_weeks: Int, totals: [(Str, Int)] = []) -> Text {
  listed = totals.map(((month, wh)) => "\{\"month\":\"{month}\",\"import_wh\":{wh}}").join(",")
  with_field(call, "\"estimate\":\{\"within_weeks\":{within_weeks},\"totals\":[{listed}]}")
}

// ## Replies

// A text field of each reply, or "-" if the reply has no such field.
pub fn field(replies: [Text], name: Str) -> List<Text> {
  replies.map(reply => json.parse(reply).at(name).opt_text() else "-")
}

// Each reply as its id and then its kind, or its code if it's an error.
pub fn outline(replies: [Text]) -> List<Text> {
  replies.map(line => {
    reply = json.parse(line)
    "{reply.at("id").int()} {reply.at("code").opt_text() else reply.at("reply").text()}"
  })
}

// One call's replies, after `opened`.
pub fn replies_to(id: Int, replies: [Text]) -> List<Text> {
  copy replies.filter(reply => json.parse(reply).at("id").int() == id)[1..]
}

pub fn first_bill_cents(month: Str) -> Int {
  json.parse(month).at("bills").item(0).at("total_cents").int()
}

// Each reply's `filled`, or its code and message if it's an error.
pub fn fillings(replies: [Text]) -> List<Text> {
  replies.map(line => {
    reply = json.parse(line)
    code = reply.at("code").opt_text() else return "filled {reply.at("filled").int()}"
    "{code}: {reply.at("message").text()}"
  })
}
