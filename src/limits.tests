// Tries the server on each limit that README.md gives for a plan or a load.
import server/scenarios
import ./main { send, with_server }
import ./messages { begin_in_utc, flat, flat_plan, outline, shift_call, with_field }

fn trial_of_plan(name: Str = "plan", rate: Str = "25") -> Text {
  shift_call(4, [flat_plan(name, rate)])
}

fn trial_of_charges(kind: Str, charges: [Text]) -> Text {
  shift_call(4, [with_field(flat, "\"{kind}\":[{charges.join(",")}]")])
}

fn trial_of_bands(kind: Str, count: Size) -> Text {
  trial_of_charges(kind, List<Text>.filled(count, `{"name":"band","hours":{},"cents_per_kwh":1}`))
}

fn trial_of_tiers(count: Size) -> Text {
  tier = `{"name":"tier","extra_cents_per_kwh":1}`
  trial_of_charges("tiers", List.filled_by(count, kwh => with_field(tier, "\"above_kwh\":{kwh}")))
}

fn trial_of_peak_charges(count: Size = 1, rate: Str = "1") -> Text {
  charge = "\{\"name\":\"peak\",\"cents_per_kw\":{rate}}"
  trial_of_charges("peak_charges", List.filled(count, charge))
}

fn trial_of_loads(count: Size = 1, half_hours: Size = 1, sets_of_hours: Size = 1) -> Text {
  load = `{"name":"load","usual_start":"12:00",`
    + "\"profile_wh\":{List.filled(half_hours, 1)},"
    + "\"allowed\":[{List.filled(sets_of_hours, `{}`).join(",")}]}"
  shift_call(4, [flat], List.filled(count, load))
}

test "a trial is opened at each limit, and is invalid just past it" with scenarios {
  longest_name = "é".repeat(50)
  (at_limit, past_limit) = each(
    (trial_of_plan(name: longest_name), trial_of_plan(name: longest_name + "a")),
    (trial_of_plan(rate: "100000"), trial_of_plan(rate: "100000.0001")),
    (trial_of_plan(rate: "-100000"), trial_of_plan(rate: "-100000.0001")),
    (trial_of_plan(rate: "25.0001"), trial_of_plan(rate: "25.00001")),
    (trial_of_bands("bands", 100), trial_of_bands("bands", 101)),
    (trial_of_bands("export_bands", 100), trial_of_bands("export_bands", 101)),
    (trial_of_tiers(20), trial_of_tiers(21)),
    (trial_of_peak_charges(12), trial_of_peak_charges(13)),
    (trial_of_peak_charges(rate: "0"), trial_of_peak_charges(rate: "-0.0001")),
    (trial_of_loads(16), trial_of_loads(17)),
    (trial_of_loads(half_hours: 48), trial_of_loads(half_hours: 49)),
    (trial_of_loads(sets_of_hours: 16), trial_of_loads(sets_of_hours: 17)),
  )
  with_server(() => {
    expect outline(send("a", [begin_in_utc, past_limit, at_limit]))
      == ["1 begun", "4 invalid", "4 opened"]
  })
}
