import ./helpers { plan_from, plan_json, with_rollover }

// Returns what's wrong with the sample plan after an edit.
fn problem(original: Str, replacement: Str) -> Text {
  _ = plan_from(plan_json.replace(original, replacement)) catch e { return "{e}" }
  "nothing"
}

test "a prefix, a family or a line can't be listed twice" {
  expect problem(`"449"`, `"447"`) == `destinations: the prefix 447 is listed twice`
  expect problem("jones", "smith") == `families: the name smith is listed twice`
  expect problem("900003", "900001") == `families: the line 447700900001 is listed twice`
}

test "the time zone has to exist" {
  expect problem("London", "Atlantis") == `time_zone: there's no zone called Europe/Atlantis`
}

test "peak hours end after they begin, and at midnight at the latest" {
  expect problem("18:00", "08:00") == "peak: `until` must be later in the day than `from`"
  expect plan_from(plan_json.replace("18:00", "00:00")).schedule.peak.until == 86_400
}

test "a destination's name can't be too long for a full quota of its bills to be saved" {
  plan_text = plan_json.replace("UK landline", "x".repeat(10_000))
  expect json.decode_strict<PlanFile>(plan_text) fails _
}

test "a family may name the first month that rolls over" {
  families = plan_from(with_rollover(`"2027-01"`)).families
  expect families["smith"].rollover_from == time.YearMonth { year: 2027, month: 1 }
  expect families["jones"].rollover_from is none
}
