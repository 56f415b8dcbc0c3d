// The plan and the records that the tests share.
import json
import time
import ./plan { Plan, PlanFile }
import ./records { CallSeconds, FamilyName, PhoneNumber, Record, RecordNumber }

// README.md's examples use this plan too.
pub const plan_json: Str = embed "../plan.json"

pub const landline = "442079460000"
pub const mobile = "447700900123"
pub const friday_noon = "2027-01-08T12:00:00Z"
pub const saturday_noon = "2027-01-09T12:00:00Z"

pub fn plan_from(text: Str) -> Plan {
  plan.from_file(json.decode_strict<PlanFile>(text) catch e { panic("bad plan: {e}") })
}

pub fn sample_plan() -> Plan {
  plan_from(plan_json) catch e { panic("bad plan: {e}") }
}

// The sample plan's file, with this JSON as the Smiths' `rollover_from`.
pub fn with_rollover(setting: Str) -> Text {
  plan_json.replace(`"smith",`, `"smith", "rollover_from": ` + setting + ",")
}

pub fn record(
  family: FamilyName,
  number: RecordNumber,
  seconds: CallSeconds,
  dialed: PhoneNumber = landline,
  start: Str = saturday_noon,
) -> Record {
  Record {
    family,
    number,
    line: if family == "smith" { "447700900001" } else { "447700900003" },
    dialed,
    start: time.Timestamp.parse(start) catch _ { panic("bad time") },
    seconds,
  }
}
