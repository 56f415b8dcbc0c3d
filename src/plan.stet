// The operator's price plan, which is read from a file as the server starts.
import json { Json }
import settings
import time
import tzdata
import ./bands { PeakHours, Schedule, Weekday, day_seconds }
import ./records { FamilyName, PhoneNumber }
import ./tariff { Destination, Tariff }

pub type Minutes = Int where 0 <= it <= 1_000_000_000

// The lines share `included_minutes` in each calendar month.
pub data Family {
  name: FamilyName,
  included_minutes: Minutes,
  rollover_from: time.YearMonth? = none,  // The first month whose unused minutes roll over.
  lines: List<PhoneNumber>,
}

pub Family is Json { null_is_none = false }

// The month before `month`, if its unused minutes roll over.
pub fn Family.month_that_rolls_into(self, month: time.YearMonth) -> time.YearMonth? {
  first = try @rollover_from
  if month > first { month.plus_months(-1) } else { none }
}

pub data Plan { schedule: Schedule, tariff: Tariff, families: Map<Text, Family> }

// An `until` of 00:00 is the end of the day.
pub data PeakSetting is Json { days: List<Weekday>, from: ClockTime, until: ClockTime }
pub type ClockTime = time.TimeOfDay where it.ms == 0, "must be a whole second"

pub data PlanFile is Json {
  time_zone: Text,
  peak: PeakSetting,
  destinations: List<Destination>,
  families: List<Family>,
}

pub fn load(path: Path) -> Plan { from_file(settings.json_file<PlanFile>(path)) }

// Checks what the file's types can't say.
pub fn from_file(file: PlanFile) -> Plan {
  // The plan has what the file says, and nothing else.
  claim if succeeds {
    tzdata.load(file.time_zone) is some(named)
      and identical(result.schedule.zone, named)
      and is_peak_of(result.schedule.peak, file.peak)
      and is_tariff_of(result.tariff, file.destinations)
      and are_families_of(result.families, file.families)
  }

  zone = tzdata.load(file.time_zone)
    else fail settings.invalid("time_zone", "there's no zone called {file.time_zone}")
  Plan {
    schedule: Schedule { zone, peak: peak_hours(file.peak) },
    tariff: index_destinations(file.destinations),
    families: index_families(file.families),
  }
}

spec fn is_peak_of(peak: PeakHours, setting: PeakSetting) -> Bool {
  until_ms = setting.until.ms_since_midnight()
  peak.days == setting.days
    and peak.from * 1_000 == setting.from.ms_since_midnight()
    and peak.until * 1_000 == if until_ms == 0 { 86_400_000 } else { until_ms }
}

spec fn is_tariff_of(tariff: Tariff, destinations: [Destination]) -> Bool {
  (every listed in destinations { tariff.get(listed.prefix.bytes) == listed })
    and every prefix, found in tariff { destinations.has(found) and prefix == found.prefix.bytes }
}

spec fn are_families_of(by_name: Map<Text, Family>, families: [Family]) -> Bool {
  (every listed in families { by_name.get(listed.name) == listed })
    and every name, found in by_name { families.has(found) and name == found.name }
}

// A number's destination is the one in the file with the longest prefix that it starts with.
pub proof fn longest_prefix_in_file_is_found(file: PlanFile, dialed: PhoneNumber) {
  claim if from_file(file) returns plan {
    match tariff.find_destination(plan.tariff, dialed) {
      some(found) => file.destinations.has(found)
        and dialed.starts_with(found.prefix)
        and every other in file.destinations {
          if dialed.starts_with(other.prefix) { other.prefix.size <= found.prefix.size }
        }
      none => every other in file.destinations { not dialed.starts_with(other.prefix) }
    }
  }
}

fn peak_hours(setting: PeakSetting) -> PeakHours {
  from = setting.from.ms_since_midnight() / 1_000
  until = match setting.until.ms_since_midnight() {
    0 => day_seconds
    ms => ms / 1_000
  }

  if until <= from {
    fail settings.invalid("peak", "`until` must be later in the day than `from`")
  }

  PeakHours { days: setting.days, from, until }
}

fn index_destinations(destinations: [Destination]) -> Tariff {
  claim if succeeds { is_tariff_of(result, destinations) }

  var by_prefix: Tariff = Map()
  for destination in destinations {
    if by_prefix.has(destination.prefix.bytes) {
      fail settings.invalid("destinations", "the prefix {destination.prefix} is listed twice")
    }

    by_prefix[copy destination.prefix.bytes] = destination
  }

  by_prefix
}

fn index_families(families: [Family]) -> Map<Text, Family> {
  claim if succeeds { are_families_of(result, families) }

  var by_name = Map<Text, Family>(), lines = Set<Text>()
  for family in families {
    if by_name.has(family.name) {
      fail settings.invalid("families", "the name {family.name} is listed twice")
    }

    for line in family.lines {
      if not lines.add(line) {
        fail settings.invalid("families", "the line {line} is listed twice")
      }
    }

    by_name[family.name] = family
  }

  by_name
}
