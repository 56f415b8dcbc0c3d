// The operator's price plan, which is read from a file as the server starts.
import json { Json }
import settings
import time
import tzdata
import ./bands { PeakHours, Schedule, Weekday, day_seconds }
import ./records { FamilyName, PhoneNumber }
import ./tariff { Destination, Tariff }

pub type Minutes = Int where 0 <= it <= 1_000_000_000

// The lines share `included_minutes` in each calendar month.
pub data Family is Json { name: FamilyName, included_minutes: Minutes, lines: List<PhoneNumber> }

pub data Plan { schedule: Schedule, tariff: Tariff, families: Map<Text, Family> }

// An `until` of 00:00 is the end of the day.
pub data PeakSetting is Json { days: List<Weekday>, from: ClockTime, until: ClockTime }
pub type ClockTime = time.TimeOfDay where it.ms == 0, "must be a whole second"

pub data PlanFile is Json {
  time_zone: Text,
  peak: PeakSetting,
  destinations: List<Destination>,
  families: List<Family>,
}

pub fn load(path: Path) -> Plan { from_file(settings.json_file<PlanFile>(path)) }

// Checks what the file's types can't say.
pub fn from_file(file: PlanFile) -> Plan {
  zone = tzdata.load(file.time_zone)
    else fail settings.invalid("time_zone", "there's no zone called {file.time_zone}")
  Plan {
    schedule: Schedule { zone, peak: peak_hours(file.peak) },
    tariff: index_destinations(file.destinations),
    families: index_families(file.families),
  }
}

fn peak_hours(setting: PeakSetting) -> PeakHours {
  from = setting.from.ms_since_midnight() / 1_000
  until = match setting.until.ms_since_midnight() {
    0 => day_seconds
    ms => ms / 1_000
  }

  if until <= from {
    fail settings.invalid("peak", "`until` must be later in the day than `from`")
  }

  PeakHours { days: setting.days, from, until }
}

fn index_destinations(destinations: [Destination]) -> Tariff {
  var by_prefix: Tariff = Map()
  for destination in destinations {
    if by_prefix.has(destination.prefix.bytes) {
      fail settings.invalid("destinations", "the prefix {destination.prefix} is listed twice")
    }

    by_prefix[copy destination.prefix.bytes] = destination
  }

  by_prefix
}

fn index_families(families: [Family]) -> Map<Text, Family> {
  var by_name = Map<Text, Family>(), lines = Set<Text>()
  for family in families {
    if by_name.has(family.name) {
      fail settings.invalid("families", "the name {family.name} is listed twice")
    }

    for line in family.lines {
      if not lines.add(line) {
        fail settings.invalid("families", "the line {line} is listed twice")
      }
    }

    by_name[family.name] = family
  }

  by_name
}
