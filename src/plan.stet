// The operator's price plan, which is read from a file as the server starts.
import json { Json }
import settings
import ./records { FamilyName, PhoneNumber }
import ./tariff { Destination, Tariff }

pub data Family is Json { name: FamilyName, lines: List<PhoneNumber> }

pub data Plan { tariff: Tariff, families: Map<Text, Family> }

pub data PlanFile is Json { destinations: List<Destination>, families: List<Family> }

pub fn load(path: Path) -> Plan { from_file(settings.json_file<PlanFile>(path)) }

// Checks what the file's types can't say.
pub fn from_file(file: PlanFile) -> Plan {
  Plan { tariff: index_destinations(file.destinations), families: index_families(file.families) }
}

fn index_destinations(destinations: [Destination]) -> Tariff {
  var by_prefix: Tariff = Map()
  for destination in destinations {
    if by_prefix.has(destination.prefix.bytes) {
      fail settings.invalid("destinations", "the prefix {destination.prefix} is listed twice")
    }

    by_prefix[copy destination.prefix.bytes] = destination
  }

  by_prefix
}

fn index_families(families: [Family]) -> Map<Text, Family> {
  var by_name = Map<Text, Family>(), lines = Set<Text>()
  for family in families {
    if by_name.has(family.name) {
      fail settings.invalid("families", "the name {family.name} is listed twice")
    }

    for line in family.lines {
      if not lines.add(line) {
        fail settings.invalid("families", "the line {line} is listed twice")
      }
    }

    by_name[family.name] = family
  }

  by_name
}
