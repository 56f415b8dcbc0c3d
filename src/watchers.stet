// The lookout's index of who to wake: for each family, the clients that are waiting for its turn to
// pass a number.
import ./records { FamilyName, RecordNumber }

// A family is removed once nobody watches it.
pub type Watchers<Client: Key + Copy + Owned> {
  numbers: Map<FamilyName, Map<Client, RecordNumber>> = Map(),
}

pub spec fn Watchers.number(self, family: FamilyName, client: Client) -> RecordNumber? {
  if @numbers.get(family) is some(numbers) { numbers.get(client) } else { none }
}

pub fn Watchers.new() -> Watchers<Client> {
  claim every family: FamilyName, client: Client { result.number(family, client) is none }

  Watchers {}
}

pub fn Watchers.put(edit self, family: FamilyName, client: Client, number: RecordNumber) {
  claim every name: FamilyName, other: Client {
    @number(name, other)
      == if name == family and other == client { number } else { (old self).number(name, other) }
  }

  @numbers.get_or_insert(family, Map())[client] = number
}

pub fn Watchers.remove(edit self, family: FamilyName, client: Client) {
  claim every name: FamilyName, other: Client {
    @number(name, other)
      == if name == family and other == client { none } else { (old self).number(name, other) }
  }

  edit numbers = @numbers.get(family) else return
  _ = numbers.swap_remove(client)
  if numbers.is_empty() { _ = @numbers.swap_remove(family) }
}

// The clients whose numbers a family's turn has passed.
pub fn Watchers.passed(self, family: FamilyName, turn: RecordNumber) -> List<Client> {
  claim every client: Client {
    result.has(client) == (@number(family, client) is some(number) and number < turn)
  }

  var clients = List<Client>()
  numbers = @numbers.get(family) else return clients
  for client, number in numbers {
    if number < turn { clients.push(client) }
  }

  clients
}

pub fn Watchers.family_count(self) -> Size { @numbers.size }

pub fn Watchers.families(self) -> Set<FamilyName> {
  claim every family: FamilyName, client: Client {
    @number(family, client) is none or result.has(family)
  }

  Set.of(@numbers.keys())
}
