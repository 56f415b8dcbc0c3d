// What each destination costs, and how a call's length is rounded up for billing.
import json { Json }
import ./bands { Band }
import ./records { CallSeconds, PhoneNumber }

pub type Money = Decimal(4)
pub type Rate = Money where 0 <= it <= 1_000_000  // For one minute.
pub type Increment = Int where 1 <= it <= 3_600   // In seconds.

// A call is billed for one `first` increment, and then for as many `next` ones as it reaches into.
pub data Increments is Json { first: Increment, next: Increment }

// It's on every bill, and a family's whole quota of those has to fit in one change to the store.
pub type DestinationName = Text where it.size <= 256, "must be at most 256 bytes"

pub data Destination is Json {
  prefix: PhoneNumber,
  name: DestinationName,
  peak_rate: Rate,
  off_peak_rate: Rate,
  increments: Increments,
  is_included: Bool = false,  // Whether a call here may use included minutes.
}

pub fn Destination.rate(self, band: Band) -> Rate {
  match band {
    :peak => @peak_rate
    :off_peak => @off_peak_rate
  }
}

// The destinations, by their prefixes.
pub type Tariff = Map<List<u8>, Destination>

// Returns the destination with the longest prefix that `dialed` starts with.
pub fn find_destination(tariff: Tariff, dialed: [u8]) -> read Destination? {
  claim (result is none) == (every size in 1..=dialed.size { not tariff.has(dialed[..size]) })
  claim if result is some(found) {
    any size in 1..=dialed.size {
      tariff.get(dialed[..size]) == found
        and every longer in size + 1..=dialed.size { not tariff.has(dialed[..longer]) }
    }
  }

  for size in reverse 1..dialed.size + 1 {
    invariant every longer in size..=dialed.size { not tariff.has(dialed[..longer]) }

    if tariff.get(dialed[..size]) is some(destination) { return destination }
  }

  none
}

pub fn Increments.billed_seconds(self, seconds: CallSeconds) -> Int {
  // A call that never connected isn't billed.
  claim if seconds == 0 { result == 0 }

  // Any other is billed for whole increments, and for none that it didn't reach into.
  claim if seconds > 0 {
    result >= seconds and result >= @first and (result - @first) % @next == 0
  }

  claim result <= @first or result - @next < seconds

  if seconds == 0 { return 0 }
  if seconds <= @first { return @first }
  @first + (seconds - @first).round_up(@next)
}
