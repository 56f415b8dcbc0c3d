// Works out the bill for one call.
import ./records { CallSeconds, PhoneNumber }
import ./tariff { Destination, Money }

pub data Bill { prefix: PhoneNumber, destination: Text, billed_seconds: Int, charge: Money }

pub fn price(destination: Destination, seconds: CallSeconds) -> Bill {
  billed_seconds = destination.increments.billed_seconds(seconds)
  Bill {
    prefix: destination.prefix,
    destination: destination.name,
    billed_seconds,
    charge: Money.units(destination.rate.units * billed_seconds / 60),
  }
}
