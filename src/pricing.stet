// Works out the bill for one call.
import ./bands { Band, Schedule, Span }
import ./records { CallSeconds, PhoneNumber, Record }
import ./tariff { Destination, Money, Rate }

// The part of a call that's in one band. It begins `offset` seconds into the call.
pub data Item {
  offset: CallSeconds,
  band: Band,
  seconds: CallSeconds,
  rounding_seconds: Size,  // What the billing increments add. Only the last item has any.
  rate: Rate,
  charge: Money,
}

pub data Bill {
  prefix: PhoneNumber,
  destination: Text,
  billed_seconds: Size,
  charge: Money,
  items: List<Item>,
}

pub fn price(schedule: Schedule, destination: Destination, record: Record) -> Bill {
  billed_seconds = destination.increments.billed_seconds(record.seconds)
  spans = schedule.split(record.start.moment().seconds(), record.seconds)
  var items = List<Item>()
  for index, span in spans {
    rounding_seconds = if index == spans.size - 1 { billed_seconds - record.seconds } else { 0 }
    items.push(price_span(destination, span, rounding_seconds))
  }

  Bill {
    prefix: destination.prefix,
    destination: destination.name,
    billed_seconds,
    charge: items.sum(item => item.charge),
    items,
  }
}

fn price_span(destination: Destination, span: Span, rounding_seconds: Size) -> Item {
  rate = destination.rate(span.band)
  Item {
    offset: span.offset,
    band: span.band,
    seconds: span.seconds,
    rounding_seconds,
    rate,
    // This rounds down, so that splitting a call never makes it cost more.
    charge: Money.units(rate.units * (span.seconds + rounding_seconds) / 60),
  }
}
