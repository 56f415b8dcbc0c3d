// Works out the bill for one call.
import ./bands { Band, Schedule, Span }
import ./records { CallSeconds, PhoneNumber, Record }
import ./tariff { Destination, Money, Rate }

// The part of a call that's in one band. It begins `offset` seconds into the call.
pub data Item {
  offset: CallSeconds,
  band: Band,
  seconds: CallSeconds,
  rounding_seconds: Size,  // What the billing increments add. Only the last item has any.
  included_seconds: Size,  // How many of both are paid for by included minutes.
  rate: Rate,
  charge: Money,
}

pub data Bill {
  prefix: PhoneNumber,
  destination: Text,
  billed_seconds: Size,
  included_seconds: Size,
  allowance_left: Size,  // In seconds, after this call.
  charge: Money,
  items: List<Item>,
}

// `allowance` is the included seconds that the family has left. They pay for the start of the call.
pub fn price(
  schedule: Schedule,
  destination: Destination,
  record: Record,
  allowance: Size,
) -> Bill {
  billed_seconds = destination.increments.billed_seconds(record.seconds)
  included_seconds = if destination.is_included { min(allowance, billed_seconds) } else { 0 }
  spans = schedule.split(record.start.moment().seconds(), record.seconds)
  var items = List<Item>(), to_include = included_seconds
  for index, span in spans {
    rounding_seconds = if index == spans.size - 1 { billed_seconds - record.seconds } else { 0 }
    item = price_span(destination, span, rounding_seconds, to_include)
    to_include -= item.included_seconds
    items.push(item)
  }

  Bill {
    prefix: destination.prefix,
    destination: destination.name,
    billed_seconds,
    included_seconds,
    allowance_left: allowance - included_seconds,
    charge: items.sum(item => item.charge),
    items,
  }
}

fn price_span(
  destination: Destination,
  span: Span,
  rounding_seconds: Size,
  allowance: Size,
) -> Item {
  rate = destination.rate(span.band)
  billed_seconds = span.seconds + rounding_seconds
  included_seconds = min(allowance, billed_seconds)
  Item {
    offset: span.offset,
    band: span.band,
    seconds: span.seconds,
    rounding_seconds,
    included_seconds,
    rate,
    // This rounds down, so that splitting a call never makes it cost more.
    charge: Money.units(rate.units * (billed_seconds - included_seconds) / 60),
  }
}
