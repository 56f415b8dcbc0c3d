// Works out the bill for one call.
import ./bands { Band, Schedule, Span }
import ./records { CallSeconds, PhoneNumber, Record }
import ./tariff { Destination, Money, Rate }

// The part of a call that's in one band. It begins `offset` seconds into the call.
pub data Item {
  offset: CallSeconds,
  band: Band,
  seconds: CallSeconds,
  rounding_seconds: Size,  // What the billing increments add. Only the last item has any.
  included_seconds: Size,  // How many of both are paid for by included minutes.
  rate: Rate,
  charge: Money,
}

pub data Bill {
  prefix: PhoneNumber,
  destination: Text,
  billed_seconds: Size,
  included_seconds: Size,
  allowance_left: Size,  // In seconds, after this call.
  charge: Money,
  items: List<Item>,
}

spec fn leads_to(item: Item, next: Item) -> Bool {
  item.offset + item.seconds == next.offset
    and item.rounding_seconds == 0
    and item.band != next.band
}

// Whether the seconds that aren't included cost their band's rate, less any fraction of a unit.
spec fn is_fairly_charged(item: Item, destination: Destination) -> Bool {
  rate = if item.band is :peak { destination.peak_rate } else { destination.off_peak_rate }
  paid_seconds = item.seconds + item.rounding_seconds - item.included_seconds
  item.rate == rate
    and paid_seconds >= 0
    and 60 * item.charge.units <= rate.units * paid_seconds < 60 * (item.charge.units + 1)
}

// Whether an item's included seconds are its share of the call's first `included_seconds`.
spec fn is_included_from_start(item: Item, included_seconds: Int) -> Bool {
  item.included_seconds
    == min(max(included_seconds - item.offset, 0), item.seconds + item.rounding_seconds)
}

// `allowance` is the included seconds that the family has left. They pay for the start of the call.
pub fn price(
  schedule: Schedule,
  destination: Destination,
  record: Record,
  allowance: Size,
) -> Bill {
  claim result.prefix == destination.prefix and result.destination == destination.name

  // Every second of the call is in exactly one item, and only the last item has any rounding.
  claim result.items.sum(item => item.seconds) == record.seconds
  claim if result.items.first() is some(first) { first.offset == 0 }
  claim every i in 1..result.items.size { leads_to(result.items[i - 1], result.items[i]) }

  // That item has the band that the second was spoken in.
  spec start = record.start.moment().seconds()
  claim every item in result.items {
    item.seconds > 0 and schedule.is_all_in(item.band, start + item.offset, item.seconds)
  }

  // The items add up to the bill's totals.
  claim result.billed_seconds == destination.increments.billed_seconds(record.seconds)
  claim result.items.sum(item => item.seconds + item.rounding_seconds) == result.billed_seconds
  claim result.items.sum(item => item.included_seconds) == result.included_seconds
  claim result.items.sum(item => item.charge) == result.charge
  claim every item in result.items { is_fairly_charged(item, destination) }

  // Included minutes pay for all that they can, and no more.
  claim result.included_seconds
    == if destination.is_included { min(allowance, result.billed_seconds) } else { 0 }
  claim result.included_seconds + result.allowance_left == allowance

  // They pay for the start of the call: an item gets what's left of them where it begins.
  claim every item in result.items { is_included_from_start(item, result.included_seconds) }

  // Nobody pays for a call that their minutes cover.
  claim if destination.is_included and allowance >= result.billed_seconds { result.charge == 0 }

  billed_seconds = destination.increments.billed_seconds(record.seconds)
  included_seconds = if destination.is_included { min(allowance, billed_seconds) } else { 0 }
  spans = schedule.split(record.start.moment().seconds(), record.seconds)
  var items = List<Item>(), to_include = included_seconds
  for index, span in spans {
    invariant items.size == index
    invariant every i in 0..index {
      items[i].offset == spans[i].offset
        and items[i].seconds == spans[i].seconds
        and items[i].band == spans[i].band
        and (i == spans.size - 1 or items[i].rounding_seconds == 0)
    }

    invariant items.sum(item => item.seconds) == bands.end_of_first(spans, index)
    invariant items.sum(item => item.seconds + item.rounding_seconds)
      == billed_by(spans, index, billed_seconds)
    invariant items.sum(item => item.included_seconds) + to_include == included_seconds
    invariant to_include == max(included_seconds - billed_by(spans, index, billed_seconds), 0)
    invariant if included_seconds == billed_seconds { items.sum(item => item.charge) == 0 }

    rounding_seconds = if index == spans.size - 1 { billed_seconds - record.seconds } else { 0 }
    item = price_span(destination, span, rounding_seconds, to_include)
    to_include -= item.included_seconds
    items.push(item)
  }

  Bill {
    prefix: destination.prefix,
    destination: destination.name,
    billed_seconds,
    included_seconds,
    allowance_left: allowance - included_seconds,
    charge: items.sum(item => item.charge),
    items,
  }
}

// The seconds that are billed for the first `count` spans of a call.
spec fn billed_by(spans: [Span], count: Int, billed_seconds: Int) -> Int {
  if count == spans.size { billed_seconds } else { bands.end_of_first(spans, count) }
}

fn price_span(
  destination: Destination,
  span: Span,
  rounding_seconds: Size,
  allowance: Size,
) -> Item {
  rate = destination.rate(span.band)
  billed_seconds = span.seconds + rounding_seconds
  included_seconds = min(allowance, billed_seconds)
  Item {
    offset: span.offset,
    band: span.band,
    seconds: span.seconds,
    rounding_seconds,
    included_seconds,
    rate,
    // This rounds down, so that splitting a call never makes it cost more.
    charge: Money.units(rate.units * (billed_seconds - included_seconds) / 60),
  }
}
