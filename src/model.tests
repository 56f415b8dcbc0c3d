// Compares the saved state with a plain model, which prices each family's records in sequence, one
// second at a time. The model is written from the spec and plan.json, and calls none of the code.
import time
import ./helpers { record, sample_plan }
import ./records { Record }
import ./state { State }

// plan.json's destinations, with their rates in ten-thousandths.
table Place | dialed: Str    | peak: Int | off_peak: Int | first: Int | next: Int | is_included: Bool {
  america   | "12125550100"  | 4_000     | 2_000         | 60         | 60        | false
  landline  | "442079460000" | 600       | 300           | 30         | 6         | true
  mobile    | "447700900123" | 1_000     | 600           | 1          | 1         | true
  premium   | "449098790000" | 15_000    | 15_000        | 60         | 60        | false
}

// Each is a minute before an edge, in winter, when London's clocks show UTC.
table Occasion | start: Str {
  peak_begins  | "2027-01-08T07:59:00Z"
  peak_ends    | "2027-01-08T17:59:00Z"
  saturday     | "2027-01-09T07:59:00Z"
  month_ends   | "2027-01-31T23:59:00Z"
  next_month   | "2027-02-01T07:59:00Z"
}

// `arrival` orders the records as they're sent, and `repeat` is when it's sent again.
data Call {
  is_smith: Bool,
  place: Place,
  occasion: Occasion,
  seconds: u8,
  arrival: u8,
  repeat: u8?,
}

fn is_peak(moment: Moment) -> Bool {
  time.date(moment).weekday() <= 5 and 8 <= time.time_of_day(moment).hour < 18
}

// Returns the charge, and takes what the call uses from `allowance`.
fn model_charge(call: Call, start: Moment, edit allowance: Int) -> Int {
  var billed = 0
  while billed < call.seconds {
    billed += if billed == 0 { call.place.first } else { call.place.next }
  }

  // These are sixty times the charges. A call this short has one part in each band at most.
  var peak = 0, off_peak = 0
  for second in 0..billed {
    if call.place.is_included and allowance > 0 {
      allowance -= 1
    } else if is_peak(start + 1s * min(second, Int(call.seconds) - 1)) {
      peak += call.place.peak
    } else {
      off_peak += call.place.off_peak
    }
  }

  peak / 60 + off_peak / 60
}

test "in any order and with any repeats, the charges are those of pricing in sequence" (
  calls: List<Call>,
) {
  var allowances = Map<(Bool, Int), Int>(), counts = Map<Bool, Int>()
  var expected = List<(Record, Int)>(), arrivals = List<(u8, Record)>()
  for call in calls {
    counts.increment(call.is_smith)
    sent = record(
      if call.is_smith { "smith" } else { "jones" },
      counts[call.is_smith],
      call.seconds,
      call.place.dialed,
      call.occasion.start,
    )
    start = sent.start.moment()
    monthly = if call.is_smith { 120 } else { 0 }
    edit allowance = allowances.get_or_insert((call.is_smith, time.date(start).month), monthly)
    expected.push((sent, model_charge(call, start, edit allowance)))

    arrivals.push((call.arrival, sent))
    if call.repeat is some(arrival) { arrivals.push((arrival, sent)) }
  }

  plan = sample_plan()
  var state = State.new(), arrived = Set<(Text, Int)>()
  for (_, sent) in arrivals.sorted_by(((arrival, _)) => arrival) {
    expect state.submit(plan, sent) is none
    arrived.add((sent.family, sent.number))

    // A record has its answer as soon as it and the earlier ones in its family have arrived.
    var is_due = true
    for number in 1..=calls.size {
      is_due = is_due and arrived.has((sent.family, number))
      expect (state.answer((sent.family, number)) is not none) == is_due
    }
  }

  expect state.waiting_ids().is_empty()
  for (sent, charge) in expected {
    expect state.answer((sent.family, sent.number))?.bill?.charge.units == charge
  }
}
