import ./helpers { record, sample_plan }
import ./tariff

const friday_1759 = "2027-01-08T17:59:00Z"  // The peak hours end a minute later.

fn bill_for(dialed: PhoneNumber, seconds: CallSeconds, allowance: Size = 0) -> Bill {
  plan = sample_plan()
  destination = tariff.find_destination(plan.tariff, dialed) else panic("no such prefix")
  price(plan.schedule, destination, record("smith", 1, seconds, dialed, friday_1759), allowance)
}

fn describe(item: Item) -> Text {
  "{item.band.name} {item.seconds}+{item.rounding_seconds} {item.charge}"
}

test "a split call is rounded up once, at the rate of its last second" {
  bill = bill_for("12125550100", 61)
  expect bill.items.map(item => describe(item)) == ["peak 60+0 0.4000", "off_peak 1+59 0.2000"]
  expect bill.billed_seconds == 120 and bill.charge == 0.6
}

test "rounding doesn't carry a call into the next band" {
  call = record("smith", 1, 10, "12125550100", "2027-01-08T17:59:50Z")
  plan = sample_plan()
  destination = tariff.find_destination(plan.tariff, call.dialed) else panic("no such prefix")
  expect price(plan.schedule, destination, call, 0).items.map(item => describe(item))
    == ["peak 10+50 0.4000"]
}

test "a fraction of the smallest unit isn't charged" {
  expect bill_for("447700900123", 1).charge == 0.0016
}

test "a call that never connected is free" {
  bill = bill_for("449", 0)
  expect bill.items.is_empty() and bill.billed_seconds == 0 and bill.charge == 0
}

test "included minutes pay for the start of a call, and may run out partway" {
  bill = bill_for("4420", 95, allowance: 70)
  expect bill.items.map(item => item.included_seconds) == [60, 10]
  expect bill.items.map(item => describe(item)) == ["peak 60+0 0.0000", "off_peak 35+1 0.0130"]
  expect bill.included_seconds == 70 and bill.allowance_left == 0
}

test "included minutes are used in billed seconds" {
  bill = bill_for("4420", 1, allowance: 100)
  expect bill.charge == 0 and bill.included_seconds == 30 and bill.allowance_left == 70
}

test "a destination that isn't included leaves the minutes alone" {
  bill = bill_for("449", 60, allowance: 100)
  expect bill.charge == 1.5 and bill.included_seconds == 0 and bill.allowance_left == 100
}
