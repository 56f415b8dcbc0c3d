// A plain model, which prices each family's records in sequence, one second at a time. It's written
// from the spec and NOTES.md, and calls none of the code. It gives each answer as the line that a
// client should get, so that every field is compared. It does the same for invoices.
import time
import tzdata
import ./helpers { plan_from, record }
import ./invoice { Request }
import ./protocol
import ./records { CallSeconds, PhoneNumber, Record, RecordNumber, max_call_seconds }
import ./state { State, Submission }

// `change` is when the clocks change, and `month_end` is a local midnight. Samoa skipped a Friday.
pub table Region | zone_name: Str        | change: Str            | month_end: Str {
  london_spring  | "Europe/London"       | "2027-03-28T01:00:00Z" | "2027-01-01T00:00:00Z"
  london_fall    | "Europe/London"       | "2027-10-31T01:00:00Z" | "2027-06-30T23:00:00Z"
  new_york       | "America/New_York"    | "2027-11-07T06:00:00Z" | "1970-01-01T05:00:00Z"
  lord_howe      | "Australia/Lord_Howe" | "2027-10-02T15:30:00Z" | "2028-02-29T13:00:00Z"
  samoa          | "Pacific/Apia"        | "2011-12-30T10:00:00Z" | "2011-12-31T10:00:00Z"
}

// Each prefix starts with the one before it.
const prefixes = ["4", "44", "447", "4479"]

pub table Callee | dialed: PhoneNumber {
  matches_all    | "447900900123"
  matches_three  | "447700900123"
  matches_two    | "442079460000"
  is_a_prefix    | "44"
  matches_one    | "4930901820"
  matches_none   | "14479"
}

// What one prefix costs. The rates are in ten-thousandths.
pub data Deal { peak: u16, off_peak: u16, first: Step, next: Step, is_included: Bool }
pub type Step = Int where 1 <= it <= 90

// A plan. The peak hours begin after `opens` times 5 minutes.
pub data Prices {
  region: Region,
  days_off: List<Day>,
  opens: u8,
  stays_open: u8,
  deals: [Deal; 4],
  withdrawn: Slot?,  // A prefix that the plan leaves out.
  smith_minutes: u8,
  jones_minutes: u8,
  smith_rollover: Nearby?,  // `rollover_from`, in months after the one that `month_end` begins.
  jones_rollover: Nearby?,
}

pub type Nearby = Int where -2 <= it <= 1
pub type Slot = Int where 0 <= it < 4
pub type Day = mon | tue | wed | thu | fri | sat | sun

fn Prices.from(self) -> Int { Int(@opens) * 300 }

fn Prices.until(self) -> Int { min(@from() + (Int(@stays_open) + 1) * 420, 86_400) }

fn Prices.granted(self, family: Str) -> Int {
  60 * Int(if family == "smith" { @smith_minutes } else { @jones_minutes })
}

fn Prices.midnight(self) -> Moment { time.parse(@region.month_end) else panic("bad time") }

fn Prices.rollover_from(self, family: Str) -> Text? {
  shift = try if family == "smith" { @smith_rollover } else { @jones_rollover }
  months_after("{time.date(@midnight() + 24h * 15).year_month()}", shift)
}

fn months_after(month: Str, count: Int) -> Text {
  (year, number) =
    (month[..4].to_int() else panic("bad year"), month[5..].to_int() else panic("bad month"))
  index = year * 12 + number - 1 + count
  "{(index / 12).zero_pad(4)}-{(index % 12 + 1).zero_pad(2)}"
}

// The months whose minutes can pay for a call in this one, in the order that they're used.
fn Prices.paying_months(self, family: Str, month: Str) -> List<Text> {
  previous = months_after(month, -1)
  if @rollover_from(family) is some(first) and first <= previous {
    [previous, month]
  } else {
    [month]
  }
}

fn Prices.family_json(self, family: Str, lines: Str) -> Text {
  rollover = @rollover_from(family).map(first => "\"rollover_from\":\"{first}\",") else ""
  "\{\"name\":\"{family}\",\"included_minutes\":{@granted(family) / 60},{rollover}\"lines\":[{lines}]}"
}

fn money(units: Int) -> Text { "{units / 10_000}.{(units % 10_000).zero_pad(4)}" }

fn clock(seconds: Int) -> Text {
  "{(seconds / 3_600 % 24).zero_pad(2)}:{(seconds / 60 % 60).zero_pad(2)}"
}

// The plan's file.
pub fn Prices.json(self) -> Text {
  var destinations = List<Text>()
  for slot, deal in @deals {
    if @withdrawn == slot { continue }
    destinations.push(
      "\{\"prefix\":\"{prefixes[slot]}\",\"name\":\"place {slot}\","
        + "\"peak_rate\":{money(deal.peak)},\"off_peak_rate\":{money(deal.off_peak)},"
        + "\"increments\":\{\"first\":{deal.first},\"next\":{deal.next}},"
        + "\"is_included\":{deal.is_included}}"
    )
  }

  days = Day.all.filter(day => not @days_off.has(day)).map(day => "\"{day.name}\"")
  smith = @family_json("smith", `"447700900001","447700900002"`)
  jones = @family_json("jones", `"447700900003"`)
  """
    \{"time_zone":"{@region.zone_name}","destinations":[{destinations.join(",")}],
    "peak":\{"days":[{days.join(",")}],"from":"{clock(@from())}","until":"{clock(@until())}"},
    "families":[{smith},{jones}]}
    """
}

// A call begins `lead` seconds before an edge. The peak hours are those just after the month's end.
pub data Call { callee: Callee, edge: Edge, lead: u8, length: Length }
pub type Edge = peak_begins | peak_ends | month_ends | clocks_change | mid_month(Nearby)
pub type Length = seconds(u8) | minutes(u8)

pub fn Call.record(self, prices: Prices, is_smith: Bool, number: RecordNumber) -> Record {
  midnight = prices.midnight()
  edge = match @edge {
    :peak_begins => midnight + 1s * prices.from()
    :peak_ends => midnight + 1s * prices.until()
    :month_ends => midnight
    :clocks_change => time.parse(prices.region.change) else panic("bad time")

    // This is in one of the four months from `month_end` on.
    :mid_month(shift) => midnight + 24h * (15 + 30 * (shift + 2))
  }

  seconds: CallSeconds = match @length {
    :seconds(count) => Int(count)
    :minutes(count) => Int(count) * 60
  }

  family = if is_smith { "smith" } else { "jones" }
  record(family, number, seconds, @callee.dialed, "{edge - 1s * Int(@lead) + 999ms}")
}

// The answers so far, and what they've used of each family's months.
pub type Model {
  pub readonly answers: Map<(Text, Int), Text> = Map(),
  used: Map<(Text, Text), Int> = Map(),
  uninvoiced: List<Entry> = [],
  invoices: List<Issued> = [],
}

// What an invoice needs of an answer. One that's unrated has no `cost`.
data Entry { sent: Record, month: Text, cost: Cost? }
data Cost { billed: Int, included: Int, charge: Int }
data Issued { family: Text, month: Text, carried: Int, line: Text }

pub fn Model.new() -> Model { Model {} }

fn Model.unused(self, prices: Prices, family: Str, month: Str) -> Int {
  max(prices.granted(family) - (@used.get((family, month)) else 0), 0)
}

// The seconds that another call in this month could use.
fn Model.left(self, prices: Prices, family: Str, month: Str) -> Int {
  prices.paying_months(family, month).sum(each => @unused(prices, family, each))
}

// A stretch of a call in one band.
data Stretch { offset: Int, is_peak: Bool, spoken: Int = 0, added: Int = 0, included: Int = 0 }

// Answers a record. The caller gives each family's in sequence.
pub fn Model.price(edit self, prices: Prices, sent: Record) {
  id = "\"family\":\"{sent.family}\",\"number\":{sent.number}"
  zone = tzdata.load(prices.region.zone_name) else panic("no such zone")
  month = zone.format("%Y-%m", sent.start.moment())
  matches = List
    .filled_by(4, slot => slot)
    .filter(slot => prices.withdrawn != slot and sent.dialed.starts_with(prefixes[slot]))
  slot = matches.last() else {
    @answers[(sent.family, sent.number)] = "\{\"status\":\"unrated\",{id}}"
    @uninvoiced.push(Entry { sent, month, cost: none })
    return
  }

  deal = prices.deals[slot]
  var billed = 0
  while billed < sent.seconds {
    billed += if billed == 0 { deal.first } else { deal.next }
  }

  paying = prices.paying_months(sent.family, month)
  var stretches = List<Stretch>()
  for second in 0..billed {
    wall = zone.to_local(sent.start.moment() + 1s * min(second, sent.seconds - 1))
    is_peak = not prices.days_off.has(Day.all[wall.date.weekday() - 1])
      and prices.from() <= wall.time.ms_since_midnight() / 1_000 < prices.until()
    if stretches.last()?.is_peak != is_peak { stretches.push(Stretch { offset: second, is_peak }) }

    edit stretch = stretches[stretches.size - 1]
    if second < sent.seconds { stretch.spoken += 1 } else { stretch.added += 1 }
    if deal.is_included
        and paying.first_where(each => @unused(prices, sent.family, each) > 0) is some(payer) {
      @used.increment((sent.family, payer))
      stretch.included += 1
    }
  }

  line = "\{\"status\":\"priced\",{id},\"month\":\"{month}\",\"prefix\":\"{prefixes[slot]}\","
    + "\"destination\":\"place {slot}\",\"billed_seconds\":{billed},"
    + "\"included_seconds\":{stretches.sum(each => each.included)},"
    + "\"allowance_left\":{@left(prices, sent.family, month)},"
    + "\"charge\":{money(stretches.sum(each => each.charge(deal)))},"
    + "\"items\":[{stretches.map(each => each.json(deal)).join(",")}]}"
  @answers[(sent.family, sent.number)] = line
  cost = Cost {
    billed,
    included: stretches.sum(each => each.included),
    charge: stretches.sum(each => each.charge(deal)),
  }

  @uninvoiced.push(Entry { sent, month, cost })
}

// A request for the month in which a call began, or one beside it.
pub data Query { is_draft: Bool, is_smith: Bool, near: Call, shift: Shift }
pub type Shift = Int where -1 <= it <= 1

pub fn Query.request(self, prices: Prices) -> Request {
  began = time.date(@near.record(prices, @is_smith, 1).start.moment())
  Request {
    ask: if @is_draft { :draft } else { :invoice },
    family: if @is_smith { "smith" } else { "jones" },
    month: began.year_month().plus_months(@shift) else panic("no such month"),
  }
}

// Replies to a request. `saved` is how many records the family has, answered or waiting.
pub fn Model.ask(edit self, prices: Prices, request: Request, saved: Int) -> Text {
  (family, month) = (request.family, "{request.month}")
  earlier = @invoices.filter(each => each.family == family)
  if earlier.first_where(each => each.month == month) is some(issued) { return issued.line }

  covered = @uninvoiced.filter(each => each.sent.family == family and each.month <= month)
  priced = covered.filter(each => each.cost is not none)
  lines = Set.of(priced.map(each => each.sent.line)).keys().sorted()
  charge = priced.sum(each => each.cost?.charge else 0)
  brought = earlier.last()?.carried else 0
  due = (charge + brought) / 100 * 100
  answered = @answers.count((id, _) => id.0 == family)
  line = "\{\"status\":\"{request.ask.name}\",\"family\":\"{family}\",\"month\":\"{month}\","
    + "\"priced\":{ranges_json(priced)},"
    + "\"unrated\":{ranges_json(covered.filter(each => each.cost is none))},"
    + "\"late_calls\":{priced.count(each => each.month != month)},"
    + "\"lines\":[{lines.map(each => line_json(each, priced)).join(",")}],"
    + "\"charge\":{money(charge)},\"brought_forward\":{money(brought)},"
    + "\"due\":{money(due)},\"carried_forward\":{money(charge + brought - due)},"
    + "\"allowance_left\":{@left(prices, family, month)},"
    + "\"waiting\":{saved - answered},\"next_number\":{answered + 1}}"
  if request.ask is :invoice {
    @uninvoiced.retain(each => not covered.has(each))
    @invoices.push(Issued { family, month, carried: charge + brought - due, line })
  }

  line
}

fn ranges_json(entries: [Entry]) -> Text {
  numbers = entries.map(each => Int(each.sent.number))
  firsts = numbers.filter(number => not numbers.has(number - 1))
  lasts = numbers.filter(number => not numbers.has(number + 1))
  "[{List.filled_by(firsts.size, i => "[{firsts[i]},{lasts[i]}]").join(",")}]"
}

fn line_json(line: Str, priced: [Entry]) -> Text {
  costs = priced.filter(each => each.sent.line == line).filter_map(each => each.cost)
  "\{\"line\":\"{line}\",\"calls\":{costs.size},"
    + "\"billed_seconds\":{costs.sum(each => each.billed)},"
    + "\"included_seconds\":{costs.sum(each => each.included)},"
    + "\"charge\":{money(costs.sum(each => each.charge))}}"
}

fn Stretch.rate(self, deal: Deal) -> Int {
  if @is_peak { deal.peak } else { deal.off_peak }
}

fn Stretch.charge(self, deal: Deal) -> Int { @rate(deal) * (@spoken + @added - @included) / 60 }

fn Stretch.json(self, deal: Deal) -> Text {
  "\{\"offset\":{@offset},\"band\":\"{if @is_peak { "peak" } else { "off_peak" }}\","
    + "\"seconds\":{@spoken},\"rounding_seconds\":{@added},\"included_seconds\":{@included},"
    + "\"rate\":{money(@rate(deal))},\"charge\":{money(@charge(deal))}}"
}

fn answer_line(state: State, sent: Record) -> Text? {
  protocol.answered(try state.answer(sent.id())).trim_suffix("\n") + ""
}

// `arrival` orders the records as they're sent, and `repeat` is when it's sent again.
data Sending { call: Call, is_smith: Bool, arrival: u8, repeat: u8? }
type Few = Int where 1 <= it <= 4

test "in any order, batches and repeats, the answers are those of pricing in sequence" (
  prices: Prices,
  sendings: List<Sending>,
  batch_size: Few,
  enough: Few,
) {
  var model = Model(), records = List<Record>(), arrivals = List<(u8, Record)>()
  for sending in sendings {
    number = sendings[..records.size].count(each => each.is_smith == sending.is_smith) + 1
    sent = sending.call.record(prices, sending.is_smith, number)
    model.price(prices, sent)
    records.push(sent)
    arrivals.push((sending.arrival, sent))
    if sending.repeat is some(arrival) { arrivals.push((arrival, sent)) }
  }

  plan = plan_from(prices.json())
  queue = arrivals.sorted_by(((arrival, _)) => arrival).map(((_, sent)) => sent)
  var state = State.new(), done = 0
  while done < queue.size {
    batch = queue[done..].first_items(batch_size).map(sent => Submission.record(sent))
    outcomes = state.submit_some(plan, batch, enough)
    expect outcomes.all(outcome => outcome is :accepted(_))
    done += outcomes.size

    // A record has its answer as soon as it and the earlier ones in its family have arrived.
    arrived = Set.of(queue[..done].map(sent => sent.id()))
    for sent in records {
      is_due = records.all(
        other => other.family != sent.family
          or other.number > sent.number
          or arrived.has(other.id())
      )
      expect (state.answer(sent.id()) is not none) == is_due
      expect state.waiting_ids().has(sent.id()) == (arrived.has(sent.id()) and not is_due)
    }
  }

  for sent in records {
    expect answer_line(state, sent) == model.answers[(sent.family, sent.number)]
  }
}

type Event = call(Call, is_smith: Bool, is_second_line: Bool) | query(Query)

test "among any records, in any batches, each request gets the model's reply" (
  prices: Prices,
  events: List<Event>,
  batch_size: Few,
  enough: Few,
) {
  var model = Model(), queue = List<Submission>(), expected = List<Text>()
  for event in events {
    match event {
      :call(call, is_smith, is_second_line) => {
        var sent = call.record(prices, is_smith, 1)
        sent.number = model.answers.count((id, _) => id.0 == sent.family) + 1
        if is_smith and is_second_line { sent.line = "447700900002" }
        model.price(prices, sent)
        queue.push(:record(sent))
        expected.push(model.answers[(sent.family, sent.number)])
      }
      :query(query) => {
        request = query.request(prices)
        saved = model.answers.count((id, _) => id.0 == request.family)
        queue.push(:request(request))
        expected.push(model.ask(prices, request, saved))
      }
    }
  }

  plan = plan_from(prices.json())
  var state = State.new(), done = 0
  while done < queue.size {
    for outcome in state.submit_some(plan, queue[done..].first_items(batch_size), enough) {
      match queue[done] {
        :record(sent) => expect answer_line(state, sent) == expected[done]
        :request(_) => {
          :statement(statement) = outcome else panic("a request got no statement")
          expect protocol.statement(statement) == "{expected[done]}\n"
        }
      }

      done += 1
    }
  }
}

test "a week-long call over a change of the clocks gets the model's answer" {
  deal = Deal { peak: 601, off_peak: 307, first: 45, next: 60, is_included: true }
  prices = Prices {
    region: each(Region.all),
    days_off: [:wed],
    opens: 18,  // The peak hours begin at 01:30, which some of the changes skip or repeat.
    stays_open: 99,
    deals: [deal; 4],
    withdrawn: none,
    smith_minutes: 255,
    jones_minutes: 0,
    smith_rollover: none,
    jones_rollover: none,
  }

  call = Call { callee: :matches_two, edge: :clocks_change, lead: 200, length: :seconds(0) }
  sent = Record { ..call.record(prices, true, 1), seconds: max_call_seconds }
  var state = State.new(), model = Model()
  model.price(prices, sent)
  expect state.submit(plan_from(prices.json()), sent) is none
  expect answer_line(state, sent) == model.answers[("smith", 1)]
}
