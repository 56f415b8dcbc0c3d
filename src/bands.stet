// Splits a call where the peak hours begin and end.
import time
import zone { Zone }
import ./records { CallSeconds }

pub const day_seconds = 24 * 60 * 60

pub type Band = peak | off_peak
pub type Weekday = mon | tue | wed | thu | fri | sat | sun

// What a local clock shows, in seconds since 1970. The range takes in every year of the calendar.
type LocalSeconds = Int where -(1 << 40) <= it <= 1 << 40

// On each of `days`, peak hours include `from` but not `until`. Both are seconds after midnight, by
// the local clock.
pub data PeakHours { days: List<Weekday>, from: Int, until: Int }
  where 0 <= from < until <= day_seconds

pub data Schedule { zone: Zone, peak: PeakHours }

// A part of a call that's all in one band. It begins `offset` seconds into the call.
pub data Span { offset: CallSeconds, seconds: CallSeconds, band: Band }

// Whether the spans run from 0 to `seconds`, with each beginning where the one before it ends.
pub spec fn covers(spans: [Span], seconds: Int) -> Bool {
  end_of_first(spans, spans.size) == seconds and every i in 0..spans.size {
    spans[i].seconds > 0 and spans[i].offset == end_of_first(spans, i)
  }
}

// Where the first `count` spans end.
pub spec fn end_of_first(spans: [Span], count: Int) -> Int {
  if spans.get(count - 1) is some(last) { last.offset + last.seconds } else { 0 }
}

// Whether every clock in the world shows a year from 1969 to 9999, as it does during any call.
pub spec fn is_in_calendar(unix_seconds: Int) -> Bool {
  0 <= unix_seconds <= time.max_millis / 1_000 - 30 * day_seconds
}

// The band that a calendar and a clock on the wall give to a second. It shares none of the
// arithmetic that splits a call.
pub spec fn Schedule.wall_band(self, unix_seconds: Int) -> Band? {
  opaque

  if not is_in_calendar(unix_seconds) { return none }
  wall = @zone.to_local(Moment.from_seconds(unix_seconds))
  weekday: Weekday = match wall.date.weekday() {
    1 => :mon
    2 => :tue
    3 => :wed
    4 => :thu
    5 => :fri
    6 => :sat
    else => :sun
  }

  is_peak = @peak.days.has(weekday)
    and @peak.from * 1_000 <= wall.time.ms_since_midnight() < @peak.until * 1_000
  if is_peak { :peak } else { :off_peak }
}

// Whether each of the `seconds` seconds from `start` on is in `band`.
pub spec fn Schedule.is_all_in(self, band: Band, start: Int, seconds: Int) -> Bool {
  every second in start..start + seconds { @wall_band(second) == band }
}

pub fn Schedule.month_at(self, moment: Moment) -> time.YearMonth {
  @zone.to_local(moment).date.year_month()
}

// `start` is in seconds since 1970.
pub fn Schedule.split(self, start: Int, seconds: CallSeconds) -> List<Span> {
  claim covers(result, seconds)
  claim every span in result { span.offset + span.seconds <= seconds }

  // Each second is in its own band, and the call is split only where the band changes.
  spec has_dates = is_in_calendar(start) and is_in_calendar(start + seconds)
  claim if has_dates {
    every span in result { @is_all_in(span.band, start + span.offset, span.seconds) }
  }

  claim every i in 1..result.size { result[i - 1].band != result[i].band }

  var spans = List<Span>(), offset = 0
  while offset < seconds {
    invariant offset <= seconds and covers(spans, offset)
    invariant if has_dates {
      every span in spans { @is_all_in(span.band, start + span.offset, span.seconds) }
    }

    invariant every i in 1..spans.size { spans[i - 1].band != spans[i].band }

    (band, lasts) = @band_from(start + offset)
    length = min(lasts, seconds - offset)
    if edit spans.last() is some(last) and last.band == band {
      last.seconds += length
    } else {
      spans.push(Span { offset, seconds: length, band })
    }

    offset += length
  }

  spans
}

// Returns the band at a time, and a number of seconds for which it's sure to last.
fn Schedule.band_from(self, unix_seconds: Int) -> (Band, Int) {
  claim result.1 > 0
  claim every second in unix_seconds..unix_seconds + result.1 {
    if is_in_calendar(second) { @wall_band(second) == result.0 }
  }

  moment = Moment.from_seconds(unix_seconds)
  local = unix_seconds + @zone.offset_at(moment).seconds
  var lasts = @peak.seconds_to_edge(local)

  // When the clocks change, they may jump over an edge, or back across one.
  if @zone.next_change(moment) is some(change) {
    to_change = change.seconds() - unix_seconds
    if to_change <= 0 { panic("a zone's next change is on a later second") }
    lasts = min(lasts, to_change)
  }

  (@peak.band_at(local), lasts)
}

fn PeakHours.band_at(self, local: Int) -> Band {
  weekday = Weekday.all[(local.floor_div(day_seconds) + 3).floor_mod(7)]  // Day 0 was a Thursday.
  is_peak = @days.has(weekday) and @from <= local.floor_mod(day_seconds) < @until
  if is_peak { :peak } else { :off_peak }
}

// Returns how long it is until the local clock next shows `from`, `until` or midnight.
fn PeakHours.seconds_to_edge(self, local: LocalSeconds) -> Int {
  claim result > 0
  claim every later in 0..result { @band_at(local + later) == @band_at(local) }

  now = local.floor_mod(day_seconds)
  edge = if now < @from { @from } else if now < @until { @until } else { day_seconds }
  edge - now
}
