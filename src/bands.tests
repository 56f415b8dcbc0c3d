import time
import tzdata

const hour = 60 * 60
const weekdays: List<Weekday> = [:mon, :tue, :wed, :thu, :fri]

fn schedule_in(zone_name: Str, days: List<Weekday>, from: Int, until: Int) -> Schedule {
  Schedule {
    zone: tzdata.load(zone_name) else panic("no such zone"),
    peak: PeakHours { days, from, until },
  }
}

fn unix(text: Str) -> Int { (time.parse(text) else panic("bad time")).seconds() }

fn parts(schedule: Schedule, start: Str, seconds: CallSeconds) -> Text {
  schedule.split(unix(start), seconds).map(span => "{span.seconds} {span.band.name}").join(", ")
}

test "a call is split where the peak hours begin and end" {
  office = schedule_in("Europe/London", weekdays, 8 * hour, 18 * hour)
  expect parts(office, "2027-01-08T07:59:00Z", 60) == "60 off_peak"
  expect parts(office, "2027-01-08T07:59:00Z", 61) == "60 off_peak, 1 peak"
  expect parts(office, "2027-01-08T17:59:59Z", 2) == "1 peak, 1 off_peak"
  expect parts(office, "2027-01-08T18:00:00Z", 1) == "1 off_peak"
  expect parts(office, "2027-01-08T12:00:00Z", 0) == ""

  // In summer, London is an hour ahead of UTC.
  expect parts(office, "2027-07-08T16:59:00Z", 90) == "60 peak, 30 off_peak"

  // Midnights don't split a weekend.
  expect parts(office, "2027-01-08T17:00:00Z", 64 * hour) == "3600 peak, 223200 off_peak, 3600 peak"
}

test "peak hours follow the local clock when it changes" {
  night = schedule_in("Europe/London", [:sun], 90 * 60, 3 * hour)

  // The clocks skip from 01:00 to 02:00, over the start at 01:30.
  expect parts(night, "2027-03-28T00:00:00Z", 3 * hour) == "3600 off_peak, 3600 peak, 3600 off_peak"

  // They go back from 02:00 to 01:00, so 01:30 comes twice.
  expect parts(night, "2027-10-31T00:00:00Z", 3 * hour)
    == "1800 off_peak, 1800 peak, 1800 off_peak, 5400 peak"
}

// Each of these is half an hour before the clocks change. Samoa skipped a whole Friday.
table Change       | zone_name: Str        | start: Str {
  london_spring    | "Europe/London"       | "2027-03-28T00:30:00Z"
  new_york_fall    | "America/New_York"    | "2027-11-07T05:30:00Z"
  lord_howe_spring | "Australia/Lord_Howe" | "2027-10-02T15:00:00Z"
  samoa            | "Pacific/Apia"        | "2011-12-30T09:30:00Z"
  far_future       | "Europe/London"       | "9998-03-29T00:30:00Z"
}

test "each second is in the band that a clock on the wall gives it" (
  change: Change,
  days_off: List<Weekday>,
  opens: u8,
  closes: u8,
  delay: u8,
) {
  from = Int(opens) * 5 * 60
  until = min(from + (Int(closes) + 1) * 7 * 60, 24 * hour)
  days = Weekday.all.filter(day => not days_off.has(day))
  schedule = schedule_in(change.zone_name, days, from, until)
  start = unix(change.start) + delay

  var second = 0
  for span in schedule.split(start, hour) {
    for _ in 0..span.seconds {
      wall = schedule.zone.to_local(Moment.from_seconds(start + second))
      is_peak = days.has(Weekday.all[wall.date.weekday() - 1])
        and from * 1_000 <= wall.time.ms_since_midnight() < until * 1_000
      expect (span.band is :peak) == is_peak
      second += 1
    }
  }

  expect second == hour
}
