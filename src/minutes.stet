// Movement times, which are whole minutes in UTC, and the two ways that a feed writes them.
import time { Timestamp }

const minutes_per_day = 24 * 60

// A count of minutes since the start of 1970. The range is the years 0 to 9999, which is all that a
// timestamp can express.
pub type Minute = distinct Int where time.min_millis / 60_000 <= it <= time.max_millis / 60_000

pub Minute is Shown, FromText {
  misfit = "must be a timestamp such as 2027-03-01T23:30:00Z"

  fn text(self) -> Text { "{@timestamp()}" }

  // Drops any seconds, so that 10:05:30 doesn't seem to come after a time written as 1005.
  fn read(text: Str) -> Minute? {
    claim if time.parse(text) is some(moment) {
      result is some(minute) and 0 <= moment.micros() - Int(minute) * 60_000_000 < 60_000_000
    } else {
      result is none
    }

    moment = try time.parse(text)
    Minute.of(moment.seconds().floor_div(60))
  }
}

pub fn Minute.moment(self) -> Moment { Moment.from_seconds(Int(self) * 60) }

pub fn Minute.timestamp(self) -> Timestamp {
  claim result.to_parts() == (Int(self) * 60, 0)

  Timestamp.of(@moment())
}

pub fn Minute.containing(instant: Timestamp) -> Minute {
  claim 0 <= instant.to_parts().0 - Int(result) * 60 < 60

  Minute(instant.to_parts().0.floor_div(60))
}

// Writes HH:MM, with +1 or -1 if that's on the day after or before `date`.
pub fn Minute.text_on(self, date: time.Date) -> Text {
  of_day = time.time_of_day(@moment())
  days = time.days_between(date, time.date(@moment()))
  offset = if days > 0 { "+{days}" } else if days < 0 { "{days}" } else { "" }
  "{of_day.hour.zero_pad(2)}:{of_day.minute.zero_pad(2)}{offset}"
}

// Reads a time that's written just as `text_on` writes it.
pub fn Minute.read_on(date: time.Date, text: Str) -> Minute? {
  clock = try time.TimeOfDay.parse(text.first_bytes(5))
  offset = text[5..]
  day = try date.plus_days(if offset.is_empty() { 0 } else { try offset.to_int() })
  minute = Minute.containing(Timestamp.of(day.at(clock)))
  if minute.text_on(date) == text { minute } else { none }
}

// A count of minutes since midnight.
pub type ClockTime = Int where 0 <= it < minutes_per_day

// Reads exactly four digits, from 0000 to 2359.
pub fn parse_hhmm(text: [u8]) -> ClockTime? {
  claim (result is not none) == is_hhmm(text)
  claim if result is some(clock) {
    clock / 60 == two_digits(text, 0) and clock % 60 == two_digits(text, 2)
  }

  if text.size != 4 { return none }
  hour = try parse_pair(text[0], text[1])
  minute = try parse_pair(text[2], text[3])
  if hour < 24 and minute < 60 { hour * 60 + minute } else { none }
}

fn parse_pair(tens: u8, ones: u8) -> Int? {
  if tens.is_digit() and ones.is_digit() { Int(tens - '0') * 10 + Int(ones - '0') } else { none }
}

spec fn two_digits(text: [u8], at: Int) -> Int { (text[at] - 48) * 10 + (text[at + 1] - 48) }

spec fn is_hhmm(text: [u8]) -> Bool {
  text.size == 4
    and text.all(byte => '0' <= byte <= '9')
    and two_digits(text, 0) <= 23
    and two_digits(text, 2) <= 59
}

// Places a clock time on the reference's date, or on the next day if it would otherwise be more
// than twelve hours before the reference. Returns none if that's after the year 9999.
pub fn resolve(clock: ClockTime, reference: Minute) -> Minute? {
  spec is_next_day = Int(reference).floor_mod(1440) - clock > 720
  spec day = Int(reference).floor_div(1440) + if is_next_day { 1 } else { 0 }
  claim if result is some(minute) { Int(minute) == day * 1440 + clock }
  claim (result is none) == (day * 1440 * 60_000 > time.max_millis)

  midnight = Int(reference) - Int(reference).floor_mod(minutes_per_day)
  same_day = midnight + clock
  Minute.of(if Int(reference) - same_day > 12 * 60 { same_day + minutes_per_day } else { same_day })
}

// HHMM can't settle the day, so where `resolve` places it is only trusted near the reference.
pub fn is_doubtful(placed: Minute, reference: Minute) -> Bool {
  claim result == (Int(placed) < Int(reference) - 360 or Int(placed) >= Int(reference) + 1080)

  delay = Int(placed) - Int(reference)
  not (-6 * 60 <= delay < 18 * 60)
}

// A flight that's from 6 hours early to under 18 hours late is doubted just if its day is wrong.
pub proof fn a_wrong_day_is_doubted(reference: Minute, true_time: Minute) {
  require -360 <= Int(true_time) - Int(reference) < 1080

  claim if resolve(Int(true_time).floor_mod(1440), reference) is some(placed) {
    is_doubtful(placed, reference) == (placed != true_time)
  }
}

// A flight that's up to twelve hours late keeps its true time, even across midnight.
pub proof fn a_delay_keeps_its_day(reference: Minute, true_time: Minute) {
  require 0 <= Int(true_time) - Int(reference) < 720

  claim resolve(Int(true_time).floor_mod(1440), reference) == some(true_time)
}
