// Times and running hours. Both are counted in whole seconds, so that all arithmetic is exact.
import time

pub const hour = 3600
pub const day = 24 * hour

// The years 0 to 9999, which are those that a timestamp can name.
pub const earliest = -62_167_219_200
pub const latest = 253_402_300_799

// Seconds since 1970, in UTC.
pub type Time = Int where earliest <= it <= latest

// A length of time, or of running. The bound is far above any real one, and rules out overflow.
pub type Seconds = Int where 0 <= it <= 1_000_000_000 * hour

// From `start` up to, but not including, `end`.
pub data Period { start: Time, end: Time } where start <= end

pub spec fn times_covered(periods: [Period], second: Int) -> Int {
  periods.count(period => period.start <= second < period.end)
}

pub fn time_of(moment: Moment) -> Time { Int(time.UnixSeconds.of(moment)) }

// As in "2027-03-01 09:30".
pub fn time_text(at: Time) -> Text {
  moment = Moment.from_seconds(at)
  clock = time.time_of_day(moment)
  "{time.date(moment)} {clock.hour.zero_pad(2)}:{clock.minute.zero_pad(2)}"
}

expect time_text(0) == "1970-01-01 00:00"
expect time_text(latest) == "9999-12-31 23:59"
expect time_of(Moment.from_ms(1999)) == 1
