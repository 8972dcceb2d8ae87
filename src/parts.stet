// A serial-numbered part, and when it falls due.
import time
import ./ports { Work }
import ./units { Seconds, Time, day, time_of }
import ./voyage { Schedule, planned }

pub type Months = Int where 1 <= it <= 1200

// Both limits count from `overhauled`, which for a new part is when it was new.
pub data Part {
  serial: Text,
  work: Work,
  overhauled: Time,
  hour_limit: Seconds?,
  month_limit: Months?,
}

pub type Limit = hours | calendar

// `at` may be beyond the year 9999, for an engine that hardly runs. For an hour limit that's
// already reached it's now, since nothing says just when that was.
pub data Due { at: Int, limit: Limit }

// The same day and time of day, or the last day of a month that's too short. It's none if that's
// after the year 9999.
fn months_after(start: Time, months: Months) -> Time? {
  moment = Moment.from_seconds(start)
  date = try time.date(moment).plus_months(months)
  time_of(date.at(time.time_of_day(moment)))
}

pub fn Part.calendar_due(self) -> Time? { months_after(@overhauled, try @month_limit) }

fn Part.hours_due(self, age: Seconds, schedule: Schedule, now: Time) -> Int? {
  limit = try @hour_limit
  if age >= limit { now } else { now + try schedule.time_to_run(limit - age) }
}

// Whether the part has used up its hours after `wait` more seconds of the schedule.
spec fn is_worn_out(part: Part, age: Int, schedule: Schedule, wait: Int) -> Bool {
  part.hour_limit is some(limit)
    and age * day + planned(schedule.legs, schedule.afterward, wait) >= limit * day
}

// The first limit that the part reaches, or none if it will reach neither.
pub fn Part.due(self, age: Seconds, schedule: Schedule, now: Time) -> Due? {
  // Neither limit is reached before the part is due.
  claim if @calendar_due() is some(date) { result is some(due) and due.at <= date }
  claim every wait: Int {
    if wait >= 0 and is_worn_out(self, age, schedule, wait) {
      result is some(due) and due.at <= now + wait
    }
  }

  // And the limit that it names is reached then, to within a second.
  claim if result is some(due) {
    match due.limit {
      :calendar => @calendar_due() is some(date) and due.at == date
      :hours =>
        0 <= due.at - now < Int.max_value() and is_worn_out(self, age, schedule, due.at - now + 1)
    }
  }

  by_hours = @hours_due(age, schedule, now)
  if @calendar_due() is some(date) and date <= (by_hours else date) {
    return Due { at: date, limit: :calendar }
  }

  Due { at: try by_hours, limit: :hours }
}
