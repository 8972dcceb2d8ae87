import ./units { hour, time_text }

fn at(text: Str) -> Time {
  time_of(time.parse("{text}:00Z") else panic("that's a time"))
}

// The part was overhauled on 31 January, has run for 100 hours, and it's now 1 February.
fn due(hours: Int?, months: Months?, hours_per_day: Int = 12) -> Text {
  part = Part {
    serial: "P1",
    work: Work { kind: "pump", length: hour },
    overhauled: at("2027-01-31 08:00"),
    hour_limit: hours.map(limit => limit * hour),
    month_limit: months,
  }

  schedule = Schedule { legs: [], afterward: hours_per_day * hour }
  found = part.due(100 * hour, schedule, at("2027-02-01 00:00")) else return "never"
  "{time_text(found.at)} {found.limit.name}"
}

test "whichever limit comes first decides" {
  expect due(220, 1) == "2027-02-11 00:00 hours"
  expect due(1000, 1) == "2027-02-28 08:00 calendar"
}

test "a part may have just one limit" {
  expect due(220, none) == "2027-02-11 00:00 hours"
  expect due(none, 13) == "2028-02-29 08:00 calendar"
}

test "a part that has used up its hours is due now, even if it's idle" {
  expect due(each(99, 100), 1, hours_per_day: each(0, 12)) == "2027-02-01 00:00 hours"
}

test "an idle part only ages by the calendar" {
  expect due(101, 1, hours_per_day: 0) == "2027-02-28 08:00 calendar"
  expect due(101, none, hours_per_day: 0) == "never"
}

type Year = Int where 1890 <= it <= 2110
type MonthOfYear = Int where 1 <= it <= 12
type DayOfMonth = Int where 1 <= it <= 31

fn days_in(year: Int, month: Int) -> Int {
  is_leap = year % 4 == 0 and (year % 100 != 0 or year % 400 == 0)
  [31, if is_leap { 29 } else { 28 }, 31, 30, 31, 30, 31, 31, 30, 31, 30, 31][month - 1]
}

fn evening_of(year: Int, month: Int, day_of_month: Int) -> Time {
  at("{year}-{month.zero_pad(2)}-{min(day_of_month, days_in(year, month)).zero_pad(2)} 23:59")
}

test "a month limit ends on the same day of the month, or on the last day of a shorter one" (
  year: Year,
  month: MonthOfYear,
  day_of_month: DayOfMonth,
  months: Months,
) {
  start_day = min(day_of_month, days_in(year, month))
  end = year * 12 + month - 1 + months
  expect months_after(evening_of(year, month, start_day), months)
    == evening_of(end / 12, end % 12 + 1, start_day)
}
