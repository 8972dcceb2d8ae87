// How long a part may have run in one engine.
part proofs/wear

import ./counters {
  Reading, Span, are_sound, covers, is_nonstop_or_at_least_a_gain, measured, relied_on, up_to,
}
import ./units { Period, Time, earliest, times_covered }

fn time_fitted(fitted: [Period], start: Time, end: Time) -> Int {
  claim result == overlap(fitted, start, end)

  fitted.sum(period => max(min(period.end, end) - max(period.start, start), 0))
}

// Nothing says when in a span the engine ran, so the part is given as much of that running as fits
// in its time there. That's done once for the whole span, however often the part went in and out.
pub fn highest_possible(spans: [Span], fitted: [Period]) -> Int {
  claim result == allowance(spans, fitted)

  spans.sum(span => min(span.most_run, time_fitted(fitted, span.start, span.end)))
}

spec fn overlap(fitted: [Period], start: Int, end: Int) -> Int {
  fitted.sum(period => max(min(period.end, end) - max(period.start, start), 0))
}

pub spec fn allowance(spans: [Span], fitted: [Period]) -> Int {
  spans.sum(span => min(span.most_run, overlap(fitted, span.start, span.end)))
}

// ## What really happened
// `running` has every second in which the engine really ran, which the program never knows.

pub spec fn seconds_run(running: [Int], start: Int, end: Int) -> Int {
  decreases max(end - start, 0)

  if end <= start { return 0 }
  seconds_run(running, start, end - 1) + if running.has(end - 1) { 1 } else { 0 }
}

pub spec fn is_fitted(fitted: [Period], second: Int) -> Bool {
  any period in fitted { period.start <= second < period.end }
}

pub spec fn true_age(running: [Int], fitted: [Period], start: Int, end: Int) -> Int {
  decreases max(end - start, 0)

  if end <= start { return 0 }
  is_wearing = running.has(end - 1) and is_fitted(fitted, end - 1)
  true_age(running, fitted, start, end - 1) + if is_wearing { 1 } else { 0 }
}

// No counter missed any running between two of its own readings. Nothing is assumed about how one
// counter's values compare with another's.
pub spec fn are_honest(readings: [Reading], running: [Int]) -> Bool {
  every first in readings {
    every second in readings {
      if first.counter == second.counter and first.at <= second.at and first.shown <= second.shown {
        seconds_run(running, first.at, second.at) <= second.shown - first.shown
      }
    }
  }
}

// Counting the other values that were sent never gives a part less than the used ones alone would.
pub proof fn corrections_take_no_hours(kept: [Reading], sent: [Reading], fitted: [Period]) {
  claim allowance(counters.spans_up_to(kept, sent), fitted)
    >= allowance(counters.spans_up_to(kept, []), fitted)

  if kept.size > 0 {
    corrections_take_no_hours(kept[..kept.size - 1], sent, fitted)
  }
}

// The engine runs only while the part is fitted, for as long as each span allows.
pub spec fn hardest_running(spans: [Span], fitted: [Period]) -> [Int] {
  span = spans.last() else return []
  hardest_running(spans[..spans.size - 1], fitted)
    + range_list(span.start, span.end).filter(second => is_worked(span, fitted, second))
}

spec fn is_worked(span: Span, fitted: [Period], second: Int) -> Bool {
  is_fitted(fitted, second) and overlap(fitted, span.start, second) < span.most_run
}

pub spec fn are_apart(fitted: [Period]) -> Bool {
  every second: Time { times_covered(fitted, second) <= 1 }
}
