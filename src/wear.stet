// How long a part may have run in one engine.
import ./counters { Reading, Span, covers, is_borne_out }
import ./units { Period, Time, earliest }

fn time_fitted(fitted: [Period], start: Time, end: Time) -> Int {
  claim result == overlap(fitted, start, end)

  fitted.sum(period => max(min(period.end, end) - max(period.start, start), 0))
}

// Nothing says when in a span the engine ran, so the part is given as much of that running as fits
// in its time there. That's done once for the whole span, however often the part went in and out.
pub fn highest_possible(spans: [Span], fitted: [Period]) -> Int {
  claim result == allowance(spans, fitted)

  spans.sum(span => min(span.most_run, time_fitted(fitted, span.start, span.end)))
}

spec fn overlap(fitted: [Period], start: Int, end: Int) -> Int {
  fitted.sum(period => max(min(period.end, end) - max(period.start, start), 0))
}

spec fn allowance(spans: [Span], fitted: [Period]) -> Int {
  spans.sum(span => min(span.most_run, overlap(fitted, span.start, span.end)))
}

// ## What really happened
// `running` has every second in which the engine really ran, which the program never knows.

spec fn seconds_run(running: Set<Int>, start: Int, end: Int) -> Int {
  decreases max(end - start, 0)

  if end <= start { return 0 }
  seconds_run(running, start, end - 1) + if running.has(end - 1) { 1 } else { 0 }
}

spec fn is_fitted(fitted: [Period], second: Int) -> Bool {
  any period in fitted { period.start <= second < period.end }
}

spec fn true_age(running: Set<Int>, fitted: [Period], start: Int, end: Int) -> Int {
  decreases max(end - start, 0)

  if end <= start { return 0 }
  is_wearing = running.has(end - 1) and is_fitted(fitted, end - 1)
  true_age(running, fitted, start, end - 1) + if is_wearing { 1 } else { 0 }
}

// No counter missed any running between two of its own readings. Nothing is assumed about how one
// counter's values compare with another's.
spec fn are_honest(readings: [Reading], running: Set<Int>) -> Bool {
  every first in readings {
    every second in readings {
      if first.counter == second.counter and first.at <= second.at and first.shown <= second.shown {
        seconds_run(running, first.at, second.at) <= second.shown - first.shown
      }
    }
  }
}

// Whenever the engine ran, and however its counters were replaced, the part is no older than we
// say.
pub proof fn is_never_too_young(
  readings: [Reading],
  fitted: [Period],
  now: Time,
  running: Set<Int>,
) {
  require are_honest(readings, running)

  claim if counters.rebuild(readings, now) returns history {
    if highest_possible(history.spans, fitted) returns age {
      true_age(running, fitted, earliest, now) <= age
    }
  }

  if counters.rebuild(readings, now) returns history {
    allowance_is_enough(history.spans, readings, fitted, now, running)
  }
}

// A part gains no more than the time that it spent fitted.
pub proof fn gains_only_while_fitted(readings: [Reading], fitted: [Period], now: Time) {
  claim if counters.rebuild(readings, now) returns history {
    if highest_possible(history.spans, fitted) returns age {
      age <= fitted.sum(period => period.end - period.start)
    }
  }

  if counters.rebuild(readings, now) returns history {
    allowance_is_within_overlap(history.spans, fitted, now)
  }
}

// ## Lemmas

proof fn allowance_is_enough(
  spans: [Span],
  readings: [Reading],
  fitted: [Period],
  end: Int,
  running: Set<Int>,
) {
  require covers(spans, earliest, end) and are_honest(readings, running)
  require every span in spans { is_borne_out(span, readings) }

  claim true_age(running, fitted, earliest, end) <= allowance(spans, fitted)

  if spans.last() is some(last) {
    allowance_is_enough(spans[..spans.size - 1], readings, fitted, last.start, running)
    true_age_adds_up(running, fitted, earliest, last.start, end)
    true_age_is_bounded(running, fitted, last.start, end)
  }
}

proof fn allowance_is_within_overlap(spans: [Span], fitted: [Period], end: Int) {
  require covers(spans, earliest, end)

  claim allowance(spans, fitted) <= overlap(fitted, earliest, end)

  if spans.last() is some(last) {
    allowance_is_within_overlap(spans[..spans.size - 1], fitted, last.start)
  }
}

proof fn true_age_is_bounded(running: Set<Int>, fitted: [Period], start: Int, end: Int) {
  require start <= end

  claim true_age(running, fitted, start, end) <= seconds_run(running, start, end) <= end - start
  claim true_age(running, fitted, start, end) <= overlap(fitted, start, end)
  decreases end - start

  if start < end { true_age_is_bounded(running, fitted, start, end - 1) }
}

proof fn true_age_adds_up(running: Set<Int>, fitted: [Period], start: Int, middle: Int, end: Int) {
  require start <= middle <= end

  claim true_age(running, fitted, start, end)
    == true_age(running, fitted, start, middle) + true_age(running, fitted, middle, end)
  decreases end - middle

  if middle < end { true_age_adds_up(running, fitted, start, middle, end - 1) }
}
