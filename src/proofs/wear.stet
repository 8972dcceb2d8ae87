// Lemmas for the claims about a part's hours in one engine.
part of wear

pub proof fn covers_true_age(readings: [Reading], fitted: [Period], now: Time, running: [Int]) {
  require are_honest(relied_on(readings, now), running)

  claim true_age(running, fitted, earliest, now) <= allowance(measured(readings, now), fitted)

  counters.measured_rests_on_readings(readings, now)
  allowance_is_enough(measured(readings, now), relied_on(readings, now), fitted, now, running)
}

proof fn allowance_is_enough(
  spans: [Span],
  readings: [Reading],
  fitted: [Period],
  end: Int,
  running: [Int],
) {
  require covers(spans, earliest, end) and are_honest(readings, running)
  require every span in spans { is_nonstop_or_at_least_a_gain(span, readings) }

  claim true_age(running, fitted, earliest, end) <= allowance(spans, fitted)

  if spans.last() is some(last) {
    allowance_is_enough(spans[..spans.size - 1], readings, fitted, last.start, running)
    true_age_adds_up(running, fitted, earliest, last.start, end)
    true_age_is_bounded(running, fitted, last.start, end)
  }
}

proof fn true_age_is_bounded(running: [Int], fitted: [Period], start: Int, end: Int) {
  require start <= end

  claim true_age(running, fitted, start, end) <= seconds_run(running, start, end) <= end - start
  claim true_age(running, fitted, start, end) <= overlap(fitted, start, end)
  decreases end - start

  if start < end { true_age_is_bounded(running, fitted, start, end - 1) }
}

proof fn true_age_adds_up(running: [Int], fitted: [Period], start: Int, middle: Int, end: Int) {
  require start <= middle <= end

  claim true_age(running, fitted, start, end)
    == true_age(running, fitted, start, middle) + true_age(running, fitted, middle, end)
  decreases end - middle

  if middle < end { true_age_adds_up(running, fitted, start, middle, end - 1) }
}

// ## The hardest running

pub proof fn allowance_is_reached(readings: [Reading], fitted: [Period], now: Time) {
  require are_apart(fitted)

  spec spans = measured(readings, now)
  spec running = hardest_running(spans, fitted)
  claim true_age(running, fitted, earliest, now) == allowance(spans, fitted)
  claim if are_sound(up_to(readings, now)) { are_honest(up_to(readings, now), running) }

  counters.measured_rests_on_readings(readings, now)
  hardest_works_each_span(spans, fitted, now)
  prove every span in spans { uses_up(running, span, fitted, span.end) } by {
    span_is_used_up(running, span, fitted, span.end)
  }

  used_up_spans_add_up(running, spans, fitted, now)
  if are_sound(up_to(readings, now)) { running_within_spans_is_honest(readings, now, running) }
}

spec fn works(running: [Int], span: Span, fitted: [Period]) -> Bool {
  every second in span.start..span.end { running.has(second) == is_worked(span, fitted, second) }
}

proof fn hardest_works_each_span(spans: [Span], fitted: [Period], end: Int) {
  require covers(spans, earliest, end)

  claim every second in hardest_running(spans, fitted) { second < end }
  claim every span in spans {
    span.end <= end and works(hardest_running(spans, fitted), span, fitted)
  }

  if spans.last() is some(last) {
    earlier = spans[..spans.size - 1]
    hardest_works_each_span(earlier, fitted, last.start)
    added = range_list(last.start, last.end).filter(second => is_worked(last, fitted, second))
    prove every second in added {
      last.start <= second < last.end and is_worked(last, fitted, second)
    }

    prove every second in last.start..last.end {
      added.has(second) == is_worked(last, fitted, second)
    } by {
      prove range_list(last.start, last.end)[second - last.start] == second
    }
  }
}

spec fn uses_up(running: [Int], span: Span, fitted: [Period], end: Int) -> Bool {
  most = min(span.most_run, overlap(fitted, span.start, end))
  seconds_run(running, span.start, end) == most
    and true_age(running, fitted, span.start, end) == most
}

proof fn span_is_used_up(running: [Int], span: Span, fitted: [Period], end: Int) {
  require are_apart(fitted) and works(running, span, fitted) and span.start <= end <= span.end

  claim uses_up(running, span, fitted, end)
  decreases end - span.start

  if span.start < end {
    span_is_used_up(running, span, fitted, end - 1)
    overlap_grows(fitted, span.start, end - 1)
  }
}

proof fn overlap_grows(fitted: [Period], start: Int, second: Int) {
  require start <= second

  claim overlap(fitted, start, second + 1)
    == overlap(fitted, start, second) + times_covered(fitted, second)

  if fitted.size > 0 { overlap_grows(fitted[..fitted.size - 1], start, second) }
}

proof fn used_up_spans_add_up(running: [Int], spans: [Span], fitted: [Period], end: Int) {
  require covers(spans, earliest, end)
  require every span in spans { uses_up(running, span, fitted, span.end) }

  claim true_age(running, fitted, earliest, end) == allowance(spans, fitted) and earliest <= end

  if spans.last() is some(last) {
    used_up_spans_add_up(running, spans[..spans.size - 1], fitted, last.start)
    true_age_adds_up(running, fitted, earliest, last.start, end)
  }
}

proof fn running_within_spans_is_honest(readings: [Reading], now: Time, running: [Int]) {
  require are_sound(up_to(readings, now))
  require every span in measured(readings, now) {
    seconds_run(running, span.start, span.end) <= span.most_run
  }

  claim are_honest(up_to(readings, now), running)

  all = up_to(readings, now)
  sorted = counters.ordered(all)
  counters.sound_readings_are_all_used(readings, now)
  counters.spans_are_listed(sorted, sorted)
  prove every reading in sorted { not counters.has_several_values(reading, sorted) }

  prove every i in 0..sorted.size {
    every j in 0..sorted.size { is_within_gain(running, sorted[i], sorted[j]) }
  } by {
    if i <= j { gains_add_up(all, running, i, j) }
  }
}

spec fn is_within_gain(running: [Int], first: Reading, second: Reading) -> Bool {
  first.counter != second.counter
    or first.at > second.at
    or seconds_run(running, first.at, second.at) <= second.shown - first.shown
}

proof fn gains_add_up(readings: [Reading], running: [Int], i: Int, j: Int) {
  spec sorted = counters.ordered(readings)

  require are_sound(readings) and 0 <= i <= j < sorted.size
  require every k in 1..sorted.size { is_within_gain(running, sorted[k - 1], sorted[k]) }

  claim is_within_gain(running, sorted[i], sorted[j])

  decreases j - i

  if i < j and sorted[i].counter == sorted[j].counter {
    counters.counter_is_unbroken(readings, i, j)
    gains_add_up(readings, running, i, j - 1)
    seconds_run_add_up(running, sorted[i].at, sorted[j - 1].at, sorted[j].at)
  }
}

proof fn seconds_run_add_up(running: [Int], start: Int, middle: Int, end: Int) {
  require start <= middle <= end

  claim seconds_run(running, start, end)
    == seconds_run(running, start, middle) + seconds_run(running, middle, end)
  decreases end - middle

  if middle < end { seconds_run_add_up(running, start, middle, end - 1) }
}

// ## Stays that cover the same seconds

pub proof fn same_seconds_same_allowance(spans: [Span], fitted: [Period], others: [Period]) {
  require every second: Time {
    times_covered(fitted, second) == times_covered(others, second)
  }

  claim allowance(spans, fitted) == allowance(spans, others)

  prove every span in spans {
    overlap(fitted, span.start, span.end) == overlap(others, span.start, span.end)
  } by {
    same_seconds_same_overlap(fitted, others, span.start, span.end)
  }
}

proof fn same_seconds_same_overlap(fitted: [Period], others: [Period], start: Time, end: Time) {
  require every second: Time {
    times_covered(fitted, second) == times_covered(others, second)
  }

  require start <= end

  claim overlap(fitted, start, end) == overlap(others, start, end)
  decreases end - start

  if start < end {
    same_seconds_same_overlap(fitted, others, start, end - 1)
    overlap_grows(fitted, start, end - 1)
  }
}
