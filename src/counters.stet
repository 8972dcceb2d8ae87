// Rebuilds an engine's running history from the readings of its hour counters.
part counter_rules, proofs/counters

import ./units { Seconds, Time, earliest, hour }

// What a counter showed at the time `at`, however much later that was reported.
pub data Reading { at: Time, counter: Text, shown: Seconds }

// The engine ran for at most `most_run` between two times. Nothing says when within them.
pub data Span { start: Time, end: Time, most_run: Seconds } where most_run <= end - start

// A reading that can't be true as it stands.
pub type Doubt = went_back(Reading) | ahead_of_clock(Reading) | in_future(Reading)

pub data History { spans: List<Span>, last_read: Time?, doubts: List<Doubt> }

// Counters that show whole hours can gain this much on the clock with nothing wrong.
const rounding = hour

// Where no counter says otherwise, the engine may have run the whole time.
fn unmeasured(start: Time, end: Time) -> Span {
  require start <= end

  Span { start, end, most_run: end - start }
}

// Sorts by time. Where two counters were read at once, the one being replaced comes first. Where
// one counter was reported with two values, the higher comes first, so that it ends the span before
// and the lower starts the span after, which gives both spans the most hours.
fn in_order(take readings: List<Reading>) -> List<Reading> {
  claim result == ordered(old readings)

  var in_use = Map<Text, (Time, Time)>()
  for i, reading in readings {
    invariant every counter: Text { in_use.get(counter) == service(readings[..i], counter) }

    edit seen = in_use.get_or_insert(reading.counter, (reading.at, reading.at))
    seen = (min(seen.0, reading.at), max(seen.1, reading.at))
  }

  readings.sort_by(reading => {
    seen = in_use.get(reading.counter) else panic("every counter was noted above")
    (reading.at, seen.0, seen.1, reading.counter[..], -reading.shown)
  })

  prove every reading in readings {
    in_use.get(reading.counter) == service(old readings, reading.counter)
  }

  proof dedup_gives_ordering(readings, old readings)
  readings.dedup()
  proof has_one_ordering(readings, old readings)
  readings
}

// Each span starts where the one before it ends.
pub spec fn covers(spans: [Span], start: Int, end: Int) -> Bool {
  last = spans.last() else return start == end
  last.end == end and covers(spans[..spans.size - 1], start, last.start)
}

// The span is what one counter gained between two readings, or else allows for nonstop running.
pub spec fn is_borne_out(span: Span, readings: [Reading]) -> Bool {
  span.most_run == span.end - span.start or any first in readings {
    any second in readings {
      first.counter == second.counter
        and first.at == span.start
        and second.at == span.end
        and span.most_run == second.shown - first.shown
    }
  }
}

// The counter is back at or above `previous` by the next reading, and couldn't have got there from
// `reading` in the time between. So `reading` didn't come from a new counter.
fn is_mistyped_low(previous: Reading, reading: Reading, next: Reading) -> Bool {
  previous.counter == reading.counter
    and next.counter == reading.counter
    and reading.shown < previous.shown <= next.shown
    and next.shown - reading.shown > next.at - reading.at
}

// The readings may come in any order.
pub fn rebuild(readings: [Reading], now: Time) -> History {
  claim covers(result.spans, earliest, now)
  claim every span in result.spans { is_borne_out(span, readings) }
  claim result.spans == measured(readings, now)
  claim result.last_read == relied_on(readings, now).last()?.at

  var spans = List<Span>(), doubts = List<Doubt>()
  var last: Reading? = none
  var is_ahead = false

  sorted = in_order(readings.filter(reading => reading.at <= now))
  for i, reading in sorted {
    // The spans so far end at the last reading that was used.
    invariant covers(spans, earliest, last?.at else earliest)
    invariant if last is some(kept) { readings.has(kept) }
    invariant last == used(sorted[..i], sorted.get(i)).last()
    invariant spans == spans_up_to(used(sorted[..i], sorted.get(i)))

    if last is some(previous)
        and sorted.get(i + 1) is some(next)
        and is_mistyped_low(previous, reading, next) {
      doubts.push(:went_back(reading))
      continue
    }

    var span = unmeasured(last?.at else earliest, reading.at)
    if last is some(previous) and previous.counter == reading.counter {
      gain = reading.shown - previous.shown
      if gain > span.most_run {
        // Cutting the gain down to the clock would lose those hours for good. With the reading set
        // aside, the next one that fits includes them.
        if gain > span.most_run + rounding and not is_ahead {
          doubts.push(:ahead_of_clock(reading))
          is_ahead = true
        }

        continue
      }

      // A counter that went back may have been replaced without a report.
      if gain < 0 { doubts.push(:went_back(reading)) } else { span.most_run = gain }
    }

    spans.push(span)
    last = reading
    is_ahead = false
  }

  for reading in in_order(readings.filter(reading => reading.at > now)) {
    doubts.push(:in_future(reading))
  }

  spans.push(unmeasured(last?.at else earliest, now))
  History { spans, last_read: last?.at, doubts }
}
