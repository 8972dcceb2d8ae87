// How long a part may have run in one engine.
import ./counters { Span }
import ./units { Period, Time }

fn time_fitted(fitted: [Period], start: Time, end: Time) -> Int {
  fitted.sum(period => max(min(period.end, end) - max(period.start, start), 0))
}

// Nothing says when in a span the engine ran, so the part is given as much of that running as fits
// in its time there. That's done once for the whole span, however often the part went in and out.
pub fn highest_possible(spans: [Span], fitted: [Period]) -> Int {
  spans.sum(span => min(span.most_run, time_fitted(fitted, span.start, span.end)))
}
