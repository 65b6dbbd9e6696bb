// How much one date's waterings had pumped by any time. A day may have thousands of readings and
// over a thousand waterings, so a reading doesn't go through those that are over or yet to begin.
import ./farm { LitersPerMinute }
import ./records { Watering }
import ./units { Minutes }

// Times are in milliseconds from the start of the waterings' date.
data Span { began: Int, minutes: Minutes, liters_per_minute: LitersPerMinute }
  where 0 <= began < 86_400_000

fn Span.ended(self) -> Int { @began + @minutes * 60_000 }

fn Span.liters(self) -> Int { @minutes * @liters_per_minute }

fn Span.liters_by(self, ms: Size) -> Int {
  ((ms - @began) / 60_000).clamp(0, @minutes) * @liters_per_minute
}

// When a span and all those before it had ended, and what they pumped. They may overlap.
data Total { ended: Int, liters: Int }

// The spans are in the order that they began, and each has a total.
pub type Timeline { spans: List<Span>, totals: List<Total> }

pub fn Timeline.new(waterings: [Watering]) -> Timeline {
  var spans = waterings.map(it => Span {
    began: it.time.ms_since_midnight(),
    minutes: it.minutes,
    liters_per_minute: it.liters_per_minute,
  })

  spans.sort_by(span => span.began)
  var totals = List<Total>(), total = Total { ended: 0, liters: 0 }
  for span in spans {
    total = Total { ended: max(total.ended, span.ended()), liters: total.liters + span.liters() }
    totals.push(total)
  }

  Timeline { spans, totals }
}

// Only whole minutes count.
pub fn Timeline.liters_by(self, ms: Size) -> Int {
  over = @totals.partition_point(total => total.ended <= ms)
  begun = @spans.partition_point(span => span.began <= ms)
  (@totals[..over].last()?.liters else 0) + @spans[over..begun].sum(span => span.liters_by(ms))
}
