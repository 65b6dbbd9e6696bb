// How much one date's waterings had pumped by any time. A day may have thousands of readings and
// over a thousand waterings, so a reading doesn't go through those that are over or yet to begin.
import ./farm { LitersPerMinute }
import ./records { Watering }
import ./units { Minutes }

// Times are in milliseconds from the start of the waterings' date.
data Span { began: Int, minutes: Minutes, liters_per_minute: LitersPerMinute }
  where 0 <= began < 86_400_000

fn Span.ended(self) -> Int { @began + @minutes * 60_000 }

fn Span.liters(self) -> Int { @minutes * @liters_per_minute }

fn Span.liters_by(self, ms: Size) -> Int {
  ((ms - @began) / 60_000).clamp(0, @minutes) * @liters_per_minute
}

// What a watering has pumped in the whole minutes that have run by `ms`.
spec fn pumped(began: Int, minutes: Int, liters_per_minute: Int, ms: Int) -> Int {
  if ms <= began { 0 } else { min((ms - began) / 60_000, minutes) * liters_per_minute }
}

pub spec fn pumped_by(waterings: [Watering], ms: Int) -> Int {
  waterings.sum(it => pumped(it.time.ms_since_midnight(), it.minutes, it.liters_per_minute, ms))
}

spec fn spans_by(spans: [Span], ms: Int) -> Int {
  spans.sum(it => pumped(it.began, it.minutes, it.liters_per_minute, ms))
}

// When a span and all those before it had ended, and what they pumped. They may overlap.
data Total { ended: Int, liters: Int }

// The spans are in the order that they began, and each has a total.
pub type Timeline { spans: List<Span>, totals: List<Total> }
  claim @totals.size == @spans.size
  claim every j in 0..@spans.size {
    every i in 0..j + 1 {
      @spans[i].began <= @spans[j].began and @spans[i].ended() <= @totals[j].ended
    }
  }

  claim every at, total in @totals { total.liters == @spans[..at + 1].sum(span => span.liters()) }

pub spec fn Timeline.pumped_by(self, ms: Int) -> Int { spans_by(@spans, ms) }

pub fn Timeline.new(waterings: [Watering]) -> Timeline {
  claim every ms: Int { result.pumped_by(ms) == pumped_by(waterings, ms) }

  var spans = waterings.map(it => Span {
    began: it.time.ms_since_midnight(),
    minutes: it.minutes,
    liters_per_minute: it.liters_per_minute,
  })

  spans.sort_by(span => span.began)
  var totals = List<Total>(), total = Total { ended: 0, liters: 0 }
  for span in spans {
    total = Total { ended: max(total.ended, span.ended()), liters: total.liters + span.liters() }
    totals.push(total)
  }

  Timeline { spans, totals }
}

// Only whole minutes count.
pub fn Timeline.liters_by(self, ms: Size) -> Int {
  claim result == @pumped_by(ms)

  over = @totals.partition_point(total => total.ended <= ms)
  begun = @spans.partition_point(span => span.began <= ms)
  (@totals[..over].last()?.liters else 0) + @spans[over..begun].sum(span => span.liters_by(ms))
}
