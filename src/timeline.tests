test "a timeline counts each minute that has ended, however its waterings overlap" (
  waterings: List<Watering>,
) {
  timeline = Timeline(waterings)
  var ends = List<(Int, Int)>()
  for it in waterings {
    for minute in 1..=it.minutes {
      ends.push((it.time.ms_since_midnight() + minute * 60_000, it.liters_per_minute))
    }
  }

  for it in waterings {
    for after in [0, 59_999, 60_000, max(it.minutes * 60_000 - 1, 0), it.minutes * 60_000] {
      ms = it.time.ms_since_midnight() + after
      expect timeline.liters_by(ms)
        == ends.sum(((ended, liters)) => if ended <= ms { liters } else { 0 })
    }
  }
}
