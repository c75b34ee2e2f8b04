fn reading(run: Int, uptime: Int, date: Int) -> Reading {
  Reading { run, uptime, date: Moment.from_seconds(date) }
}

test "the date only matters between two runs, and never takes time back" {
  var timeline = Timeline(reading(1, 50, 1_000))
  for (run, uptime, date, now) in [
    (1, 60, 9_000, 10),  // Someone set the date.
    (1, 59, 8_999, 10),  // This reading was overtaken.
    (1, 61, 9_001, 11),
    (2, 5, 9_101, 111),  // The machine was off for 100 s.
    (3, 5, 0, 111),      // It came back with its date lost.
    (3, 8, 9_300, 114),
  ] {
    timeline.advance(reading(run, uptime, date))
    expect timeline.now == now
  }
}
