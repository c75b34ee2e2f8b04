import ./exam_clock { Stage }

test "outages in any order, however they overlap, earn each second once" (
  spans: List<(u8, u8)>,
  declared_spans: List<(u8, u8)>,
  stops: List<u8>,
) {
  cover = Cover {
    room: spans.map(((from, to)) => Span { from, to }),
    declared: declared_spans.map(((from, to)) => Span { from, to }),
  }

  var clock = ExamClock([Stage { section: 0, is_break: false, limit: 300 }], 20)
  for stop in stops { cover.count_absence(edit clock, stop) }

  end = Int(stops.max() else 0)
  var covered = 0, only_declared = 0
  for second in 0..end {
    if spans.any(((from, to)) => from <= second < to) {
      covered += 1
    } else if declared_spans.any(((from, to)) => from <= second < to) {
      only_declared += 1
    }
  }

  expect clock.total(:restored_room) == covered
  expect clock.total(:restored_declared) == only_declared
  expect clock.total(:restored_own) == min(end - covered - only_declared, 20)
  expect clock.stages[0].used == max(end - covered - only_declared - 20, 0)
}
