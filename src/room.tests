import ./exam_clock { Stage }

const sample_policy = Policy { silence: 15, allowance: 600, room_percent: 75, grace: 180 }

// Whether the room is out at second 1,000, if its students were last heard from at these times.
fn is_out(last_heard: [Seconds]) -> Bool {
  var room = Room()
  sitters = last_heard.map(heard => Sitter {
    last_heard: heard,
    is_cut_off: heard < 985,
    was_cut_off: heard < 984,
  })

  _ = room.observe(sample_policy, Span { from: 999, to: 1_000 }, false, sitters)
  room.is_out
}

test "the room is out when enough terminals fall silent together" {
  expect is_out([980, 982, 984, 999])
  expect not is_out([980, 982, 999, 999])
  expect not is_out([984])
  expect not is_out([])
}

test "terminals that died long ago count toward an outage, but don't start one" {
  expect is_out([100, 500, 984])
  expect not is_out([100, 500, 983])
  expect is_out([100, 100, 100, 983, 984])
}

test "outages in any order, however they overlap, earn each second once" (
  spans: List<(u8, u8)>,
  declared_spans: List<(u8, u8)>,
  stops: List<u8>,
) {
  cover = spans.map(((from, to)) => Span { from, to })
  declared = declared_spans.map(((from, to)) => Span { from, to })
  var clock = ExamClock([Stage { section: 0, is_break: false, limit: 300 }], 20)
  for stop in stops { count_absence(edit clock, stop, cover, declared) }

  end = Int(stops.max() else 0)
  var covered = 0, only_declared = 0
  for second in 0..end {
    if spans.any(((from, to)) => from <= second < to) {
      covered += 1
    } else if declared_spans.any(((from, to)) => from <= second < to) {
      only_declared += 1
    }
  }

  expect clock.total(:restored_room) == covered
  expect clock.total(:restored_declared) == only_declared
  expect clock.total(:restored_own) == min(end - covered - only_declared, 20)
  expect clock.stages[0].used == max(end - covered - only_declared - 20, 0)
}
