// Two sections of 100 s with a break of 20 s between them, and an allowance of 30 s.
fn sample() -> ExamClock {
  first = Stage { section: 0, is_break: false, limit: 100 }
  ExamClock(
    [first, Stage { ..first, is_break: true, limit: 20 }, Stage { ..first, section: 1 }],
    30,
  )
}

test "each stage closes on its last second" {
  var clock = sample()
  for (until, current) in [(99, 0), (100, 1), (119, 1), (120, 2), (219, 2), (220, 3), (900, 3)] {
    clock.count(until, :connected)
    expect clock.current == current
  }

  expect clock.counted == 220
}

test "a second that was restored isn't restored again" {
  var clock = sample()
  clock.count(50, :cut_off_with_room)
  clock.count(40, :cut_off_with_room)
  clock.count(60, :cut_off_alone)
  expect (clock.total(:restored_room), clock.total(:restored_own)) == (50, 10)
}

test "a disconnection is restored up to the allowance, and a break uses none of it" {
  var clock = sample()
  clock.count(100, :connected)
  clock.count(160, :cut_off_alone)
  expect (clock.total(:rested), clock.total(:restored_own), clock.total(:not_restored))
    == (20, 30, 10)
  expect clock.stages[2].left() == 90
}

test "an outage that's noticed late gives back the allowance and the time that it cost, once" {
  var clock = sample()
  clock.count(40, :cut_off_alone)
  clock.count(45, :connected)
  for _ in 0..2 {
    clock.rebook(25)
    expect (clock.total(:restored_own), clock.total(:restored_room)) == (25, 15)
    expect (clock.allowance_left, clock.stages[0].used) == (5, 5)
  }
}

test "it gives back a break too, but doesn't open a section that has closed" {
  var clock = sample()
  clock.count(135, :cut_off_alone)
  clock.rebook(120)
  expect (clock.standing(0), clock.total(:not_restored)) == (:closed, 100)
  expect (clock.stages[1].left(), clock.total(:restored_room)) == (20, 5)
}

test "declared seconds cost nothing, and earn nothing more if the room turns out to be out" {
  var clock = sample()
  clock.count(10, :connected)
  clock.count(50, :cut_off_declared)
  clock.rebook(35)
  expect (clock.total(:restored_declared), clock.total(:restored_room)) == (25, 15)
  expect (clock.allowance_left, clock.stages[0].used) == (30, 10)
}

fn ExamClock.booked(self) -> List<(Use, Int)> {
  @ledger.map(entry => (entry.use, Int(entry.seconds)))
}

test "allowance that a declaration gives back goes to the earliest seconds that were charged" {
  var clock = sample()
  clock.count(80, :cut_off_alone)
  for _ in 0..2 {
    clock.restore_declared(20, 40)
    expect clock.booked()
      == [(:restored_own, 20), (:restored_declared, 20), (:restored_own, 10), (:not_restored, 30)]
    expect (clock.allowance_left, clock.stages[0].used) == (0, 30)
  }
}

test "that allowance isn't spent on a closed section or on a break" {
  var clock = sample()
  clock.count(140, :cut_off_alone)
  clock.restore_declared(0, 135)
  expect clock.booked()
    == [(:restored_declared, 30), (:not_restored, 100), (:restored_declared, 5), (:not_restored, 5)]
  expect (clock.standing(0), clock.stages[1].left(), clock.allowance_left) == (:closed, 15, 30)
}

test "it agrees with a countdown that takes one second at a time" (steps: List<(u8, Presence)>) {
  var clock = sample(), now = 0, left = 220, allowance = 30
  for (seconds, presence) in steps {
    now += seconds
    clock.count(now, presence)
    for _ in 0..seconds {
      if left == 0 or presence is :not_arrived | :cut_off_with_room | :cut_off_declared { continue }
      is_break = 100 < left <= 120
      if presence is :cut_off_alone and not is_break and allowance > 0 {
        allowance -= 1
      } else {
        left -= 1
      }
    }

    expect clock.stages.sum(stage => stage.left()) == left
    expect clock.allowance_left == allowance
    expect clock.is_finished() == (left == 0)
  }
}
