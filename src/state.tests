// Whole rooms on a plain State, with generated histories.
import ./plan { Plan, Section }
import ./policy { Policy }
import ./protocol { SignIn }
import ./student
import ./supervisor

type Who = asha | bala | chitra | dev

fn at(run: Int, second: Int) -> Reading {
  Reading { run, uptime: second, date: Moment.from_seconds(second) }
}

fn running_exam(allowance: Int) -> State {
  var state = State {}
  policy = Policy { silence: 15, allowance, room_percent: 75, grace: 180 }
  mock = Plan {
    name: "mock",
    sections: [Section { name: "physics", minutes: 1_440, questions: 5 }],
    students: ["asha", "bala", "chitra", "dev"],
  }

  _ = supervisor.carry_out(edit state, :load(mock), policy, at(0, 0))
  _ = supervisor.carry_out(edit state, :start, policy, at(0, 0))
  for who in Who.all { state.hear_from(who, at(0, 0)) }
  state
}

fn State.seat_of(self, who: Who) -> Seat { @seats.get(("mock", who.name)) else panic("no seat") }

fn State.hear_from(edit self, who: Who, reading: Reading) {
  given = SignIn { student: who.name, code: @seat_of(who).code, terminal: "pc" }
  expect student.sign_in(edit self, given, reading) is not none
}

type Pause = Int where 1 <= it <= 60
type Step = hear(Who) | pass(Pause) | freeze(Pause) | restart(Pause)

test "with allowance to spare, a student is charged for just the time that they were in touch" (
  steps: List<Step>,
) {
  var state = running_exam(86_400), run = 0, now = 0
  var heard = [0; 4], worked = [0; 4], restarted_at = 0
  for step in steps {
    match step {
      :pass(seconds) => for _ in 0..seconds {
        now += 1
        state.catch_up(at(run, now))
      }
      :freeze(seconds) => now += seconds
      :restart(seconds) => (run, now, restarted_at) = (run + 1, now + seconds, now + seconds)
      :hear(who) => {
        state.hear_from(who, at(run, now))
        last = replace(edit heard[Int(who)], now)
        if now - last <= 15 and last >= restarted_at { worked[Int(who)] += now - last }

        clock = state.seat_of(who).clock
        expect clock.stages[0].used == worked[Int(who)]
        expect clock.total(:restored_room) + clock.total(:restored_own) == now - worked[Int(who)]
      }
    }
  }
}

type Stagger = Int where 0 <= it <= 15
type Boot = Int where 0 <= it <= 180

test "with no allowance at all, an outage of the room still costs nobody a second" (
  last_heard: [Stagger; 4],
  length: u8,
  boot: [Boot; 4],
  daemon_dies_after: Pause?,
) {
  var state = running_exam(0)
  power_back = 32 + Int(length)
  death = daemon_dies_after.map(delay => min(15 + delay, power_back))
  for now in 0..=power_back + 180 {
    if death is some(time) and time <= now < power_back { continue }
    reading = at(if death is not none and now >= power_back { 1 } else { 0 }, now)
    state.catch_up(reading)
    for who in Who.all {
      back = power_back + boot[Int(who)]
      if now == last_heard[Int(who)] or (now >= back and (now - back) % 10 == 0) {
        state.hear_from(who, reading)
      }

      if now == back {
        expect state.seat_of(who).clock.stages[0].used == last_heard[Int(who)]
      }
    }
  }
}

// Asha and Bala have each worked for 10 s and given an answer. Bala's was entered for him, and Asha
// has submitted hers.
fn is_allowed(make_edit: fn(edit State)) -> Bool {
  var before = running_exam(0)
  for who in [Who.asha, :bala] {
    before.hear_from(who, at(0, 10))
    before.answers.put(("mock", who.name, 0, 2), "B")
  }

  before.entered.put(("mock", "bala", 0), Entered { at: 10, section: 0, question: 2, choice: "B" })
  _ = before.seats.update(("mock", "asha"), seat => seat.submit(0))
  var after = copy before, tx = saved_state.fake_tx("", Moment.epoch())
  make_edit(edit after)
  saved_state.run_rules(before, after, edit tx)
  tx.broken_rule is none
}

test "the store refuses a late answer, and a clock that's set back" {
  expect is_allowed(state => state.answers.put(("mock", "bala", 0, 1), "A"))
  expect not is_allowed(state => state.answers.put(("mock", "asha", 0, 1), "A"))
  expect not is_allowed(state => state.seats.put(("mock", "asha"), state.seat_of(:bala)))
  expect not is_allowed(state => state.seats.put(("mock", "bala"), state.seat_of(:chitra)))
}

test "the store only lets an answer be changed or cleared in an open section" {
  choice: Choice = each("C", "")
  expect is_allowed(state => state.answers.put(("mock", "bala", 0, 2), choice))
  expect not is_allowed(state => state.answers.put(("mock", "asha", 0, 2), choice))
  expect not is_allowed(state => state.answers.put(("mock", "bala", 1, 2), choice))
  expect not is_allowed(state => state.answers.put(("mock", "zoya", 0, 2), choice))
}

test "the store refuses to remove an answer or a clock, whether its section is open or closed" {
  who = each(Who.asha, Who.bala)
  expect not is_allowed(state => state.answers.remove(("mock", who.name, 0, 2)))
  expect not is_allowed(state => state.seats.remove(("mock", who.name)))
}

test "the store lets the record of entered answers grow, but never change" {
  line = Entered { at: 10, section: 0, question: 2, choice: "C" }
  expect is_allowed(state => state.entered.put(("mock", "bala", 1), line))
  expect not is_allowed(state => state.entered.put(("mock", "bala", 0), line))
  expect not is_allowed(state => state.entered.remove(("mock", "bala", 0)))
}

// When each outage began, if the terminals check in every second until these times, and then die.
fn outages_after(deaths: [Int; 4]) -> List<Int> {
  var state = running_exam(600)
  for now in 1..=200 {
    state.catch_up(at(0, now))
    for who in Who.all {
      if now <= deaths[Int(who)] { state.hear_from(who, at(0, now)) }
    }
  }

  exam = state.latest_exam() else panic("no exam")
  exam.room.outages.map(outage => Int(outage.from))
}

test "terminals that die one at a time are an outage, however far apart they are" {
  gap = each(0..=31)

  // The third makes the share, and the outage reaches back to any that died up to 15 s before it.
  expected: List<Int> = match gap {
    0..=7 => [100]
    8..=15 => [100 + gap]
    else => [100 + 2 * gap]
  }

  expect outages_after([100, 100 + gap, 100 + 2 * gap, 100 + 3 * gap]) == expected
}

test "a terminal that still works counts against the room's share, and a dead one for it" {
  expect outages_after([100, 100, 115, 200]) == [100]
  expect outages_after([100, 100, 116, 200]) == [116]
  expect outages_after([100, 109, 118, 200]) == [109]
  expect outages_after([100, 109, 200, 200]) == []
  expect outages_after([10, 50, 100, 115]) == [100]
  expect outages_after([10, 50, 100, 116]) == [100]
}

// An exam with no allowance, whose terminals check in every second except inside these spans.
fn after_absences(absences: [Span]) -> State {
  var state = running_exam(0)
  for now in 1..=120 {
    state.catch_up(at(0, now))
    for who in Who.all {
      absence = absences[Int(who)]
      if now <= absence.from or now >= absence.to { state.hear_from(who, at(0, now)) }
    }
  }

  state
}

test "a room is out even if its first terminal is back before its last is missed" {
  state = after_absences([10, 15, 20, 24].map(from => Span { from, to: from + 20 }))
  for who in Who.all { expect state.seat_of(who).clock.total(:restored_room) == 20 }
}

type Departure = Int where 1 <= it <= 30
type Gap = Int where 12 <= it <= 35

test "an outage depends on who was cut off together, and not on when each came back" (
  gaps: [(Departure, Gap); 4],
) {
  absences = gaps.map(((from, length)) => Span { from, to: from + length })
  state = after_absences(absences)
  cut_off = Who.all.filter(who => gaps[Int(who)].1 > 15)
  var most_together = 0
  for first in cut_off {
    together = cut_off.filter(who => 0 <= gaps[Int(who)].0 - gaps[Int(first)].0 <= 15)
    most_together = max(most_together, together.size)
    if together.size < 3 { continue }
    for who in together {
      expect state.seat_of(who).clock.total(:restored_room) == gaps[Int(who)].1
    }
  }

  exam = state.latest_exam() else panic("no exam")
  if most_together < 2 { expect exam.room.outages.is_empty() }

  // Once everyone is back, an outage ends, and isn't recorded again.
  all_back = absences.map(absence => absence.to).max() else panic("no absences")
  expect exam.room.outages.count(outage => outage.to >= all_back) <= 1 and not exam.room.is_out
}

test "an outage that dips under the room's share is listed twice, and restored once" {
  gaps = [(1, 18), (3, 16), (1, 18), (1, 16)]
  state = after_absences(gaps.map(((from, length)) => Span { from, to: from + length }))
  exam = state.latest_exam() else panic("no exam")
  expect exam.room.outages.map(outage => (Int(outage.from), Int(outage.to))) == [(1, 18), (1, 20)]
  for who in Who.all {
    expect state.seat_of(who).clock.total(:restored_room) == gaps[Int(who)].1
  }
}
