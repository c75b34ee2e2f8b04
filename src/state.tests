// Whole rooms on a plain State, with generated histories.
import ./sitting { Event, Sitting, Who, policy_with }

// An exam that lasts all day, to which everyone has signed in.
fn all_day(allowance: Int) -> Sitting {
  var sitting =
    Sitting.of_physics(policy_with(allowance, grace: 180), 1_440, Who.all.map(who => who.name))
  for who in Who.all { _ = sitting.play(:sign_in(who)) }
  sitting
}

type Pause = Int where 1 <= it <= 60
type Step = hear(Who) | pass(Pause) | freeze(Pause) | restart(Pause)

test "with allowance to spare, a student is charged for just the time that they were in touch" (
  steps: List<Step>,
) {
  var sitting = all_day(86_400), heard = [0; 4], worked = [0; 4], restarted_at = 0
  for step in steps {
    match step {
      :pass(seconds) => for _ in 0..seconds { _ = sitting.play(:pass(1)) }
      // The daemon doesn't look at the time until the next step.
      :freeze(seconds) => sitting.now += seconds
      :restart(seconds) => {
        sitting.run += 1
        sitting.now += seconds
        restarted_at = sitting.now
      }
      :hear(who) => {
        _ = sitting.play(:sign_in(who))
        now = sitting.now
        last = replace(edit heard[Int(who)], now)
        if now - last <= 15 and last >= restarted_at { worked[Int(who)] += now - last }

        clock = sitting.seat(who.name).clock
        expect clock.stages[0].used == worked[Int(who)]
        expect clock.total(:restored_room) + clock.total(:restored_own) == now - worked[Int(who)]
      }
    }
  }
}

type Stagger = Int where 0 <= it <= 15
type Boot = Int where 0 <= it <= 180

test "with no allowance at all, an outage of the room still costs nobody a second" (
  last_heard: [Stagger; 4],
  length: u8,
  boot: [Boot; 4],
  daemon_dies_after: Pause?,
) {
  var sitting = all_day(0)
  power_back = 32 + Int(length)
  death = daemon_dies_after.map(delay => min(15 + delay, power_back))
  for now in 0..=power_back + 180 {
    if death is some(time) and time <= now < power_back { continue }
    gap = now - sitting.now
    _ = sitting.play(
      if death is not none and now == power_back { :restart(gap) } else { :pass(gap) }
    )
    for who in Who.all {
      back = power_back + boot[Int(who)]
      if now == last_heard[Int(who)] or (now >= back and (now - back) % 10 == 0) {
        _ = sitting.play(:sign_in(who))
      }

      if now == back {
        expect sitting.seat(who.name).clock.stages[0].used == last_heard[Int(who)]
      }
    }
  }
}

fn State.seat_of(self, who: Who) -> Seat { @seats.get(("mock", who.name)) else panic("no seat") }

// Asha and Bala have each worked for 10 s and given an answer. Bala's was entered for him, and Asha
// has submitted hers.
fn is_allowed(make_edit: fn(edit State)) -> Bool {
  var sitting = all_day(0)
  for event in [Event.pass(10), :check_in(:asha), :check_in(:bala)] { _ = sitting.play(event) }
  var before = copy sitting.state
  for who in [Who.asha, :bala] { before.answers.put(("mock", who.name, 0, 2), "B") }
  before.entered.put(("mock", "bala", 0), Entered { at: 10, section: 0, question: 2, choice: "B" })
  _ = before.seats.update(("mock", "asha"), seat => seat.submit(0))
  var after = copy before, tx = saved_state.fake_tx("", Moment.epoch())
  make_edit(edit after)
  saved_state.run_rules(before, after, edit tx)
  tx.broken_rule is none
}

test "the store refuses a late answer, and a clock that's set back" {
  expect is_allowed(state => state.answers.put(("mock", "bala", 0, 1), "A"))
  expect not is_allowed(state => state.answers.put(("mock", "asha", 0, 1), "A"))
  expect not is_allowed(state => state.seats.put(("mock", "asha"), state.seat_of(:bala)))
  expect not is_allowed(state => state.seats.put(("mock", "bala"), state.seat_of(:chitra)))
}

test "the store only lets an answer be changed or cleared in an open section" {
  choice: Choice = each("C", "")
  expect is_allowed(state => state.answers.put(("mock", "bala", 0, 2), choice))
  expect not is_allowed(state => state.answers.put(("mock", "asha", 0, 2), choice))
  expect not is_allowed(state => state.answers.put(("mock", "bala", 1, 2), choice))
  expect not is_allowed(state => state.answers.put(("mock", "zoya", 0, 2), choice))
}

test "the store refuses to remove an answer or a clock, whether its section is open or closed" {
  who = each(Who.asha, Who.bala)
  expect not is_allowed(state => state.answers.remove(("mock", who.name, 0, 2)))
  expect not is_allowed(state => state.seats.remove(("mock", who.name)))
}

test "the store lets the record of entered answers grow, but never change" {
  line = Entered { at: 10, section: 0, question: 2, choice: "C" }
  expect is_allowed(state => state.entered.put(("mock", "bala", 1), line))
  expect not is_allowed(state => state.entered.put(("mock", "bala", 0), line))
  expect not is_allowed(state => state.entered.remove(("mock", "bala", 0)))
}
