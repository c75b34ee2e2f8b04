// The rules that the store checks on every save.
import ./sitting { Event, Sitting, Who }

fn State.seat_of(self, who: Who) -> Seat { @seats.get(("mock", who.name)) else panic("no seat") }

// Asha and Bala have each worked for 10 s and given an answer. Bala's was entered for him, and Asha
// has submitted hers.
fn is_allowed(make_edit: fn(edit State)) -> Bool {
  var sitting = Sitting.all_day(allowance: 0)
  for event in [Event.pass(10), :check_in(:asha), :check_in(:bala)] { _ = sitting.play(event) }
  var before = copy sitting.state
  for who in [Who.asha, :bala] { before.answers.put(("mock", who.name, 0, 2), "B") }
  before.entered.put(("mock", "bala", 0), Entered { at: 10, section: 0, question: 2, choice: "B" })
  _ = before.seats.update(("mock", "asha"), seat => seat.submit(0))
  var after = copy before, tx = saved_state.fake_tx("", Moment.epoch())
  make_edit(edit after)
  saved_state.run_rules(before, after, edit tx)
  tx.broken_rule is none
}

test "the store refuses a late answer, and a clock that's set back" {
  expect is_allowed(state => state.answers.put(("mock", "bala", 0, 1), "A"))
  expect not is_allowed(state => state.answers.put(("mock", "asha", 0, 1), "A"))
  expect not is_allowed(state => state.seats.put(("mock", "asha"), state.seat_of(:bala)))
  expect not is_allowed(state => state.seats.put(("mock", "bala"), state.seat_of(:chitra)))
}

test "the store only lets an answer be changed or cleared in an open section" {
  choice: Choice = each("C", "")
  expect is_allowed(state => state.answers.put(("mock", "bala", 0, 2), choice))
  expect not is_allowed(state => state.answers.put(("mock", "asha", 0, 2), choice))
  expect not is_allowed(state => state.answers.put(("mock", "bala", 1, 2), choice))
  expect not is_allowed(state => state.answers.put(("mock", "zoya", 0, 2), choice))
}

test "the store refuses to remove an answer or a clock, whether its section is open or closed" {
  who = each(Who.asha, Who.bala)
  expect not is_allowed(state => state.answers.remove(("mock", who.name, 0, 2)))
  expect not is_allowed(state => state.seats.remove(("mock", who.name)))
}

test "the store lets the record of entered answers grow, but never change" {
  line = Entered { at: 10, section: 0, question: 2, choice: "C" }
  expect is_allowed(state => state.entered.put(("mock", "bala", 1), line))
  expect not is_allowed(state => state.entered.put(("mock", "bala", 0), line))
  expect not is_allowed(state => state.entered.remove(("mock", "bala", 0)))
}
