// What the supervisor's orders have to leave alone. Only proofs read this.
import ./declaration { Declaration }
import ./plan { Name }
import ./state { SeatKey, State }
import ./validity { is_valid }

// No order but `enter` changes an answer, or records one as entered.
pub spec fn keeps_answers(state: State, was: State) -> Bool {
  identical(state.answers, was.answers) and identical(state.entered, was.entered)
}

// No order takes a seat from its terminal, opens a closed section, withdraws a declaration or
// leaves the data invalid. Only `declare` may restore seconds that were already counted.
pub spec fn takes_nothing_back(state: State, was: State, may_restore: Bool) -> Bool {
  keeps_seats(state, was, may_restore)
    and every name: Name {
      keeps_declarations(state.declarations_in(name), was.declarations_in(name))
    }
    and if is_valid(was) { is_valid(state) }
}

spec fn keeps_seats(state: State, was: State, may_restore: Bool) -> Bool {
  every key: SeatKey {
    if was.seats.row(key) is some(earlier) {
      state.seats.row(key) is some(seat)
        and seat.session == earlier.session
        and seat.clock.keeps_progress(earlier.clock)
        and (may_restore or seat.clock.follows(earlier.clock))
    }
  }
}

// Each keeps its number, and can only change by being given the end that it lacked.
spec fn keeps_declarations(all: [Declaration], was: [Declaration]) -> Bool {
  all.size >= was.size and every position, earlier in was {
    identical(all[position], Declaration { ..earlier, to: earlier.to else all[position].to })
  }
}
