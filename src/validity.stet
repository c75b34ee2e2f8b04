// What's true of the exams and seats between any two changes. Only proofs read this.
import ./declaration { Declaration, any_covers }
import ./exam { Exam }
import ./exam_clock { ExamClock }
import ./plan { Name }
import ./policy { Policy }
import ./seat { Seat }
import ./state { SeatKey, State }

pub spec fn is_valid(state: State) -> Bool {
  every name: Name {
    if state.exams.row(name) is some(exam) {
      exam.name == name
        and exam.room.is_recorded_to(exam.timeline.now)
        and (exam.phase is :ended or state.latest == name)
        and (exam.phase is not :loaded or exam.timeline.now == 0)
    }
  }
    and every key: SeatKey {
      if state.seats.row(key) is some(seat) {
        state.exams.row(key.0) is some(exam)
          and fits(seat, exam)
          and agrees_with_declarations(seat.clock, state.declarations_in(key.0), exam.policy, key.1)
      }
    }
}

pub proof fn new_state_is_valid() { claim is_valid(State {}) }

pub spec fn fits(seat: Seat, exam: Exam) -> Bool {
  (clock, now) = (seat.clock, exam.timeline.now)
  agrees_with_outages(clock, exam)
    and clock.is_balanced()
    and clock.allowance == exam.policy.allowance
    and max(clock.counted, seat.last_heard) <= now
    and (seat.past_absence?.from else 0) <= now
    and (exam.phase is not :loaded or seat.link is :not_arrived)
    and (exam.phase is not :ended or clock.is_finished())
    and if seat.link is :connected and not clock.is_finished() {
      clock.counted == seat.last_heard and now - seat.last_heard <= exam.policy.silence
    }
}

// No second outside the listed outages is booked to the room. Inside them, no disconnection costs
// any allowance, or any time in a stage that's open, and none is put down to a declaration.
pub spec fn agrees_with_outages(clock: ExamClock, exam: Exam) -> Bool {
  every second in 0..clock.counted {
    if exam.room.covers(exam.policy, second) {
      not clock.booking(second).is_refundable(clock.current)
        and clock.booking(second).use is not :restored_declared
    } else {
      clock.booking(second).use is not :restored_room
    }
  }
}

// The same goes for the declarations that cover this student.
pub spec fn agrees_with_declarations(
  clock: ExamClock,
  all: [Declaration],
  policy: Policy,
  student: Name,
) -> Bool {
  every second in 0..clock.counted {
    if any_covers(all, policy, student, second) {
      not clock.booking(second).is_refundable(clock.current)
    } else {
      clock.booking(second).use is not :restored_declared
    }
  }
}
