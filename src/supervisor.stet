// Carries out the supervisor's orders that change the saved data. Those about slips and declared
// outages are in entering.stet and declaring.stet. Nothing here waits or reads the time.
import ./declaring { declare, lift }
import ./entering { enter, has_entered }
import ./exam { Exam }
import ./orders { Change, Extra, latest_exam }
import ./plan { Plan }
import ./policy { Policy }
import ./queries
import ./refused { Refused }
import ./safeguards { keeps_answers, takes_nothing_back }
import ./seat { Approval, Seat, new_code }
import ./state { SeatKey, State, cover_for, exact_cover }
import ./timekeeping { catch_up, has_only_aged }
import ./timeline { Reading, Timeline }
import ./validity { fits, is_valid }

// Returns what the supervisor is shown. The caller has to discard the edits of a refused change.
pub fn carry_out(edit state: State, change: Change, policy: Policy, reading: Reading) -> Text
    fails Refused {
  claim if succeeds and change is not :enter(_) {
    keeps_answers(state, old state)
      and takes_nothing_back(state, old state, may_restore: change is :declare(_))
  }

  // Entering an answer changes just that one, and only time acts on the clocks and connections.
  claim if succeeds and change is :enter(slip) {
    has_entered(state, old state, slip)
      and takes_nothing_back(state, old state, may_restore: false)
      and every key: SeatKey { has_only_aged(state, old state, key) }
  }

  // An order is carried out at the time that was read for it.
  claim if succeeds
      and is_valid(old state)
      and (old state).latest_exam() is some(was)
      and was.phase is :running {
    state.exams.row(was.name)?.timeline.now == was.timeline.time_of(reading)
  }

  catch_up(edit state, reading)
  prove keeps_answers(state, old state) and takes_nothing_back(state, old state, may_restore: false)
  match change {
    :load(plan) => load(edit state, plan, policy, reading)
    :start => start(edit state, reading)
    :extra(extra) => approve(edit state, extra)
    :enter(slip) => enter(edit state, slip)
    :declare(order) => declare(edit state, order)
    :lift(number) => lift(edit state, number)
    :end => end(edit state)
  }
}

fn load(edit state: State, plan: Plan, policy: Policy, reading: Reading) -> Text {
  claim if succeeds {
    keeps_answers(state, old state) and takes_nothing_back(state, old state, may_restore: false)
  }

  if state.exams.has(plan.name) { fail Refused.name_taken(plan.name) }

  if state.latest_exam() is some(latest) and latest.phase is not :ended {
    fail Refused.not_ended(latest.name)
  }

  exam = Exam { name: plan.name, sections: plan.sections, policy, timeline: Timeline(reading) }
  for student in plan.students {
    invariant every key: SeatKey {
      state.seats.row(key) == (old state).seats.row(key)
        or (key.0 == plan.name and state.seats.row(key) is some(seat) and fits(seat, exam))
    }

    state.seats.insert((plan.name, student), Seat(new_code(), exam.new_clock()))
  }

  state.exams.insert(plan.name, exam)
  state.latest = plan.name
  queries.codes(state)
}

fn start(edit state: State, reading: Reading) -> Text {
  claim if succeeds {
    keeps_answers(state, old state) and takes_nothing_back(state, old state, may_restore: false)
  }

  exam = latest_exam(state)
  if exam.phase is not :loaded { fail Refused.too_late_to_start(exam.name, exam.phase) }

  state.exams.put(exam.name, Exam { ..exam, phase: :running, timeline: Timeline(reading) })
  "{exam.name} has started\n"
}

fn approve(edit state: State, extra: Extra) -> Text {
  claim if succeeds {
    keeps_answers(state, old state) and takes_nothing_back(state, old state, may_restore: false)
  }

  claim identical(state.exams, old state.exams)

  // Setting extra time closes nothing.
  claim every key: SeatKey {
    state.seats.row(key)?.clock.current == (old state).seats.row(key)?.clock.current
  }

  exam = latest_exam(state)
  section =
    exam.find_section(extra.section) else fail Refused.no_such_section(exam.name, extra.section)
  key: SeatKey = (exam.name, extra.student)
  var seat = state.seats.get(key) else fail Refused.no_such_student(exam.name, extra.student)
  approval = Approval { at: exam.timeline.now, section, extra: extra.seconds, reason: extra.reason }
  seat.approve(approval, cover_for(state.declarations, exam, extra.student)) catch refusal {
    fail match refusal {
      :section_closed => Refused.section_closed(extra.student, extra.section)
      :already_used => Refused.time_used(extra.student)
      :undecided => Refused.undecided(extra.student, extra.section)
    }
  }

  state.seats.put(key, seat)
  "{extra.student} has {extra.seconds} extra seconds in {extra.section}\n"
}

fn end(edit state: State) -> Text {
  claim if succeeds {
    keeps_answers(state, old state) and takes_nothing_back(state, old state, may_restore: false)
  }

  claim if succeeds and (old state).latest_exam() is some(latest) {
    state.exams.row(latest.name) == Exam { ..latest, phase: :ended }
  }

  exam = latest_exam(state)
  if exam.phase is :ended { fail Refused.already_ended(exam.name) }
  keys = state.seats.all().under(exam.name).keys()
  for done, key in keys {
    invariant every other: SeatKey {
      if keys[..done].has(other) and (old state).seats.row(other) is some(was) {
        state.seats.row(other) is some(seat)
          and seat.has_ended(was, exam.timeline.now, exact_cover(state.declarations, exam, other.1))
      } else {
        state.seats.row(other) == (old state).seats.row(other)
      }
    }

    cover = cover_for(state.declarations, exam, key.1)
    _ = state.seats.update(key, seat => seat.end(exam.timeline.now, cover))
  }

  state.exams.put(exam.name, Exam { ..exam, phase: :ended })
  "{exam.name} has ended\n"
}
