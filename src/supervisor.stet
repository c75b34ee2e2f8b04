// What the supervisor can ask of the daemon. Nothing here waits or reads the time.
import json { Json }
import ./exam { Exam }
import ./exam_clock { Limit }
import ./plan { Name, Plan }
import ./policy { Policy }
import ./seat { Approval, Seat, new_code }
import ./state { State }
import ./timeline { Reading, Timeline }

pub data Extra { student: Name, section: Name, seconds: Limit, reason: Text }

pub type Order = load(Plan) | codes | start | extra(Extra) | end
pub Order is Json

pub data Refused { why: Text }

// Returns what the supervisor is shown. The caller has to discard the edits of a refused order.
pub fn carry_out(edit state: State, order: Order, policy: Policy, reading: Reading) -> Text
    fails Refused {
  state.catch_up(reading)
  match order {
    :load(plan) => load(edit state, plan, policy, reading)
    :codes => codes(state)
    :start => start(edit state, reading)
    :extra(extra) => approve(edit state, extra)
    :end => end(edit state)
  }
}

fn latest_exam(state: State) -> Exam {
  state.latest_exam() else fail Refused { why: "no exam has been loaded" }
}

fn load(edit state: State, plan: Plan, policy: Policy, reading: Reading) -> Text {
  if state.exams.has(plan.name) {
    fail Refused { why: "there is already an exam named {plan.name}" }
  }

  if state.latest_exam() is some(latest) and latest.phase is not :ended {
    fail Refused { why: "{latest.name} has to be ended first" }
  }

  exam = Exam { name: plan.name, sections: plan.sections, policy, timeline: Timeline(reading) }
  for student in plan.students {
    state.seats.insert((plan.name, student), Seat(new_code(), exam.new_clock()))
  }

  state.exams.insert(plan.name, exam)
  state.latest = plan.name
  codes(state)
}

fn codes(state: State) -> Text {
  var lines = ""
  for row in state.seats.all().under(latest_exam(state).name) {
    lines.add("{row.key().1} {row.value().code}\n")
  }

  lines
}

fn start(edit state: State, reading: Reading) -> Text {
  exam = latest_exam(state)
  if exam.phase is not :loaded {
    fail Refused { why: "{exam.name} is already {exam.phase.name}" }
  }

  state.exams.put(exam.name, Exam { ..exam, phase: :running, timeline: Timeline(reading) })
  "{exam.name} has started\n"
}

fn approve(edit state: State, extra: Extra) -> Text {
  exam = latest_exam(state)
  section = exam.find_section(extra.section)
    else fail Refused { why: "{exam.name} has no section named {extra.section}" }
  edit seat = state.seats.get_to_edit((exam.name, extra.student))
    else fail Refused { why: "{exam.name} has no student named {extra.student}" }
  approval = Approval { at: exam.timeline.now, section, extra: extra.seconds, reason: extra.reason }
  seat.approve(approval) catch refusal {
    why: Text = match refusal {
      :section_closed => "{extra.section} has already closed for {extra.student}"
      :already_used => "{extra.student} has already used that much time"
    }

    fail Refused { why }
  }

  "{extra.student} has {extra.seconds} extra seconds in {extra.section}\n"
}

fn end(edit state: State) -> Text {
  exam = latest_exam(state)
  if exam.phase is :ended { fail Refused { why: "{exam.name} has already ended" } }
  cover = exam.room.cover(exam.policy)
  for key in state.seats.all().under(exam.name).keys() {
    _ = state.seats.update(key, seat => seat.end(exam.timeline.now, cover))
  }

  state.exams.put(exam.name, Exam { ..exam, phase: :ended })
  "{exam.name} has ended\n"
}
