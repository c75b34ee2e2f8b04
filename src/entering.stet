// The supervisor's `enter`, which saves an answer that a student handed in on a slip.
import ./orders { Slip, running_exam }
import ./refused { Refused }
import ./state { AnswerKey, Entered, EnteredKey, SeatKey, State, cover_for }

pub fn enter(edit state: State, slip: Slip) -> Text {
  claim if succeeds { has_entered(state, old state, slip) } else { identical(state, old state) }
  claim identical(state, State { ..old state, answers: state.answers, entered: state.entered })

  // It's taken just when the exam is running, and the question's section is open for that student.
  claim succeeds
    == ((old state).latest_exam() is some(latest)
      and latest.phase is :running
      and (old state).seats.row((latest.name, slip.student)) is some(sitter)
      and latest.find_section(slip.section) is some(found)
      and slip.question <= latest.sections[found].questions
      and sitter.standing(found) is :open
      and not sitter.closes_by(
        found,
        latest.timeline.now,
        cover_for(old state.declarations, latest, slip.student),
      ))

  exam = running_exam(state)
  key: SeatKey = (exam.name, slip.student)
  seat = state.seats.get(key) else fail Refused.no_such_student(exam.name, slip.student)
  section =
    exam.find_section(slip.section) else fail Refused.no_such_section(exam.name, slip.section)
  if slip.question > exam.sections[section].questions {
    fail Refused.no_such_question(slip.section, slip.question)
  }

  if seat.link is :not_arrived { fail Refused.not_arrived(slip.student) }
  match seat.standing(section) {
    :not_open_yet => fail Refused.not_reached(slip.student, slip.section)
    :closed => fail Refused.section_closed(slip.student, slip.section)
    :open => {}
  }

  // A silent student's clock is behind, so it can show a section as open after its deadline.
  // Those seconds may yet be restored.
  if seat.closes_by(section, exam.timeline.now, cover_for(state.declarations, exam, slip.student)) {
    fail Refused.undecided(slip.student, slip.section)
  }

  state.answers.put((exam.name, slip.student, section, slip.question), slip.choice)
  state.entered.insert((exam.name, slip.student, state.entered.count_under(key)), Entered {
    at: exam.timeline.now,
    section,
    question: slip.question,
    choice: slip.choice,
  })

  "entered {slip.student} {slip.section} {slip.question} {slip.choice}\n"
}

// Whether the slip's answer alone has changed, in a section that's open, and is recorded next for
// that student, with the exam's time.
pub spec fn has_entered(state: State, was: State, slip: Slip) -> Bool {
  exam = state.latest_exam() else return false
  section = exam.sections.find_where(each => each.name == slip.section) else return false
  key: SeatKey = (exam.name, slip.student)
  slot: AnswerKey = (exam.name, slip.student, section, slip.question)
  line: EnteredKey = (exam.name, slip.student, was.entered.count_under(key))
  state.seats.row(key)?.standing(section) == :open
    and state.answers.row(slot) == slip.choice
    and state.answers.differs_only_at(was.answers, slot)
    and was.entered.row(line) is none
    and state.entered.row(line)
      == Entered { at: exam.timeline.now, section, question: slip.question, choice: slip.choice }
    and state.entered.differs_only_at(was.entered, line)
}
