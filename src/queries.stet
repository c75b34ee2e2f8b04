// The supervisor's orders that only read the saved data.
import ./account
import ./exam { Exam }
import ./orders { Query, latest_exam }
import ./plan { Name }
import ./refused { Refused }
import ./seat { Seat }
import ./state { State }

pub fn look_up(state: State, query: Query) -> Text fails Refused {
  match query {
    :codes => codes(state)
    :report(exam, student) => report(state, find_exam(state, exam), student)
    :answers(exam) => answers(state, find_exam(state, exam))
  }
}

fn find_exam(state: State, name: Name?) -> Exam {
  given = name else return latest_exam(state)
  state.exams.get(given) else fail Refused.no_such_exam(given)
}

pub fn codes(state: State) -> Text {
  var lines = ""
  for row in state.seats.all().under(latest_exam(state).name) {
    lines.add("{row.key().1} {row.value().code}\n")
  }

  lines
}

fn report(state: State, exam: Exam, student: Name?) -> Text {
  declarations = state.declarations_in(exam.name)
  if student is some(name) {
    seat = state.seats.get((exam.name, name)) else fail Refused.no_such_student(exam.name, name)
    return account.of_student(exam, name, seat, state.entered_for((exam.name, name)), declarations)
  }

  var seats = List<(Name, Seat)>()
  for row in state.seats.all().under(exam.name) { seats.push((row.key().1, row.value())) }
  account.of_room(exam, seats, declarations)
}

fn answers(state: State, exam: Exam) -> Text {
  var lines = ""
  for row in state.answers.all().under(exam.name) {
    (_, student, section, question) = row.key()
    choice = row.value()
    if choice != "" {
      lines.add("{student} {exam.sections[section].name} {question} {choice}\n")
    }
  }

  lines
}
