// Why one of the supervisor's orders was refused, and how they're told.
import ./exam { Phase }
import ./plan { Name, Question }

pub type Refused =
  | no_exam
  | no_such_exam(exam: Name)
  | name_taken(exam: Name)
  | not_ended(exam: Name)
  | too_late_to_start(exam: Name, Phase)
  | not_running(exam: Name)
  | already_ended(exam: Name)
  | no_such_student(exam: Name, student: Name)
  | no_such_section(exam: Name, section: Name)
  | no_such_question(section: Name, Question)
  | not_arrived(student: Name)
  | not_reached(student: Name, section: Name)
  | section_closed(student: Name, section: Name)
  | time_used(student: Name)
  | undecided(student: Name, section: Name)
  | in_the_future
  | ends_too_soon
  | no_such_declaration(exam: Name, number: Int)
  | declaration_ended(number: Int)

pub fn Refused.why(self) -> Text {
  match self {
    :no_exam => "no exam has been loaded"
    :no_such_exam(exam) => "there is no exam named {exam}"
    :name_taken(exam) => "there is already an exam named {exam}"
    :not_ended(exam) => "{exam} has to be ended first"
    :too_late_to_start(exam, phase) => "{exam} is already {phase.name}"
    :not_running(exam) => "{exam} isn't running"
    :already_ended(exam) => "{exam} has already ended"
    :no_such_student(exam, student) => "{exam} has no student named {student}"
    :no_such_section(exam, section) => "{exam} has no section named {section}"
    :no_such_question(section, question) => "{section} has no question {question}"
    :not_arrived(student) => "{student} hasn't arrived"
    :not_reached(student, section) => "{student} hasn't reached {section}"
    :section_closed(student, section) => "{section} has already closed for {student}"
    :time_used(student) => "{student} has already used that much time"
    :undecided(student, section) =>
      "{student}'s time in {section} isn't decided yet, so try again shortly"
    :in_the_future => "that time is in the future"
    :ends_too_soon => "--to has to be after the start"
    :no_such_declaration(exam, number) => "{exam} has no declared outage {number}"
    :declaration_ended(number) => "outage {number} has already ended"
  }
}
