// The saved data, and the rules that every change to it has to follow.
import server/saved_state
import server/store
import ./cover { Cover, Span, is_in_any }
import ./declaration { Declaration, any_covers }
import ./exam { Exam }
import ./exam_clock { Seconds }
import ./plan { Name, Question }
import ./policy { Policy }
import ./protocol { Choice }
import ./seat { Seat }
import ./validity { is_valid }

// An exam's name, and then a student's.
pub type SeatKey = (Name, Name)

// A seat, a section's position and a question.
pub type AnswerKey = (Name, Name, Size, Question)

// A seat, and how many answers were entered for it before this one.
pub type EnteredKey = (Name, Name, Int)

// The record of an answer that the supervisor entered.
pub data Entered { at: Seconds, section: Size, question: Question, choice: Choice }

pub type Seats = store.Table<SeatKey, Seat>
pub type Declarations = store.Table<Name, List<Declaration>>
pub type Answers = store.Table<AnswerKey, Choice>

pub type State {
  pub latest: Name? = none,  // The exam that was loaded last. All the others have ended.
  pub exams: store.Table<Name, Exam> = store.Table(),
  pub seats: store.Table<SeatKey, Seat> = store.Table(),
  pub answers: store.Table<AnswerKey, Choice> = store.Table(),

  // Each exam's, in the order that they were made. They're kept out of its row, which is saved
  // every second.
  pub declarations: store.Table<Name, List<Declaration>> = store.Table(),

  // These are kept out of the seat's row, which is saved at every check-in.
  pub entered: store.Table<EnteredKey, Entered> = store.Table(),
}

pub State is store.Tables

pub const database = saved_state.Database<State>.new()

pub State is saved_state.Stored {
  fn rules(before: State, after: State, edit tx: saved_state.Tx) {
    clocks_go_forward = after.seats.all_changes(before.seats, (_, old_seat, new_seat) => {
      was = old_seat else return true
      seat = new_seat else return false
      seat.clock.current >= was.clock.current and seat.clock.counted >= was.clock.counted
    })

    kept_clocks_go_forward = tx.keeps_rule("no clock is removed or set back", clocks_go_forward)
    proved require kept_clocks_go_forward

    are_in_time = after.answers.all_changes(before.answers, (key, _, choice) => {
      choice is not none and after.seats.get((key.0, key.1))?.standing(key.2) == :open
    })

    kept_are_in_time = tx.keeps_rule(
      "an answer is never removed, and only changes while its section is open",
      are_in_time,
    )
    proved require kept_are_in_time

    are_all_new = after.entered.all_changes(before.entered, (_, was, _) => was is none)
    kept_are_all_new = tx.keeps_rule("the record of an entered answer never changes", are_all_new)
    proved require kept_are_all_new

    if not tx.skips_proof {
      proved require if is_valid(before) { is_valid(after) }
    }
  }
}

pub fn State.latest_exam(self) -> Exam? { @exams.get(try @latest) }

pub fn State.declarations_in(self, exam: Name) -> List<Declaration> {
  @declarations.get(exam) else []
}

// Oldest first.
pub fn State.entered_for(self, seat: SeatKey) -> List<Entered> {
  @entered.all().under(seat).values()
}

// Whether a declaration that the report lists covers this student in this second.
pub spec fn State.is_declared(self, key: SeatKey, policy: Policy, second: Int) -> Bool {
  declaration.any_covers(@declarations_in(key.0), policy, key.1, second)
}

// `cover_for`, as claims name it, with no sum that could overflow.
pub spec fn exact_cover(declarations: Declarations, exam: Exam, student: Name) -> Cover {
  opaque

  // It covers just what the report lists.
  spec all = declarations.row(exam.name) else []
  claim every second in 0..Int.max_value() {
    is_in_any(result.room, second) == exam.room.covers(exam.policy, second)
      and is_in_any(result.declared, second) == any_covers(all, exam.policy, student, second)
  }

  Cover {
    room: exam.room.exact_spans(exam.policy),
    declared: declaration.exact_spans(declarations.row(exam.name) else [], exam.policy, student),
  }
}

pub fn cover_for(declarations: Declarations, exam: Exam, student: Name) -> Cover {
  claim result == exact_cover(declarations, exam, student)

  // Every request comes here, so it reads the declarations without copying them.
  declared = declarations.read(exam.name, all => declaration.spans_for(all, exam.policy, student))
  Cover { room: exam.room.spans(exam.policy), declared: declared else [] }
}

// One student's answers to one section, in the order of its questions.
pub fn answers_in(answers: Answers, seat: SeatKey, section: Size) -> List<(AnswerKey, Choice)> {
  claim every row: (AnswerKey, Choice) {
    (key, choice) = row
    result.has(row) == ((key.0, key.1) == seat and key.2 == section and answers.row(key) == choice)
  }

  claim every later in 0..result.size {
    every earlier in 0..later { result[earlier].0 < result[later].0 }
  }

  answers.all().under((seat.0, seat.1, section)).to_list()
}
