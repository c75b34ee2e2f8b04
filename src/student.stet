// What a student's terminal can ask of the daemon. Nothing here waits or reads the time.
import sha256
import ./exam { Exam }
import ./plan { Name, Question }
import ./protocol { Choice, Reply, Request, SignIn }
import ./seat { Seat }
import ./state { AnswerKey, SeatKey, State, answers_in, cover_for }
import ./timekeeping { catch_up, has_booked, has_kept_time, has_only_aged }
import ./timeline { Reading }
import ./validity { is_valid }

// A connection's right to act for a student, which lasts until their next sign-in.
pub type Session { pub readonly key: SeatKey, number: Size }

pub fn Session.is_replaced(self, state: State) -> Bool {
  claim result == not (state.seats.get(@key) is some(seat) and seat.session == @number)

  state.seats.get(@key)?.session != @number
}

// Returns none unless the code is that student's, for the latest exam.
pub fn seat_for(state: State, given: SignIn) -> SeatKey? {
  key: SeatKey = (try state.latest, given.student)
  seat = try state.seats.get(key)
  if sha256.constant_time_eq(seat.code, given.code) { key } else { none }
}

pub fn sign_in(edit state: State, given: SignIn, reading: Reading) -> (Session, Reply)? {
  // The right code always gets in, and a wrong one changes nothing.
  claim (result is not none)
    == (old state.latest is some(exam)
      and (old state).seats.row((exam, given.student))?.code == given.code)
  claim if result is none { identical(state, old state) }

  // The new session shuts out all the earlier ones, and takes over the same clock and answers.
  claim if result is some((session, reply)) {
    old state.latest == session.key.0
      and session.key.1 == given.student
      and reply is :ok(_)
      and (old state).seats.row(session.key) is some(was)
      and state.seats.row(session.key) is some(seat)
      and seat.session == session.number
      and session.number > was.session
      and seat.clock.has_run_on(was.clock)
      and identical(state.answers, old state.answers)
      and leaves_others_alone(state, old state, session.key)
  }

  claim if result is some((session, _)) and is_valid(old state) {
    is_valid(state) and has_counted_to_now(state, old state, session.key, reading)
  }

  key = try seat_for(state, given)
  var seat = try state.seats.get(key)
  seat.sign_in(given.terminal)
  session = Session { key, number: seat.session }
  state.seats.put(key, seat)
  reply = respond(edit state, session, :check_in, reading)
  (session, reply)
}

// Every request counts as a check-in. The caller has to save the edits even after a refusal, or a
// section that the student was told is closed could open again.
pub fn respond(edit state: State, session: Session, request: Request, reading: Reading) -> Reply {
  // The earlier connection is shut out, and it alone.
  claim (result is :refused(:replaced)) == session.is_replaced(old state)
  claim if session.is_replaced(old state) { identical(state, old state) }

  // A request keeps its session, and only a submission closes anything early.
  claim if (old state).seats.row(session.key) is some(was) {
    state.seats.row(session.key) is some(seat)
      and seat.session == was.session
      and if request is :submit(_) {
        seat.clock.follows(was.clock)
      } else {
        seat.clock.has_run_on(was.clock)
      }
  }

  claim if request is :check_in and not session.is_replaced(old state) { result is :ok(_) }
  claim leaves_others_alone(state, old state, session.key)

  spec is_served = is_valid(old state) and not session.is_replaced(old state)
  claim if is_served {
    is_valid(state) and has_counted_to_now(state, old state, session.key, reading)
  }

  // An answer is judged by that clock, and no other request changes any answer.
  claim match request {
    :answer(name, question, choice) => if is_served {
      has_judged(state, old state, session.key, name, question, choice, result)
    }
    else => identical(state.answers, old state.answers)
  }

  if session.is_replaced(state) { return :refused(:replaced) }
  catch_up(edit state, reading)
  exam = state.exams.get(session.key.0) else panic("exams are never removed")
  var seat = state.seats.get(session.key) else panic("seats are never removed")
  if exam.phase is :running {
    seat.check_in(exam.timeline.now, cover_for(state.declarations, exam, session.key.1))
  }

  reply: Reply = match request {
    :check_in => :ok(status(exam, seat))
    :answer(section, question, choice) =>
      answer(edit state, session, exam, seat, section, question, choice)
    :list_answers(section) => list_answers(state, session, exam, section)
    :submit(section) => submit(exam, edit seat, section)
  }

  state.seats.put(session.key, seat)
  reply
}

// Whether everyone else keeps their answers, code and session, and their clocks have only run on.
spec fn leaves_others_alone(state: State, was: State, own: SeatKey) -> Bool {
  every key: SeatKey { key == own or has_only_aged(state, was, key) } and every key: AnswerKey {
    (key.0, key.1) == own or state.answers.row(key) == was.answers.row(key)
  }
}

// Whether the student's clock has been counted up to the time of the reading, and whatever any
// clock has counted was booked by the policy.
spec fn has_counted_to_now(state: State, was: State, key: SeatKey, reading: Reading) -> Bool {
  (some(exam), some(seat)) = (was.exams.row(key.0), state.seats.row(key)) else return false
  has_kept_time(state, was, key.0, reading)
    and every anyone: SeatKey { has_booked(state, was, anyone, reading) }
    and if exam.phase is :running {
      now = exam.timeline.time_of(reading)
      seat.link is :connected
        and seat.last_heard == now
        and (seat.clock.counted == now or seat.clock.is_finished())
    }
}

// Whether the answer was saved and acknowledged if its section is open. If it isn't, nothing may
// change, and only an answer that was already saved may be acknowledged.
spec fn has_judged(
  state: State,
  was: State,
  key: SeatKey,
  name: Name,
  question: Question,
  choice: Choice,
  reply: Reply,
) -> Bool {
  (some(exam), some(seat)) = (was.exams.row(key.0), state.seats.row(key)) else return false
  is_unchanged = identical(state.answers, was.answers)
  section = exam.sections.find_where(each => each.name == name)
    else return is_unchanged and reply is :refused(_)
  slot: AnswerKey = (key.0, key.1, section, question)
  is_saved = state.answers.row(slot) == choice
  if seat.standing(section) is :open and question <= exam.sections[section].questions {
    reply is :ok(_) and is_saved and state.answers.differs_only_at(was.answers, slot)
  } else {
    is_unchanged and (reply is :refused(_) or is_saved)
  }
}

fn answer(
  edit state: State,
  session: Session,
  exam: Exam,
  seat: Seat,
  name: Name,
  question: Question,
  choice: Choice,
) -> Reply {
  // An answer is only acknowledged if it's the one in the table.
  claim if result is :ok(_) {
    exam.find_section(name) is some(found)
      and state.answers.get((session.key.0, session.key.1, found, question)) == choice
  }

  // An open section takes any answer to one of its questions, and no other section takes any.
  claim if exam.find_section(name) is some(found) and seat.standing(found) is :open {
    (result is :ok(_)) == (question <= exam.sections[found].questions)
  } else {
    identical(state, old state)
  }

  section = exam.find_section(name) else return :refused(:no_such_section)
  if question > exam.sections[section].questions { return :refused(:no_such_question) }
  key: AnswerKey = (session.key.0, session.key.1, section, question)
  match seat.standing(section) {
    :not_open_yet => return :refused(:not_open_yet)
    :open => state.answers.put(key, choice)
    // A terminal that missed its acknowledgment sends the answer again, and learns that it counted.
    :closed => if state.answers.get(key) != choice { return :refused(:closed) }
  }

  :ok(status(exam, seat))
}

fn list_answers(state: State, session: Session, exam: Exam, name: Name) -> Reply {
  section = exam.find_section(name) else return :refused(:no_such_section)
  :ok(listing(answers_in(state.answers, session.key, section)))
}

fn listing(answers: [(AnswerKey, Choice)]) -> Text {
  var text = "answers"
  for (key, choice) in answers {
    if choice != "" { text.add(" {key.3}={choice}") }
  }

  text
}

// The request names its section, so a repeat can't close the next one.
fn submit(exam: Exam, edit seat: Seat, name: Name) -> Reply {
  section = exam.find_section(name) else return :refused(:no_such_section)
  if seat.standing(section) is :not_open_yet { return :refused(:not_open_yet) }
  seat.submit(section)
  :ok(status(exam, seat))
}

fn status(exam: Exam, seat: Seat) -> Text {
  if exam.phase is :loaded { return "waiting" }
  stage = seat.clock.stages.get(seat.clock.current) else return "finished"
  if stage.is_break { return "break {stage.left()}" }
  "section {exam.sections[stage.section].name} {stage.left()}"
}
