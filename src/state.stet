// The saved data, and the rules that every change to it has to follow.
import server/saved_state
import server/store
import ./exam { Exam }
import ./exam_clock { Seconds }
import ./plan { Name, Question }
import ./protocol { Choice }
import ./room { Sitter, Span }
import ./seat { Seat }
import ./timeline { Reading }

// An exam's name, and then a student's.
pub type SeatKey = (Name, Name)

// A seat, a section's position and a question.
pub type AnswerKey = (Name, Name, Size, Question)

pub type State {
  pub latest: Name? = none,  // The exam that was loaded last. All the others have ended.
  pub exams: store.Table<Name, Exam> = store.Table(),
  pub seats: store.Table<SeatKey, Seat> = store.Table(),
  pub answers: store.Table<AnswerKey, Choice> = store.Table(),
}

pub State is store.Tables

pub const database = saved_state.Database<State>.new()

pub State is saved_state.Stored {
  fn rules(before: State, after: State, edit tx: saved_state.Tx) {
    clocks_go_forward = after.seats.all_changes(before.seats, (_, old_seat, new_seat) => {
      was = old_seat else return true
      seat = new_seat else return false
      seat.clock.current >= was.clock.current and seat.clock.counted >= was.clock.counted
    })

    tx.guard_rule("no clock is removed or set back", clocks_go_forward)

    are_in_time = after.answers.all_changes(before.answers, (key, _, choice) => {
      choice is not none and after.seats.get((key.0, key.1))?.standing(key.2) == :open
    })

    tx.guard_rule(
      "an answer is never removed, and only changes while its section is open",
      are_in_time,
    )
  }
}

pub fn State.latest_exam(self) -> Exam? { @exams.get(try @latest) }

// Brings the running exam up to the time of this reading, and notices who has been cut off.
pub fn State.catch_up(edit self, reading: Reading) {
  var exam = @latest_exam() else return
  if exam.phase is not :running or not exam.timeline.is_behind(reading) { return }
  (previous, is_restart) = (exam.timeline.now, exam.timeline.is_restart(reading))
  exam.timeline.advance(reading)
  now = exam.timeline.now

  // The time is saved every second, so a long gap means that the daemon was frozen or couldn't
  // save.
  was_down = is_restart or now - previous > exam.policy.silence

  var sitters = List<Sitter>(), cut_off = List<SeatKey>()
  for row in @seats.all().under(exam.name) {
    seat = row.value()
    if not seat.is_sitting() { continue }
    is_cut_off = was_down or seat.link is :cut_off or now - seat.last_heard > exam.policy.silence
    sitters.push(Sitter { last_heard: seat.last_heard, is_cut_off })
    if is_cut_off { cut_off.push(row.key()) }
  }

  began = exam.room.observe(exam.policy, Span { from: previous, to: now }, was_down, sitters)
  if began is some(from) { @rebook(exam.name, from) }
  (decided, cover) = (now - exam.policy.lookback(), exam.room.cover(exam.policy))
  for key in cut_off { _ = @seats.update(key, seat => seat.cut_off(decided, cover)) }
  @exams.put(exam.name, exam)
}

// An outage is noticed some time after it began. A student who came back in between has had those
// seconds counted as their own.
fn State.rebook(edit self, exam: Name, from: Seconds) {
  for key in @seats.all().under(exam).keys() { _ = @seats.update(key, seat => seat.rebook(from)) }
}
