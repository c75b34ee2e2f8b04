// The saved data, and the rules that every change to it has to follow.
import server/saved_state
import server/store
import ./cover { Cover, Span, is_in_any }
import ./declaration { Declaration, any_covers }
import ./exam { Exam }
import ./exam_clock { Presence, Seconds }
import ./plan { Name, Question }
import ./policy { Policy }
import ./protocol { Choice }
import ./room { Sitter }
import ./seat { Seat }
import ./timeline { Reading }
import ./validity { fits, is_valid }

// An exam's name, and then a student's.
pub type SeatKey = (Name, Name)

// A seat, a section's position and a question.
pub type AnswerKey = (Name, Name, Size, Question)

// A seat, and how many answers were entered for it before this one.
pub type EnteredKey = (Name, Name, Int)

// The record of an answer that the supervisor entered.
pub data Entered { at: Seconds, section: Size, question: Question, choice: Choice }

type Seats = store.Table<SeatKey, Seat>
pub type Declarations = store.Table<Name, List<Declaration>>
pub type Answers = store.Table<AnswerKey, Choice>

pub type State {
  pub latest: Name? = none,  // The exam that was loaded last. All the others have ended.
  pub exams: store.Table<Name, Exam> = store.Table(),
  pub seats: store.Table<SeatKey, Seat> = store.Table(),
  pub answers: store.Table<AnswerKey, Choice> = store.Table(),

  // Each exam's, in the order that they were made. They're kept out of its row, which is saved
  // every second.
  pub declarations: store.Table<Name, List<Declaration>> = store.Table(),

  // These are kept out of the seat's row, which is saved at every check-in.
  pub entered: store.Table<EnteredKey, Entered> = store.Table(),
}

pub State is store.Tables

pub const database = saved_state.Database<State>.new()

pub State is saved_state.Stored {
  fn rules(before: State, after: State, edit tx: saved_state.Tx) {
    clocks_go_forward = after.seats.all_changes(before.seats, (_, old_seat, new_seat) => {
      was = old_seat else return true
      seat = new_seat else return false
      seat.clock.current >= was.clock.current and seat.clock.counted >= was.clock.counted
    })

    kept_clocks_go_forward = tx.keeps_rule("no clock is removed or set back", clocks_go_forward)
    proved require kept_clocks_go_forward

    are_in_time = after.answers.all_changes(before.answers, (key, _, choice) => {
      choice is not none and after.seats.get((key.0, key.1))?.standing(key.2) == :open
    })

    kept_are_in_time = tx.keeps_rule(
      "an answer is never removed, and only changes while its section is open",
      are_in_time,
    )
    proved require kept_are_in_time

    are_all_new = after.entered.all_changes(before.entered, (_, was, _) => was is none)
    kept_are_all_new = tx.keeps_rule("the record of an entered answer never changes", are_all_new)
    proved require kept_are_all_new

    if not tx.skips_proof {
      proved require if is_valid(before) { is_valid(after) }
    }
  }
}

pub fn State.latest_exam(self) -> Exam? { @exams.get(try @latest) }

pub fn State.declarations_in(self, exam: Name) -> List<Declaration> {
  @declarations.get(exam) else []
}

// Oldest first.
pub fn State.entered_for(self, seat: SeatKey) -> List<Entered> {
  @entered.all().under(seat).values()
}

// Whether a declaration that the report lists covers this student in this second.
pub spec fn State.is_declared(self, key: SeatKey, policy: Policy, second: Int) -> Bool {
  declaration.any_covers(@declarations_in(key.0), policy, key.1, second)
}

// `cover_for`, as claims name it, with no sum that could overflow.
pub spec fn exact_cover(declarations: Declarations, exam: Exam, student: Name) -> Cover {
  opaque

  // It covers just what the report lists.
  spec all = declarations.row(exam.name) else []
  claim every second in 0..Int.max_value() {
    is_in_any(result.room, second) == exam.room.covers(exam.policy, second)
      and is_in_any(result.declared, second) == any_covers(all, exam.policy, student, second)
  }

  Cover {
    room: exam.room.exact_spans(exam.policy),
    declared: declaration.exact_spans(declarations.row(exam.name) else [], exam.policy, student),
  }
}

pub fn cover_for(declarations: Declarations, exam: Exam, student: Name) -> Cover {
  claim result == exact_cover(declarations, exam, student)

  // Every request comes here, so it reads the declarations without copying them.
  declared = declarations.read(exam.name, all => declaration.spans_for(all, exam.policy, student))
  Cover { room: exam.room.spans(exam.policy), declared: declared else [] }
}

// One student's answers to one section, in the order of its questions.
pub fn answers_in(answers: Answers, seat: SeatKey, section: Size) -> List<(AnswerKey, Choice)> {
  claim every row: (AnswerKey, Choice) {
    (key, choice) = row
    result.has(row) == ((key.0, key.1) == seat and key.2 == section and answers.row(key) == choice)
  }

  claim every later in 0..result.size {
    every earlier in 0..later { result[earlier].0 < result[later].0 }
  }

  answers.all().under((seat.0, seat.1, section)).to_list()
}

// Brings the running exam up to the time of this reading, and notices who has been cut off.
pub fn State.catch_up(edit self, reading: Reading) {
  // Time changes no answer, session or declaration, and is booked by the outages that it records.
  claim @latest == old @latest and identical(@answers, old @answers)
  claim identical(@declarations, old @declarations)
  claim every key: SeatKey { @has_only_aged(old self, key) }
  claim if is_valid(old self) {
    every name: Name { @has_kept_time(old self, name, reading) }
  }

  claim if is_valid(old self) {
    is_valid(self) and every key: SeatKey {
      @has_noticed(old self, key, reading) and @has_booked(old self, key, reading)
    }
  }

  // Only a terminal that has just been missed, or the daemon's being down, starts an outage.
  claim if is_valid(old self) {
    every name: Name {
      if @has_new_outage(old self, name) { @has_lost_touch(old self, name, reading) }
    }
  }

  var exam = @latest_exam() else return
  if exam.phase is not :running or not exam.timeline.is_behind(reading) { return }
  (previous, is_restart) = (exam.timeline.now, exam.timeline.is_restart(reading))
  exam.timeline.advance(reading)
  now = exam.timeline.now

  // The time is saved every second, so a long gap means that the daemon was frozen or couldn't
  // save.
  was_down = is_restart or now - previous > exam.policy.silence

  (sitters, cut_off) = call_roll(@seats, @declarations, exam, was_down)
  began = exam.room.observe(exam.policy, Span { from: previous, to: now }, was_down, sitters)
  if began is some(from) { rebook(edit @seats, exam.name, from) }
  count_absences(edit @seats, cut_off, now - exam.policy.lookback(), @declarations, exam)
  @exams.put(exam.name, exam)
}

pub spec fn State.has_only_aged(self, was: State, key: SeatKey) -> Bool {
  if was.seats.row(key) is some(earlier) {
    @seats.row(key) is some(seat) and seat.has_only_aged(earlier)
  } else {
    @seats.row(key) is none
  }
}

// Whether this exam keeps its plan and its policy, and if it's running, has moved on to the time of
// the reading, with any time that the daemon was down listed as an outage.
pub spec fn State.has_kept_time(self, was: State, name: Name, reading: Reading) -> Bool {
  earlier = was.exams.row(name) else return true
  exam = @exams.row(name) else return false
  if earlier.phase is not :running { return exam == earlier }
  (previous, now) = (earlier.timeline.now, earlier.timeline.time_of(reading))
  exam == Exam { ..earlier, timeline: exam.timeline, room: exam.room }
    and exam.timeline.now == now
    and if earlier.timeline.is_restart(reading) or now - previous > exam.policy.silence {
      every second in previous..now { exam.room.covers(exam.policy, second) }
    }
}

spec fn State.has_new_outage(self, was: State, name: Name) -> Bool {
  @exams.row(name)?.room.outages.size != was.exams.row(name)?.room.outages.size
}

// Whether the daemon has been down since `was`, or a student who was connected is now cut off.
spec fn State.has_lost_touch(self, was: State, name: Name, reading: Reading) -> Bool {
  exam = was.exams.row(name) else return false
  exam.timeline.is_restart(reading)
    or exam.timeline.time_of(reading) - exam.timeline.now > exam.policy.silence
    or any key: SeatKey {
      key.0 == name and was.seats.row(key)?.link == :connected and @seats.row(key)?.link == :cut_off
    }
}

// Whether the policy has this student cut off, at the time of this reading.
pub spec fn State.is_away(self, key: SeatKey, reading: Reading) -> Bool {
  (some(exam), some(seat)) = (@exams.row(key.0), @seats.row(key)) else return false
  seat.link is :cut_off
    or (seat.is_sitting()
      and (exam.timeline.is_restart(reading)
        or exam.timeline.time_of(reading) - seat.last_heard > exam.policy.silence))
}

spec fn State.has_noticed(self, was: State, key: SeatKey, reading: Reading) -> Bool {
  (@seats.row(key)?.link == :cut_off) == was.is_away(key, reading)
}

// Whether each second that this student's clock has counted since `was` is booked as the policy
// says, going by the outages that are listed now.
pub spec fn State.has_booked(self, was: State, key: SeatKey, reading: Reading) -> Bool {
  earlier = was.seats.row(key) else return true
  (some(exam), some(seat)) = (@exams.row(key.0), @seats.row(key)) else return false
  every second in earlier.clock.counted..seat.clock.counted {
    seat.clock.booking(second).presence()
      == if earlier.link is :not_arrived {
        Presence.not_arrived
      } else if not was.is_away(key, reading) {
        :connected
      } else if exam.room.covers(exam.policy, second) {
        :cut_off_with_room
      } else if @is_declared(key, exam.policy, second) {
        :cut_off_declared
      } else {
        :cut_off_alone
      }
  }
}

fn is_silent(seat: Seat, exam: Exam) -> Bool {
  seat.link is :cut_off or exam.timeline.now - seat.last_heard > exam.policy.silence
}

fn ran_out(seat: Seat, key: SeatKey, declarations: Declarations, exam: Exam) -> Seconds? {
  cover = cover_for(declarations, exam, key.1)
  exam.room.ran_out(seat.clock, seat.last_heard, exam.timeline.now, cover)
}

// Returns those who have arrived, and the keys of those among them who are cut off.
fn call_roll(
  seats: Seats,
  declarations: Declarations,
  exam: Exam,
  was_down: Bool,
) -> (List<Sitter>, List<SeatKey>) {
  claim every key: SeatKey {
    result.1.has(key)
      == (key.0 == exam.name
        and seats.row(key) is some(seat)
        and seat.is_sitting()
        and (was_down or is_silent(seat, exam)))
  }

  claim every sitter in result.0 {
    any key: SeatKey {
      key.0 == exam.name
        and seats.row(key) is some(seat)
        and sitter
          == seat.sitter(seat.is_sitting() and (was_down or is_silent(seat, exam)), sitter.finished)
    }
  }

  var sitters = List<Sitter>(), cut_off = List<SeatKey>()
  for row in seats.all().under(exam.name) {
    invariant every key: SeatKey {
      cut_off.has(key)
        == (not _rest.rows_left().has(key)
          and key.0 == exam.name
          and seats.row(key) is some(seat)
          and seat.is_sitting()
          and (was_down or is_silent(seat, exam)))
    }

    invariant every sitter in sitters {
      any key: SeatKey {
        key.0 == exam.name
          and seats.row(key) is some(seat)
          and sitter == seat.sitter(
            seat.is_sitting() and (was_down or is_silent(seat, exam)),
            sitter.finished,
          )
      }
    }

    seat = row.value()
    if seat.link is :not_arrived { continue }
    is_cut_off = seat.is_sitting() and (was_down or is_silent(seat, exam))
    sitters.push(
      seat.sitter(
        is_cut_off,
        if is_cut_off { ran_out(seat, row.key(), declarations, exam) } else { none },
      )
    )
    if is_cut_off { cut_off.push(row.key()) }
  }

  (sitters, cut_off)
}

// An outage is noticed some time after it began. A student who came back in between has had those
// seconds counted as their own.
fn rebook(edit seats: Seats, exam: Name, from: Seconds) {
  claim every key: SeatKey {
    if key.0 == exam and (old seats).row(key) is some(was) {
      seats.row(key) is some(seat)
        and seat.has_only_aged(was)
        and seat.link == was.link
        and seat.clock.is_rebooked(was.clock, from)
    } else {
      seats.row(key) == (old seats).row(key)
    }
  }

  keys = seats.all().under(exam).keys()
  for done, key in keys {
    invariant every other: SeatKey {
      if keys[..done].has(other) and (old seats).row(other) is some(was) {
        seats.row(other) is some(seat)
          and seat.has_only_aged(was)
          and seat.link == was.link
          and seat.clock.is_rebooked(was.clock, from)
      } else {
        seats.row(other) == (old seats).row(other)
      }
    }

    _ = seats.update(key, seat => seat.rebook(from))
  }
}

fn count_absences(
  edit seats: Seats,
  keys: [SeatKey],
  decided: Int,
  declarations: Declarations,
  exam: Exam,
) {
  claim every key: SeatKey {
    if keys.has(key) and (old seats).row(key) is some(was) {
      seats.row(key) is some(seat)
        and seat.was_cut_off(was, decided, exact_cover(declarations, exam, key.1))
    } else {
      seats.row(key) == (old seats).row(key)
    }
  }

  for done, key in keys {
    invariant every other: SeatKey {
      if keys[..done].has(other) and (old seats).row(other) is some(was) {
        seats.row(other) is some(seat)
          and seat.was_cut_off(was, decided, exact_cover(declarations, exam, other.1))
      } else {
        seats.row(other) == (old seats).row(other)
      }
    }

    cover = cover_for(declarations, exam, key.1)
    _ = seats.update(key, seat => seat.cut_off(decided, cover))
  }
}

// Gives a new declaration's students back the seconds of it that have already been counted.
pub fn State.restore_declared(edit self, exam: Exam, outage: Declaration) {
  claim every key: SeatKey { @has_restored(old self, key, exam, outage) }

  span = outage.span(exam.policy)
  keys = @seats.all().under(exam.name).keys()
  for done, key in keys {
    invariant every other: SeatKey {
      if keys[..done].has(other) {
        @has_restored(old self, other, exam, outage)
      } else {
        @seats.row(other) == (old @seats).row(other)
      }
    }

    if outage.applies_to(key.1) { _ = @seats.update(key, seat => seat.restore_declared(span)) }
  }
}

pub spec fn State.has_restored(
  self,
  was: State,
  key: SeatKey,
  exam: Exam,
  outage: Declaration,
) -> Bool {
  if key.0 == exam.name and outage.applies_to(key.1) and was.seats.row(key) is some(earlier) {
    @seats.row(key) is some(seat) and seat.is_restored(earlier, outage.exact_span(exam.policy))
  } else {
    @seats.row(key) == was.seats.row(key)
  }
}
