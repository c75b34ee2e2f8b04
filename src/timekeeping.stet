// The passing of time in the running exam: who is found to be cut off, whether the room is out, and
// what that does to their clocks.
import ./cover { Span }
import ./exam { Exam }
import ./exam_clock { Presence, Seconds }
import ./plan { Name }
import ./room { Sitter }
import ./seat { Seat }
import ./state { Declarations, SeatKey, Seats, State, cover_for, exact_cover }
import ./timeline { Reading }
import ./validity { is_valid }

// Brings the running exam up to the time of this reading, and notices who has been cut off.
pub fn catch_up(edit state: State, reading: Reading) {
  // Time changes no answer, session or declaration, and is booked by the outages that it records.
  claim state.latest == old state.latest and identical(state.answers, old state.answers)
  claim identical(state.declarations, old state.declarations)
  claim every key: SeatKey { has_only_aged(state, old state, key) }
  claim if is_valid(old state) {
    every name: Name { has_kept_time(state, old state, name, reading) }
  }

  claim if is_valid(old state) {
    is_valid(state) and every key: SeatKey {
      has_noticed(state, old state, key, reading) and has_booked(state, old state, key, reading)
    }
  }

  // Only a terminal that has just been missed, or the daemon's being down, starts an outage.
  claim if is_valid(old state) {
    every name: Name {
      if has_new_outage(state, old state, name) { has_lost_touch(state, old state, name, reading) }
    }
  }

  var exam = state.latest_exam() else return
  if exam.phase is not :running or not exam.timeline.is_behind(reading) { return }
  (previous, is_restart) = (exam.timeline.now, exam.timeline.is_restart(reading))
  exam.timeline.advance(reading)
  now = exam.timeline.now

  // The time is saved every second, so a long gap means that the daemon was frozen or couldn't
  // save.
  was_down = is_restart or now - previous > exam.policy.silence

  (sitters, cut_off) = call_roll(state.seats, state.declarations, exam, was_down)
  began = exam.room.observe(exam.policy, Span { from: previous, to: now }, was_down, sitters)
  if began is some(from) { rebook(edit state.seats, exam.name, from) }
  count_absences(edit state.seats, cut_off, now - exam.policy.lookback(), state.declarations, exam)
  state.exams.put(exam.name, exam)
}

pub spec fn has_only_aged(state: State, was: State, key: SeatKey) -> Bool {
  if was.seats.row(key) is some(earlier) {
    state.seats.row(key) is some(seat) and seat.has_only_aged(earlier)
  } else {
    state.seats.row(key) is none
  }
}

// Whether this exam keeps its plan and its policy, and if it's running, has moved on to the time of
// the reading, with any time that the daemon was down listed as an outage.
pub spec fn has_kept_time(state: State, was: State, name: Name, reading: Reading) -> Bool {
  earlier = was.exams.row(name) else return true
  exam = state.exams.row(name) else return false
  if earlier.phase is not :running { return exam == earlier }
  (previous, now) = (earlier.timeline.now, earlier.timeline.time_of(reading))
  exam == Exam { ..earlier, timeline: exam.timeline, room: exam.room }
    and exam.timeline.now == now
    and if earlier.timeline.is_restart(reading) or now - previous > exam.policy.silence {
      every second in previous..now { exam.room.covers(exam.policy, second) }
    }
}

spec fn has_new_outage(state: State, was: State, name: Name) -> Bool {
  state.exams.row(name)?.room.outages.size != was.exams.row(name)?.room.outages.size
}

// Whether the daemon has been down since `was`, or a student who was connected is now cut off.
spec fn has_lost_touch(state: State, was: State, name: Name, reading: Reading) -> Bool {
  exam = was.exams.row(name) else return false
  exam.timeline.is_restart(reading)
    or exam.timeline.time_of(reading) - exam.timeline.now > exam.policy.silence
    or any key: SeatKey {
      key.0 == name
        and was.seats.row(key)?.link == :connected
        and state.seats.row(key)?.link == :cut_off
    }
}

// Whether the policy has this student cut off, at the time of this reading.
spec fn is_away(state: State, key: SeatKey, reading: Reading) -> Bool {
  (some(exam), some(seat)) = (state.exams.row(key.0), state.seats.row(key)) else return false
  seat.link is :cut_off
    or (seat.is_sitting()
      and (exam.timeline.is_restart(reading)
        or exam.timeline.time_of(reading) - seat.last_heard > exam.policy.silence))
}

spec fn has_noticed(state: State, was: State, key: SeatKey, reading: Reading) -> Bool {
  (state.seats.row(key)?.link == :cut_off) == is_away(was, key, reading)
}

// Whether each second that this student's clock has counted since `was` is booked as the policy
// says, going by the outages that are listed now.
pub spec fn has_booked(state: State, was: State, key: SeatKey, reading: Reading) -> Bool {
  earlier = was.seats.row(key) else return true
  (some(exam), some(seat)) = (state.exams.row(key.0), state.seats.row(key)) else return false
  every second in earlier.clock.counted..seat.clock.counted {
    seat.clock.booking(second).presence()
      == if earlier.link is :not_arrived {
        Presence.not_arrived
      } else if not is_away(was, key, reading) {
        :connected
      } else if exam.room.covers(exam.policy, second) {
        :cut_off_with_room
      } else if state.is_declared(key, exam.policy, second) {
        :cut_off_declared
      } else {
        :cut_off_alone
      }
  }
}

fn is_silent(seat: Seat, exam: Exam) -> Bool {
  seat.link is :cut_off or exam.timeline.now - seat.last_heard > exam.policy.silence
}

fn ran_out(seat: Seat, student: Name, declarations: Declarations, exam: Exam) -> Seconds? {
  cover = cover_for(declarations, exam, student)
  exam.room.ran_out(seat.clock, seat.last_heard, exam.timeline.now, cover)
}

// Returns those who have arrived, and the keys of those among them who are cut off.
fn call_roll(
  seats: Seats,
  declarations: Declarations,
  exam: Exam,
  was_down: Bool,
) -> (List<Sitter>, List<SeatKey>) {
  claim every key: SeatKey {
    result.1.has(key)
      == (key.0 == exam.name
        and seats.row(key) is some(seat)
        and seat.is_sitting()
        and (was_down or is_silent(seat, exam)))
  }

  claim every sitter in result.0 {
    any key: SeatKey {
      key.0 == exam.name
        and seats.row(key) is some(seat)
        and sitter
          == seat.sitter(seat.is_sitting() and (was_down or is_silent(seat, exam)), sitter.finished)
    }
  }

  var sitters = List<Sitter>(), cut_off = List<SeatKey>()
  for row in seats.all().under(exam.name) {
    invariant every key: SeatKey {
      cut_off.has(key)
        == (not _rest.rows_left().has(key)
          and key.0 == exam.name
          and seats.row(key) is some(seat)
          and seat.is_sitting()
          and (was_down or is_silent(seat, exam)))
    }

    invariant every sitter in sitters {
      any key: SeatKey {
        key.0 == exam.name
          and seats.row(key) is some(seat)
          and sitter == seat.sitter(
            seat.is_sitting() and (was_down or is_silent(seat, exam)),
            sitter.finished,
          )
      }
    }

    seat = row.value()
    if seat.link is :not_arrived { continue }
    if seat.is_sitting() and (was_down or is_silent(seat, exam)) {
      seat_key = row.key()
      sitters.push(seat.sitter(true, ran_out(seat, seat_key.1, declarations, exam)))
      cut_off.push(seat_key)
    } else {
      sitters.push(seat.sitter(false, none))
    }
  }

  (sitters, cut_off)
}

// An outage is noticed some time after it began. A student who came back in between has had those
// seconds counted as their own.
fn rebook(edit seats: Seats, exam: Name, from: Seconds) {
  claim every key: SeatKey {
    if key.0 == exam and (old seats).row(key) is some(was) {
      seats.row(key) is some(seat)
        and seat.has_only_aged(was)
        and seat.link == was.link
        and seat.clock.is_rebooked(was.clock, from)
    } else {
      seats.row(key) == (old seats).row(key)
    }
  }

  keys = seats.all().under(exam).keys()
  for done, key in keys {
    invariant every other: SeatKey {
      if keys[..done].has(other) and (old seats).row(other) is some(was) {
        seats.row(other) is some(seat)
          and seat.has_only_aged(was)
          and seat.link == was.link
          and seat.clock.is_rebooked(was.clock, from)
      } else {
        seats.row(other) == (old seats).row(other)
      }
    }

    _ = seats.update(key, seat => seat.rebook(from))
  }
}

fn count_absences(
  edit seats: Seats,
  keys: [SeatKey],
  decided: Int,
  declarations: Declarations,
  exam: Exam,
) {
  claim every key: SeatKey {
    if keys.has(key) and (old seats).row(key) is some(was) {
      seats.row(key) is some(seat)
        and seat.was_cut_off(was, decided, exact_cover(declarations, exam, key.1))
    } else {
      seats.row(key) == (old seats).row(key)
    }
  }

  for done, key in keys {
    invariant every other: SeatKey {
      if keys[..done].has(other) and (old seats).row(other) is some(was) {
        seats.row(other) is some(seat)
          and seat.was_cut_off(was, decided, exact_cover(declarations, exam, other.1))
      } else {
        seats.row(other) == (old seats).row(other)
      }
    }

    cover = cover_for(declarations, exam, key.1)
    _ = seats.update(key, seat => seat.cut_off(decided, cover))
  }
}
