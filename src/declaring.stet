// The supervisor's `declare` and `lift`, and the time that a declaration gives back.
import ./account
import ./declaration { Declaration }
import ./exam { Exam }
import ./orders { Declare, running_exam }
import ./refused { Refused }
import ./safeguards { keeps_answers, takes_nothing_back }
import ./state { SeatKey, State }

pub fn declare(edit state: State, order: Declare) -> Text {
  claim if succeeds {
    keeps_answers(state, old state) and takes_nothing_back(state, old state, may_restore: true)
  }

  claim identical(state.exams, old state.exams)

  // It's taken just when the exam is running, the students are known and the times have come.
  claim succeeds
    == ((old state).latest_exam() is some(latest)
      and latest.phase is :running
      and order.students.all(name => (old state).seats.has((latest.name, name)))
      and (order.from else 0) <= latest.timeline.now
      and if order.to is some(end) {
        (order.from else latest.timeline.now) < end <= latest.timeline.now
      })

  // It's listed next, as it was ordered, and its students alone get back what was counted.
  claim if succeeds and (old state).latest_exam() is some(latest) {
    listed = state.declarations_in(latest.name)
    listed.size == (old state).declarations_in(latest.name).size + 1
      and listed.last() is some(added)
      and (added.from, added.to) == (order.from else latest.timeline.now, order.to)
      and identical(added.students, order.students)
      and every key: SeatKey { has_restored(state, old state, key, latest, added) }
  }

  exam = running_exam(state)
  for student in order.students {
    if not state.seats.has((exam.name, student)) {
      fail Refused.no_such_student(exam.name, student)
    }
  }

  now = exam.timeline.now
  from = order.from else now
  if max(from, order.to else now) > now { fail Refused.in_the_future }
  if order.to is some(to) and to <= from { fail Refused.ends_too_soon }

  outage = Declaration {
    from,
    to: order.to,
    declared_at: now,
    students: order.students,
    reason: order.reason,
  }

  restore_declared(edit state, exam, outage)
  var all = state.declarations_in(exam.name)
  all.push(outage)
  number = all.size
  state.declarations.put(exam.name, all)
  "declared outage {number}\n{too_late(state, exam, outage)}"
}

// Gives a new declaration's students back the seconds of it that have already been counted.
fn restore_declared(edit state: State, exam: Exam, outage: Declaration) {
  claim every key: SeatKey { has_restored(state, old state, key, exam, outage) }

  span = outage.span(exam.policy)
  keys = state.seats.all().under(exam.name).keys()
  for done, key in keys {
    invariant every other: SeatKey {
      if keys[..done].has(other) {
        has_restored(state, old state, other, exam, outage)
      } else {
        state.seats.row(other) == (old state.seats).row(other)
      }
    }

    if outage.applies_to(key.1) {
      _ = state.seats.update(key, seat => seat.restore_declared(span))
    }
  }
}

spec fn has_restored(
  state: State,
  was: State,
  key: SeatKey,
  exam: Exam,
  outage: Declaration,
) -> Bool {
  if key.0 == exam.name and outage.applies_to(key.1) and was.seats.row(key) is some(earlier) {
    state.seats.row(key) is some(seat) and seat.is_restored(earlier, outage.exact_span(exam.policy))
  } else {
    state.seats.row(key) == was.seats.row(key)
  }
}

fn too_late(state: State, exam: Exam, outage: Declaration) -> Text {
  span = outage.span(exam.policy)
  var lines = ""
  for row in state.seats.all().under(exam.name) {
    (_, student) = row.key()
    if not outage.applies_to(student) { continue }
    lost = row.value().clock.lost_for_good(span.from, span.to)
    if lost > 0 { lines.add("{student} {account.hms(lost)} too late\n") }
  }

  lines
}

pub fn lift(edit state: State, number: Int) -> Text {
  claim if succeeds {
    keeps_answers(state, old state) and takes_nothing_back(state, old state, may_restore: false)
  }

  // It ends that declaration now, and takes nothing from any clock.
  claim if succeeds and (old state).latest_exam() is some(latest) {
    state.declarations_in(latest.name).get(number - 1)?.to == latest.timeline.now
  }

  claim identical(state.seats, old state.seats)

  exam = running_exam(state)
  var all = state.declarations_in(exam.name)
  if number < 1 or number > all.size { fail Refused.no_such_declaration(exam.name, number) }

  edit outage = all[number - 1]
  if outage.to is not none { fail Refused.declaration_ended(number) }
  outage.to = exam.timeline.now
  state.declarations.put(exam.name, all)
  "lifted outage {number}\n"
}
