// The supervisor's orders that change the saved data. Nothing here waits or reads the time.
import ./account
import ./declaration { Declaration }
import ./exam { Exam }
import ./orders { Change, Declare, Extra, Slip, latest_exam, running_exam }
import ./plan { Name, Plan }
import ./policy { Policy }
import ./queries
import ./refused { Refused }
import ./seat { Approval, Seat, new_code }
import ./state { AnswerKey, Entered, EnteredKey, SeatKey, State, cover_for, exact_cover }
import ./timekeeping { catch_up, has_only_aged }
import ./timeline { Reading, Timeline }
import ./validity { fits, is_valid }

// Returns what the supervisor is shown. The caller has to discard the edits of a refused change.
pub fn carry_out(edit state: State, change: Change, policy: Policy, reading: Reading) -> Text
    fails Refused {
  claim if succeeds and change is not :enter(_) {
    is_fair_order(state, old state, change is :declare(_))
  }

  // Entering an answer changes just that one, and only time acts on the clocks and connections.
  claim if succeeds and change is :enter(slip) {
    has_entered(state, old state, slip)
      and keeps_exams(state, old state, may_restore: false)
      and every key: SeatKey { has_only_aged(state, old state, key) }
  }

  // An order is carried out at the time that was read for it.
  claim if succeeds
      and is_valid(old state)
      and (old state).latest_exam() is some(was)
      and was.phase is :running {
    state.exams.row(was.name)?.timeline.now == was.timeline.time_of(reading)
  }

  catch_up(edit state, reading)
  prove is_fair_order(state, old state, may_restore: false)
  match change {
    :load(plan) => load(edit state, plan, policy, reading)
    :start => start(edit state, reading)
    :extra(extra) => approve(edit state, extra)
    :enter(slip) => enter(edit state, slip)
    :declare(order) => declare(edit state, order)
    :lift(number) => lift(edit state, number)
    :end => end(edit state)
  }
}

// No order but `enter` changes an answer, or records one as entered.
spec fn is_fair_order(state: State, was: State, may_restore: Bool) -> Bool {
  identical(state.answers, was.answers)
    and identical(state.entered, was.entered)
    and keeps_exams(state, was, may_restore)
}

// No order takes a seat from its terminal, opens a closed section or takes back a declaration.
spec fn keeps_exams(state: State, was: State, may_restore: Bool) -> Bool {
  keeps_seats(state, was, may_restore)
    and every name: Name {
      keeps_declarations(state.declarations_in(name), was.declarations_in(name))
    }
    and if is_valid(was) { is_valid(state) }
}

spec fn keeps_seats(state: State, was: State, may_restore: Bool) -> Bool {
  every key: SeatKey {
    if was.seats.row(key) is some(earlier) {
      state.seats.row(key) is some(seat)
        and seat.session == earlier.session
        and seat.clock.keeps_progress(earlier.clock)
        and (may_restore or seat.clock.follows(earlier.clock))
    }
  }
}

// Each keeps its number, and can only change by being given the end that it lacked.
spec fn keeps_declarations(all: [Declaration], was: [Declaration]) -> Bool {
  all.size >= was.size and every position, earlier in was {
    identical(all[position], Declaration { ..earlier, to: earlier.to else all[position].to })
  }
}

fn load(edit state: State, plan: Plan, policy: Policy, reading: Reading) -> Text {
  claim if succeeds { is_fair_order(state, old state, may_restore: false) }

  if state.exams.has(plan.name) { fail Refused.name_taken(plan.name) }

  if state.latest_exam() is some(latest) and latest.phase is not :ended {
    fail Refused.not_ended(latest.name)
  }

  exam = Exam { name: plan.name, sections: plan.sections, policy, timeline: Timeline(reading) }
  for student in plan.students {
    invariant every key: SeatKey {
      state.seats.row(key) == (old state).seats.row(key)
        or (key.0 == plan.name and state.seats.row(key) is some(seat) and fits(seat, exam))
    }

    state.seats.insert((plan.name, student), Seat(new_code(), exam.new_clock()))
  }

  state.exams.insert(plan.name, exam)
  state.latest = plan.name
  queries.codes(state)
}

fn start(edit state: State, reading: Reading) -> Text {
  claim if succeeds { is_fair_order(state, old state, may_restore: false) }

  exam = latest_exam(state)
  if exam.phase is not :loaded { fail Refused.too_late_to_start(exam.name, exam.phase) }

  state.exams.put(exam.name, Exam { ..exam, phase: :running, timeline: Timeline(reading) })
  "{exam.name} has started\n"
}

fn approve(edit state: State, extra: Extra) -> Text {
  claim if succeeds { is_fair_order(state, old state, may_restore: false) }
  claim identical(state.exams, old state.exams)

  // Setting extra time closes nothing.
  claim every key: SeatKey {
    state.seats.row(key)?.clock.current == (old state).seats.row(key)?.clock.current
  }

  exam = latest_exam(state)
  section =
    exam.find_section(extra.section) else fail Refused.no_such_section(exam.name, extra.section)
  key: SeatKey = (exam.name, extra.student)
  var seat = state.seats.get(key) else fail Refused.no_such_student(exam.name, extra.student)
  approval = Approval { at: exam.timeline.now, section, extra: extra.seconds, reason: extra.reason }
  seat.approve(approval, cover_for(state.declarations, exam, extra.student)) catch refusal {
    fail match refusal {
      :section_closed => Refused.section_closed(extra.student, extra.section)
      :already_used => Refused.time_used(extra.student)
      :undecided => Refused.undecided(extra.student, extra.section)
    }
  }

  state.seats.put(key, seat)
  "{extra.student} has {extra.seconds} extra seconds in {extra.section}\n"
}

fn enter(edit state: State, slip: Slip) -> Text {
  claim if succeeds { has_entered(state, old state, slip) } else { identical(state, old state) }
  claim identical(state, State { ..old state, answers: state.answers, entered: state.entered })

  // It's taken just when the exam is running, and the question's section is open for that student.
  claim succeeds
    == ((old state).latest_exam() is some(latest)
      and latest.phase is :running
      and (old state).seats.row((latest.name, slip.student)) is some(sitter)
      and latest.find_section(slip.section) is some(found)
      and slip.question <= latest.sections[found].questions
      and sitter.standing(found) is :open
      and not sitter.closes_by(
        found,
        latest.timeline.now,
        cover_for(old state.declarations, latest, slip.student),
      ))

  exam = running_exam(state)
  key: SeatKey = (exam.name, slip.student)
  seat = state.seats.get(key) else fail Refused.no_such_student(exam.name, slip.student)
  section =
    exam.find_section(slip.section) else fail Refused.no_such_section(exam.name, slip.section)
  if slip.question > exam.sections[section].questions {
    fail Refused.no_such_question(slip.section, slip.question)
  }

  if seat.link is :not_arrived { fail Refused.not_arrived(slip.student) }
  match seat.standing(section) {
    :not_open_yet => fail Refused.not_reached(slip.student, slip.section)
    :closed => fail Refused.section_closed(slip.student, slip.section)
    :open => {}
  }

  // A silent student's clock is behind, so it can show a section as open after its deadline.
  // Those seconds may yet be restored.
  if seat.closes_by(section, exam.timeline.now, cover_for(state.declarations, exam, slip.student)) {
    fail Refused.undecided(slip.student, slip.section)
  }

  state.answers.put((exam.name, slip.student, section, slip.question), slip.choice)
  state.entered.insert((exam.name, slip.student, state.entered.count_under(key)), Entered {
    at: exam.timeline.now,
    section,
    question: slip.question,
    choice: slip.choice,
  })

  "entered {slip.student} {slip.section} {slip.question} {slip.choice}\n"
}

// Whether the slip's answer alone has changed, in a section that's open, and is recorded next for
// that student, with the exam's time.
spec fn has_entered(state: State, was: State, slip: Slip) -> Bool {
  exam = state.latest_exam() else return false
  section = exam.sections.find_where(each => each.name == slip.section) else return false
  key: SeatKey = (exam.name, slip.student)
  slot: AnswerKey = (exam.name, slip.student, section, slip.question)
  line: EnteredKey = (exam.name, slip.student, was.entered.count_under(key))
  state.seats.row(key)?.standing(section) == :open
    and state.answers.row(slot) == slip.choice
    and state.answers.differs_only_at(was.answers, slot)
    and was.entered.row(line) is none
    and state.entered.row(line)
      == Entered { at: exam.timeline.now, section, question: slip.question, choice: slip.choice }
    and state.entered.differs_only_at(was.entered, line)
}

fn declare(edit state: State, order: Declare) -> Text {
  claim if succeeds { is_fair_order(state, old state, may_restore: true) }
  claim identical(state.exams, old state.exams)

  // It's taken just when the exam is running, the students are known and the times have come.
  claim succeeds
    == ((old state).latest_exam() is some(latest)
      and latest.phase is :running
      and order.students.all(name => (old state).seats.has((latest.name, name)))
      and (order.from else 0) <= latest.timeline.now
      and if order.to is some(end) {
        (order.from else latest.timeline.now) < end <= latest.timeline.now
      })

  // It's listed next, as it was ordered, and its students alone get back what was counted.
  claim if succeeds and (old state).latest_exam() is some(latest) {
    listed = state.declarations_in(latest.name)
    listed.size == (old state).declarations_in(latest.name).size + 1
      and listed.last() is some(added)
      and (added.from, added.to) == (order.from else latest.timeline.now, order.to)
      and identical(added.students, order.students)
      and every key: SeatKey { has_restored(state, old state, key, latest, added) }
  }

  exam = running_exam(state)
  for student in order.students {
    if not state.seats.has((exam.name, student)) {
      fail Refused.no_such_student(exam.name, student)
    }
  }

  now = exam.timeline.now
  from = order.from else now
  if max(from, order.to else now) > now { fail Refused.in_the_future }
  if order.to is some(to) and to <= from { fail Refused.ends_too_soon }

  outage = Declaration {
    from,
    to: order.to,
    declared_at: now,
    students: order.students,
    reason: order.reason,
  }

  restore_declared(edit state, exam, outage)
  var all = state.declarations_in(exam.name)
  all.push(outage)
  number = all.size
  state.declarations.put(exam.name, all)
  "declared outage {number}\n{too_late(state, exam, outage)}"
}

// Gives a new declaration's students back the seconds of it that have already been counted.
fn restore_declared(edit state: State, exam: Exam, outage: Declaration) {
  claim every key: SeatKey { has_restored(state, old state, key, exam, outage) }

  span = outage.span(exam.policy)
  keys = state.seats.all().under(exam.name).keys()
  for done, key in keys {
    invariant every other: SeatKey {
      if keys[..done].has(other) {
        has_restored(state, old state, other, exam, outage)
      } else {
        state.seats.row(other) == (old state.seats).row(other)
      }
    }

    if outage.applies_to(key.1) {
      _ = state.seats.update(key, seat => seat.restore_declared(span))
    }
  }
}

spec fn has_restored(
  state: State,
  was: State,
  key: SeatKey,
  exam: Exam,
  outage: Declaration,
) -> Bool {
  if key.0 == exam.name and outage.applies_to(key.1) and was.seats.row(key) is some(earlier) {
    state.seats.row(key) is some(seat) and seat.is_restored(earlier, outage.exact_span(exam.policy))
  } else {
    state.seats.row(key) == was.seats.row(key)
  }
}

fn too_late(state: State, exam: Exam, outage: Declaration) -> Text {
  span = outage.span(exam.policy)
  var lines = ""
  for row in state.seats.all().under(exam.name) {
    (_, student) = row.key()
    if not outage.applies_to(student) { continue }
    lost = row.value().clock.lost_for_good(span.from, span.to)
    if lost > 0 { lines.add("{student} {account.hms(lost)} too late\n") }
  }

  lines
}

fn lift(edit state: State, number: Int) -> Text {
  claim if succeeds { is_fair_order(state, old state, may_restore: false) }

  // It ends that declaration now, and takes nothing from any clock.
  claim if succeeds and (old state).latest_exam() is some(latest) {
    state.declarations_in(latest.name).get(number - 1)?.to == latest.timeline.now
  }

  claim identical(state.seats, old state.seats)

  exam = running_exam(state)
  var all = state.declarations_in(exam.name)
  if number < 1 or number > all.size { fail Refused.no_such_declaration(exam.name, number) }

  edit outage = all[number - 1]
  if outage.to is not none { fail Refused.declaration_ended(number) }
  outage.to = exam.timeline.now
  state.declarations.put(exam.name, all)
  "lifted outage {number}\n"
}

fn end(edit state: State) -> Text {
  claim if succeeds { is_fair_order(state, old state, may_restore: false) }

  claim if succeeds and (old state).latest_exam() is some(latest) {
    state.exams.row(latest.name) == Exam { ..latest, phase: :ended }
  }

  exam = latest_exam(state)
  if exam.phase is :ended { fail Refused.already_ended(exam.name) }
  keys = state.seats.all().under(exam.name).keys()
  for done, key in keys {
    invariant every other: SeatKey {
      if keys[..done].has(other) and (old state).seats.row(other) is some(was) {
        state.seats.row(other) is some(seat)
          and seat.has_ended(was, exam.timeline.now, exact_cover(state.declarations, exam, other.1))
      } else {
        state.seats.row(other) == (old state).seats.row(other)
      }
    }

    cover = cover_for(state.declarations, exam, key.1)
    _ = state.seats.update(key, seat => seat.end(exam.timeline.now, cover))
  }

  state.exams.put(exam.name, Exam { ..exam, phase: :ended })
  "{exam.name} has ended\n"
}
