// A slow timekeeper, written from README.md and NOTES.md, that the real one has to agree with. It
// keeps a mark for each second of each student, and counts marks to answer any question.
import ./account { hms }
import ./exam_clock { Use }
import ./policy { Policy }
import ./sitting { Event, History, Sitting, Subject, Who }

// The stages are physics, the break and maths, in that order.
const break_stage = 1
const finished = 3

fn stage_of(subject: Subject) -> Int {
  if subject is :physics { 0 } else { 2 }
}

data Mark { stage: Int, use: Use, was_away: Bool }

data Declared { students: List<Who>, from: Int, to: Int? }

data Student {
  who: Who,
  heard: Int? = none,
  is_away: Bool = false,
  absences: List<(Int, Int)> = [],  // Those that are over.
  stage: Int = 0,
  extra: [Int; 3] = [0; 3],
  marks: List<Mark> = [],
  answers: Map<Subject, Text> = Map(),
  entered: List<(Int, Subject, Text)> = [],
}

fn Student.used(self, stage: Int) -> Int {
  @marks.count(mark => mark.stage == stage and mark.use is :worked | :rested | :not_restored)
}

fn Student.left(self) -> Int { 60 + @extra[@stage] - @used(@stage) }

fn Student.status(self) -> Text {
  if @stage == finished { return "OK finished" }
  "OK {["section physics", "break", "section maths"][@stage]} {@left()}"
}

// What all the students share.
data Venue {
  policy: Policy,
  now: Int = 0,
  outages: List<(Int, Int)> = [],
  is_out: Bool = false,
  judged_at: Int = 0,  // The second that the latest outage goes by.
  declared: List<Declared> = [],
  has_ended: Bool = false,
}

fn Venue.is_declared(self, who: Who, second: Int) -> Bool {
  @declared.any(outage => {
    outage.students.has(who) and outage.from <= second < (outage.to else @now) + @policy.grace
  })
}

fn Venue.covers(self, second: Int) -> Bool {
  @outages.any(((from, to)) => from <= second < to + @policy.grace)
}

fn Venue.is_share(self, silent: Int, in_use: Int) -> Bool {
  silent > 1 and 100 * silent / in_use >= @policy.room_percent
}

fn Student.mark_until(edit self, until: Int, venue: Venue) {
  while @marks.size < until and @stage < finished {
    use = @next_use(venue)
    @marks.push(Mark { stage: @stage, use, was_away: @is_away })
    if @left() == 0 { @stage += 1 }
  }
}

fn Student.next_use(self, venue: Venue) -> Use {
  if @heard is none { return :waiting }
  if @is_away and venue.covers(@marks.size) { return :restored_room }
  if @is_away and venue.is_declared(@who, @marks.size) { return :restored_declared }
  if @stage == break_stage { return :rested }
  if not @is_away { return :worked }
  allowance_used = @marks.count(mark => mark.use is :restored_own)
  if allowance_used < venue.policy.allowance { :restored_own } else { :not_restored }
}

// An absence in an outage belongs to the room, unless a stage that has closed was charged for it.
fn Student.look_back(edit self, venue: Venue) {
  for second, edit mark in @marks {
    if mark.was_away
        and venue.covers(second)
        and (mark.stage == @stage or mark.use is :restored_own | :restored_declared) {
      mark.use = :restored_room
    }
  }
}

// A declaration gives back what it can, and the open section then uses any allowance that there is.
fn Student.hear_declaration(edit self, venue: Venue) {
  for second, edit mark in @marks {
    if mark.was_away
        and mark.use is not :restored_room
        and venue.is_declared(@who, second)
        and (mark.stage == @stage or mark.use is :restored_own) {
      mark.use = :restored_declared
    }
  }

  var allowance = venue.policy.allowance - @marks.count(mark => mark.use is :restored_own)
  for edit mark in @marks {
    if allowance > 0 and mark.use is :not_restored and mark.stage == @stage {
      mark.use = :restored_own
      allowance -= 1
    }
  }
}

fn Student.lost_in_closed_sections(self, from: Int, to: Int) -> Int {
  var lost = 0
  for second, mark in @marks {
    if from <= second < to and mark.use is :not_restored and mark.stage < @stage { lost += 1 }
  }

  lost
}

data Model { venue: Venue, students: List<Student> = Who.all.map(who => Student { who }) }

// Whether the last section had run out by then, were there no outages but the venue's.
fn Student.had_run_out(self, second: Int, venue: Venue) -> Bool {
  if not @is_away { return false }
  var without = copy self
  while without.marks.size > (@heard else 0)
      and without.marks.last()?.use == :restored_room
      and not venue.covers(without.marks.size - 1) {
    _ = without.marks.pop()
  }

  without.mark_until(second, venue)
  without.stage == finished and without.marks.size <= second
}

fn Student.was_sitting(self, second: Int, venue: Venue) -> Bool {
  @heard is not none
    and not @had_run_out(second, venue)
    and @marks.get(second)?.use != :waiting
    and (@stage < finished or second < @marks.size)
}

// Whether a terminal that was last heard from at `death` left the room's share cut off.
fn Model.is_fatal(self, death: Int, lately: Int, last_out: Int) -> Bool {
  in_use = @students.filter(student => student.was_sitting(death, @venue))
  silent = in_use.count(student => {
    student.is_away
      or student.absences.any(
        ((from, to)) => (from >= lately or from <= death < to) and to > last_out
      )
  })

  @venue.is_share(silent, in_use.size)
}

fn Model.pass(edit self, seconds: Int, is_restart: Bool) {
  (silence, previous, now) = (@venue.policy.silence, @venue.now, @venue.now + seconds)
  was_down = is_restart or seconds > silence
  last_out = @venue.outages.last()?.1 else 0
  ongoing = if @venue.is_out { @venue.outages.pop() } else { none }
  lately = previous - 2 * silence
  var deaths = List<Int>()
  for edit student in @students {
    heard = student.heard else continue
    if student.stage == finished { continue }
    if not student.is_away and (was_down or now - heard > silence) {
      student.is_away = true
      deaths.push(heard)
    }
  }

  @venue.now = now
  fatal = deaths.filter(death => was_down or @is_fatal(death, lately, last_out))
  if ongoing is none { @venue.judged_at = fatal.min() else previous }
  var in_use = 0, silent = List<Int>()
  for student in @students {
    heard = student.heard else continue
    if student.stage == finished or student.had_run_out(@venue.judged_at, @venue) { continue }
    in_use += 1
    if student.is_away {
      silent.push(heard)
    } else if student.absences.last_where(((from, to)) => from >= lately and to > last_out)
        is some(absence) {
      silent.push(absence.0)
    }
  }

  @venue.is_out = was_down
    or if ongoing is none { not fatal.is_empty() } else { @venue.is_share(silent.size, in_use) }

  if @venue.is_out or ongoing is not none {
    from = ongoing?.0 else silent.filter(heard => heard >= lately).min() else previous
    @venue.outages.push((from, now))
  }

  for edit student in @students {
    if @venue.is_out { student.look_back(@venue) }
    if student.is_away { student.mark_until(now - 2 * silence, @venue) }
  }
}

fn Model.play(edit self, event: Event) -> Text {
  match event {
    :pass(seconds) | :restart(seconds) => {
      @pass(seconds, event is :restart(_))
      ""
    }
    :sign_in(who) | :check_in(who) | :answer(who, _, _) | :list_answers(who, _) | :submit(who, _) =>
      @students[Int(who)].ask(event, @venue)
    :extra(who, subject, seconds) => {
      edit student = @students[Int(who)]
      stage = stage_of(subject)
      var by_now = copy student
      by_now.mark_until(@venue.now, @venue)
      if stage < by_now.stage or by_now.used(stage) >= 60 + seconds { return "refused" }
      student.extra[stage] = seconds
      "done"
    }
    :enter(who, subject, choice) => {
      edit student = @students[Int(who)]
      var by_now = copy student
      by_now.mark_until(@venue.now, @venue)
      is_open = student.stage == stage_of(subject) and by_now.stage == student.stage
      if student.heard is none or not is_open { return "refused" }
      student.answers[subject] = choice
      student.entered.push((@venue.now, subject, choice))
      "done"
    }
    :declare(named, start, end) => {
      from = start else @venue.now
      if @venue.has_ended or from > @venue.now { return "refused" }
      if end is some(to) and not (from < to <= @venue.now) { return "refused" }
      students = Who.all.filter(who => named.is_empty() or named.has(who))
      @venue.declared.push(Declared { students, from, to: end })
      var shown = "declared outage {@venue.declared.size}\n"
      for who in students {
        edit student = @students[Int(who)]
        student.hear_declaration(@venue)
        lost = student.lost_in_closed_sections(from, (end else @venue.now) + @venue.policy.grace)
        if lost > 0 { shown.add("{who.name} {hms(lost)} too late\n") }
      }

      shown
    }
    :lift(number) => {
      edit outage = @venue.declared.get(number - 1) else return "refused"
      if @venue.has_ended or outage.to is not none { return "refused" }
      outage.to = @venue.now
      "done"
    }
    :end => {
      @venue.has_ended = true
      for edit student in @students {
        student.mark_until(@venue.now, @venue)
        student.stage = finished
      }

      "done"
    }
  }
}

fn Student.ask(edit self, event: Event, venue: Venue) -> Text {
  @mark_until(venue.now, venue)
  if @is_away and @heard is some(heard) { @absences.push((heard, venue.now)) }
  (@heard, @is_away) = (venue.now, false)
  match event {
    :answer(_, subject, _) | :submit(_, subject) if stage_of(subject) > @stage =>
      return "ERR not_open_yet"
    :answer(_, subject, choice) if stage_of(subject) == @stage => @answers[subject] = choice
    :answer(_, subject, choice) if @answers.get(subject) != choice => return "ERR closed"
    :submit(_, subject) if stage_of(subject) == @stage => @stage += 1
    :list_answers(_, subject) => {
      choice = @answers.get(subject) else ""
      return if choice == "" { "OK answers" } else { "OK answers 1={choice}" }
    }
    else => {}
  }

  @status()
}

fn compare(history: History) -> Model {
  var sitting = Sitting(history.policy), model = Model { venue: Venue { policy: history.policy } }
  for event in history.events {
    expect (event, sitting.play(event)) == (event, model.play(event))
  }

  expect sitting.outages() == model.venue.outages
  for who in Who.all {
    clock = sitting.seat(who.name).clock
    booked = clock.ledger.flat_map(
      entry => List.filled(entry.seconds, (Int(entry.stage), clock.shown_use(entry)))
    )
    expect booked == model.students[Int(who)].marks.map(mark => (mark.stage, mark.use))
    entered: List<(Int, Subject, Text)> = sitting.state.entered_for(("mock", who.name))
      .map(answer => (answer.at, Subject.all[answer.section], answer.choice))
    expect entered == model.students[Int(who)].entered
  }

  model
}

test "every reply, outage and ledger of a whole exam agrees with the model" (seed: u32) {
  _ = compare(History(seed))
}

test "so does an exam with declared outages" (seed: u32) {
  _ = compare(History.with_declarations(seed))
}

test "so does an exam with entered answers" (seed: u32) { _ = compare(History.with_slips(seed)) }

test "in those exams, deadlines, breaks, submissions and extra time do meet outages" {
  var met = Set<Text>()
  for seed in 0..20 {
    model = compare(History(u32(seed)))
    for student in model.students {
      for second, mark in student.marks {
        if not model.venue.covers(second) { continue }
        if mark.use is :restored_room and mark.stage == break_stage { met.add("break") }
        if mark.use is :restored_room and student.used(mark.stage) > 60 { met.add("extra time") }
        if student.marks.get(second + 1) is some(next) and next.stage > mark.stage {
          has_run_out = student.used(mark.stage) == 60 + student.extra[mark.stage]
          met.add(if has_run_out { "deadline" } else { "submission" })
        }
      }
    }
  }

  expect met.keys().sorted() == ["break", "deadline", "extra time", "submission"]
}

test "declared outages do meet breaks, the room's outages, working terminals and closed sections" {
  var met = Set<(Use, Bool)>()
  for seed in 0..20 {
    model = compare(History.with_declarations(u32(seed)))
    for student in model.students {
      for second, mark in student.marks {
        if model.venue.is_declared(student.who, second) {
          met.add((mark.use, mark.stage == break_stage))
        }
      }
    }
  }

  expect met.has((:restored_declared, true))
  for use in [Use.restored_declared, :restored_room, :worked, :not_restored] {
    expect met.has((use, false))
  }
}
