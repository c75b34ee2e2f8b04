// The supervisor's account of the clocks. Each time is a length, or is measured from the exam's
// start.
import time
import unicode { Align, format_table }
import ./declaration { Declaration }
import ./exam { Exam }
import ./exam_clock { ExamClock, Seconds, Stage, Use }
import ./plan { Name }
import ./seat { Seat }
import ./state { Entered }

table label(use: Use) -> Str {
  :waiting           => "waiting"
  :worked            => "worked"
  :rested            => "break"
  :restored_room     => "restored:room"
  :restored_declared => "restored:declared"
  :restored_own      => "restored:own"
  :not_restored      => "not-restored"
}

// A line for each student. Its times, from `waiting` on, add up to the exam's time, or to when the
// student finished.
pub fn of_room(exam: Exam, seats: [(Name, Seat)], declarations: [Declaration]) -> Text {
  var titles: List<Text> = ["student", "link", "stage", "left"]
  for use in Use.all { titles.push(label(use)) }
  titles.push("undecided")

  var rows: List<List<Text>> = [titles]
  for (student, seat) in seats {
    (clock, undecided) = up_to_now(exam, seat)
    var row: List<Text> = match clock.stages.get(clock.current) {
      some(stage) => [student, seat.link.name, stage_name(exam, stage), hms(stage.left())]
      none => [student, "-", "finished", "-"]
    }

    for use in Use.all { row.push(hms(clock.total(use))) }
    row.push(hms(undecided))
    rows.push(row)
  }

  alignments = List.filled_by(titles.size, column => if column < 3 { Align.left } else { :right })
  paragraphs([
    heading(exam),
    format_table(rows, alignments),
    outages(exam),
    declared_outages(exam, declarations, none),
  ])
}

// Everything that happened to one student's clock, in order, and what was entered for them.
pub fn of_student(
  exam: Exam,
  student: Name,
  seat: Seat,
  entered: [Entered],
  declarations: [Declaration],
) -> Text {
  sign_ins = "{student}: {seat.session.with_noun("sign-in", "sign-ins")}, last terminal {seat.terminal else "none"}\n"
  paragraphs([
    heading(exam),
    sign_ins,
    stages(exam, seat),
    ledger(exam, seat),
    approvals(exam, seat),
    entered_answers(exam, entered),
    declared_outages(exam, declarations, student),
  ])
}

// A student's clock as the account shows it, and how many seconds after it are undecided.
fn up_to_now(exam: Exam, seat: Seat) -> (ExamClock, Int) {
  var clock = copy seat.clock
  if seat.link is :not_arrived { clock.count(exam.timeline.now, :not_arrived) }
  undecided = if clock.is_finished() { 0 } else { exam.timeline.now - clock.counted }
  (clock, undecided)
}

// The line that comes first while nothing can be saved, when the rest shows only the last save.
pub fn warning(exam: Exam) -> Text {
  "warning: nothing has been saved since {hms(exam.timeline.now)}\n"
}

fn heading(exam: Exam) -> Text {
  (policy, started) =
    (exam.policy, time.format(Moment.from_seconds(exam.timeline.started.seconds())))
  progress: Text = match exam.phase {
    :loaded => "not started"
    :running => "started {started}, running for {hms(exam.timeline.now)}"
    :ended => "started {started}, ended after {hms(exam.timeline.now)}"
  }

  """
    {exam.name}: {progress}
    policy: silence {hms(policy.silence)}, allowance {hms(policy.allowance)}, room {policy.room_percent}%, grace {hms(policy.grace)}

    """
}

fn outages(exam: Exam) -> Text {
  var rows = List<List<Text>>()
  for position, outage in exam.room.outages {
    is_ongoing =
      exam.phase is :running and exam.room.is_out and position == exam.room.outages.size - 1
    to: Text = if is_ongoing { "now" } else { hms(outage.to) }
    rows.push(["{position + 1}", hms(outage.from), to, hms(outage.daemon_down)])
  }

  titled(["room-outage", "from", "to", "daemon-down"], rows)
}

fn declared_outages(exam: Exam, declarations: [Declaration], only_for: Name?) -> Text {
  var rows = List<List<Text>>()
  for position, outage in declarations {
    if only_for is some(student) and not outage.applies_to(student) { continue }

    // One that was never lifted ends with the exam, whose time then stops.
    is_open = outage.to is none and exam.phase is :running
    to: Text = if is_open { "now" } else { hms(outage.to else exam.timeline.now) }
    students: Text = if outage.students.is_empty() {
      "(all)"
    } else {
      outage.students.keys().join(",")
    }

    rows.push([
      "{position + 1}",
      hms(outage.from),
      to,
      hms(outage.declared_at),
      students,
      outage.reason,
    ])
  }

  titled(["declared-outage", "from", "to", "declared", "students", "reason"], rows)
}

fn stages(exam: Exam, seat: Seat) -> Text {
  var rows = List<List<Text>>()
  for stage in seat.clock.stages {
    rows.push([stage_name(exam, stage), hms(stage.limit), hms(stage.extra), hms(stage.used)])
  }

  titled(["stage", "limit", "extra", "used"], rows)
}

fn ledger(exam: Exam, seat: Seat) -> Text {
  (clock, undecided) = up_to_now(exam, seat)
  var rows = List<List<Text>>(), from = 0
  for run in clock.ledger.chunks_by(entry => (entry.stage, clock.shown_use(entry))) {
    (stage, use) = (stage_name(exam, clock.stages[run[0].stage]), clock.shown_use(run[0]))
    seconds = run.sum(entry => entry.seconds)
    rows.push([hms(from), hms(from + seconds), hms(seconds), stage, label(use)])
    from += seconds
  }

  if undecided > 0 {
    rows.push([hms(from), hms(from + undecided), hms(undecided), "-", "undecided"])
  }

  titled(["from", "to", "length", "stage", "use"], rows)
}

fn approvals(exam: Exam, seat: Seat) -> Text {
  var rows = List<List<Text>>()
  for approval in seat.approvals {
    section = exam.sections[approval.section].name
    rows.push([hms(approval.at), section, hms(approval.extra), approval.reason])
  }

  titled(["approved", "section", "extra", "reason"], rows)
}

fn entered_answers(exam: Exam, entered: [Entered]) -> Text {
  var rows = List<List<Text>>()
  for answer in entered {
    section = exam.sections[answer.section].name
    rows.push([hms(answer.at), section, "{answer.question}", answer.choice])
  }

  titled(["entered", "section", "question", "choice"], rows)
}

fn stage_name(exam: Exam, stage: Stage) -> Text {
  if stage.is_break { "(break)" } else { exam.sections[stage.section].name }
}

// A table with no rows is left out.
fn titled(take titles: List<Text>, take rows: List<List<Text>>) -> Text {
  if rows.is_empty() { return "" }
  rows.insert(0, titles)
  format_table(rows, [])
}

fn paragraphs(texts: [Text]) -> Text { texts.filter(text => text != "").join("\n") }

pub fn hms(seconds: Int) -> Text {
  "{seconds / 3_600}:{(seconds / 60 % 60).zero_pad(2)}:{(seconds % 60).zero_pad(2)}"
}

expect hms(0) == "0:00:00" and hms(90_061) == "25:01:01"

// Reads a time as the account writes it.
pub fn parse_hms(text: Str) -> Seconds? {
  [hours, minutes, seconds] = text.split(':').list() else return none
  past_the_hour = (try parse_sixtieths(minutes)) * 60 + (try parse_sixtieths(seconds))
  whole_hours = try Int.of(try hours.to_u64())
  (try whole_hours.checked_mul(3_600)).checked_add(past_the_hour)
}

fn parse_sixtieths(digits: Str) -> Int? {
  number = try digits.to_u64()
  if digits.size == 2 and number < 60 { Int(number) } else { none }
}

test "a time is read as it's written" (seconds: Seconds) {
  expect parse_hms(hms(seconds)) == seconds
}

test "anything else isn't a time" {
  text = each(
    "",
    "90",
    "1:30",
    "0:0:00:00",
    ":00:00",
    "0:1:00",
    "0:00:000",
    "0:60:00",
    "0:00:60",
    "-0:00:01",
    "+0:00:01",
    "0:+1:00",
    " 0:00:01",
    "2562047788015215:30:08",
    "99999999999999999999:00:00",
  )
  expect parse_hms(text) is none
}
