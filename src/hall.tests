// Helpers that take students a, b, c and d through an exam second by second, against the real main
// on a simulated machine.
import server/scenarios { main_host, run_command, wait }
import ./center { Desk, sit, supervise }
import ./main

// Each terminal checks in every second, except between the two times of one of its absences.
pub data Hall {
  absences: List<(Text, Int, Int)>,
  started: MonotonicTime,
  desks: Map<Text, Desk> = Map(),
  next_second: Int = 0,
}

pub fn with_hall(sections: Str, absences: List<(Text, Int, Int)>, scene: fn(edit Hall)) {
  with_policy("--allowance 30s --grace 20s", sections, absences, scene)
}

pub fn with_policy(
  options: Str,
  sections: Str,
  absences: List<(Text, Int, Int)>,
  scene: fn(edit Hall),
) {
  exam = `{"name": "mock", "students": ["a", "b", "c", "d"], "sections": [` + sections + "]}"
  scenarios.run(main.main, autostart: false, files: [("exam.json", exam)], () => {
    main_host().start_service("serve {options}")
    wait(1s)
    _ = supervise("load exam.json")
    expect refusal_of("declare --reason x") == (1, "mock isn't running")
    _ = supervise("start")
    var hall = Hall { absences, started: Clock.monotonic() }
    scene(edit hall)
  })
}

pub fn Hall.run_to(edit self, end: Int) {
  for now in @next_second..=end {
    wait(@started + 1s * now - Clock.monotonic())
    for student in ["a", "b", "c", "d"] {
      if @absences.any(((who, from, to)) => who == student and from < now < to) { continue }
      if not @desks.has(student) { @desks[student] = sit(student) }
      expect @desks[student].ask("CHECKIN").starts_with("OK ")
    }
  }

  @next_second = end + 1
}

// The seconds left in each student's reply at 300 s.
pub fn Hall.left(edit self, stage: Str = "section p") -> List<Int> {
  @run_to(300)
  ["a", "b", "c", "d"].map(student => {
    @desks[student].last_reply.trim_prefix("OK {stage} ").to_int() else panic("another stage")
  })
}

pub fn refusal_of(command: Str) -> (Int, Text) {
  outcome = run_command(command)
  (outcome.exit_code, outcome.stderr.trim_prefix("timekeeper: ").trim())
}

// The rows of the report's table whose first title is this one, with single spaces.
pub fn rows_under(title: Str, command: Str) -> List<Text> {
  report = supervise(command)
  paragraph =
    report.split_text("\n\n").first_where(text => text.starts_with("{title} ")) else return []
  paragraph.lines()[1..].map(line => line.words().list().join(" "))
}

// A student's totals under restored:room, restored:declared, restored:own and not-restored.
pub fn restored_to(student: Str) -> Text {
  rows = rows_under("student", "report")
  row = rows.first_where(text => text.starts_with("{student} ")) else panic("no such student")
  row.words().list()[7..11].join(" ")
}

pub fn short_then_long(break_minutes: Int) -> Text {
  """
    \{"name": "p", "minutes": 1, "questions": 1, "break_minutes": {break_minutes}},
    \{"name": "m", "minutes": 60, "questions": 1}
    """
}
