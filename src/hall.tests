// Helpers that take students a, b, c and d through an exam second by second, against the real main
// on a simulated machine.
import server/scenarios { wait }
import ./center { Desk, exam_file, sit, supervise, with_daemon }

const students: [Str] = ["a", "b", "c", "d"]

// Each terminal checks in every second, except between the two times of one of its absences.
pub data Hall {
  absences: List<(Text, Int, Int)>,
  started: MonotonicTime,
  desks: Map<Text, Desk> = Map(),
  next_second: Int = 0,
}

// Runs a scene in which the exam has just started, and nobody has signed in yet.
pub fn with_hall(
  sections: Str,
  absences: List<(Text, Int, Int)>,
  options: Str = "--allowance 30s --grace 20s",
  scene: fn(edit Hall),
) {
  with_daemon(exam_file("mock", students, sections), options, () => {
    for command in ["load exam.json", "start"] { _ = supervise(command) }
    var hall = Hall { absences, started: Clock.monotonic() }
    scene(edit hall)
  })
}

pub fn Hall.run_to(edit self, end: Int) {
  for now in @next_second..=end {
    wait(@started + 1s * now - Clock.monotonic())
    for student in students {
      if @absences.any(((who, from, to)) => who == student and from < now < to) { continue }
      if not @desks.has(student) { @desks[student] = sit(student) }
      expect @desks[student].ask("CHECKIN").starts_with("OK ")
    }
  }

  @next_second = end + 1
}

// The seconds left in each student's last reply.
pub fn Hall.left(self, stage: Str = "section p") -> List<Int> {
  students.map(student => {
    @desks[student].last_reply.trim_prefix("OK {stage} ").to_int() else panic("another stage")
  })
}

pub fn short_then_long(break_minutes: Int) -> Text {
  """
    \{"name": "p", "minutes": 1, "questions": 1, "break_minutes": {break_minutes}},
    \{"name": "m", "minutes": 60, "questions": 1}
    """
}
