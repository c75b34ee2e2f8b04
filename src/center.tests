// Helpers that play the center's supervisor and terminals, against the real main on a simulated
// machine.
import net
import streams
import tasks
import server/scenarios { main_host, run_command, wait }
import ./main

// An exam's file. The sections are written as JSON, with commas between them.
pub fn exam_file(name: Str, students: [Str], sections: Str) -> Text {
  quoted = students.map(student => "\"{student}\"").join(", ")
  """
    \{"name": "{name}", "students": [{quoted}], "sections": [{sections}]}
    """
}

pub const one_hour = `{"name": "p", "minutes": 60, "questions": 10}`

const physics_and_maths = """
  \{"name": "physics", "minutes": 2, "questions": 5, "break_minutes": 1},
  \{"name": "maths", "minutes": 1, "questions": 5}
  """

// Runs a scene in which the daemon is serving with these options, and `exam` is in exam.json. Every
// other scene is built on this one.
pub fn with_daemon(exam: Str, options: Str = "", scene: fn()) {
  scenarios.run(main.main, autostart: false, files: [("exam.json", exam)], () => {
    main_host().start_service("serve {options}")
    wait(1s)
    scene()
  })
}

// Runs a scene in which a short exam for four students has been loaded.
pub fn with_exam(scene: fn()) {
  with_daemon(exam_file("mock", ["asha", "bala", "chitra", "dev"], physics_and_maths), () => {
    _ = supervise("load exam.json")
    scene()
  })
}

pub fn with_running_exam(scene: fn()) {
  with_exam(() => {
    _ = supervise("start")
    scene()
  })
}

// Runs a scene in which exam e, of one hour for student a, has started, and a has signed in.
pub fn with_one_student(scene: fn(edit Desk)) {
  with_daemon(exam_file("e", ["a"], one_hour), () => {
    for command in ["load exam.json", "start"] { _ = supervise(command) }
    var desk = sit("a")
    scene(edit desk)
  })
}

// The daemon is back, and listening, a second after the power is.
pub fn cut_power(time: Duration) {
  main_host().power_loss()
  wait(time)
  main_host().start()
  wait(1s)
}

// Runs a command that has to succeed, and returns its output.
pub fn supervise(command: Str) -> Text {
  outcome = run_command(command)
  expect (outcome.exit_code, outcome.stderr) == (0, "")
  outcome.stdout
}

// Runs a command that should fail, and returns its exit code and its complaint.
pub fn refusal_of(command: Str) -> (Int, Text) {
  outcome = run_command(command)
  (outcome.exit_code, outcome.stderr.trim_prefix("timekeeper: ").trim())
}

pub fn code_of(student: Str) -> Text {
  for line in supervise("codes").lines() {
    if line.strip_prefix("{student} ") is some(code) { return code }
  }

  panic("there's no such student")
}

pub type Desk { socket: net.Conn, lines: streams.LineReader, pub readonly last_reply: Text = "" }

pub fn connect() -> Desk {
  socket = main_host().run_function(() => net.connect_at("terminals.sock"))
  Desk { socket, lines: streams.LineReader.new(4_096) }
}

// Signs the student in on a new connection.
pub fn sit(student: Str) -> Desk {
  var desk = connect()
  expect desk.ask("SIGNIN {student} {code_of(student)} pc-{student}").starts_with("OK ")
  desk
}

// Returns the next line, or "" if the connection has ended.
pub fn Desk.hear(edit self) -> Text {
  has_line = tasks.limit_waits(5m, () => @socket.next_line(edit @lines)) catch _ { return "" }
  if has_line { @lines.line().utf8_lossy() } else { "" }
}

// Sends a request without waiting for its reply.
pub fn Desk.tell(self, request: Str, ending: Str = "\n") { @socket.add(request + ending) }

pub fn Desk.ask(edit self, request: Str) -> Text {
  @last_reply = ""
  @tell(request) catch _ { return "" }
  @last_reply = @hear()
  @last_reply
}

// Lets time pass with a check-in every 5 s, and returns the last reply.
pub fn Desk.work(edit self, time: Duration) -> Text {
  var reply = ""
  for _ in 0..time / 5s {
    wait(5s)
    reply = @ask("CHECKIN")
  }

  reply
}
