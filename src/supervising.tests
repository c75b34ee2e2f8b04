// The supervisor's commands during an exam, against the real main on a simulated machine.
import server/scenarios { read_file, run_command, write_file }
import ./center { code_of, connect, cut_power, sit, supervise, with_exam, with_running_exam }

with scenarios

fn refusal_of(command: Str) -> Text {
  outcome = run_command(command)
  expect outcome.exit_code == 1
  outcome.stderr.trim_prefix("timekeeper: ").trim()
}

test "extra time goes to one section of one student, and a repeat doesn't double it" {
  with_exam(() => {
    for _ in 0..2 { _ = supervise("extra asha physics 40s --reason scribe") }
    _ = supervise("start")
    cut_power(1m)
    var asha = sit("asha")
    expect asha.last_reply == "OK section physics 160"
    expect sit("bala").last_reply == "OK section physics 120"
    expect asha.work(220s) == "OK section maths 60"
  })
}

test "extra time can be corrected, but can't undo what has happened" {
  with_running_exam(() => {
    var asha = sit("asha")
    _ = supervise("extra asha physics 50m --reason slip")
    _ = asha.work(130s)
    expect refusal_of("extra asha physics 10s --reason x") == "asha has already used that much time"
    _ = supervise("extra asha physics 50s --reason corrected")
    expect asha.work(40s) == "OK break 60"
    expect refusal_of("extra asha physics 5m --reason x") == "physics has already closed for asha"
    expect refusal_of("extra asha art 5m --reason x") == "mock has no section named art"
    expect refusal_of("extra zoya maths 5m --reason x") == "mock has no student named zoya"
    for time in ["25h", "1.5s"] {
      expect run_command("extra asha maths {time} --reason x").exit_code == 2
    }
  })
}

test "the end closes every section, and an old terminal can't reach the next exam" {
  with_running_exam(() => {
    var asha = sit("asha")
    old_code = code_of("asha")
    _ = supervise("end")
    expect refusal_of("end") == "mock has already ended"
    expect asha.ask("ANSWER physics 1 A") == "ERR closed"
    expect sit("bala").last_reply == "OK finished"

    write_file("next.json", (read_file("exam.json") else "").replace("mock", "next"))
    for command in ["load next.json", "start"] { _ = supervise(command) }
    expect asha.ask("ANSWER physics 1 A") == "ERR closed"
    asha = connect()
    expect asha.ask("SIGNIN asha {old_code} pc") == "ERR denied"
    expect sit("asha").last_reply == "OK section physics 120"
  })
}
