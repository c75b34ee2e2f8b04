// The supervisor's commands during an exam, against the real main on a simulated machine.
import sockets
import unix
import server/scenarios { main_host, read_file, run_command, wait, write_file }
import ./center {
  code_of, connect, cut_power, exam_file, one_hour, refusal_of, sit, supervise, with_daemon,
  with_exam, with_running_exam,
}
import ./reports { rows_under }

with scenarios

const undecided = "asha's time in physics isn't decided yet, so try again shortly"

test "extra time goes to one section of one student, and a repeat doesn't double it" {
  with_exam(() => {
    for _ in 0..2 { _ = supervise("extra asha physics 40s --reason scribe") }
    _ = supervise("start")
    cut_power(1m)
    var asha = sit("asha")
    expect asha.last_reply == "OK section physics 160"
    expect sit("bala").last_reply == "OK section physics 120"
    expect asha.work(220s) == "OK section maths 60"
  })
}

test "extra time can be corrected, but can't undo what has happened" {
  with_running_exam(() => {
    var asha = sit("asha")
    _ = supervise("extra asha physics 50m --reason slip")
    _ = asha.work(130s)
    expect refusal_of("extra asha physics 10s --reason x")
      == (1, "asha has already used that much time")
    _ = supervise("extra asha physics 50s --reason corrected")
    expect asha.work(40s) == "OK break 60"
    expect refusal_of("extra asha physics 5m --reason x")
      == (1, "physics has already closed for asha")
    expect refusal_of("extra asha art 5m --reason x") == (1, "mock has no section named art")
    expect refusal_of("extra zoya maths 5m --reason x") == (1, "mock has no student named zoya")
    for time in ["25h", "1.5s"] {
      expect run_command("extra asha maths {time} --reason x").exit_code == 2
    }
  })
}

test "a day of extra time can be taken back, and both approvals are listed" {
  with_daemon(exam_file("e", ["a"], one_hour), () => {
    _ = supervise("load exam.json")
    expect supervise("extra a p 24h --reason slip") == "a has 86400 extra seconds in p\n"
    expect supervise("extra a p 0s --reason undone") == "a has 0 extra seconds in p\n"
    _ = supervise("start")
    expect sit("a").last_reply == "OK section p 3600"
    expect rows_under("approved", "report a")
      == ["0:00:00 p 24:00:00 slip", "0:00:00 p 0:00:00 undone"]
  })
}

test "extra time needs a reason" {
  with_running_exam(() => {
    outcome = run_command("extra asha physics 1m --reason '{each("", "   ", "\t")}'")
    expect outcome.exit_code == 2 and outcome.stderr.contains("can't be blank")
    expect sit("asha").last_reply == "OK section physics 120"
  })
}

test "extra time can't be lowered to less than was used since the last check-in" {
  with_running_exam(() => {
    var asha = sit("asha")
    _ = supervise("extra asha physics 50s --reason scribe")
    _ = asha.work(130s)
    wait(4s)
    expect refusal_of("extra asha physics 11s --reason x") == (1, undecided)
    expect asha.ask("ANSWER physics 1 A") == "OK section physics 36"
  })
}

test "extra time doesn't open a section that has run out, though no terminal has asked since" {
  with_running_exam(() => {
    _ = sit("asha")
    wait(10m + 2m + 25s)  // That's her allowance, the section and part of the break.
    expect refusal_of("extra asha physics 5m --reason x") == (1, undecided)
    expect sit("asha").last_reply == "OK break 35"
  })
}

test "the end closes every section, and an old terminal can't reach the next exam" {
  with_running_exam(() => {
    var asha = sit("asha")
    old_code = code_of("asha")
    _ = supervise("end")
    expect refusal_of("end") == (1, "mock has already ended")
    expect asha.ask("ANSWER physics 1 A") == "ERR closed"
    expect sit("bala").last_reply == "OK finished"

    write_file("next.json", (read_file("exam.json") else "").replace("mock", "next"))
    for command in ["load next.json", "start"] { _ = supervise(command) }
    expect asha.ask("ANSWER physics 1 A") == "ERR closed"
    asha = connect()
    expect asha.ask("SIGNIN asha {old_code} pc") == "ERR denied"
    expect sit("asha").last_reply == "OK section physics 120"
  })
}

test "an exam can be ended without being started" {
  with_daemon(exam_file("e", ["a"], one_hour), () => {
    _ = supervise("load exam.json")
    var desk = sit("a")
    expect desk.last_reply == "OK waiting"
    wait(3s)
    expect supervise("end") == "e has ended\n"
    expect supervise("report").lines()[0].ends_with("ended after 0:00:00")
    expect rows_under("student", "report") == ["a - finished -" + " 0:00:00".repeat(8)]
    expect desk.ask("CHECKIN") == "OK finished"
    expect desk.ask("ANSWER p 1 A") == "ERR closed"
    expect refusal_of("start") == (1, "e is already ended")
  })
}

test "another user can't supervise" {
  with_running_exam(() => {
    stranger = sockets.Credentials { process: 1, user: Process.user() + 1, group: 0 }
    for command in ["codes", "end"] {
      Sockets.peer_credentials.answer_next(each(:known(stranger), :unknown))
      expect refusal_of(command) == (1, "only the daemon's user may supervise")
    }

    expect sit("asha").last_reply == "OK section physics 120"
  })
}

test "the account explains every second" {
  with_running_exam(() => {
    wait(10s)
    var asha = sit("asha")
    _ = supervise("extra asha maths 30s --reason 'broken chair'")
    _ = asha.work(20s)
    wait(630s)
    asha = sit("asha")
    _ = sit("bala")
    cut_power(1h)
    asha = sit("asha")
    _ = asha.work(90s)

    expect supervise("report") == """
      mock: started 2027-03-01T09:00:01.000Z, running for 1:12:31
      policy: silence 0:00:15, allowance 0:10:00, room 75%, grace 0:03:00

      student  link         stage       left  waiting   worked    break  restored:room  restored:declared  restored:own  not-restored  undecided
      asha     connected    (break)  0:00:40  0:00:10  0:01:30  0:00:20        1:00:01            0:00:00       0:10:00       0:00:30    0:00:00
      bala     cut_off      physics  0:02:00  0:11:00  0:00:00  0:00:00        1:01:01            0:00:00       0:00:00       0:00:00    0:00:30
      chitra   not_arrived  physics  0:02:00  1:12:31  0:00:00  0:00:00        0:00:00            0:00:00       0:00:00       0:00:00    0:00:00
      dev      not_arrived  physics  0:02:00  1:12:31  0:00:00  0:00:00        0:00:00            0:00:00       0:00:00       0:00:00    0:00:00

      room-outage  from     to       daemon-down
      1            0:11:00  1:11:02  1:00:01

      """
    expect supervise("report asha") == """
      mock: started 2027-03-01T09:00:01.000Z, running for 1:12:31
      policy: silence 0:00:15, allowance 0:10:00, room 75%, grace 0:03:00

      asha: 3 sign-ins, last terminal pc-asha

      stage    limit    extra    used
      physics  0:02:00  0:00:00  0:02:00
      (break)  0:01:00  0:00:00  0:00:20
      maths    0:01:00  0:00:30  0:00:00

      from     to       length   stage    use
      0:00:00  0:00:10  0:00:10  physics  waiting
      0:00:10  0:00:30  0:00:20  physics  worked
      0:00:30  0:10:30  0:10:00  physics  restored:own
      0:10:30  0:11:00  0:00:30  physics  not-restored
      0:11:00  1:11:01  1:00:01  physics  restored:room
      1:11:01  1:12:11  0:01:10  physics  worked
      1:12:11  1:12:31  0:00:20  (break)  break

      approved  section  extra    reason
      0:00:10   maths    0:00:30  broken chair

      """
    expect refusal_of("report zoya") == (1, "mock has no student named zoya")
  })
}

test "one student's account reaches the present, even if they're away" {
  with_running_exam(() => {
    _ = sit("asha")
    wait(100s + 500ms)
    expect supervise("report asha").ends_with("0:01:10  0:01:40  0:00:30  -        undecided\n")
    expect supervise("report bala").ends_with("0:00:00  0:01:40  0:01:40  physics  waiting\n")
  })
}

test "an earlier exam's answers and account can be read, even on a full disk" {
  with_running_exam(() => {
    var asha = sit("asha")
    for request in [
      "ANSWER physics 2 B", "ANSWER physics 1 A", "ANSWER physics 3 C", "CLEAR physics 3",
    ] {
      _ = asha.ask(request)
    }

    _ = supervise("end")
    account = supervise("report")
    write_file("next.json", (read_file("exam.json") else "").replace("mock", "mock2"))
    _ = supervise("load next.json")

    main_host().set_disk_fault(:full)
    (exit_code, why) = refusal_of("start")
    expect exit_code == 1 and why.starts_with("nothing was saved")
    expect supervise("answers") == ""
    expect supervise("answers --exam mock") == "asha physics 1 A\nasha physics 2 B\n"
    expect supervise("report --exam mock") == account
    expect refusal_of("answers --exam other") == (1, "there is no exam named other")
  })
}

test "students are listed by name, sections in the exam's order, and questions by number" {
  sections = one_hour.replace(`"p"`, `"z"`) + ", " + one_hour.replace(`"p"`, `"m"`)
  with_daemon(exam_file("e", ["b", "a2", "a10"], sections), () => {
    by_name: List<Text> = ["a10", "a2", "b"]
    expect supervise("load exam.json").lines().map(line => "{line.cut(' ').0}") == by_name
    _ = supervise("start")
    expect rows_under("student", "report").map(row => "{row.cut(' ').0}") == by_name
    for student in ["b", "a2", "a10"] {
      var desk = sit(student)
      for request in ["ANSWER z 10 A", "ANSWER z 2 B", "SUBMIT z", "ANSWER m 1 C"] {
        expect desk.ask(request).starts_with("OK ")
      }

      expect desk.ask("ANSWERS z") == "OK answers 2=B 10=A"
    }

    expect supervise("answers")
      == by_name.map(name => "{name} z 2 B\n{name} z 10 A\n{name} m 1 C\n").join("")
  })
}
