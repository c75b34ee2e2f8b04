// Answers that the supervisor enters, against the real main on a simulated machine.
import tasks
import server/scenarios { main_host, read_file, run_command, wait, write_file }
import ./center { cut_power, refusal_of, sit, supervise, with_exam, with_one_student }
import ./hall { short_then_long, with_hall }
import ./reports { restored_to, rows_under }

with scenarios

const two_hours = """
  \{"name": "p", "minutes": 60, "questions": 5},
  \{"name": "m", "minutes": 60, "questions": 5}
  """

fn entered_for(student: Str) -> List<Text> { rows_under("entered", "report {student}") }

fn without_time(row: Str) -> Text { row.words().list()[1..].join(" ") }

fn everything_shown() -> List<Text> {
  ["answers", "report", "report a", "report b", "report c", "report d"].map(
    command => supervise(command)
  )
}

test "an answer is entered for a student who is cut off, and stays so" {
  with_hall(two_hours, [("a", 10, 200)], hall => {
    hall.run_to(100)
    report = supervise("report")
    expect supervise("enter a p 1 B") == "entered a p 1 B\n"
    expect supervise("report") == report
    expect rows_under("student", "report")[0].starts_with("a cut_off ")
    hall.run_to(200)
    expect hall.desks["a"].ask("ANSWERS p") == "OK answers 1=B"
    hall.run_to(300)
    expect hall.left() == [3_330, 3_300, 3_300, 3_300]
    expect restored_to("a") == "0:00:00 0:00:00 0:00:30 0:02:40"
    expect entered_for("a") == ["0:01:40 p 1 B"]
    expect not supervise("report b").contains("entered")
  })
}

test "an entered answer replaces the student's, who can then change or clear it" {
  with_hall(two_hours, [], hall => {
    hall.run_to(20)
    expect hall.desks["b"].ask("ANSWER p 2 A") == "OK section p 3580"
    hall.run_to(30)
    _ = supervise("enter b p 2 C")
    expect supervise("answers") == "b p 2 C\n"
    hall.run_to(40)
    expect hall.desks["b"].ask("ANSWER p 2 D") == "OK section p 3560"
    expect supervise("answers") == "b p 2 D\n"
    expect hall.desks["b"].ask("CLEAR p 2") == "OK section p 3560"
    expect supervise("answers") == ""
    expect supervise("report b").contains("b: 1 sign-in,")
    expect entered_for("b") == ["0:00:30 p 2 C"]
  })
}

test "an answer that's entered twice is saved once, and listed twice" {
  with_hall(two_hours, [], hall => {
    for second in [20, 21] {
      hall.run_to(second)
      expect supervise("enter a p 5 -2.5") == "entered a p 5 -2.5\n"
    }

    expect supervise("answers") == "a p 5 -2.5\n"
    expect entered_for("a") == ["0:00:20 p 5 -2.5", "0:00:21 p 5 -2.5"]
  })
}

test "the report lists entries after the extra time, and before the declarations" {
  with_hall(two_hours, [("a", 10, 200)], hall => {
    hall.run_to(20)
    _ = supervise("declare a --from 0:00:10 --reason dark")
    hall.run_to(30)
    _ = supervise("extra a p 1m --reason moved")
    hall.run_to(100)
    _ = supervise("enter a p 3 D")
    hall.run_to(300)
    expect hall.left() == [3_550, 3_300, 3_300, 3_300]
    expect restored_to("a") == "0:00:00 0:03:10 0:00:00 0:00:00"
    expect supervise("report a").split_text("\n\n").last_items(3).join("\n\n") == """
      approved  section  extra    reason
      0:00:30   p        0:01:00  moved

      entered  section  question  choice
      0:01:40  p        3         D

      declared-outage  from     to   declared  students  reason
      1                0:00:10  now  0:00:20   a         dark

      """
  })
}

test "entries of the same second keep their order, and stay with their own exam" {
  with_hall(two_hours, [], hall => {
    hall.run_to(5)
    slips = List.filled_by(12, position => "p {5 - position % 5} {12 - position}")
    for slip in slips { _ = supervise("enter a {slip}") }
    write_file("next.json", (read_file("exam.json") else "").replace("mock", "next"))
    for command in ["end", "load next.json", "start"] { _ = supervise(command) }
    _ = sit("a")
    _ = supervise("enter a p 1 A")
    expect entered_for("a") == ["0:00:00 p 1 A"]
    expect entered_for("a --exam mock") == slips.map(slip => "0:00:05 {slip}")
  })
}

test "a choice can be as long as a terminal's, or look like an option" {
  with_hall(two_hours, [], hall => {
    hall.run_to(0)
    for written in ["x".repeat(256), "-pi/2", "--x", "-", "-- -h", "-- --", "-- --control"] {
      line = "a p 1 {written.trim_prefix("-- ")}\n"
      expect supervise("enter a p 1 {written}") == "entered {line}"
      expect supervise("answers") == line
    }
  })
}

test "a choice that asks for help isn't lost unnoticed" {
  with_hall(two_hours, [], hall => {
    hall.run_to(0)
    for flag in ["-h", "--help"] {
      (exit_code, why) = refusal_of("enter a p 1 {flag}")
      expect exit_code == 2 and why.contains("put -- first")
      expect supervise("enter {flag}").starts_with("usage: timekeeper enter ")
    }

    expect supervise("answers") == ""
    for command in ["enter -- a p 1 -h", "enter a p 2 -x"] { _ = supervise(command) }
    expect supervise("answers") == "a p 1 -h\na p 2 -x\n"
  })
}

test "help is given wherever it's asked for, unless a slip has been begun" {
  with_one_student(_ => {
    for command in [
      "enter --control supervisor.sock -h",
      "--control supervisor.sock enter --help",
      "-h enter",
      "report enter -h",
    ] {
      expect supervise(command).starts_with("usage: timekeeper ")
    }

    for command in ["enter a -h", "-h enter a p 1 B", "enter -h a p 1 B"] {
      (exit_code, why) = refusal_of(command)
      expect exit_code == 2 and why.contains("put -- first")
    }

    expect supervise("answers") == ""
  })
}

type Position = Int where 0 <= it <= 5

table Stray      | word: Str {
  short_help     | "-h"
  long_help      | "--help"
  dashes         | "--"
  control        | "--control supervisor.sock"
  joined_control | "--control=supervisor.sock"
  dashed_choice  | "-x"
}

test "whatever is mixed in with a slip's words, it's saved or the command fails" (
  given: Position,
  strays: [(Stray, Position)?; 3],
) {
  var words: List<Text> = ["enter", "a", "p", "1", "B"]
  words.truncate(max(given, 2))
  for (stray, at) in strays.filter_map(stray => stray) {
    words.insert(min(at, words.size), stray.word)
  }

  with_hall(two_hours, [], hall => {
    hall.run_to(0)
    has_succeeded = run_command(words.join(" ")).exit_code == 0
    expect has_succeeded == (supervise("answers") != "")
  })
}

test "a later section takes an entry only for a student who has reached it" {
  with_hall(two_hours, [], hall => {
    hall.run_to(20)
    expect hall.desks["a"].ask("SUBMIT p") == "OK section m 3600"
    hall.run_to(30)
    _ = supervise("enter a m 1 A")
    expect refusal_of("enter b m 1 A") == (1, "b hasn't reached m")
    expect supervise("answers") == "a m 1 A\n"
    hall.run_to(300)
    expect hall.desks["a"].last_reply == "OK section m 3320"
  })
}

test "a section that was submitted or has run out takes no entry, even of the answer that it has" {
  with_hall(short_then_long(each(0, 5)), [], hall => {
    hall.run_to(20)
    _ = hall.desks["a"].ask("SUBMIT p")
    expect refusal_of("enter a p 1 A") == (1, "p has already closed for a")
    hall.run_to(59)
    _ = supervise("enter b p 1 A")
    hall.run_to(60)
    shown = everything_shown()
    for choice in ["A", "B"] {
      expect refusal_of("enter b p 1 {choice}") == (1, "p has already closed for b")
    }

    expect everything_shown() == shown
    expect supervise("answers") == "b p 1 A\n"
  })
}

test "a dead terminal's section takes no entry after its deadline, though the report lags" {
  with_hall(short_then_long(0), [("a", 10, 200)], hall => {
    hall.run_to(89)
    _ = supervise("enter a p 1 A")
    for second in [90, 119] {
      hall.run_to(second)
      expect rows_under("student", "report")[0].starts_with("a cut_off p ")
      expect refusal_of("enter a p 1 B")
        == (1, "a's time in p isn't decided yet, so try again shortly")
      expect refusal_of("enter a m 1 B") == (1, "a hasn't reached m")
    }

    if each(true, false) {
      _ = supervise("declare a --from 0:00:10 --reason x")
      _ = supervise("enter a p 1 C")
      expect supervise("answers") == "a p 1 C\n"
    } else {
      hall.run_to(120)
      expect refusal_of("enter a p 1 C") == (1, "p has already closed for a")
      _ = supervise("enter a m 1 C")
      expect supervise("answers") == "a p 1 A\na m 1 C\n"
    }
  })
}

test "the supervisor is told to try again until it's known whether time has run out" {
  one_minute = `{"name": "p", "minutes": 1, "questions": 10}`
  with_hall(one_minute, [("a", 55, 200)], options: "", hall => {
    for student in ["b", "c", "d"] { _ = supervise("extra {student} p 5m --reason x") }
    for (second, command) in [(62, "enter a p 2 A"), (65, "extra a p 1m --reason x")] {
      hall.run_to(second)
      expect refusal_of(command) == (1, "a's time in p isn't decided yet, so try again shortly")
    }

    hall.run_to(72)
    _ = supervise("enter a p 2 A")
  })
}

test "nothing is entered before the exam starts, or after it ends" {
  with_exam(() => {
    var desk = sit("asha")
    expect refusal_of("enter asha physics 1 A") == (1, "mock isn't running")
    _ = supervise("start")
    expect refusal_of("enter asha physics 1 A") == (1, "asha hasn't arrived")
    _ = desk.ask("CHECKIN")
    _ = supervise("end")
    expect refusal_of("enter asha physics 1 A") == (1, "mock isn't running")
    expect supervise("answers") == ""
  })
}

test "an entry that's refused changes nothing" {
  with_hall(two_hours, [("d", -1, 300)], hall => {
    hall.run_to(100)
    shown = everything_shown()
    for (arguments, why) in [
      ("zed p 1 A", "mock has no student named zed"),
      ("a x 1 A", "mock has no section named x"),
      ("a p 6 A", "p has no question 6"),
      ("a p 1000 A", "p has no question 1000"),
      ("d p 1 A", "d hasn't arrived"),
    ] {
      expect refusal_of("enter {arguments}") == (1, why)
    }

    for question in ["0", "-1", "1001", "one"] {
      expect refusal_of("enter a p {question} A").0 == 2
    }

    for choice in ["x".repeat(257), "''", "'A B'", "A B", "", "'A\n'", "é"] {
      expect refusal_of("enter a p 1 {choice}").0 == 2
    }

    expect everything_shown() == shown
    expect supervise("answers") == ""
  })
}

test "an entry outlasts a kill" {
  with_hall(two_hours, [], hall => {
    hall.run_to(50)
    _ = supervise("enter c p 4 A")
    main_host().kill()
    main_host().start()
    wait(1s)
    expect supervise("answers") == "c p 4 A\n"
    expect entered_for("c") == ["0:00:50 p 4 A"]
  })
}

test "whatever fails, an entry that succeeded survives, and its answer and line go together" {
  with_hall(two_hours, [], hall => {
    hall.run_to(0)
    var has_entered = false
    simulate(() => { has_entered = run_command("enter c p 4 A").exit_code == 0 })
    cut_power(1s)
    saved = supervise("answers")
    if has_entered { expect saved == "c p 4 A\n" }
    expect entered_for("c").map(row => "c {without_time(row)}\n").join("") == saved
  })
}

test "entries that race each other and a submission are listed if taken, and the last one stands" {
  with_hall(two_hours, [], hall => {
    hall.run_to(0)
    _ = supervise("enter a p 1 0")
    var shown: List<Text> = ["", "", ""]
    simulate(only: [], () => tasks.each(edit shown, (position, text) => {
      if position == 0 {
        var desk = sit("a")
        _ = desk.ask("SUBMIT p")
        text = desk.ask("ANSWERS p")
      } else {
        text = run_command("enter a p 1 {position}").stdout.trim_prefix("entered a ").trim()
      }
    }))

    listed = entered_for("a").map(row => without_time(row))
    expect listed[1..].sorted() == shown[1..].filter(text => text != "")
    last = listed[listed.size - 1]
    expect supervise("answers") == "a {last}\n"
    expect shown[0] == "OK answers 1={last.trim_prefix("p 1 ")}"
  })
}
