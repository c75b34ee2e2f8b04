import server/scenarios { main_host, wait }
import ./center {
  Desk, code_of, connect, cut_power, sit, supervise, with_exam, with_one_student, with_running_exam,
}

with scenarios

test "a student goes through the sections and the break" {
  with_exam(() => {
    var asha = sit("asha")
    expect asha.work(30s) == "OK waiting"
    _ = supervise("start")
    expect asha.work(5s) == "OK section physics 120"
    expect asha.work(115s) == "OK section physics 5"
    expect asha.work(5s) == "OK break 60"
    expect asha.work(60s) == "OK section maths 60"
    expect asha.work(60s) == "OK finished"
  })
}

test "another terminal continues the clock, and shuts out the earlier one" {
  with_running_exam(() => {
    var earlier = sit("asha")
    expect earlier.work(30s) == "OK section physics 90"
    var later = sit("asha")
    expect earlier.hear() == "ERR replaced"
    expect earlier.ask("CHECKIN") == ""
    expect later.work(5s) == "OK section physics 85"
  })
}

test "of several terminals that sign in at once, one keeps the seat" {
  with_running_exam(() => {
    code = code_of("asha")
    var desks = List.filled_by(3, _ => connect())
    simulate(only: [], () => tasks.each(edit desks, (number, desk) => {
      expect desk.ask("SIGNIN asha {code} pc-{number}").starts_with("OK ")
    }))

    var replies = List<Text>()
    for edit desk in desks { replies.push(desk.ask("CHECKIN").first_bytes(12)) }
    expect replies.sorted() == ["ERR replaced", "ERR replaced", "OK section p"]
  })
}

test "a stranger can't take a seat, or shut its student out" {
  with_running_exam(() => {
    var asha = sit("asha")
    attempts: List<(Text, Text)> = [
      ("SIGNIN asha {code_of("bala")} pc", "ERR denied"),
      ("SIGNIN asha X pc", "ERR denied"),
      ("SIGNIN nobody {code_of("asha")} pc", "ERR denied"),
      ("CHECKIN", "ERR bad_request"),
      ("x".repeat(2_000), "ERR bad_request"),
    ]
    for (line, refusal) in attempts {
      var stranger = connect()
      expect stranger.ask(line) == refusal
      expect stranger.ask("CHECKIN") == ""
    }

    expect asha.ask("CHECKIN").starts_with("OK section physics")
  })
}

test "answers can be changed and cleared, and follow the student to another terminal" {
  with_running_exam(() => {
    var asha = sit("asha"), bala = sit("bala")
    for request in [
      "ANSWER physics 1 A",
      "ANSWER physics 5 -2.5",
      "ANSWER physics 1 C",
      "ANSWER physics 2 D",
      "CLEAR physics 2",
    ] {
      expect asha.ask(request) == "OK section physics 120"
    }

    asha = sit("asha")
    expect asha.ask("ANSWERS physics") == "OK answers 1=C 5=-2.5"
    expect bala.ask("ANSWERS physics") == "OK answers"
  })
}

test "only the open section takes answers" {
  with_exam(() => {
    var asha = sit("asha")
    expect asha.ask("ANSWER physics 1 A") == "ERR not_open_yet"
    expect asha.ask("SUBMIT physics") == "ERR not_open_yet"
    _ = supervise("start")
    expect asha.ask("ANSWER maths 1 A") == "ERR not_open_yet"
    expect asha.ask("ANSWER biology 1 A") == "ERR no_such_section"
    expect asha.ask("ANSWER physics 6 A") == "ERR no_such_question"

    _ = asha.work(115s)
    wait(4s)
    expect asha.ask("ANSWER physics 1 A") == "OK section physics 1"
    wait(1s)
    for late in ["ANSWER physics 1 B", "ANSWER physics 2 B", "CLEAR physics 1"] {
      expect asha.ask(late) == "ERR closed"
    }

    expect asha.ask("ANSWER physics 1 A") == "OK break 60"
    expect asha.ask("ANSWER maths 1 A") == "ERR not_open_yet"
    expect asha.ask("ANSWERS physics") == "OK answers 1=A"
  })
}

test "a submitted section stays closed after a power cut, and a repeat closes nothing more" {
  with_running_exam(() => {
    var asha = sit("asha")
    for _ in 0..2 { expect asha.ask("SUBMIT physics") == "OK break 60" }
    cut_power(0s)
    asha = sit("asha")
    expect asha.ask("ANSWER physics 1 A") == "ERR closed"
  })
}

test "a closed section acknowledges the clearing that it already has, and no other" {
  with_one_student(desk => {
    for request in ["ANSWER p 1 A", "CLEAR p 1", "SUBMIT p"] { _ = desk.ask(request) }
    expect desk.ask("CLEAR p 1") == "OK finished"
    for late in ["CLEAR p 2", "ANSWER p 1 A"] { expect desk.ask(late) == "ERR closed" }
  })
}

test "whatever fails, an acknowledged answer survives" {
  with_running_exam(() => {
    students: List<Text> = ["asha", "bala"]
    var desks = students.map(student => sit(student))
    simulate(() => tasks.each(edit desks, (_, desk) => { _ = desk.ask("ANSWER physics 1 A") }))

    cut_power(1s)
    for position, student in students {
      var desk = sit(student)
      saved = desk.ask("ANSWERS physics")
      was_acknowledged = desks[position].last_reply.starts_with("OK ")
      expect saved == "OK answers 1=A" or (saved == "OK answers" and not was_acknowledged)
    }
  })
}

test "an answer that races a new sign-in is saved before it, or not at all" {
  with_running_exam(() => {
    code = code_of("asha")
    var desks: List<Desk> = [sit("asha"), connect()]
    simulate(only: [], () => tasks.each(edit desks, (position, desk) => {
      if position == 1 {
        expect desk.ask("SIGNIN asha {code} spare").starts_with("OK ")
      }

      _ = desk.ask(if position == 0 { "ANSWER physics 1 A" } else { "ANSWERS physics" })
    }))

    seen_at_sign_in = desks[1].last_reply
    expect desks[1].ask("ANSWERS physics") == seen_at_sign_in
    was_acknowledged = desks[0].last_reply.starts_with("OK ")
    expect seen_at_sign_in == if was_acknowledged { "OK answers 1=A" } else { "OK answers" }
  })
}

test "students who change terminals, answer and submit at once leave each other alone" {
  with_running_exam(() => {
    var asha = sit("asha")
    _ = asha.ask("ANSWER physics 1 A")
    others: List<Text> = ["bala", "chitra", "dev"]
    codes = others.map(student => code_of(student))
    var earlier = others.map(student => sit(student)), desks = others.map(_ => connect())
    simulate(only: [], () => tasks.each(edit desks, (position, desk) => {
      student = others[position]
      for request in [
        "SIGNIN {student} {codes[position]} spare",
        "ANSWER physics 1 {student}",
        "SUBMIT physics",
      ] {
        expect desk.ask(request).starts_with("OK ")
      }
    }))

    for position, student in others {
      expect earlier[position].hear() == "ERR replaced"
      expect desks[position].ask("ANSWERS physics") == "OK answers 1={student}"
    }

    expect asha.ask("ANSWERS physics") == "OK answers 1=A"
    expect asha.ask("CHECKIN").starts_with("OK section physics")
  })
}

test "a sign-in that can't be saved leaves the seat with the earlier terminal" {
  with_running_exam(() => {
    var earlier = sit("asha"), later = connect()
    main_host().set_disk_fault(:full)
    expect later.ask("SIGNIN asha {code_of("asha")} spare") == "ERR try_again"
    expect later.ask("CHECKIN") == ""
    main_host().set_disk_fault(:ok)
    expect earlier.work(10s) == "OK section physics 110"
  })
}

test "a code ignores case, and only a malformed request ends the connection" {
  with_running_exam(() => {
    var asha = connect()
    expect asha.ask("SIGNIN asha {code_of("asha").lower_ascii()} pc") == "OK section physics 120"
    for request in ["ANSWERS art", "SUBMIT art"] {
      expect asha.ask(request) == "ERR no_such_section"
    }

    expect asha.ask(each("HELLO", "ANSWER physics 0 A", "ANSWER physics 1 {"x".repeat(257)}"))
      == "ERR bad_request"
    expect asha.ask("CHECKIN") == ""
    asha = sit("asha")
    expect asha.ask("ANSWERS physics") == "OK answers"
  })
}

test "a request can have any spacing and leading zeros, but not small letters" {
  with_one_student(desk => {
    expect desk.ask("  ANSWER p\t007 b \r") == "OK section p 3600"
    expect desk.ask("ANSWERS p") == "OK answers 7=b"
    expect desk.ask("checkin") == "ERR bad_request"
    expect desk.ask("CHECKIN") == ""
  })
}
