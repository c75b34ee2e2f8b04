import server/scenarios { wait }
import ./center { code_of, connect, sit, supervise, with_exam, with_running_exam }

with scenarios

test "a student goes through the sections and the break" {
  with_exam(() => {
    var asha = sit("asha")
    expect asha.work(30s) == "OK waiting"
    _ = supervise("start")
    expect asha.work(5s) == "OK section physics 120"
    expect asha.work(115s) == "OK section physics 5"
    expect asha.work(5s) == "OK break 60"
    expect asha.work(60s) == "OK section maths 60"
    expect asha.work(60s) == "OK finished"
  })
}

test "another terminal continues the clock, and shuts out the earlier one" {
  with_running_exam(() => {
    var earlier = sit("asha")
    expect earlier.work(30s) == "OK section physics 90"
    var later = sit("asha")
    expect earlier.hear() == "ERR replaced"
    expect earlier.ask("CHECKIN") == ""
    expect later.work(5s) == "OK section physics 85"
  })
}

test "of several terminals that sign in at once, one keeps the seat" {
  with_running_exam(() => {
    code = code_of("asha")
    var desks = List.filled_by(3, _ => connect())
    simulate(only: [], () => tasks.each(edit desks, (number, desk) => {
      expect desk.ask("SIGNIN asha {code} pc-{number}").starts_with("OK ")
    }))

    var replies = List<Text>()
    for edit desk in desks { replies.push(desk.ask("CHECKIN").first_bytes(12)) }
    expect replies.sorted() == ["ERR replaced", "ERR replaced", "OK section p"]
  })
}

test "a stranger can't take a seat, or shut its student out" {
  with_running_exam(() => {
    var asha = sit("asha")
    attempts: List<(Text, Text)> = [
      ("SIGNIN asha {code_of("bala")} pc", "ERR denied"),
      ("SIGNIN asha X pc", "ERR denied"),
      ("SIGNIN nobody {code_of("asha")} pc", "ERR denied"),
      ("CHECKIN", "ERR bad_request"),
      ("x".repeat(2_000), "ERR bad_request"),
    ]
    for (line, refusal) in attempts {
      var stranger = connect()
      expect stranger.ask(line) == refusal
      expect stranger.ask("CHECKIN") == ""
    }

    expect asha.ask("CHECKIN").starts_with("OK section physics")
  })
}
