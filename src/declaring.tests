// Declared outages, against the real main on a simulated machine.
import tasks
import server/scenarios { main_host, read_file, run_command, wait, write_file }
import ./center { cut_power, one_hour, refusal_of, sit, supervise, with_exam }
import ./hall { short_then_long, with_hall }
import ./reports { restored_to, rows_under }

with scenarios

fn run_declare(arguments: Str) -> Text { supervise("declare {arguments} --reason 'phase failed'") }

fn listed_by(command: Str) -> List<Text> { rows_under("declared-outage", command) }

test "an open declaration covers everyone until it's lifted, and then for the grace period" {
  with_hall(one_hour, [("a", 10, 200), ("b", 10, 250)], hall => {
    hall.run_to(100)
    expect run_declare("--from 0:00:10") == "declared outage 1\n"
    hall.run_to(190)
    expect supervise("lift 1") == "lifted outage 1\n"
    hall.run_to(300)
    expect hall.left() == [3_490, 3_530, 3_300, 3_300]
    expect restored_to("a") == "0:00:00 0:03:10 0:00:00 0:00:00"
    expect restored_to("b") == "0:00:00 0:03:20 0:00:30 0:00:10"
    expect rows_under("room-outage", "report").is_empty()
    expect supervise("report").split_text("\n\n").last() == """
      declared-outage  from     to       declared  students  reason
      1                0:00:10  0:03:10  0:01:40   (all)     phase failed

      """
  })
}

test "a declaration is only for the students that it names" {
  with_hall(one_hour, [("a", 10, 200), ("b", 10, 200)], hall => {
    hall.run_to(220)
    _ = run_declare("a c --from 0:00:00 --to 0:03:20")
    hall.run_to(300)
    expect hall.left() == [3_490, 3_330, 3_300, 3_300]
    for student in ["a", "c"] {
      expect listed_by("report {student}") == ["1 0:00:00 0:03:20 0:03:40 a,c phase failed"]
    }

    for student in ["b", "d"] {
      expect not supervise("report {student}").contains("declared")
    }

    _ = run_declare("d b")
    expect listed_by("report b") == ["2 0:05:00 now 0:05:00 d,b phase failed"]
  })
}

test "allowance that comes back pays for a later absence, as if it had never been used" {
  with_hall(one_hour, [("a", 10, 60), ("a", 150, 200)], hall => {
    if each(true, false) {
      hall.run_to(220)
      _ = run_declare("a --from 0:00:10 --to 0:01:00")
    } else {
      hall.run_to(10)
      _ = run_declare("a")
      hall.run_to(60)
      _ = supervise("lift 1")
    }

    hall.run_to(300)
    expect hall.left() == [3_380, 3_300, 3_300, 3_300]
    expect rows_under("from", "report a").filter(row => not row.ends_with("worked")) == [
      "0:00:10 0:01:00 0:00:50 p restored:declared",
      "0:02:30 0:03:00 0:00:30 p restored:own",
      "0:03:00 0:03:20 0:00:20 p not-restored",
    ]
  })
}

test "declarations that overlap each other and the room's outage restore each second once" {
  with_hall(one_hour, [("a", 10, 200), ("b", 100, 140), ("c", 100, 140)], hall => {
    hall.run_to(220)
    expect run_declare("a --from 0:00:10 --to 0:02:00") == "declared outage 1\n"
    expect run_declare("a --from 0:00:50 --to 0:03:20") == "declared outage 2\n"
    hall.run_to(300)
    expect hall.left() == [3_490, 3_340, 3_340, 3_300]
    expect restored_to("a") == "0:01:01 0:02:09 0:00:00 0:00:00"
    expect rows_under("room-outage", "report") == ["1 0:01:40 0:02:21 0:00:00"]
  })
}

test "a section that has closed stays closed, and the supervisor is told what it cost" {
  with_hall(short_then_long(0), [("a", 10, 200)], hall => {
    hall.run_to(220)
    expect run_declare("--from 0:00:10 --to 0:03:20") == "declared outage 1\na 0:00:50 too late\n"
    expect hall.desks["a"].ask("ANSWER p 1 B") == "ERR closed"
    hall.run_to(300)
    expect hall.left("section m") == [3_500, 3_360, 3_360, 3_360]
    expect restored_to("a") == "0:00:00 0:02:20 0:00:00 0:00:50"
  })
}

test "a declaration gives back a break that's still going on" {
  with_hall(short_then_long(5), [("a", 70, 130)], hall => {
    hall.run_to(150)
    expect run_declare("a --from 0:01:10 --to 0:02:10") == "declared outage 1\n"
    hall.run_to(300)
    expect hall.left("break") == [120, 60, 60, 60]
  })
}

test "a section that only runs out in undecided seconds is still open to a declaration" {
  with_hall(short_then_long(0), [("a", 10, 200)], hall => {
    (second, too_late, reply) =
      each((119, "", "OK section p 50"), (120, "a 0:00:50 too late\n", "OK section m 3600"))
    hall.run_to(second)
    expect run_declare("--from 0:00:10") == "declared outage 1\n{too_late}"
    expect sit("a").last_reply == reply
  })
}

test "an open declaration outlasts a kill, and ends with the exam" {
  with_hall(one_hour, [("a", 10, 200)], hall => {
    hall.run_to(20)
    _ = run_declare("a")
    hall.run_to(50)
    main_host().kill()
    wait(9s + 500ms)
    main_host().start()
    (hall.desks, hall.next_second) = (Map(), 60)
    hall.run_to(300)
    expect hall.left() == [3_490, 3_310, 3_310, 3_310]
    expect restored_to("a") == "0:00:31 0:02:29 0:00:10 0:00:00"
    expect listed_by("report") == ["1 0:00:20 now 0:00:20 a phase failed"]
    _ = supervise("end")
    wait(5s)
    expect listed_by("report") == ["1 0:00:20 0:05:00 0:00:20 a phase failed"]
    expect refusal_of("lift 1") == (1, "mock isn't running")
  })
}

test "a declaration stays with its own exam" {
  with_hall(one_hour, [], hall => {
    _ = run_declare("")
    hall.run_to(5)
    write_file("next.json", (read_file("exam.json") else "").replace("mock", "next"))
    for command in ["end", "load next.json", "start"] { _ = supervise(command) }
    _ = sit("a")
    wait(40s)
    expect sit("a").last_reply == "OK section p 3590"
    expect run_declare("b") == "declared outage 1\n"
    expect listed_by("report --exam mock") == ["1 0:00:00 0:00:05 0:00:00 (all) phase failed"]
  })
}

test "nothing is declared before the exam starts" {
  with_exam(() => {
    expect refusal_of("declare --reason x") == (1, "mock isn't running")
  })
}

test "a refusal changes nothing, and uses no number" {
  with_hall(one_hour, [("a", 10, 90)], hall => {
    hall.run_to(100)
    report = supervise("report")
    for (arguments, why) in [
      ("a zed --from 0:00:10", "mock has no student named zed"),
      ("a zed", "mock has no student named zed"),
      ("--from 0:01:41", "that time is in the future"),
      ("--from 2562047788015215:30:07", "that time is in the future"),
      ("--from 0:00:10 --to 0:01:41", "that time is in the future"),
      ("--from 0:00:10 --to 0:00:10", "--to has to be after the start"),
      ("--to 0:01:40", "--to has to be after the start"),
    ] {
      expect refusal_of("declare {arguments} --reason x") == (1, why)
    }

    for number in [1, 0, -1, Int.min_value(), Int.max_value()] {
      expect refusal_of("lift {number}") == (1, "mock has no declared outage {number}")
    }

    for arguments in [
      "--from 0:61:00 --reason x",
      "--to 90 --reason x",
      "a",
      "--reason ''",
      "--reason ' \u{a0}'",
    ] {
      expect refusal_of("declare {arguments}").0 == 2
    }

    expect supervise("report") == report
    expect run_declare("a a") == "declared outage 1\n"
    expect listed_by("report") == ["1 0:01:40 now 0:01:40 a phase failed"]
    expect supervise("lift 1") == "lifted outage 1\n"
    expect refusal_of("lift 1") == (1, "outage 1 has already ended")
    _ = supervise("end")
    expect refusal_of("declare --reason x") == (1, "mock isn't running")
  })
}

test "whatever fails, a declaration or a lifting that succeeded survives" {
  with_hall(one_hour, [("a", 0, 16)], hall => {
    hall.run_to(16)
    var has_declared = false, has_lifted = false
    simulate(() => {
      has_declared = run_command("declare a --from 0:00:00 --reason x").exit_code == 0
      has_lifted = run_command("lift 1").exit_code == 0
    })

    cut_power(1s)
    listed = listed_by("report")
    if has_declared { expect listed.size == 1 }
    if has_lifted { expect not listed[0].contains("now") }
    use = if listed.is_empty() { "restored:own" } else { "restored:declared" }
    expect rows_under("from", "report a")[0] == "0:00:00 0:00:16 0:00:16 p {use}"
  })
}

test "orders that race each other and the student's return get a number each, and restore once" {
  with_hall(one_hour, [("a", 0, 100)], hall => {
    hall.run_to(21)  // The grace period ends here, however late the sign-in is.
    var shown: List<Text> = ["", "", ""]
    simulate(only: [], () => tasks.each(edit shown, (position, text) => {
      if position == 0 { _ = sit("a") } else { text = run_declare("a --from 0:00:00 --to 0:00:01") }
    }))

    expect shown.sorted() == ["", "declared outage 1\n", "declared outage 2\n"]
    expect rows_under("from", "report a")[0] == "0:00:00 0:00:21 0:00:21 p restored:declared"
    expect rows_under("stage", "report a") == ["p 1:00:00 0:00:00 0:00:00"]
  })
}
