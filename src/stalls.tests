// Connections that wait together for a stalled daemon, against the real main on a simulated
// machine.
import sim
import server/scenarios { HostProcess, main_host, start_command, wait }
import ./center { Desk, code_of, connect, sit, supervise, with_running_exam }

with scenarios

test "after a stall, the connection that was opened last has the seat, and its answer stands" {
  with_running_exam(() => {
    code = code_of("asha")
    _ = sit("asha")
    var earlier = connect()
    wait(1s)
    var later = connect()
    wait(1s)
    if each(true, false) { main_host().pause(7s) } else { main_host().set_disk_fault(:slow(7s)) }
    later.tell("SIGNIN asha {code} pc-new\nANSWER physics 1 NEW")
    wait(1s)
    earlier.tell("SIGNIN asha {code} pc-old\nANSWER physics 1 OLD")
    wait(8s)
    main_host().set_disk_fault(:ok)
    for reply in [later.hear(), later.hear(), later.ask("CHECKIN")] {
      expect reply.starts_with("OK section physics ")
    }

    expect supervise("answers") == "asha physics 1 NEW\n"
    expect supervise("report asha").contains("last terminal pc-new\n")
  })
}

test "a sign-in that comes after another was answered takes the seat, however old its connection" {
  with_running_exam(() => {
    var earlier = connect()
    wait(1s)
    var later = sit("asha")
    wait(each(0s, 1s))
    expect earlier.ask("SIGNIN asha {code_of("asha")} pc-x").starts_with("OK section physics ")
    expect later.hear() == "ERR replaced"
  })
}

type Who = asha | bala
type Delay = Int where 0 <= it <= 3

// Each gives an answer to question 1 during the stall. Only a terminal can have connected before
// the stall, and it then sends its lines after a delay.
type Kind = early_terminal(Delay) | terminal | slip

data Caller { who: Who, kind: Kind, hangs_up: Bool }

// Returns whether each caller's answer was acknowledged, and whether it then has a seat. They're
// in the order that they connect, and each one's answer is its position.
fn wait_together(callers: [Caller]) -> List<(Bool, Bool)> {
  codes = Who.all.map(who => code_of(who.name))
  var seated = Who.all.map(who => sit(who.name))
  var desks: List<Desk?> =
    callers.map(caller => if caller.kind is :early_terminal(_) { connect() } else { none })
  var commands = Map<Int, HostProcess>()
  wait(1s)
  main_host().pause(20s)
  for desk in seated { desk.tell("CHECKIN\nCHECKIN\nANSWER physics 1 seated") }
  for second in 0..4 + callers.size {
    for position, caller in callers {
      sends_at = if caller.kind is :early_terminal(delay) { delay } else { 4 + position }
      if sends_at != second { continue }
      if caller.kind is :slip {
        commands[position] = start_command("enter {caller.who.name} physics 1 {position}")
        continue
      }

      desk = desks[position].take() else connect()
      desk.tell("SIGNIN {caller.who.name} {codes[Int(caller.who)]} pc\nANSWER physics 1 {position}")
      if not caller.hangs_up { desks[position] = desk }
    }

    wait(1s)
  }

  for position, command in commands {
    if callers[position].hangs_up { command.signal(:kill) }
  }

  wait(1s)

  // Tasks run in any order, but not late. A simulated read takes a line before its task resumes,
  // and no other task can tell in between that it ever came.
  simulate(only: [], () => {
    sim.set_max_delay(0s)
    wait(25s)
  })

  List.filled_by(callers.size, position => {
    if edit desks[position] is some(desk) {
      replies = [desk.hear(), desk.hear(), desk.ask("CHECKIN")]
      (replies[1].starts_with("OK "), replies[2].starts_with("OK "))
    } else {
      (commands.get(position)?.exit_code() == 0, false)
    }
  })
}

test "whoever waits through a stall, no earlier connection takes a later one's seat or answer" (
  drawn: [Caller?; 6],
) {
  callers =
    drawn.filter_map(caller => caller).sorted_by(caller => caller.kind is not :early_terminal(_))
  with_running_exam(() => {
    outcomes = wait_together(callers)
    for who in Who.all {
      own = List.filled_by(callers.size, position => position).filter(at => callers[at].who == who)
      if own.last_where(at => callers[at].kind is not :slip) is some(last) {
        for at in own {
          expect outcomes[at].1 == (at == last and not callers[at].hangs_up)
        }

        expect outcomes[last].0 != callers[last].hangs_up
      }

      for at in own.filter(at => callers[at].kind is :slip) {
        expect outcomes[at].0 != callers[at].hangs_up
      }

      winner = own.last_where(at => outcomes[at].0) else continue

      // The daemon can't tell which of its two sockets was connected to first during the stall.
      other_socket: Kind = if callers[winner].kind is :slip { :terminal } else { :slip }
      rival = own.last_where(at => outcomes[at].0 and callers[at].kind == other_socket)
      saved = supervise("answers").lines()
      expect [winner, rival else winner].any(at => saved.has("{who.name} physics 1 {at}"))
    }
  })
}

test "half a line, a wrong code or a sign-in that wasn't saved keeps nobody waiting" {
  with_running_exam(() => {
    signing_in = "SIGNIN asha {code_of("asha")} pc"
    var unsaved = connect()
    main_host().set_disk_fault(:full)
    expect unsaved.ask(signing_in) == "ERR try_again"
    main_host().set_disk_fault(:ok)
    wait(1s)
    var unfinished = connect(), stranger = connect(), asha = connect()
    began = Clock.monotonic()
    unfinished.tell("SIGNIN asha", ending: "")
    stranger.tell("SIGNIN asha X pc")
    expect asha.ask(signing_in) == "OK section physics 120"
    _ = supervise("enter asha physics 1 A")
    expect Clock.monotonic() - began < 500ms
  })
}
