// Connections that wait together for a frozen daemon, against the real main on a simulated machine.
import server/scenarios { main_host, wait }
import ./center { code_of, connect, sit, supervise, with_running_exam }

with scenarios

test "after a stall, the connection that was opened last has the seat, and its answer stands" {
  with_running_exam(() => {
    code = code_of("asha")
    _ = sit("asha")
    var earlier = connect()
    wait(1s)
    var later = connect()
    wait(1s)
    main_host().pause(7s)
    later.tell("SIGNIN asha {code} pc-new\nANSWER physics 1 NEW")
    wait(1s)
    earlier.tell("SIGNIN asha {code} pc-old\nANSWER physics 1 OLD")
    wait(8s)
    for reply in [later.hear(), later.hear(), later.ask("CHECKIN")] {
      expect reply.starts_with("OK section physics ")
    }

    expect supervise("answers") == "asha physics 1 NEW\n"
    expect supervise("report asha").contains("last terminal pc-new\n")
  })
}

test "a sign-in that comes after another was answered takes the seat, however old its connection" {
  with_running_exam(() => {
    var earlier = connect()
    wait(1s)
    var later = sit("asha")
    wait(each(0s, 1s))
    expect earlier.ask("SIGNIN asha {code_of("asha")} pc-x").starts_with("OK section physics ")
    expect later.hear() == "ERR replaced"
  })
}
