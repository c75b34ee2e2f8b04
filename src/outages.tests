// Dead terminals and power cuts, against the real main on a simulated machine.
import server/scenarios { main_host, wait }
import ./center { sit, with_running_exam }

with scenarios

test "a dead terminal's time is restored from its last check-in" {
  with_running_exam(() => {
    var asha = sit("asha")
    expect asha.work(30s) == "OK section physics 90"
    wait(4m)
    asha = sit("asha")
    expect asha.last_reply == "OK section physics 90"
  })
}

test "a pause is only a disconnection once it's over the limit" {
  with_running_exam(() => {
    var asha = sit("asha")
    wait(15s)
    expect asha.ask("CHECKIN") == "OK section physics 105"
    wait(16s)
    expect asha.ask("CHECKIN") == "OK section physics 105"
  })
}

test "disconnections share one allowance, and after that the clock runs on" {
  with_running_exam(() => {
    var asha = sit("asha")
    wait(6m)
    expect asha.ask("CHECKIN") == "OK section physics 120"
    wait(5m)
    expect asha.ask("CHECKIN") == "OK section physics 60"
    wait(70s)
    expect asha.ask("ANSWER physics 1 A") == "ERR closed"
    expect asha.ask("CHECKIN") == "OK break 50"
  })
}

test "setting the machine's date doesn't move anyone's clock" {
  with_running_exam(() => {
    var asha = sit("asha")
    main_host().move_clock(each(-3h, 3h))
    expect asha.work(10s) == "OK section physics 110"
  })
}
