// Dead terminals and power cuts, against the real main on a simulated machine.
import tasks
import server/scenarios { main_host, wait }
import ./center { Desk, cut_power, sit, with_running_exam }

with scenarios

test "a dead terminal's time is restored from its last check-in" {
  with_running_exam(() => {
    var asha = sit("asha")
    expect asha.work(30s) == "OK section physics 90"
    wait(4m)
    asha = sit("asha")
    expect asha.last_reply == "OK section physics 90"
  })
}

test "a pause is only a disconnection once it's over the limit" {
  with_running_exam(() => {
    var asha = sit("asha")
    wait(15s)
    expect asha.ask("CHECKIN") == "OK section physics 105"
    wait(16s)
    expect asha.ask("CHECKIN") == "OK section physics 105"
  })
}

test "disconnections share one allowance, and after that the clock runs on" {
  with_running_exam(() => {
    var asha = sit("asha")
    wait(6m)
    expect asha.ask("CHECKIN") == "OK section physics 120"
    wait(5m)
    expect asha.ask("CHECKIN") == "OK section physics 60"
    wait(70s)
    expect asha.ask("ANSWER physics 1 A") == "ERR closed"
    expect asha.ask("CHECKIN") == "OK break 50"
  })
}

test "setting the machine's date doesn't move anyone's clock" {
  with_running_exam(() => {
    var asha = sit("asha")
    main_host().move_clock(each(-3h, 3h))
    expect asha.work(10s) == "OK section physics 110"
  })
}

fn fill_room() -> List<Desk> {
  ["asha", "bala", "chitra", "dev"].map(student => sit(student))
}

test "an outage of the room is restored in full, to those who were cut off" {
  with_running_exam(() => {
    var desks = fill_room()
    expect desks[3].work(1m) == "OK section physics 60"
    wait(18m)
    desks = ["asha", "bala", "chitra"].map(student => sit(student))
    for desk in desks { expect desk.last_reply == "OK section physics 120" }

    // The room is seen to be back a second later. The last terminal then gets the grace period and
    // the whole of its own allowance, and is 10 s too late for those.
    tasks.each(edit desks, (_, desk) => { _ = desk.work(5m) })
    wait(8m + 11s)
    expect sit("dev").last_reply == "OK section physics 50"
  })
}

test "an outage is restored to a student who was back before it was noticed" {
  with_running_exam(() => {
    var asha = sit("asha")
    wait(10m)  // This uses up her allowance.
    for student in ["bala", "chitra", "dev"] { _ = sit(student) }
    wait(10s)
    asha = sit("asha")
    expect asha.last_reply == "OK section physics 110"

    // By now it's known that the room was out during those 10 s.
    expect asha.work(10s) == "OK section physics 110"
  })
}

test "a power cut costs nothing, whatever the date is afterward" {
  with_running_exam(() => {
    var asha = sit("asha")
    expect asha.work(30s) == "OK section physics 90"
    main_host().power_loss()
    wait(each(5s, 2h))
    main_host().move_clock(each(0s, -24h * 3_650, 24h * 3_650))
    main_host().start()
    wait(2s)
    asha = sit("asha")
    expect asha.last_reply == "OK section physics 90"
    expect asha.work(10s) == "OK section physics 80"
  })
}

test "a power cut inside a disconnection is restored once" {
  with_running_exam(() => {
    _ = sit("asha")
    wait(5m)
    cut_power(20m)

    // The outage runs from the last second that was saved until the room is seen to be back, which
    // is a second more at each end.
    wait(2s)

    // That's the grace period, the other half of the allowance, and half a minute more.
    wait(3m + 5m + 30s)
    expect sit("asha").last_reply == "OK section physics 90"
  })
}

test "a frozen daemon or a full disk is an outage of the room" {
  with_running_exam(() => {
    var asha = sit("asha")
    wait(10m)  // This uses up her allowance.
    asha = sit("asha")
    expect asha.last_reply == "OK section physics 120"

    main_host().pause(3m)
    wait(3m)
    expect asha.ask("CHECKIN") == "OK section physics 120"

    main_host().set_disk_fault(:full)
    expect asha.ask("ANSWER physics 1 A") == "ERR try_again"
    expect asha.work(3m) == "ERR try_again"
    main_host().set_disk_fault(:ok)
    wait(5s)
    expect asha.ask("ANSWER physics 1 A") == "OK section physics 120"
  })
}
