// What the supervisor sees while nothing can be saved, against the real main on a simulated
// machine.
import server/scenarios { main_host, wait }
import ./center { supervise }
import ./hall { with_policy }

with scenarios

const one_hour = `{"name": "p", "minutes": 60, "questions": 10}`

fn first_lines() -> List<Text> {
  ["report", "report a"].map(command => supervise(command).lines()[0])
}

test "the report warns while writes fail, and only then" {
  with_policy("--silence 3s", one_hour, [], hall => {
    hall.run_to(5)
    for line in first_lines() { expect line.starts_with("mock: started ") }
    hall.run_to(9)
    healthy = [supervise("report"), supervise("report a")]
    main_host().set_disk_fault(:full)
    for _ in 10..=70 {
      wait(1s)
      for _, edit desk in hall.desks { expect desk.ask("CHECKIN") == "ERR try_again" }
    }

    for position, command in ["report", "report a"] {
      expect supervise(command)
        == "warning: nothing has been saved since 0:00:09\n{healthy[position]}"
    }

    wait(10s)
    main_host().set_disk_fault(:ok)
    hall.next_second = 85
    hall.run_to(90)
    for line in first_lines() { expect line.starts_with("mock: started ") }
  })
}
