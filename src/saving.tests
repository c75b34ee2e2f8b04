// What the supervisor sees while nothing can be saved, against the real main on a simulated
// machine.
import server/scenarios { main_host, wait, write_file }
import ./account { parse_hms }
import ./center { cut_power, exam_file, one_hour, sit, supervise, with_daemon }
import ./hall { Hall, with_hall }

with scenarios

fn first_lines() -> List<Text> {
  ["report", "report a"].map(command => supervise(command).lines()[0])
}

test "the report warns while writes fail, and only then" {
  with_hall(one_hour, [], options: "--silence 3s", hall => {
    hall.run_to(5)
    for line in first_lines() { expect line.starts_with("mock: started ") }
    hall.run_to(9)
    healthy = [supervise("report"), supervise("report a")]
    main_host().set_disk_fault(:full)
    for _ in 10..=70 {
      wait(1s)
      for _, edit desk in hall.desks { expect desk.ask("CHECKIN") == "ERR try_again" }
    }

    for position, command in ["report", "report a"] {
      expect supervise(command)
        == "warning: nothing has been saved since 0:00:09\n{healthy[position]}"
    }

    wait(10s)
    main_host().set_disk_fault(:ok)
    hall.next_second = 85
    hall.run_to(90)
    for line in first_lines() { expect line.starts_with("mock: started ") }
  })
}

test "only the running exam's report has the warning" {
  with_daemon(exam_file("old", ["a"], one_hour), "--silence 3s", () => {
    write_file("e.json", exam_file("e", ["a"], one_hour))
    for command in ["load exam.json", "start", "end"] { _ = supervise(command) }
    codes = supervise("load e.json")
    _ = supervise("start")
    var desk = sit("a")
    _ = desk.ask("ANSWER p 1 A")
    main_host().set_disk_fault(:full)
    wait(10s)
    for command in ["report", "report --exam e"] {
      expect supervise(command).starts_with("warning: nothing has been saved since ")
    }

    expect supervise("report --exam old").starts_with("old: started ")
    expect supervise("answers") == "a p 1 A\n"
    expect supervise("codes") == codes
  })
}

type Length = Int where 1 <= it <= 8
type Trouble = nothing | full_disk | slow_disk | freeze | power_cut

// Every half second, a report has to be up to date, or else say that it isn't.
fn watch_reports(hall: Hall, time: Duration, is_saving: Bool) {
  for halves in 1..=time / 500ms {
    wait(500ms)
    lines = supervise(if halves % 2 == 0 { "report" } else { "report a" }).lines()
    since = lines[0].strip_prefix("warning: nothing has been saved since ")
    if since is some(last_save) { expect lines[1].ends_with("running for {last_save}") }
    if is_saving { expect since is none }
    if since is none and lines[0].contains("running for") {
      shown = parse_hms(lines[0].last_bytes(7)) else panic("not a time")
      expect (Clock.monotonic() - hall.started).seconds() - shown <= 3
    }
  }
}

test "whatever goes wrong, the report warns just while saving has stopped" (
  troubles: [(Trouble, Length); 4],
) {
  with_hall(one_hour, [], options: "--silence 3s", hall => {
    for (trouble, length) in troubles {
      match trouble {
        :nothing => {}
        :full_disk | :slow_disk => {
          main_host().set_disk_fault(if trouble is :full_disk { :full } else { :slow(10s) })
          watch_reports(hall, 1s * length, is_saving: false)
          main_host().set_disk_fault(:ok)
          if trouble is :slow_disk { wait(10s) }  // A write that has begun stays slow.
          _ = sit("a")                            // This is answered once something has been saved.
        }
        :freeze => {
          main_host().pause(1s * length)
          expect supervise("report").starts_with("mock: ")
        }
        :power_cut => cut_power(1s * length)
      }

      expect supervise("report").starts_with("mock: ")
      watch_reports(hall, 2s, is_saving: true)
    }

    main_host().set_disk_fault(:full)
    wait(5s)
    main_host().set_disk_fault(:ok)
    _ = supervise("end")
    main_host().set_disk_fault(:full)
    watch_reports(hall, 5s, is_saving: true)
  })
}
