// The supervisor's commands, against the real main on a simulated machine.
import server/scenarios { CommandResult, main_host, power_loss, run_command, wait, write_file }
import ./center { with_daemon }

with scenarios

const exam =
  `{"name":"mock","sections":[{"name":"physics","minutes":10,"questions":5}],"students":["asha"]}`

test "a loaded exam outlasts a power cut" {
  with_daemon(exam, () => {
    codes = run_command("load exam.json").stdout
    expect codes.starts_with("asha ") and codes.size == 14
    power_loss()
    main_host().start()
    wait(1s)
    expect run_command("codes").stdout == codes
    expect run_command("load exam.json")
      == CommandResult { exit_code: 1, stderr: "timekeeper: there is already an exam named mock\n" }
  })
}

test "a mistake in the exam's file is named" {
  with_daemon(exam, () => {
    for (right, wrong, message) in [
      (`"asha"`, `"asha","asha"`, "lists a student twice"),
      (`"asha"`, `"asha rao"`, "must be 1 to 64 letters"),
      (`"minutes":10`, `"minutes":0`, "must be 1 to 1440"),
      (`"minutes":10`, `"minutes":10,"brake":1`, "the name at column 59 isn't allowed"),
      (`}]`, `,"break_minutes":1}]`, "can't end with a break"),
      (`}]`, `},{"name":"physics","minutes":1,"questions":1}]`, "two sections of the same name"),
    ] {
      write_file("bad.json", exam.replace(right, wrong))
      refusal = run_command("load bad.json")
      expect refusal.exit_code == 2
      expect refusal.stderr.contains(message)
    }
  })
}

test "a command says so when the daemon is down" {
  with_daemon(exam, () => {
    power_loss()
    refusal = run_command("load exam.json")
    expect refusal.exit_code == 1
    expect refusal.stderr.starts_with("timekeeper: no answer from the daemon")
  })
}

test "the room holds one exam at a time, which starts once" {
  with_daemon(exam, () => {
    expect run_command("start").stderr == "timekeeper: no exam has been loaded\n"
    expect run_command("load exam.json").exit_code == 0
    expect run_command("start") == CommandResult { stdout: "mock has started\n" }
    expect run_command("start").stderr == "timekeeper: mock is already running\n"

    write_file("next.json", exam.replace("mock", "next"))
    expect run_command("load next.json").stderr == "timekeeper: mock has to be ended first\n"
  })
}
