// The command line. `serve` is the daemon, and each other command sends it one order.
import cli
import io
import json
import system
import ./account
import ./control
import ./daemon
import ./exam_clock { Seconds }
import ./orders { Declare, Extra, Order, Reason, Slip, SlipChoice }
import ./plan { Name, Plan, Question }
import ./policy { Percent, Policy }
import ./privacy
import ./slip_help

// Keeps each student's exam clock through dead terminals and power cuts.
data Options {
  control: cli.File?,  // the supervisor's socket (supervisor.sock by default)
  command: Command,
}

// An option that `enter` takes, here or of its own, has to be listed in slip_help.stet too.
Options is cli.Cli { control as "--control SOCKET", command as "COMMAND" }

type Command =
  | serve(Serve)  // run the daemon
  | load(file: cli.File)  // load an exam, and print each student's code
  | codes  // print the codes again
  | start  // start the exam
  | extra(student: Name, section: Name, time: LimitOption, Approve)  // set a student's extra time
  // save an answer that a student handed in
  | enter(student: Name, section: Name, question: Question, choice: cli.AnyText)
  | declare(students: List<Name>, Outage)  // declare an outage for these students, or for everyone
  | lift(number: Int)                      // end a declared outage that's still open
  | end                                    // close every section that's still open
  | report(student: Name?, Which)          // account for every clock, or for one in full
  | answers(Which)                         // print the saved answers

data Which {
  exam: Name?,  // an earlier exam (the latest by default)
}

data Approve {
  reason: Reason,  // why it was approved, for the account
}

data Outage {
  reason: Reason,     // what happened, for the account
  from: TimeOption?,  // when it began, from the exam's start, as in 0:12:30 (now by default)
  to: TimeOption?,    // when it ended (by default it stays open until it's lifted)
}

type TimeOption = Text where account.parse_hms(it) is not none, "must be a time such as 0:12:30"

Outage is cli.Cli {
  reason as "--reason WHY", from as "--from TIME", to as "--to TIME"
}

fn seconds_in(time: TimeOption?) -> Seconds? { account.parse_hms(try time) }

data Serve {
  data: cli.File?,               // where clocks and answers are saved (data by default)
  socket: cli.File?,             // the terminals' socket (terminals.sock by default)
  silence: SilenceOption = 15s,  // a terminal that's silent for longer is cut off
  allowance: LimitOption = 10m,  // how much of each student's own disconnections is restored
  room_percent: Percent = 75,    // the share of terminals that makes an outage of the room
  grace: LimitOption = 3m,       // how long a terminal has to come back after the room does
}

type SilenceOption = Duration
  where 2s <= it <= 5m and it == it.round_down(1s), "must be whole seconds, from 2s to 5m"

type LimitOption = Duration
  where 0s <= it <= 24h and it == it.round_down(1s), "must be whole seconds, from 0s to 24h"

Serve is cli.Cli { data as "--data FOLDER", socket as "--socket SOCKET" }

fn Serve.policy(self) -> Policy {
  Policy {
    silence: @silence.seconds(),
    allowance: @allowance.seconds(),
    room_percent: @room_percent,
    grace: @grace.seconds(),
  }
}

pub fn main() -> u8 {
  system.private_file_modes()
  if slip_help.is_mixed_with_slip(Env.args().map(word => word.text())) {
    return complain(2, "nothing was entered: for a choice of -h or --help, put -- first")
  }

  options = cli.read<Options>("timekeeper") catch e { return cli.report(e) }
  control_socket: Path = options.control?.path() else "supervisor.sock"
  order: Order = match options.command {
    :serve(serve) => {
      daemon.serve(
        serve.data?.path() else "data",
        control_socket,
        serve.socket?.path() else "terminals.sock",
        serve.policy(),
      )
      return 0
    }
    :load(file) => {
      // allow(mass-assignment): the supervisor sets every field of a plan.
      plan = json.decode_strict<Plan>(io.read(file.path())) catch e {
        return complain(2, "can't use the exam's file: {e}")
      }

      :change(:load(plan))
    }
    :start => :change(:start)
    :extra(student, section, time, approve) =>
      :change(:extra(Extra { student, section, seconds: time.seconds(), reason: approve.reason }))
    :enter(student, section, question, written) => {
      choice = SlipChoice.of(written.text())
        else return complain(2, "CHOICE must be one word of 1 to 256 ASCII characters")
      :change(:enter(Slip { student, section, question, choice }))
    }
    :declare(students, outage) => {
      (from, to) = (seconds_in(outage.from), seconds_in(outage.to))
      :change(:declare(Declare { students: Set.of(students), from, to, reason: outage.reason }))
    }
    :lift(number) => :change(:lift(number))
    :end => :change(:end)
    :codes => :query(:codes)
    :report(student, which) => :query(:report(which.exam, student))
    :answers(which) => :query(:answers(which.exam))
  }

  send(control_socket, order)
}

fn send(socket: Path, order: Order) -> u8 {
  outcome = control.ask(socket, order) catch e {
    return complain(1, "no answer from the daemon: {e}")
  }

  match outcome {
    :failed(why) => return complain(1, why)
    :done(shown) => io.write_stdout(shown) catch e { return complain(1, "output was lost: {e}") }
  }

  0
}

fn complain(exit_code: u8, message: Str) -> u8 {
  io.report(exit_code, "timekeeper: {system.unquoted_line(message)}")
}
