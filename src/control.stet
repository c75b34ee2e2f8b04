// Both ends of the supervisor's socket. A connection carries one order and its outcome, each as a
// line of JSON.
import error
import json { Json }
import net
import streams
import system
import tasks
import unix
import server/listener
import server/rules
import server/saved_state
import ./account
import ./orders { Change, Order, Query }
import ./policy { Policy }
import ./pulse
import ./queries
import ./queueing { Ticket }
import ./refused { Refused }
import ./state { database }
import ./supervisor
import ./timeline { Reading }

const max_order_bytes = 1 << 20  // The largest plan takes about 140 KB.

pub const options: listener.Options = listener.Options {
  // One student's slips take turns, and each keeps its connection while it waits. This leaves room
  // for a burst of them from a script, which 16 didn't. Nothing else depends on the number.
  max_connections: 128,

  // When it's busy, the listener would hold new connections back unread. They already have places
  // in the queue, so every later sign-in and slip would wait for them.
  queues_new_callers: false,
  shutdown_timeout: 4s,
}

pub type Outcome = done(Text) | failed(Text)
Outcome is Json

pub fn handle_connection(edit connection: listener.Connection, policy: Policy, run: Int) {
  // Only the daemon's own user and root can read or change anything through this socket.
  claim before respond(_, _, _, _) {
    any Sockets.peer_credentials(_) returned credentials {
      credentials is :known(peer)
        and (peer.user == 0 or any Process.user() returned own { own == peer.user })
    }
  }

  claim never uses saved_state.Store except [respond]

  ticket = Ticket(connection.socket)
  line = connection.read_line(max_order_bytes)

  // The socket's mode follows the umask, which may let other users connect.
  is_trusted = Sockets.peer_credentials(connection.socket) is :known(peer)
    and (peer.user == Process.user() or peer.user == 0)
  outcome: Outcome = if is_trusted {
    respond(ticket, line, policy, timeline.read_clocks(run))
  } else {
    :failed("only the daemon's user may supervise")
  }

  connection.send("{json.encode(outcome)}\n")
}

fn respond(ticket: Ticket, line: [u8], policy: Policy, reading: Reading) -> Outcome {
  // allow(mass-assignment): the supervisor sets every field of a plan.
  order = json.decode_strict<Order>(line) catch e { return :failed("that isn't an order: {e}") }
  match order {
    :change(change) => {
      if change is :enter(slip) { ticket.wait_turn(slip.student, :slip) }
      save(change, policy, reading)
    }
    :query(query) => look_up(query)
  }
}

// A query saves nothing, so it works even when the disk is full.
fn look_up(query: Query) -> Outcome {
  warning = warning_for(query)
  shown = queries.look_up(database.state(), query) catch e { return :failed(e.why()) }
  :done(if warning is some(line) { line + shown } else { shown })
}

// While nothing can be saved, the running exam's report is out of date, and has to say so.
fn warning_for(query: Query) -> Text? {
  :report(name, _) = query else return none
  exam = try pulse.unsaved_exam()
  if name is none or name == exam.name { account.warning(exam) } else { none }
}

fn save(change: Change, policy: Policy, reading: Reading) -> Outcome {
  shown = database.change(
    rules.no_caller(),
    (state, _) => supervisor.carry_out(edit state, change, policy, reading),
  ) catch e {
    return match e {
      Refused(refused) => :failed(refused.why())
      error.Error(failure) if failure.had_no_effect() => :failed("nothing was saved: {failure}")
      error.Error(failure) => :failed("it may or may not have been saved: {failure}")
    }
  }

  :done(shown)
}

// Sends an order to the daemon, and waits for its outcome.
pub fn ask(socket: Path, order: Order) -> Outcome {
  tasks.limit_waits(1m, () => {
    daemon = net.connect_at(socket)
    daemon.add("{json.encode(order)}\n")
    var lines = streams.LineReader.new(system.no_limit)
    if not daemon.next_line(edit lines) { fail error.other("it closed the connection") }
    json.decode<Outcome>(lines.line())
  })
}
