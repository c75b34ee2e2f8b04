// Serves one terminal's connection. Each reply is sent only once what it reports is on the disk.
import net
import tasks
import server/listener
import server/rules
import server/saved_state
import ./protocol { Refusal, Reply, Request, SignIn }
import ./queueing { Ticket }
import ./state { State, database }
import ./student { Session }
import ./timeline

const max_line_bytes = 1_024

pub const options: listener.Options = listener.Options {
  idle_timeout: 10m,
  shutdown_timeout: 4s,
  files_per_connection: 0,
  queues_new_callers: false,  // `control.options` says why.
}

pub fn handle_connection(edit connection: listener.Connection, run: Int) {
  ticket = Ticket(connection.socket)
  session = sign_in(edit connection, ticket, run) catch Refusal(refusal) {
    return refuse(edit connection, refusal)
  }

  (_, name) = session.key
  loop {
    news = database.watch(state => session.is_replaced(state)) catch _ {
      fail listener.EndReason.aborted
    }

    // This tells an idle terminal at once. Each request is checked again as it's saved.
    if session.is_replaced(database.state()) { return refuse(edit connection, :replaced) }

    connection.mark_idle()
    line = ticket.read_line_or(name, edit connection, max_line_bytes, news.key, () => news.is_due())
      else continue
    request = protocol.parse_request(line) else return refuse(edit connection, :bad_request)
    reply = ticket.while_saving(name, () => save(session, request, run))
    connection.send(reply.line())
    if reply is :refused(refusal) and refusal.ends_connection { return }
    connection.flush()
  }
}

fn sign_in(edit connection: listener.Connection, ticket: Ticket, run: Int) -> Session {
  connection.mark_idle()
  given = protocol.parse_sign_in(connection.read_line(max_line_bytes)) else fail Refusal.bad_request
  seated = ticket.while_signing_in(given.student, () => take_seat(ticket, given, run))
  (session, reply) = seated else {
    _ = tasks.sleep(1s)  // This slows down guessing.
    fail Refusal.denied
  }

  if Sockets.peer_credentials(connection.socket) is :known(peer) {
    Log.line(
      "{given.student} signed in at {given.terminal} (user {peer.user}, process {peer.process})"
    )
  }

  // If the terminal has hung up, this fails, and drops the requests that it left behind.
  connection.send(reply.line())
  connection.flush()
  session
}

// Returns none if the code is wrong.
fn take_seat(ticket: Ticket, given: SignIn, run: Int) -> (Session, Reply)? {
  // Wrong codes mustn't hold the student up.
  _ = try student.seat_for(database.state(), given)
  ticket.wait_turn(given.student, :sign_in)
  loop {
    reading = timeline.read_clocks(run)
    outcome = database.change(
      rules.no_caller(),
      (state, _) => student.sign_in(edit state, given, reading),
    ) catch _ {
      fail Refusal.try_again
    }

    (session, reply) = try outcome

    // An earlier connection may have asked for the seat while this one was waiting for the disk.
    ticket.wait_turn(given.student, :sign_in)
    if not session.is_replaced(database.state()) { return (session, reply) }
  }
}

// The store logs why a change wasn't saved.
fn save(session: Session, request: Request, run: Int) -> Reply {
  // Nothing is acknowledged until the store reports that the change which made that reply is
  // synced.
  claim if result is :ok(_) {
    any saved_state.Database<State>.change<Reply>(_, _) returned saved { saved == result }
  }

  // That reply is to this session's request, at a time that was read after the request arrived.
  claim if result is :ok(_) {
    any student.respond(_, who, asked, _) returned reply {
      who == session and asked == request and reply == result
    }
  }

  claim before student.respond(_, _, _, given) {
    any timeline.read_clocks(_) returned taken { taken == given }
  }

  reading = timeline.read_clocks(run)
  database.change(
    rules.no_caller(),
    (state, _) => student.respond(edit state, session, request, reading),
  ) catch _ {
    :refused(:try_again)
  }
}

fn refuse(edit connection: listener.Connection, refusal: Refusal) {
  connection.send(Reply.refused(refusal).line())
}

pub fn send_goodbye(socket: net.Conn, reason: listener.EndReason) {
  if reason is :too_long { _ = Net.write(socket, Reply.refused(:bad_request).line()) }
}
