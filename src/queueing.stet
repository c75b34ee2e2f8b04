// Keeps a student's connections in the order that they were opened, when several of them are
// waiting for the daemon at once. The listener starts their tasks in any order.
import net
import tasks
import server/listener
import ./plan { Name }

// How far a connection has got, which decides whom it holds up. Only a Ticket's methods report it,
// so after its first line, a terminal has to be read and saved through them. If a step is missed:
// - One that's left at `starting` or `saving` holds up its student's later connections until it
//   closes.
// - One that's left at `opened` holds up everyone's, whenever it has unread input.
// - One that saves while it's at `reading` looks idle, so a later slip can be saved first, and then
//   be overwritten.
// - One that reads while it's at `replying` is taken to have stopped reading its replies, so a slip
//   waits for it in vain, and then goes ahead of whatever it has sent.
pub type Step =
  | opened          // Its first line hasn't been read, so it could be anyone's.
  | starting(Name)  // That line is a sign-in or a slip, which hasn't been saved yet.
  | replying(Name)
  | reading(Name)  // It has answered every line that it has read.
  | saving(Name)
  | out_of_queue

// A sign-in shuts the earlier terminals out, so it only waits for them to sign in. A slip leaves
// them connected, so it waits for all that they've sent.
pub type Purpose = sign_in | slip

data Place { socket: net.ConnId, step: Step = :opened, moved: tasks.Notify }

fn Place.holds_up(self, student: Name, purpose: Purpose) -> Bool {
  match @step {
    :opened => Net.peek(@socket) is :has_input
    :starting(who) => who == student
    :replying(who) | :saving(who) => purpose is :slip and who == student
    :reading(who) => purpose is :slip and who == student and Net.peek(@socket) is :has_input
    :out_of_queue => false
  }
}

pub shared port Queue = Places { join, move, first_ahead, pass_if_replying }

// The connections to both sockets, oldest first.
pub type Places { places: Map<net.ConnKey, Place> = Map() }

pub fn Places.new() -> Places { Places {} }

fn Places.join(edit self, socket: net.ConnId) {
  @places.retain((_, place) => Net.is_open(place.socket))
  @places[socket.key()] = Place { socket, moved: tasks.Notify.new() }
}

fn Places.move(edit self, socket: net.ConnId, take step: Step) {
  edit place = @places.get(socket.key()) else return
  place.step = step
  place.moved.wake_all()
}

fn Places.first_ahead(self, socket: net.ConnId, student: Name, purpose: Purpose) -> Place? {
  own = socket.key()
  for key, place in @places {
    if key == own { break }
    if place.holds_up(student, purpose) { return place }
  }

  none
}

fn Places.pass_if_replying(edit self, socket: net.ConnId) {
  if @places.get(socket.key())?.step is some(:replying(_)) { @move(socket, :out_of_queue) }
}

// The system hands connections over in the order that they were opened.
pub fn accept(on: net.Conn) -> Net.accept {
  accepted = Net.accept(on)
  if accepted is :ok(socket) { Queue.join(socket.id()) }
  accepted
}

// A connection's hold on its place. However its task ends, that stops it from holding others up.
pub unique type Ticket { socket: net.ConnId } cleanup Queue.move(socket, :out_of_queue)

pub fn Ticket.new(socket: net.ConnId) -> Ticket { Ticket { socket } }

// Runs a sign-in, which returns none if the code is wrong. The terminal is then owed a reply, but a
// stranger, who is kept waiting for theirs, mustn't hold anyone up.
pub fn Ticket.while_signing_in<T, E>(self, student: Name, sign_in: fn() -> T? fails E) -> T? {
  seated = sign_in()
  Queue.move(@socket, if seated is none { :out_of_queue } else { :replying(student) })
  seated
}

// Reads a terminal's next line, as the connection's own `read_line_or` does. Lines that are already
// in its buffer don't show on the socket, so it's only at `reading` once it has none of those.
pub fn Ticket.read_line_or(
  self,
  student: Name,
  edit connection: listener.Connection,
  max_bytes: Int,
  key: tasks.Notify,
  test: concurrent nonblocking fn() -> Bool,
) -> List<u8>? {
  if not connection.buffered().has('\n') { Queue.move(@socket, :reading(student)) }
  connection.read_line_or(max_bytes, key, test)
}

// Saves a terminal's request, after which it's owed a reply.
pub fn Ticket.while_saving<T>(self, student: Name, save: fn() -> T) -> T {
  Queue.move(@socket, :saving(student))
  reply = save()
  Queue.move(@socket, :replying(student))
  reply
}

// A socket also looks quiet if its line has just gone to a task that has yet to run. Any sleep lets
// the tasks that are ready go first, so the length hardly matters, and it's short because each
// sign-in and slip has to wait for it. It's no guarantee: a task that's held back for longer can
// still be overtaken. That has only been seen with simulated delays.
const settling_time = 100us

// Waits until no earlier connection has a request that has to come before this one's first.
pub fn Ticket.wait_turn(self, student: Name, purpose: Purpose) fails listener.EndReason {
  Queue.move(@socket, :starting(student))
  wait_for_those_ahead(@socket, student, purpose)
  _ = tasks.sleep(settling_time)
  wait_for_those_ahead(@socket, student, purpose)
}

fn wait_for_those_ahead(socket: net.ConnId, student: Name, purpose: Purpose)
    fails listener.EndReason {
  loop {
    // An abandoned slip is dropped. A terminal may have answered since, and nothing shows which of
    // two sockets was connected to first.
    if purpose is :slip and not net.read_would_block(socket) { fail listener.EndReason.closed }
    place = Queue.first_ahead(socket, student, purpose) else return

    // Nothing wakes this for a connection that's turned away, or has only sent part of a line.
    match place.moved.wait(100ms) {
      :woke => {}
      // A terminal that doesn't read its replies isn't waiting for the daemon.
      :timed_out => Queue.pass_if_replying(place.socket)
      :canceled | :malformed => fail listener.EndReason.aborted
    }
  }
}
