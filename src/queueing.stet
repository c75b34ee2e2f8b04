// Keeps a student's connections in the order that they were opened, when several of them are
// waiting for the daemon at once. The listener starts their tasks in any order.
import net
import tasks
import server/listener
import ./plan { Name }

// How far a connection has got. All but the first and the last name its student.
pub type Step =
  | opened          // Its first line hasn't been read, so it could be anyone's.
  | starting(Name)  // That line is a sign-in or an entry, which hasn't been saved yet.
  | replying(Name)
  | reading(Name)  // It has answered every line that it has read.
  | saving(Name)
  | out_of_line

// A sign-in shuts the earlier terminals out, so it only waits for them to sign in. An entry leaves
// them connected, so it waits for all that they've sent.
pub type Purpose = sign_in | entry

data Place { socket: net.ConnId, step: Step = :opened, moved: tasks.Notify }

fn Place.holds_up(self, student: Name, purpose: Purpose) -> Bool {
  match @step {
    :opened => Net.peek(@socket) is :has_input
    :starting(who) => who == student
    :replying(who) | :saving(who) => purpose is :entry and who == student
    :reading(who) => purpose is :entry and who == student and Net.peek(@socket) is :has_input
    :out_of_line => false
  }
}

pub shared port Line = Places { join, move, first_ahead, pass_if_replying }

// The connections to both sockets, oldest first.
pub type Places { places: Map<net.ConnKey, Place> = Map() }

pub fn Places.new() -> Places { Places {} }

fn Places.join(edit self, socket: net.ConnId) {
  @places.retain((_, place) => Net.is_open(place.socket))
  @places[socket.key()] = Place { socket, moved: tasks.Notify.new() }
}

fn Places.move(edit self, socket: net.ConnId, take step: Step) {
  edit place = @places.get(socket.key()) else return
  place.step = step
  place.moved.wake_all()
}

fn Places.first_ahead(self, socket: net.ConnId, student: Name, purpose: Purpose) -> Place? {
  own = socket.key()
  for key, place in @places {
    if key == own { break }
    if place.holds_up(student, purpose) { return place }
  }

  none
}

fn Places.pass_if_replying(edit self, socket: net.ConnId) {
  if @places.get(socket.key())?.step is some(:replying(_)) { @move(socket, :out_of_line) }
}

// The system hands connections over in the order that they were opened.
pub fn accept(on: net.Conn) -> Net.accept {
  accepted = Net.accept(on)
  if accepted is :ok(socket) { Line.join(socket.id()) }
  accepted
}

// However a connection's task ends, that stops it from holding others up.
pub unique type Served { socket: net.ConnId } cleanup Line.move(socket, :out_of_line)

pub fn Served.new(socket: net.ConnId) -> Served { Served { socket } }

// Waits until no earlier connection has a request that has to come before this one's first.
pub fn wait_turn(socket: net.ConnId, student: Name, purpose: Purpose) fails listener.EndReason {
  Line.move(socket, :starting(student))
  wait_for_those_ahead(socket, student, purpose)

  // A socket also looks quiet if its line has just gone to a task that has yet to run.
  _ = tasks.sleep(100us)
  wait_for_those_ahead(socket, student, purpose)
}

fn wait_for_those_ahead(socket: net.ConnId, student: Name, purpose: Purpose)
    fails listener.EndReason {
  loop {
    // An abandoned entry is dropped. A terminal may have answered since, and nothing shows which of
    // two sockets was connected to first.
    if purpose is :entry and not net.read_would_block(socket) { fail listener.EndReason.closed }
    place = Line.first_ahead(socket, student, purpose) else return

    // Nothing wakes this for a connection that's turned away, or has only sent part of a line.
    match place.moved.wait(100ms) {
      :woke => {}
      // A terminal that doesn't read its replies isn't waiting for the daemon.
      :timed_out => Line.pass_if_replying(place.socket)
      :canceled | :malformed => fail listener.EndReason.aborted
    }
  }
}
