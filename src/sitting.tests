// Helpers that take students through an exam on a plain State, with no daemon, and make up what
// befalls them.
import random
import ./exam { Exam }
import ./exam_clock { Seconds }
import ./orders { Change, Declare, Extra, Slip, SlipChoice }
import ./plan { Name, Plan, Section }
import ./policy { Policy }
import ./protocol { Choice, Request, SignIn }
import ./seat { Seat }
import ./state { State }
import ./student { Session }
import ./supervisor
import ./timekeeping { catch_up }
import ./timeline { Reading }

pub type Who = asha | bala | chitra | dev
pub type Subject = physics | maths

pub type Event =
  | pass(seconds: Int)  // The daemon next looks at the time this much later.
  | restart(seconds: Int)
  | sign_in(Who)
  | check_in(Who)
  | answer(Who, Subject, Choice)
  | list_answers(Who, Subject)
  | submit(Who, Subject)
  | extra(Who, Subject, seconds: Int)
  | enter(Who, Subject, SlipChoice)
  | declare(students: List<Who>, from: Seconds?, to: Seconds?)
  | lift(number: Int)
  | end

pub data Sitting {
  policy: Policy,
  students: List<Name>,
  state: State = State {},
  sessions: Map<Name, Session> = Map(),
  run: Int = 0,
  now: Int = 0,
  last_refusal: Text = "",
}

// An exam that has just started, to which nobody has signed in.
fn start(policy: Policy, sections: List<Section>, students: List<Name>) -> Sitting {
  var sitting = Sitting { policy, students }
  for change in [Change.load(Plan { name: "mock", sections, students }), :start] {
    expect sitting.order(change) == "done"
  }

  sitting
}

// Physics, the break and maths each last a minute, so that deadlines, breaks, submissions and extra
// time run into outages.
pub fn Sitting.new(policy: Policy) -> Sitting {
  physics = Section { name: "physics", minutes: 1, questions: 1, break_minutes: 1 }
  maths = Section { name: "maths", minutes: 1, questions: 1 }
  start(policy, [physics, maths], Who.all.map(who => who.name))
}

pub fn Sitting.of_physics(policy: Policy, minutes: Int, students: List<Name>) -> Sitting {
  start(policy, [Section { name: "physics", minutes, questions: 5 }], students)
}

// Physics lasts all day, and everyone has signed in.
pub fn Sitting.all_day(allowance: Int) -> Sitting {
  students: List<Name> = Who.all.map(who => who.name)
  var sitting = Sitting.of_physics(policy_with(allowance, grace: 180), 1_440, students)
  for name in students { _ = sitting.sign_in(name) }
  sitting
}

// The center's usual silence limit and share.
pub fn policy_with(allowance: Int, grace: Int) -> Policy {
  Policy { silence: 15, allowance, room_percent: 75, grace }
}

// Returns what the terminal or the supervisor is told.
pub fn Sitting.play(edit self, event: Event) -> Text {
  match event {
    :pass(seconds) | :restart(seconds) => {
      if event is :restart(_) { @run += 1 }
      @now += seconds
      catch_up(edit @state, @reading())
      ""
    }
    :sign_in(who) => @sign_in(who.name)
    :check_in(who) => @ask(who.name, :check_in)
    :answer(who, subject, choice) => @ask(who.name, :answer(subject.name, 1, choice))
    :list_answers(who, subject) => @ask(who.name, :list_answers(subject.name))
    :submit(who, subject) => @ask(who.name, :submit(subject.name))
    :extra(who, subject, seconds) =>
      @order(:extra(Extra { student: who.name, section: subject.name, seconds, reason: "x" }))
    :enter(who, subject, choice) =>
      @order(:enter(Slip { student: who.name, section: subject.name, question: 1, choice }))
    :declare(students, from, to) => {
      names: List<Name> = students.map(who => who.name)
      @order(:declare(Declare { students: Set.of(names), from, to, reason: "x" }))
    }
    :lift(number) => @order(:lift(number))
    :end => @order(:end)
  }
}

fn Sitting.reading(self) -> Reading {
  Reading { run: @run, uptime: @now, date: Moment.from_seconds(@now) }
}

fn Sitting.sign_in(edit self, name: Name) -> Text {
  given = SignIn { student: name, code: @seat(name).code, terminal: "pc" }
  (session, reply) = student.sign_in(edit @state, given, @reading()) else panic("denied")
  @sessions[name] = session
  reply.line().trim()
}

fn Sitting.ask(edit self, name: Name, request: Request) -> Text {
  student.respond(edit @state, @sessions[name], request, @reading()).line().trim()
}

fn Sitting.order(edit self, change: Change) -> Text {
  var draft = copy @state
  shown = supervisor.carry_out(edit draft, change, @policy, @reading()) catch e {
    @last_refusal = e.why()
    return "refused"
  }

  @state = draft
  if change is :declare(_) { shown } else { "done" }
}

pub fn Sitting.exam(self) -> Exam { @state.latest_exam() else panic("no exam") }

pub fn Sitting.seat(self, name: Name) -> Seat {
  @state.seats.get(("mock", name)) else panic("no seat")
}

// When each of the room's outages began and ended.
pub fn Sitting.outages(self) -> List<(Int, Int)> {
  @exam().room.outages.map(outage => (Int(outage.from), Int(outage.to)))
}

// It checks in every second from arriving to submitting physics, except between the two times in
// `away`. Its student has `extra` seconds more for physics.
pub data Terminal {
  arrives: Int = 0,
  away: (Int, Int)? = none,
  submits: Int? = none,
  extra: Int = 0,
}

fn Terminal.is_heard(self, now: Int) -> Bool {
  if @away is some((last_heard, back)) and last_heard < now < back { return false }
  @arrives <= now <= (@submits else now)
}

// Plays a new exam up to this second, with a terminal for each student. Returns their last replies.
pub fn Sitting.run_to(edit self, end: Int, terminals: [Terminal]) -> List<Text> {
  for number, terminal in terminals {
    (student, seconds) = (@students[number], terminal.extra)
    expect @order(:extra(Extra { student, section: "physics", seconds, reason: "x" })) == "done"
  }

  var replies: List<Text> = List.filled(terminals.size, "")
  for now in 0..=end {
    _ = @play(:pass(now - @now))
    for number, terminal in terminals {
      if not terminal.is_heard(now) { continue }
      replies[number] = @sign_in(@students[number])
      if terminal.submits == now {
        replies[number] = @ask(@students[number], :submit("physics"))
      }
    }
  }

  replies
}

pub data History { policy: Policy, events: List<Event> }

// Makes up a whole exam, in which terminals die and come back, alone and together.
pub fn History.new(seed: u32) -> History {
  var rng = random.new(seed)
  policy = Policy {
    silence: rng.between(2, 8),
    allowance: rng.below(4) * 12,
    room_percent: rng.between(2, 4) * 25,
    grace: rng.below(3) * 4,
  }

  var events = List<Event>(), is_working = [false; 4]
  for _ in 0..rng.between(100, 350) {
    match rng.below(150) {
      0 => {
        events.push(:restart(rng.below(20)))
        is_working = [false; 4]
      }
      1 => events.push(:pass(rng.between(2, 12)))
      2..=4 => is_working = [false; 4]
      else => events.push(:pass(1))
    }

    for who in Who.all {
      if rng.below(if is_working[Int(who)] { 30 } else { 12 }) == 0 {
        is_working[Int(who)] = not is_working[Int(who)]
        if is_working[Int(who)] { events.push(:sign_in(who)) }
      }

      subject = Subject.all[rng.below(2)]
      if rng.below(100) == 0 { events.push(:extra(who, subject, rng.below(3) * 15)) }
      if not is_working[Int(who)] { continue }
      match rng.below(100) {
        0 => events.push(:submit(who, subject))
        1..=5 => events.push(:list_answers(who, subject))
        6..=25 => events.push(:answer(who, subject, ["A", "B", ""][rng.below(3)]))
        26..=60 => events.push(:check_in(who))
        else => {}
      }
    }
  }

  events.push(:end)
  History { policy, events }
}

// The same exam, in which the supervisor also declares and lifts outages, or tries to.
pub fn History.with_declarations(seed: u32) -> History {
  plain = History(seed)
  var rng = random.new(~seed), events = List<Event>(), now = 0, tried = 0
  for event in plain.events {
    events.push(event)
    if event is :pass(seconds) | :restart(seconds) { now += seconds }
    match rng.below(100) {
      0 => {
        from: Seconds? = if rng.below(3) == 0 { none } else { max(now + 2 - rng.below(80), 0) }
        to: Seconds? = if rng.below(3) == 0 {
          none
        } else {
          from.map(start => start + rng.below(25))
        }

        events.push(:declare(Who.all.filter(_ => rng.below(3) == 0), from, to))
        tried += 1
      }
      1..=6 => events.push(:lift(rng.below(tried + 1)))
      else => {}
    }
  }

  History { ..plain, events }
}

// The same again, in which the supervisor also enters answers, or tries to.
pub fn History.with_slips(seed: u32) -> History {
  declared = History.with_declarations(seed)
  var rng = random.new(seed +% 1), events = List<Event>()
  for event in declared.events {
    events.push(event)
    if rng.below(5) == 0 {
      events.push(
        :enter(Who.all[rng.below(4)], Subject.all[rng.below(2)], ["A", "C"][rng.below(2)])
      )
    }
  }

  History { ..declared, events }
}
