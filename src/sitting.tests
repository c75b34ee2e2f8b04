// Helpers that take four students through an exam on a plain State, and make up what befalls them.
// The exam is short, so that deadlines, breaks, submissions and extra time run into outages.
import random
import ./exam { Exam }
import ./exam_clock { Seconds }
import ./plan { Name, Plan, Section }
import ./policy { Policy }
import ./protocol { Choice, Request, SignIn }
import ./seat { Seat }
import ./state { State }
import ./student { Session }
import ./supervisor { Change, Declare, Extra, Slip, SlipChoice }
import ./timeline { Reading }

pub type Who = asha | bala | chitra | dev
pub type Subject = physics | maths

pub type Event =
  | pass(seconds: Int)  // The daemon next looks at the time this much later.
  | restart(seconds: Int)
  | sign_in(Who)
  | check_in(Who)
  | answer(Who, Subject, Choice)
  | list_answers(Who, Subject)
  | submit(Who, Subject)
  | extra(Who, Subject, seconds: Int)
  | enter(Who, Subject, SlipChoice)
  | declare(students: List<Who>, from: Seconds?, to: Seconds?)
  | lift(number: Int)
  | end

pub data Sitting {
  policy: Policy,
  state: State = State {},
  sessions: Map<Who, Session> = Map(),
  run: Int = 0,
  now: Int = 0,
  last_refusal: Text = "",
}

// Physics, the break and maths each last a minute.
pub fn Sitting.new(policy: Policy) -> Sitting {
  physics = Section { name: "physics", minutes: 1, questions: 1, break_minutes: 1 }
  mock = Plan {
    name: "mock",
    sections: [physics, Section { name: "maths", minutes: 1, questions: 1 }],
    students: ["asha", "bala", "chitra", "dev"],
  }

  var sitting = Sitting { policy }
  for change in [Change.load(mock), :start] { expect sitting.order(change) == "done" }
  sitting
}

// Returns what the terminal or the supervisor is told.
pub fn Sitting.play(edit self, event: Event) -> Text {
  match event {
    :pass(seconds) | :restart(seconds) => {
      if event is :restart(_) { @run += 1 }
      @now += seconds
      @state.catch_up(@reading())
      ""
    }
    :sign_in(who) => {
      given = SignIn { student: who.name, code: @seat(who).code, terminal: "pc" }
      (session, reply) = student.sign_in(edit @state, given, @reading()) else panic("denied")
      @sessions[who] = session
      reply.line().trim()
    }
    :check_in(who) => @ask(who, :check_in)
    :answer(who, subject, choice) => @ask(who, :answer(subject.name, 1, choice))
    :list_answers(who, subject) => @ask(who, :list_answers(subject.name))
    :submit(who, subject) => @ask(who, :submit(subject.name))
    :extra(who, subject, seconds) =>
      @order(:extra(Extra { student: who.name, section: subject.name, seconds, reason: "x" }))
    :enter(who, subject, choice) =>
      @order(:enter(Slip { student: who.name, section: subject.name, question: 1, choice }))
    :declare(students, from, to) => {
      names: List<Name> = students.map(who => who.name)
      @order(:declare(Declare { students: Set.of(names), from, to, reason: "x" }))
    }
    :lift(number) => @order(:lift(number))
    :end => @order(:end)
  }
}

fn Sitting.reading(self) -> Reading {
  Reading { run: @run, uptime: @now, date: Moment.from_seconds(@now) }
}

fn Sitting.ask(edit self, who: Who, request: Request) -> Text {
  student.respond(edit @state, @sessions[who], request, @reading()).line().trim()
}

fn Sitting.order(edit self, change: Change) -> Text {
  var draft = copy @state
  shown = supervisor.carry_out(edit draft, change, @policy, @reading()) catch e {
    @last_refusal = e.why
    return "refused"
  }

  @state = draft
  if change is :declare(_) { shown } else { "done" }
}

pub fn Sitting.exam(self) -> Exam { @state.latest_exam() else panic("no exam") }

pub fn Sitting.seat(self, who: Who) -> Seat {
  @state.seats.get(("mock", who.name)) else panic("no seat")
}

pub data History { policy: Policy, events: List<Event> }

// Makes up a whole exam, in which terminals die and come back, alone and together.
pub fn History.new(seed: u32) -> History {
  var rng = random.new(seed)
  policy = Policy {
    silence: rng.between(2, 8),
    allowance: rng.below(4) * 12,
    room_percent: rng.between(2, 4) * 25,
    grace: rng.below(3) * 4,
  }

  var events = List<Event>(), is_working = [false; 4]
  for _ in 0..rng.between(100, 350) {
    match rng.below(150) {
      0 => {
        events.push(:restart(rng.below(20)))
        is_working = [false; 4]
      }
      1 => events.push(:pass(rng.between(2, 12)))
      2..=4 => is_working = [false; 4]
      else => events.push(:pass(1))
    }

    for who in Who.all {
      if rng.below(if is_working[Int(who)] { 30 } else { 12 }) == 0 {
        is_working[Int(who)] = not is_working[Int(who)]
        if is_working[Int(who)] { events.push(:sign_in(who)) }
      }

      subject = Subject.all[rng.below(2)]
      if rng.below(100) == 0 { events.push(:extra(who, subject, rng.below(3) * 15)) }
      if not is_working[Int(who)] { continue }
      match rng.below(100) {
        0 => events.push(:submit(who, subject))
        1..=5 => events.push(:list_answers(who, subject))
        6..=25 => events.push(:answer(who, subject, ["A", "B", ""][rng.below(3)]))
        26..=60 => events.push(:check_in(who))
        else => {}
      }
    }
  }

  events.push(:end)
  History { policy, events }
}

// The same exam, in which the supervisor also declares and lifts outages, or tries to.
pub fn History.with_declarations(seed: u32) -> History {
  plain = History(seed)
  var rng = random.new(~seed), events = List<Event>(), now = 0, tried = 0
  for event in plain.events {
    events.push(event)
    if event is :pass(seconds) | :restart(seconds) { now += seconds }
    match rng.below(100) {
      0 => {
        from: Seconds? = if rng.below(3) == 0 { none } else { max(now + 2 - rng.below(80), 0) }
        to: Seconds? = if rng.below(3) == 0 {
          none
        } else {
          from.map(start => start + rng.below(25))
        }

        events.push(:declare(Who.all.filter(_ => rng.below(3) == 0), from, to))
        tried += 1
      }
      1..=6 => events.push(:lift(rng.below(tried + 1)))
      else => {}
    }
  }

  History { ..plain, events }
}

// The same again, in which the supervisor also enters answers, or tries to.
pub fn History.with_slips(seed: u32) -> History {
  declared = History.with_declarations(seed)
  var rng = random.new(seed +% 1), events = List<Event>()
  for event in declared.events {
    events.push(event)
    if rng.below(5) == 0 {
      events.push(
        :enter(Who.all[rng.below(4)], Subject.all[rng.below(2)], ["A", "C"][rng.below(2)])
      )
    }
  }

  History { ..declared, events }
}
