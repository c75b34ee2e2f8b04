// Plays part of a generated exam twice, with an outage that's declared promptly and then late.
import ./sitting { Event, History, Sitting, Who }

fn finished_in(sitting: Sitting) -> Int {
  Who.all.count(who => sitting.seat(who.name).clock.is_finished())
}

// The outage starts before these events, and is lifted after `length` of them, if there are so
// many. Returns how many clocks the late declaration had to put right.
fn compare_late(start: Sitting, events: [Event], students: List<Who>, length: Int) -> Int {
  var prompt = copy start, late = copy start, lifted_at: Seconds? = none
  number = start.state.declarations_in("mock").size + 1
  _ = prompt.play(:declare(students, none, none))
  for position, event in events {
    if position >= length and lifted_at is none and prompt.now > start.now {
      expect prompt.play(:lift(number)) == "done"
      lifted_at = prompt.now
    }

    renumbered: Event = if event is :lift(other) and other >= number {
      :lift(other + 1)
    } else {
      event
    }

    is_same_reply = prompt.play(renumbered) == late.play(event)

    // Extra time that was refused in the meantime stays refused.
    if event is :extra(_, _, _) and not is_same_reply { return 0 }
  }

  // Anyone's last section matters to the rest, since its closing changes the room's share.
  if finished_in(late) > finished_in(start) { return 0 }
  unclosed =
    Who.all.filter(who => late.seat(who.name).clock.current == start.seat(who.name).clock.current)
  wrong = unclosed.count(who => late.seat(who.name).clock != prompt.seat(who.name).clock)
  expect late.play(:declare(students, start.now, lifted_at)) != "refused"
  for who in unclosed {
    expect late.seat(who.name).clock == prompt.seat(who.name).clock
  }

  wrong
}

fn compare_throughout(seed: u32, students: List<Who>, length: u8, delay: u8) -> Int {
  history = History.with_declarations(seed)
  events = history.events.filter(event => event is not :end)
  var sitting = Sitting(history.policy), put_right = 0
  for position, event in events {
    if position % 60 == 0 {
      put_right += compare_late(sitting, events[position..].first_items(delay), students, length)
    }

    _ = sitting.play(event)
  }

  put_right
}

test "a late declaration gives the same clock as a prompt one, unless a stage closed in between" (
  seed: u32,
  students: List<Who>,
  length: u8,
  delay: u8,
) {
  _ = compare_throughout(seed, students, length, delay)
}

test "those late declarations do have clocks to put right, whether or not they're open" {
  length: u8 = each(30, 255)
  var put_right = 0
  for seed in 0..20 { put_right += compare_throughout(u32(seed), [], length, 80) }
  expect put_right >= 100
}
