// When the room is out, in rooms of any size whose terminals die, return and submit at given times.
import ./exam_clock { Use }
import ./plan { Name }
import ./queries
import ./reports { cells_under }
import ./sitting { Sitting, Terminal, policy_with }

const working = Terminal {}

fn dead(last_heard: Int, back: Int = 200) -> Terminal { Terminal { away: (last_heard, back) } }

// `left` has the seconds in each last reply, for the students who haven't finished.
data Outcome { outages: List<(Int, Int)>, is_out: Bool, left: List<Int>, clocks: List<ExamClock> }

// Plays an exam of one section, for as many students as there are terminals.
fn play(
  terminals: [Terminal],
  until: Int = 200,
  minutes: Int = 60,
  allowance: Int = 30,
  grace: Int = 20,
) -> Outcome {
  students: List<Name> = List.filled_by(terminals.size, number => "s{number}")
  var sitting = Sitting.of_physics(policy_with(allowance, grace), minutes, students)
  replies = sitting.run_to(until, terminals)
  Outcome {
    outages: sitting.outages(),
    is_out: sitting.exam().room.is_out,
    left: replies.filter_map(reply => reply.strip_prefix("OK section physics ")?.to_int()),
    clocks: students.map(name => sitting.seat(name).clock),
  }
}

test "a room whose batteries run flat one after another is out" {
  outcome = play([dead(10), dead(40), dead(70), dead(100)])
  expect outcome.outages == [(70, 200)]
  expect outcome.left == [3_560, 3_560, 3_530, 3_500]
  uses = [Use.restored_own, :not_restored, :restored_room]
  expect uses.map(use => outcome.clocks[0].total(use)) == [30, 30, 130]
}

test "a large room that dies slowly is out, though a few terminals keep working" {
  outcome = play(List.filled_by(96, n => dead(2 * (n + 1), 260)) + List.filled(4, working), 260)
  expect outcome.outages == [(136, 260)]
  expect [1, 68, 96, 100].map(number => outcome.left[number - 1]) == [3_494, 3_464, 3_408, 3_340]
}

test "a slow outage ends when the terminal that died first returns" {
  outcome = play([dead(10, 120), dead(40), dead(70), working])
  expect outcome.outages == [(70, 121)]
  expect outcome.left == [3_480, 3_501, 3_501, 3_400]
}

test "half a room that dies slowly isn't out" {
  outcome = play([dead(10), dead(40), working, working])
  expect outcome.outages == []
  expect outcome.left == [3_430, 3_430, 3_400, 3_400]
}

test "a slow outage reaches back to the terminals that died lately" {
  outcome = play([dead(10), dead(60), dead(70), working])
  expect outcome.outages == [(60, 200)]
  expect outcome.left == [3_570, 3_540, 3_530, 3_400]
}

// Two of ten terminals die at second 10.
fn after_the_rest_submit(second: Int) -> Outcome {
  play(List.filled(2, dead(10)) + List.filled(8, Terminal { submits: second }))
}

test "two dead terminals don't become the room when the rest finish" {
  outcome = after_the_rest_submit(30)
  expect outcome.outages == []
  expect outcome.left == [3_430, 3_430]
}

test "the last two terminals in use are the room" {
  outcome = after_the_rest_submit(5)
  expect outcome.outages == [(10, 200)]
  expect outcome.left == [3_590, 3_590]
}

test "two dead terminals aren't the room even if the rest finish before they're missed" {
  outcome = after_the_rest_submit(each(11, 20, 25, 26))
  expect outcome.outages == []
  expect outcome.left == [3_430, 3_430]
}

test "two dead terminals don't become the room when the others' time runs out" {
  // The other two finish at second 180.
  death = each(149, 150)
  var sitting = Sitting(policy_with(allowance: 0, grace: 0))
  _ = sitting.run_to(200, [dead(death, 999), dead(death, 999), working, working])
  report = queries.look_up(sitting.state, :report(none, none))
  expect cells_under("room-outage", report).is_empty()
}

test "a room that died slowly is out even if its first terminal is back before its last is missed" {
  expect play([dead(10, each(71, 80, 85)), dead(40), dead(70), working]).outages == [(70, 87)]
  expect play([dead(10, 70), dead(40), dead(70), working]).outages == []
}

test "a latecomer doesn't undo an outage that had yet to be noticed" {
  three_of_four: List<Terminal> = [dead(10), dead(40), dead(70), working]
  expect play(three_of_four + [Terminal { arrives: each(71, 80, 85) }]).outages == [(70, 87)]
  expect play(three_of_four + [Terminal { arrives: 70 }]).outages == []
}

// The exam lasts a minute, with no allowance, so this student runs out at second 60.
const walks_out = Terminal { away: (10, 999) }
const works_longer = Terminal { extra: 300 }

fn dead_with_extra(last_heard: Int, back: Int = 150) -> Terminal {
  Terminal { away: (last_heard, back), extra: 300 }
}

// The outages, and the seconds that those with extra time have left at second 150.
fn play_briefly(terminals: [Terminal]) -> (List<(Int, Int)>, List<Int>) {
  outcome = play(terminals, 150, minutes: 1, allowance: 0)
  (outcome.outages, outcome.left.last_items(terminals.count(terminal => terminal.extra > 0)))
}

test "a student who has run out doesn't make one dead terminal the room" {
  expect play_briefly([walks_out, dead_with_extra(each(60, 65))]) == ([], [210])
  expect play_briefly([walks_out, dead_with_extra(59)]) == ([(59, 150)], [301])
}

test "students who have run out don't make up the share" {
  room = List.filled(4, walks_out) + List.filled(2, dead_with_extra(65))
  expect play_briefly(room + List.filled(2, works_longer)) == ([], [210, 210, 210, 210])
}

test "students who have run out don't keep an outage going" {
  room = List.filled(4, walks_out) + [dead_with_extra(65, 85), dead_with_extra(65)]
  expect play_briefly(room) == ([(65, 86)], [230, 251])
}

test "an outage can't start by saving the student that it needs" {
  room: List<Terminal> = [walks_out, dead_with_extra(55), dead_with_extra(65), works_longer]
  expect play_briefly(room) == ([], [210, 210, 210])
}

test "a student who had run out isn't part of an outage, even if it reaches back and saves them" {
  room: List<Terminal> = [walks_out, dead_with_extra(55, 100)] + List.filled(2, dead_with_extra(65))
  expect play_briefly(room) == ([(55, 101)], [255, 266, 266])
}

type Delay = Int where 0 <= it <= 30
type Gap = Int where 0 <= it <= 80

// The times at which a terminal's dying left the room's share dead.
fn fatal_deaths(terminals: [Terminal]) -> List<Int> {
  absences = terminals.filter_map(terminal => terminal.away).filter(((from, to)) => to - from > 15)
  absences.map(absence => absence.0).filter(death => {
    in_use = terminals.count(terminal => terminal.arrives <= death < (terminal.submits else 200))
    silent = absences.count(((from, to)) => from <= death < to)
    silent >= 2 and 4 * silent >= 3 * in_use
  })
}

test "the room is out whenever a death leaves its share dead, and for no other reason" (
  stays: [(Delay, Delay, Gap, Delay?); 4],
) {
  terminals = stays.map(((arrives, works, gap, works_on)) => {
    back = arrives + works + gap
    Terminal { arrives, away: (arrives + works, back), submits: works_on.map(time => back + time) }
  })

  (deaths, outages) = (fatal_deaths(terminals), play(terminals).outages)
  for death in deaths { expect outages.any(((from, to)) => from <= death < to) }
  for (from, _) in outages { expect deaths.any(death => death - 15 <= from <= death) }
}

type FirstMinute = Int where 0 <= it < 60

test "students who ran out before the others' terminals died make no difference to the others" (
  walk_outs: [FirstMinute?; 4],
  stays: [(Delay, Gap); 3],
  allowance: Delay,
) {
  gone = walk_outs.filter_map(left => left).map(left => Terminal { away: (left, 999) })
  over = 60 + allowance
  rest = stays.map(((works, gap)) => dead_with_extra(over + works, over + works + gap))
  (alone, together) = (play(rest, 220, 1, allowance), play(rest + gone, 220, 1, allowance))
  expect together.outages == alone.outages
  expect together.clocks[..3] == alone.clocks
}

// When each outage began, if the terminals check in every second until these times, and then die.
fn outages_after(deaths: [Int; 4]) -> List<Int> {
  outcome = play(deaths.map(death => dead(death, 999)), allowance: 600, grace: 180)
  outcome.outages.map(outage => outage.0)
}

test "terminals that die one at a time are an outage, however far apart they are" {
  gap = each(0..=31)

  // The third makes the share, and the outage reaches back to any that died up to 15 s before it.
  expected: List<Int> = match gap {
    0..=7 => [100]
    8..=15 => [100 + gap]
    else => [100 + 2 * gap]
  }

  expect outages_after([100, 100 + gap, 100 + 2 * gap, 100 + 3 * gap]) == expected
}

test "a terminal that still works counts against the room's share, and a dead one for it" {
  expect outages_after([100, 100, 115, 200]) == [100]
  expect outages_after([100, 100, 116, 200]) == [116]
  expect outages_after([100, 109, 118, 200]) == [109]
  expect outages_after([100, 109, 200, 200]) == []
  expect outages_after([10, 50, 100, 115]) == [100]
  expect outages_after([10, 50, 100, 116]) == [100]
}

// With no allowance, each terminal is last heard from at a time, and is then away for so long.
fn play_gaps(gaps: [(Int, Int)]) -> Outcome {
  play(gaps.map(((from, length)) => dead(from, from + length)), 120, allowance: 0, grace: 180)
}

test "a room is out even if its first terminal is back before its last is missed" {
  outcome = play_gaps([(10, 20), (15, 20), (20, 20), (24, 20)])
  for clock in outcome.clocks { expect clock.total(:restored_room) == 20 }
}

type Departure = Int where 1 <= it <= 30
type NearSilence = Int where 12 <= it <= 35

test "an outage depends on who was cut off together, and not on when each came back" (
  gaps: [(Departure, NearSilence); 4],
) {
  outcome = play_gaps(gaps.map(((from, length)) => (Int(from), Int(length))))
  cut_off = [0, 1, 2, 3].filter(who => gaps[who].1 > 15)
  var most_together = 0
  for first in cut_off {
    together = cut_off.filter(who => 0 <= gaps[who].0 - gaps[first].0 <= 15)
    most_together = max(most_together, together.size)
    if together.size < 3 { continue }
    for who in together {
      expect outcome.clocks[who].total(:restored_room) == gaps[who].1
    }
  }

  if most_together < 2 { expect outcome.outages.is_empty() }

  // Once everyone is back, an outage ends, and isn't recorded again.
  all_back = gaps.map(((from, length)) => from + length).max() else panic("no absences")
  expect outcome.outages.count(((_, to)) => to >= all_back) <= 1 and not outcome.is_out
}

test "an outage that dips under the room's share is listed twice, and restored once" {
  gaps = [(1, 18), (3, 16), (1, 18), (1, 16)]
  outcome = play_gaps(gaps)
  expect outcome.outages == [(1, 18), (1, 20)]
  for who, clock in outcome.clocks { expect clock.total(:restored_room) == gaps[who].1 }
}

// Whether the room is out at second 1,000, if its students were last heard from at these times.
fn is_out(last_heard: [Seconds]) -> Bool {
  var room = Room()
  sitters = last_heard.map(heard => Sitter {
    last_heard: heard,
    is_cut_off: heard < 985,
    was_cut_off: heard < 984,
  })

  _ = room.observe(
    policy_with(allowance: 600, grace: 180),
    Span { from: 999, to: 1_000 },
    false,
    sitters,
  )
  room.is_out
}

test "the room is out when enough terminals fall silent together" {
  expect is_out([980, 982, 984, 999])
  expect not is_out([980, 982, 999, 999])
  expect not is_out([984])
  expect not is_out([])
}

test "terminals that died long ago count toward an outage, but don't start one" {
  expect is_out([100, 500, 984])
  expect not is_out([100, 500, 983])
  expect is_out([100, 100, 100, 983, 984])
}
