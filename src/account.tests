// Sets each student's ledger beside the room's outages, as the supervisor finally reads them.
import ./queries
import ./reports { cells_under }
import ./sitting { History, Sitting, Terminal, Who, policy_with }

fn seconds_in(text: Str) -> Int {
  var seconds = 0
  for part in text.split(':') {
    seconds = seconds * 60 + (part.to_int() else panic("not a time"))
  }

  seconds
}

fn compare_ledgers(seed: u32) {
  history = History(seed)
  var sitting = Sitting(history.policy)

  // For each outage, the stage that each student had reached when it was noticed.
  var reached = List<List<Int>>()
  for event in history.events {
    stages_before = Who.all.map(who => Int(sitting.seat(who.name).clock.current))
    _ = sitting.play(event)
    if sitting.exam().room.outages.size > reached.size { reached.push(stages_before) }
  }

  report = queries.look_up(sitting.state, :report(none, none))
  listed = cells_under("room-outage", report)
    .map(row => (seconds_in(row[1]), seconds_in(row[2]) + history.policy.grace))
  for who in Who.all {
    own_report = queries.look_up(sitting.state, :report(none, who.name))
    for row in cells_under("from", own_report) {
      stage = ["physics", "(break)", "maths"].find(row[3]) else panic("no such stage")
      for second in seconds_in(row[0])..seconds_in(row[1]) {
        outage = listed.find_where(((from, to)) => from <= second < to)
        match row[4] {
          "restored:room" => expect outage is not none
          "restored:own" => expect outage is none
          "not-restored" => if outage is some(number) { expect stage < reached[number][Int(who)] }
          else => {}
        }
      }
    }
  }
}

test "each ledger agrees with the outages that the report finally lists" (seed: u32) {
  compare_ledgers(seed)
}

test "that holds for a student who is back before the outage is noticed" { compare_ledgers(5) }

fn compare_totals(sitting: Sitting, who: Who) {
  ledger = cells_under("from", queries.look_up(sitting.state, :report(none, who.name)))
  var end = 0
  for position, row in ledger {
    expect seconds_in(row[0]) == end
    expect position == 0 or row[3..] != ledger[position - 1][3..]
    end = seconds_in(row[1])
  }

  expect end == sitting.now or sitting.seat(who.name).clock.is_finished()

  totals = [
    "waiting", "worked", "break", "restored:room", "restored:declared", "restored:own",
    "not-restored", "undecided",
  ].map(use => ledger.sum(row => if row[4] == use { seconds_in(row[2]) } else { 0 }))
  report = queries.look_up(sitting.state, :report(none, none))
  expect cells_under("student", report)[Int(who)][4..].map(seconds_in) == totals
}

test "a ledger never has a gap or split row, and the room's report gives its totals" (seed: u32) {
  history = each(History(seed), History.with_declarations(seed))
  var sitting = Sitting(history.policy)
  for position, event in history.events {
    _ = sitting.play(event)
    if position % 50 == 0 or event is :end {
      for who in Who.all { compare_totals(sitting, who) }
    }
  }
}

test "an outage that's still going on is listed as lasting until now" {
  var sitting = Sitting(policy_with(allowance: 0, grace: 0))
  for who in Who.all { _ = sitting.play(:sign_in(who)) }
  for _ in 0..16 { _ = sitting.play(:pass(1)) }
  report = queries.look_up(sitting.state, :report(none, none))
  expect cells_under("room-outage", report) == [["1", "0:00:00", "now", "0:00:00"]]
}

test "a section that runs out before the outage is noticed stays closed" {
  var sitting = Sitting(policy_with(allowance: 0, grace: 0))
  _ = sitting.run_to(66, [50, 55, 55, 55].map(death => Terminal { away: (death, 999) }))
  expect sitting.play(:sign_in(:asha)) == "OK break 54"
  for _ in 0..5 { _ = sitting.play(:pass(1)) }
  expect sitting.play(:answer(:asha, :physics, "A")) == "ERR closed"
  expect cells_under("from", queries.look_up(sitting.state, :report(none, "asha")))[1..3] == [
    ["0:00:50", "0:01:00", "0:00:10", "physics", "not-restored"],
    ["0:01:00", "0:01:06", "0:00:06", "(break)", "restored:room"],
  ]
}
