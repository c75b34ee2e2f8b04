// What students are charged, in generated histories on a plain State.
import ./sitting { Sitting, Who }

type Pause = Int where 1 <= it <= 60
type Step = hear(Who) | pass(Pause) | freeze(Pause) | restart(Pause)

test "with allowance to spare, a student is charged for just the time that they were in touch" (
  steps: List<Step>,
) {
  var sitting = Sitting.all_day(86_400), heard = [0; 4], worked = [0; 4], restarted_at = 0
  for step in steps {
    match step {
      :pass(seconds) => for _ in 0..seconds { _ = sitting.play(:pass(1)) }
      // The daemon doesn't look at the time until the next step.
      :freeze(seconds) => sitting.now += seconds
      :restart(seconds) => {
        sitting.run += 1
        sitting.now += seconds
        restarted_at = sitting.now
      }
      :hear(who) => {
        _ = sitting.play(:sign_in(who))
        now = sitting.now
        last = replace(edit heard[Int(who)], now)
        if now - last <= 15 and last >= restarted_at { worked[Int(who)] += now - last }

        clock = sitting.seat(who.name).clock
        expect clock.stages[0].used == worked[Int(who)]
        expect clock.total(:restored_room) + clock.total(:restored_own) == now - worked[Int(who)]
      }
    }
  }
}

type Stagger = Int where 0 <= it <= 15
type Boot = Int where 0 <= it <= 180

test "with no allowance at all, an outage of the room still costs nobody a second" (
  last_heard: [Stagger; 4],
  length: u8,
  boot: [Boot; 4],
  daemon_dies_after: Pause?,
) {
  var sitting = Sitting.all_day(0)
  power_back = 32 + Int(length)
  death = daemon_dies_after.map(delay => min(15 + delay, power_back))
  for now in 0..=power_back + 180 {
    if death is some(time) and time <= now < power_back { continue }
    gap = now - sitting.now
    _ = sitting.play(
      if death is not none and now == power_back { :restart(gap) } else { :pass(gap) }
    )
    for who in Who.all {
      back = power_back + boot[Int(who)]
      if now == last_heard[Int(who)] or (now >= back and (now - back) % 10 == 0) {
        _ = sitting.play(:sign_in(who))
      }

      if now == back {
        expect sitting.seat(who.name).clock.stages[0].used == last_heard[Int(who)]
      }
    }
  }
}
