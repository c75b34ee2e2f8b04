// Tells an outage of the whole room from students' own disconnections. The rules that its claims
// name are in room_spec.stet.
part room_spec

import server/store
import ./cover { Cover, Span, is_in_any }
import ./exam_clock { ExamClock, Seconds }
import ./policy { Policy }

// `daemon_down` is for how much of it the daemon wasn't running, or couldn't save.
pub data Outage { from: Seconds, to: Seconds, daemon_down: Seconds = 0 }

// A student who has arrived, as the room's rule sees them.
pub data Sitter {
  arrived: Seconds = 0,

  // When their last section closed. If they're cut off their clock lags, and this is when it ran
  // out in the seconds that it has yet to count. Nobody whose clock has finished is cut off.
  finished: Seconds? = none,
  last_heard: Seconds,
  is_cut_off: Bool,
  was_cut_off: Bool,  // Whether that was already known.
  past_absence: Span? = none,
}

fn Sitter.is_newly_cut_off(self) -> Bool { @is_cut_off and not @was_cut_off }

fn Sitter.had_finished(self, second: Int) -> Bool { @finished is some(end) and end <= second }

// Ask this to tell whether an outage starts, which goes by the room as it was when a terminal died.
fn Sitter.was_sitting(self, second: Int) -> Bool {
  @arrived <= second and not @had_finished(second)
}

// Ask this about an outage that has started, which goes by the room as it is now. One who is cut
// off stays in it if they had time left when it was judged, since the outage stops their clock.
fn Sitter.is_still_sitting(self, judged_at: Seconds) -> Bool {
  if @is_cut_off { not @had_finished(judged_at) } else { @finished is none }
}

pub type Room {
  pub readonly outages: List<Outage> = [],
  pub readonly is_out: Bool = false,  // Whether the last outage is still going on.

  // The second that the last outage goes by. Whoever had run out by then is no part of it. It's the
  // last check-in of the terminal whose dying started it. If the daemon was down, it's the earliest
  // among the terminals that were still connected, or with none, the daemon's own last save.
  pub readonly judged_at: Seconds = 0,
}

pub Room is store.Row { judged_at as "fatal_death" }

pub fn Room.new() -> Room { Room {} }

// Records whether the room was out during the time since the daemon last looked. If that's
// a new outage, returns when it began, which may be before that time.
pub fn Room.observe(
  edit self,
  policy: Policy,
  passed: Span,
  was_down: Bool,
  sitters: [Sitter],
) -> Seconds? {
  claim @keeps_the_record(old self, policy, passed, was_down, sitters, result)
  claim if old @is_out { @lasts_with_the_share(old self, policy, was_down, sitters) }
  claim if not old @is_out { @misses_no_outage(old self, policy, sitters, result) }
  claim if result is some(from) { @reaches_back_to(from, policy, passed, sitters) }
  claim if not was_down { @needs_recent_deaths(policy, passed, sitters, result) }
  claim if not was_down and result is not none { @leaves_out_the_finished(policy, sitters) }

  if not @is_out { return @start_outage(policy, passed, was_down, sitters) }
  @continue_outage(policy, passed, was_down, sitters)
  none
}

// Starts an outage if the daemon was down, or a terminal's dying left the room's share cut off.
// Returns when it began.
fn Room.start_outage(
  edit self,
  policy: Policy,
  passed: Span,
  was_down: Bool,
  sitters: [Sitter],
) -> Seconds? {
  since = passed.from - policy.lookback()
  fatal_death = @find_fatal_death(policy, sitters, was_down, since)
  if not was_down and fatal_death is none { return none }

  @is_out = true
  @judged_at = fatal_death else passed.from
  sitting = sitters.filter(sitter => sitter.is_still_sitting(@judged_at))
  cut_offs = sitting.filter_map(sitter => @cut_off_at(sitter))
  from = cut_offs.filter(last_heard => last_heard >= since).min() else passed.from
  daemon_down = if was_down { passed.to - passed.from } else { 0 }
  @outages.push(Outage { from, to: passed.to, daemon_down })
  from
}

// Extends the last outage to the present, and ends it there unless the room is still out.
fn Room.continue_outage(
  edit self,
  policy: Policy,
  passed: Span,
  was_down: Bool,
  sitters: [Sitter],
) {
  silent = sitters.count(sitter => sitter.is_still_sitting(@judged_at) and sitter.is_cut_off)
  sitting = sitters.count(sitter => sitter.is_still_sitting(@judged_at))
  @is_out = was_down or policy.is_whole_room(silent, sitting)
  edit outage = @outages[@outages.size - 1]
  outage.to = passed.to
  if was_down { outage.daemon_down += passed.to - passed.from }
}

// It takes a newly dead terminal to start an outage. Otherwise two students who had walked out
// would become one as soon as everyone else had finished. Returns the earliest one's last check-in.
// If the daemon was down, any of them will do.
fn Room.find_fatal_death(
  self,
  policy: Policy,
  sitters: [Sitter],
  was_down: Bool,
  since: Int,
) -> Seconds? {
  claim every sitter in sitters {
    death = sitter.last_heard
    if sitter.is_newly_cut_off()
        and is_share(policy, @away_at(sitters, death), sitting_at(sitters, death)) {
      result is some(first) and first <= death
    }
  }

  claim if result is some(death) and not was_down {
    any sitter in sitters { sitter.is_newly_cut_off() and sitter.last_heard == death }
      and @has_lost_share(policy, sitters, death, since)
  }

  deaths =
    Set.of(sitters.filter(sitter => sitter.is_newly_cut_off()).map(sitter => sitter.last_heard))
  deaths.keys().filter(death => was_down or @has_lost_share(policy, sitters, death, since)).min()
}

// Whether a terminal that was last heard from at `death` left the room's share cut off. It's only
// missed a silence limit later, so this goes by who was sitting then, and not by who is now. One
// who is already back counts if they were away then, or left no earlier than `since`.
fn Room.has_lost_share(
  self,
  policy: Policy,
  sitters: [Sitter],
  death: Seconds,
  since: Int,
) -> Bool {
  spec in_use = sitting_at(sitters, death)
  claim if is_share(policy, @away_at(sitters, death), in_use) { result }
  claim if result and death >= since { is_share(policy, away_since(sitters, since), in_use) }
  claim if result { is_share(policy, ever_away(sitters, death), in_use) }

  silent = sitters.count(sitter => {
    sitter.was_sitting(death)
      and @cut_off_at(sitter) is some(from)
      and (sitter.is_cut_off or from >= since or sitter.past_absence?.has(death) == true)
  })

  policy.is_whole_room(silent, sitters.count(sitter => sitter.was_sitting(death)))
}

// When this student was last cut off, unless they were back by the time that the room was last out.
fn Room.cut_off_at(self, sitter: Sitter) -> Seconds? {
  if sitter.is_cut_off { return sitter.last_heard }
  absence = try sitter.past_absence
  last_out = @outages.last()?.to else 0
  if absence.to > last_out { absence.from } else { none }
}

// When the last section of a student who is cut off ran out, if it has by `now`. An outage that's
// still going on is left aside, since it's the one in question.
pub fn Room.ran_out(
  self,
  clock: ExamClock,
  last_heard: Seconds,
  now: Seconds,
  take cover: Cover,
) -> Seconds? {
  var start = clock.counted

  // That outage has stopped their clock since they fell into it. So the time that they have left is
  // what they had then, and it's counted down from there.
  if @is_out and cover.room.pop() is some(ongoing) {
    start = min(start, max(ongoing.from, last_heard))
  }

  var by_now = clock.remainder_from(start)
  cover.count_absence(edit by_now, now)
  if by_now.is_finished() { by_now.counted } else { none }
}

// The seconds of each outage and its grace period, oldest first.
pub fn Room.spans(self, policy: Policy) -> List<Span> {
  claim result == @exact_spans(policy)
  claim every second: Int { is_in_any(result, second) == @covers(policy, second) }

  @outages.map(outage => Span { from: outage.from, to: outage.to + policy.grace })
}
