// Tells an outage of the whole room from students' own disconnections.
import server/store
import ./cover { Cover, Span, is_in_any }
import ./exam_clock { ExamClock, Seconds }
import ./policy { Policy }

// `daemon_down` is for how much of it the daemon wasn't running, or couldn't save.
pub data Outage { from: Seconds, to: Seconds, daemon_down: Seconds = 0 }

// A student who has arrived, as the room's rule sees them.
pub data Sitter {
  arrived: Seconds = 0,

  // When their last section closed. If they're cut off their clock lags, and this is when it ran
  // out in the seconds that it has yet to count. Nobody whose clock has finished is cut off.
  finished: Seconds? = none,
  last_heard: Seconds,
  is_cut_off: Bool,
  was_cut_off: Bool,  // Whether that was already known.
  past_absence: Span? = none,
}

fn Sitter.is_newly_cut_off(self) -> Bool { @is_cut_off and not @was_cut_off }

fn Sitter.had_finished(self, second: Int) -> Bool { @finished is some(end) and end <= second }

// Ask this to tell whether an outage starts, which goes by the room as it was when a terminal died.
fn Sitter.was_sitting(self, second: Int) -> Bool {
  @arrived <= second and not @had_finished(second)
}

// Ask this about an outage that has started, which goes by the room as it is now. One who is cut
// off stays in it if they had time left when it was judged, since the outage stops their clock.
fn Sitter.is_still_sitting(self, judged_at: Seconds) -> Bool {
  if @is_cut_off { not @had_finished(judged_at) } else { @finished is none }
}

pub type Room {
  pub readonly outages: List<Outage> = [],
  pub readonly is_out: Bool = false,  // Whether the last outage is still going on.

  // The second that the last outage goes by. Whoever had run out by then is no part of it. It's the
  // last check-in of the terminal whose dying started it. If the daemon was down, it's the earliest
  // among the terminals that were still connected, or with none, the daemon's own last save.
  pub readonly judged_at: Seconds = 0,
}

pub Room is store.Row { judged_at as "fatal_death" }

pub fn Room.new() -> Room { Room {} }

// Whether this second is in an outage that the report lists, or in the grace period after one.
pub spec fn Room.covers(self, policy: Policy, second: Int) -> Bool {
  any outage in @outages { outage.from <= second < outage.to + policy.grace }
}

// An outage that's still going on has been recorded up to this time.
pub spec fn Room.is_recorded_to(self, now: Int) -> Bool {
  if @is_out {
    @outages.last() is some(outage) and outage.from <= outage.to and outage.to == now
  }
}

spec fn is_share(policy: Policy, cut_off: Int, sitting: Int) -> Bool {
  cut_off >= 2 and 100 * cut_off >= policy.room_percent * sitting
}

spec fn sitting_at(sitters: [Sitter], second: Seconds) -> Int {
  sitters.count(sitter => sitter.was_sitting(second))
}

// How many of those are cut off, or were at that second and came back after the room was last out.
spec fn Room.away_at(self, sitters: [Sitter], second: Seconds) -> Int {
  last_out = @outages.last()?.to else 0
  sitters.count(sitter => {
    sitter.was_sitting(second)
      and (sitter.is_cut_off
        or (sitter.past_absence is some(absence)
          and absence.from <= second < absence.to
          and absence.to > last_out))
  })
}

spec fn away_since(sitters: [Sitter], second: Int) -> Int {
  sitters.count(sitter => {
    sitter.is_cut_off
      or (sitter.past_absence is some(absence) and max(absence.from, absence.to) >= second)
  })
}

// How many of those who were sitting at that second have ever been cut off.
spec fn ever_away(sitters: [Sitter], second: Seconds) -> Int {
  sitters.count(sitter => {
    sitter.was_sitting(second) and (sitter.is_cut_off or sitter.past_absence is not none)
  })
}

// Records whether the room was out during the time since the daemon last looked. If that's
// a new outage, returns when it began, which may be before that time.
pub fn Room.observe(
  edit self,
  policy: Policy,
  passed: Span,
  was_down: Bool,
  sitters: [Sitter],
) -> Seconds? {
  // No outage is taken back, and only a new one reaches into the past.
  claim if old @is_recorded_to(passed.from)
      and passed.from <= passed.to
      and every sitter in sitters {
        sitter.last_heard <= passed.from and (sitter.past_absence?.from else 0) <= passed.from
      } {
    @is_recorded_to(passed.to)
      and every second in 0..passed.from {
        @covers(policy, second)
          == ((old self).covers(policy, second) or (result is some(from) and second >= from))
      }
      and if was_down {
        every second in passed.from..passed.to { @covers(policy, second) }
      }
  }

  // If a terminal's dying left the room's share cut off, an outage starts.
  claim every sitter in sitters {
    death = sitter.last_heard
    if not old @is_out
        and sitter.is_newly_cut_off()
        and is_share(policy, (old self).away_at(sitters, death), sitting_at(sitters, death)) {
      result is not none and @judged_at <= death
    }
  }

  // It reaches back to the earliest last check-in that's within two silence limits.
  spec lately = passed.from - 2 * policy.silence
  claim if result is some(from) {
    from >= lately
      and every sitter in sitters {
        if sitter.is_cut_off
            and sitter.is_still_sitting(@judged_at)
            and sitter.last_heard >= lately {
          from <= sitter.last_heard
        }
      }
      and (from == passed.from or any sitter in sitters {
        if sitter.is_cut_off {
          sitter.last_heard == from
        } else {
          sitter.past_absence?.from == from
        }
      })
  }

  // One terminal is never the room, and those who finish after a terminal dies don't make it one.
  spec is_prompt = every sitter in sitters {
    if sitter.is_newly_cut_off() { sitter.last_heard >= lately }
  }

  spec lately_cut_off = away_since(sitters, lately)
  claim if not was_down and is_prompt and lately_cut_off < 2 { not @is_out and result is none }
  claim if not was_down and is_prompt and result is not none {
    any sitter in sitters {
      sitter.is_newly_cut_off()
        and is_share(policy, lately_cut_off, sitting_at(sitters, sitter.last_heard))
    }
  }

  // Nobody who had finished or run out by the dead terminal's last check-in makes up the share.
  claim if not was_down and result is not none {
    is_share(policy, ever_away(sitters, @judged_at), sitting_at(sitters, @judged_at))
      and any sitter in sitters {
        sitter.is_newly_cut_off() and sitter.last_heard == @judged_at
      }
  }

  // An outage lasts while the room's share is cut off, however long ago each terminal died.
  spec in_use = sitters.count(sitter => sitter.is_still_sitting(old @judged_at))
  spec dead = sitters.count(sitter => sitter.is_still_sitting(old @judged_at) and sitter.is_cut_off)
  claim if old @is_out {
    @is_out == (was_down or is_share(policy, dead, in_use)) and @judged_at == old @judged_at
  }

  daemon_down = if was_down { passed.to - passed.from } else { 0 }
  if @is_out {
    silent = sitters.count(sitter => sitter.is_still_sitting(@judged_at) and sitter.is_cut_off)
    sitting = sitters.count(sitter => sitter.is_still_sitting(@judged_at))
    @is_out = was_down or policy.is_whole_room(silent, sitting)
    edit outage = @outages[@outages.size - 1]
    outage.to = passed.to
    outage.daemon_down += daemon_down
    return none
  }

  since = passed.from - policy.lookback()
  fatal_death = @find_fatal_death(policy, sitters, was_down, since)
  @is_out = was_down or fatal_death is not none
  if not @is_out { return none }

  @judged_at = fatal_death else passed.from
  sitting = sitters.filter(sitter => sitter.is_still_sitting(@judged_at))
  cut_offs = sitting.filter_map(sitter => @cut_off_at(sitter))
  from = cut_offs.filter(last_heard => last_heard >= since).min() else passed.from
  @outages.push(Outage { from, to: passed.to, daemon_down })
  from
}

// It takes a newly dead terminal to start an outage. Otherwise two students who had walked out
// would become one as soon as everyone else had finished. Returns the earliest one's last check-in.
fn Room.find_fatal_death(
  self,
  policy: Policy,
  sitters: [Sitter],
  was_down: Bool,
  since: Int,
) -> Seconds? {
  claim every sitter in sitters {
    death = sitter.last_heard
    if sitter.is_newly_cut_off()
        and is_share(policy, @away_at(sitters, death), sitting_at(sitters, death)) {
      result is some(first) and first <= death
    }
  }

  claim if result is some(death) and not was_down {
    any sitter in sitters { sitter.is_newly_cut_off() and sitter.last_heard == death }
      and @has_lost_share(policy, sitters, death, since)
  }

  deaths =
    Set.of(sitters.filter(sitter => sitter.is_newly_cut_off()).map(sitter => sitter.last_heard))
  deaths.keys().filter(death => was_down or @has_lost_share(policy, sitters, death, since)).min()
}

// Whether a terminal that was last heard from at `death` left the room's share cut off. It's only
// missed a silence limit later, so this goes by who was sitting then, and not by who is now. One
// who is already back counts if they were away then, or left no earlier than `since`.
fn Room.has_lost_share(
  self,
  policy: Policy,
  sitters: [Sitter],
  death: Seconds,
  since: Int,
) -> Bool {
  spec in_use = sitting_at(sitters, death)
  claim if is_share(policy, @away_at(sitters, death), in_use) { result }
  claim if result and death >= since { is_share(policy, away_since(sitters, since), in_use) }
  claim if result { is_share(policy, ever_away(sitters, death), in_use) }

  silent = sitters.count(sitter => {
    sitter.was_sitting(death)
      and @cut_off_at(sitter) is some(from)
      and (sitter.is_cut_off or from >= since or sitter.past_absence?.has(death) == true)
  })

  policy.is_whole_room(silent, sitters.count(sitter => sitter.was_sitting(death)))
}

// When this student was last cut off, unless they were back by the time that the room was last out.
fn Room.cut_off_at(self, sitter: Sitter) -> Seconds? {
  if sitter.is_cut_off { return sitter.last_heard }
  absence = try sitter.past_absence
  last_out = @outages.last()?.to else 0
  if absence.to > last_out { absence.from } else { none }
}

// When the last section of a student who is cut off ran out, if it has by `now`. An outage that's
// still going on is left aside, since it's the one in question.
pub fn Room.ran_out(
  self,
  clock: ExamClock,
  last_heard: Seconds,
  now: Seconds,
  take cover: Cover,
) -> Seconds? {
  var start = clock.counted

  // That outage has stopped their clock since they fell into it. So the time that they have left is
  // what they had then, and it's counted down from there.
  if @is_out and cover.room.pop() is some(ongoing) {
    start = min(start, max(ongoing.from, last_heard))
  }

  var by_now = clock.remainder_from(start)
  cover.count_absence(edit by_now, now)
  if by_now.is_finished() { by_now.counted } else { none }
}

// The seconds of each outage and its grace period, oldest first.
pub fn Room.spans(self, policy: Policy) -> List<Span> {
  claim result == @exact_spans(policy)
  claim every second: Int { is_in_any(result, second) == @covers(policy, second) }

  @outages.map(outage => Span { from: outage.from, to: outage.to + policy.grace })
}

// `spans`, as claims name it, with no sum that could overflow.
pub spec fn Room.exact_spans(self, policy: Policy) -> [Span] {
  @outages.map(outage => Span {
    from: outage.from,
    to: min(outage.to + policy.grace, Int.max_value()),
  })
}
