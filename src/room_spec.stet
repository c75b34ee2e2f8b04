// What's claimed of the room's outages. Only proofs read this. It repeats the code's counting on
// purpose, so that one slip can't change both. The two share only Sitter's methods.
part of room

// Whether this second is in an outage that the report lists, or in the grace period after one.
pub spec fn Room.covers(self, policy: Policy, second: Int) -> Bool {
  any outage in @outages { outage.from <= second < outage.to + policy.grace }
}

// An outage that's still going on has been recorded up to this time.
pub spec fn Room.is_recorded_to(self, now: Int) -> Bool {
  if @is_out {
    @outages.last() is some(outage) and outage.from <= outage.to and outage.to == now
  }
}

// `spans`, as claims name it, with no sum that could overflow.
pub spec fn Room.exact_spans(self, policy: Policy) -> [Span] {
  @outages.map(outage => Span {
    from: outage.from,
    to: min(outage.to + policy.grace, Int.max_value()),
  })
}

// The rules of `Room.observe` come next. `was` is the room before it, and `began` is its result.

// No outage is taken back, only a new one reaches into the past, and the daemon's being down is
// one.
spec fn Room.keeps_the_record(
  self,
  was: Room,
  policy: Policy,
  passed: Span,
  was_down: Bool,
  sitters: [Sitter],
  began: Seconds?,
) -> Bool {
  if was.is_recorded_to(passed.from) and passed.from <= passed.to and every sitter in sitters {
    sitter.last_heard <= passed.from and (sitter.past_absence?.from else 0) <= passed.from
  } {
    @is_recorded_to(passed.to)
      and every second in 0..passed.from {
        @covers(policy, second)
          == (was.covers(policy, second) or (began is some(from) and second >= from))
      }
      and if was_down {
        every second in passed.from..passed.to { @covers(policy, second) }
      }
  }
}

// An outage lasts while the room's share is cut off, however long ago each terminal died.
spec fn Room.lasts_with_the_share(
  self,
  was: Room,
  policy: Policy,
  was_down: Bool,
  sitters: [Sitter],
) -> Bool {
  in_use = sitters.count(sitter => sitter.is_still_sitting(was.judged_at))
  dead = sitters.count(sitter => sitter.is_still_sitting(was.judged_at) and sitter.is_cut_off)
  @is_out == (was_down or is_share(policy, dead, in_use)) and @judged_at == was.judged_at
}

// If a terminal's dying left the room's share cut off, an outage starts.
spec fn Room.misses_no_outage(
  self,
  was: Room,
  policy: Policy,
  sitters: [Sitter],
  began: Seconds?,
) -> Bool {
  every sitter in sitters {
    death = sitter.last_heard
    if sitter.is_newly_cut_off()
        and is_share(policy, was.away_at(sitters, death), sitting_at(sitters, death)) {
      began is not none and @judged_at <= death
    }
  }
}

// A new outage reaches back to the earliest last check-in that's within two silence limits.
spec fn Room.reaches_back_to(
  self,
  from: Seconds,
  policy: Policy,
  passed: Span,
  sitters: [Sitter],
) -> Bool {
  lately = passed.from - 2 * policy.silence
  from >= lately
    and every sitter in sitters {
      if sitter.is_cut_off and sitter.is_still_sitting(@judged_at) and sitter.last_heard >= lately {
        from <= sitter.last_heard
      }
    }
    and (from == passed.from or any sitter in sitters {
      if sitter.is_cut_off { sitter.last_heard == from } else { sitter.past_absence?.from == from }
    })
}

// One terminal is never the room, and those who finish after a terminal dies don't make it one.
// This holds so long as dead terminals are noticed on time.
spec fn Room.needs_recent_deaths(
  self,
  policy: Policy,
  passed: Span,
  sitters: [Sitter],
  began: Seconds?,
) -> Bool {
  lately = passed.from - 2 * policy.silence
  is_prompt = every sitter in sitters {
    if sitter.is_newly_cut_off() { sitter.last_heard >= lately }
  }

  lately_cut_off = away_since(sitters, lately)
  if is_prompt {
    (if lately_cut_off < 2 { not @is_out and began is none })
      and if began is not none {
        any sitter in sitters {
          sitter.is_newly_cut_off()
            and is_share(policy, lately_cut_off, sitting_at(sitters, sitter.last_heard))
        }
      }
  }
}

// A new outage goes by a dead terminal's last check-in, and nobody who had finished or run out by
// then makes up the share.
spec fn Room.leaves_out_the_finished(self, policy: Policy, sitters: [Sitter]) -> Bool {
  is_share(policy, ever_away(sitters, @judged_at), sitting_at(sitters, @judged_at))
    and any sitter in sitters {
      sitter.is_newly_cut_off() and sitter.last_heard == @judged_at
    }
}

spec fn is_share(policy: Policy, cut_off: Int, sitting: Int) -> Bool {
  cut_off >= 2 and 100 * cut_off >= policy.room_percent * sitting
}

spec fn sitting_at(sitters: [Sitter], second: Seconds) -> Int {
  sitters.count(sitter => sitter.was_sitting(second))
}

// How many of those are cut off, or were at that second and came back after the room was last out.
spec fn Room.away_at(self, sitters: [Sitter], second: Seconds) -> Int {
  last_out = @outages.last()?.to else 0
  sitters.count(sitter => {
    sitter.was_sitting(second)
      and (sitter.is_cut_off
        or (sitter.past_absence is some(absence)
          and absence.from <= second < absence.to
          and absence.to > last_out))
  })
}

spec fn away_since(sitters: [Sitter], second: Int) -> Int {
  sitters.count(sitter => {
    sitter.is_cut_off
      or (sitter.past_absence is some(absence) and max(absence.from, absence.to) >= second)
  })
}

// How many of those who were sitting at that second have ever been cut off.
spec fn ever_away(sitters: [Sitter], second: Seconds) -> Int {
  sitters.count(sitter => {
    sitter.was_sitting(second) and (sitter.is_cut_off or sitter.past_absence is not none)
  })
}
