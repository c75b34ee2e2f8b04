// Tells an outage of the whole room from students' own disconnections.
import server/store
import ./exam_clock { ExamClock, Seconds }
import ./policy { Policy }

// `daemon_down` is for how much of it the daemon wasn't running, or couldn't save.
pub data Outage { from: Seconds, to: Seconds, daemon_down: Seconds = 0 }

// A student who has begun and hasn't finished.
pub data Sitter { last_heard: Seconds, is_cut_off: Bool }

// The seconds from `from` up to but not including `to`.
pub data Span { from: Seconds, to: Seconds }

pub type Room {
  pub readonly outages: List<Outage> = [],
  pub readonly is_out: Bool = false,  // Whether the last outage is still going on.
}

pub Room is store.Row

pub fn Room.new() -> Room { Room {} }

// Records whether the room was out during the time since the daemon last looked.
pub fn Room.observe(edit self, policy: Policy, passed: Span, was_down: Bool, sitters: [Sitter]) {
  // Students who were cut off well before the others say nothing about the room. Otherwise two who
  // had walked out would become an outage as soon as everyone else had finished.
  since = if @is_out { @outages[@outages.size - 1].from } else { passed.from - policy.lookback() }
  witnesses = sitters.filter(sitter => sitter.last_heard >= since)
  silent = witnesses.filter(sitter => sitter.is_cut_off)

  was_out = @is_out
  @is_out = was_down or policy.is_whole_room(silent.size, witnesses.size)
  if not was_out {
    if not @is_out { return }
    from = silent.map(sitter => sitter.last_heard).min() else passed.from
    @outages.push(Outage { from, to: passed.to })
  }

  edit outage = @outages[@outages.size - 1]
  outage.to = passed.to
  if was_down { outage.daemon_down += passed.to - passed.from }
}

// The times when being cut off is put down to the room. They may overlap.
pub fn Room.cover(self, policy: Policy) -> List<Span> {
  @outages.map(outage => Span { from: outage.from, to: outage.to + policy.grace })
}

fn Span.has(self, second: Int) -> Bool { @from <= second < @to }

// Counts the seconds before `until` for a student who was cut off in all of them.
pub fn count_absence(edit clock: ExamClock, until: Int, cover: [Span]) {
  while clock.counted < until and not clock.is_finished() {
    second = clock.counted
    if cover.first_where(span => span.has(second)) is some(span) {
      clock.count(min(until, span.to), :cut_off_with_room)
    } else {
      clock.count(next_cover(cover, second, until), :cut_off_alone)
    }
  }
}

// Returns when the first span after `second` begins, or `until` if that comes sooner.
fn next_cover(cover: [Span], second: Int, until: Int) -> Int {
  var next = until
  for span in cover {
    if span.from > second { next = min(next, span.from) }
  }

  next
}
