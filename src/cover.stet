// The times when being cut off costs a student nothing, and how an absence is counted against them.
import ./exam_clock { ExamClock, Presence, Seconds }

// The seconds from `from` up to but not including `to`.
pub data Span { from: Seconds, to: Seconds }

pub fn Span.has(self, second: Int) -> Bool { @from <= second < @to }

// One student's cover is the room's outages, and those that were declared for that student, each
// with its grace period. They may overlap, and a second that's in both kinds goes to the room.
pub data Cover { room: List<Span>, declared: List<Span> }

pub spec fn is_in_any(spans: [Span], second: Int) -> Bool {
  any span in spans { span.from <= second < span.to }
}

// What being cut off in this second is put down to.
pub spec fn Cover.absence_at(self, second: Int) -> Presence {
  if is_in_any(@room, second) { return :cut_off_with_room }
  if is_in_any(@declared, second) { :cut_off_declared } else { :cut_off_alone }
}

// How many of the seconds before `end` are in at least one span.
spec fn seconds_before(spans: [Span], end: Int) -> Int {
  if end <= 0 { return 0 }
  seconds_before(spans, end - 1) + if is_in_any(spans, end - 1) { 1 } else { 0 }
}

proof fn uniform_stretch(spans: [Span], from: Int, to: Int, is_inside: Bool) {
  require 0 <= from <= to
  require every second in from..to { is_in_any(spans, second) == is_inside }

  claim seconds_before(spans, to) - seconds_before(spans, from)
    == if is_inside { to - from } else { 0 }

  if from < to { uniform_stretch(spans, from, to - 1, is_inside) }
}

// Counts the seconds before `until` for a student who was cut off in all of them.
pub fn Cover.count_absence(self, edit clock: ExamClock, until: Int) {
  claim old clock.counted <= clock.counted <= max(until, old clock.counted)
  claim clock.counted >= until or clock.is_finished()

  // However the outages overlap, each second that's in any of them is restored exactly once.
  claim clock.room_seconds() - old clock.room_seconds()
    == seconds_before(@room, clock.counted) - seconds_before(@room, old clock.counted)

  claim every second in old clock.counted..clock.counted {
    clock.booking(second).presence() == @absence_at(second)
  }

  claim clock.continues(old clock) and clock.has_run_on(old clock)

  // A student who was only away during outages has lost nothing.
  claim if every second in old clock.counted..until {
    is_in_any(@room, second) or is_in_any(@declared, second)
  } {
    clock.stages == old clock.stages
      and clock.current == old clock.current
      and clock.allowance_left == old clock.allowance_left
  }

  while clock.counted < until and not clock.is_finished() {
    // Each pass counts a stretch that is wholly inside the room's outages, or wholly outside them.
    invariant clock.room_seconds() - old clock.room_seconds()
      == seconds_before(@room, clock.counted) - seconds_before(@room, old clock.counted)

    second = clock.counted
    if @room.first_where(span => span.has(second)) is some(span) {
      clock.count(min(until, span.to), :cut_off_with_room)
      proof uniform_stretch(@room, second, clock.counted, true)
    } else {
      end = next_start(@room, second, until)
      if @declared.first_where(span => span.has(second)) is some(span) {
        clock.count(min(end, span.to), :cut_off_declared)
      } else {
        clock.count(next_start(@declared, second, end), :cut_off_alone)
      }

      proof uniform_stretch(@room, second, clock.counted, false)
    }
  }
}

// Returns when the first span after `second` begins, or `until` if that comes sooner.
fn next_start(spans: [Span], second: Int, until: Int) -> Int {
  claim result <= until
  claim every span in spans { span.from <= second or span.from >= result }

  var next = until
  for span in spans {
    if span.from > second { next = min(next, span.from) }
  }

  next
}
