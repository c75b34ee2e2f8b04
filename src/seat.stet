// One student's place in an exam: who may sit at it, and their clock.
import server/store
import ./cover { Cover, Span }
import ./exam_clock { ExamClock, ExtraRefusal, Limit, Presence, Seconds, Standing }
import ./plan { Name }
import ./room { Sitter }

pub type Link = not_arrived | connected | cut_off

pub data Approval { at: Seconds, section: Size, extra: Limit, reason: Text }

pub type Seat {
  pub readonly code: Text,
  pub readonly session: Size = 0,  // The number of the latest sign-in, which alone may act.
  pub readonly terminal: Name? = none,
  pub readonly link: Link = :not_arrived,
  pub readonly last_heard: Seconds = 0,
  pub readonly clock: ExamClock,
  pub readonly approvals: List<Approval> = [],
  pub readonly past_absence: Span? = none,  // The latest one that the student has come back from.
}
  // A session that was shut out never comes back, and nor does a stage that has closed.
  claim every method {
    @session >= old @session and @clock.current >= old @clock.current
  }

pub Seat is store.Row

pub fn Seat.new(take code: Text, take clock: ExamClock) -> Seat { Seat { code, clock } }

// Makes a code of 40 random bits, without the characters that look alike on paper.
pub fn new_code() -> Text {
  alphabet = "23456789ABCDEFGHJKLMNPQRSTUVWXYZ"
  var code = ""
  for _ in 0..8 { code.push(alphabet[Random.below(alphabet.size)]) }
  code
}

pub fn Seat.sign_in(edit self, terminal: Name) {
  // The same clock continues, under a session that no earlier connection has.
  claim @clock == old @clock and @link == old @link and @session > old @session

  @session += 1
  @terminal = terminal
}

// Notes that the student's terminal was heard from, which starts their clock if it hasn't started.
pub fn Seat.check_in(edit self, now: Seconds, cover: Cover) {
  claim @has_counted(old self, now, cover) and @clock.has_run_on(old @clock)

  @count(now, cover)
  if @link is :cut_off { @past_absence = Span { from: @last_heard, to: now } }
  @link = :connected
  @last_heard = now
}

// Whether this is the seat `was`, with nothing done to it but what the passing of time can do.
pub spec fn Seat.has_only_aged(self, was: Seat) -> Bool {
  (@code, @session, @terminal, @last_heard) == (was.code, was.session, was.terminal, was.last_heard)
    and (@approvals, @past_absence) == (was.approvals, was.past_absence)
    and (@link == was.link or (was.link is :connected and @link is :cut_off))
    and @clock.has_run_on(was.clock)
}

pub fn Seat.is_sitting(self) -> Bool { @link is not :not_arrived and not @clock.is_finished() }

// `ran_out` is for a student who is cut off, whose clock may not show it yet.
pub fn Seat.sitter(self, is_cut_off: Bool, ran_out: Seconds?) -> Sitter {
  first = @clock.ledger.first()
  Sitter {
    arrived: if first is some(entry) and entry.use is :waiting { entry.seconds } else { 0 },
    finished: if @clock.is_finished() { @clock.counted } else { ran_out },
    last_heard: @last_heard,
    is_cut_off,
    was_cut_off: @link is :cut_off,
    past_absence: @past_absence,
  }
}

// Notes that the student has been cut off since they were last heard from, and counts the seconds
// of that before `decided`.
pub fn Seat.cut_off(edit self, decided: Int, cover: Cover) {
  claim @was_cut_off(old self, decided, cover)

  @link = :cut_off
  @count(decided, cover)
}

pub spec fn Seat.was_cut_off(self, was: Seat, decided: Int, cover: Cover) -> Bool {
  self == Seat { ..was, link: :cut_off, clock: @clock }
    and @has_counted(Seat { ..was, link: :cut_off }, decided, cover)
    and @clock.has_run_on(was.clock)
}

pub fn Seat.rebook(edit self, from: Seconds) { @clock.rebook(from) }

pub fn Seat.restore_declared(edit self, span: Span) {
  claim @is_restored(old self, span)

  @clock.restore_declared(span.from, span.to)
}

pub spec fn Seat.is_restored(self, was: Seat, span: Span) -> Bool {
  self == Seat { ..was, clock: @clock } and @clock.is_restored(was.clock, span.from, span.to)
}

// Whether this is the clock of `was` counted on to `until`, with each new second booked by its
// link.
pub spec fn Seat.has_counted(self, was: Seat, until: Int, cover: Cover) -> Bool {
  @clock.continues(was.clock)
    and @clock.counted <= max(until, was.clock.counted)
    and (@clock.counted >= until or @clock.is_finished())
    and every second in was.clock.counted..@clock.counted {
      @clock.booking(second).presence() == match was.link {
        :not_arrived => Presence.not_arrived
        :connected => :connected
        :cut_off => cover.absence_at(second)
      }
    }
}

fn Seat.count(edit self, until: Int, cover: Cover) {
  claim @has_counted(old self, until, cover) and @clock.has_run_on(old @clock)

  match @link {
    :not_arrived => @clock.count(until, :not_arrived)
    :connected => @clock.count(until, :connected)
    :cut_off => cover.count_absence(edit @clock, until)
  }
}

pub fn Seat.standing(self, section: Size) -> Standing {
  // The rules about answers all go by this, so it mustn't open what the clock has closed.
  claim (result is :open) == (@link is not :not_arrived and @clock.standing(section) is :open)

  if @link is :not_arrived and not @clock.is_finished() {
    :not_open_yet
  } else {
    @clock.standing(section)
  }
}

// The seat as a check-in now would find it. It's only a copy, since the last few seconds may yet be
// restored.
fn Seat.counted_to(self, now: Seconds, cover: Cover) -> Seat {
  var by_now = copy self
  by_now.count(now, cover)
  by_now
}

// Whether a check-in now would find this section closed.
pub fn Seat.closes_by(self, section: Size, now: Seconds, cover: Cover) -> Bool {
  @counted_to(now, cover).standing(section) is :closed
}

pub fn Seat.submit(edit self, section: Size) { @clock.submit(section) }

// Extra time is judged as if the student had just checked in.
pub fn Seat.approve(edit self, take approval: Approval, cover: Cover) {
  var by_now = @counted_to(approval.at, cover)
  by_now.clock.set_extra(approval.section, approval.extra) catch refusal {
    // The reason only stands if it holds without the undecided seconds too.
    var decided = copy @clock
    decided.set_extra(approval.section, approval.extra) catch same {
      if same == refusal { fail refusal }
    }

    fail ExtraRefusal.undecided
  }

  @clock.set_extra(approval.section, approval.extra)
  @approvals.push(approval)
}

pub fn Seat.end(edit self, now: Seconds, cover: Cover) {
  claim @has_ended(old self, now, cover)

  @count(now, cover)
  @clock.close_all()
}

pub spec fn Seat.has_ended(self, was: Seat, now: Int, cover: Cover) -> Bool {
  self == Seat { ..was, clock: @clock } and @has_counted(was, now, cover) and @clock.is_finished()
}
