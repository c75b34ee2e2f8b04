// One student's clock. It counts the exam's seconds in order, and books each to exactly one use. No
// second is counted again, so none can be restored twice.
import server/store

// A length of time, or a time since the exam's start.
pub type Seconds = Int where it >= 0

// A limit, an allowance or an amount of extra time, which is at most a day.
pub type Limit = Int where 0 <= it <= 86_400

// Where the student was during some seconds.
pub type Presence = not_arrived | connected | cut_off_alone | cut_off_with_room | cut_off_declared

// What a second was booked to. Only those that are charged count against a stage's limit.
pub table Use       | is_charged: Bool {
  waiting           | false
  worked            | true
  rested            | true
  restored_room     | false
  restored_declared | false
  restored_own      | false
  not_restored      | true
}

// The center's policy, for one second.
table use_of(presence: Presence, is_break: Bool, has_allowance: Bool) -> Use {
  :not_arrived       | _     | _    => :waiting
  :cut_off_with_room | _     | _    => :restored_room
  :cut_off_declared  | _     | _    => :restored_declared
  :connected         | true  | _    => :rested
  :connected         | false | _    => :worked
  :cut_off_alone     | false | true => :restored_own
  :cut_off_alone     | _     | _    => :not_restored
}

// A section, by its position in the exam, or the break that follows it.
pub data Stage { section: Size, is_break: Bool, limit: Limit, extra: Limit = 0, used: Seconds = 0 }

pub fn Stage.left(self) -> Int { @limit + @extra - @used }

fn are_in_order(stages: [Stage]) -> Bool {
  every later in 0..stages.size {
    every earlier in 0..later {
      stages[earlier].section < stages[later].section
        or (stages[earlier].section == stages[later].section and stages[later].is_break)
    }
  }
}

// Consecutive seconds of one stage that had the same use.
pub data Entry { stage: Size, use: Use, seconds: Seconds }

// How many of its seconds, which begin at `start`, are before, inside and after `from..to`.
fn Entry.split(self, start: Int, from: Seconds, to: Seconds) -> (Seconds, Seconds, Seconds) {
  first = (from - start).clamp(0, @seconds)
  end = (to - start).clamp(first, @seconds)
  (first, end - first, @seconds - end)
}

// What one second was booked to.
pub spec data Booking { stage: Int, use: Use }

pub spec fn Booking.presence(self) -> Presence {
  match @use {
    :waiting => :not_arrived
    :worked | :rested => :connected
    :restored_room => :cut_off_with_room
    :restored_declared => :cut_off_declared
    :restored_own | :not_restored => :cut_off_alone
  }
}

// Whether it's a disconnection that cost allowance, or time in a stage that hasn't closed.
pub spec fn Booking.is_refundable(self, current: Int) -> Bool {
  @use is :restored_own or (@use is :not_restored and @stage >= current)
}

spec fn length(ledger: [Entry]) -> Int { ledger.sum(entry => entry.seconds) }

// A second that the ledger hasn't reached counts as waiting.
spec fn booking_in(ledger: [Entry], second: Int) -> Booking {
  last = ledger.last() else return Booking { stage: 0, use: :waiting }
  earlier = ledger[..ledger.size - 1]
  if length(earlier) <= second < length(earlier) + last.seconds {
    Booking { stage: last.stage, use: last.use }
  } else {
    booking_in(earlier, second)
  }
}

spec fn charged_to(ledger: [Entry], stage: Int) -> Int {
  ledger.sum(entry => if entry.stage == stage and entry.use.is_charged { entry.seconds } else { 0 })
}

spec fn own_seconds(ledger: [Entry]) -> Int {
  ledger.sum(entry => if entry.use is :restored_own { entry.seconds } else { 0 })
}

pub type ExamClock {
  pub readonly stages: List<Stage>,
  pub readonly current: Size = 0,  // The stages before this one are closed.
  pub readonly allowance: Limit,
  pub readonly allowance_left: Limit,
  pub readonly counted: Seconds = 0,
  pub readonly ledger: List<Entry> = [],
}
  claim @current <= @stages.size
  claim are_in_order(@stages)

  // The ledger explains every second that was counted, and no more.
  claim @ledger.sum(entry => entry.seconds) == @counted

  // Whatever is restored for the student's own disconnections comes out of the allowance.
  claim @ledger.sum(entry => if entry.use is :restored_own { entry.seconds } else { 0 })
    == @allowance - @allowance_left

  // No stage runs past its limit and its approved extra time.
  claim every stage in @stages { stage.used <= stage.limit + stage.extra }

  claim every method {
    if old @is_balanced() { @is_balanced() }
  }

  // A closed section never opens again.
  claim every method { @current >= old @current }
  claim every method {
    every section: Size {
      if old @standing(section) is :closed { @standing(section) is :closed }
    }
  }

pub ExamClock is store.Row

pub fn ExamClock.new(take stages: List<Stage>, allowance: Limit) -> ExamClock {
  require are_in_order(stages)
  require every stage in stages { stage.used == 0 }

  claim if every stage in result.stages { stage.limit > 0 } { result.is_balanced() }

  ExamClock { stages, allowance, allowance_left: allowance }
}

// Each stage has used just the seconds that the ledger charges to it, and has time left unless it
// has closed.
pub spec fn ExamClock.is_balanced(self) -> Bool { balances(@stages, @ledger, @current) }

spec fn balances(stages: [Stage], ledger: [Entry], current: Int) -> Bool {
  every position, stage in stages {
    stage.used == charged_to(ledger, position)
      and (position < current or stage.used < stage.limit + stage.extra)
  }
}

pub spec fn ExamClock.booking(self, second: Int) -> Booking { booking_in(@ledger, second) }

// Whether this clock is no further back than `was`, and has no section open that had closed.
pub spec fn ExamClock.keeps_progress(self, was: ExamClock) -> Bool {
  @counted >= was.counted
    and @current >= was.current
    and @stages.size == was.stages.size
    and @allowance == was.allowance
    and (if was.is_balanced() { @is_balanced() })
    and every section: Size {
      if was.standing(section) is :closed { @standing(section) is :closed }
    }
}

// Whether it has also changed no booking, except to put a disconnection down to the room.
pub spec fn ExamClock.follows(self, was: ExamClock) -> Bool {
  @keeps_progress(was) and every second in 0..was.counted {
    @booking(second) == was.booking(second)
      or (was.booking(second).presence() is :cut_off_alone | :cut_off_declared
        and @booking(second).use is :restored_room)
  }
}

// Whether it also keeps every booking that `was` had.
pub spec fn ExamClock.continues(self, was: ExamClock) -> Bool {
  @follows(was) and every second in 0..was.counted { @booking(second) == was.booking(second) }
}

// Whether only time has acted on it since `was`, so that no limit has changed, and no stage has
// closed before it ran out.
pub spec fn ExamClock.has_run_on(self, was: ExamClock) -> Bool {
  @follows(was) and every position, earlier in was.stages {
    stage = @stages[position]
    stage == Stage { ..earlier, used: stage.used }
      and if position < was.current {
        stage.used == earlier.used
      } else {
        position >= @current or stage.used == stage.limit + stage.extra
      }
  }
}

pub fn ExamClock.is_finished(self) -> Bool { @current == @stages.size }

// A scratch clock that has the time and allowance that this one has left, and starts at `second`.
// It's for asking when that time would run out, and is never saved. No clock can be set back, so
// it's a new one, and since a ledger has to explain every second, the earlier ones are booked as
// waiting, which costs nothing.
pub fn ExamClock.remainder_from(self, second: Seconds) -> ExamClock {
  ExamClock {
    stages: @stages,
    current: @current,
    allowance: @allowance_left,
    allowance_left: @allowance_left,
    counted: second,
    ledger: [Entry { stage: @current, use: :waiting, seconds: second }],
  }
}

pub type Standing = not_open_yet | open | closed

pub fn ExamClock.standing(self, section: Size) -> Standing {
  // Only the current stage's section is open, and only while the ledger leaves it some time.
  claim (result is :open)
    == (@stages.get(@current) is some(stage) and stage.section == section and not stage.is_break)
  claim if result is :open and @is_balanced() {
    charged_to(@ledger, @current) < @stages[@current].limit + @stages[@current].extra
  }

  stage = @stages.get(@current) else return :closed
  if section > stage.section { return :not_open_yet }
  if section == stage.section and not stage.is_break { :open } else { :closed }
}

// Closes a section early. The time that it had left is given up.
pub fn ExamClock.submit(edit self, section: Size) {
  if @standing(section) is :open { @current += 1 }
}

pub fn ExamClock.close_all(edit self) {
  claim @is_finished()

  @current = @stages.size
}

// It's `undecided` if the refusal rests on seconds that haven't been counted.
pub type ExtraRefusal = section_closed | already_used | undecided

// Replaces a section's extra time, so an approval that's sent twice counts once.
pub fn ExamClock.set_extra(edit self, section: Size, extra: Limit) fails ExtraRefusal {
  claim if old @standing(section) is :closed { fails }
  claim if fails { self == old self }

  if @standing(section) is :closed { fail ExtraRefusal.section_closed }
  position = @stages.find_where(stage => stage.section == section and not stage.is_break)
    else panic("every section has a stage")
  edit stage = @stages[position]
  if stage.used >= stage.limit + extra { fail ExtraRefusal.already_used }
  stage.extra = extra
}

// The account shows a disconnection during a break as part of the break. The ledger keeps it apart,
// in case it turns out to have been an outage of the room.
pub fn ExamClock.shown_use(self, entry: Entry) -> Use {
  if entry.use is :not_restored and @stages[entry.stage].is_break { :rested } else { entry.use }
}

pub fn ExamClock.total(self, use: Use) -> Int {
  @ledger.sum(entry => if @shown_use(entry) == use { entry.seconds } else { 0 })
}

// How many of the seconds in `from..to` weren't restored, in sections that have closed.
pub fn ExamClock.lost_for_good(self, from: Seconds, to: Seconds) -> Int {
  var lost = 0, start = 0
  for entry in @ledger {
    if entry.stage < @current and @shown_use(entry) is :not_restored {
      (_, inside, _) = entry.split(start, from, to)
      lost += inside
    }

    start += entry.seconds
  }

  lost
}

pub spec fn ExamClock.room_seconds(self) -> Int {
  @ledger.sum(entry => if entry.use is :restored_room { entry.seconds } else { 0 })
}

// Counts the seconds before `until` that haven't been counted yet.
pub fn ExamClock.count(edit self, until: Int, presence: Presence) {
  claim old @counted <= @counted <= max(until, old @counted)
  claim @counted >= until or @is_finished()

  // The new seconds are booked as the student spent them, and the earlier ones are left alone.
  claim every second in old @counted..@counted { @booking(second).presence() == presence }
  claim @continues(old self) and @has_run_on(old self)

  // An outage costs the student nothing, whether it's the room's or was declared.
  claim if presence is :cut_off_with_room | :cut_off_declared {
    @stages == old @stages and @current == old @current and @allowance_left == old @allowance_left
  }

  // Every second of the room's outage is booked to the room, and no other second is.
  claim @room_seconds() - old @room_seconds()
    == if presence is :cut_off_with_room { @counted - old @counted } else { 0 }

  // A disconnection costs none of a section's time, if the allowance covers it.
  spec is_within_allowance = presence is :cut_off_alone
    and old (not @is_finished()
      and not @stages[@current].is_break
      and until - @counted <= @allowance_left)
  claim if is_within_allowance { @stages == old @stages and @current == old @current }

  // A student who is connected gets no second for free.
  claim if presence is :connected {
    @counted - @stages.sum(stage => stage.used) == old (@counted - @stages.sum(stage => stage.used))
  }

  while @counted < until and not @is_finished() {
    invariant @ledger.sum(entry => if entry.use is :restored_room { entry.seconds } else { 0 })
        - old @room_seconds()
      == if presence is :cut_off_with_room { @counted - old @counted } else { 0 }

    invariant if old @is_balanced() { balances(@stages, @ledger, @current) }

    edit stage = @stages[@current]
    use = use_of(presence, stage.is_break, @allowance_left > 0)
    var seconds = until - @counted
    if use.is_charged {
      seconds = min(seconds, stage.left())
      stage.used += seconds
    } else if use is :restored_own {
      seconds = min(seconds, @allowance_left)
      @allowance_left -= seconds
    }

    has_run_out = use.is_charged and stage.left() == 0
    book(edit @ledger, Entry { stage: @current, use, seconds })
    @counted += seconds
    if has_run_out { @current += 1 }
  }
}

spec fn rebooked(booking: Booking, is_in_outage: Bool, current: Int, use: Use) -> Booking {
  if is_in_outage and (booking.is_refundable(current) or booking.use is :restored_declared) {
    Booking { ..booking, use }
  } else {
    booking
  }
}

pub spec fn ExamClock.is_rebooked(self, was: ExamClock, from: Int) -> Bool {
  @counted == was.counted
    and @current == was.current
    and @has_run_on(was)
    and every second in 0..@counted {
      @booking(second) == rebooked(was.booking(second), second >= from, @current, :restored_room)
    }
}

// Books to the room the student's disconnections from the second `from` on, declared or not.
pub fn ExamClock.rebook(edit self, from: Seconds) {
  claim @is_rebooked(old self, from)

  @refund(from, @counted, :restored_room)
}

// Whether it's a disconnection that the open section was charged for.
spec fn ExamClock.is_owed(self, booking: Booking) -> Bool {
  booking == Booking { stage: @current, use: :not_restored }
    and @stages.get(@current)?.is_break == false
}

// Whether this is `was` after an outage was declared for `from..to`. That costs nothing, and any
// other booking that it changes is one that the allowance has now paid for.
pub spec fn ExamClock.is_restored(self, was: ExamClock, from: Int, to: Int) -> Bool {
  @has_lost_no_time(was) and @allowance_left >= was.allowance_left and every second in 0..@counted {
    earlier = was.booking(second)
    if from <= second < to and earlier.is_refundable(@current) {
      @booking(second) == Booking { ..earlier, use: :restored_declared }
    } else {
      @is_kept_or_paid(earlier, @booking(second))
    }
  }
}

spec fn ExamClock.is_kept_or_paid(self, earlier: Booking, booking: Booking) -> Bool {
  booking == earlier or (@is_owed(earlier) and booking == Booking { ..earlier, use: :restored_own })
}

// Gives back what the student's disconnections in `from..to` cost, now that an outage has been
// declared for those seconds.
pub fn ExamClock.restore_declared(edit self, from: Seconds, to: Seconds) {
  claim @is_restored(old self, from, to)

  // Allowance that comes back is only left over if the open section has no use for it.
  claim if @allowance_left > old @allowance_left {
    every second in 0..@counted { not @is_owed(@booking(second)) }
  }

  allowance_before = @allowance_left
  @refund(from, to, :restored_declared)
  @spend_allowance(@allowance_left - allowance_before)
}

// Whether it's at the same second and stage as `was`, with the same limits, and no stage has less
// time left. A closed one has just what it had.
pub spec fn ExamClock.has_lost_no_time(self, was: ExamClock) -> Bool {
  @keeps_progress(was)
    and (@counted, @current) == (was.counted, was.current)
    and are_refunded(@stages, was.stages, @current)
}

spec fn are_refunded(stages: [Stage], was: [Stage], current: Int) -> Bool {
  stages.size == was.size and every position, stage in stages {
    stage == Stage { ..was[position], used: stage.used }
      and stage.used <= was[position].used
      and (position >= current or stage.used == was[position].used)
  }
}

// Books to an outage the disconnections in `from..to`, and gives back what they cost. What a closed
// stage was charged has to stand, since it can't open again.
fn ExamClock.refund(edit self, from: Seconds, to: Seconds, use: Use) {
  require use is :restored_room | :restored_declared

  claim @has_lost_no_time(old self) and @allowance_left >= old @allowance_left
  claim every second in 0..@counted {
    @booking(second) == rebooked((old self).booking(second), from <= second < to, @current, use)
  }

  var ledger = List<Entry>(), end = 0
  for done, entry in @ledger {
    invariant end == length(@ledger[..done]) and end == length(ledger)
    invariant own_seconds(ledger) + own_seconds(@ledger[done..]) == @allowance - @allowance_left
    invariant are_refunded(@stages, old @stages, @current)
    invariant if old @is_balanced() {
      every position, stage in @stages {
        stage.used == charged_to(ledger, position) + charged_to(@ledger[done..], position)
      }
    }

    invariant every second in 0..end {
      booking_in(ledger, second)
        == rebooked(booking_in(@ledger[..done], second), from <= second < to, @current, use)
    }

    (earlier, inside, later) = entry.split(end, from, to)
    var new_use = use
    match entry.use {
      :restored_own => @allowance_left += inside
      :not_restored if entry.stage >= @current => @stages[entry.stage].used -= inside
      :restored_declared => {}
      else => new_use = entry.use
    }

    book(edit ledger, Entry { ..entry, seconds: earlier })
    book(edit ledger, Entry { ..entry, use: new_use, seconds: inside })
    book(edit ledger, Entry { ..entry, seconds: later })
    end += entry.seconds
  }

  @ledger = ledger
}

// Spends up to this much allowance on the disconnections that the open section was charged for,
// earliest first, as counting them would have done if it had been there.
fn ExamClock.spend_allowance(edit self, amount: Limit) {
  require amount <= @allowance_left

  claim @has_lost_no_time(old self) and @allowance_left >= old @allowance_left - amount
  claim every second in 0..@counted {
    @is_kept_or_paid((old self).booking(second), @booking(second))
  }

  // It only passes over a second once it's all spent, and then pays for no later one.
  claim every second in 0..@counted {
    if @is_owed(@booking(second)) {
      @allowance_left == old @allowance_left - amount
        and every later in second..@counted { @booking(later) == (old self).booking(later) }
    }
  }

  if @is_finished() or @stages[@current].is_break { return }
  var ledger = List<Entry>(), unspent = amount
  for done, entry in @ledger {
    invariant length(ledger) == length(@ledger[..done])
    invariant own_seconds(ledger) + own_seconds(@ledger[done..]) == @allowance - @allowance_left
    invariant @allowance_left - unspent == old @allowance_left - amount
    invariant are_refunded(@stages, old @stages, @current)
    invariant if old @is_balanced() {
      every position, stage in @stages {
        stage.used == charged_to(ledger, position) + charged_to(@ledger[done..], position)
      }
    }

    invariant every second in 0..length(ledger) {
      (old self).is_kept_or_paid(booking_in(@ledger[..done], second), booking_in(ledger, second))
    }

    invariant every second in 0..length(ledger) {
      if (old self).is_owed(booking_in(ledger, second)) {
        unspent == 0 and every later in second..length(ledger) {
          booking_in(ledger, later) == booking_in(@ledger[..done], later)
        }
      }
    }

    is_owed = entry.use is :not_restored and entry.stage == @current
    paid = if is_owed { min(entry.seconds, unspent) } else { 0 }
    unspent -= paid
    @allowance_left -= paid
    @stages[@current].used -= paid
    book(edit ledger, Entry { ..entry, use: :restored_own, seconds: paid })
    book(edit ledger, Entry { ..entry, seconds: entry.seconds - paid })
  }

  @ledger = ledger
}

fn book(edit ledger: List<Entry>, entry: Entry) {
  spec start = length(old ledger)
  claim length(ledger) == start + entry.seconds
  claim own_seconds(ledger) == own_seconds(old ledger + [entry])
  claim every stage: Int {
    charged_to(ledger, stage) == charged_to(old ledger + [entry], stage)
  }

  claim every second in 0..start { booking_in(ledger, second) == booking_in(old ledger, second) }
  claim every second in start..start + entry.seconds {
    booking_in(ledger, second) == Booking { stage: entry.stage, use: entry.use }
  }

  if entry.seconds == 0 { return }
  if ledger.last() is some(last) and last.stage == entry.stage and last.use == entry.use {
    ledger[ledger.size - 1].seconds += entry.seconds
  } else {
    ledger.push(entry)
  }
}
