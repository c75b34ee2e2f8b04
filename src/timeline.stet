// The seconds since an exam's start, kept across restarts and changes of the machine's date.
import unix
import server/store
import ./exam_clock { Seconds }

// The machine's clocks, in seconds. `run` tells one run of the daemon from another.
pub data Reading { run: Int, uptime: Int, date: Moment }

pub fn new_run() -> Int { Random.below(1 << 62) }

// The time since boot is used in place of the monotonic clock because it counts a suspend.
pub fn read_clocks(run: Int) -> Reading {
  Reading { run, uptime: Process.read_clock(:since_boot) / 1_000_000_000, date: Clock.now() }
}

pub type Timeline { pub readonly started: Moment, pub readonly now: Seconds = 0, last: Reading }
  claim every method { @now >= old @now }

pub Timeline is store.Row

pub fn Timeline.new(start: Reading) -> Timeline { Timeline { started: start.date, last: start } }

pub fn Timeline.is_restart(self, reading: Reading) -> Bool { reading.run != @last.run }

// A reading may be older than the last one, if its request had to wait its turn.
pub fn Timeline.is_behind(self, reading: Reading) -> Bool {
  @is_restart(reading) or reading.uptime > @last.uptime
}

// The exam's time at this reading.
pub spec fn Timeline.time_of(self, reading: Reading) -> Int {
  by_date = reading.date.seconds() - @last.date.seconds()
  @now + max(if reading.run == @last.run { reading.uptime - @last.uptime } else { by_date }, 0)
}

pub fn Timeline.advance(edit self, reading: Reading) {
  claim @now == (old self).time_of(reading)

  if not @is_behind(reading) { return }

  // Only the date can measure the time between two runs. If it has gone back, as it does when the
  // machine's battery is flat, that time is unknown and counts as none.
  @now += if @is_restart(reading) {
    max(reading.date.seconds() - @last.date.seconds(), 0)
  } else {
    reading.uptime - @last.uptime
  }

  @last = reading
}
