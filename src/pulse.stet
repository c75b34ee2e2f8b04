// Saves the running exam's time every second, and knows when that has stopped working.
import tasks
import server/rules
import ./exam { Exam }
import ./state { database }
import ./timekeeping { catch_up }
import ./timeline { Reading }

// A moment at which the daemon was awake, and so should have saved.
data Beat { reading: Reading, at: MonotonicTime }

pub shared port Pulse = Beats { note, is_overdue }

// Those that no save had caught up with at the latest one, oldest first.
pub type Beats { unsaved: List<Beat> = [] }

pub fn Beats.new() -> Beats { Beats {} }

fn Beats.note(edit self, beat: Beat, exam: Exam) {
  @unsaved.retain(earlier => exam.timeline.is_behind(earlier.reading))
  @unsaved.push(beat)
}

// The last save is also old just after a restart or a freeze, so this goes by the beats. The first
// of them can come a second after the trouble began.
fn Beats.is_overdue(self, exam: Exam, now: MonotonicTime) -> Bool {
  @unsaved.any(beat => {
    exam.timeline.is_behind(beat.reading) and now - beat.at >= 1s * (exam.policy.silence - 1)
  })
}

// The running exam, if saving has failed or hung for about its silence limit.
pub fn unsaved_exam() -> Exam? {
  exam = try running_exam()
  if Pulse.is_overdue(exam, Clock.monotonic()) { exam } else { none }
}

// This runs even if no terminal is heard from. A save can hang, so the beats have their own task.
pub fn keep_time(run: Int) {
  _ = tasks.all(() => save_each_second(run), () => note_beats(run))
}

fn save_each_second(run: Int) {
  while tasks.sleep(1s) is :woke {
    if running_exam() is none { continue }
    reading = timeline.read_clocks(run)
    database.change(rules.no_caller(), (state, _) => catch_up(edit state, reading)) catch e {
      if not tasks.is_canceled() { Log.line("can't save the time: {e}") }
    }
  }
}

fn note_beats(run: Int) {
  while tasks.sleep(1s) is :woke {
    exam = running_exam() else continue
    Pulse.note(Beat { reading: timeline.read_clocks(run), at: Clock.monotonic() }, exam)
  }
}

fn running_exam() -> Exam? {
  exam = try database.state().latest_exam()
  if exam.phase is :running { exam } else { none }
}
