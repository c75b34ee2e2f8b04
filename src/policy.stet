// The center's policy for restoring time. An exam keeps the one that it was loaded under, so a
// restart with other options can't treat its students differently. Times are in seconds.
import ./exam_clock { Limit }

pub type Silence = Int where 2 <= it <= 300
pub type Percent = Int where 1 <= it <= 100

pub data Policy {
  silence: Silence,  // A terminal that says nothing for longer than this is cut off.
  allowance: Limit,  // How much of a student's own disconnections is restored, over the whole exam.
  room_percent: Percent,  // How many of the terminals have to fall silent for the room to be out.
  grace: Limit,  // How long after the room is back its outage still covers a slow terminal.
}

// How long a cut-off student's seconds are left undecided. By then it's known whether the other
// terminals fell silent too, so only the clock of a student who is back sooner has to be corrected.
pub fn Policy.lookback(self) -> Int { 2 * @silence }

// One terminal is never the room, even if it's the only one in use.
pub fn Policy.is_whole_room(self, silent: Size, in_use: Size) -> Bool {
  silent >= 2 and silent * 100 >= in_use * @room_percent
}
