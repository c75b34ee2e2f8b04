// The center's policy for restoring time. An exam keeps the one that it was loaded under, so a
// restart with other options can't treat its students differently. Times are in seconds.
import ./exam_clock { Limit }

pub type Silence = Int where 2 <= it <= 300

pub data Policy {
  silence: Silence,  // A terminal that says nothing for longer than this is cut off.
  allowance: Limit,  // How much of a student's own disconnections is restored, over the whole exam.
}

// How long a cut-off student's seconds are left undecided. By then it's known whether the other
// terminals fell silent too, so nothing that has been counted ever has to be corrected.
pub fn Policy.lookback(self) -> Int { 2 * @silence }
