// What the supervisor can ask of the daemon, and which exam that's about.
import json { Json }
import unicode
import ./exam { Exam }
import ./exam_clock { Limit, Seconds }
import ./plan { Name, Plan, Question }
import ./protocol { Choice }
import ./refused { Refused }
import ./state { State }

pub data Extra { student: Name, section: Name, seconds: Limit, reason: Reason }

pub type Reason = Text where not unicode.trim(it).is_empty(), "can't be blank"

// By default it's for everyone, starts now and stays open.
pub data Declare { students: Set<Name>, from: Seconds?, to: Seconds?, reason: Reason }

// An answer that a student handed in on paper.
pub data Slip { student: Name, section: Name, question: Question, choice: SlipChoice }
pub type SlipChoice = Choice where it != ""

pub type Change =
  | load(Plan)
  | start
  | extra(Extra)
  | enter(Slip)
  | declare(Declare)
  | lift(number: Int)
  | end

// A query that names no exam is about the latest one.
pub type Query = codes | report(exam: Name?, student: Name?) | answers(exam: Name?)

pub type Order = change(Change) | query(Query)
pub Order is Json

pub fn latest_exam(state: State) -> Exam { state.latest_exam() else fail Refused.no_exam }

pub fn running_exam(state: State) -> Exam {
  exam = latest_exam(state)
  if exam.phase is not :running { fail Refused.not_running(exam.name) }
  exam
}
