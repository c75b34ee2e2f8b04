// An outage that the supervisor has declared, for some of the students or for all of them.
import ./cover { Span, is_in_any }
import ./exam_clock { Seconds }
import ./plan { Name }
import ./policy { Policy }

pub data Declaration {
  from: Seconds,
  to: Seconds?,  // With none, it lasts until it's lifted or the exam ends.
  declared_at: Seconds,
  students: Set<Name>,  // If nobody is named, it's for everyone.
  reason: Text,
}

pub fn Declaration.applies_to(self, student: Name) -> Bool {
  @students.is_empty() or @students.has(student)
}

// The seconds that it covers, including the grace period.
pub fn Declaration.span(self, policy: Policy) -> Span {
  Span { from: @from, to: if @to is some(end) { end + policy.grace } else { Int.max_value() } }
}

pub spec fn Declaration.covers(self, policy: Policy, student: Name, second: Int) -> Bool {
  (@students.is_empty() or @students.has(student))
    and @from <= second
    and if @to is some(end) { second < end + policy.grace }
}

pub spec fn any_covers(all: [Declaration], policy: Policy, student: Name, second: Int) -> Bool {
  any declaration in all { declaration.covers(policy, student, second) }
}

// `span` and `spans_for`, as claims name them, with no sum that could overflow.
pub spec fn Declaration.exact_span(self, policy: Policy) -> Span {
  Span { from: @from, to: min((@to else Int.max_value()) + policy.grace, Int.max_value()) }
}

pub spec fn exact_spans(all: [Declaration], policy: Policy, student: Name) -> [Span] {
  claim result.size <= all.size
  claim every second in 0..Int.max_value() {
    is_in_any(result, second) == any_covers(all, policy, student, second)
  }

  last = all.last() else return []
  earlier = exact_spans(all[..all.size - 1], policy, student)
  if last.applies_to(student) { earlier + [last.exact_span(policy)] } else { earlier }
}

// The times when this student's being cut off is put down to a declaration. They may overlap.
pub fn spans_for(all: [Declaration], policy: Policy, student: Name) -> List<Span> {
  claim result == exact_spans(all, policy, student)

  var spans = List<Span>()
  for declaration in all {
    if declaration.applies_to(student) { spans.push(declaration.span(policy)) }
  }

  spans
}
