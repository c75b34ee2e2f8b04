// An exam as the supervisor's file describes it. The sizes here are generous quotas.
import json { Json }

// The name of an exam, a section, a student or a terminal. It's one word of the terminals'
// protocol.
pub type Name = Text
  where is_name(it), "must be 1 to 64 letters, digits, dots, dashes or underscores"

fn is_name(text: Str) -> Bool {
  1 <= text.size <= 64
    and text.bytes.all(c => c is 'a'..='z' | 'A'..='Z' | '0'..='9' | '.' | '-' | '_')
}

pub type SectionMinutes = Int where 1 <= it <= 1_440
pub type BreakMinutes = Int where 0 <= it <= 1_440
pub type Question = Int where 1 <= it <= 1_000

pub data Section {
  name: Name,
  minutes: SectionMinutes,
  questions: Question,
  break_minutes: BreakMinutes = 0,  // The break that follows this section.
}

pub data Plan { name: Name, sections: List<Section>, students: List<Name> }
  where 1 <= sections.size <= 20, "needs 1 to 20 sections",
    1 <= students.size <= 2_000, "needs 1 to 2,000 students",
    are_distinct(sections.map(section => section.name)), "has two sections of the same name",
    are_distinct(students), "lists a student twice",
    sections.last()?.break_minutes == 0, "can't end with a break"

pub Plan is Json

fn are_distinct(names: [Name]) -> Bool { Set.of(names).size == names.size }
