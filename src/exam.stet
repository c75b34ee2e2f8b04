// What all the students of one exam share.
import ./exam_clock { ExamClock, Stage }
import ./plan { Name, Section }
import ./policy { Policy }
import ./room { Room }
import ./timeline { Timeline }

pub type Phase = loaded | running | ended

pub data Exam {
  name: Name,
  sections: List<Section>,
  policy: Policy,
  phase: Phase = :loaded,
  timeline: Timeline,
  room: Room = Room(),
}

pub fn Exam.new_clock(self) -> ExamClock {
  claim result.is_balanced() and result.counted == 0 and result.allowance == @policy.allowance

  var stages = List<Stage>()
  for position, section in @sections {
    stages.push(Stage { section: position, is_break: false, limit: section.minutes * 60 })
    if section.break_minutes > 0 {
      stages.push(Stage { section: position, is_break: true, limit: section.break_minutes * 60 })
    }
  }

  ExamClock(stages, @policy.allowance)
}

pub fn Exam.find_section(self, name: Name) -> Size? {
  @sections.find_where(section => section.name == name)
}
