// One student's copy of an exam, with their extension already added to its times.
import json { Json }
import ./millis { Millis }

pub type NonBlank = Text where not it.is_blank(), "can't be blank"

pub data Question { id: NonBlank, topic: NonBlank, points: u32, text: NonBlank }
pub Question is Json

pub fn Question.can_replace(self, other: Question) -> Bool {
  @topic == other.topic and @points == other.points
}

// Whether no two of the questions share an id or a text.
pub spec fn all_differ(questions: [Question]) -> Bool {
  every later in 0..questions.size {
    every earlier in 0..later {
      questions[earlier].id != questions[later].id
        and questions[earlier].text != questions[later].text
    }
  }
}

pub data Section { title: Text, time: Millis, questions: List<Question> }

// Why the runner stopped marking time, as far as the operating system can tell.
pub type Cause = reboot | sleep | kill | freeze | quit

// When a student may turn a refund down, and keep their questions.
pub type Keep =
  | not_allowed
  | same_boot  // after an interruption that the uptime measured
  | any_boot   // also after one that only the date measured

pub Keep is Json { not_allowed as "never" }

// Which interruptions are refunded, and by how much.
pub data Policy {
  allowance: Millis,   // for the whole exam
  max_each: Millis,    // for one outage
  min_length: Millis,  // a shorter outage isn't worth changing questions for
  causes: List<Cause>,
  keep: Keep = :not_allowed,
}

pub data Paper {
  title: Text,
  student: Text,
  sections: List<Section>,
  spares: List<Question>,
  breaks: Millis,  // shared among all the breaks between sections
  policy: Policy,
} where not sections.is_empty()

pub spec fn Paper.all_questions(self) -> [Question] {
  @sections.flat_map(section => section.questions) + @spares
}
