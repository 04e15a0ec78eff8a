// The instructor's exam file: reading it, checking it, and making each student's paper from it.
import json { Json }
import time
import unicode
import ./millis { Millis }
import ./paper { Cause, Keep, NonBlank, Paper, Policy, Question, Section, all_differ }

// This keeps the arithmetic on times in range, whatever the extension.
const max_length = 24h * 365

type Length = Text
  where parse_length(it) is not none, "must be a length of time up to a year, such as 90s or 1h30m"

fn parse_length(text: Str) -> Millis? {
  length = try time.parse_duration(text)
  if length < 0s or length > max_length { return none }
  Millis.of(length.ms())
}

fn to_millis(length: Length) -> Millis { parse_length(length) else panic("a Length can be parsed") }

data ExamSection { title: NonBlank, time: Length, questions: List<Question> }

data Outages {
  allowance: Length,
  max_each: Length? = none,
  min_length: Length = "15s",
  causes: List<Cause> = [:reboot, :sleep],
  keep: Keep = :not_allowed,
}

data Extension { extra_percent: u16 = 0, extra_breaks: Length = "0s" }

pub type Exam {
  title: NonBlank,
  breaks: Length = "0s",
  outages: Outages,
  students: Map<Text, Extension>,
  sections: List<ExamSection>,
  spares: List<Question> = [],
}

Exam is Json

pub data BadExam { reason: Text }

// An unknown field is refused, since a misspelled one could cost a student their extension.
pub fn Exam.parse(source: [u8]) -> Exam {
  claim if succeeds { all_differ(result.all_questions()) }

  exam = json.decode_strict<Exam>(source) catch e { fail BadExam { reason: "{e}" } }
  if exam.find_problem() is some(reason) { fail BadExam { reason } }
  exam
}

fn Exam.find_problem(self) -> Text? {
  claim if result is none { all_differ(@all_questions()) }

  if @sections.is_empty() { return "there are no sections" }
  for section in @sections {
    if section.questions.is_empty() { return "section {section.title} has no questions" }
    if to_millis(section.time) == 0 { return "section {section.title} has no time" }
  }

  find_repeat(@questions() + @spares)
}

// A spare that repeats another question would be one that the student has seen.
fn find_repeat(questions: [Question]) -> Text? {
  claim if result is none { all_differ(questions) }

  var ids = Set<Text>(), ids_by_wording = Map<Text, Text>()
  for index, question in questions {
    invariant all_differ(questions[..index])
    invariant every earlier in questions[..index] {
      ids.has(earlier.id) and ids_by_wording.has(wording(earlier.text))
    }

    if ids.has(question.id) { return "two questions have the id {question.id}" }
    ids.add(question.id)

    words = wording(question.text)
    if ids_by_wording.get(words) is some(earlier) {
      return "questions {earlier} and {question.id} have the same text"
    }

    ids_by_wording[words] = question.id
  }

  none
}

// Leaves out what a reader can't see: spacing, invisible characters, and how an accent was typed.
fn wording(text: Str) -> Text {
  visible = unicode.split_where(text, char => unicode.is_default_ignorable(char)).join("")
  unicode.words(unicode.nfc(visible)).join(" ")
}

pub spec fn Exam.all_questions(self) -> [Question] {
  @sections.flat_map(section => section.questions) + @spares
}

fn Exam.questions(self) -> List<Question> { @sections.flat_map(section => copy section.questions) }

pub fn Exam.student_names(self) -> List<Text> { @students.keys() }

pub fn Exam.keep(self) -> Keep { @outages.keep }

// Returns none for a student who isn't listed. A paper says nothing of other students' extensions.
pub fn Exam.paper_for(self, student: Str) -> Paper? {
  claim if result is some(issued) { issued.all_questions() == @all_questions() }

  extension = try @students.get(student)
  sections = @sections.map(section => Section {
    title: section.title,
    time: (to_millis(section.time) * (100 + Int(extension.extra_percent))).ceil_div(100),
    questions: section.questions,
  })

  prove every count in 0..=sections.size {
    sections[..count].flat_map(section => section.questions)
      == @sections[..count].flat_map(section => section.questions)
  }

  Paper {
    title: @title,
    student,
    sections,
    spares: @spares,
    breaks: to_millis(@breaks) + to_millis(extension.extra_breaks),
    policy: Policy {
      allowance: to_millis(@outages.allowance),
      max_each: to_millis(@outages.max_each else @outages.allowance),
      min_length: to_millis(@outages.min_length),
      causes: @outages.causes,
      keep: @outages.keep,
    },
  }
}

// Returns the ids of the questions that would be left without a spare if each were replaced once.
pub fn Exam.ids_without_spare(self) -> List<Text> {
  var pool = Map<(Text, u32), Int>(), ids = List<Text>()
  for spare in @spares { pool.increment((spare.topic, spare.points)) }
  for question in @questions() {
    edit count = pool.get_or_insert((question.topic, question.points), 0)
    if count == 0 { ids.push(question.id) } else { count -= 1 }
  }

  ids
}
