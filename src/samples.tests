// The sample exam, which tests share.
import ./exam { Exam }
import ./paper { Paper }

const exam_bytes: [u8] = embed "../sample/exam.json"

pub fn exam_json() -> Text { exam_bytes.utf8_lossy() }

pub fn paper_for(student: Str) -> Paper {
  sample = Exam.parse(exam_bytes) catch _ { panic("the sample is valid") }
  sample.paper_for(student) else panic("the sample lists {student}")
}
