// The exams, sittings and clock readings that tests share.
import ./exam { Exam }
import ./gap { Reading }
import ./paper { Keep, Paper, Question, Section }
import ./sitting { Sitting }

const exam_bytes: [u8] = embed "../sample/exam.json"

pub fn exam_json() -> Text { exam_bytes.utf8_lossy() }

pub fn exam_json_with(keep: Str) -> Text {
  exam_json().replace(`"keep": "never"`, `"keep": "` + keep + `"`)
}

pub fn paper_for(student: Str) -> Paper {
  sample = Exam.parse(exam_bytes) catch _ { panic("the sample is valid") }
  sample.paper_for(student) else panic("the sample lists {student}")
}

// Returns Bo's paper, from an exam with this setting.
pub fn paper_with(keep: Keep) -> Paper {
  var paper = paper_for("bo")
  paper.policy.keep = keep
  paper
}

// Returns a paper of one section. Its questions are numbered from 1, and its spares from 101.
pub fn riddles(count: Size, spares: Size = 0) -> Paper {
  questions = List.filled_by(count, position => riddle(position + 1))
  Paper {
    ..paper_for("bo"),
    sections: [Section { title: "One", time: 600_000, questions }],
    spares: List.filled_by(spares, position => riddle(position + 101)),
  }
}

fn riddle(number: Int) -> Question {
  Question { id: "q{number}", topic: "riddles", points: 1, text: "Riddle {number}?" }
}

// In the sample, Bo has 10 minutes for bin-1 and hex-1, 5 for a break and 20 for disk-1.
pub fn begun(paper: Paper = paper_for("bo")) -> Sitting {
  var sitting = Sitting.new(paper)
  sitting.catch_up(first_reading(), true)
  sitting.proceed()
  sitting
}

pub const boot_id = "/proc/sys/kernel/random/boot_id"

// A machine's clocks, which a test moves by hand.
pub fn first_reading() -> Reading {
  Reading {
    machine: "laptop",
    boot: "boot",
    uptime: 3_600_000,
    awake: 3_000_000,
    date: Moment.from_seconds(1_800_000_000),
  }
}

pub fn after_sleeping(from: Reading, time: Duration) -> Reading {
  Reading { ..from, uptime: from.uptime + time.ms(), date: from.date + time }
}

pub fn after_running(from: Reading, time: Duration) -> Reading {
  Reading { ..after_sleeping(from, time), awake: from.awake + time.ms() }
}

// The last fifth of the time is the new boot's uptime.
pub fn after_reboot(from: Reading, time: Duration) -> Reading {
  uptime = time.ms() / 5
  Reading { ..from, boot: "{from.boot}+", uptime, awake: uptime, date: from.date + time }
}
