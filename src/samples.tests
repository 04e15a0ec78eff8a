// The sample exam and the clock readings that tests share.
import ./exam { Exam }
import ./gap { Reading }
import ./paper { Keep, Paper }

const exam_bytes: [u8] = embed "../sample/exam.json"

pub fn exam_json() -> Text { exam_bytes.utf8_lossy() }

pub fn exam_json_with(keep: Str) -> Text {
  exam_json().replace(`"keep": "never"`, `"keep": "` + keep + `"`)
}

pub fn paper_for(student: Str) -> Paper {
  sample = Exam.parse(exam_bytes) catch _ { panic("the sample is valid") }
  sample.paper_for(student) else panic("the sample lists {student}")
}

// Returns Bo's paper, from an exam with this setting.
pub fn paper_with(keep: Keep) -> Paper {
  var paper = paper_for("bo")
  paper.policy.keep = keep
  paper
}

// A machine's clocks, which a test moves by hand.
pub fn first_reading() -> Reading {
  Reading {
    machine: "laptop",
    boot: "boot",
    uptime: 3_600_000,
    awake: 3_000_000,
    date: Moment.from_seconds(1_800_000_000),
  }
}

pub fn after_sleeping(from: Reading, time: Duration) -> Reading {
  Reading { ..from, uptime: from.uptime + time.ms(), date: from.date + time }
}

pub fn after_running(from: Reading, time: Duration) -> Reading {
  Reading { ..after_sleeping(from, time), awake: from.awake + time.ms() }
}

// The last fifth of the time is the new boot's uptime.
pub fn after_reboot(from: Reading, time: Duration) -> Reading {
  uptime = time.ms() / 5
  Reading { ..from, boot: "{from.boot}+", uptime, awake: uptime, date: from.date + time }
}
