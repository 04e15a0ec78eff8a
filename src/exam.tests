import ./samples

fn problem_with(from: Str, to: Str) -> Text {
  _ = Exam.parse(samples.exam_json().replace(from, to)) catch e { return e.reason }
  "none"
}

test "an extension lengthens each section and the breaks, for that student alone" {
  ann = samples.paper_for("ann")
  expect ann.sections.map(section => section.time) == [900_000, 1_800_000] and ann.breaks == 600_000

  bo = samples.paper_for("bo")
  expect bo.sections.map(section => section.time) == [600_000, 1_200_000] and bo.breaks == 300_000
  expect ann.policy == bo.policy
}

test "a student who isn't listed gets no paper" {
  expect Exam.parse(samples.exam_json()).paper_for("Ann") is none
}

test "the outage policy needs only an allowance" {
  exam = Exam.parse("""
    \{"title": "T", "outages": \{"allowance": "2m"}, "students": \{"cy": \{}}, "sections": [
      \{"title": "S", "time": "1m", "questions": [\{"id": "q", "topic": "t", "points": 1, "text": "?"}]}
    ]}
    """)
  expect exam.paper_for("cy")?.policy == Policy {
    allowance: 120_000,
    max_each: 120_000,
    min_length: 15_000,
    causes: [:reboot, :sleep],
    keep: :not_allowed,
  }
}

test "a paper says when its questions may be kept" {
  (word, keep) =
    each(("never", Keep.not_allowed), ("same_boot", Keep.same_boot), ("any_boot", Keep.any_boot))
  expect Exam.parse(samples.exam_json_with(word)).paper_for("bo")?.policy.keep == keep
}

test "any other value of keep is refused" {
  value = each(`"sometimes"`, `"not_allowed"`, `"Never"`, `""`, "null", "true", "1", "[]", `{}`)
  expect problem_with(`"never"`, value).contains("outages.keep")
}

test "mistakes in an exam are refused" {
  expect problem_with("bin-2", "bin-1") == "two questions have the id bin-1"
  expect problem_with("Write 22 in", "Write  13 in")
    == "questions bin-1 and bin-2 have the same text"
  expect problem_with("20m", "0s") == "section Systems has no time"
  expect problem_with("20m", each("20", "-1s", "366d")).contains("must be a length of time")
  expect problem_with("extra_percent", "extra_precent").contains("extra_precent")
  expect problem_with("\"reboot\"", "\"flood\"").contains("outages.causes[0]")
  expect problem_with("Write 22 in binary.", " ").contains("can't be blank")
}

test "a spare that differs from a question only in a no-break space is refused" {
  expect problem_with("Write 22 in", "Write\u{a0}13 in")
    == "questions bin-1 and bin-2 have the same text"
}

// These are ways to type a text that a reader can't tell apart.
table Space   | text: Str {
  plain       | " "
  double      | "  "
  line_break  | "\r\n"
  no_break    | "\u{a0}"
  narrow      | "\u{202f}"
  ideographic | "\u{3000}"
}

table Invisible   | text: Str {
  nothing         | ""
  soft_hyphen     | "\u{ad}"
  zero_width      | "\u{200b}"
  direction_mark  | "\u{200e}"
  byte_order_mark | "\u{feff}"
}

data Typing { space: Space, invisible: Invisible, is_accent_apart: Bool }

// And these are words that a reader can tell apart, if only just.
table Word    | text: Str {
  bare        | "resume"
  accented    | "résumé"
  capital     | "Resume"
  digit       | "x2"
  superscript | "x²"
}

fn question_with(id: Str, word: Word, typing: Typing) -> Question {
  accent = if typing.is_accent_apart { "e{typing.invisible.text}\u{301}" } else { "é" }
  text = "Ex{typing.invisible.text}plain{typing.space.text}{word.text.replace("é", accent)}"
  Question { id, topic: "t", points: 1, text: text + typing.invisible.text }
}

test "two questions are repeats exactly when they read the same" (one: Typing, other: Typing) {
  (first, second) = (each(Word.all), each(Word.all))
  questions = [question_with("a", first, one), question_with("b", second, other)]
  expect (find_repeat(questions) is not none) == (first == second)
}

test "an exam needs sections, and a section needs questions" {
  start = `{"title": "T", "outages": {"allowance": "2m"}, "students": {}, "sections": `
  expect Exam.parse(start + "[]}") fails BadExam { reason: "there are no sections" }
  expect Exam.parse(start + `[{"title": "S", "time": "1m", "questions": []}]}`) fails BadExam {
    reason: "section S has no questions",
  }
}

test "a spare covers one question, with its topic and points" {
  expect Exam.parse(samples.exam_json()).ids_without_spare().is_empty()

  same_kind = samples.exam_json()
    .replace(`"hex-1", "topic": "hex", "points": 3`, `"hex-1", "topic": "disks", "points": 10`)
  expect Exam.parse(same_kind).ids_without_spare() == ["disk-1"]
}
