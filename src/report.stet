// What the instructor gets: the answers, and an account of every interruption.
import printf
import time
import unicode
import ./gap { Gap }
import ./millis { Millis, clock_text }
import ./paper { Cause }
import ./sheet { Item }
import ./sitting { Decision, Interruption, Sitting }

pub fn text(sitting: Sitting) -> Text {
  var lines = summary(sitting)
  for section in 0..sitting.section_titles.size {
    lines += ["", section_heading(sitting, section)]
    for index in sitting.sheet.section(section) {
      lines += question_lines(sitting, sitting.sheet.items[index])
    }
  }

  replaced = sitting.sheet.items.filter(item => item.status is :replaced(_))
  if not replaced.is_empty() { lines += ["", "Replaced questions, which don't count"] }
  for item in replaced { lines += question_lines(sitting, item) }

  account = sitting.account()
  lines += ["", "Interruptions: {account.size}"]
  for index, interruption in account {
    explanation = if index < sitting.interruptions.size {
      explain(sitting, interruption)
    } else {
      explain_unsettled(interruption)
    }

    lines += ["", "  {index + 1}. {when_and_where(interruption)}"]
    lines += explanation.map(line => "     {line}")
  }

  // The student chose some of this text, and it's going to the instructor's terminal.
  lines.map(line => printf.replace_control_chars(line) + "\n").join("")
}

fn summary(sitting: Sitting) -> List<Text> {
  timer = sitting.timer
  var lines: List<Text> = [sitting.title, "Student: {sitting.student}"]
  if sitting.started is some(start) and sitting.mark is some(mark) {
    lines.push("Started: {date_text(start)}")
    lines.push(
      if timer.is_running() {
        "NOT FINISHED. Nothing is recorded after {date_text(mark.reading.date)}."
      } else {
        "Finished, and last saved: {date_text(mark.reading.date)}"
      }
    )
  } else {
    lines.push("NOT STARTED.")
  }

  lines.push("Breaks: {clock_text(timer.break_used)} of {clock_text(timer.break_limit)}")
  lines.push("Refunded: {clock_text(sitting.refunded())} of {clock_text(sitting.policy.allowance)}")
  if sitting.has_choice() {
    lines.push(
      "A CHOICE IS OPEN, between a refund of {clock_text(sitting.at_stake())} and keeping the "
        + "questions. That time is neither refunded nor charged yet."
    )
  }

  lines
}

fn section_heading(sitting: Sitting, section: Size) -> Text {
  timer = sitting.timer
  limit = clock_text(timer.limits[section])
  state = if timer.closed.get(section) is some(used) {
    "closed, {clock_text(used)} of {limit} used"
  } else if timer.open_section() == section {
    "open, {clock_text(timer.used)} of {limit} used"
  } else {
    "not begun, {limit}"
  }

  "Section {section + 1}: {sitting.section_titles[section]} ({state})"
}

// The student can run a report too, so it gives away nothing of a question that they haven't seen.
fn question_lines(sitting: Sitting, item: Item) -> List<Text> {
  if not item.is_seen() { return ["", "  {number(item)} (never shown)"] }

  question = item.question
  note = match item.status {
    :locked => ", locked after an interruption"
    :offered(_) => ", a draft that was locked after an interruption"
    :replaced(by) => ", replaced by {name(sitting.sheet.items[by])}"
    :unseen | :open | :answered => ""
  }

  points = Int(question.points).with_noun("point", "points")
  heading = "  {number(item)} {question.id} ({question.topic}, {points}{note})"
  answer: List<Text> = if item.answer.is_blank() {
    ["    (no answer)"]
  } else {
    quoted(item.answer, "    > ")
  }

  [Text(), heading] + quoted(question.text, "    ") + answer
}

// Each line has the prefix, so that an answer can't pass for a part of the report.
fn quoted(content: Str, prefix: Str) -> List<Text> {
  content.lines().map(line => prefix + expand_tabs(line))
}

// A tab reaches the next multiple of 8 columns, as on the screen.
fn expand_tabs(line: Str) -> Text {
  var expanded = "", padding = 0
  for part in line.split('\t') {
    shown = printf.replace_control_chars(part)
    expanded += " ".repeat(padding) + shown
    padding = 8 - unicode.display_width(shown) % 8
  }

  expanded
}

pub fn number(item: Item) -> Text {
  place = item.place else panic("only questions that have a place are reported")
  "{place.section + 1}.{place.position + 1}"
}

fn name(item: Item) -> Text {
  if item.is_seen() { item.question.id } else { "a spare" }
}

// Writes a date in UTC, to the second. One outside the years 0 to 9999 becomes the nearer end of
// those.
fn date_text(moment: Moment) -> Text {
  time.format(moment).first_bytes("2027-01-15T08:00:00".size) + "Z"
}

fn when_and_where(interruption: Interruption) -> Text {
  place = if interruption.was_on_break { "the break before section" } else { "section" }
  "{date_text(interruption.gap.from)} to {date_text(interruption.gap.to)}, in {place} {interruption.section + 1}"
}

// Says what happened, and what was done about it. The student is shown this too.
pub fn explain(sitting: Sitting, interruption: Interruption) -> List<Text> {
  refund = interruption.refund
  var lines: List<Text> = ["Refunded {clock_text(refund.time)}, since {refund.verdict.reason}."]
  if interruption.decision is some(decision) { lines.push(decision_text(decision, refund.time)) }

  for index in interruption.retired {
    item = sitting.sheet.items[index]
    lines.push("Question {number(item)} ({item.question.id}) was {outcome(sitting, item)}.")
  }

  how = if interruption.decision is some(:turned_down(_)) {
    "was KEPT OPEN by the student"
  } else {
    "STAYED OPEN, as there were too few spares"
  }

  for index in interruption.left_open {
    item = sitting.sheet.items[index]
    lines.push(
      "Question {number(item)} ({item.question.id}) {how}. "
        + "Only the date vouches for the time spent on it."
    )
  }

  explain_gap(interruption.gap, lines)
}

// The same, for an interruption whose choice is open.
pub fn explain_unsettled(interruption: Interruption) -> List<Text> {
  (refund, reason) = (clock_text(interruption.refund.time), interruption.refund.verdict.reason)
  explain_gap(interruption.gap, ["Not settled yet. Its refund would be {refund}, since {reason}."])
}

fn decision_text(decision: Decision, refunded: Millis) -> Text {
  match decision {
    :taken => "The student took the refund of {clock_text(refunded)}."
    :taken_for_student => "The refund of {clock_text(refunded)} was taken for the student, "
      + "who could no longer keep their questions."
    :turned_down(refund) =>
      "The student turned down {clock_text(refund)}, and the whole interruption was charged."
  }
}

fn explain_gap(gap: Gap, what_was_done: [Text]) -> List<Text> {
  var lines: List<Text> = [
    if gap.has_stopped_runner() { describe(gap.cause) } else { "The computer's date jumped." },
    bounds(gap),
  ]

  lines.extend(what_was_done)
  if gap.date_jump() is some(jump) {
    lines.push(
      "The date moved on by {clock_text(jump)} MORE, which wasn't charged. "
        + "It was set, or the computer was paused."
    )
  }

  lines
}

// Says what has become of a question that an interruption took out of play.
fn outcome(sitting: Sitting, item: Item) -> Text {
  match item.status {
    :replaced(by) => {
      spare = sitting.sheet.items[by]
      if spare.set_aside_for is none { return "replaced by {name(spare)}" }
      "locked as a draft. A spare was offered and was taken, so it was replaced by {name(spare)}"
    }
    :offered(_) => "locked as a draft, which counts. "
      + if item.is_in(sitting.timer.current_section()) {
        "A spare is set aside and offered for it, and hasn't been taken"
      } else {
        "A spare was offered, and wasn't taken"
      }
    else => "locked as it stood"
  }
}

table describe(cause: Cause) -> Str {
  :reboot => "The computer lost power, or was restarted or changed."
  :sleep  => "The computer was asleep."
  :kill   => "The runner was killed or closed, and the computer stayed on."
  :freeze => "The runner was frozen, or couldn't save."
  :quit   => "The student quit the runner."
}

fn bounds(gap: Gap) -> Text {
  length = clock_text(gap.length)
  outage = "At least {clock_text(gap.outage)} of it was lost."
  match gap.evidence {
    :measured => "{length} went unrecorded, by the system's uptime. {outage}"
    :by_date => "{length} went unrecorded, if the computer's date is right. {outage}"
    :lower_bound => "{length} or more went unrecorded. THE COMPUTER'S CLOCK WAS SET BACK."
  }
}
