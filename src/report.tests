import ./gap { Reading }
import ./samples { after_reboot, after_running, after_sleeping, begun, first_reading }
import ./trial {
  Absence, Setup, Sighting, Step, Trial, choice_setups, choice_steps, runs_after_an_offer,
  runs_in_a_choice, short_runs, telling_setups, telling_steps,
}

test "a report has the answers, and accounts for each interruption" {
  var sitting = begun()
  sitting.write("1101")
  sitting.move_by(1)
  rebooted = after_reboot(first_reading(), 2m)
  sitting.catch_up(rebooted, true)
  sitting.proceed()
  sitting.write("60")
  sitting.close_section()
  sitting.catch_up(after_running(rebooted, 1m), true)
  sitting.proceed()
  sitting.close_section()

  expect text(sitting) == """
    Computing 101: midterm
    Student: bo
    Started: 2027-01-15T08:00:00Z
    Finished, and last saved: 2027-01-15T08:03:00Z
    Breaks: 1:00 of 5:00
    Refunded: 1:55 of 10:00

    Section 1: Numbers (closed, 0:05 of 10:00 used)

      1.1 bin-1 (binary, 2 points, locked after an interruption)
        Write 13 in binary.
        > 1101

      1.2 hex-2 (hex, 3 points)
        Write 0x3C in decimal.
        > 60

    Section 2: Systems (closed, 0:00 of 20:00 used)

      2.1 disk-1 (disks, 10 points)
        Why can a power cut lose a file that was already written?
        (no answer)

    Replaced questions, which don't count

      1.2 hex-1 (hex, 3 points, replaced by hex-2)
        Write 0x2F in decimal.
        (no answer)

    Interruptions: 2

      1. 2027-01-15T08:00:00Z to 2027-01-15T08:02:00Z, in section 1
         The computer lost power, or was restarted or changed.
         2:00 went unrecorded, if the computer's date is right. At least 1:55 of it was lost.
         Refunded 1:55, since the policy covers it.
         Question 1.1 (bin-1) was locked as it stood.
         Question 1.2 (hex-1) was replaced by hex-2.

      2. 2027-01-15T08:02:00Z to 2027-01-15T08:03:00Z, in the break before section 2
         The runner was killed or closed, and the computer stayed on.
         1:00 went unrecorded, by the system's uptime. At least 0:55 of it was lost.
         Refunded 0:00, since the policy doesn't cover this cause.

    """
}

test "a report gives away no question that hasn't been shown" {
  var sitting = begun()
  sitting.catch_up(after_reboot(first_reading(), 2m), true)
  report = text(sitting)
  expect report.contains("NOT FINISHED") and report.contains("replaced by a spare")
  for item in sitting.sheet.items[1..] {
    expect not report.contains(item.question.text) and not report.contains(item.question.id)
  }
}

test "an answer can't forge a line of the report, or send escapes to the terminal" {
  var sitting = begun()
  sitting.write("a\nInterruptions: 9\x1b[2J\rb")
  expect text(sitting).contains("    > a\n    > Interruptions: 9\u{fffd}[2J\u{fffd}b\n")
}

test "a tab reaches the next multiple of 8 columns" {
  var sitting = begun()
  sitting.write("\ta = 1\nabc\td\n        b = 2")
  expect text(sitting).contains(">         a = 1\n    > abc     d\n    >         b = 2\n")
}

test "a question's tabs are expanded too, and its line that starts with > is left as it is" {
  var paper = samples.paper_for("bo")
  paper.sections[0].questions[0].text = "日本\tx\n> 1 + 1"
  var sitting = begun(paper)
  sitting.write("2")
  expect text(sitting).contains("(binary, 2 points)\n    日本    x\n    > 1 + 1\n    > 2\n\n")
}

test "a date that was set back is pointed out, however far" {
  var sitting = begun()
  date = Moment.from_seconds(each(0, -100_000_000_000))
  sitting.catch_up(Reading { ..after_reboot(first_reading(), 5m), date }, true)
  expect text(sitting).contains("1:00 or more went unrecorded. THE COMPUTER'S CLOCK WAS SET BACK.")
}

test "a report names the questions that stayed open over a reboot" {
  // Closing the lid uses up the only spare for hex-1.
  var sitting = begun()
  sitting.move_by(1)
  awake = after_sleeping(first_reading(), 15s)
  sitting.catch_up(awake, false)
  sitting.proceed()
  sitting.move_by(1)

  // The computer was off for a day, and was then told that only its 10 s of uptime had passed.
  now = Reading { ..after_reboot(awake, 24h), uptime: 10_000, date: awake.date + 10s }
  sitting.catch_up(now, true)
  expect text(sitting).contains("Question 1.1 (bin-2) STAYED OPEN")
    and text(sitting).contains("Question 1.2 (hex-2) STAYED OPEN")
}

// Bo has a draft, and one choice is open about a sleep of 20 s and a power cut of 1:00.
fn choosing() -> Sitting {
  var sitting = begun(samples.paper_with(:any_boot))
  sitting.write("11")
  awake = after_sleeping(first_reading(), 20s)
  sitting.catch_up(awake, false)
  sitting.catch_up(after_reboot(awake, 1m), true)
  sitting
}

test "while a choice is open, a report says so, and has the answers as they were left" {
  report = text(choosing())
  expect report.contains(
    "\nRefunded: 0:00 of 10:00\nA CHOICE IS OPEN, between a refund of 1:15 and"
  )
  expect report.contains("1.1 bin-1 (binary, 2 points)\n    Write 13 in binary.\n    > 11\n")
  expect report.contains("Interruptions: 2") and not report.contains("bin-2")
  expect report.contains("Not settled yet. Its refund would be 0:55, since the policy covers it.")
}

test "a report says what was turned down, and marks what was kept over a reboot" {
  var sitting = choosing()
  sitting.keep_questions()
  expect text(sitting).ends_with("""
    Interruptions: 2

      1. 2027-01-15T08:00:00Z to 2027-01-15T08:00:20Z, in section 1
         The computer was asleep.
         0:20 went unrecorded, by the system's uptime. At least 0:20 of it was lost.
         Refunded 0:00, since the student kept their questions.
         The student turned down 0:20, and the whole interruption was charged.

      2. 2027-01-15T08:00:20Z to 2027-01-15T08:01:20Z, in section 1
         The computer lost power, or was restarted or changed.
         1:00 went unrecorded, if the computer's date is right. At least 0:55 of it was lost.
         Refunded 0:00, since the student kept their questions.
         The student turned down 0:55, and the whole interruption was charged.
         Question 1.1 (bin-1) was KEPT OPEN by the student. Only the date vouches for the time spent on it.

    """)
}

test "a report says who took a refund" {
  var taken = choosing(), forced = choosing()
  taken.take_refund()
  expect text(taken).contains("The student took the refund of 0:20.\n     Question 1.1 (bin-1) was")
  expect text(taken).ends_with("The student took the refund of 0:55.\n")

  forced.catch_up(after_running(forced.mark?.reading else panic("it has begun"), 9m), true)
  expect text(forced).contains("The refund of 0:20 was taken for the student")
  expect text(forced).contains("The refund of 0:55 was taken for the student")
}

// The rest of this file reads a report as an instructor would, with none of the report's helpers,
// and compares it with the student's own books.

// The lines between two blank ones, with the unindented line that they come under.
data Entry { heading: Text, lines: List<Text> }

fn entries(report: Str) -> List<Entry> {
  var found = List<Entry>(), heading = ""
  for block in report.split_text("\n\n") {
    lines = block.lines().map(line => Text(line))
    if block.starts_with(" ") { found.push(Entry { heading, lines }) } else { heading = lines[0] }
  }

  found
}

// Tabs become spaces, and whatever else could act on a terminal is blotted out.
fn as_quoted(answer: Str) -> List<Text> {
  if answer.is_blank() { return ["    (no answer)"] }
  answer.lines().map(line => {
    var shown = "    > "
    for char in line.chars {
      if char == '\t' {
        shown.add(" ".repeat(8 - unicode.display_width(shown[6..]) % 8))
      } else {
        shown.push_char(if char.is_unsafe_to_print() { '\u{fffd}' } else { char })
      }
    }

    shown
  })
}

fn as_clock(length: Int) -> Text {
  seconds = length / 1000
  (hours, minutes, rest) = (seconds / 3600, seconds / 60 % 60, (seconds % 60).zero_pad(2))
  if hours == 0 { "{minutes}:{rest}" } else { "{hours}:{minutes.zero_pad(2)}:{rest}" }
}

// RFC 3339 has only the years 0 to 9999.
fn to_the_second(moment: Moment) -> Text {
  seconds = moment.seconds().clamp(-62_167_219_200, 253_402_300_799)
  "{Moment.from_seconds(seconds)}".first_bytes(19) + "Z"
}

fn check_answer(report: [Entry], item: Item, seen: Sighting) {
  question = seen.question
  [entry] = report.filter(each => each.lines[0].contains(" {question.id} (")) else {
    panic("{question.id} isn't in the report exactly once")
  }

  expect entry.lines[1..] == ["    {question.text}"] + as_quoted(seen.typed)
  expect entry.lines[0].contains("({question.topic}, {question.points} points")
  expect entry.lines[0].contains("locked") == (item.status is :locked | :offered(_))
  expect entry.lines[0].contains("draft") == (item.status is :offered(_))
  expect entry.heading.starts_with(
    if item.status is :replaced(_) { "Replaced questions" } else { "Section {seen.section + 1}:" }
  )

  // Whatever happened, what the student wrote is there to be marked, unless they gave it up.
  if not seen.typed.is_blank() {
    expect entry.heading.starts_with("Section {seen.section + 1}:") == not seen.is_given_up
  }
}

fn check_interruption(
  entry: Entry,
  ordinal: Int,
  absence: Absence,
  sightings: Map<Text, Sighting>,
) {
  (from, to) = (to_the_second(absence.from), to_the_second(absence.to))
  place = if absence.was_on_break { "the break before section" } else { "section" }
  expect entry.lines[0] == "  {ordinal}. {from} to {to}, in {place} {absence.section + 1}"

  expect entry.lines[1].contains(match absence.cause {
    :reboot => "lost power"
    :sleep => "asleep"
    :kill => "killed"
    :freeze => if absence.date_jump > 0 { "date jumped" } else { "frozen" }
    :quit => "quit"
  })

  expect entry.lines[2].starts_with("     {as_clock(absence.length)} ")
  expect entry.lines[2].contains(
    if absence.is_caught {
      "SET BACK"
    } else if absence.has_rebooted {
      "date is right"
    } else {
      "uptime"
    }
  )

  refund = as_clock(absence.uncharged)
  told: List<Text> = match absence.choice {
    :not_offered => ["Refunded {refund}, since"]
    :open => ["Not settled yet. Its refund would be {refund}, since"]
    :taken => ["Refunded {refund}, since", "The student took the refund of {refund}."]
    :taken_for_student => ["Refunded {refund}, since", "The refund of {refund} was taken for"]
    :turned_down => ["Refunded 0:00, since", "The student turned down {refund},"]
  }

  for index, start in told { expect entry.lines[3 + index].starts_with("     {start}") }
  rest = entry.lines[3 + told.size..]
  expect rest.size == absence.taken_away.size + absence.left_open.size + min(absence.date_jump, 1)
  for index, id in absence.left_open {
    mark = if absence.choice is :turned_down { "was KEPT OPEN" } else { "STAYED OPEN" }
    expect rest[index].contains("({id}) {mark}") and rest[index].contains("Only the date vouches")
  }

  if absence.date_jump > 0 {
    expect rest[0].contains("moved on by {as_clock(absence.date_jump)} MORE")
  }

  for index, (id, status) in absence.taken_away {
    line = rest[index]
    expect line.contains("({id}) was {if status is :replaced(_) { "replaced" } else { "locked" }}")
    expect line.contains("offered") == (status is :offered(_))
    if status is :offered(_) {
      is_taken = sightings.get(id)?.is_given_up == true
      expect line.contains("was taken") == is_taken and line.contains("counts") == not is_taken
    }
  }
}

// The sitting's own figures are proved, so this checks that they're the ones in the report.
fn check_figures(report: Str, sitting: Sitting) {
  timer = sitting.timer
  expect report.contains("\nBreaks: {as_clock(timer.break_used)} of 5:00\n")
  for section, title in ["Numbers", "Systems"] {
    limit = as_clock(timer.limits[section])
    state = if section < timer.closed.size {
      "closed, {as_clock(timer.closed[section])} of {limit} used"
    } else if section == timer.current_section() and timer.phase is :in_section {
      "open, {as_clock(timer.used)} of {limit} used"
    } else {
      "not begun, {limit}"
    }

    expect report.contains("\nSection {section + 1}: {title} ({state})\n")
  }

  account = entries(report).filter(entry => entry.heading.starts_with("Interruptions"))
  for index, interruption in sitting.account() {
    expect account[index].lines[2].contains("At least {as_clock(interruption.gap.outage)} of")
      or interruption.gap.evidence is :lower_bound
    expect account[index].lines[3].contains(match interruption.refund.verdict {
      :granted => "covers it"
      :capped => "the most"
      :not_covered => "doesn't cover"
      :too_short => "too short"
      :allowance_spent => "no allowance"
      :unverifiable => "can't be trusted"
      :no_spares => "too few spare"
      :too_late => "would have ended"
      :turned_down => "kept their questions"
    })
  }
}

fn check_report(setup: Setup, steps: [Step]) {
  var student = Trial.new(setup)
  for step in steps { student.perform(step) }
  report = text(student.sitting)
  found = entries(report)

  for item in student.sitting.sheet.items {
    if student.sightings.get(item.question.id) is some(seen) {
      check_answer(found, item, seen)

      // Whatever gave the student time with a question that wasn't charged, the report points to
      // it.
      if seen.hidden > 0 and student.can_answer(item) and not student.is_choosing() {
        expect report.contains("({item.question.id}) STAYED OPEN")
          or (setup.keep is :any_boot and report.contains("({item.question.id}) was KEPT OPEN"))
      }
    } else {
      // The student may have typed anything, even this.
      unquoted = report.lines().filter(line => not line.starts_with("    > ")).join("\n")
      expect not unquoted.contains(item.question.id) and not unquoted.contains(item.question.text)
    }
  }

  account = found.filter(entry => entry.heading.starts_with("Interruptions"))
  expect report.contains("\nInterruptions: {student.absences.size}\n")
    and account.size == student.absences.size
  for index, absence in student.absences {
    check_interruption(account[index], index + 1, absence, student.sightings)
  }

  refunded = student.absences.sum(absence => absence.refunded())
  expect report.contains("\nRefunded: {as_clock(refunded)} of 10:00\n")
  expect report.contains("\nNOT FINISHED") == student.sitting.timer.is_running()
  expect report.contains("\nA CHOICE IS OPEN") == student.is_choosing()
  check_figures(report, student.sitting)
}

test "a report holds every answer and every interruption" (setup: Setup, steps: List<Step>) {
  check_report(setup, steps)
}

test "a report holds all that happened in any short run of steps" {
  setup = each(telling_setups())
  for run in short_runs(each(telling_steps())) { check_report(setup, run) }
}

test "a report holds all that happened after a spare was offered" {
  setup = each(telling_setups())
  for run in runs_after_an_offer(each(telling_steps())) { check_report(setup, run) }
}

test "a report holds all that happened in a choice" {
  setup = each(choice_setups())
  for run in runs_in_a_choice(each(choice_steps())) { check_report(setup, run) }
}

test "a report keeps whatever is typed, even in a question that's then taken away" (
  answer: Text,
  is_taken_away: Bool,
) {
  check_report(telling_setups()[0], [
    :type_more(answer),
    :close_lid(if is_taken_away { 60 } else { 0 }),
  ])
}

test "a report says when the allowance is spent" {
  check_report(telling_setups()[0], List.filled(4, Step.close_lid(300)))
}

test "a report keeps an interruption whose date is too far off to write" {
  step: Step = :set_date(:years(each(i8(-127), 127)))
  check_report(telling_setups()[0], List.filled(70, step) + [Step.kill(1)])
}
