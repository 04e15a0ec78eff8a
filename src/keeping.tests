// The choice between a refund and the questions, from the keys to the report.
import clock { FakeClock }
import tasks
import unix { FakeProcess, Process }
import ./keyboard {
  back, close_section, ctrl, go_on, keep_questions, page_down, paste, take_refund, take_spare,
}
import ./millis { clock_text }
import ./paper { Keep, Paper }
import ./samples { paper_with }
import ./student {
  Student, at_instructions, begin, counted, disk_with_boot_id, reboot, report_text, sit,
}

with Clock = FakeClock.new()
with Fs, Disk, FileInfo, FileControl = disk_with_boot_id(), Process = FakeProcess.new()

fn Student.is_offered(self, refund: Str, with_refund: Str, with_questions: Str) -> Bool {
  @sees("Ctrl-R: Take the refund of {refund}, which leaves {with_refund}.")
    and @sees("Ctrl-K: Keep your questions, which leaves {with_questions}.")
}

// Bo has typed "The cache" with 2:00 left, and the power fails.
fn cut_off_essay(setting: Keep = :any_boot, outage: Duration = 1m) -> Student {
  var student = begin(paper_with(setting))
  student.press(close_section + go_on + "The cache")
  student.wait(18m - 1s)
  student.wait(1s)  // This ends with a mark, however long the earlier saves took.
  reboot(outage, 30s)
}

// Bo has typed these keys, and has 9:00 left.
fn a_minute_in(keys: Str, setting: Keep = :any_boot) -> Student {
  var student = begin(paper_with(setting))
  student.press(keys)
  student.wait(1m)
  student
}

test "a student turns a refund down, and finishes the essay" {
  var student = cut_off_essay()
  expect student.is_offered("0:55", "1:55", "1:00") and student.sees("Question 2.1 is locked")
  expect not student.sees("Why") and not student.sees("disk-2")
  notice = student.shown
  student.press(go_on + "typing\t" + close_section + take_spare)
  expect student.shown == notice

  student.press(keep_questions + " was not synced")
  expect student.sees("1:00 left") and student.sees("Why can a power cut")
  student.wait(1s)
  text = report_text()
  expect text.contains("2.1 disk-1 (disks, 10 points)\n")
  expect text.contains("> The cache was not synced\n") and text.contains("Refunded: 0:00 of 10:00")
  expect text.contains("Interruptions: 1") and text.contains("turned down 0:55")
  expect text.contains("(disk-1) was KEPT OPEN")
  expect not text.contains("STAYED OPEN") and not text.contains("disk-2")
}

test "taking the refund gives what an exam with no choice does" {
  setting = each(Keep.all)
  var student = cut_off_essay(setting)
  expect student.sees("Ctrl-K") == (setting is :any_boot)
  student.press(if setting is :any_boot { take_refund } else { go_on })
  expect student.sees("1:55 left") and student.sees("it counts") and student.sees_offer()
  expect counted().contains("> The cache\n") and counted().contains("Refunded: 0:55 of")
}

test "each interruption that comes after a choice has its own" {
  var student = a_minute_in("1101\t", :same_boot)
  student.close_lid(20s)
  expect student.is_offered("0:20", "9:00", "8:40")
  expect student.sees("Question 1.1 is locked, and") and student.sees("Question 1.2 is replaced")
  student.press(ctrl('r') + "x" + ctrl('y'))
  expect student.is_offered("0:20", "9:00", "8:40")
  student.press(keep_questions)
  expect student.sees("Write 0x2F") and student.sees("No answer yet")

  student.close_lid(30s)
  student.press(take_refund)
  expect student.sees("8:40 left") and student.sees("Write 0x3C")
  text = report_text()
  expect text.contains("bin-1 (binary, 2 points, locked") and text.contains("1.2 hex-2")
  expect text.contains("Refunded: 0:30 of") and not text.contains("KEPT OPEN")
}

test "later interruptions join an open choice" {
  var student = a_minute_in("11")
  student.close_lid(20s)
  _ = tasks.sleep(10s)
  student = sit()
  student.close_lid(6m)
  expect student.is_offered("5:20", "7:50", "2:30")
  text = report_text()
  expect text.contains("A CHOICE IS OPEN") and text.contains("Refunded: 0:00 of")
  expect counted().contains("> 11\n") and not text.contains("bin-2")

  (keys, left) = each((take_refund, "7:50"), (keep_questions, "2:30"))
  student.press(keys)
  expect student.sees("{left} left") and student.sees("Write 13")
  expect report_text().contains("Interruptions: 3") and not report_text().contains("CHOICE")
}

test "the refund is taken for a student who lets the time for keeping run out" {
  var student = cut_off_essay()
  student.wait(15s)
  expect student.is_offered("0:55", "1:40", "0:45")
  student.press(ctrl('k'))
  student.wait(44_900ms)
  expect student.sees("Keep your questions, which leaves 0:01")

  // Ctrl-Y may be the first to find that out.
  _ = tasks.sleep(100ms)
  student.press(each("", ctrl('y')))
  expect student.sees("The refund of 0:55 was taken for the student") and student.sees("0:55 left")
  notice = student.shown
  student.press(ctrl('y'))
  expect student.shown == notice and report_text().contains("was taken for the student")
  student.press(go_on)
  expect student.sees("it counts") and student.sees_offer()
}

test "there's no choice if keeping would leave no time" {
  student = cut_off_essay(outage: 2m)
  expect student.sees("Refunded 1:55") and student.sees("1:55 left") and not student.sees("Ctrl-K")
}

test "a reboot with no refund has a choice too" {
  _ = a_minute_in("11")
  var student = reboot(10s, 10s)
  expect student.is_offered("0:00", "8:50", "8:50")
  (keys, answer) = each((keep_questions, "1101"), (take_refund, "11"))
  student.press(keys + "01")
  expect student.sees("8:50 left") and student.answer() == answer
}

test "the refund is taken for a student whose clock is caught being set back" {
  var student = a_minute_in("11")
  student.close_lid(20s)
  Clock.ms -= 3_600_000
  student = reboot(10s, 10s)
  expect student.sees("The refund of 0:20 was taken for the student") and student.sees("8:50 left")
  student.press(keep_questions + go_on)
  expect student.sees("it counts") and student.sees_offer()
}

test "no question is shown until the choice has been saved" {
  var student = cut_off_essay()
  student.press(each(ctrl('k'), ctrl('r')))
  Fs.free_bytes = 0
  student.press(ctrl('y'))
  expect student.sees("NOT SAVED") and not student.sees("Why")

  Fs.free_bytes = 1_000_000
  student = sit()
  expect student.is_offered("0:55", "1:55", "1:00")
  student.press(keep_questions)
  expect student.sees("Why can a power cut")

  student = sit()
  expect not student.sees("Ctrl-K") and report_text().contains("Refunded: 0:00 of")
  student.press(go_on + " again")
  expect student.answer() == "Thecacheagain"
}

test "a choice whose save failed takes effect when the disk works again" {
  var student = cut_off_essay()
  student.press(ctrl('k'))
  Fs.free_bytes = 0
  student.press(ctrl('y'))
  student.wait(10s)
  Fs.free_bytes = 1_000_000
  student.wait(1s)
  expect student.sees("couldn't save") and report_text().contains("turned down 0:55")
  student.press(go_on + "s")
  expect student.sees("0:49 left") and student.answer() == "Thecaches"
}

test "an interruption that takes no question away has no choice" {
  var resting = a_minute_in(close_section)
  resting.close_lid(20s)
  expect resting.sees("Refunded 0:20") and not resting.sees("Ctrl-K")
}

test "an interruption that finds every seen question already locked has no choice" {
  var student = a_minute_in("11")
  student.close_lid(20s)
  student.press(take_refund)
  student.close_lid(19s)
  expect student.sees("Refunded 0:19") and not student.sees("Ctrl-K")
}

test "an interruption for which the spares are too few has no choice" {
  var student = begin(Paper { ..paper_with(:any_boot), spares: [] })
  student.press("11")
  student.close_lid(20s)
  expect student.sees("9:40 left") and not student.sees("Ctrl-K")
  student.press(go_on + "01")
  expect student.answer() == "1101"
}

test "any key but Ctrl-Y cancels confirming a choice" {
  var student = a_minute_in("11")
  student.close_lid(20s)
  student.press(each(ctrl('k'), ctrl('r')))
  expect student.sees("This can't be undone") and not student.sees("Write")
  student.press(each("y", "\r", "\t", ctrl('k'), ctrl('r'), go_on, ctrl('z'), paste("y")))
  student.press(ctrl('y'))
  expect student.is_offered("0:20", "9:00", "8:40")
}

test "an interruption cancels confirming a choice, even if Ctrl-Y is the first to find it" {
  var student = a_minute_in("11")
  student.close_lid(20s)
  student.press(each(ctrl('k'), ctrl('r')))
  Process.time_asleep += 20s
  student.press(each("", ctrl('y')))
  student.press(ctrl('y'))
  expect student.is_offered("0:40", "9:00", "8:20")
}

test "a choice doesn't lead back to a question about closing the section" {
  var student = a_minute_in("11" + ctrl('x'))
  student.close_lid(20s)
  student.press(each(keep_questions, take_refund) + ctrl('y'))
  expect student.sees("Write 13 in binary.") and student.answer() == "11"
}

test "keeping leaves an earlier offer standing" {
  var student = a_minute_in("11")
  student.close_lid(20s)
  student.press(take_refund + "\t4")
  student.close_lid(20s)
  expect student.sees("Question 1.2 is locked as a draft") and not student.sees("Question 1.1")
  student.press(keep_questions + "7" + back + take_spare)
  expect student.sees("Write 22 in binary.") and counted().contains("> 47\n")
}

test "the instructions explain the choice where there is one, and fit the screen" {
  setting = each(Keep.all)
  student = at_instructions(paper_with(setting))
  expect student.sees("Ctrl-K keeps your questions") == (setting is not :not_allowed)
  expect student.sees("1. Numbers") and student.sees("Press Ctrl-G to begin")
}

test "a long notice scrolls, and both choices stay in sight" {
  var student = a_minute_in("11")
  for _ in 0..8 { student.close_lid(20s) }
  student.close_lid(17s)
  expect not student.sees("would be 0:17")
  student.press(page_down.repeat(4))
  expect student.sees("would be 0:17") and student.is_offered("2:57", "9:00", "6:03")
}

type Move =
  | type_more
  | next
  | go_on
  | ask_to_keep
  | confirm
  | keep
  | take_refund
  | sleep
  | kill
  | quit
  | reboot

type Moves = List<Move> where it.size <= 20

// The student goes by the screen, their own keys and the report. Their moves take 400 s at most, so
// the section stays open, and so does a choice until they make it.
test "a student gets the refund or the questions, and sees none until then" (moves: Moves) {
  paper = paper_with(:any_boot)
  questions = paper.sections[0].questions + paper.spares
  var student = a_minute_in("11")
  student.close_lid(20s)
  var passed = 80s
  var at_stake = 20s
  var refunded = 0s
  var fixed = Set<Text>()
  var seen = Set.of([Text("Write 13 in binary.")])
  var as_left = answers()
  for turn, move in moves {
    was_open = report_text().contains("A CHOICE IS OPEN")
    if move is :keep | :ask_to_keep and was_open { student.press(ctrl('k')) }
    if move is :take_refund and was_open { student.press(ctrl('r')) }
    is_confirming = move is :confirm | :keep | :take_refund and student.sees("can't be undone")
    is_keeping = student.sees("If you keep") and not student.sees("If you take")
    match move {
      :type_more => student.press("w{turn}.")
      :next => student.press("\t")
      :go_on => student.press(go_on)
      :ask_to_keep => {}
      :confirm | :keep | :take_refund => student.press(ctrl('y'))
      :sleep => student.close_lid(19s)
      :kill => student = sit()
      :quit => {
        student.screen.runner.act(:quit)
        student = sit()
      }
      :reboot => student = reboot(19s, 5s)
    }

    student.wait(1s)
    passed += if move is :sleep | :reboot { 20s } else { 1s }
    is_open = report_text().contains("A CHOICE IS OPEN")
    if was_open {
      expect is_open == not is_confirming
      if is_open or is_keeping { expect answers() == as_left }
      if is_confirming and not is_keeping { fixed.add_all(seen) }
    }

    // A reboot is too short for a refund. A sleep with no choice gets one at once, unless that's
    // because a question in play has no spare.
    if move is :sleep and is_open { at_stake += 19s }
    if move is :sleep and not is_open and fixed.has_all(seen) { refunded += 19s }
    if is_confirming and not is_keeping { refunded += at_stake }
    if is_confirming { at_stake = 0s }

    // The time left is short of the section's by all that has passed and wasn't refunded.
    expect report_text().contains("Refunded: {clock_text(refunded.ms())} of")
    left = clock_text((10m - passed + refunded).ms())
    expect student.sees(if is_open { "questions, which leaves {left}." } else { "{left} left" })

    as_left = answers()
    shown = questions.first_where(question => student.sees(question.text))
    if is_confirming { expect shown is not none }
    if shown is some(question) {
      expect not is_open and student.sees("locked") == fixed.has(question.text)
      seen.add(question.text)
    }
  }
}

// Returns the report's questions and answers.
fn answers() -> Text {
  (report_text().cut_text("used)").1 else panic("it has begun")).cut_text("Interruptions").0
}
