// What becomes of a draft after an interruption, from the keys to the report. The tests of this
// that run the whole program, as on a slow disk, are in drafts_scenarios.tests.
import unix { FakeProcess, Process }
import ./keyboard { back, close_section, ctrl, go_on, paste, take_spare, up }
import ./samples { boot_id, riddles }
import ./student {
  Student, at_instructions, begin, counted, disk_with_boot_id, report_text, saved_sitting, sit,
}

const warning = "The draft will stop counting"

with Fs, Disk, FileInfo, FileControl = disk_with_boot_id(), Process = FakeProcess.new()

// Bo finishes the essay, and touches it up with 0:10 left. Then the lid closes.
fn interrupted_essay() -> Student {
  var student = begin()
  student.press(close_section + go_on + "The cache was not synced\t")
  student.wait(20m - 11s)
  student.press(".")
  student.wait(1s)
  expect student.sees("Saved as a draft") and student.sees("0:10 left")

  student.close_lid(15s)
  expect student.sees("Refunded 0:15") and student.sees("0:10 left")
  student
}

test "an essay that was touched up just before an outage counts" {
  var student = interrupted_essay()
  student.press(each("", go_on, go_on + ctrl('n')))
  student.wait(10s)
  student.press(ctrl('y'))
  expect student.sees("The exam is over")

  text = report_text()
  expect not text.contains("Replaced questions")
  expect text.contains(
    "\n  2.1 disk-1 (disks, 10 points, a draft that was locked after an interruption)"
  )
  expect text.contains("A spare was offered, and wasn't taken.")
  expect text.contains("already written?\n    > The cache was not synced.\n")
  expect not text.contains("disk-2") and not text.contains("Why is a file saved")
}

fn offered_a_spare() -> Student {
  var student = begin()
  student.press("11")
  student.close_lid(20s)
  expect student.sees("Refunded 0:20")
    and student.sees("(bin-1) was locked as a draft, which counts")
  expect student.sees("A spare is set aside and offered")

  student.press(go_on)
  expect student.sees("Write 13 in binary.") and student.sees("11") and student.sees("it counts")
  expect student.sees_offer() and not report_text().contains("bin-2")
  student
}

test "the instructions explain the offer, and fit the screen" {
  student = at_instructions(samples.paper_for("bo"))
  expect student.sees("If you take it with Ctrl-N") and student.sees("Press Ctrl-G to begin")
}

test "a draft is given up for a new question" {
  var student = offered_a_spare()
  student.press(ctrl('n'))
  expect student.sees(warning) and not student.sees("Write 22")
  student.press(ctrl('y'))
  expect student.sees("Write 22 in binary.") and student.sees("No answer yet")
  student.press("10110" + close_section)

  expect counted().contains("1.1 bin-2 (binary, 2 points)\n    Write 22 in binary.\n    > 10110\n")
  expect report_text().contains("""
    Replaced questions, which don't count

      1.1 bin-1 (binary, 2 points, replaced by bin-2)
        Write 13 in binary.
        > 11

    """)
  expect report_text().contains("A spare was offered and was taken, so it was replaced by bin-2.")
}

test "an offer stands through moves, and ends with its section" {
  var student = offered_a_spare()
  student.press(ctrl('n') + "x" + "01")
  student.press("\t47" + back)
  expect student.sees("Write 13 in binary.") and student.sees_offer()
  student.press(close_section + take_spare)
  expect student.sees("Numbers is closed")
  expect counted().contains("binary.\n    > 11\n") and counted().contains("decimal.\n    > 47\n")
  expect not report_text().contains("Replaced questions") and not report_text().contains("bin-2")
}

test "any key but Ctrl-Y cancels the question about giving a draft up" {
  var student = offered_a_spare()
  student.press(ctrl('n'))
  student.press(each("y", "\r", "\t", ctrl('n'), go_on, ctrl('x'), ctrl('z'), up, paste("y")))
  student.press(ctrl('y'))
  expect student.sees("Write 13 in binary.") and student.sees_offer()
}

test "an interruption cancels giving a draft up, even if Ctrl-Y is the first to find it" {
  var student = offered_a_spare()
  student.press(ctrl('n'))
  Process.time_asleep += each(1s, 20s)
  student.press(each("", ctrl('y')))
  expect student.sees("Your exam was interrupted")
  student.press(go_on + ctrl('y'))
  expect student.sees("Write 13 in binary.") and student.sees_offer()
}

test "a failed save cancels the question about giving a draft up only if a key is typed" {
  var student = offered_a_spare()
  student.press(ctrl('n'))
  Fs.free_bytes = 0
  student.wait(1s)
  typed = each("", "x")
  student.press(typed)
  expect student.sees("NOT SAVED")

  Fs.free_bytes = 1_000_000
  student.wait(1s)
  expect if typed == "" { student.sees(warning) } else { student.sees_offer() }
}

test "an offer stands through restarts and interruptions, and so does taking it" {
  _ = offered_a_spare()
  var student = sit()
  student.close_lid(20s)
  student.press(go_on)
  expect student.sees_offer() and report_text().contains("Refunded: 0:40 of")
  student.press(take_spare)
  expect student.sees("Write 22 in binary.")

  student = sit()
  student.press(go_on)
  expect student.sees("Write 22 in binary.")
  expect counted().contains("1.1 bin-2") and not counted().contains("> 11")
}

test "a blank question is replaced at once, and a finished answer gets no offer" {
  var student = begin()
  student.press("1101\t  ")
  student.close_lid(20s)
  expect student.sees("Question 1.2 (hex-1) was replaced") and not student.sees("offered")
  student.press(go_on + take_spare)
  expect student.sees("Write 0x3C in decimal.") and student.sees("No answer yet")
  student.press(back + take_spare)
  expect student.sees("Write 13 in binary.") and student.sees("Saved, and locked")
  expect not student.sees_offer() and counted().contains("> 1101\n")
}

test "a spare that's set aside serves no other question" {
  var student = begin(riddles(2, spares: 1))
  student.press("first")
  student.close_lid(20s)
  expect student.sees("Refunded 0:20")
  student.press(go_on + "\tsecond")
  student.close_lid(20s)
  expect student.sees("Refunded 0:00, since there were too few spare questions")
  student.press(go_on + " try" + back + take_spare)
  expect student.sees("Riddle 101?") and counted().contains("Riddle 2?\n    > second try\n")
}

test "a spare isn't shown until giving up the draft has been saved" {
  var student = offered_a_spare()
  student.press(ctrl('n'))
  Fs.free_bytes = 0
  student.wait(each(0s, 2s))
  student.press(ctrl('y'))
  expect student.sees("NOT SAVED") and not student.sees("Write 22")

  Fs.free_bytes = 1_000_000
  student = sit()
  student.press(go_on)
  expect student.sees_offer() and counted().contains("> 11\n")
}

test "a spare that's waiting to be saved ends with its runner" {
  var student = offered_a_spare()
  Fs.free_bytes = 0
  student.press(take_spare)
  student.screen.runner.act(:quit)

  Fs.free_bytes = 1_000_000
  student = sit()
  student.press(go_on)
  expect student.sees("Write 13 in binary.") and student.answer() == "11" and student.sees_offer()
  expect counted().contains("> 11\n") and not report_text().contains("bin-2")
}

test "a spare whose save failed is taken when the disk works again" {
  var student = offered_a_spare()
  student.press(ctrl('n'))
  Fs.free_bytes = 0
  student.press(ctrl('y'))
  student.wait(10s)
  Fs.free_bytes = 1_000_000
  student.wait(1s)
  expect counted().contains("1.1 bin-2") and not counted().contains("> 11")
  expect report_text().contains("> 11\n")
}

test "a spare whose save failed isn't taken if the section runs out before the disk works" {
  var student = offered_a_spare()
  Fs.free_bytes = 0
  student.press(take_spare)
  student.wait(10m + 10s)
  Fs.free_bytes = 1_000_000
  student.wait(1s)
  expect student.sees("Numbers is closed") and not student.sees("bin-2")

  text = report_text()
  expect text.contains("Numbers (closed") and text.contains("wasn't taken")
  expect counted().contains("1.1 bin-1") and counted().contains("> 11\n")
  expect not text.contains("bin-2") and not text.contains("Write 22 in binary.")
  expect text.contains("Interruptions: 2")
}

type Move =
  | type_more
  | next
  | go_on
  | ask
  | confirm
  | ask_and_confirm
  | close
  | sleep
  | kill
  | reboot

type Moves = List<Move> where it.size <= 30

// The student goes only by the screen and their own keys, and never looks into the sitting.
test "what's shown as saved counts until it's given up, and is fixed by a refund" (moves: Moves) {
  paper = samples.paper_for("bo")
  questions = paper.sections.flat_map(section => copy section.questions) + paper.spares
  var student = offered_a_spare()
  var saved = Map.of_pairs([(Text("Write 13 in binary."), Text("11"))])
  var seen = Set.of(saved.keys()), fixed = Set.of(saved.keys()), given_up = Set<Text>()
  var on_page = Text("Write 13 in binary.")
  for turn, move in moves {
    refunded = saved_sitting().refunded()
    if move is :ask_and_confirm { student.press(ctrl('n')) }
    if move is :confirm | :ask_and_confirm and student.sees(warning) { given_up.add(on_page) }
    match move {
      :type_more => student.press("w{turn}.")
      :next => student.press("\t")
      :go_on => student.press(go_on)
      :ask => student.press(ctrl('n'))
      :confirm | :ask_and_confirm => student.press(ctrl('y'))
      :close => student.press(close_section)
      :sleep => student.close_lid(20s)
      :kill => student = sit()
      :reboot => {
        Fs.files[boot_id] = copy "boot {turn}".bytes
        student = sit()
      }
    }

    student.wait(1s)
    if saved_sitting().refunded() > refunded { fixed.add_all(seen) }
    if questions.first_where(question => student.sees(question.text)) is some(question) {
      on_page = question.text
      seen.add(on_page)
      expect not given_up.has(on_page)

      // Of the questions for one place, no other has an answer that still counts.
      for other in questions.filter(each => each.topic == question.topic and each != question) {
        expect not saved.has(other.text) or given_up.has(other.text)
      }

      if student.answer() is some(answer) {
        if fixed.has(on_page) { expect saved.get(on_page) == answer }
        saved[on_page] = answer
      }
    }

    for question, answer in saved {
      expect counted().contains("{question}\n    > {answer}\n") == not given_up.has(question)
    }
  }
}
