// The keys that edit an answer.
import unix { FakeProcess, Process }
import ./keyboard { alt, back, backspace, ctrl, delete, enter, escape, home, list, undo }
import ./student { begin, disk_with_boot_id, report_text, saved_sitting }

with Fs, Disk, FileInfo, FileControl = disk_with_boot_id(), Process = FakeProcess.new()

fn saved_answer() -> Text { saved_sitting().sheet.items[0].answer }

test "Ctrl-U and Ctrl-K do nothing in an answer" {
  var student = begin()
  for keys in ["line one\rsecond paragraph" + ctrl('u'), home + ctrl('k')] {
    student.press(keys)
    student.wait(1s)
    expect student.sees("line one") and student.sees("second paragraph")
    expect report_text().contains("> line one\n    > second paragraph\n")
  }
}

test "the other editing keys do what README.md says" {
  (keys, answer) = each(
    (ctrl('b') + ctrl('b') + ctrl('f') + "|", "one tw|o"),
    (alt("b") + alt("b") + alt("f") + "|", "one| two"),
    (ctrl('a') + "|" + ctrl('e') + "|", "|one two|"),
    (enter + ctrl('p') + "|", "|one two\n"),
    (backspace + ctrl('h') + ctrl('a') + delete, "ne t"),
    (ctrl('w'), "one "),
    (alt(backspace), "one "),
    (ctrl('a') + alt("d"), " two"),
    (ctrl('w') + ctrl('a') + ctrl('y'), "twoone "),
    (ctrl('w') + undo, "one two"),
    (ctrl('w') + undo + alt(undo), "one "),
  )

  var student = begin()
  student.press("one two" + keys + "\t")
  expect saved_answer() == answer
}

test "undo goes back past a look at the list, and not past a move" {
  var student = begin()
  student.press("one two" + ctrl('w') + list + escape)
  student.press(undo)
  student.wait(1s)
  expect saved_answer() == "one two"

  student.press(ctrl('w') + "\t" + back + undo)
  student.wait(1s)
  expect saved_answer() == "one "
}

test "Ctrl-P and Ctrl-N move by a line, and Ctrl-Z does nothing" {
  var student = begin()
  student.press("ab\rcd" + ctrl('p') + ctrl('n') + "!" + ctrl('z') + "?")
  student.wait(1s)
  text = report_text()
  expect text.contains("    > ab\n    > cd!?\n") and text.contains("Interruptions: 0")
}

// What a terminal sends for each ASCII key, alone or with Alt, and for each of its editing and
// cursor keys with any of Shift, Alt and Ctrl.
fn every_key() -> List<Text> {
  var keys = List<Text>()
  for code in 0..128 { keys += ["{Char(u8(code))}", "\x1b{Char(u8(code))}"] }
  for modifiers in 1..=8 {
    for number in 2..=6 { keys.push("\x1b[{number};{modifiers}~") }
    for letter in "ABCDFH".chars { keys.push("\x1b[1;{modifiers}{letter}") }
  }

  keys
}

test "no key takes more than a word from a saved answer" {
  var student = begin()
  words = ["one", "two", "three", "four", "five", "six"]

  // Leaving the question saves the answer, and leaves nothing to undo.
  student.press(words.join(" ") + "\t" + back + each("", home))
  student.press(each(every_key()))
  student.wait(1s)
  saved = saved_answer()
  expect words.count(word => not saved.contains(word)) <= 1
}
