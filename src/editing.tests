// The keys that edit an answer.
import unix { FakeProcess, Process }
import ./storage
import ./student { ask, back, begin, disk_with_boot_id, list, report_text }

const ctrl_k = "\x0b"
const ctrl_u = "\x15"
const ctrl_p = "\x10"
const ctrl_w = "\x17"
const ctrl_z = "\x1a"
const undo = "\x1f"
const escape = "\x1b"
const home = "\x1b[H"

with Fs, Disk, FileInfo, FileControl = disk_with_boot_id(), Process = FakeProcess.new()

fn saved_answer() -> Text { storage.load("desk").sitting.sheet.items[0].answer }

test "Ctrl-U and Ctrl-K do nothing in an answer" {
  var student = begin()
  for keys in ["line one\rsecond paragraph" + ctrl_u, home + ctrl_k] {
    student.press(keys)
    student.wait(1s)
    expect student.sees("line one") and student.sees("second paragraph")
    expect report_text().contains("> line one\n    > second paragraph\n")
  }
}

test "the other editing keys do what README.md says" {
  (keys, answer) = each(
    ("\x02\x02\x06|", "one tw|o"),
    ("\x1bb\x1bb\x1bf|", "one| two"),
    ("\x01|\x05|", "|one two|"),
    ("\r\x10|", "|one two\n"),
    ("\x7f\x08\x01\x1b[3~", "ne t"),
    ("\x17", "one "),
    ("\x1b\x7f", "one "),
    ("\x01\x1bd", " two"),
    ("\x17\x01\x19", "twoone "),
    ("\x17\x1f", "one two"),
    ("\x17\x1f\x1b\x1f", "one "),
  )

  var student = begin()
  student.press("one two" + keys + "\t")
  expect saved_answer() == answer
}

test "undo goes back past a look at the list, and not past a move" {
  var student = begin()
  student.press("one two" + ctrl_w + list + escape)
  student.press(undo)
  student.wait(1s)
  expect saved_answer() == "one two"

  student.press(ctrl_w + "\t" + back + undo)
  student.wait(1s)
  expect saved_answer() == "one "
}

test "Ctrl-P and Ctrl-N move by a line, and Ctrl-Z does nothing" {
  var student = begin()
  student.press("ab\rcd" + ctrl_p + ask + "!" + ctrl_z + "?")
  student.wait(1s)
  text = report_text()
  expect text.contains("    > ab\n    > cd!?\n") and text.contains("Interruptions: 0")
}

// What a terminal sends for each ASCII key, alone or with Alt, and for each of its editing and
// cursor keys with any of Shift, Alt and Ctrl.
fn every_key() -> List<Text> {
  var keys = List<Text>()
  for code in 0..128 { keys += ["{Char(u8(code))}", "\x1b{Char(u8(code))}"] }
  for modifiers in 1..=8 {
    for number in 2..=6 { keys.push("\x1b[{number};{modifiers}~") }
    for letter in "ABCDFH".chars { keys.push("\x1b[1;{modifiers}{letter}") }
  }

  keys
}

test "no key takes more than a word from a saved answer" {
  var student = begin()
  words = ["one", "two", "three", "four", "five", "six"]

  // Leaving the question saves the answer, and leaves nothing to undo.
  student.press(words.join(" ") + "\t" + back + each("", home))
  student.press(each(every_key()))
  student.wait(1s)
  saved = saved_answer()
  expect words.count(word => not saved.contains(word)) <= 1
}
