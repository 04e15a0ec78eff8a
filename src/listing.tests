// The list of a section's questions, from the keys to the report.
import clock { FakeClock }
import unix { FakeProcess, Process }
import ./keyboard {
  back, backspace, ctrl, down, enter, escape, go_on, home, keep_questions, list, page_down, page_up,
  paste, take_refund, take_spare, up,
}
import ./machine
import ./paper { Keep }
import ./samples { boot_id, riddles }
import ./student {
  Student, at_instructions, begin, counted, disk_with_boot_id, reboot, report_text, saved_sitting,
  sit,
}

with Clock = FakeClock.new()
with Fs, Disk, FileInfo, FileControl = disk_with_boot_id(), Process = FakeProcess.new()

// Returns the list's lines that are in view, with single spaces and no scrollbar.
fn Student.listed(self) -> List<Text> {
  @shown.lines()
    .filter(line => line.starts_with("> 1.") or line.starts_with("  1."))
    .map(line => line.replace("┃", "").words().list().join(" "))
}

fn Student.selects(self, number: Str) -> Bool {
  @listed().filter(line => line.starts_with(">")) is [line] and line.starts_with("> {number} ")
}

fn Student.has_draft(self, answer: Str) -> Bool {
  @answer() == answer and @sees("Saved as a draft")
}

fn at_the_list(keep: Keep = :not_allowed) -> Student {
  var student = begin(samples.paper_with(keep))
  student.press("1101\t4" + list)
  student
}

test "the list tells of what was just typed, and going back leaves a draft a draft" {
  var student = at_the_list()
  expect student.sees("10:00 left in Numbers")
  expect student.listed()
    == ["1.1 2 points finished Write 13 in binary.", "> 1.2 3 points draft Write 0x2F in decimal."]

  student.press(each(escape, list, enter))
  expect student.has_draft("4")
  student.press("7")
  student.wait(1s)
  expect student.has_draft("47")
}

test "going back finds the cursor and a long question where they were left" {
  var paper = riddles(2)
  paper.sections[0].questions[0].text = List.filled_by(60, row => "Row {row}").join("\n")
  var student = begin(paper)
  student.press(page_down.repeat(each(1, 9)) + "one" + enter + "three" + up)
  student.wait(1s)
  as_left = student.shown
  student.press(list + page_down + page_down + up + up + page_up + each(escape, list, enter))
  expect student.shown == as_left and not student.sees("Row 0")
  student.press("two")
  expect student.answer() == "onetwothree"
}

test "the keys that go with a jump are typed into the question that it leads to" {
  var student = at_the_list()
  student.press(up + enter + "0" + list + down + enter + "7" + list)
  expect counted().contains("> 11010\n") and counted().contains("> 47\n")
}

test "going to another question finishes a draft" {
  var student = at_the_list()
  student.press(up.repeat(3) + enter)
  expect student.sees("Question 1 of 2") and student.answer() == "1101"
  student.press(list)
  expect student.listed() == [
    "> 1.1 2 points finished Write 13 in binary.",
    "1.2 3 points finished Write 0x2F in decimal.",
  ]

  student.press(escape)
  student.press("0" + list)
  expect student.listed()[0] == "> 1.1 2 points draft Write 13 in binary."
}

test "other keys do nothing in the list, and the clock runs" {
  var student = at_the_list()
  as_opened = student.shown
  for keys in [
    "abc",
    backspace,
    "\t",
    ctrl('x'),
    ctrl('y'),
    back,
    ctrl('n'),
    go_on,
    ctrl('l'),
    home,
    paste("x"),
  ] {
    student.press(keys)
    expect student.shown == as_opened
  }

  student.wait(30s)
  expect student.sees("9:30 left") and student.selects("1.2")
  student.press(escape)
  expect student.has_draft("4")
  text = report_text()
  expect text.contains("Numbers (open") and text.contains("Interruptions: 0")
  expect text.contains("> 1101\n") and text.contains("> 4\n")
}

test "a long list shows which questions have no answer, and scrolls to them" {
  var student = begin(riddles(40))
  for number in 1..=40 {
    student.press(match number {
      7 | 31 => "\t"
      19 => "  \t"
      else => "yes\t"
    })
  }

  student.press(list)
  for number in 1..=40 {
    state = if number is 7 | 19 | 31 { "no answer" } else { "finished" }
    expect student.listed().has("> 1.{number} 1 point {state} Riddle {number}?")
    student.press(down)
  }

  expect student.selects("1.40")
  student.press(list + list + down.repeat(30))
  expect student.selects("1.31")
  student.press(enter)
  expect student.sees("Question 31 of 40")
  student.press(list)
  expect student.selects("1.31")
  student.press(page_down.repeat(5))
  expect student.selects("1.40")
  student.press(page_up.repeat(5))
  expect student.selects("1.1")
}

test "the list tells of locks and offers, and shows a spare only once it's taken" {
  var student = begin()
  student.press("1101\t4")
  student.wait(1s)
  student.close_lid(20s)
  student.press(go_on + list)
  expect student.listed() == [
    "1.1 2 points locked Write 13 in binary.",
    "> 1.2 3 points locked, spare offered Write 0x2F in decimal.",
  ]

  student.press(escape)
  student.press(take_spare + list)
  expect student.listed() == [
    "1.1 2 points locked Write 13 in binary.",
    "> 1.2 3 points no answer Write 0x3C in decimal.",
  ]
}

test "a long question takes one row" {
  var paper = riddles(1)
  paper.sections[0].questions[0].text = "Read this." + each("\n", "\r\n") + "z".repeat(300)
  var student = begin(paper)
  student.press(list)
  expect student.listed() is [line] and line.starts_with("> 1.1 1 point no answer Read this. zzz")
  expect student.shown.lines().count(line => line.contains("zz")) == 1
  student.press(enter)
  expect student.sees("Read this.") and student.shown.count("z") == 300
}

test "a restart goes back to the question, and not to the list" {
  var student = at_the_list()
  student.press(up)
  student = sit()
  student.press(go_on)
  expect student.sees("Question 2 of 2") and student.has_draft("4")
}

test "an interruption ends the list, even if a key is the first to find it" {
  keep = each(Keep.not_allowed, :same_boot)
  var student = at_the_list(keep)
  student.press(up)
  Process.time_asleep += 20s
  student.press(each("", enter, list))
  expect student.sees("Your exam was interrupted") and not student.sees("Write")
  student.press(if keep is :same_boot { each(keep_questions, take_refund) } else { go_on })
  expect student.sees("Question 2 of 2") and not student.sees("Write 13")
}

test "the list ends with its section" {
  var student = at_the_list()
  student.wait(10m)
  expect student.sees("Numbers is closed") and not student.sees("Write")
  student.press(list + enter + go_on)
  expect student.sees("Question 1 of 1") and counted().contains("> 4\n")
}

test "each page names all of its keys in 80 columns" {
  var student = begin()
  expect student.shown.lines().last()
    == "Tab/Shift-Tab move  PgUp/PgDn scroll  Ctrl-O list  Ctrl-X close  Ctrl-Q quit"
  student.press(list)
  expect student.shown.lines().last()
    == "Up/Down select  PgUp/PgDn page  Enter go to it  Esc/Ctrl-O back  Ctrl-Q quit"
}

test "a look at the list costs no refund" {
  var student = begin()
  for text in ["Write 13 in binary.", "Write 22 in binary."] {
    student.press(list)
    expect student.listed()[0] == "> 1.1 2 points no answer {text}"
    student.press(escape)
    student = reboot(2m, 30s)
    expect student.sees("Refunded 1:55")
    student.press(go_on)
  }

  expect ["Refunded: 3:50", "1.1 bin-3", "1.2 (never shown)"].all(text => counted().contains(text))
  student.press(list)
  expect student.listed()[1] == "1.2 3 points no answer (not opened yet)"
  student.press(down + enter)
  expect student.sees("Question 2 of 2") and student.sees("Write 0x2F in decimal.")
  student.press(back + list)
  expect student.listed()[1] == "1.2 3 points no answer Write 0x2F in decimal."
}

// A build whose list made its questions seen saved this, after Bo had pressed Ctrl-O at bin-1.
const after_listing: [u8] = embed "../test/after-listing.sitting"

test "a question that an older build listed stays seen" {
  Fs.files["desk/sitting"] = copy after_listing

  // It's still the same boot, so no question is taken away.
  Fs.files[boot_id] = copy samples.first_reading().boot.bytes
  Process.time_asleep += 1ms * (samples.first_reading().uptime - machine.uptime())
  var student = sit()
  student.press(go_on + list)
  expect student.listed()[1] == "1.2 3 points no answer Write 0x2F in decimal."
}

test "a replacement has no text in the list until it's opened" {
  var student = begin()
  student.press("\t" + back)
  student.close_lid(20s)
  student.press(go_on + list)
  expect student.listed()
    == ["> 1.1 2 points no answer Write 22 in binary.", "1.2 3 points no answer (not opened yet)"]
  student.press(down + enter)
  expect student.sees("Write 0x3C")
}

test "no line is made seen by scrolling, or by a larger window" {
  var student = begin(riddles(60))
  for keys in [list, page_down, down, down, page_down, page_up] {
    student.press(keys)
    expect student.shown.count("Riddle") == student.shown.count("Riddle 1?")
  }

  student.resize(80, 70)
  expect student.shown.count("(not opened yet)") == 59 and report_text().count("never shown") == 59
}

test "no line is made seen by a list that opens far down" {
  var student = begin(riddles(60))
  student.press(back + list)
  expect student.selects("1.60") and student.listed().size == 20
  expect student.shown.count("Riddle") == 1 and report_text().count("Riddle") == 2
}

test "the instructions don't warn about the list" {
  student = at_instructions(samples.paper_for("bo"))
  expect student.sees("Press Ctrl-G to begin") and not student.sees("list")
}

test "a blank question that's locked has no answer, as the warning about closing says" {
  var student = begin(riddles(2))
  student.press("yes\t")
  Clock.ms -= 3_600_000
  Fs.files[boot_id].push('+')
  student = sit()
  student.press(go_on)
  expect student.sees("No answer, and locked after an interruption")
  student.press(back)
  expect student.sees("Saved, and locked after an interruption")
  student.press("\t" + list)
  expect student.listed() == ["1.1 1 point locked Riddle 1?", "> 1.2 1 point no answer Riddle 2?"]
  student.press(list + ctrl('x'))
  expect student.sees("no answer: 1 of 2") and report_text().count("locked as it stood") == 2
}

type Move = word | space | tab | list | up | down | enter | escape | sleep | kill
type Moves = List<Move> where it.size <= 25

// What the student expects of a question, from their own keys.
type Expected { answer: Text = "", state: Text = "no answer", is_opened: Bool = false }

// The list's rules, for a section of three questions whose spares never run out.
type Model {
  lines: List<Expected> = [Expected { is_opened: true }, Expected {}, Expected {}],
  current: Int = 0,
  selected: Int? = none,
}

fn Model.type_more(edit self, text: Str) {
  edit line = @lines[@current]
  if line.state.starts_with("locked") { return }
  line.answer += text
  line.state = if line.answer.is_blank() { "no answer" } else { "draft" }
}

fn Model.go_to(edit self, position: Int) {
  if @lines[@current].state == "draft" { @lines[@current].state = "finished" }
  @current = position
}

fn Model.refund(edit self) {
  for edit line in @lines {
    match line.state {
      "no answer" => line = Expected {}
      "draft" => line.state = "locked, spare offered"
      "finished" => line.state = "locked"
      else => {}
    }
  }
}

fn Model.perform(edit self, move: Move, word: Str) {
  if move is :sleep { @refund() }
  match (@selected, move) {
    (none, :word) => @type_more(word)
    (none, :space) => @type_more(" ")
    (none, :enter) => @type_more("\n")
    (none, :tab) => @go_to((@current + 1) % 3)
    (none, :list) => @selected = @current
    (some(position), :up) => @selected = max(position - 1, 0)
    (some(position), :down) => @selected = min(position + 1, 2)
    (some(position), :enter) => {
      if position != @current { @go_to(position) }
      @selected = none
    }
    (_, :list | :escape | :sleep | :kill) => @selected = none
    else => {}
  }

  @lines[@current].is_opened = true
}

test "the list tells the truth, changes no answer and buys no time" (moves: Moves) {
  var student = begin(riddles(3, spares: 80)), model = Model {}
  var read = Set.of([Text("Riddle 1?")]), fixed = Set<Text>()
  for turn, move in moves + [Move.escape, :list] {
    // In an answer, these would move the cursor.
    if move is :up | :down and model.selected is none { continue }
    match move {
      :word => student.press("w{turn}.")
      :space => student.press(" ")
      :tab => student.press("\t")
      :list => student.press(list)
      :up => student.press(up)
      :down => student.press(down)
      :enter => student.press(enter)
      :escape => student.press(escape)
      :sleep => {
        student.close_lid(20s)
        student.press(go_on)
        fixed.add_all(read)
      }
      :kill => {
        // What was typed on a question's page may take a second to be saved.
        if model.selected is none { student.wait(1s) }
        student = sit()
        student.press(go_on)
      }
    }

    model.perform(move, "w{turn}.")
    saved = saved_sitting().sheet
    items = saved.section(0).map(index => copy saved.items[index])
    for position, item in items {
      expect item.is_seen() == model.lines[position].is_opened
      text = item.question.text
      if student.sees(text) { read.add(text) }
      expect item.is_seen() == read.has(text) and not (fixed.has(text) and item.is_editable())
    }

    if model.selected is none { expect student.sees("Question {model.current + 1} of 3") }
    selected = model.selected else continue
    expect student.listed().size == 3 and student.selects("1.{selected + 1}")
    for position, line in model.lines {
      expect items[position].answer == line.answer
      text: Str = if line.is_opened { items[position].question.text } else { "(not opened yet)" }
      expect student.listed()[position].ends_with("1.{position + 1} 1 point {line.state} {text}")
    }
  }
}
