// These tests sit the sample exam, by typing into the real main on a simulated machine.
import unix
import extra/term_ui as ui
import server/scenarios {
  move_clock, read_file_bytes, remove_file, run_command, set_disk_fault, wait,
}
import ./keyboard { back, close_section, ctrl, go_on, list, quit }
import ./program { begin, issue_instead, power_cut, press, report_text, shown, sit, with_sitting }
import ./samples { begun }

test "a student sits a whole exam" with scenarios {
  with_sitting(() => {
    student = begin()
    press(student, "1101", "Saving...")
    press(student, "", "Saved as a draft")
    press(student, "\t", "Write 0x2F")
    press(student, "47" + back, "1101")
    expect shown(student).contains("Saved") and not shown(student).contains("draft")
    press(student, close_section, "Numbers is closed")
    press(student, go_on, "Why can a power cut")
    press(student, "It was in the cache.\rNobody synced it." + close_section, "The exam is over")
    student.type_text(quit)
    expect student.wait_for_exit(1s) == 0

    text = report_text()
    expect text.contains("> 1101\n")
      and text.contains("> 47\n")
      and text.contains("Interruptions: 0")
    expect text.contains("> It was in the cache.\n    > Nobody synced it.\n")
    _ = sit("The exam is over")
  })
}

test "a stray key doesn't close a section, or end a break" with scenarios {
  with_sitting(() => {
    student = begin()
    press(student, ctrl('x'), "Questions with no answer: 2 of 2")
    press(student, "y", "No answer yet")
    press(student, close_section + "still typing\r\t" + close_section, "0:19 left in the break")
    wait(19s)
    press(student, "", "The clock is running for Systems")
    expect not report_text().contains("Why can a power cut")
  })
}

test "the question about closing outlasts Ctrl-Z, and keys typed while saves fail" with scenarios {
  with_sitting(() => {
    student = begin()
    press(student, ctrl('x') + ctrl('z'), "You can't come back to it.")
    set_disk_fault(:full)
    press(student, "", "NOT SAVED")
    student.type_text("x" + ctrl('y'))
    wait(100ms)
    set_disk_fault(:ok)
    press(student, "", "You can't come back to it.")
    press(student, ctrl('y'), "Numbers is closed")
  })
}

test "a long title hides neither the countdown nor the warning about closing" with scenarios {
  with_sitting(() => {
    title = "Part A: processes, threads, scheduling and synchronization (answer all)"
    issue_instead(samples.exam_json().replace("Numbers", title))

    student = begin()
    expect shown(student).contains("10:00 left")
    press(student, ctrl('x'), "You can't come back to it.")
  })
}

test "after a power cut the time is refunded and the answers are locked" with scenarios {
  with_sitting(() => {
    student = begin()
    press(student, "1101\t", "Write 0x2F")
    press(student, "4", "Saved")
    power_cut(2m)

    resumed = sit("Question 1.2 (hex-1) was locked as a draft")
    expect shown(resumed).contains("Refunded 1:55") and not shown(resumed).contains("Write")
    press(resumed, go_on, "Write 0x2F")
    expect shown(resumed).contains("9:5") and shown(resumed).contains("it counts")
    press(resumed, "\tzzz", "Saved, and locked after an interruption")
    wait(2s)
    expect report_text().contains("> 1101\n") and report_text().contains("> 4\n")
  })
}

test "a kill costs the whole time away, even if the date is set back" with scenarios {
  with_sitting(() => {
    student = begin()
    student.signal(:kill)
    wait(2m)
    move_clock(-2m)
    resumed = sit("Refunded 0:00")
    press(resumed, go_on, "Write 13 in binary.")
    expect shown(resumed).contains("7:59 left")  // Three waits for the screen took 0.4 s each.
  })
}

// A virtual machine that's paused stops its uptime, and only its date catches up afterward.
test "the instructor is told of an hour that only the date shows" with scenarios {
  with_sitting(() => {
    student = begin()
    move_clock(1h)
    press(student, "", "Your exam was interrupted")
    expect report_text().contains("Interruptions: 1")
      and report_text().contains("The date moved on by 1:00:00 MORE")

    // It may only have been a wrong date that was put right, so the student loses nothing.
    press(student, go_on, "Write 13 in binary.")
    expect shown(student).contains("9:5")
  })
}

test "quitting or a signal saves what was just typed" with scenarios {
  with_sitting(() => {
    student = begin()
    press(student, "1101", "Saving...")
    has_quit = each(true, false)
    if has_quit {
      student.type_text(quit)
    } else {
      student.signal(each(unix.SignalKind.term, :hup))
    }

    expect student.wait_for_exit(1s) is not none
    expect report_text().contains("> 1101\n")
    _ = sit(if has_quit { "The student quit" } else { "The runner was killed" })
  })
}

test "Ctrl-Q and Ctrl-C quit from the list" with scenarios {
  with_sitting(() => {
    student = begin()
    press(student, "1101" + list, "(not opened yet)")
    student.type_text(each(quit, ctrl('c')))
    expect student.wait_for_exit(1s) == 0
    resumed = sit("The student quit")
    press(resumed, go_on, "Saved as a draft")
    expect report_text().contains("> 1101\n")
  })
}

test "sit needs a terminal, and never starts a sitting afresh" with scenarios {
  with_sitting(() => {
    expect run_command("sit desk").stderr == "examclock: the exam needs a terminal\n"
    remove_file("desk/sitting")
    expect run_command("sit desk", has_terminal: true).exit_code == 1
    expect read_file_bytes("desk/sitting") is none
  })
}

type Columns = Int where 30 <= it <= 200

test "no title hides the time left, or the warning about closing" (
  exam_title: Text,
  section_title: Text,
  repeats: u8,
  columns: Columns,
) {
  var paper = samples.paper_for("bo")
  paper.title = exam_title.repeat(repeats)
  paper.sections[0].title = section_title.repeat(repeats)
  sitting = begun(paper)

  var session = ui.Session.new((columns, 24))
  frame = session.render((edit provider) => with ui.View = edit provider {
    show_header(sitting, 3_845_000)
    show_closing_warning(sitting)
  })

  expect frame.text().contains("1:04:05 left")
  expect frame.text().contains("You can't come back to it.")
}
