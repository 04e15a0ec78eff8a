// These tests sit the sample exam, by typing into the real main on a simulated machine.
import unix
import extra/term_ui as ui
import server/scenarios {
  HostProcess, becomes_true, move_clock, power_loss, read_file_bytes, remove_file, run_command,
  set_disk_fault, wait,
}
import ./keyboard { back, close_section, ctrl, go_on, list, quit, take_spare }
import ./program {
  appears, begin, issue_instead, power_cut, press, report_text, shown, sit, with_sitting,
}
import ./samples { begun }

test "a student sits a whole exam" with scenarios {
  with_sitting(() => {
    student = begin()
    press(student, "1101", "Saving...")
    press(student, "", "Saved as a draft")
    press(student, "\t", "Write 0x2F")
    press(student, "47" + back, "1101")
    expect shown(student).contains("Saved") and not shown(student).contains("draft")
    press(student, close_section, "Numbers is closed")
    press(student, go_on, "Why can a power cut")
    press(student, "It was in the cache.\rNobody synced it." + close_section, "The exam is over")
    student.type_text(quit)
    expect student.wait_for_exit(1s) == 0

    text = report_text()
    expect text.contains("> 1101\n")
      and text.contains("> 47\n")
      and text.contains("Interruptions: 0")
    expect text.contains("> It was in the cache.\n    > Nobody synced it.\n")
    _ = sit("The exam is over")
  })
}

test "a stray key doesn't close a section, or end a break" with scenarios {
  with_sitting(() => {
    student = begin()
    press(student, ctrl('x'), "Questions with no answer: 2 of 2")
    press(student, "y", "No answer yet")
    press(student, close_section + "still typing\r\t" + close_section, "0:19 left in the break")
    wait(19s)
    press(student, "", "The clock is running for Systems")
    expect not report_text().contains("Why can a power cut")
  })
}

test "the question about closing outlasts Ctrl-Z, and keys typed while saves fail" with scenarios {
  with_sitting(() => {
    student = begin()
    press(student, ctrl('x') + ctrl('z'), "You can't come back to it.")
    set_disk_fault(:full)
    press(student, "", "NOT SAVED")
    student.type_text("x" + ctrl('y'))
    wait(100ms)
    set_disk_fault(:ok)
    press(student, "", "You can't come back to it.")
    press(student, ctrl('y'), "Numbers is closed")
  })
}

test "a long title hides neither the countdown nor the warning about closing" with scenarios {
  with_sitting(() => {
    title = "Part A: processes, threads, scheduling and synchronization (answer all)"
    issue_instead(samples.exam_json().replace("Numbers", title))

    student = begin()
    expect shown(student).contains("10:00 left")
    press(student, ctrl('x'), "You can't come back to it.")
  })
}

test "after a power cut the time is refunded and the answers are locked" with scenarios {
  with_sitting(() => {
    student = begin()
    press(student, "1101\t", "Write 0x2F")
    press(student, "4", "Saved")
    power_cut(2m)

    resumed = sit("Question 1.2 (hex-1) was locked as a draft")
    expect shown(resumed).contains("Refunded 1:55") and not shown(resumed).contains("Write")
    press(resumed, go_on, "Write 0x2F")
    expect shown(resumed).contains("9:5") and shown(resumed).contains("it counts")
    press(resumed, "\tzzz", "Saved, and locked after an interruption")
    wait(2s)
    expect report_text().contains("> 1101\n") and report_text().contains("> 4\n")
  })
}

test "a kill costs the whole time away, even if the date is set back" with scenarios {
  with_sitting(() => {
    student = begin()
    student.signal(:kill)
    wait(2m)
    move_clock(-2m)
    resumed = sit("Refunded 0:00")
    press(resumed, go_on, "Write 13 in binary.")
    expect shown(resumed).contains("7:59 left")  // Three waits for the screen took 0.4 s each.
  })
}

// A virtual machine that's paused stops its uptime, and only its date catches up afterward.
test "the instructor is told of an hour that only the date shows" with scenarios {
  with_sitting(() => {
    student = begin()
    move_clock(1h)
    press(student, "", "Your exam was interrupted")
    expect report_text().contains("Interruptions: 1")
      and report_text().contains("The date moved on by 1:00:00 MORE")

    // It may only have been a wrong date that was put right, so the student loses nothing.
    press(student, go_on, "Write 13 in binary.")
    expect shown(student).contains("9:5")
  })
}

test "quitting or a signal saves what was just typed" with scenarios {
  with_sitting(() => {
    student = begin()
    press(student, "1101", "Saving...")
    has_quit = each(true, false)
    if has_quit {
      student.type_text(quit)
    } else {
      student.signal(each(unix.SignalKind.term, :hup))
    }

    expect student.wait_for_exit(1s) is not none
    expect report_text().contains("> 1101\n")
    _ = sit(if has_quit { "The student quit" } else { "The runner was killed" })
  })
}

test "Ctrl-Q and Ctrl-C quit from the list" with scenarios {
  with_sitting(() => {
    student = begin()
    press(student, "1101" + list, "(not opened yet)")
    student.type_text(each(quit, ctrl('c')))
    expect student.wait_for_exit(1s) == 0
    resumed = sit("The student quit")
    press(resumed, go_on, "Saved as a draft")
    expect report_text().contains("> 1101\n")
  })
}

test "sit needs a terminal, and never starts a sitting afresh" with scenarios {
  with_sitting(() => {
    expect run_command("sit desk").stderr == "examclock: the exam needs a terminal\n"
    remove_file("desk/sitting")
    expect run_command("sit desk", has_terminal: true).exit_code == 1
    expect read_file_bytes("desk/sitting") is none
  })
}

test "whatever fails, nothing that the screen has shown is taken back" with scenarios {
  set_time_limit(120s)
  with_sitting(() => {
    student = begin()
    (was_saved, was_seen, was_closed) = simulate(() => {
      is_saved = appears(student, "1101", "\nSaved") and shown(student).contains("1101")
      is_seen = appears(student, "\t", "Write 0x2F")
      (is_saved, is_seen, appears(student, close_section, "Numbers is closed"))
    })

    power_cut(0s)
    _ = sit("Your exam was interrupted")

    text = report_text()
    if was_saved { expect text.contains("> 1101\n") }
    if was_closed { expect text.contains("Numbers (closed") }
    if was_seen {
      // It was known to be seen, so it's no longer open to the student.
      expect text.contains("Write 0x2F")
      expect text.contains("Numbers (closed") or text.contains("(hex-1) was replaced")
    }
  })
}

test "whatever fails, what the list has shown was saved" with scenarios {
  set_time_limit(120s)
  with_sitting(() => {
    student = begin()
    student.type_text("1101")
    was_listed = simulate(() => appears(student, list, "(not opened yet)"))

    power_cut(0s)
    _ = sit("Your exam was interrupted")
    text = report_text()
    expect text.contains("1.2 (never shown)")
    if was_listed { expect text.contains("> 1101\n") }
  })
}

// Bo's draft was locked after a power cut, and he has asked for its spare.
fn about_to_give_up(draft: Str) -> HostProcess {
  press(begin(), draft, "Saved as a draft")
  power_cut(1m)
  student = sit("Your exam was interrupted")
  press(student, go_on + ctrl('n'), "The draft will stop counting")
  student
}

test "whatever fails, a spare that was shown has replaced its draft for good" with scenarios {
  set_time_limit(120s)
  with_sitting(() => {
    student = about_to_give_up("1101")
    was_shown = simulate(() => appears(student, ctrl('y'), "Write 22"))

    power_loss()
    (counted, replaced) = report_text().cut_text("Replaced questions")
    expect (replaced else counted).contains("> 1101\n")
    expect counted.contains("Write 22") == (replaced is not none)
    if was_shown { expect replaced is not none }
  })
}

test "whatever fails, a choice that led to a question is settled for good" with scenarios {
  set_time_limit(120s)
  is_keeping = each(true, false)
  with_sitting("any_boot", () => {
    press(begin(), "1101", "Saved as a draft")
    power_cut(1m)
    student = sit("Choose how to go on")
    press(student, if is_keeping { ctrl('k') } else { ctrl('r') }, "This can't be undone")
    was_shown = simulate(() => appears(student, ctrl('y'), "Write 13"))

    power_loss()
    text = report_text()
    is_settled =
      text.contains(if is_keeping { "turned down 0:55" } else { "took the refund of 0:55" })
    expect text.contains("> 1101\n") and (is_settled or not was_shown)
    expect text.contains("Its refund would be 0:55") == not is_settled
    expect text.contains("Refunded: 0:55") == (is_settled and not is_keeping)
    expect text.contains("locked") == (is_settled and not is_keeping)
  })
}

test "a failing disk hides the exam, and loses nothing once it works again" with scenarios {
  with_sitting(() => {
    student = begin()
    set_disk_fault(each(scenarios.DiskFault.full, :error))
    press(student, "1101\t", "NOT SAVED")
    expect not shown(student).contains("Write")
    wait(10s)

    set_disk_fault(:ok)
    expect becomes_true(3s, () => shown(student).contains("couldn't save"))
    power_loss()
    expect report_text().contains("> 1101\n")
  })
}

// A save makes two syncs.
fn slow_down_saves(time: Duration) { set_disk_fault(:slow(time / 2)) }

test "a save that takes 4.2 s doesn't interrupt the student" with scenarios {
  with_sitting(() => {
    student = begin()
    slow_down_saves(4200ms)
    wait(20s)
    set_disk_fault(:ok)
    wait(6s)
    expect report_text().contains("Interruptions: 0") and shown(student).contains("Write 13")
  })
}

test "on a slow disk, what's typed is saved within three saves" with scenarios {
  with_sitting(() => {
    student = sit("Press Ctrl-G to begin")
    time = each(4800ms, 4900ms)
    slow_down_saves(time)
    student.type_text(go_on)
    wait(time * 3)
    expect shown(student).contains("Write 13")
    student.type_text("the quick brown fox")
    wait(time * 3)
    text = report_text()
    expect text.contains("> the quick brown fox") and text.contains("Interruptions: 0")
  })
}

test "a draft and its offer stand if the student quits before the spare can be saved"
    with scenarios {
  with_sitting(() => {
    press(begin(), "11", "Saved as a draft")
    power_cut(20s)
    student = sit("Your exam was interrupted")
    press(student, go_on, "Press Ctrl-N")
    set_disk_fault(each(scenarios.DiskFault.full, :error))
    student.type_text(take_spare + quit)
    expect student.wait_for_exit(1s) == 1

    set_disk_fault(:ok)
    resumed = sit("Your exam was interrupted")
    press(resumed, go_on, "Write 13 in binary.")
    expect ["11", "it counts", "Press Ctrl-N"].all(text => shown(resumed).contains(text))
    expect report_text().contains("> 11\n") and not report_text().contains("bin-2")
  })
}

type FaultSeconds = Int where 0 <= it <= 10
type SaveSeconds = Int where 0 <= it <= 4

// Bo takes his spare with 0:08 left. Saves fail for a time, and are then slow.
fn check_late_spare(fault: scenarios.DiskFault, failing: FaultSeconds, save_time: SaveSeconds) {
  with_sitting(() => {
    issue_instead(samples.exam_json().replace(`"time": "10m"`, `"time": "20s"`))
    student = about_to_give_up("11")
    while not shown(student).contains("0:08 left") { wait(100ms) }

    if failing > 0 { set_disk_fault(fault) } else { slow_down_saves(1s * save_time) }
    student.type_text(ctrl('y'))
    if failing > 0 {
      wait(1s * failing - 500ms)  // This ends between two tries.
      slow_down_saves(1s * save_time)
    }

    wait(30s)
    power_loss()
    text = report_text()
    is_in_time = failing + save_time < 8
    expect text.contains("Numbers (closed") and text.contains("> 11\n")
    expect text.cut_text("Replaced questions").0.contains("> 11\n") == not is_in_time
    expect text.contains("bin-2") == is_in_time and text.contains("Write 22") == is_in_time
    if not is_in_time { expect not student.terminal_output().contains("Write 22") }
  })
}

test "a draft stops counting just if its spare is saved while the section is open" (
  failing: FaultSeconds,
  save_time: SaveSeconds,
  is_renamed: Bool,
) with scenarios {
  // A save whose second sync fails has already replaced the file.
  check_late_spare(if is_renamed { :error_after(1) } else { :full }, failing, save_time)
}

test "so it counts if that save begins in time, and ends too late" with scenarios {
  check_late_spare(:full, 6, 3)
}

type SaveMillis = Int where 0 <= it <= 4950
type SaveTimes = List<SaveMillis> where it.size <= 4

test "no saves that take under 5 s interrupt the student, or lose a key" (times: SaveTimes)
    with scenarios {
  with_sitting(() => {
    student = begin()
    var typed = "answer"
    student.type_text(typed)
    for turn, time in times {
      slow_down_saves(1ms * time)
      wait(6s)
      student.type_text(" {turn}")
      typed += " {turn}"
    }

    set_disk_fault(:ok)
    wait(7s)
    expect report_text().contains("Interruptions: 0") and report_text().contains("> {typed}\n")
  })
}

type Columns = Int where 30 <= it <= 200

test "no title hides the time left, or the warning about closing" (
  exam_title: Text,
  section_title: Text,
  repeats: u8,
  columns: Columns,
) {
  var paper = samples.paper_for("bo")
  paper.title = exam_title.repeat(repeats)
  paper.sections[0].title = section_title.repeat(repeats)
  sitting = begun(paper)

  var session = ui.Session.new((columns, 24))
  frame = session.render((edit provider) => with ui.View = edit provider {
    show_header(sitting, 3_845_000)
    show_closing_warning(sitting)
  })

  expect frame.text().contains("1:04:05 left")
  expect frame.text().contains("You can't come back to it.")
}
