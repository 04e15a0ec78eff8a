// Disks that fail or are slow, under the whole program.
import server/scenarios { becomes_true, power_loss, set_disk_fault, wait }
import ./keyboard { close_section, ctrl, go_on, list }
import ./program {
  appears, begin, power_cut, press, report_text, shown, sit, slow_down_saves, with_sitting,
}

test "whatever fails, nothing that the screen has shown is taken back" with scenarios {
  set_time_limit(120s)
  with_sitting(() => {
    student = begin()
    (was_saved, was_seen, was_closed) = simulate(() => {
      is_saved = appears(student, "1101", "\nSaved") and shown(student).contains("1101")
      is_seen = appears(student, "\t", "Write 0x2F")
      (is_saved, is_seen, appears(student, close_section, "Numbers is closed"))
    })

    power_cut(0s)
    _ = sit("Your exam was interrupted")

    text = report_text()
    if was_saved { expect text.contains("> 1101\n") }
    if was_closed { expect text.contains("Numbers (closed") }
    if was_seen {
      // It was known to be seen, so it's no longer open to the student.
      expect text.contains("Write 0x2F")
      expect text.contains("Numbers (closed") or text.contains("(hex-1) was replaced")
    }
  })
}

test "whatever fails, what the list has shown was saved" with scenarios {
  set_time_limit(120s)
  with_sitting(() => {
    student = begin()
    student.type_text("1101")
    was_listed = simulate(() => appears(student, list, "(not opened yet)"))

    power_cut(0s)
    _ = sit("Your exam was interrupted")
    text = report_text()
    expect text.contains("1.2 (never shown)")
    if was_listed { expect text.contains("> 1101\n") }
  })
}

test "whatever fails, a choice that led to a question is settled for good" with scenarios {
  set_time_limit(120s)
  is_keeping = each(true, false)
  with_sitting("any_boot", () => {
    press(begin(), "1101", "Saved as a draft")
    power_cut(1m)
    student = sit("Choose how to go on")
    press(student, if is_keeping { ctrl('k') } else { ctrl('r') }, "This can't be undone")
    was_shown = simulate(() => appears(student, ctrl('y'), "Write 13"))

    power_loss()
    text = report_text()
    is_settled =
      text.contains(if is_keeping { "turned down 0:55" } else { "took the refund of 0:55" })
    expect text.contains("> 1101\n") and (is_settled or not was_shown)
    expect text.contains("Its refund would be 0:55") == not is_settled
    expect text.contains("Refunded: 0:55") == (is_settled and not is_keeping)
    expect text.contains("locked") == (is_settled and not is_keeping)
  })
}

test "a failing disk hides the exam, and loses nothing once it works again" with scenarios {
  with_sitting(() => {
    student = begin()
    set_disk_fault(each(scenarios.DiskFault.full, :error))
    press(student, "1101\t", "NOT SAVED")
    expect not shown(student).contains("Write")
    wait(10s)

    set_disk_fault(:ok)
    expect becomes_true(3s, () => shown(student).contains("couldn't save"))
    power_loss()
    expect report_text().contains("> 1101\n")
  })
}

test "a save that takes 4.2 s doesn't interrupt the student" with scenarios {
  with_sitting(() => {
    student = begin()
    slow_down_saves(4200ms)
    wait(20s)
    set_disk_fault(:ok)
    wait(6s)
    expect report_text().contains("Interruptions: 0") and shown(student).contains("Write 13")
  })
}

test "on a slow disk, what's typed is saved within three saves" with scenarios {
  with_sitting(() => {
    student = sit("Press Ctrl-G to begin")
    time = each(4800ms, 4900ms)
    slow_down_saves(time)
    student.type_text(go_on)
    wait(time * 3)
    expect shown(student).contains("Write 13")
    student.type_text("the quick brown fox")
    wait(time * 3)
    text = report_text()
    expect text.contains("> the quick brown fox") and text.contains("Interruptions: 0")
  })
}

type SaveMillis = Int where 0 <= it <= 4950
type SaveTimes = List<SaveMillis> where it.size <= 4

test "no saves that take under 5 s interrupt the student, or lose a key" (times: SaveTimes)
    with scenarios {
  with_sitting(() => {
    student = begin()
    var typed = "answer"
    student.type_text(typed)
    for turn, time in times {
      slow_down_saves(1ms * time)
      wait(6s)
      student.type_text(" {turn}")
      typed += " {turn}"
    }

    set_disk_fault(:ok)
    wait(7s)
    expect report_text().contains("Interruptions: 0") and report_text().contains("> {typed}\n")
  })
}
