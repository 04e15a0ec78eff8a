// Taking a spare while the disk fails or is slow, under the whole program.
import server/scenarios { HostProcess, power_loss, set_disk_fault, wait }
import ./keyboard { ctrl, go_on, quit, take_spare }
import ./program {
  appears, begin, issue_instead, power_cut, press, report_text, shown, sit, slow_down_saves,
  with_sitting,
}
import ./samples

// Bo's draft was locked after a power cut, and he has asked for its spare.
fn about_to_give_up(draft: Str) -> HostProcess {
  press(begin(), draft, "Saved as a draft")
  power_cut(1m)
  student = sit("Your exam was interrupted")
  press(student, go_on + ctrl('n'), "The draft will stop counting")
  student
}

test "whatever fails, a spare that was shown has replaced its draft for good" with scenarios {
  set_time_limit(120s)
  with_sitting(() => {
    student = about_to_give_up("1101")
    was_shown = simulate(() => appears(student, ctrl('y'), "Write 22"))

    power_loss()
    (counted, replaced) = report_text().cut_text("Replaced questions")
    expect (replaced else counted).contains("> 1101\n")
    expect counted.contains("Write 22") == (replaced is not none)
    if was_shown { expect replaced is not none }
  })
}

test "a draft and its offer stand if the student quits before the spare can be saved"
    with scenarios {
  with_sitting(() => {
    press(begin(), "11", "Saved as a draft")
    power_cut(20s)
    student = sit("Your exam was interrupted")
    press(student, go_on, "Press Ctrl-N")
    set_disk_fault(each(scenarios.DiskFault.full, :error))
    student.type_text(take_spare + quit)
    expect student.wait_for_exit(1s) == 1

    set_disk_fault(:ok)
    resumed = sit("Your exam was interrupted")
    press(resumed, go_on, "Write 13 in binary.")
    expect ["11", "it counts", "Press Ctrl-N"].all(text => shown(resumed).contains(text))
    expect report_text().contains("> 11\n") and not report_text().contains("bin-2")
  })
}

type FaultSeconds = Int where 0 <= it <= 10
type SaveSeconds = Int where 0 <= it <= 4

// Bo takes his spare with 0:08 left. Saves fail for a time, and are then slow.
fn check_late_spare(fault: scenarios.DiskFault, failing: FaultSeconds, save_time: SaveSeconds) {
  with_sitting(() => {
    issue_instead(samples.exam_json().replace(`"time": "10m"`, `"time": "20s"`))
    student = about_to_give_up("11")
    while not shown(student).contains("0:08 left") { wait(100ms) }

    if failing > 0 { set_disk_fault(fault) } else { slow_down_saves(1s * save_time) }
    student.type_text(ctrl('y'))
    if failing > 0 {
      wait(1s * failing - 500ms)  // This ends between two tries.
      slow_down_saves(1s * save_time)
    }

    wait(30s)
    power_loss()
    text = report_text()
    is_in_time = failing + save_time < 8
    expect text.contains("Numbers (closed") and text.contains("> 11\n")
    expect text.cut_text("Replaced questions").0.contains("> 11\n") == not is_in_time
    expect text.contains("bin-2") == is_in_time and text.contains("Write 22") == is_in_time
    if not is_in_time { expect not student.terminal_output().contains("Write 22") }
  })
}

test "a draft stops counting just if its spare is saved while the section is open" (
  failing: FaultSeconds,
  save_time: SaveSeconds,
  is_renamed: Bool,
) with scenarios {
  // A save whose second sync fails has already replaced the file.
  check_late_spare(if is_renamed { :error_after(1) } else { :full }, failing, save_time)
}

test "a draft counts if its spare's save begins in time, and ends too late" with scenarios {
  check_late_spare(:full, 6, 3)
}
