// Rival runners and replaced folders, under the whole program.
import io
import sim
import server/scenarios { run_command, start_command, wait }
import ./keyboard { close_section, go_on, quit }
import ./program { begin, issue_to, press, report_text, shown, sit, with_sitting }

test "only one of two runners that start together gets the sitting" with scenarios {
  with_sitting(() => {
    runners = simulate(only: [], () => {
      started = [
        start_command("sit desk", has_terminal: true),
        start_command("sit desk", has_terminal: true),
      ]
      wait(1s)
      started
    })

    wait(5s)  // The simulation may have held either of them up.
    expect runners.count(each => shown(each).contains("Press Ctrl-G")) == 1
    expect runners.count(each => each.exit_code() == 1 and shown(each).contains("already running"))
      == 1
  })
}

const different_sitting = "now holds a different sitting"

test "a runner that was left open leaves a later sitting alone" with scenarios {
  with_sitting(() => {
    forgotten = sit("Press Ctrl-G to begin")
    io.remove_tree("desk")
    issue_to("bo")

    student = begin()
    press(student, "1101\t47" + close_section + go_on + "no sync" + close_section, "exam is over")
    student.type_text(quit)
    expect student.wait_for_exit(1s) == 0
    finished = report_text()
    expect ["Finished", "> 1101\n", "> 47\n", "> no sync\n"].all(text => finished.contains(text))

    if each(false, true) {
      press(forgotten, go_on, different_sitting)
      expect not forgotten.terminal_output().contains("Write")
    }

    if each(true, false) {
      forgotten.type_text(quit)
      expect forgotten.wait_for_exit(1s) == 1
      expect forgotten.terminal_output().contains("weren't saved: the folder {different_sitting}")
    } else {
      forgotten.signal(:hup)
      expect forgotten.wait_for_exit(1s) is not none
    }

    expect report_text() == finished
  })
}

test "an exam under way is hidden when its folder is issued to another student" with scenarios {
  with_sitting(() => {
    student = begin()
    press(student, "11", "Saved as a draft")
    io.rename("desk", "moved")
    issue_to("ann")
    issued = report_text()
    expect issued.contains("Student: ann\nNOT STARTED")

    wait(3s)
    expect report_text() == issued
    expect shown(student).contains(different_sitting) and not shown(student).contains("Write")
    student.type_text(quit)
    expect student.wait_for_exit(1s) == 1 and report_text() == issued
    expect run_command("report moved").stdout.contains("> 11\n")
  })
}

test "a folder that's issued in the middle of a save is left alone" with scenarios {
  with_sitting(() => {
    student = begin()
    operation = each(1..=30)
    (_, issued) = sim.pause_at_file_operation(
      operation,
      1s,
      () => {
        student.type_text("11\t")
        wait(100ms)
      },
      _ => {
        io.rename("desk", "moved")
        issue_to("ann")
        report_text()
      },
    )

    wait(3s)
    if issued is some(text) {
      expect report_text() == text and text.contains("Student: ann")
    }

    if operation == 30 { expect issued is none }  // So no operation was left out.
  })
}

test "an exam goes on when its folder is moved away and back" with scenarios {
  with_sitting(() => {
    student = begin()
    press(student, "11", "Saved as a draft")
    io.rename("desk", "moved")
    wait(2s)
    expect shown(student).contains("NOT SAVED") and not shown(student).contains(different_sitting)
    io.rename("moved", "desk")
    press(student, "", "Saved as a draft")
    press(student, "01\t", "Write 0x2F")
    expect report_text().contains("> 1101\n")
  })
}
