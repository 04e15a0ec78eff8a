// The real main on a simulated machine, for the tests to share. Unlike student.tests, it has exit
// codes, signals, slow disks and power cuts that lose what wasn't synced, but it can't sleep.
import extra/tui
import server/scenarios {
  HostProcess, becomes_true, move_clock, power_loss, remove_file, run_command, set_disk_fault,
  start_command, wait, write_file,
}
import ./keyboard { go_on }
import ./main
import ./samples { boot_id }

pub fn with_sitting(keep: Str = "never", scene: fn()) {
  exam = samples.exam_json_with(keep).replace(`"breaks": "5m"`, `"breaks": "20s"`)
  scenarios.run(
    main.main,
    autostart: false,
    files: [("exam.json", exam), (boot_id, "first")],
    () => {
      issue_to("bo")
      scene()
    },
  )
}

pub fn issue_to(student: Str) {
  expect run_command("issue exam.json {student} desk").exit_code == 0
}

pub fn issue_instead(exam: Str) {
  write_file("exam.json", exam)
  remove_file("desk/sitting")
  issue_to("bo")
}

// The power fails, and a new boot begins. The simulated uptime doesn't start again, so only the
// date is moved on.
pub fn power_cut(time: Duration) {
  power_loss()
  move_clock(time)
  write_file(boot_id, "second")
}

// A save makes two syncs.
pub fn slow_down_saves(time: Duration) { set_disk_fault(:slow(time / 2)) }

pub fn shown(student: HostProcess) -> Text {
  var pane = tui.Pane.new(80, 24, 0)
  _ = pane.push(student.terminal_output().bytes)
  pane.frame(0).text()
}

// Types the keys, and waits for the screen to show the text.
pub fn press(student: HostProcess, keys: Str, expected: Str) {
  student.type_text(keys)
  expect becomes_true(2s, () => shown(student).contains(expected))
}

pub fn sit(expected: Str) -> HostProcess {
  student = start_command("sit desk", has_terminal: true)
  press(student, "", expected)
  student
}

pub fn begin() -> HostProcess {
  student = sit("Press Ctrl-G to begin")
  press(student, go_on, "Write 13 in binary.")
  student
}

pub fn report_text() -> Text { run_command("report desk").stdout }

// Types the keys, and returns whether the text then appears. It may not, if something has failed.
pub fn appears(student: HostProcess, keys: Str, text: Str) -> Bool {
  if student.exit_code() is none { student.type_text(keys) }
  wait(1500ms)
  shown(student).contains(text)
}
