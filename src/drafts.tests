// What becomes of a draft after an interruption, from the keys to the report. These tests run the
// screen without main, since only a fake process can be put to sleep.
import system { FakeDisk }
import tasks
import unix { FakeProcess, Process }
import extra/term_ui as ui
import ./machine { Machine }
import ./paper { Paper }
import ./report
import ./runner { Runner }
import ./samples
import ./screen { Screen }
import ./sitting { Sitting }
import ./storage

const boot_id = "/proc/sys/kernel/random/boot_id"
const go_on = "\x07"
const close_section = "\x18\x19"

fn disk_with_boot_id() -> FakeDisk {
  var disk = FakeDisk.new()
  disk.files[boot_id] = copy "first".bytes
  disk
}

with Fs, Disk, FileInfo, FileControl = disk_with_boot_id(), Process = FakeProcess.new()

type Student { screen: Screen, session: ui.Session, shown: Text = "" }

// Starts a runner on what the disk has. Any earlier one has been killed.
fn sit() -> Student {
  sitting = storage.load("desk")
  var student = Student {
    screen: Screen {
      acknowledged: sitting.interruptions.size,
      runner: Runner.resume("desk", Machine.identify(), sitting),
    },
    session: ui.Session.new((80, 24)),
  }

  student.press("")
  student
}

fn begin(paper: Paper = samples.paper_for("bo")) -> Student {
  storage.create("desk", Sitting.new(paper))
  var student = sit()
  student.press(go_on)
  student
}

fn Student.press(edit self, keys: Str) {
  @session.send_keys(keys)
  @shown =
    @session.render((edit provider) => with ui.View = edit provider { @screen.show() }).text()
}

fn Student.sees(self, text: Str) -> Bool { @shown.contains(text) }

fn Student.wait(edit self, time: Duration) {
  end = Clock.monotonic() + time
  while Clock.monotonic() < end {
    _ = tasks.sleep(min(4s, end - Clock.monotonic()))
    @press("")
  }
}

fn Student.close_lid(edit self, time: Duration) {
  Process.time_asleep += time
  @press("")
}

fn report_text() -> Text { report.text(storage.load("desk")) }

// Bo finishes the essay, and touches it up with 0:10 left. Then the lid closes.
fn interrupted_essay() -> Student {
  var student = begin()
  student.press(close_section + go_on + "The cache was not synced\t")
  student.wait(20m - 11s)
  student.press(".")
  student.wait(1s)
  expect student.sees("Saved as a draft") and student.sees("0:10 left")

  student.close_lid(15s)
  expect student.sees("Refunded 0:15") and student.sees("0:10 left")
  student
}

test "an essay that was touched up just before an outage counts" {
  var student = interrupted_essay()
  student.press(each("", go_on))
  student.wait(10s)
  expect student.sees("The exam is over")

  text = report_text()
  expect not text.contains("Replaced questions")
  expect text.contains(
    "\n  2.1 disk-1 (disks, 10 points, a draft that was locked after an interruption)"
  )
  expect text.contains("A spare was offered, and wasn't taken.")
  expect text.contains("already written?\n    > The cache was not synced.\n")
  expect not text.contains("disk-2") and not text.contains("Why is a file saved")
}
