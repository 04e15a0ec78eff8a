// A student at the screen, for the tests to share. It runs without main, since only a fake process
// can be put to sleep.
import system { FakeDisk }
import tasks
import unix { FakeProcess, Process }
import extra/term_ui as ui
import ./keyboard { go_on }
import ./machine { Machine }
import ./paper { Paper }
import ./report
import ./runner { Runner }
import ./samples { boot_id }
import ./screen { Screen }
import ./sitting { Sitting }
import ./storage

pub fn disk_with_boot_id() -> FakeDisk {
  var disk = FakeDisk.new()
  disk.files[boot_id] = copy "first".bytes
  disk
}

with Fs, Disk, FileInfo, FileControl = disk_with_boot_id(), Process = FakeProcess.new()

pub type Student { pub screen: Screen, session: ui.Session, pub shown: Text = "" }

// Starts a runner on what the disk has. Any earlier one has been killed.
pub fn sit() -> Student {
  loaded = storage.load("desk")
  var student = Student {
    screen: Screen {
      acknowledged: loaded.sitting.interruptions.size,
      runner: Runner.resume(loaded.file, Machine.identify(), loaded.sitting),
    },
    session: ui.Session.new((80, 24)),
  }

  student.press("")
  student
}

// The power fails, and the runner is started again when the new boot has this uptime.
pub fn reboot(time: Duration, uptime: Duration) -> Student {
  _ = tasks.sleep(time)
  Fs.files[boot_id].push('+')
  Process.time_asleep += uptime - 1ms * machine.uptime()
  sit()
}

pub fn at_instructions(paper: Paper) -> Student {
  storage.create("desk", Sitting.new(paper))
  sit()
}

pub fn begin(paper: Paper = samples.paper_for("bo")) -> Student {
  var student = at_instructions(paper)
  student.press(go_on)
  student
}

pub fn Student.press(edit self, keys: Str) {
  @session.send_keys(keys)
  @shown =
    @session.render((edit provider) => with ui.View = edit provider { @screen.show() }).text()
}

pub fn Student.resize(edit self, columns: Int, rows: Int) {
  @session.resize((columns, rows))
  @press("")
}

// A sentence may be wrapped anywhere.
pub fn Student.sees(self, text: Str) -> Bool { @shown.words().list().join(" ").contains(text) }

pub fn Student.sees_offer(self) -> Bool { @sees("Press Ctrl-N") }

// Returns what's in the box on a question's page, unless that's blank.
pub fn Student.answer(self) -> Text? {
  box = try @shown.cut_text("Your answer").1
  text =
    box.lines().filter(line => line.starts_with("│")).map(line => line.replace("│", "")).join("")
  if text.is_blank() { none } else { text.words().list().join("") }
}

pub fn Student.wait(edit self, time: Duration) {
  end = Clock.monotonic() + time
  while Clock.monotonic() < end {
    _ = tasks.sleep(min(4s, end - Clock.monotonic()))
    @press("")
  }
}

pub fn Student.close_lid(edit self, time: Duration) {
  Process.time_asleep += time
  @press("")
}

pub fn saved_sitting() -> Sitting { storage.load("desk").sitting }

pub fn report_text() -> Text { report.text(saved_sitting()) }

// The part of the report that's marked.
pub fn counted() -> Text { report_text().cut_text("Replaced questions").0 }
