// Several runners on one folder's name, while the folder is replaced, copied and put back. The
// tests of this that run the whole program are in folders_scenarios.tests.
import io
import tasks
import unix { FakeProcess, Process }
import ./keyboard { close_section, go_on }
import ./samples
import ./sitting { Sitting }
import ./storage
import ./student { Student, begin, disk_with_boot_id, report_text, sit }

with Fs, Disk, FileInfo, FileControl = disk_with_boot_id(), Process = FakeProcess.new()

test "a file that's deleted is saved again, but not into a folder that has taken its folder's name" {
  var student = begin()
  io.remove("desk/sitting")
  student.press("11\t")
  expect report_text().contains("> 11\n")

  io.rename("desk", "moved")
  io.make_folders("desk")
  student.wait(1s)
  expect student.sees("NOT SAVED") and io.list_names("desk").is_empty()
}

test "a file that's overwritten is left alone, and the exam goes on when it's put back" {
  var student = begin()
  student.press("11")
  student.wait(1s)
  own = on_disk()
  io.save("desk/sitting", "shopping list")
  student.wait(1s)
  expect student.sees("the folder now holds a different sitting")
  expect io.read_text("desk/sitting") == "shopping list"

  io.save("desk/sitting", own)
  student.wait(1s)
  expect student.sees("Write 13 in binary.") and student.sees("Saved as a draft")
  expect student.answer() == "11" and report_text().contains("Interruptions: 0")
}

test "a runner knows its own sitting, however far its failed saves got" {
  var student = begin()
  student.press("11")
  for _ in 0..2 {
    Fs.failing_changes = [each(0..=7)]
    student.wait(1s)
  }

  Fs.failing_changes = []
  student.wait(1s)
  expect student.sees("Saved as a draft") and report_text().contains("> 11\n")
}

// This build would write the same sitting with other bytes.
const before_keeping: [u8] = embed "../test/before-keeping.sitting"

test "a runner knows its own sitting if an older build wrote it" {
  Fs.files["desk/sitting"] = copy before_keeping
  var student = sit()
  student.press(go_on)
  expect student.sees("Write 13 in binary.")
}

// A runner, and the file as it last read or wrote it.
type Window { student: Student, own: List<u8> }

type Keys = nothing | answer | go_on | close_section
type Changes = Int where 0 <= it <= 7

type Step =
  | issue(is_for_ann: Bool)
  | put_back(window: u8)
  | open
  | press(window: u8, Keys, changes_before_fault: Changes?)

type Steps = List<Step> where it.size <= 20

fn on_disk() -> List<u8> { io.read("desk/sitting") }

fn Window.press(edit self, keys: Keys, changes_before_fault: Changes?) {
  before = on_disk()
  if changes_before_fault is some(count) { Fs.failing_changes = [count] }
  @student.press(match keys {
    :nothing => ""
    :answer => "yes\t"
    :go_on => go_on
    :close_section => close_section
  })

  Fs.failing_changes = []
  if before != @own {
    expect on_disk() == before and not @student.sees("Write") and not @student.sees("Why")
    return
  }

  if changes_before_fault is none { expect not @student.sees("NOT SAVED") }
  @own = on_disk()
}

test "a runner saves over just the sitting that it last read or saved" (steps: Steps) {
  var windows: List<Window> = [Window { student: begin(), own: on_disk() }]
  for step in steps {
    _ = tasks.sleep(1s)
    match step {
      :issue(is_for_ann) => {
        io.remove_tree("desk")
        paper = samples.paper_for(if is_for_ann { "ann" } else { "bo" })
        storage.create("desk", Sitting.new(paper))
      }
      :put_back(window) => io.save("desk/sitting", windows[window % windows.size].own)
      :open => windows.push(Window { student: sit(), own: on_disk() })
      :press(window, keys, fault) => windows[window % windows.size].press(keys, fault)
    }
  }
}
