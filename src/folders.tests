// Several runners on one folder's name, while the folder is replaced, copied and put back.
import io
import tasks
import unix { FakeProcess, Process }
import ./samples
import ./sitting { Sitting }
import ./storage
import ./student { Student, begin, close_section, disk_with_boot_id, go_on, sit }

with Fs, Disk, FileInfo, FileControl = disk_with_boot_id(), Process = FakeProcess.new()

// A runner, and the file as it last read or wrote it.
type Window { student: Student, own: List<u8> }

type Keys = nothing | answer | go_on | close_section
type Changes = Int where 0 <= it <= 7

type Step =
  | issue(is_for_ann: Bool)
  | put_back(window: u8)
  | open
  | press(window: u8, Keys, changes_before_fault: Changes?)

type Steps = List<Step> where it.size <= 20

fn on_disk() -> List<u8> { io.read("desk/sitting") }

fn Window.press(edit self, keys: Keys, changes_before_fault: Changes?) {
  before = on_disk()
  if changes_before_fault is some(count) { Fs.failing_changes = [count] }
  @student.press(match keys {
    :nothing => ""
    :answer => "yes\t"
    :go_on => go_on
    :close_section => close_section
  })

  Fs.failing_changes = []
  if before != @own {
    expect on_disk() == before and not @student.sees("Question")
    return
  }

  if changes_before_fault is none { expect not @student.sees("NOT SAVED") }
  @own = on_disk()
}

test "a runner saves over just the sitting that it last read or saved" (steps: Steps) {
  var windows: List<Window> = [Window { student: begin(), own: on_disk() }]
  for step in steps {
    _ = tasks.sleep(1s)
    match step {
      :issue(is_for_ann) => {
        io.remove_tree("desk")
        paper = samples.paper_for(if is_for_ann { "ann" } else { "bo" })
        storage.create("desk", Sitting.new(paper))
      }
      :put_back(window) => io.save("desk/sitting", windows[window % windows.size].own)
      :open => windows.push(Window { student: sit(), own: on_disk() })
      :press(window, keys, fault) => windows[window % windows.size].press(keys, fault)
    }
  }
}
