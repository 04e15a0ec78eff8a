// The keys that edit an answer.
import unix { FakeProcess, Process }
import ./student { begin, disk_with_boot_id, report_text }

const ctrl_k = "\x0b"
const ctrl_u = "\x15"
const home = "\x1b[H"

with Fs, Disk, FileInfo, FileControl = disk_with_boot_id(), Process = FakeProcess.new()

test "Ctrl-U and Ctrl-K do nothing in an answer" {
  var student = begin()
  for keys in ["line one\rsecond paragraph" + ctrl_u, home + ctrl_k] {
    student.press(keys)
    student.wait(1s)
    expect student.sees("line one") and student.sees("second paragraph")
    expect report_text().contains("> line one\n    > second paragraph\n")
  }
}
