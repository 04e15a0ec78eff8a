// The limits on refunds, from the keys to the report.
import unix { FakeProcess, Process }
import ./keyboard { close_section, go_on }
import ./samples
import ./student { at_instructions, begin, disk_with_boot_id, report_text }

with Fs, Disk, FileInfo, FileControl = disk_with_boot_id(), Process = FakeProcess.new()

test "an extension lengthens the times, and not the most that one outage is refunded" {
  var student = at_instructions(samples.paper_for("ann"))
  expect student.sees("1. Numbers: 15:00 2. Systems: 30:00 Breaks between sections: 10:00 in all")
  student.press(go_on + "1101\t")
  student.close_lid(6m)
  expect student.sees("Refunded 5:00, since that is the most that the policy allows.")
  expect student.sees("14:00 left")
  student.press(go_on)
  expect student.sees("Write 0x3C in decimal.")
}

test "a sleep in a break spends the allowance" {
  var student = begin()
  student.press(close_section)
  for _ in 0..2 { student.close_lid(5m) }
  expect student.sees("5:00 left in the break")

  student.press(go_on + "no")
  student.close_lid(4m)
  expect student.sees("Refunded 0:00, since no allowance was left.") and student.sees("16:00 left")
  student.press(go_on + " sync")
  student.wait(1s)
  text = report_text()
  expect text.contains("> no sync\n")
  expect text.contains("Breaks: 0:00 of 5:00\nRefunded: 10:00 of 10:00\n")
}
