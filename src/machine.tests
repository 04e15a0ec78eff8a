import system { FakeDisk }
import unix { FakeProcess }

with Fs, Disk, FileInfo, FileControl = FakeDisk.new(), Process = FakeProcess.new()

fn identified(boot: Str, machine_id: Str?) -> Reading {
  Fs.files["/proc/sys/kernel/random/boot_id"] = copy boot.bytes
  if machine_id is some(id) { Fs.files["/etc/machine-id"] = copy id.bytes }
  Machine.identify().read_clocks()
}

// Otherwise a reboot would pass for a change of computer, whose uptime isn't held against the date.
test "a machine keeps its id over a reboot, and doesn't give the real one away" {
  before = identified("one\n", "abc123\n")
  after = identified("two\n", "abc123\n")
  expect before.machine == after.machine and before.boot != after.boot
  expect not before.machine.contains("abc123")
  expect identified("two\n", "def456\n").machine != before.machine
}

test "a machine with no id goes by its host name" {
  first = identified("one\n", none)
  expect identified("two\n", none).machine == first.machine
  Process.host = "desktop"
  expect identified("two\n", none).machine != first.machine
}

test "two machines whose ids are empty aren't taken for one" {
  first = identified("one\n", "")
  Process.host = "desktop"
  expect identified("two\n", "").machine != first.machine
}
