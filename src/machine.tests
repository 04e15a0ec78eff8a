import system { FakeDisk }
import unix { FakeProcess }
import ./samples

with Fs, Disk, FileInfo, FileControl = FakeDisk.new(), Process = FakeProcess.new()

const an_id = "3d1219c7c4c5404aaa1f6d2a48adfda4"
const another_id = "b08dfa6083e7567a1921a715000001fb"

fn identified(boot: Str, machine_id: Str?) -> Reading {
  Fs.files[samples.boot_id] = copy boot.bytes
  if machine_id is some(id) { Fs.files["/etc/machine-id"] = copy id.bytes }
  Machine.identify().read_clocks()
}

// Otherwise a reboot would pass for a change of computer, whose uptime isn't held against the date.
test "a machine keeps its id over a reboot, and doesn't give the real one away" {
  before = identified("one\n", "{an_id}\n")
  after = identified("two\n", "{an_id}\n")
  expect before.machine == after.machine and before.boot != after.boot
  expect not before.machine.contains(an_id)
  expect identified("two\n", "{another_id}\n").machine != before.machine
}

test "a machine with no id goes by its host name" {
  first = identified("one\n", none)
  expect identified("two\n", none).machine == first.machine
  Process.host = "desktop"
  expect identified("two\n", none).machine != first.machine
}

test "two machines whose ids are empty aren't taken for one" {
  first = identified("one\n", "")
  Process.host = "desktop"
  expect identified("two\n", "").machine != first.machine
}

// By machine-id(5), an id is 32 hexadecimal digits that aren't all zero. The drawn text is too
// short to be one.
test "a machine goes by its host name exactly when it has no real id" (junk: Text) {
  contents = each(an_id, "uninitialized", "0".repeat(32), "z".repeat(32), junk.first_bytes(31))
  first = identified("one\n", "{contents}\n")
  expect identified("two\n", "{contents}\n").machine == first.machine
  Process.host = "desktop"
  expect (identified("two\n", "{contents}\n").machine == first.machine) == (contents == an_id)
}
