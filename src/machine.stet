// Reads what Linux knows about the time, and about which boot of which machine this is.
import codec
import io
import sha256
import unix { Process }
import ./gap { Reading }
import ./millis { Millis }

pub type Machine { id: Text, boot: Text }

pub fn Machine.identify() -> Machine {
  boot = io.read_text("/proc/sys/kernel/random/boot_id")
  id = io.read_text("/etc/machine-id") catch io.Error { reason: :missing, .. } { "" }
  name = if is_machine_id(id.trim()) { id } else { host_name() }

  // The id goes to the instructor in the sitting, so it's hashed, as machine-id(5) asks.
  Machine { id: codec.hex(sha256.hmac_bytes(name.trim(), "examclock")), boot: boot.trim() }
}

// A system image may leave the file empty, or with a placeholder that all its copies share.
fn is_machine_id(text: Str) -> Bool {
  codec.from_hex(text) is some(id) and id.size == 16 and id.any(byte => byte != 0)
}

// Machines that have no name are taken to be the same one, which can only charge more time.
fn host_name() -> Text {
  if Process.host_name() is :ok(name) { name } else { "" }
}

// This is CLOCK_BOOTTIME, which goes on while the lid is closed.
pub fn uptime() -> Millis { Process.read_clock(:since_boot) / 1_000_000 }

pub fn Machine.read_clocks(self) -> Reading {
  Reading {
    machine: @id,
    boot: @boot,
    uptime: uptime(),
    awake: Clock.monotonic_micros() / 1000,
    date: Clock.now(),
  }
}
