import ./samples { after_reboot, after_running, after_sleeping, first_reading }

fn summary(now: Reading, fate: Fate) -> (Cause, Evidence, Int, Int) {
  gap = between(first_reading(), now, fate)
  (gap.cause, gap.evidence, gap.length, gap.outage)
}

fn with_date_moved(reading: Reading, by: Duration) -> Reading {
  Reading { ..reading, date: reading.date + by }
}

test "a kill is measured by the uptime, whatever the date says" {
  now = with_date_moved(after_running(first_reading(), 1m), each(0s, -1h, 1h))
  expect summary(now, :died) == (:kill, :measured, 60_000, 55_000)
}

test "only a long silence interrupts a runner that's still running" {
  start = first_reading()
  expect not between(start, after_running(start, 5s), :still_running).is_interruption()
  expect between(start, after_running(start, 5001ms), :still_running).is_interruption()
  expect between(start, after_sleeping(start, 2s), :still_running).is_interruption()
  expect between(start, start, each(Fate.died, :quit)).is_interruption()
}

test "a date that runs over 5 s ahead of the uptime is an interruption, and isn't charged" {
  jump = each(-1h, 5s, 5001ms, 1h)
  now = with_date_moved(after_running(first_reading(), 1s), jump)
  gap = between(first_reading(), now, :still_running)
  expect gap.is_interruption() == (jump > 5s) and gap.length == 1000 and gap.outage == 0
  expect gap.date_jump() == if jump > 5s { jump.ms() } else { none }
}

test "a short sleep doesn't turn a long freeze into an outage" {
  frozen = after_running(first_reading(), 10m)
  expect summary(frozen, :still_running) == (:freeze, :measured, 600_000, 595_000)
  expect summary(after_sleeping(frozen, 3s), :still_running) == (:sleep, :measured, 603_000, 3000)
}

test "a reboot is measured by the date" {
  now = after_reboot(first_reading(), 100s)
  expect summary(now, :died) == (:reboot, :by_date, 100_000, 95_000)
  expect summary(now, :quit) == (:quit, :by_date, 100_000, 95_000)
}

test "a date that's set back over a reboot leaves the uptime as a lower bound" {
  now = after_reboot(first_reading(), 100s)
  expect summary(with_date_moved(now, -85s), :died) == (:reboot, :by_date, 20_000, 15_000)
  expect summary(with_date_moved(now, each(-86s, -24h * 9000)), :died)
    == (:reboot, :lower_bound, 20_000, 15_000)
}

test "the uptime of a borrowed machine isn't charged" {
  now = Reading { ..after_reboot(first_reading(), 100s), machine: "desktop", uptime: 900_000_000 }
  expect summary(now, :died) == (:reboot, :by_date, 100_000, 95_000)
}

test "an uptime that goes backward isn't believed" {
  now = Reading { ..after_running(first_reading(), 1m), uptime: 5 }
  expect summary(now, :died) == (:kill, :lower_bound, 60_000, 55_000)
}

test "any two readings make a gap" (last: Reading, now: Reading, fate: Fate) {
  gap = between(last, now, fate)
  expect gap.outage <= gap.length
}
