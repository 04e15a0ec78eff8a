// Bounds the time between two readings of the machine's clocks, of which nothing was recorded.
import ./millis { Millis }
import ./paper { Cause }

// A runner that's working never takes keys for longer than this without saving a mark.
pub const max_silence = 5000

// A date can be this far out without anyone having set it.
const date_tolerance = 5000

// Less than this is taken for the time between reading one clock and the other.
const min_sleep = 1000

pub data Reading {
  machine: Text,
  boot: Text,      // the kernel's id for this boot
  uptime: Millis,  // counts sleep, and can't be set
  awake: Millis,   // doesn't count sleep, and is only compared within one run
  date: Moment,    // whatever the student says it is
}

// What became of the runner that took the earlier reading.
pub type Fate = still_running | died | quit

// How far a gap's length can be trusted.
pub type Evidence =
  | measured     // by the uptime, within one boot
  | by_date      // by the date alone
  | lower_bound  // the clocks contradict each other, so it may have been any longer time

pub data Gap {
  from: Moment,
  to: Moment,
  cause: Cause,
  evidence: Evidence,
  length: Millis,
  outage: Millis,  // the part of the length in which the student can't have been working
} where outage <= length

// The claims below spell out the rules' numbers, so that they check the constants too.

// Whether the uptime alone says how long it has been.
pub spec fn is_measured(last: Reading, now: Reading) -> Bool {
  last.boot == now.boot and last.uptime <= now.uptime
}

// The time that the clocks show to have passed. After a reboot, it's at least the new uptime.
pub spec fn elapsed(last: Reading, now: Reading) -> Int {
  if is_measured(last, now) { return now.uptime - last.uptime }
  by_date = max((now.date - last.date).ms(), 0)
  if last.boot != now.boot and last.machine == now.machine {
    max(by_date, now.uptime)
  } else {
    by_date
  }
}

// Whether a clock has been caught going backward.
pub spec fn is_set_back(last: Reading, now: Reading) -> Bool {
  if last.boot == now.boot { return now.uptime < last.uptime }
  (now.date - last.date).ms() + 5000 < if last.machine == now.machine { now.uptime } else { 0 }
}

pub spec fn time_asleep(last: Reading, now: Reading) -> Int {
  elapsed(last, now) - (now.awake - last.awake)
}

// Whether a runner that kept running was neither asleep nor frozen, by any of the clocks.
pub spec fn is_steady(last: Reading, now: Reading) -> Bool {
  is_measured(last, now)
    and elapsed(last, now) <= 5000
    and time_asleep(last, now) < 1000
    and (now.date - last.date).ms() <= elapsed(last, now) + 5000
}

pub fn between(last: Reading, now: Reading, fate: Fate) -> Gap {
  // Setting the date changes nothing within one boot.
  claim if last.boot == now.boot and last.uptime <= now.uptime {
    result.length == now.uptime - last.uptime and result.evidence is :measured
  } else {
    result.evidence is not :measured
  }

  // Nor can it hide the time since a reboot.
  claim if last.boot != now.boot and last.machine == now.machine { result.length >= now.uptime }

  claim result.from == last.date and result.to == now.date and result.length == elapsed(last, now)
  claim (result.evidence is :lower_bound) == is_set_back(last, now)
  claim result.is_interruption() == (fate is not :still_running or not is_steady(last, now))

  claim match result.cause {
    :reboot => fate is :died and last.boot != now.boot
    :kill => fate is :died and last.boot == now.boot
    :sleep => fate is :still_running and time_asleep(last, now) >= 1000
    :freeze => fate is :still_running and time_asleep(last, now) < 1000
    :quit => fate is :quit
  }

  // Only time that was certainly lost counts as an outage.
  claim result.outage
    == if result.cause is :sleep {
      min(time_asleep(last, now), result.length)
    } else {
      max(result.length - 5000, 0)
    }

  (length, evidence) = bound_length(last, now)

  // The runner may have gone on for a while after its last mark.
  var outage = max(length - max_silence, 0)
  var cause: Cause = match fate {
    :quit => :quit
    :died => if last.boot == now.boot { :kill } else { :reboot }
    :still_running => :freeze
  }

  asleep = length - (now.awake - last.awake)
  if fate is :still_running and asleep >= min_sleep {
    (cause, outage) = (:sleep, min(asleep, length))
  }

  Gap { from: last.date, to: now.date, cause, evidence, length, outage }
}

fn bound_length(last: Reading, now: Reading) -> (Millis, Evidence) {
  is_same_boot = last.boot == now.boot
  if is_same_boot and last.uptime <= now.uptime { return (now.uptime - last.uptime, :measured) }

  // Another machine may have been up since long before the last mark.
  at_least = if not is_same_boot and last.machine == now.machine { now.uptime } else { 0 }
  by_date = (now.date - last.date).ms()
  is_contradicted = is_same_boot or by_date < at_least - date_tolerance
  (max(by_date, at_least), if is_contradicted { :lower_bound } else { :by_date })
}

// Whether this is more than the usual wait between two marks.
pub fn Gap.is_interruption(self) -> Bool { @has_stopped_runner() or @date_jump() is not none }

// Whether the runner is known to have stopped marking time.
pub fn Gap.has_stopped_runner(self) -> Bool {
  @cause is not :freeze or @length > max_silence or @evidence is not :measured
}

// Returns the time that only the date shows. A virtual machine that's paused stops its uptime, but
// that can't be told from a wrong date being put right, so this is reported and isn't charged.
pub fn Gap.date_jump(self) -> Millis? {
  jump = (@to - @from).ms() - @length
  if jump > date_tolerance { jump } else { none }
}
