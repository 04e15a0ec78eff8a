// Lengths of time, in whole milliseconds, so that the accounts add up exactly.

pub type Millis = Size

// Writes a length as a clock does, as in 4:05 or 1:04:05. Parts of a second are dropped.
pub fn clock_text(length: Millis) -> Text {
  seconds = length / 1000
  minutes = seconds / 60
  if minutes < 60 { return "{minutes}:{(seconds % 60).zero_pad(2)}" }
  "{minutes / 60}:{(minutes % 60).zero_pad(2)}:{(seconds % 60).zero_pad(2)}"
}

test clock_text {
  0         => "0:00"
  59_999    => "0:59"
  245_000   => "4:05"
  3_845_000 => "1:04:05"
}
