// The exam's clock. Once it has started, it's always charging either a section or the breaks.
import bytes { Bytes }
import ./millis { Millis }

pub type Phase = not_started | in_section | on_break | finished

pub type Timer {
  pub readonly limits: List<Millis>,  // one for each section
  pub readonly break_limit: Millis,
  pub readonly phase: Phase = :not_started,
  pub readonly closed: List<Millis> = [],  // the time that each closed section took
  pub readonly used: Millis = 0,           // by the open section
  pub readonly break_used: Millis = 0,
}
  claim @closed.size <= @limits.size and (@phase is :finished) == (@closed.size == @limits.size)
  claim if @phase is :in_section { @used <= @limits[@closed.size] } else { @used == 0 }
  claim @break_used <= @break_limit
  claim every index, time in @closed { time <= @limits[index] }

  // A closed section never reopens.
  claim every method { @closed.size >= old @closed.size }

  claim every method { @limits == old @limits and @break_limit == old @break_limit }

pub Timer is Bytes

pub spec fn Timer.charged(self) -> Int { @closed.sum() + @used + @break_used }

// How long a running exam would last if the student did nothing more. What's left of the breaks
// counts only while there's a break to come.
pub spec fn Timer.time_to_end(self) -> Int {
  has_break = @phase is :on_break or @current_section() + 1 < @limits.size
  @limits[@current_section()..].sum()
    - @used
    + if has_break { @break_limit - @break_used } else { 0 }
}

pub fn Timer.new(limits: [Millis], break_limit: Millis) -> Timer {
  require not limits.is_empty()

  Timer { limits, break_limit }
}

pub fn Timer.is_running(self) -> Bool {
  // Most claims on time are about a running timer, so a slip here would empty them.
  claim result == (@phase is not :not_started | :finished)

  @phase is :in_section | :on_break
}

// Returns the index of the section that's open, or else of the one that comes next. Once the exam
// is over, that's past the last one.
pub fn Timer.current_section(self) -> Size {
  // Other claims are worded with this, so a slip here would change them too.
  claim result == @closed.size

  @closed.size
}

pub fn Timer.open_section(self) -> Size? {
  if @phase is :in_section { @current_section() } else { none }
}

// Returns the time until the open section or the break runs out.
pub fn Timer.time_left(self) -> Millis? {
  match @phase {
    :in_section => @limits[@current_section()] - @used
    :on_break => @break_limit - @break_used
    :not_started | :finished => none
  }
}

// Starts the exam, or ends a break. What's left of the breaks is kept for later.
pub fn Timer.start_section(edit self) {
  claim @closed == old @closed and (@phase is :in_section or old @phase is :finished)
  claim @charged() == (old self).charged()

  if @phase is :not_started | :on_break { @phase = :in_section }
}

// Time that a section didn't use is not carried over.
pub fn Timer.close_section(edit self) {
  claim @closed == if old @phase is :in_section { old @closed + [old @used] } else { old @closed }
  claim @charged() == (old self).charged()

  if @phase is not :in_section { return }
  @closed.push(@used)
  @used = 0
  @phase = if @closed.size == @limits.size { :finished } else { :on_break }
}

// Charges the time. When a section runs out the break begins, and when the break runs out the next
// section does, so staying away gains nothing.
pub fn Timer.charge(edit self, time: Millis) {
  claim if (old self).is_running() and @phase is not :finished {
    @charged() == (old self).charged() + time
  }

  claim (old self).charged() <= @charged() <= (old self).charged() + time

  // The exam ends when its time is used up, and no sooner. So does a section.
  claim if (old self).is_running() {
    (@phase is :finished) == (time >= (old self).time_to_end())
      and @charged() == (old self).charged() + min(time, (old self).time_to_end())
  }

  claim if old @phase is :in_section {
    (@closed.size > old @closed.size) == (old @used + time >= @limits[(old self).current_section()])
      and (@closed.size > old @closed.size or @phase is :in_section)
  }

  claim if old @phase is :in_section and @closed.size == old @closed.size {
    @used == old @used + time
  }

  var rest = time
  while @time_left() is some(left) {
    invariant 0 <= rest <= time and @charged() + rest == (old self).charged() + time
    invariant @time_to_end() - rest == (old self).time_to_end() - time
    invariant if old @phase is :in_section {
      if @closed.size == old @closed.size {
        @phase is :in_section and @used + rest == old @used + time
      } else {
        old @used + time >= @limits[(old self).current_section()]
      }
    }

    step = min(rest, left)
    rest -= step
    if @phase is :in_section { @used += step } else { @break_used += step }
    if step < left { return }
    if @phase is :in_section { @close_section() } else { @start_section() }
  }
}
