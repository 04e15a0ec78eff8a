fn started(limits: [Millis], break_limit: Millis) -> Timer {
  var timer = Timer.new(limits, break_limit)
  timer.start_section()
  timer
}

test "no time is charged before the exam starts" {
  var timer = Timer.new([10], 5)
  timer.charge(100)
  expect timer == Timer.new([10], 5)
}

test "a section closes at its limit, and not before" {
  var timer = started([10, 20], 5)
  timer.charge(9)
  expect timer.open_section() == 0 and timer.time_left() == 1
  timer.charge(1)
  expect timer.phase is :on_break and timer.closed == [10] and timer.time_left() == 5
}

test "a long absence runs through the break and into the next section" {
  var timer = started([10, 20], 5)
  timer.charge(18)
  expect timer.open_section() == 1 and timer.time_left() == 17
  timer.charge(1000)
  expect timer.phase is :finished and timer.closed == [10, 20]
}

test "the breaks share one allowance" {
  var timer = started([10, 10, 10], 5)
  timer.close_section()
  timer.charge(3)
  timer.start_section()
  expect timer.time_left() == 10
  timer.close_section()
  expect timer.phase is :on_break and timer.time_left() == 2
}

test "without breaks, one section follows another" {
  var timer = started([10, 20], 0)
  timer.charge(10)
  expect timer.open_section() == 1 and timer.time_left() == 20
}

test "a finished exam can't be started again" {
  var timer = started([10], 5)
  timer.close_section()
  timer.start_section()
  expect timer.phase is :finished
}

test "time that's charged at once is the same as time in small steps" (
  limits: [u8; 3],
  break_limit: u8,
  steps: List<u8>,
) {
  var at_once = started(limits.map(limit => Millis(limit)), break_limit)
  var in_steps = copy at_once
  at_once.charge(steps.sum(step => Int(step)))
  in_steps.charge(0)
  for step in steps { in_steps.charge(step) }
  expect at_once == in_steps
}
