import ./samples { after_running, first_reading }

// Bo has 10 minutes for bin-1 and hex-1, 5 for a break and 20 for disk-1.
fn begun(paper: Paper = samples.paper_for("bo")) -> Sitting {
  var sitting = Sitting.new(paper)
  sitting.catch_up(first_reading(), true)
  sitting.proceed()
  sitting
}

fn Sitting.reading(self) -> Reading { @mark?.reading else panic("it has begun") }

fn Sitting.work(edit self, time: Duration) {
  for _ in 0..time.seconds() { @catch_up(after_running(@reading(), 1s), false) }
}

fn Sitting.current_id(self) -> Text? { @sheet.items[try @current()].question.id }

test "time before the start isn't charged" {
  var sitting = Sitting.new(samples.paper_for("bo"))
  sitting.catch_up(first_reading(), true)
  sitting.catch_up(after_running(first_reading(), 5h), true)
  sitting.proceed()
  expect sitting.timer.time_left() == 600_000 and sitting.started == first_reading().date + 5h
}

test "moving wraps around the open section, and only what's shown is seen" {
  var sitting = begun()
  expect sitting.current_id() == "bin-1" and sitting.sheet.items.count(item => item.is_seen()) == 1
  sitting.move_by(-1)
  expect sitting.current_id() == "hex-1"
  sitting.move_by(1)
  expect sitting.current_id() == "bin-1" and sitting.sheet.items.count(item => item.is_seen()) == 2
}

test "an answer can't be changed once its section has run out" {
  var sitting = begun()
  sitting.write("1101")
  sitting.work(10m)
  sitting.write("late")
  expect sitting.current() is none and sitting.sheet.items[0].answer == "1101"

  sitting.proceed()
  expect sitting.current_id() == "disk-1"
}

test "a section that starts by itself shows nothing until the student proceeds" {
  var sitting = begun()
  sitting.close_section()
  sitting.work(6m)
  expect sitting.timer.time_left() == 1_140_000 and not sitting.sheet.items[2].is_seen()
}

test "a restart goes back to the same question" {
  var sitting = begun()
  sitting.move_by(1)
  sitting.catch_up(after_running(sitting.reading(), 1m), true)
  sitting.proceed()
  expect sitting.current_id() == "hex-1" and sitting.timer.time_left() == 540_000
}
