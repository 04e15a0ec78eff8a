import ./samples { after_reboot, after_running, after_sleeping, first_reading }

// Bo has 10 minutes for bin-1 and hex-1, 5 for a break and 20 for disk-1.
fn begun(paper: Paper = samples.paper_for("bo")) -> Sitting {
  var sitting = Sitting.new(paper)
  sitting.catch_up(first_reading(), true)
  sitting.proceed()
  sitting
}

fn Sitting.reading(self) -> Reading { @mark?.reading else panic("it has begun") }

fn Sitting.work(edit self, time: Duration) {
  for _ in 0..time.seconds() { @catch_up(after_running(@reading(), 1s), false) }
}

fn Sitting.current_id(self) -> Text? { @sheet.items[try @current()].question.id }

fn Sitting.reboot(edit self, time: Duration) { @catch_up(after_reboot(@reading(), time), true) }

fn Sitting.close_lid(edit self, time: Duration) {
  @catch_up(after_sleeping(@reading(), time), false)
}

fn Sitting.kill(edit self, time: Duration) { @catch_up(after_running(@reading(), time), true) }

fn Sitting.last_refund(self) -> Refund? { @interruptions.last()?.refund }

test "time before the start isn't charged" {
  var sitting = Sitting.new(samples.paper_for("bo"))
  sitting.catch_up(first_reading(), true)
  sitting.catch_up(after_running(first_reading(), 5h), true)
  sitting.proceed()
  expect sitting.timer.time_left() == 600_000 and sitting.started == first_reading().date + 5h
}

test "moving wraps around the open section, and only what's shown is seen" {
  var sitting = begun()
  expect sitting.current_id() == "bin-1" and sitting.sheet.items.count(item => item.is_seen()) == 1
  sitting.move_by(-1)
  expect sitting.current_id() == "hex-1"
  sitting.move_by(1)
  expect sitting.current_id() == "bin-1" and sitting.sheet.items.count(item => item.is_seen()) == 2
}

test "an answer can't be changed once its section has run out" {
  var sitting = begun()
  sitting.write("1101")
  sitting.work(10m)
  sitting.write("late")
  expect sitting.current() is none and sitting.sheet.items[0].answer == "1101"

  sitting.proceed()
  expect sitting.current_id() == "disk-1"
}

test "a section that starts by itself shows nothing until the student proceeds" {
  var sitting = begun()
  sitting.close_section()
  sitting.work(6m)
  expect sitting.timer.time_left() == 1_140_000 and not sitting.sheet.items[2].is_seen()
}

test "a restart goes back to the same question" {
  var sitting = begun()
  sitting.move_by(1)
  sitting.catch_up(after_running(sitting.reading(), 1m), true)
  sitting.proceed()
  expect sitting.current_id() == "hex-1" and sitting.timer.time_left() == 540_000
}

test "a power cut is refunded, less the time that may have been worked" {
  var sitting = begun()
  sitting.write("1101")
  sitting.move_by(1)
  sitting.write("4")
  sitting.reboot(2m)
  expect sitting.last_refund() == Refund { time: 115_000, verdict: :granted }
  expect sitting.timer.time_left() == 595_000 and sitting.interruptions[0].retired == [0, 1]
  expect sitting.current() is none

  sitting.proceed()
  expect sitting.current_id() == "hex-2"
  sitting.move_by(1)
  sitting.write("changed")
  expect sitting.current_id() == "bin-1" and sitting.sheet.items[0].answer == "1101"
}

test "a kill is charged in full, and doesn't get the student another question" {
  var sitting = begun()
  sitting.kill(2m)
  expect sitting.last_refund() == Refund { verdict: :not_covered }
  expect sitting.timer.time_left() == 480_000 and sitting.current_id() == "bin-1"
}

test "a closed lid is refunded once it's long enough" {
  var sitting = begun()
  sitting.close_lid(14_999ms)
  expect sitting.last_refund() == Refund { verdict: :too_short } and sitting.current_id() == "bin-1"
  sitting.close_lid(15s)
  expect sitting.last_refund() == Refund { time: 15_000, verdict: :granted }
}

test "refunds stop at the limit for one outage, and then at the allowance" {
  var sitting = begun()
  for time in [6m, 4m, 2m, 1m] { sitting.close_lid(time) }
  expect sitting.interruptions.map(each => each.refund) == [
    Refund { time: 300_000, verdict: :capped },
    Refund { time: 240_000, verdict: :granted },
    Refund { time: 60_000, verdict: :capped },
    Refund { verdict: :allowance_spent },
  ]
  expect sitting.timer.time_left() == 420_000
}

test "without enough spares, the questions stay and nothing is refunded" {
  var sitting =
    begun(Paper { ..samples.paper_for("bo"), spares: samples.paper_for("bo").spares[..1] })
  sitting.move_by(1)
  before = sitting.sheet
  if each(true, false) { sitting.reboot(1m) } else { sitting.close_lid(1m) }
  expect sitting.last_refund() == Refund { verdict: :no_spares }
  expect sitting.sheet == before and sitting.timer.time_left() == 540_000
}

test "a reboot that the date makes look short still takes the question away" {
  var sitting = begun()
  sitting.reboot(10s)
  expect sitting.last_refund() == Refund { verdict: :too_short }
  sitting.proceed()
  expect sitting.current_id() == "bin-2"
}

test "a date that's caught going backward takes the question away even with no spare" {
  var sitting = begun(Paper { ..samples.paper_for("bo"), spares: [] })
  sitting.catch_up(
    Reading { ..after_reboot(sitting.reading(), 5m), date: first_reading().date },
    true,
  )
  expect sitting.last_refund() == Refund { verdict: :unverifiable }
  expect sitting.sheet.items[0].status is :locked and sitting.timer.time_left() == 540_000
}

test "if the section runs out even with the refund, its draft counts and no spare is spent" {
  var sitting = begun()
  sitting.write("110")
  sitting.close_lid(16m)
  expect sitting.timer.phase is :on_break and sitting.timer.time_left() == 240_000
  expect sitting.sheet.items[0].is_in(0) and sitting.interruptions[0].retired.is_empty()
}

test "an outage that outlasts the exam isn't refunded" {
  var sitting = begun()
  sitting.reboot(24h * 365 * 1000)
  expect sitting.timer.phase is :finished and sitting.last_refund() == Refund { verdict: :too_late }
  sitting.kill(1m)
  expect sitting.interruptions.size == 1
}

test "an outage in a break gives the break back" {
  var sitting = begun()
  sitting.close_section()
  sitting.close_lid(4m)
  expect sitting.timer.time_left() == 300_000 and sitting.interruptions[0].was_on_break
}

test "quitting isn't an outage, even with a reboot after it" {
  var sitting = begun()
  sitting.quit()
  sitting.reboot(1m)
  expect sitting.last_refund() == Refund { verdict: :not_covered }
  sitting.reboot(1m)
  expect sitting.last_refund()?.verdict == :granted
}

type FewSeconds = Int where 0 <= it <= 20
type Seconds = Int where 0 <= it <= 400

type Step =
  | think(FewSeconds)
  | type_more
  | move_on
  | proceed
  | close_section
  | kill(Seconds)
  | close_lid(Seconds)
  | reboot(Seconds)

// This keeps its own books of real time, and of what the student has had in front of them.
test "no student gets more time with a question than its section has" (
  steps: List<Step>,
  covers_kills: Bool,
) {
  var paper = samples.paper_for("bo")
  paper.sections[0].time = 60_000
  if covers_kills { paper.policy.causes.push(:kill) }

  var sitting = begun(paper), first_seen = Map<Text, Moment>(), typed = Map<Text, Text>()
  for step in steps {
    if sitting.current_id() is some(id) { _ = first_seen.get_or_insert(id, sitting.reading().date) }
    match step {
      :think(seconds) => sitting.work(1s * seconds)
      :move_on => sitting.move_by(1)
      :proceed => sitting.proceed()
      :close_section => sitting.close_section()
      :kill(seconds) => sitting.kill(1s * seconds)
      :close_lid(seconds) => sitting.close_lid(1s * seconds)
      :reboot(seconds) => sitting.reboot(1s * seconds)
      :type_more => if sitting.current() is some(index) {
        item = sitting.sheet.items[index]
        sitting.write(item.answer + "x")
        if sitting.sheet.items[index].answer != item.answer {
          typed[item.question.id] = item.answer + "x"
          since = first_seen.get(item.question.id) else panic("it was seen")
          expect sitting.reading().date - since
            < if item.question.topic == "disks" { 20m } else { 1m }
        }
      }
    }

    expect sitting.sheet.items.all(item => item.answer == (typed.get(item.question.id) else ""))
    if sitting.timer.is_running() {
      charged = sitting.timer.closed.sum() + sitting.timer.used + sitting.timer.break_used
      uncharged = (sitting.reading().date - first_reading().date).ms() - charged
      expect uncharged == sitting.refunded() and uncharged <= 600_000
    }
  }
}
