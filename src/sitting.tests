import ./samples { after_reboot, after_running, after_sleeping, begun, first_reading }
import ./sheet { Status }
import ./trial {
  Setup, Step, Trial, choice_setups, choice_steps, runs_after_an_offer, runs_in_a_choice,
  short_runs, telling_setups, telling_steps,
}

fn Sitting.reading(self) -> Reading { @mark?.reading else panic("it has begun") }

fn Sitting.work(edit self, time: Duration) {
  for _ in 0..time.seconds() { @catch_up(after_running(@reading(), 1s), false) }
}

fn Sitting.current_id(self) -> Text? { @sheet.items[try @current()].question.id }

fn Sitting.reboot(edit self, time: Duration) { @catch_up(after_reboot(@reading(), time), true) }

fn Sitting.close_lid(edit self, time: Duration) {
  @catch_up(after_sleeping(@reading(), time), false)
}

fn Sitting.kill(edit self, time: Duration) { @catch_up(after_running(@reading(), time), true) }

fn Sitting.last_refund(self) -> Refund? { @interruptions.last()?.refund }

test "time before the start isn't charged" {
  var sitting = Sitting.new(samples.paper_for("bo"))
  sitting.catch_up(first_reading(), true)
  sitting.catch_up(after_running(first_reading(), 5h), true)
  sitting.proceed()
  expect sitting.timer.time_left() == 600_000 and sitting.started == first_reading().date + 5h
}

test "moving wraps around the open section, and only what's shown is seen" {
  var sitting = begun()
  expect sitting.current_id() == "bin-1" and sitting.sheet.items.count(item => item.is_seen()) == 1
  sitting.move_by(-1)
  expect sitting.current_id() == "hex-1"
  sitting.move_by(1)
  expect sitting.current_id() == "bin-1" and sitting.sheet.items.count(item => item.is_seen()) == 2
}

test "moving wraps around however far it goes" {
  var sitting = begun()
  sitting.move_by(1)
  sitting.move_by(Int.max_value())
  expect sitting.current_id() == "bin-1"
}

test "an answer can't be changed once its section has run out" {
  var sitting = begun()
  sitting.write("1101")
  sitting.work(10m)
  sitting.write("late")
  expect sitting.current() is none and sitting.sheet.items[0].answer == "1101"

  sitting.proceed()
  expect sitting.current_id() == "disk-1"
}

test "a section that starts by itself shows nothing until the student proceeds" {
  var sitting = begun()
  sitting.close_section()
  sitting.work(6m)
  expect sitting.timer.time_left() == 1_140_000 and not sitting.sheet.items[2].is_seen()
}

test "a restart goes back to the same question" {
  var sitting = begun()
  sitting.move_by(1)
  sitting.catch_up(after_running(sitting.reading(), 1m), true)
  sitting.proceed()
  expect sitting.current_id() == "hex-1" and sitting.timer.time_left() == 540_000
}

test "a power cut is refunded, less the time that may have been worked" {
  var sitting = begun()
  sitting.write("1101")
  sitting.move_by(1)
  sitting.reboot(2m)
  expect sitting.last_refund() == Refund { time: 115_000, verdict: :granted }
  expect sitting.timer.time_left() == 595_000 and sitting.interruptions[0].retired == [0, 1]
  expect sitting.current() is none

  sitting.proceed()
  expect sitting.current_id() == "hex-2"
  sitting.move_by(1)
  sitting.write("changed")
  expect sitting.current_id() == "bin-1" and sitting.sheet.items[0].answer == "1101"
}

test "a draft can be given up for its spare once, and only while its section is open" {
  var sitting = begun()
  sitting.write("11")
  sitting.close_lid(20s)

  var closed = copy sitting
  if each(true, false) { closed.close_section() } else { closed.work(10m) }
  closed.take_spare()
  expect closed.sheet == sitting.sheet

  sitting.take_spare()
  expect sitting.current_id() == "bin-2" and sitting.sheet.items[3].answer == ""
  expect sitting.sheet.items[0].status == :replaced(3) and sitting.sheet.items[0].answer == "11"
  taken = sitting
  sitting.take_spare()
  expect sitting == taken
}

test "a kill is charged in full, and doesn't get the student another question" {
  var sitting = begun()
  sitting.kill(2m)
  expect sitting.last_refund() == Refund { verdict: :not_covered }
  expect sitting.timer.time_left() == 480_000 and sitting.current_id() == "bin-1"
}

test "a closed lid is refunded once it's long enough" {
  var sitting = begun()
  sitting.close_lid(14_999ms)
  expect sitting.last_refund() == Refund { verdict: :too_short } and sitting.current_id() == "bin-1"
  sitting.close_lid(15s)
  expect sitting.last_refund() == Refund { time: 15_000, verdict: :granted }
}

test "refunds stop at the limit for one outage, and then at the allowance" {
  var sitting = begun()
  for time in [6m, 4m, 2m, 1m] { sitting.close_lid(time) }
  expect sitting.interruptions.map(each => each.refund) == [
    Refund { time: 300_000, verdict: :capped },
    Refund { time: 240_000, verdict: :granted },
    Refund { time: 60_000, verdict: :capped },
    Refund { verdict: :allowance_spent },
  ]
  expect sitting.timer.time_left() == 420_000
}

test "without enough spares, the questions stay and nothing is refunded" {
  var sitting =
    begun(Paper { ..samples.paper_for("bo"), spares: samples.paper_for("bo").spares[..1] })
  sitting.move_by(1)
  before = sitting.sheet
  if each(true, false) { sitting.reboot(1m) } else { sitting.close_lid(1m) }
  expect sitting.last_refund() == Refund { verdict: :no_spares }
  expect sitting.sheet == before and sitting.timer.time_left() == 540_000
}

test "a reboot that the date makes look short still takes the question away" {
  var sitting = begun()
  sitting.reboot(10s)
  expect sitting.last_refund() == Refund { verdict: :too_short }
  sitting.proceed()
  expect sitting.current_id() == "bin-2"
}

test "after a reboot a draft is offered a spare, if there is one" {
  (has_spares, date_change, expected) =
    each((true, 10s, Status.offered(3)), (false, 10s, Status.open), (false, -1h, Status.locked))

  var paper = samples.paper_for("bo")
  if not has_spares { paper.spares.clear() }
  var sitting = begun(paper)
  sitting.write("11")
  now = Reading { ..after_reboot(first_reading(), 10s), uptime: 10_000, awake: 10_000 }
  sitting.catch_up(Reading { ..now, date: first_reading().date + date_change }, true)
  expect sitting.refunded() == 0 and sitting.timer.time_left() == 590_000
  expect sitting.sheet.items[0].status == expected and sitting.sheet.items[0].answer == "11"
}

test "a date that's caught going backward takes the question away even with no spare" {
  var sitting = begun(Paper { ..samples.paper_for("bo"), spares: [] })
  sitting.catch_up(
    Reading { ..after_reboot(sitting.reading(), 5m), date: first_reading().date },
    true,
  )
  expect sitting.last_refund() == Refund { verdict: :unverifiable }
  expect sitting.sheet.items[0].status is :locked and sitting.timer.time_left() == 540_000
}

test "if the section runs out even with the refund, its draft counts and no spare is spent" {
  var sitting = begun()
  sitting.write("110")
  sitting.close_lid(16m)
  expect sitting.timer.phase is :on_break and sitting.timer.time_left() == 240_000
  expect sitting.sheet.items[0].is_in(0) and sitting.interruptions[0].retired.is_empty()
}

test "an outage that outlasts the exam isn't refunded" {
  var sitting = begun()
  sitting.reboot(24h * 365 * 1000)
  expect sitting.timer.phase is :finished and sitting.last_refund() == Refund { verdict: :too_late }
  sitting.kill(1m)
  expect sitting.interruptions.size == 1
}

test "an outage in a break gives the break back" {
  var sitting = begun()
  sitting.close_section()
  sitting.close_lid(4m)
  expect sitting.timer.time_left() == 300_000 and sitting.interruptions[0].was_on_break
}

test "quitting isn't an outage, even with a reboot after it" {
  var sitting = begun()
  sitting.quit()
  sitting.reboot(1m)
  expect sitting.last_refund() == Refund { verdict: :not_covered }
  sitting.reboot(1m)
  expect sitting.last_refund()?.verdict == :granted
}

test "with too few spares, a date that hides the time off does gain it" {
  var sitting = begun(Paper { ..samples.paper_for("bo"), spares: [] })

  // The computer was off for a day, and was then told that only its 10 s of uptime had passed.
  now = Reading { ..after_reboot(first_reading(), 24h), uptime: 10_000, awake: 10_000 }
  sitting.catch_up(Reading { ..now, date: first_reading().date + 10s }, true)
  expect sitting.current_id() == "bin-1" and sitting.timer.time_left() == 590_000
  expect sitting.interruptions[0].gap.evidence is :by_date
}

// Bo has a draft, and a sleep has opened a choice with 9:00 left.
fn choosing(keep: Keep = :any_boot) -> Sitting {
  var sitting = begun(samples.paper_with(keep))
  sitting.write("11")
  sitting.work(1m)
  sitting.close_lid(20s)
  expect sitting.at_stake() == 20_000 and sitting.refunded() == 0
  sitting
}

test "while a choice is open, nothing is shown, changed or closed" {
  var sitting = choosing()
  before = sitting
  sitting.proceed()
  sitting.write("changed")
  sitting.move_by(1)
  sitting.take_spare()
  sitting.close_section()
  expect sitting == before and sitting.current() is none
}

test "keeping charges every interruption of the choice, and can't be undone" {
  var sitting = choosing()
  as_left = sitting.sheet
  sitting.reboot(1m)
  sitting.keep_questions()
  sitting.take_refund()
  expect sitting.sheet == as_left and sitting.current_id() == "bin-1"
  expect sitting.timer.time_left() == 460_000 and sitting.refunded() == 0
  expect sitting.interruptions.map(each => (each.decision, each.left_open.size))
    == [(some(Decision.turned_down(20_000)), 0), (some(Decision.turned_down(55_000)), 1)]
}

test "the interruptions of one choice share the allowance" {
  var paper = samples.paper_with(:same_boot)
  paper.policy.allowance = 30_000
  var sitting = begun(paper)
  for _ in 0..3 { sitting.close_lid(20s) }
  sitting.take_refund()
  sitting.keep_questions()
  expect sitting.interruptions.map(each => each.refund.time) == [20_000, 10_000, 0]
  expect sitting.timer.time_left() == 570_000 and sitting.current_id() == "bin-2"
}

test "there's a choice only if keeping would leave time" {
  (time, has_choice) = each((599_999ms, true), (10m, false))
  var sitting = begun(samples.paper_with(:same_boot))
  sitting.close_lid(time)
  expect sitting.has_choice() == has_choice
}

test "the refund is taken for the student when keeping would leave no time" {
  var sitting = choosing()
  sitting.kill(519_999ms)
  expect sitting.has_choice()
  sitting.catch_up(after_running(sitting.reading(), 1ms), false)
  expect sitting.interruptions.map(each => each.decision is some(:taken_for_student))
    == [true, true]
  expect sitting.timer.time_left() == 20_000 and sitting.sheet.items[0].status == :offered(3)
}

test "the refund is taken for the student after a reboot under same_boot" {
  var sitting = choosing(:same_boot)
  sitting.reboot(1m)
  expect not sitting.has_choice() and sitting.refunded() == 75_000
  expect sitting.interruptions.map(each => each.retired.size) == [1, 0]
}

test "a choice's questions are taken away even if the next interruption closes their section" {
  var sitting = choosing()
  sitting.kill(each(9m, 24h))
  expect sitting.refunded() == 20_000 and sitting.sheet.items[0].status == :offered(3)
  expect sitting.timer.closed[0] == 600_000
}

fn check_thinking_time(setup: Setup, steps: [Step]) {
  var student = Trial.new(setup)
  for step in steps {
    student.perform(step)
    sitting = student.sitting
    for item in sitting.sheet.items {
      sighting = student.sightings.get(item.question.id)
      expect item.is_seen() == (sighting is not none) and item.answer == (sighting?.typed else "")

      // All the real time with a question that can still be answered has been charged, or will be
      // if the question is kept.
      if sighting is some(seen)
          and seen.section >= sitting.timer.current_section()
          and item.status is not :locked | :replaced(_) | :offered(_) {
        thought = student.time - seen.time - seen.hidden
        expect thought <= student.charged() + student.at_stake() - seen.charged
        expect thought
          < if seen.section == 1 {
            1_200_000
          } else if setup.has_short_section {
            60_000
          } else {
            600_000
          }
      }
    }

    if sitting.timer.is_running() {
      uncharged = student.shown_time - student.charged()
      expect uncharged == sitting.refunded() + student.at_stake() and uncharged <= 600_000
    }
  }
}

test "no student gets more time with a question than its section has" (
  setup: Setup,
  steps: List<Step>,
) {
  check_thinking_time(setup, steps)
}

test "no short run of steps buys thinking time" {
  setup = each(telling_setups())
  for run in short_runs(each(telling_steps())) { check_thinking_time(setup, run) }
}

test "no short run of steps after an offer buys thinking time" {
  setup = each(telling_setups())
  for run in runs_after_an_offer(each(telling_steps())) { check_thinking_time(setup, run) }
}

test "no short run of steps in a choice buys thinking time" {
  setup = each(choice_setups())
  for run in runs_in_a_choice(each(choice_steps())) { check_thinking_time(setup, run) }
}

// The twin's exam has no choice. It stays on its notice for as long as the student stays on theirs.
fn check_against_twin(setup: Setup, steps: [Step]) {
  var student = Trial.new(setup), twin = Trial.new(Setup { ..setup, keep: :not_allowed })
  for step in steps {
    match step {
      :keep_questions => continue
      :take_refund => if student.is_choosing() { twin.perform(:proceed) }
      :type_more(_)
        | :move_on
        | :move_back
        | :proceed
        | :take_spare
        | :close_section => if not student.is_choosing() { twin.perform(step) }
      else => twin.perform(step)
    }

    student.perform(step)
    sitting = student.sitting
    if sitting.has_choice() { continue }
    expect twin.sitting == Sitting {
      ..sitting,
      policy: twin.sitting.policy,
      interruptions: sitting.interruptions.map(each => Interruption { ..each, decision: none }),
    }
  }
}

test "a student who never keeps their questions gets just what they would with no choice" (
  setup: Setup,
  steps: List<Step>,
) {
  check_against_twin(setup, steps + [Step.take_refund])
}

test "taking the refund after any short run of steps is the same as having no choice" {
  setup = each(choice_setups())
  for run in runs_in_a_choice(each(choice_steps())) {
    check_against_twin(setup, run + [Step.take_refund])
  }
}
