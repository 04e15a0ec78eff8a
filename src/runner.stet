// A sitting in progress. Every change is saved before it can be shown, so the student never sees a
// question, a closed section or the word "saved" that a crash could take back.
import io
import ./gap { max_silence }
import ./machine { Machine }
import ./millis { Millis }
import ./sheet { answers_still_count, follows, other_answers_still_count }
import ./sitting { Sitting }
import ./storage { SittingFile }

const mark_interval = 1000

pub type Action =
  | mark
  | proceed
  | move_by(Int)
  | take_spare
  | take_refund
  | keep_questions
  | close_section
  | quit

// Why the sitting can't be saved.
pub type Trouble = different_sitting | disk(reason: Text)

pub fn Trouble.reason(self) -> Text {
  match self {
    :different_sitting => "the folder now holds a different sitting"
    :disk(reason) => reason
  }
}

pub type Runner {
  file: SittingFile,
  machine: Machine,
  sitting: Sitting,
  next_mark: Millis = 0,                  // an uptime
  pub readonly trouble: Trouble? = none,  // why the sitting isn't on the disk as it is here
  giving_up: Size? = none,                // a draft whose spare is waiting for the disk to work
  pub draft: Text = "",                   // the answer to the current question, as typed so far
}
  // A method that changes the sitting either saves it, or leaves it hidden behind `trouble`.
  claim every pub method {
    if @trouble is none {
      (old @trouble is none and @sitting == old @sitting)
        or (last storage.save(_, saved) returned _ and saved == @sitting)
    }
  }

  // It never goes back to an earlier sitting, not even when a save fails.
  claim every pub method {
    follows(old @sitting.sheet.items, @sitting.sheet.items)
      and @sitting.timer.closed.size >= old @sitting.timer.closed.size
      and @sitting.timer.charged() >= (old @sitting.timer).charged()
      and @sitting.interruptions.size >= old @sitting.interruptions.size
      and @sitting.account().size >= (old @sitting).account().size
  }

  // While a spare waits, the exam is hidden, and the student is still at its draft.
  claim if @giving_up is some(index) {
    @trouble is not none
      and @sitting.current() == index
      and @sitting.sheet.items[index].status is :offered(_)
  }

  // Only `act` can be told to take a spare. Other methods can at most finish taking that one.
  claim every pub method except [act] {
    other_answers_still_count(old @sitting.sheet.items, @sitting.sheet.items, old @giving_up)
      and (@giving_up is none or @giving_up == old @giving_up)
  }

// Accounts for the time since the last run. The caller has to hold the folder's lock.
pub fn Runner.resume(take file: SittingFile, machine: Machine, take sitting: Sitting) -> Runner {
  claim if result.trouble is none {
    last storage.save(_, saved) returned _ and saved == result.sitting
  }

  // The draft is written back at the next mark, so any other text would wipe out a saved answer.
  claim if result.sitting.current() is some(index) {
    result.draft == result.sitting.sheet.items[index].answer
  }

  claim if (old sitting).timer.is_running() {
    result.sitting.account().size == (old sitting).account().size + 1
  }

  // A new runner hasn't been told to take any spare.
  claim result.giving_up is none
  claim answers_still_count((old sitting).sheet.items, result.sitting.sheet.items)

  sitting.catch_up(machine.read_clocks(), true)
  var runner = Runner { file, machine, sitting }
  runner.draft = runner.current_answer()
  runner.save()
  runner
}

// Returns the sitting only while the disk has exactly that.
pub fn Runner.saved(self) -> read Sitting? {
  claim if result is some(shown) {
    @trouble is none and shown == @sitting
  } else {
    @trouble is not none
  }

  if @trouble is none { @sitting } else { none }
}

// Returns the time that's left now, and not at the last mark, so that a countdown runs evenly.
pub fn Runner.time_left(self) -> Millis? {
  since_mark = machine.uptime() - (try @sitting.mark).reading.uptime
  max((try @sitting.timer.time_left()) - since_mark, 0)
}

pub fn Runner.is_draft_saved(self) -> Bool {
  claim if result and @sitting.current() is some(index) {
    @trouble is none and @sitting.sheet.items[index].answer == @draft
  }

  claim if @trouble is none
      and @sitting.current() is some(index)
      and @sitting.sheet.items[index].answer == @draft {
    result
  }

  @trouble is none and @draft == @current_answer()
}

fn Runner.current_answer(self) -> Text {
  index = @sitting.current() else return ""
  @sitting.sheet.items[index].answer
}

// Call this before taking each key. Then whatever is in the draft was typed before the section ran
// out, and before any interruption.
pub fn Runner.keep_time(edit self) {
  if @time_to_mark() == 0 { @act(:mark) }
}

// Returns none if the runner is idle.
pub fn Runner.time_to_mark(self) -> Millis? {
  if @trouble is none and not @sitting.timer.is_running() { return none }
  max(@next_mark - machine.uptime(), 0)
}

// Saves the draft, the time and the action's result together.
pub fn Runner.act(edit self, action: Action) {
  claim if old @trouble is none {
    Sitting.catch_up(is_restart: false) called and storage.save called
  }

  // Unless the disk is still failing, what was typed becomes the answer, whatever the clocks say.
  claim if @trouble is none and (old @sitting).current() is some(index) {
    if (old @sitting.sheet.items)[index].is_editable() {
      @sitting.sheet.items[index].answer == old @draft
    }
  }

  // An answer stops counting only after the runner was told to take its spare, by this call or by
  // one whose save failed.
  spec chosen = if action is :take_spare { (old @sitting).current() } else { old @giving_up }
  claim other_answers_still_count(old @sitting.sheet.items, @sitting.sheet.items, chosen)
  claim @giving_up is none or @giving_up == chosen

  // One question's draft is never carried over to another, where it would wipe out the answer.
  claim if @sitting.current() is some(index) {
    @draft == @sitting.sheet.items[index].answer
      or (@draft == old @draft and @sitting == old @sitting)
  }

  // No marks are made until the disk works again, so that the wait is recorded as an interruption.
  if @trouble is not none { @retry_save() }
  if @trouble is not none { return }

  @sitting.write(@draft)
  before = stage(@sitting)
  @sitting.catch_up(@machine.read_clocks(), false)

  // So far only a waiting draft can have been given up, and no other offer has come in its place.
  prove other_answers_still_count(old @sitting.sheet.items, @sitting.sheet.items, chosen)
  prove if stage(@sitting) == before and @sitting.current() is some(index) {
    (old @sitting).current() == index or @sitting.sheet.items[index].status is not :offered(_)
  }

  // A key that was meant for one section mustn't act on the next.
  if action is :quit or stage(@sitting) == before {
    match action {
      :mark => {}
      :proceed => @sitting.proceed()
      :move_by(places) => @sitting.move_by(places)
      :take_spare => return @take_spare()
      :take_refund => @sitting.take_refund()
      :keep_questions => @sitting.keep_questions()
      :close_section => @sitting.close_section()
      :quit => @sitting.quit()
    }
  }

  @draft = @current_answer()
  @save()
}

fn Runner.retry_save(edit self) {
  if @giving_up is none { @save() } else { @take_spare() }
}

// Other actions change the sitting and then save it. This one saves a copy first, since a slow or
// failing save may outlast the section, and the draft would then be lost for a question that the
// student never saw.
fn Runner.take_spare(edit self) {
  spec chosen = (old @sitting).current()
  claim other_answers_still_count(old @sitting.sheet.items, @sitting.sheet.items, chosen)

  // The spare has no offer of its own, so a second request can't give up another answer.
  claim @sitting == old @sitting
    or (@sitting.current() is some(spare) and @sitting.sheet.items[spare].status is :open)

  @draft = @current_answer()
  var taken = copy @sitting
  taken.take_spare()
  if taken == @sitting or not is_still_open(taken, @machine) { return @save() }

  @record_save(try_save(edit @file, taken))
  if @trouble is not none {
    @giving_up = @sitting.current()
  } else if is_still_open(taken, @machine) {
    @sitting = taken
    @draft = @current_answer()
  } else {
    // The spare reached the disk too late. It stands if the runner dies before this undoes it.
    @save()
  }
}

// Changes whenever time alone has changed what the student is looking at.
pub data Stage { section: Size, is_open: Bool, settled: Size, unsettled: Size }

pub fn stage(sitting: Sitting) -> Stage {
  Stage {
    section: sitting.timer.current_section(),
    is_open: sitting.timer.phase is :in_section,
    settled: sitting.interruptions.size,
    unsettled: sitting.unsettled.size,
  }
}

// Whether the sitting's section would still be open if the time were marked now.
fn is_still_open(sitting: Sitting, computer: Machine) -> Bool {
  var later = copy sitting
  later.catch_up(computer.read_clocks(), false)
  later.timer.current_section() == sitting.timer.current_section()
}

fn Runner.save(edit self) { @record_save(try_save(edit @file, @sitting)) }

// Returns none if the sitting is now on the disk.
fn try_save(edit file: SittingFile, sitting: Sitting) -> Trouble? {
  storage.save(edit file, sitting) catch e {
    return match e {
      storage.Replaced(_) => :different_sitting
      io.Error(reason) => :disk("{reason}")
    }
  }

  none
}

// Notes how a save ended, and sets the time of the next.
fn Runner.record_save(edit self, take trouble: Trouble?) {
  (@trouble, @giving_up) = (trouble, none)

  // The interval starts after the save, so that a slow disk still leaves time for typing.
  @next_mark = machine.uptime() + mark_interval
  if @trouble is not none { return }
  if @sitting.mark is some(mark) and @sitting.timer.time_left() is some(left) {
    // An open choice ends before its section does.
    deadline = left - @sitting.at_stake()

    // Half of the time that's left before a freeze is for keys, and the rest is a margin.
    halfway = (machine.uptime() + mark.reading.uptime + max_silence).ceil_div(2)
    @next_mark = min(@next_mark, min(mark.reading.uptime + deadline, halfway))
  }
}
