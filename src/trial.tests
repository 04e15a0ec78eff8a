// A student who takes drawn steps through the sample exam, for the tests to share. The student
// keeps their own books, of real time and of what happened, to hold the sitting and its report
// against.
import ./gap { Reading }
import ./paper { Cause, Question }
import ./samples { after_reboot, after_running, after_sleeping, first_reading }
import ./sheet { Item, Status }
import ./sitting { Sitting }

type FewSeconds = Int where 0 <= it <= 20
type Seconds = Int where 0 <= it <= 400
type SpareCount = Int where 0 <= it <= 4

pub data Setup {
  has_short_section: Bool,
  covers_kills: Bool,
  covers_the_rest: Bool,  // freezes and quits
  missing_spares: SpareCount,
}

// What the student does to the computer's date.
pub type Trick = honest | back(Seconds) | ahead(Seconds) | years(i8)

// How the computer comes back. With `time_hidden`, the date says that it was never off.
pub type Boot = same_machine(Trick) | other_machine(Trick) | time_hidden

pub type Step =
  | think(FewSeconds)
  | type_more(Text)
  | move_on
  | move_back
  | proceed
  | take_spare
  | close_section
  | set_date(Trick)
  | kill(Seconds)
  | freeze(Seconds)
  | close_lid(Seconds)
  | quit(Seconds, Boot?)
  | reboot(Seconds, Boot)

// Drawn steps seldom line up in the ways that matter, so tests also try every short run of these.
pub fn telling_steps() -> List<Step> {
  [
    :type_more("x"),
    :move_on,
    :proceed,
    :take_spare,
    :close_section,
    :set_date(:ahead(100)),
    :kill(30),
    :freeze(30),
    :close_lid(30),
    :close_lid(400),
    :quit(30, :time_hidden),
    :reboot(30, :same_machine(:honest)),
    :reboot(400, :time_hidden),
    :reboot(30, :same_machine(:back(60))),
    :reboot(30, :other_machine(:years(1))),
  ]
}

pub fn telling_setups() -> List<Setup> {
  [
    Setup {
      has_short_section: false,
      covers_kills: false,
      covers_the_rest: false,
      missing_spares: 0,
    },
    Setup { has_short_section: true, covers_kills: true, covers_the_rest: true, missing_spares: 3 },
  ]
}

// A question that has been on the screen.
pub data Sighting {
  question: Question,
  section: Size,
  time: Int,        // the real time when it was first shown
  charged: Int,     // what had been charged by then
  hidden: Int = 0,  // the time since then that a date hid, while the spares were too few
  typed: Text = "",
  is_finished: Bool = false,
  is_given_up: Bool = false,
}

// A time when the runner wasn't marking time.
pub data Absence {
  cause: Cause,
  from: Moment,
  to: Moment,
  section: Size,
  was_on_break: Bool,
  has_rebooted: Bool,
  is_caught: Bool,  // the date was too early for the uptime
  length: Int,      // as far as the clocks show it
  date_jump: Int,   // what the date was set ahead by, if that's all that happened
  uncharged: Int,
  taken_away: List<(Text, Status)>,  // each question's id, and what became of it then
  left_open: List<Text>,  // the ids of seen questions that can still be answered after a reboot
}

// Times are in milliseconds.
pub type Trial {
  pub readonly sitting: Sitting,
  clocks: Reading = first_reading(),
  pub readonly time: Int = 0,        // the real time since the start
  pub readonly shown_time: Int = 0,  // as much of that as the clocks show, or more if they lie
  pub readonly sightings: Map<Text, Sighting> = Map(),
  pub readonly absences: List<Absence> = [],
}

pub fn Trial.new(setup: Setup) -> Trial {
  var paper = samples.paper_for("bo")
  if setup.has_short_section { paper.sections[0].time = 60_000 }
  if setup.covers_kills { paper.policy.causes.push(:kill) }
  if setup.covers_the_rest { paper.policy.causes += [Cause.freeze, :quit] }
  paper.spares.truncate(paper.spares.size - setup.missing_spares)

  var trial = Trial { sitting: Sitting.new(paper) }
  trial.sitting.catch_up(trial.clocks, true)
  trial.perform(:proceed)
  trial
}

pub fn Trial.charged(self) -> Int {
  @sitting.timer.closed.sum() + @sitting.timer.used + @sitting.timer.break_used
}

pub fn Trial.perform(edit self, step: Step) {
  match step {
    :think(seconds) => for _ in 0..seconds { @pass(1, after_running(@clocks, 1s), none) }
    :type_more(text) => @type_more(if text.is_empty() { "x" } else { text })
    :move_on => @move_by(1)
    :move_back => @move_by(-1)
    :proceed => @sitting.proceed()
    :take_spare => @take_spare()
    :close_section => @sitting.close_section()
    :set_date(trick) => {
      now = with_trick(@clocks, trick)
      @pass(0, now, if now.date - @clocks.date > 5s { :freeze } else { none })
    }
    :kill(seconds) => @pass(seconds, after_running(@clocks, 1s * seconds), :kill)
    :freeze(seconds) =>
      @pass(seconds, after_running(@clocks, 1s * seconds), if seconds > 5 { :freeze } else { none })
    :close_lid(seconds) =>
      @pass(seconds, after_sleeping(@clocks, 1s * seconds), if seconds > 0 { :sleep } else { none })
    :reboot(seconds, boot) => @pass(seconds, @after_boot(seconds, boot), :reboot)
    :quit(seconds, boot) => {
      @sitting.quit()
      now = boot.map(how => @after_boot(seconds, how)) else after_running(@clocks, 1s * seconds)
      @pass(seconds, now, :quit)
    }
  }

  if @sitting.current() is some(index) {
    question = @sitting.sheet.items[index].question
    first = Sighting {
      question,
      section: @sitting.timer.closed.size,
      time: @time,
      charged: @charged(),
    }

    _ = @sightings.get_or_insert(question.id, first)
  }
}

fn with_trick(reading: Reading, trick: Trick) -> Reading {
  shift = match trick {
    :honest => 0s
    :back(seconds) => 1s * -seconds
    :ahead(seconds) => 1s * seconds
    :years(count) => 24h * 365 * Int(count)
  }

  Reading { ..reading, date: reading.date + shift }
}

fn Trial.after_boot(self, seconds: Int, boot: Boot) -> Reading {
  now = after_reboot(@clocks, 1s * seconds)
  match boot {
    :same_machine(trick) => with_trick(now, trick)
    :other_machine(trick) =>
      with_trick(Reading { ..now, machine: "{now.machine}+", uptime: 900_000_000 }, trick)
    :time_hidden => Reading { ..now, date: @clocks.date + 1ms * now.uptime }
  }
}

fn Trial.type_more(edit self, text: Str) {
  index = @sitting.current() else return
  item = @sitting.sheet.items[index]
  @sitting.write(item.answer + text)
  if item.status is :locked | :offered(_) { return }

  edit sighting = @sightings.get(item.question.id) else panic("it was seen")
  sighting.typed += text
  sighting.is_finished = false
}

fn Trial.move_by(edit self, places: Int) {
  if @sitting.current() is some(index) {
    edit left = @sightings.get(@sitting.sheet.items[index].question.id) else panic("it was seen")
    left.is_finished = not left.typed.is_blank()
  }

  @sitting.move_by(places)
}

fn Trial.take_spare(edit self) {
  if @sitting.current() is some(index) and @sitting.sheet.items[index].status is :offered(_) {
    edit draft = @sightings.get(@sitting.sheet.items[index].question.id) else panic("it was seen")
    draft.is_given_up = true
  }

  @sitting.take_spare()
}

// Whether the student has seen the question, and can still change its answer.
pub fn Trial.can_answer(self, item: Item) -> Bool {
  @sightings.get(item.question.id)?.section == @sitting.timer.closed.size
    and item.status is not :locked | :replaced(_) | :offered(_)
}

// Whether the open section has more unfinished questions in play, of some kind, than it has spares.
fn Trial.lacks_spares(self) -> Bool {
  var spares = Map<(Text, u32), Int>()
  for item in @sitting.sheet.items {
    edit count = spares.get_or_insert((item.question.topic, item.question.points), 0)
    if item.place is none and item.set_aside_for is none { count += 1 }
    if @sightings.get(item.question.id) is some(seen)
        and seen.section == @sitting.timer.closed.size
        and not seen.is_finished
        and item.status is not :locked | :replaced(_) | :offered(_) {
      count -= 1
    }
  }

  spares.any((_, count) => count < 0)
}

// Lets real time pass until the clocks read `now`. A cause makes it an interruption.
fn Trial.pass(edit self, seconds: Int, now: Reading, cause: Cause?) {
  has_rebooted = now.boot != @clocks.boot
  by_date = (now.date - @clocks.date).ms()
  uptime = if now.machine == @clocks.machine { now.uptime } else { 0 }
  length = if has_rebooted { max(by_date, uptime) } else { seconds * 1000 }
  is_caught = has_rebooted and by_date < uptime - 5000

  // This is the one way to gain time that README.md admits to.
  if has_rebooted and not is_caught and @lacks_spares() {
    for _, edit sighting in @sightings { sighting.hidden += max(seconds * 1000 - length, 0) }
  }

  before = @sitting.timer
  in_play = @sitting.sheet.items
    .filter(item => item.status is :open | :answered)
    .map(item => copy item.question.id)
  charged = @charged()
  @sitting.catch_up(now, cause is :kill | :reboot | :quit)
  if before.is_running() and cause is some(why) {
    @absences.push(Absence {
      cause: why,
      from: @clocks.date,
      to: now.date,
      section: before.closed.size,
      was_on_break: before.phase is :on_break,
      has_rebooted,
      is_caught,
      length,
      date_jump: max(by_date - length, 0),
      uncharged: if @sitting.timer.is_running() { length - (@charged() - charged) } else { 0 },
      taken_away: @sitting.sheet.items
        .filter(
          item => item.status is :locked | :replaced(_) | :offered(_)
            and in_play.has(item.question.id)
        )
        .map(item => (copy item.question.id, item.status)),
      left_open: @sitting.sheet.items
        .filter(item => has_rebooted and @can_answer(item))
        .map(item => copy item.question.id),
    })
  }

  @clocks = now
  @time += seconds * 1000
  @shown_time += length
}
