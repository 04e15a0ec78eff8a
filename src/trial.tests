// A student who takes drawn steps through the sample exam, for the tests to share. The student
// keeps their own books, of real time and of what happened, to hold the sitting and its report
// against.
import ./gap { Reading }
import ./paper { Cause, Keep, Question }
import ./samples { after_reboot, after_running, after_sleeping, first_reading }
import ./sheet { Item, Status }
import ./sitting { Sitting }

type FewSeconds = Int where 0 <= it <= 20
type Seconds = Int where 0 <= it <= 400
type SpareCount = Int where 0 <= it <= 4

pub data Setup {
  has_short_section: Bool,
  covers_kills: Bool,
  covers_the_rest: Bool,  // freezes and quits
  missing_spares: SpareCount,
  keep: Keep = :not_allowed,
}

// What the student does to the computer's date.
pub type Trick = honest | back(Seconds) | ahead(Seconds) | years(i8)

// How the computer comes back. With `time_hidden`, the date says that it was never off.
pub type Boot = same_machine(Trick) | other_machine(Trick) | time_hidden

pub type Step =
  | think(FewSeconds)
  | type_more(Text)
  | move_on
  | move_back
  | proceed
  | take_spare
  | take_refund
  | keep_questions
  | close_section
  | set_date(Trick)
  | kill(Seconds)
  | freeze(Seconds)
  | close_lid(Seconds)
  | quit(Seconds, Boot?)
  | reboot(Seconds, Boot)

// Drawn steps seldom line up in the ways that matter, so tests also try every short run of these.
pub fn telling_steps() -> List<Step> {
  [
    :type_more("x"),
    :move_on,
    :proceed,
    :take_spare,
    :close_section,
    :set_date(:ahead(100)),
    :kill(30),
    :freeze(30),
    :close_lid(30),
    :close_lid(400),
    :quit(30, :time_hidden),
    :reboot(30, :same_machine(:honest)),
    :reboot(400, :time_hidden),
    :reboot(30, :same_machine(:back(60))),
    :reboot(30, :other_machine(:years(1))),
  ]
}

pub fn telling_setups() -> List<Setup> {
  [
    Setup {
      has_short_section: false,
      covers_kills: false,
      covers_the_rest: false,
      missing_spares: 0,
    },
    Setup { has_short_section: true, covers_kills: true, covers_the_rest: true, missing_spares: 3 },
  ]
}

// Returns each way to follow the start with two of the steps.
fn runs_from(start: List<Step>, steps: [Step]) -> List<List<Step>> {
  var runs = List<List<Step>>()
  for second in steps {
    for third in steps { runs.push(start + [second, third]) }
  }

  runs
}

// Returns every run of three steps that begins with this one.
pub fn short_runs(first: Step) -> List<List<Step>> { runs_from([first], telling_steps()) }

// The same, after a sleep has interrupted a draft.
pub fn runs_after_an_offer(first: Step) -> List<List<Step>> {
  runs_from([:type_more("x"), :close_lid(30), first], telling_steps())
}

// The same, for a setup in which that sleep opens a choice.
pub fn runs_in_a_choice(first: Step) -> List<List<Step>> {
  runs_from([:type_more("x"), :close_lid(30), first], choice_steps())
}

pub fn choice_steps() -> List<Step> { telling_steps() + [Step.take_refund, :keep_questions] }

pub fn choice_setups() -> List<Setup> {
  [
    Setup { ..telling_setups()[0], keep: :any_boot },
    Setup { ..telling_setups()[1], keep: :same_boot },
  ]
}

// A question that has been on the screen.
pub data Sighting {
  question: Question,
  section: Size,
  time: Int,        // the real time when it was first shown
  charged: Int,     // what had been charged by then
  hidden: Int = 0,  // the time since then that a date hid, where README.md admits to that
  typed: Text = "",
  is_finished: Bool = false,
  is_given_up: Bool = false,
}

pub type Choice = not_offered | open | taken | taken_for_student | turned_down

// A time when the runner wasn't marking time.
pub data Absence {
  cause: Cause,
  from: Moment,
  to: Moment,
  section: Size,
  was_on_break: Bool,
  has_rebooted: Bool,
  is_caught: Bool,  // the date was too early for the uptime
  length: Int,      // as far as the clocks show it
  date_jump: Int,   // what the date was set ahead by, if that's all that happened
  uncharged: Int,   // at the time, and so before any refund was turned down
  choice: Choice,
  taken_away: List<(Text, Status)>,  // each question's id, and what became of it then
  left_open: List<Text>,  // the ids of seen questions that can still be answered after a reboot
}

pub fn Absence.refunded(self) -> Int {
  if @choice is :open | :turned_down { 0 } else { @uncharged }
}

// Times are in milliseconds.
pub type Trial {
  pub readonly sitting: Sitting,
  clocks: Reading = first_reading(),
  pub readonly time: Int = 0,        // the real time since the start
  pub readonly shown_time: Int = 0,  // as much of that as the clocks show, or more if they lie
  pub readonly sightings: Map<Text, Sighting> = Map(),
  pub readonly absences: List<Absence> = [],
}

pub fn Trial.new(setup: Setup) -> Trial {
  var paper = samples.paper_with(setup.keep)
  if setup.has_short_section { paper.sections[0].time = 60_000 }
  if setup.covers_kills { paper.policy.causes.push(:kill) }
  if setup.covers_the_rest { paper.policy.causes += [Cause.freeze, :quit] }
  paper.spares.truncate(paper.spares.size - setup.missing_spares)

  var trial = Trial { sitting: Sitting.new(paper) }
  trial.sitting.catch_up(trial.clocks, true)
  trial.perform(:proceed)
  trial
}

pub fn Trial.charged(self) -> Int {
  @sitting.timer.closed.sum() + @sitting.timer.used + @sitting.timer.break_used
}

pub fn Trial.is_choosing(self) -> Bool { @absences.any(absence => absence.choice is :open) }

pub fn Trial.at_stake(self) -> Int {
  @absences.sum(absence => if absence.choice is :open { absence.uncharged } else { 0 })
}

pub fn Trial.perform(edit self, step: Step) {
  match step {
    :think(seconds) => for _ in 0..seconds { @pass(1, after_running(@clocks, 1s), none) }
    :type_more(text) => @type_more(if text.is_empty() { "x" } else { text })
    :move_on => @move_by(1)
    :move_back => @move_by(-1)
    :proceed => @sitting.proceed()
    :take_spare => @take_spare()
    :take_refund => {
      in_play = @in_play()
      @sitting.take_refund()
      @record_refund(:taken, in_play)
    }
    :keep_questions => @keep_questions()
    :close_section => @sitting.close_section()
    :set_date(trick) => {
      now = with_trick(@clocks, trick)
      @pass(0, now, if now.date - @clocks.date > 5s { :freeze } else { none })
    }
    :kill(seconds) => @pass(seconds, after_running(@clocks, 1s * seconds), :kill)
    :freeze(seconds) =>
      @pass(seconds, after_running(@clocks, 1s * seconds), if seconds > 5 { :freeze } else { none })
    :close_lid(seconds) =>
      @pass(seconds, after_sleeping(@clocks, 1s * seconds), if seconds > 0 { :sleep } else { none })
    :reboot(seconds, boot) => @pass(seconds, @after_boot(seconds, boot), :reboot)
    :quit(seconds, boot) => {
      @sitting.quit()
      now = boot.map(how => @after_boot(seconds, how)) else after_running(@clocks, 1s * seconds)
      @pass(seconds, now, :quit)
    }
  }

  expect @sitting.has_choice() == @is_choosing()
  if @sitting.current() is some(index) {
    expect not @is_choosing()
    @see(index)
  }
}

fn Trial.see(edit self, index: Size) {
  question = @sitting.sheet.items[index].question
  first = Sighting {
    question,
    section: @sitting.timer.current_section(),
    time: @time,
    charged: @charged(),
  }

  _ = @sightings.get_or_insert(question.id, first)
}

fn with_trick(reading: Reading, trick: Trick) -> Reading {
  shift = match trick {
    :honest => 0s
    :back(seconds) => 1s * -seconds
    :ahead(seconds) => 1s * seconds
    :years(count) => 24h * 365 * Int(count)
  }

  Reading { ..reading, date: reading.date + shift }
}

fn Trial.after_boot(self, seconds: Int, boot: Boot) -> Reading {
  now = after_reboot(@clocks, 1s * seconds)
  match boot {
    :same_machine(trick) => with_trick(now, trick)
    :other_machine(trick) =>
      with_trick(Reading { ..now, machine: "{now.machine}+", uptime: 900_000_000 }, trick)
    :time_hidden => Reading { ..now, date: @clocks.date + 1ms * now.uptime }
  }
}

fn Trial.type_more(edit self, text: Str) {
  index = @sitting.current() else return
  item = @sitting.sheet.items[index]
  @sitting.write(item.answer + text)
  if item.status is :locked | :offered(_) { return }

  edit sighting = @sightings.get(item.question.id) else panic("it was seen")
  sighting.typed += text
  sighting.is_finished = false
}

fn Trial.move_by(edit self, places: Int) {
  if @sitting.current() is some(index) {
    edit left = @sightings.get(@sitting.sheet.items[index].question.id) else panic("it was seen")
    left.is_finished = not left.typed.is_blank()
  }

  @sitting.move_by(places)
}

fn Trial.take_spare(edit self) {
  if @sitting.current() is some(index) and @sitting.sheet.items[index].status is :offered(_) {
    edit draft = @sightings.get(@sitting.sheet.items[index].question.id) else panic("it was seen")
    draft.is_given_up = true
  }

  @sitting.take_spare()
}

fn Trial.keep_questions(edit self) {
  (as_left, kept) = (@sitting.sheet, @answerable())
  @sitting.keep_questions()
  expect @sitting.sheet == as_left
  for edit absence in @absences {
    if absence.choice is not :open { continue }
    absence.choice = :turned_down
    if absence.has_rebooted { absence.left_open = kept }
  }
}

// Ends any open choice. It was its first absence that took the questions away.
fn Trial.record_refund(edit self, choice: Choice, in_play: [Text]) {
  first = @absences.find_where(absence => absence.choice is :open) else return
  @absences[first].taken_away = @taken_away(in_play)
  for edit absence in @absences[first..] { absence.choice = choice }
}

fn Trial.in_play(self) -> List<Text> {
  @sitting.sheet.items
    .filter(item => item.status is :open | :answered)
    .map(item => copy item.question.id)
}

fn Trial.taken_away(self, in_play: [Text]) -> List<(Text, Status)> {
  @sitting.sheet.items
    .filter(
      item => item.status is :locked | :replaced(_) | :offered(_) and in_play.has(item.question.id)
    )
    .map(item => (copy item.question.id, item.status))
}

fn Trial.answerable(self) -> List<Text> {
  @sitting.sheet.items.filter(item => @can_answer(item)).map(item => copy item.question.id)
}

// Whether the student has seen the question, and can still change its answer.
pub fn Trial.can_answer(self, item: Item) -> Bool {
  @sightings.get(item.question.id)?.section == @sitting.timer.current_section()
    and item.status is not :locked | :replaced(_) | :offered(_)
}

// Whether the open section has more unfinished questions in play, of some kind, than it has spares.
fn Trial.lacks_spares(self) -> Bool {
  var spares = Map<(Text, u32), Int>()
  for item in @sitting.sheet.items {
    edit count = spares.get_or_insert((item.question.topic, item.question.points), 0)
    if item.place is none and item.set_aside_for is none { count += 1 }
    if @sightings.get(item.question.id) is some(seen)
        and seen.section == @sitting.timer.current_section()
        and not seen.is_finished
        and item.status is not :locked | :replaced(_) | :offered(_) {
      count -= 1
    }
  }

  spares.any((_, count) => count < 0)
}

// Lets real time pass until the clocks read `now`. A cause makes it an interruption.
fn Trial.pass(edit self, seconds: Int, now: Reading, cause: Cause?) {
  has_rebooted = now.boot != @clocks.boot
  by_date = (now.date - @clocks.date).ms()
  uptime = if now.machine == @clocks.machine { now.uptime } else { 0 }
  length = if has_rebooted { max(by_date, uptime) } else { seconds * 1000 }
  is_caught = has_rebooted and by_date < uptime - 5000

  before = @sitting.timer
  is_allowed = match @sitting.policy.keep {
    :not_allowed => false
    :same_boot => not has_rebooted
    :any_boot => not is_caught
  }

  can_keep = is_allowed
    and before.phase is :in_section
    and before.used + @at_stake() + length < before.limits[before.current_section()]

  // These are the two ways to gain time that README.md admits to.
  if has_rebooted and not is_caught and (@lacks_spares() or can_keep) {
    for _, edit sighting in @sightings { sighting.hidden += max(seconds * 1000 - length, 0) }
  }

  var in_play = @in_play()
  can_lose_questions = not @answerable().is_empty() and not @lacks_spares()
  charged = @charged()
  @sitting.catch_up(now, cause is :kill | :reboot | :quit)
  if @is_choosing() and not can_keep {
    @record_refund(:taken_for_student, in_play)
    in_play.clear()
  }

  uncharged = if @sitting.timer.is_running() { length - (@charged() - charged) } else { 0 }
  has_choice =
    can_keep and (@is_choosing() or (can_lose_questions and (has_rebooted or uncharged > 0)))
  if before.is_running() and cause is some(why) {
    @absences.push(Absence {
      cause: why,
      from: @clocks.date,
      to: now.date,
      section: before.current_section(),
      was_on_break: before.phase is :on_break,
      has_rebooted,
      is_caught,
      length,
      date_jump: max(by_date - length, 0),
      uncharged,
      choice: if has_choice { :open } else { :not_offered },
      taken_away: @taken_away(in_play),
      left_open: if has_rebooted and not has_choice { @answerable() } else { [] },
    })
  }

  @clocks = now
  @time += seconds * 1000
  @shown_time += length
}
