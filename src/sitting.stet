// One student's sitting of an exam. It's a single value, so that the answers and the time used are
// always saved together.
part choice

import bytes { Bytes }
import ./gap { Fate, Gap, Reading, elapsed, is_measured, is_set_back, is_steady }
import ./millis { Millis }
import ./paper { Keep, Paper, Policy, all_differ }
import ./refund { Refund }
import ./sheet {
  Item, Sheet, answers_still_count, follows, has_enough_spares, has_spares_for_open, is_new_to,
  is_retired_fairly, same_answers,
}
import ./timer { Timer }

// The last moment that the timer has accounted for.
pub data Mark { reading: Reading, has_quit: Bool = false }

pub data Interruption {
  gap: Gap,
  section: Size,  // the one that was open, or that came after the break
  was_on_break: Bool,
  refund: Refund,
  retired: List<Size>,         // the items that were replaced or locked
  left_open: List<Size> = [],  // seen items that stayed in play, though only a date gave the length
  decision: Decision? = none,  // if it was part of a choice that has been settled
}

pub type Sitting {
  pub readonly title: Text,
  pub readonly student: Text,
  pub readonly section_titles: List<Text>,
  pub readonly policy: Policy,
  pub readonly timer: Timer,
  pub readonly sheet: Sheet,
  pub readonly cursor: Size? = none,  // the item that was shown last
  pub readonly started: Moment? = none,
  pub readonly mark: Mark? = none,
  pub readonly interruptions: List<Interruption> = [],  // those that are settled, for good
  pub readonly unsettled: List<Interruption> = [],      // the later ones, while a choice is open
}
  // The refunds never add up to more than the allowance.
  claim @interruptions.sum(each => each.refund.time) <= @policy.allowance

  // Nor would they if an open choice's were taken.
  claim @interruptions.sum(each => each.refund.time) + @unsettled.sum(each => each.refund.time)
    <= @policy.allowance

  // While a choice is open, either way can be taken: keeping leaves time, and the spares are
  // enough.
  // allow(slow-guard): it counts only for unfinished questions, as taking them away does.
  claim if not @unsettled.is_empty() {
    @timer.phase is :in_section
      and @timer.used + @unsettled.sum(each => each.refund.time) < @timer.limits[@timer.closed.size]
      and has_spares_for_open(@sheet.items, @timer.closed.size)
  }

  claim every each in @unsettled {
    allows_keeping(@policy.keep, each.gap.evidence)
      and each.retired.is_empty()
      and each.left_open.is_empty()
  }

  claim @section_titles.size == @timer.limits.size
  claim if @cursor is some(index) {
    index < @sheet.items.size and @sheet.items[index].status is not :unseen
  }

  // No question is seen before its section opens, so none can be thought over in a break.
  claim every item in @sheet.items {
    if item.status is not :unseen and item.place is some(place) {
      place.section < @timer.closed.size
        or (place.section == @timer.closed.size and @timer.phase is :in_section)
    }
  }

  claim every method {
    follows(old @sheet.items, @sheet.items) and @policy == old @policy
  }

  // A seen question needs a spare, and so can cost a refund. Only going to one makes it seen.
  claim every method {
    every index, item in old @sheet.items {
      if item.status is :unseen and @sheet.items[index].is_seen() { @cursor == index }
    }
  }

  // A replacement has neither the id nor the text of any question that had been seen. main.stet
  // claims that the questions all differ when they're issued, and they never change.
  claim every method {
    if all_differ((old @sheet).questions()) {
      every index, item in @sheet.items {
        if item.status is :replaced(by) and (old @sheet.items)[index].status is not :replaced(_) {
          is_new_to(old @sheet.items, @sheet.items[by].question)
        }
      }
    }
  }

  // A closed section never reopens, and its answers never change or stop counting.
  claim every method {
    @timer.closed.size >= old @timer.closed.size and every index, item in old @sheet.items {
      if item.place is some(place) and place.section < old @timer.closed.size {
        @sheet.items[index].answer == item.answer and @sheet.items[index].status == item.status
      }
    }
  }

  // No interruption is forgotten.
  claim every method {
    @interruptions.size >= old @interruptions.size
      and every index, earlier in old @interruptions { @interruptions[index] == earlier }
  }

  // Nor is an unsettled one, which keeps its place in the account.
  claim every method {
    @account().size >= (old self).account().size and every index, earlier in old @unsettled {
      is_same_event(@account()[old @interruptions.size + index], earlier)
    }
  }

  // Whoever is given a refund can't go on with any question that they had seen.
  claim every method {
    if @refunded() > (old self).refunded() {
      every index, item in old @sheet.items {
        not (item.is_seen() and @sheet.items[index].is_exposed(@timer.current_section()))
      }
    }
  }

  // While a choice is open, the questions, the answers and the student's place stay as they were.
  claim every method {
    if @has_choice() { @sheet == old @sheet and @cursor == old @cursor }
  }

  // Only catching up with the clocks or settling a choice touches the account of time, and neither
  // gives any back.
  claim every method {
    @timer.charged() >= (old @timer).charged()
      and @timer.limits == old @timer.limits
      and @timer.break_limit == old @timer.break_limit
  }

  claim every method except [catch_up, settle, keep_questions, take_refund, grant_refund] {
    @timer.charged() == (old @timer).charged()
      and @mark?.reading == (old @mark)?.reading
      and @interruptions == old @interruptions
      and @unsettled == old @unsettled
  }

  // Nor does anything else lock or replace a question, unless the student takes a spare or a
  // refund.
  claim every method except [catch_up, settle, take_spare, take_refund, grant_refund] {
    every index, item in @sheet.items {
      if item.status is :locked | :replaced(_) | :offered(_) { item == (old @sheet.items)[index] }
    }
  }

  // A finished answer goes on counting. It's a draft again only if the student changes its text.
  claim every method {
    every index, item in old @sheet.items {
      if item.status is :answered and @sheet.items[index].answer == item.answer {
        @sheet.items[index].status is :answered | :locked
      }
    }
  }

  // An answer that's kept but not marked is lost, so only the student can give one up.
  claim every method except [take_spare] { answers_still_count(old @sheet.items, @sheet.items) }

  // Only the student's own typing changes an answer.
  claim every method except [write] { same_answers(old @sheet.items, @sheet.items) }

pub Sitting is Bytes { is_saved = true }

pub fn Sitting.new(paper: Paper) -> Sitting {
  claim result.sheet.questions() == paper.all_questions()

  Sitting {
    title: paper.title,
    student: paper.student,
    section_titles: paper.sections.map(section => copy section.title),
    policy: paper.policy,
    timer: Timer.new(paper.sections.map(section => section.time), paper.breaks),
    sheet: Sheet.new(paper),
  }
}

pub fn Sitting.refunded(self) -> Millis {
  claim result == @interruptions.sum(each => each.refund.time) and result <= @policy.allowance

  @interruptions.sum(each => each.refund.time)
}

// Returns the index of the question that the student is on, unless it has been replaced, its
// section has closed or a choice is open.
pub fn Sitting.current(self) -> Size? {
  // A question can't be on the screen without being recorded as seen.
  claim if result is some(shown) {
    @sheet.items[shown].is_seen()
      and @unsettled.is_empty()
      and @timer.phase is :in_section
      and @sheet.items[shown].place?.section == @timer.current_section()
  }

  if @has_choice() { return none }
  index = try @cursor
  if @sheet.items[index].is_in(try @timer.open_section()) { index } else { none }
}

// Starts the exam or ends a break, and shows the question where the student left off.
pub fn Sitting.proceed(edit self) {
  if @has_choice() { return }
  mark = @mark else panic("the time is marked before the exam starts")
  if @timer.phase is :not_started { @started = mark.reading.date }
  @timer.start_section()
  @show(0)
}

// Leaves the current question, and shows the one that's this many places on, wrapping around.
pub fn Sitting.move_by(edit self, places: Int) {
  @sheet.put_down(@current() else return)
  @show(places)
}

fn Sitting.show(edit self, places_on: Int) {
  require not @has_choice()

  section = @timer.open_section() else return
  var position = 0
  if @cursor is some(last)
      and @sheet.items[last].place is some(place)
      and place.section == section {
    position = place.position
  }

  indexes = @sheet.section(section)
  index = indexes[(position + places_on.floor_mod(indexes.size)) % indexes.size]
  @sheet.mark_seen(index)
  @cursor = index
}

// Changes the answer to the current question, unless that's locked.
pub fn Sitting.write(edit self, answer: Str) {
  claim if (old self).current() is some(index) and (old @sheet.items)[index].is_editable() {
    @sheet.items[index].answer == answer
  }

  claim every index, item in old @sheet.items {
    (old self).current() == index or @sheet.items[index] == item
  }

  index = @current() else return
  if @sheet.items[index].is_editable() and @sheet.items[index].answer != answer {
    @sheet.write(index, answer)
  }
}

// Gives up the current question's draft and shows the spare, if one is offered for it.
pub fn Sitting.take_spare(edit self) {
  claim if (old self).current() is some(index)
      and (old @sheet.items)[index].status is :offered(spare) {
    @sheet.items[index].status == :replaced(spare)
      and @current() == spare
      and @sheet.items[spare].status is :open
      and every other, item in old @sheet.items {
        other == index or other == spare or @sheet.items[other] == item
      }
  } else {
    self == old self
  }

  index = @current() else return
  spare = @sheet.take_spare(index) else return
  @sheet.mark_seen(spare)
  @cursor = spare
}

pub fn Sitting.close_section(edit self) {
  if not @has_choice() { @timer.close_section() }
}

// Notes that the student chose to leave. The clock goes on.
pub fn Sitting.quit(edit self) {
  if edit @mark is some(mark) { mark.has_quit = true }
}

spec fn fate_after(last: Mark, is_restart: Bool) -> Fate {
  match (is_restart, last.has_quit) {
    (false, _) => :still_running
    (true, false) => :died
    (true, true) => :quit
  }
}

// The time that has been refunded, or will be unless the student turns it down.
spec fn Sitting.uncharged(self) -> Int { @refunded() + @at_stake() }

// Whether the open section would still be open after this much time, with more unfinished questions
// seen than there are spares for.
spec fn Sitting.lacks_spares(self, time: Int) -> Bool {
  @timer.phase is :in_section
    and @timer.used + time < @timer.limits[@timer.current_section()]
    and not has_enough_spares(@sheet.items, @timer.current_section())
}

// A gap gets exactly what the policy allows, unless the exam would end anyway or spares are
// lacking.
spec fn Sitting.owes(self, missed: Gap, given: Refund) -> Bool {
  due = refund.allowed(@policy, missed, @policy.allowance - @uncharged())
  rest = missed.length - due.time
  if due.time > 0 and rest >= @timer.time_to_end() { return given == Refund { verdict: :too_late } }
  if due.time > 0 and @lacks_spares(rest) { return given == Refund { verdict: :no_spares } }
  given == due
}

// Whether any question that was seen can still be answered, now or later.
spec fn Sitting.has_seen_question_in_play(self) -> Bool {
  any item in @sheet.items {
    item.status is :open | :answered
      and item.place is some(place)
      and place.section >= @timer.current_section()
  }
}

// Accounts for all the time since the last mark, and makes a new one. A finished sitting keeps the
// mark at which it was found to be over.
pub fn Sitting.catch_up(edit self, now: Reading, is_restart: Bool) {
  // Within one boot, every millisecond is charged, refunded or at stake in a choice.
  claim if (old @timer).is_running() and @timer.phase is not :finished and old @mark is some(last) {
    if last.reading.boot == now.boot and last.reading.uptime <= now.uptime {
      @timer.charged() + @uncharged()
        == (old @timer).charged() + (old self).uncharged() + now.uptime - last.reading.uptime
    }
  }

  // So is all that the clocks show across a reboot, up to the end of the exam, and nothing more.
  claim if (old @timer).is_running() and old @mark is some(last) {
    @timer.charged() - (old @timer).charged() == min(
      elapsed(last.reading, now) - (@uncharged() - (old self).uncharged()),
      (old @timer).time_to_end(),
    )
  }

  // The next gap begins where this one ends.
  claim if old @timer.phase is not :finished { @mark == Mark { reading: now } }

  // The exam doesn't start, or start again, by itself.
  claim if not (old @timer).is_running() { self == Sitting { ..old self, mark: @mark } }

  // After a refund, no question that was seen can be answered.
  claim if @refunded() > (old self).refunded() { not @has_seen_question_in_play() }

  // Nor after a reboot with no refund, unless the spares are too few and the date is plausible, or
  // they wait on a choice that `any_boot` allows.
  claim if old @mark is some(last) and not is_measured(last.reading, now) {
    if is_set_back(last.reading, now)
        or has_enough_spares(old @sheet.items, (old @timer).current_section()) {
      not @has_seen_question_in_play()
        or (@has_choice() and @policy.keep is :any_boot and not is_set_back(last.reading, now))
    }
  }

  // A choice opens when questions would be taken away, and stands just as long as they can be kept.
  claim if old @mark is some(last) {
    (old self).leaves_choice(gap.between(last.reading, now, fate_after(last, is_restart)))
      == @has_choice()
  }

  // When it ends here, the student gets its refund.
  claim if @has_choice() {
    @interruptions == old @interruptions and @unsettled[..old @unsettled.size] == old @unsettled
  } else {
    @has_granted(old self, :taken_for_student)
  }

  // Questions are taken away for no other reason, and not from a section that has run out, unless
  // a choice had put that off.
  claim if old @mark is some(last) and @sheet != old @sheet {
    ((old self).has_choice()
        or (@timer.current_section() == (old @timer).current_section()
          and (@refunded() > (old self).refunded() or not is_measured(last.reading, now))))
      and every index, item in old @sheet.items {
        is_retired_fairly(item, @sheet.items[index], @sheet.items, (old @timer).current_section())
      }
  }

  // An unfinished question is locked with no offer only if a clock was set back.
  claim every index, item in old @sheet.items {
    if item.status is :open and @sheet.items[index].status is :locked {
      old @mark is some(last) and is_set_back(last.reading, now)
    }
  }

  // The account names exactly the questions that were taken away, under the first interruption
  // that's settled here.
  claim every position, added in @interruptions[old @interruptions.size..] {
    every index, item in @sheet.items {
      added.retired.has(index)
        == (position == 0 and item.status != (old @sheet.items)[index].status)
    }
  }

  // It also names exactly those that stayed in play through a time that the uptime didn't measure.
  claim every added in @interruptions[old @interruptions.size..] {
    every index, item in @sheet.items {
      added.left_open.has(index)
        == (added.gap.evidence is not :measured and item.is_exposed(@timer.current_section()))
    }
  }

  // Each restart, sleep, freeze and jump of the date is in the account, with its own gap and place.
  // Nothing else is added.
  claim if (old @timer).is_running() {
    old @mark is some(last)
      and if not is_restart and is_steady(last.reading, now) {
        @account().size == (old self).account().size
      } else {
        @account().size == (old self).account().size + 1
          and @account().last() is some(added)
          and added.gap == gap.between(last.reading, now, fate_after(last, is_restart))
          and added.section == (old @timer).current_section()
          and added.was_on_break == (old @timer.phase is :on_break)
      }
  }

  // The refund that's due is given or put to the student, and is recorded with its reason.
  claim every added in @account()[(old self).account().size..] {
    (old self).owes(added.gap, added.refund)
      and @uncharged() == (old self).uncharged() + added.refund.time
  }

  if @timer.phase is :finished { return }
  if @timer.is_running() {
    last = @mark else panic("a running sitting has a mark")
    fate: Fate = if not is_restart { :still_running } else if last.has_quit { :quit } else { :died }
    missed = gap.between(last.reading, now, fate)
    if @has_choice() and not @can_keep(missed) { @grant_refund(:taken_for_student) }
    if missed.is_interruption() { @settle(missed) } else { @timer.charge(missed.length) }
  }

  @mark = Mark { reading: now }
}

// Charges what isn't refunded of a gap. The student may have spent it thinking, so the questions
// that they had seen stay open only if the whole of it is charged. Where the student may choose
// that, the gap is left unsettled.
fn Sitting.settle(edit self, missed: Gap) {
  require @timer.is_running(), not @has_choice() or @can_keep(missed)
  claim @account().last() is some(added) and (old self).owes(missed, added.refund)
  claim @has_choice() == (old self).leaves_choice(missed)
  claim if @sheet != old @sheet {
    @timer.current_section() == (old @timer).current_section()
      and (@refunded() > (old self).refunded() or missed.evidence is not :measured)
      and every index, item in old @sheet.items {
        is_retired_fairly(item, @sheet.items[index], @sheet.items, @timer.current_section())
      }
  }

  var granted = refund.allowed(@policy, missed, @policy.allowance - @refunded() - @at_stake())

  // Try the refund on copies, to see whether it helps and whether the spares are enough.
  var refunded_timer = copy @timer, retired_sheet = copy @sheet
  refunded_timer.charge(missed.length - granted.time)
  has_spares = retired_sheet.retire_exposed(refunded_timer.current_section())
  if granted.time > 0 and refunded_timer.phase is :finished {
    granted = Refund { verdict: :too_late }
  }

  if granted.time > 0 and not has_spares { granted = Refund { verdict: :no_spares } }

  is_retiring = must_retire(missed.evidence, granted.time > 0, has_spares)
  retired = if is_retiring { retired_sheet.changed_since(@sheet) } else { List<Size>() }
  prove if not retired.is_empty() {
    @sheet.items[retired[0]].is_exposed(@timer.current_section())
  }

  is_choice = @can_keep(missed) and (@has_choice() or not retired.is_empty())
  interruption = Interruption {
    gap: missed,
    section: @timer.current_section(),
    was_on_break: @timer.phase is :on_break,
    refund: granted,
    retired: [],
  }

  @timer.charge(missed.length - granted.time)
  if is_choice { return @unsettled.push(interruption) }
  if is_retiring { @sheet = retired_sheet }
  @interruptions.push(Interruption {
    ..interruption,
    retired,
    left_open: if missed.evidence is :measured {
      []
    } else {
      @sheet.exposed(@timer.current_section())
    },
  })
}

// A date can hide part of a gap, so it's trusted only when the spares have run out.
table must_retire(evidence: gap.Evidence, is_refunded: Bool, has_spares: Bool) -> Bool {
  _            | true  | _     => true
  :measured    | false | _     => false
  :by_date     | false | true  => true
  :by_date     | false | false => false
  :lower_bound | false | _     => true
}
