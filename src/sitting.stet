// One student's sitting of an exam. It's a single value, so that the answers and the time used are
// always saved together.
part catch_up, catch_up_rules, choice

import bytes { Bytes }
import ./gap { Fate, Gap, Reading, elapsed, is_measured, is_set_back, is_steady }
import ./millis { Millis }
import ./paper { Keep, Paper, Policy, all_differ }
import ./refund { Refund }
import ./sheet {
  Item, Sheet, all_retired_fairly, answers_still_count, follows, has_enough_spares,
  has_spares_for_open, is_new_to, is_retired_fairly, locks_no_unfinished, same_answers,
}
import ./timer { Timer }

// The last moment that the timer has accounted for.
pub data Mark { reading: Reading, has_quit: Bool = false }

pub data Interruption {
  gap: Gap,
  section: Size,  // the one that was open, or that came after the break
  was_on_break: Bool,
  refund: Refund,
  retired: List<Size>,         // the items that were replaced or locked
  left_open: List<Size> = [],  // seen items that stayed in play, though only a date gave the length
  decision: Decision? = none,  // if it was part of a choice that has been settled
}

pub type Sitting {
  pub readonly title: Text,
  pub readonly student: Text,
  pub readonly section_titles: List<Text>,
  pub readonly policy: Policy,
  pub readonly timer: Timer,
  pub readonly sheet: Sheet,
  pub readonly cursor: Size? = none,  // the item that was shown last
  pub readonly started: Moment? = none,
  pub readonly mark: Mark? = none,
  pub readonly interruptions: List<Interruption> = [],  // those that are settled, for good
  pub readonly unsettled: List<Interruption> = [],      // the later ones, while a choice is open
}
  // The refunds never add up to more than the allowance.
  claim @interruptions.sum(each => each.refund.time) <= @policy.allowance

  // Nor would they if an open choice's were taken.
  claim @interruptions.sum(each => each.refund.time) + @unsettled.sum(each => each.refund.time)
    <= @policy.allowance

  // While a choice is open, either way can be taken: keeping leaves time, and the spares are
  // enough.
  // allow(slow-guard): it counts only for unfinished questions, as taking them away does.
  claim if not @unsettled.is_empty() {
    @timer.phase is :in_section
      and @timer.used + @unsettled.sum(each => each.refund.time) < @timer.limits[@timer.closed.size]
      and has_spares_for_open(@sheet.items, @timer.closed.size)
  }

  claim every each in @unsettled {
    allows_keeping(@policy.keep, each.gap.evidence)
      and each.retired.is_empty()
      and each.left_open.is_empty()
  }

  claim @section_titles.size == @timer.limits.size
  claim if @cursor is some(index) {
    index < @sheet.items.size and @sheet.items[index].status is not :unseen
  }

  // No question is seen before its section opens, so none can be thought over in a break.
  claim every item in @sheet.items {
    if item.status is not :unseen and item.place is some(place) {
      place.section < @timer.closed.size
        or (place.section == @timer.closed.size and @timer.phase is :in_section)
    }
  }

  claim every method {
    follows(old @sheet.items, @sheet.items) and @policy == old @policy
  }

  // A seen question needs a spare, and so can cost a refund. Only going to one makes it seen.
  claim every method {
    every index, item in old @sheet.items {
      if item.status is :unseen and @sheet.items[index].is_seen() { @cursor == index }
    }
  }

  // A replacement has neither the id nor the text of any question that had been seen. main.stet
  // claims that the questions all differ when they're issued, and they never change.
  claim every method {
    if all_differ((old @sheet).questions()) {
      every index, item in @sheet.items {
        if item.status is :replaced(by) and (old @sheet.items)[index].status is not :replaced(_) {
          is_new_to(old @sheet.items, @sheet.items[by].question)
        }
      }
    }
  }

  // A closed section never reopens, and its answers never change or stop counting.
  claim every method {
    @timer.closed.size >= old @timer.closed.size and every index, item in old @sheet.items {
      if item.place is some(place) and place.section < old @timer.closed.size {
        @sheet.items[index].answer == item.answer and @sheet.items[index].status == item.status
      }
    }
  }

  // No interruption is forgotten.
  claim every method {
    @interruptions.size >= old @interruptions.size
      and every index, earlier in old @interruptions { @interruptions[index] == earlier }
  }

  // Nor is an unsettled one, which keeps its place in the account.
  claim every method {
    @account().size >= (old self).account().size and every index, earlier in old @unsettled {
      is_same_event(@account()[old @interruptions.size + index], earlier)
    }
  }

  // Whoever is given a refund can't go on with any question that they had seen.
  claim every method {
    if @refunded() > (old self).refunded() {
      every index, item in old @sheet.items {
        not (item.is_seen() and @sheet.items[index].is_exposed(@timer.current_section()))
      }
    }
  }

  // While a choice is open, the questions, the answers and the student's place stay as they were.
  claim every method {
    if @has_choice() { @sheet == old @sheet and @cursor == old @cursor }
  }

  // Only catching up with the clocks or settling a choice touches the account of time, and neither
  // gives any back.
  claim every method {
    @timer.charged() >= (old @timer).charged()
      and @timer.limits == old @timer.limits
      and @timer.break_limit == old @timer.break_limit
  }

  claim every method except [catch_up, settle, keep_questions, take_refund, grant_refund] {
    @timer.charged() == (old @timer).charged()
      and @mark?.reading == (old @mark)?.reading
      and @interruptions == old @interruptions
      and @unsettled == old @unsettled
  }

  // Nor does anything else lock or replace a question, unless the student takes a spare or a
  // refund.
  claim every method except [catch_up, settle, take_spare, take_refund, grant_refund] {
    every index, item in @sheet.items {
      if item.status is :locked | :replaced(_) | :offered(_) { item == (old @sheet.items)[index] }
    }
  }

  // A finished answer goes on counting. It's a draft again only if the student changes its text.
  claim every method {
    every index, item in old @sheet.items {
      if item.status is :answered and @sheet.items[index].answer == item.answer {
        @sheet.items[index].status is :answered | :locked
      }
    }
  }

  // An answer that's kept but not marked is lost, so only the student can give one up.
  claim every method except [take_spare] { answers_still_count(old @sheet.items, @sheet.items) }

  // Only the student's own typing changes an answer.
  claim every method except [write] { same_answers(old @sheet.items, @sheet.items) }

pub Sitting is Bytes { is_saved = true }

pub fn Sitting.new(paper: Paper) -> Sitting {
  claim result.sheet.questions() == paper.all_questions()

  Sitting {
    title: paper.title,
    student: paper.student,
    section_titles: paper.sections.map(section => copy section.title),
    policy: paper.policy,
    timer: Timer.new(paper.sections.map(section => section.time), paper.breaks),
    sheet: Sheet.new(paper),
  }
}

pub fn Sitting.refunded(self) -> Millis {
  claim result == @interruptions.sum(each => each.refund.time) and result <= @policy.allowance

  @interruptions.sum(each => each.refund.time)
}

// Returns the index of the question that the student is on, unless it has been replaced, its
// section has closed or a choice is open.
pub fn Sitting.current(self) -> Size? {
  // A question can't be on the screen without being recorded as seen.
  claim if result is some(shown) {
    @sheet.items[shown].is_seen()
      and @unsettled.is_empty()
      and @timer.phase is :in_section
      and @sheet.items[shown].place?.section == @timer.current_section()
  }

  if @has_choice() { return none }
  index = try @cursor
  if @sheet.items[index].is_in(try @timer.open_section()) { index } else { none }
}

// Starts the exam or ends a break, and shows the question where the student left off.
pub fn Sitting.proceed(edit self) {
  if @has_choice() { return }
  mark = @mark else panic("the time is marked before the exam starts")
  if @timer.phase is :not_started { @started = mark.reading.date }
  @timer.start_section()
  @show(0)
}

// Leaves the current question, and shows the one that's this many places on, wrapping around.
pub fn Sitting.move_by(edit self, places: Int) {
  @sheet.put_down(@current() else return)
  @show(places)
}

fn Sitting.show(edit self, places_on: Int) {
  require not @has_choice()

  section = @timer.open_section() else return
  var position = 0
  if @cursor is some(last)
      and @sheet.items[last].place is some(place)
      and place.section == section {
    position = place.position
  }

  indexes = @sheet.section(section)
  index = indexes[(position + places_on.floor_mod(indexes.size)) % indexes.size]
  @sheet.mark_seen(index)
  @cursor = index
}

// Changes the answer to the current question, unless that's locked.
pub fn Sitting.write(edit self, answer: Str) {
  claim if (old self).current() is some(index) and (old @sheet.items)[index].is_editable() {
    @sheet.items[index].answer == answer
  }

  claim every index, item in old @sheet.items {
    (old self).current() == index or @sheet.items[index] == item
  }

  index = @current() else return
  if @sheet.items[index].is_editable() and @sheet.items[index].answer != answer {
    @sheet.write(index, answer)
  }
}

// Gives up the current question's draft and shows the spare, if one is offered for it.
pub fn Sitting.take_spare(edit self) {
  claim if (old self).current() is some(index)
      and (old @sheet.items)[index].status is :offered(spare) {
    @sheet.items[index].status == :replaced(spare)
      and @current() == spare
      and @sheet.items[spare].status is :open
      and every other, item in old @sheet.items {
        other == index or other == spare or @sheet.items[other] == item
      }
  } else {
    self == old self
  }

  index = @current() else return
  spare = @sheet.take_spare(index) else return
  @sheet.mark_seen(spare)
  @cursor = spare
}

pub fn Sitting.close_section(edit self) {
  if not @has_choice() { @timer.close_section() }
}

// Notes that the student chose to leave. The clock goes on.
pub fn Sitting.quit(edit self) {
  if edit @mark is some(mark) { mark.has_quit = true }
}
