// One student's sitting of an exam. It's a single value, so that the answers and the time used are
// always saved together.
import ./gap { Fate, Reading }
import ./paper { Paper, Policy }
import ./sheet { Item, Sheet, follows, same_answers }
import ./timer { Timer }

// The last moment that the timer has accounted for.
pub data Mark { reading: Reading, has_quit: Bool = false }

pub type Sitting {
  pub readonly title: Text,
  pub readonly student: Text,
  pub readonly section_titles: List<Text>,
  pub readonly policy: Policy,
  pub readonly timer: Timer,
  pub readonly sheet: Sheet,
  pub readonly cursor: Size? = none,  // the item that was shown last
  pub readonly started: Moment? = none,
  pub readonly mark: Mark? = none,
}
  claim @section_titles.size == @timer.limits.size
  claim if @cursor is some(index) {
    index < @sheet.items.size and @sheet.items[index].status is not :unseen
  }

  claim every method {
    follows(old @sheet.items, @sheet.items) and @policy == old @policy
  }

  // A closed section never reopens, and its answers never change.
  claim every method {
    @timer.closed.size >= old @timer.closed.size and every index, item in old @sheet.items {
      if item.place is some(place) and place.section < old @timer.closed.size {
        @sheet.items[index].answer == item.answer
      }
    }
  }

  // Only the student's own typing changes an answer.
  claim every method except [write] { same_answers(old @sheet.items, @sheet.items) }

pub fn Sitting.new(paper: Paper) -> Sitting {
  Sitting {
    title: paper.title,
    student: paper.student,
    section_titles: paper.sections.map(section => copy section.title),
    policy: paper.policy,
    timer: Timer.new(paper.sections.map(section => section.time), paper.breaks),
    sheet: Sheet.new(paper),
  }
}

// Returns the index of the question that the student is on, unless it has been replaced or its
// section has closed.
pub fn Sitting.current(self) -> Size? {
  index = try @cursor
  if @sheet.items[index].is_in(try @timer.open_section()) { index } else { none }
}

// Starts the exam or ends a break, and shows the question where the student left off.
pub fn Sitting.proceed(edit self) {
  mark = @mark else panic("the time is marked before the exam starts")
  if @timer.phase is :not_started { @started = mark.reading.date }
  @timer.start_section()
  @show(0)
}

// Leaves the current question, and shows the one that's this many places on, wrapping around.
pub fn Sitting.move_by(edit self, places: Int) {
  @sheet.put_down(@current() else return)
  @show(places)
}

fn Sitting.show(edit self, places_on: Int) {
  section = @timer.open_section() else return
  var position = 0
  if @cursor is some(last)
      and @sheet.items[last].place is some(place)
      and place.section == section {
    position = place.position
  }

  indexes = @sheet.section(section)
  index = indexes[(position + places_on).floor_mod(indexes.size)]
  @sheet.mark_seen(index)
  @cursor = index
}

// Changes the answer to the current question, unless that's locked.
pub fn Sitting.write(edit self, answer: Str) {
  claim if (old self).current() is some(index) and (old @sheet.items)[index].is_editable() {
    @sheet.items[index].answer == answer
  }

  claim every index, item in old @sheet.items {
    (old self).current() == index or @sheet.items[index] == item
  }

  index = @current() else return
  if @sheet.items[index].is_editable() and @sheet.items[index].answer != answer {
    @sheet.write(index, answer)
  }
}

pub fn Sitting.close_section(edit self) { @timer.close_section() }

// Notes that the student chose to leave. The clock goes on.
pub fn Sitting.quit(edit self) {
  if edit @mark is some(mark) { mark.has_quit = true }
}

// Accounts for all the time since the last mark, and makes a new one. A finished sitting keeps the
// mark at which it was found to be over.
pub fn Sitting.catch_up(edit self, now: Reading, is_restart: Bool) {
  if @timer.phase is :finished { return }
  if @timer.is_running() {
    last = @mark else panic("a running sitting has a mark")
    fate: Fate = if not is_restart { :still_running } else if last.has_quit { :quit } else { :died }
    @timer.charge(gap.between(last.reading, now, fate).length)
  }

  @mark = Mark { reading: now }
}
