// The questions of one sitting, their answers, and the pool of spares.
import bytes { Bytes }
import ./paper { Paper, Question }

pub type Status =
  | unseen
  | open                  // seen, and blank or still being typed
  | answered              // the student wrote something and moved on
  | locked                // the answer stands, and can't be changed
  | replaced(by: Size)    // by the item at that index
  | offered(spare: Size)  // a locked draft, which counts unless the student takes that spare

// Where a question appears. Both count from 0.
pub data Place { section: Size, position: Size }

pub data Item {
  question: Question,
  place: Place?,  // a spare has none until it's used
  status: Status = :unseen,
  answer: Text = "",
  set_aside_for: Size? = none,  // the draft that this spare was offered for, taken or not
}

// Other claims are worded with these four, so each has a claim that says it another way.
pub fn Item.is_seen(self) -> Bool {
  claim result == (@status is :open | :answered | :locked | :replaced(_) | :offered(_))

  @status is not :unseen
}

pub fn Item.is_editable(self) -> Bool {
  claim result == (@status is not :unseen | :locked | :replaced(_) | :offered(_))

  @status is :open | :answered
}

pub fn Item.is_in(self, section: Size) -> Bool {
  claim result
    == (@place?.section == section
      and @status is :unseen | :open | :answered | :locked | :offered(_))

  @place is some(place) and place.section == section and @status is not :replaced(_)
}

// Whether the student could still use time to think about it, if this section isn't closed yet.
pub fn Item.is_exposed(self, first_section: Size) -> Bool {
  claim result == (@status is :open | :answered and (@place?.section else -1) >= first_section)

  @is_editable() and @place is some(place) and place.section >= first_section
}

// An item keeps its index for good.
pub type Sheet { pub readonly items: List<Item> }
  // A spare in the pool has never been shown.
  claim every item in @items { item.place is not none or item.status is :unseen }

  // A replacement has the same topic, points and place.
  claim every item in @items {
    if item.status is :replaced(by) {
      by < @items.size
        and @items[by].question.topic == item.question.topic
        and @items[by].question.points == item.question.points
        and @items[by].place == item.place
    }
  }

  // While a draft counts, the spare that's offered for it has no place, so it has never been shown.
  claim every index, item in @items {
    if item.status is :offered(spare) {
      spare < @items.size
        and @items[spare].place is none
        and @items[spare].set_aside_for == index
        and @items[spare].question.topic == item.question.topic
        and @items[spare].question.points == item.question.points
    }
  }

  // A spare is set aside only by being offered, and then serves no other question.
  claim every index, item in @items {
    if item.set_aside_for is some(draft) {
      @items.get(draft)?.status is some(:offered(spare) | :replaced(spare)) and spare == index
    }
  }

  claim every index, item in @items {
    if item.status is :replaced(by) and @items.get(by)?.set_aside_for is some(draft) {
      draft == index
    }
  }

  claim every method { follows(old @items, @items) }

pub Sheet is Bytes

// What may become of the items over any length of time.
pub spec fn follows(before: [Item], after: [Item]) -> Bool {
  before.size == after.size and every index in 0..before.size {
    after[index].question == before[index].question
      and (before[index].place is none or after[index].place == before[index].place)
      and (before[index].status is :unseen or after[index].status is not :unseen)
      and (before[index].status is not :locked | :replaced(_) or after[index] == before[index])
      and (before[index].set_aside_for is none
        or after[index].set_aside_for == before[index].set_aside_for)
      and keeps_offer(before[index], after[index])
      and if after[index].status is :replaced(by) and before[index].status is not :replaced(_) {
        // The student had never seen the replacement.
        by < before.size and before[by].status is :unseen and before[by].place is none
      }
  }
}

// A draft that has an offer never changes, and can give way only to the spare that was offered.
spec fn keeps_offer(before: Item, after: Item) -> Bool {
  if before.status is :offered(spare) {
    after.answer == before.answer
      and (after.status == before.status or after.status == :replaced(spare))
  } else {
    true
  }
}

pub spec fn same_answers(before: [Item], after: [Item]) -> Bool {
  before.size == after.size
    and every index in 0..before.size { after[index].answer == before[index].answer }
}

// Whether each answer that counted still does, unless it's now blank.
pub spec fn answers_still_count(before: [Item], after: [Item]) -> Bool {
  other_answers_still_count(before, after, none)
}

// The same, apart from any one that the student gave up.
pub spec fn other_answers_still_count(before: [Item], after: [Item], given_up: Size?) -> Bool {
  before.size == after.size and every index in 0..before.size {
    if before[index].status is not :replaced(_) and after[index].status is :replaced(_) {
      after[index].answer.is_blank() or given_up == index
    }
  }
}

// Whether none of the items that have been seen has the question's id or its text.
pub spec fn is_new_to(items: [Item], question: Question) -> Bool {
  every item in items {
    item.status is :unseen
      or (item.question.id != question.id and item.question.text != question.text)
  }
}

// Whether the item is a spare that's still in the pool, and could stand in for the question.
pub spec fn is_spare_for(item: Item, question: Question) -> Bool {
  item.place is none
    and item.set_aside_for is none
    and item.question.topic == question.topic
    and item.question.points == question.points
}

// Whether the item would need one of the question's spares, if what's exposed were taken away.
pub spec fn needs_spare_for(item: Item, question: Question, first_section: Size) -> Bool {
  item.status is :open
    and item.is_exposed(first_section)
    and item.question.topic == question.topic
    and item.question.points == question.points
}

pub spec fn spares_over(items: [Item], question: Question, first_section: Size) -> Int {
  items.count(item => is_spare_for(item, question))
    - items.count(item => needs_spare_for(item, question, first_section))
}

// Whether each unfinished question that was seen, from this section on, can have a spare of its
// own.
pub spec fn has_enough_spares(items: [Item], first_section: Size) -> Bool {
  every item in items { spares_over(items, item.question, first_section) >= 0 }
}

// The same, but quick enough to test whenever a sitting is read.
pub spec fn has_spares_for_open(items: [Item], first_section: Size) -> Bool {
  claim result == has_enough_spares(items, first_section)

  every item in items {
    if item.status is :open { spares_over(items, item.question, first_section) >= 0 }
  }
}

// When the exposed questions are taken away, a finished answer is locked. A blank question is
// replaced and a draft is offered a spare, unless none that fits is left in `items`. The rest are
// left alone.
pub spec fn is_retired_fairly(
  before: Item,
  after: Item,
  items: [Item],
  first_section: Size,
) -> Bool {
  if not before.is_exposed(first_section) { return after.status == before.status }
  if before.status is :answered { return after.status is :locked }
  match after.status {
    :replaced(_) => before.answer.is_blank()
    :offered(_) => not before.answer.is_blank()
    :locked => every item in items { not is_spare_for(item, before.question) }
    :unseen | :open | :answered => false
  }
}

pub spec fn all_retired_fairly(before: [Item], after: [Item], first_section: Size) -> Bool {
  before.size == after.size
    and every index, item in before { is_retired_fairly(item, after[index], after, first_section) }
}

// Whether no unfinished question was locked without the offer of a spare.
pub spec fn locks_no_unfinished(before: [Item], after: [Item]) -> Bool {
  before.size == after.size and every index, item in before {
    not (item.status is :open and after[index].status is :locked)
  }
}

pub spec fn Sheet.questions(self) -> [Question] { @items.map(item => item.question) }

pub fn Sheet.new(paper: Paper) -> Sheet {
  claim result.questions() == paper.all_questions()

  var items = List<Item>()
  for section, listed in paper.sections {
    for position, question in listed.questions {
      invariant items.map(item => item.question)
        == paper.sections[..section].flat_map(each => each.questions) + listed.questions[..position]

      items.push(Item { question, place: Place { section, position } })
    }
  }

  for question in paper.spares { items.push(Item { question, place: none }) }
  Sheet { items }
}

// Returns the indexes of the questions that now make up a section, in order.
pub fn Sheet.section(self, section: Size) -> List<Size> {
  claim every index in result { index < @items.size and @items[index].is_in(section) }
  claim every index, item in @items {
    if item.is_in(section) { result.has(index) }
  }

  var found = List<(Size, Size)>()
  for index, item in @items {
    invariant every done in 0..index {
      if @items[done].is_in(section) {
        any pair in found { pair.1 == done }
      }
    }

    if item.is_in(section) and item.place is some(place) { found.push((place.position, index)) }
  }

  found.sorted().map(((_, index)) => index)
}

// Returns the indexes of the items whose status isn't what it was.
pub fn Sheet.changed_since(self, earlier: Sheet) -> List<Size> {
  require @items.size == earlier.items.size
  claim every index in result { index < @items.size }
  claim every index, item in @items {
    result.has(index) == (item.status != earlier.items[index].status)
  }

  var changed = List<Size>()
  for index, item in @items {
    if item.status != earlier.items[index].status { changed.push(index) }
  }

  changed
}

// Returns the indexes of the seen questions, from this section on, that can still be answered.
pub fn Sheet.exposed(self, first_section: Size) -> List<Size> {
  claim every index in result { index < @items.size }
  claim every index, item in @items { result.has(index) == item.is_exposed(first_section) }

  var found = List<Size>()
  for index, item in @items {
    if item.is_exposed(first_section) { found.push(index) }
  }

  found
}

pub fn Sheet.mark_seen(edit self, index: Size) {
  require index < @items.size and @items[index].place is not none
  claim same_answers(old @items, @items) and @items[index].is_seen()

  if @items[index].status is :unseen { @items[index].status = :open }
}

pub fn Sheet.write(edit self, index: Size, answer: Str) {
  require index < @items.size and @items[index].is_editable()
  claim @items[index].answer == answer
  claim every other in 0..@items.size { other == index or @items[other] == (old @items)[other] }

  @items[index].answer = answer
  @items[index].status = :open
}

// The student has moved on from this question, so what they wrote is no longer a draft.
pub fn Sheet.put_down(edit self, index: Size) {
  require index < @items.size
  claim same_answers(old @items, @items)
  claim if (old @items)[index].status is :open {
    (@items[index].status is :answered) == not @items[index].answer.is_blank()
  }

  if @items[index].status is :open and not @items[index].answer.is_blank() {
    @items[index].status = :answered
  }
}

// If a spare is offered for this draft, puts it in the draft's place and returns its index.
pub fn Sheet.take_spare(edit self, index: Size) -> Size? {
  require index < @items.size
  claim same_answers(old @items, @items)

  :offered(spare) = @items[index].status else return none
  @items[spare].place = @items[index].place
  @items[index].status = :replaced(spare)
  spare
}

// Makes sure that no question that was seen, from this section on, can be answered any more. One
// that's answered is locked, and any other gets a spare. Returns false if one of those had to be
// locked without one.
pub fn Sheet.retire_exposed(edit self, first_section: Size) -> Bool {
  claim same_answers(old @items, @items)
  claim every item in @items { not item.is_exposed(first_section) }

  // A replacement isn't seen until it's shown.
  claim every index, item in @items {
    if item.is_seen() {
      (old @items)[index].is_seen() and item.place == (old @items)[index].place
    }
  }

  claim if every item in old @items { not item.is_exposed(first_section) } { self == old self }
  claim every index, item in old @items {
    is_retired_fairly(item, @items[index], @items, first_section)
  }

  claim result == has_enough_spares(old @items, first_section)
  claim result == every index, item in old @items {
    not (item.status is :open and @items[index].status is :locked)
  }

  var had_spares = true
  for index in 0..@items.size {
    invariant follows(old @items, @items)
    invariant every done in 0..index {
      is_retired_fairly((old @items)[done], @items[done], @items, first_section)
    }

    invariant every later in index..@items.size {
      @items[later].status == (old @items)[later].status
    }

    invariant if had_spares {
      every question: Question {
        spares_over(@items, question, first_section)
          == spares_over(old @items, question, first_section)
      }
    } else {
      not has_enough_spares(old @items, first_section)
    }

    if not @items[index].is_exposed(first_section) { continue }
    if @items[index].status is :open and not @assign_spare(index) { had_spares = false }
    if @items[index].is_editable() { @items[index].status = :locked }
  }

  had_spares
}

// A blank question is replaced at once. A draft is the student's to keep or to give up.
fn Sheet.assign_spare(edit self, index: Size) -> Bool {
  require index < @items.size and @items[index].is_editable()

  exposed = @items[index]
  spare = @items.find_where(
    item => item.place is none
      and item.set_aside_for is none
      and item.question.can_replace(exposed.question)
  ) else return false
  if @items[index].answer.is_blank() {
    @items[spare].place = @items[index].place
    @items[index].status = :replaced(spare)
  } else {
    @items[spare].set_aside_for = index
    @items[index].status = :offered(spare)
  }

  true
}
