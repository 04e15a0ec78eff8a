// The questions of one sitting, their answers, and the pool of spares.
import bytes { Bytes }
import ./paper { Paper, Question }

pub type Status =
  | unseen
  | open                // seen, and blank or still being typed
  | answered            // the student wrote something and moved on
  | locked              // the answer stands, and can't be changed
  | replaced(by: Size)  // by the item at that index

// Where a question appears. Both count from 0.
pub data Place { section: Size, position: Size }

// A spare has no place until it's used.
pub data Item { question: Question, place: Place?, status: Status = :unseen, answer: Text = "" }

pub fn Item.is_seen(self) -> Bool { @status is not :unseen }

pub fn Item.is_editable(self) -> Bool { @status is :open | :answered }

pub fn Item.is_in(self, section: Size) -> Bool {
  @place is some(place) and place.section == section and @status is not :replaced(_)
}

// Whether the student could still use time to think about it, if this section isn't closed yet.
pub fn Item.is_exposed(self, first_section: Size) -> Bool {
  @is_editable() and @place is some(place) and place.section >= first_section
}

// An item keeps its index for good.
pub type Sheet { pub readonly items: List<Item> }
  // A spare in the pool has never been shown.
  claim every item in @items { item.place is not none or item.status is :unseen }

  // A replacement has the same topic, points and place.
  claim every item in @items {
    if item.status is :replaced(by) {
      by < @items.size
        and @items[by].question.topic == item.question.topic
        and @items[by].question.points == item.question.points
        and @items[by].place == item.place
    }
  }

  claim every method { follows(old @items, @items) }

pub Sheet is Bytes

// What may become of the items over any length of time.
pub spec fn follows(before: [Item], after: [Item]) -> Bool {
  before.size == after.size and every index in 0..before.size {
    after[index].question == before[index].question
      and (before[index].place is none or after[index].place == before[index].place)
      and (before[index].status is :unseen or after[index].status is not :unseen)
      and (before[index].status is not :locked | :replaced(_) or after[index] == before[index])
      and if after[index].status is :replaced(by) and before[index].status is not :replaced(_) {
        // The student had never seen the replacement.
        by < before.size and before[by].status is :unseen and before[by].place is none
      }
  }
}

pub spec fn same_answers(before: [Item], after: [Item]) -> Bool {
  before.size == after.size
    and every index in 0..before.size { after[index].answer == before[index].answer }
}

pub fn Sheet.new(paper: Paper) -> Sheet {
  var items = List<Item>()
  for section, listed in paper.sections {
    for position, question in listed.questions {
      items.push(Item { question, place: Place { section, position } })
    }
  }

  for question in paper.spares { items.push(Item { question, place: none }) }
  Sheet { items }
}

// Returns the indexes of the questions that now make up a section, in order.
pub fn Sheet.section(self, section: Size) -> List<Size> {
  var found = List<(Size, Size)>()
  for index, item in @items {
    if item.is_in(section) and item.place is some(place) { found.push((place.position, index)) }
  }

  found.sorted().map(((_, index)) => index)
}

// Returns the indexes of the items whose status isn't what it was.
pub fn Sheet.changed_since(self, earlier: Sheet) -> List<Size> {
  require @items.size == earlier.items.size

  var changed = List<Size>()
  for index, item in @items {
    if item.status != earlier.items[index].status { changed.push(index) }
  }

  changed
}

pub fn Sheet.mark_seen(edit self, index: Size) {
  require index < @items.size and @items[index].place is not none
  claim same_answers(old @items, @items) and @items[index].is_seen()

  if @items[index].status is :unseen { @items[index].status = :open }
}

pub fn Sheet.write(edit self, index: Size, answer: Str) {
  require index < @items.size and @items[index].is_editable()
  claim @items[index].answer == answer
  claim every other in 0..@items.size { other == index or @items[other] == (old @items)[other] }

  @items[index].answer = answer
  @items[index].status = :open
}

// The student has moved on from this question, so what they wrote is no longer a draft.
pub fn Sheet.put_down(edit self, index: Size) {
  require index < @items.size
  claim same_answers(old @items, @items)

  if @items[index].status is :open and not @items[index].answer.is_blank() {
    @items[index].status = :answered
  }
}

// Makes sure that no question that was seen, from this section on, can be answered any more. One
// that's answered is locked, and any other is replaced. Returns false if one of those had to be
// locked instead, for lack of a spare.
pub fn Sheet.retire_exposed(edit self, first_section: Size) -> Bool {
  claim same_answers(old @items, @items)
  claim every item in @items { not item.is_exposed(first_section) }

  var had_spares = true
  for index in 0..@items.size {
    if not @items[index].is_exposed(first_section) { continue }
    if @items[index].status is :open and not @replace(index) { had_spares = false }
    if @items[index].is_editable() { @items[index].status = :locked }
  }

  had_spares
}

fn Sheet.replace(edit self, index: Size) -> Bool {
  require index < @items.size and @items[index].is_editable()

  exposed = @items[index]
  spare = @items.find_where(
    item => item.place is none and item.question.can_replace(exposed.question)
  ) else return false
  @items[spare].place = @items[index].place
  @items[index].status = :replaced(spare)
  true
}
