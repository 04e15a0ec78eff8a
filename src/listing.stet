// What the list of a section's questions says of each one.
import ./sheet { Item }

pub table State | label: Str {
  no_answer     | "no answer"
  draft         | "draft"
  finished      | "finished"
  locked        | "locked"
  offered       | "locked, spare offered"
}

pub fn state(item: Item) -> State {
  // The list points to just the questions that the warning about closing counts.
  claim (result is :no_answer) == item.answer.is_blank()
  claim if result is :draft { item.status is :open }
  claim if result is :finished { item.status is :answered }
  claim if result is :locked { item.status is :locked }
  claim if result is :offered { item.status is :offered(_) }

  if item.answer.is_blank() { return :no_answer }
  match item.status {
    :open => :draft
    :answered => :finished
    :locked => :locked
    :offered(_) => :offered
    :unseen | :replaced(_) => panic("an answer that's listed was typed, and counts")
  }
}

// Returns the question's text as one line, once it's recorded as seen.
pub fn reminder(item: Item) -> Text {
  claim if item.status is :unseen { result == "(not opened yet)" }

  if item.is_seen() { item.question.text.lines().join(" ") } else { "(not opened yet)" }
}
