// What the student is told outside a section, and about a choice. The screen lays it out.
import ./millis { Millis, clock_text }
import ./paper { Keep }
import ./report
import ./sheet { Item }
import ./sitting { Sitting }

// A countdown shows 0:00 only when the time is up.
pub fn countdown(left: Millis) -> Text { clock_text(left.round_up(1000)) }

// Names the section that's open, or the one that comes next.
pub fn section_name(sitting: Sitting) -> Text {
  section = sitting.timer.current_section()
  "{sitting.section_titles[section]} ({section + 1} of {sitting.section_titles.size})"
}

pub fn cover_text(sitting: Sitting) -> Text {
  timer = sitting.timer
  match timer.phase {
    :not_started => instructions(sitting)
    :in_section => "The clock is running for {section_name(sitting)}. Press Ctrl-G to go on."
    :on_break =>
      "{sitting.section_titles[timer.closed.size - 1]} is closed, and its answers are saved.\n"
        + "{section_name(sitting)} begins when the break runs out, or when you press Ctrl-G."
    :finished =>
      "The exam is over, and your answers are saved. Send this folder to your instructor."
  }
}

fn instructions(sitting: Sitting) -> Text {
  var text = ""
  for section, title in sitting.section_titles {
    text.add("{section + 1}. {title}: {clock_text(sitting.timer.limits[section])}\n")
  }

  text + """
    Breaks between sections: {clock_text(sitting.timer.break_limit)} in all

    Once you begin, the clock doesn't stop, even if you quit.
    Answers are saved as you type. Press Tab when you've finished one.

    Up to {clock_text(sitting.policy.allowance)} can be refunded for outages.
    After a refund or a reboot, your answers are locked, and they count. Questions
    that you've seen and left blank are replaced. For a draft, you're offered a new
    question, unseen, until the section closes. If you take it with Ctrl-N, the
    draft stops counting. If there are too few spare questions for all that,
    nothing is refunded.
    {choice_instructions(sitting.policy.keep)}
    Press Ctrl-G to begin.
    """
}

fn choice_instructions(keep: Keep) -> Text {
  exception = match keep {
    :not_allowed => return ""
    :same_boot => "the computer was restarted"
    :any_boot => "the clock was set back"
  }

  """

    Before questions are locked or replaced, you choose, with the clock running.
    Ctrl-R takes the refund. Ctrl-K keeps your questions, and charges the whole
    outage. You can't keep them if that would leave you no time, or if
    {exception}.

    """
}

// The time left is the section's, which the refund hasn't been charged to.
pub fn choice_text(sitting: Sitting, is_keeping: Bool, time_left: Millis) -> Text {
  refund = sitting.at_stake()
  if is_keeping {
    "Keep your questions, which leaves {countdown(max(time_left - refund, 0))}."
  } else {
    "Take the refund of {clock_text(refund)}, which leaves {countdown(time_left)}."
  }
}

pub fn consequences(sitting: Sitting, is_keeping: Bool) -> Text {
  if is_keeping {
    return "If you keep your questions, they stay as you left them, and the refund is gone."
  }

  var text = "If you take the refund:"
  for index in sitting.sheet.section(sitting.timer.current_section()) {
    item = sitting.sheet.items[index]
    if item.is_editable() {
      text.add("\n  Question {report.number(item)} {effect_of_refund(item)}.")
    }
  }

  text
}

// There's a choice only when the spares are enough.
fn effect_of_refund(item: Item) -> Text {
  if item.status is :answered { return "is locked, and its answer counts" }
  if item.answer.is_blank() { return "is replaced by a new question" }
  "is locked as a draft, which counts. You're offered a spare"
}
