// The student's screen and its keys. It draws only from the sitting as it was last saved.
import extra/term_ui as ui
import extra/tui { Event, Style }
import ./listing
import ./millis { Millis }
import ./notices { choice_text, consequences, countdown, cover_text, section_name }
import ./report
import ./runner { Action, Runner, Stage, Trouble, stage }
import ./sheet { Item, Status }
import ./sitting { Interruption, Sitting }

const tick = 100ms
const last_minute = 60_000
const list_name = "questions"
const bold = Style { bold: true }
const dim = Style { dim: true }
const alert = Style { color: :red, bold: true }

pub data Screen {
  runner: Runner,
  acknowledged: Size,        // how many of the interruptions the student has been told of
  request: Request? = none,  // what's waiting for Ctrl-Y
  selected: Size? = none,    // a position in the section, while the list is open
}

// The steps that have to be confirmed, since they can't be undone.
pub table FinalStep | action: Action {
  close_section     | :close_section
  take_spare        | :take_spare
  take_refund       | :take_refund
  keep_questions    | :keep_questions
}

// A request lapses with the stage that it was made in, as at an interruption or a section's end.
pub data Request { step: FinalStep, made_in: Stage }

type Page =
  | trouble  // the sitting can't be saved
  | cover    // before a section, or after an interruption
  | question(index: Size)
  | list(index: Size, selected: Size)  // in place of the question at that index
  | choice
  | confirm(FinalStep)
  | finished

fn Screen.page(self) -> Page {
  sitting = @runner.saved() else return :trouble
  if sitting.timer.phase is :finished { return :finished }
  if @request is some(request) and request.made_in == stage(sitting) {
    return :confirm(request.step)
  }

  if sitting.has_choice() { return :choice }
  index = sitting.current() else return :cover
  if not news(sitting, @acknowledged).is_empty() { return :cover }
  if @selected is some(selected) { :list(index, selected) } else { :question(index) }
}

// Returns the settled interruptions that the student hasn't been told of. One who made a choice was
// told of all up to then, in its notice.
fn news(sitting: Sitting, acknowledged: Size) -> [Interruption] {
  recent = sitting.interruptions[acknowledged..]
  chosen = recent.find_last_where(each => each.decision is some(:taken | :turned_down(_)))
    else return recent
  recent[chosen + 1..]
}

pub fn Screen.show(edit self) {
  @runner.keep_time()
  ui.intercept_keys(event => @handle(event))
  _ = ui.every("tick", @runner.time_to_mark().map(time => min(1ms * time, tick)) else tick)

  page = @page()
  if @runner.saved() is some(sitting) {
    show_header(sitting, @runner.time_left())
    match page {
      :question(index) => show_question(sitting, index)
      :list(_, selected) => @selected = show_list(sitting, selected)
      :choice => show_choice(sitting, @acknowledged, @time_left_in_choice())
      :confirm(:close_section) => show_closing_warning(sitting)
      :confirm(:take_spare) => show_spare_warning()
      :confirm(:take_refund) =>
        show_choice_warning(sitting, @time_left_in_choice(), is_keeping: false)
      :confirm(:keep_questions) =>
        show_choice_warning(sitting, @time_left_in_choice(), is_keeping: true)
      :cover | :finished => show_cover(sitting, @acknowledged)
      :trouble => panic("the sitting is saved")
    }
  }

  if @runner.trouble is some(trouble) { show_trouble(trouble) }
  if page is :question(index) { @show_answer(index) }
  if page is :list(index, _) { @hide_question(index) }
  ui.label(help(page), style: dim)
}

table help(page: Page) -> Str {
  :question(_)             => "Tab/Shift-Tab move  PgUp/PgDn scroll  Ctrl-O list  Ctrl-X close  Ctrl-Q quit"
  :list(_, _)              => "Up/Down select  PgUp/PgDn page  Enter go to it  Esc/Ctrl-O back  Ctrl-Q quit"
  :cover                   => "Ctrl-G go on  Ctrl-Q quit"
  :choice                  => "Ctrl-R take the refund  Ctrl-K keep the questions  PgUp/PgDn scroll  Ctrl-Q quit"
  :confirm(:close_section) => "Ctrl-Y close it  Any other key: go back"
  :confirm(:take_spare)    => "Ctrl-Y take the new question  Any other key: go back"
  :confirm(_)              => "Ctrl-Y confirm  Any other key: go back"
  :finished or :trouble    => "Ctrl-Q quit"
}

// Returns false for a key that's part of an answer, or that moves through the list. Steps that
// can't be undone take control keys, so that a student who is still typing when the page changes
// can't trigger them.
fn Screen.handle(edit self, event: Event) -> Bool {
  page = @page()
  if @request is some(request) and ends_request(request.step, page, event) { @request = none }

  match (page, event) {
    (_, :key(:char('q' | 'c'), :ctrl)) => ui.quit()
    (_, :key(:char('z'), :ctrl)) => {}  // Suspending would only cost the student time.
    (:cover, :key(:char('g'), :ctrl)) => {
      if @runner.saved() is some(sitting) { @acknowledged = sitting.interruptions.size }
      @selected = none
      @runner.act(:proceed)
    }
    (:question(_), :key(:tab, :plain)) => @runner.act(:move_by(1))
    (:question(_), :key(:tab, :shift)) => @runner.act(:move_by(-1))
    (:question(_), :key(:char('u' | 'k'), :ctrl)) => {}  // The field would delete a paragraph.
    (:question(_), :key(:char('x'), :ctrl)) => {
      @ask(:close_section)
      @runner.act(:mark)
    }
    (:question(index), :key(:char('o'), :ctrl)) => {
      @selected = @position(index)
      @runner.act(:mark)  // The list tells of what's saved, so that has to include the last key.
    }
    (:list(index, selected), :key(:enter, :plain)) => {
      @selected = none
      places = selected - @position(index)
      if places != 0 { @runner.act(:move_by(places)) }
    }
    (:list(_, _), :key(:escape, :plain) | :key(:char('o'), :ctrl)) => @selected = none
    (:list(_, _), :key(:up | :down | :page_up | :page_down, :plain)) => return false
    (:list(_, _), :key(:char('l'), :ctrl)) => return false  // This only redraws the screen.
    (:list(_, _), _) => {}
    (:question(index), :key(:char('n'), :ctrl)) if @status(index) is :offered(_) =>
      @ask(:take_spare)
    (:choice, :key(:char('r'), :ctrl)) => @ask(:take_refund)
    (:choice, :key(:char('k'), :ctrl)) => @ask(:keep_questions)
    (:confirm(step), :key(:char('y'), :ctrl)) => {
      @selected = none  // A choice may have interrupted the list.
      @runner.act(step.action)
    }
    (:confirm(_), _) => {}
    else => return false
  }

  true
}

fn Screen.ask(edit self, step: FinalStep) {
  sitting = @runner.saved() else panic("a page that offers a step is saved")
  @request = Request { step, made_in: stage(sitting) }
}

// The next key ends a request, but one to close a section waits for a key that's for its own page.
table ends_request(step: FinalStep, page: Page, event: Event) -> Bool {
  :close_section | :trouble | _                                   => false
  :close_section | _        | :key(:char('q' | 'c' | 'z'), :ctrl) => false
  _              | _        | _                                   => true
}

fn Screen.position(self, index: Size) -> Size {
  @runner.saved()?.sheet.items[index].place?.position else panic("a question's page is saved")
}

fn Screen.time_left_in_choice(self) -> Millis {
  @runner.time_left() else panic("a choice's section is open")
}

fn show_header(sitting: Sitting, time_left: Size?) {
  ui.row(gap: 2, () => {
    ui.label("{sitting.title} ({sitting.student})", style: bold, width: :fill)
    if time_left is some(left) {
      what = if sitting.timer.phase is :on_break { "the break" } else { section_name(sitting) }
      style = if left <= last_minute { alert } else { bold }

      // The time comes first, since a label that doesn't fit loses its end.
      ui.label("{countdown(left)} left in {what}", style: style)
    }
  })

  ui.separator()
}

fn show_trouble(trouble: Trouble) {
  ui.text("NOT SAVED: {trouble.reason()}", style: alert)
  ui.text(match trouble {
    :different_sitting => "This window leaves it alone. Quit, or put this exam's own folder back."
    :disk(_) => "The exam comes back as soon as it can be saved. The clock is still running."
  })

  ui.spacer()
}

fn show_cover(sitting: Sitting, acknowledged: Size) {
  ui.scroll("cover", () => {
    ui.text(cover_text(sitting))
    for interruption in news(sitting, acknowledged) {
      ui.label("")
      ui.label("Your exam was interrupted.", style: bold)
      ui.text(report.explain(sitting, interruption).join("\n"))
    }
  })
}

fn show_choice(sitting: Sitting, acknowledged: Size, time_left: Millis) {
  ui.label("Your exam was interrupted. Choose how to go on. The clock is running.", style: bold)
  ui.text("Ctrl-R: {choice_text(sitting, false, time_left)}")
  ui.text("Ctrl-K: {choice_text(sitting, true, time_left)}")
  ui.text("If the time for keeping runs out, the refund is taken for you.")
  ui.scroll("choice", () => {
    ui.label("")
    ui.text(consequences(sitting, is_keeping: false))
    ui.text(consequences(sitting, is_keeping: true))
    for interruption in news(sitting, acknowledged) {
      ui.label("")
      ui.text(report.explain(sitting, interruption).join("\n"))
    }

    for interruption in sitting.unsettled {
      ui.label("")
      ui.text(report.explain_unsettled(interruption).join("\n"))
    }
  })
}

fn show_choice_warning(sitting: Sitting, time_left: Millis, is_keeping: Bool) {
  ui.text(choice_text(sitting, is_keeping, time_left), style: alert)
  ui.text("This can't be undone. Press Ctrl-Y to confirm it.", style: alert)
  ui.label("")
  ui.text(consequences(sitting, is_keeping))
  ui.spacer()
}

fn show_question(sitting: Sitting, index: Size) {
  item = sitting.sheet.items[index]
  place = item.place else panic("a question that's shown has a place")
  count = sitting.sheet.section(place.section).size
  ui.label("Question {place.position + 1} of {count}, {points_text(item)}", style: bold)
  ui.scroll("question {index}", takes_focus: false, () => {
    ui.text(item.question.text)
    if not item.is_editable() { ui.panel("Your answer", () => ui.text(item.answer)) }
  })
}

fn points_text(item: Item) -> Text { Int(item.question.points).with_noun("point", "points") }

// Returns the position that's selected now.
fn show_list(sitting: Sitting, selected: Size) -> Size {
  indexes = sitting.sheet.section(sitting.timer.current_section())
  columns = [
    ui.TableColumn { title: "  No.", width: :fit },
    ui.TableColumn { title: "Worth", width: :fit },
    ui.TableColumn { title: "Answer", width: :fit },
    ui.TableColumn { title: "Question" },
  ]

  ui.table_list(list_name, columns, indexes.size, selected, (position, column) => {
    item = sitting.sheet.items[indexes[position]]
    ui.label(match column {
      0 => "{if position == selected { ">" } else { " " }} {report.number(item)}"
      1 => points_text(item)
      2 => listing.state(item).label
      else => listing.reminder(item)
    })
  })
}

fn Screen.status(self, index: Size) -> Status {
  @runner.saved()?.sheet.items[index].status else panic("a question's page is saved")
}

fn Screen.show_answer(edit self, index: Size) {
  status = @status(index)
  if status is :locked {
    state = if @runner.draft.is_blank() { "No answer" } else { "Saved" }
    return ui.label("{state}, and locked after an interruption")
  }

  if status is :offered(_) {
    ui.text("This draft was locked after an interruption, and it counts.")
    return ui.text("Press Ctrl-N to give it up for a new question.")
  }

  ui.panel("Your answer", () => {
    _ = ui.text_input("answer {index}", edit @runner.draft, max_rows: 10, submits_on_enter: false)
  })

  if not @runner.is_draft_saved() { return ui.label("Saving...") }
  if @runner.draft.is_blank() { return ui.label("No answer yet") }
  ui.label(
    if status is :answered { "Saved" } else { "Saved as a draft. Press Tab when it's finished." }
  )
}

// A widget that's left out forgets its cursor and how far it was scrolled, so behind the list the
// question is still drawn, with no height.
fn Screen.hide_question(edit self, index: Size) {
  ui.column(height: :fixed(0), () => {
    show_question(@runner.saved() else panic("the list's page is saved"), index)
    @show_answer(index)
  })

  ui.autofocus(list_name)
}

fn show_closing_warning(sitting: Sitting) {
  indexes = sitting.sheet.section(sitting.timer.current_section())
  blank = indexes.count(index => sitting.sheet.items[index].answer.is_blank())
  ui.label("Close {section_name(sitting)}?", style: alert)
  ui.label("You can't come back to it.", style: alert)
  ui.label("Questions with no answer: {blank} of {indexes.size}")
  ui.spacer()
}

fn show_spare_warning() {
  ui.text("Give up your draft for a new question?", style: alert)
  ui.text("The draft will stop counting, and you can't go back to it.", style: alert)
  ui.text("The new question has the same topic and points, and comes with no extra time.")
  ui.spacer()
}
