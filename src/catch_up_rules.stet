// The terms that the claims of Sitting.catch_up are worded in. None of this runs.
part of sitting

spec fn fate_after(last: Mark, is_restart: Bool) -> Fate {
  match (is_restart, last.has_quit) {
    (false, _) => :still_running
    (true, false) => :died
    (true, true) => :quit
  }
}

// The time that has been refunded, or will be unless the student turns it down.
spec fn Sitting.uncharged(self) -> Int { @refunded() + @at_stake() }

// Whether the open section would still be open after this much time, with more unfinished questions
// seen than there are spares for.
spec fn Sitting.lacks_spares(self, time: Int) -> Bool {
  @timer.phase is :in_section
    and @timer.used + time < @timer.limits[@timer.current_section()]
    and not has_enough_spares(@sheet.items, @timer.current_section())
}

// A gap gets exactly what the policy allows, unless the exam would end anyway or spares are
// lacking.
spec fn Sitting.owes(self, missed: Gap, given: Refund) -> Bool {
  due = refund.allowed(@policy, missed, @policy.allowance - @uncharged())
  rest = missed.length - due.time
  if due.time > 0 and rest >= @timer.time_to_end() { return given == Refund { verdict: :too_late } }
  if due.time > 0 and @lacks_spares(rest) { return given == Refund { verdict: :no_spares } }
  given == due
}

// Whether any question that was seen can still be answered, now or later.
spec fn Sitting.has_seen_question_in_play(self) -> Bool {
  any item in @sheet.items {
    item.status is :open | :answered
      and item.place is some(place)
      and place.section >= @timer.current_section()
  }
}

// Whether the first of the interruptions names exactly the questions that were taken away, and the
// others name none.
spec fn names_retired(settled: [Interruption], before: [Item], after: [Item]) -> Bool {
  before.size == after.size and every position, added in settled {
    every index, item in after {
      added.retired.has(index) == (position == 0 and item.status != before[index].status)
    }
  }
}

// Whether it names exactly the questions that stayed in play through a time that the uptime didn't
// measure.
spec fn names_left_open(settled: Interruption, items: [Item], section: Size) -> Bool {
  every index, item in items {
    settled.left_open.has(index)
      == (settled.gap.evidence is not :measured and item.is_exposed(section))
  }
}
