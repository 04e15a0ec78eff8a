// The student's choice between a refund and the questions that it would take away.
//
// While it's open, the questions stay as they were left, and the timer is charged as if the refund
// were taken. So taking it only changes the questions, and keeping them only charges more time.
part of sitting

// How a choice was settled.
pub type Decision = taken | taken_for_student | turned_down(refund: Millis)

pub fn Sitting.has_choice(self) -> Bool {
  claim result == (@unsettled.size > 0)

  not @unsettled.is_empty()
}

// Returns the refund that the open choice is about, which is neither charged nor refunded yet.
pub fn Sitting.at_stake(self) -> Millis {
  claim result == @unsettled.sum(each => each.refund.time) and result <= @policy.allowance

  @unsettled.sum(each => each.refund.time)
}

// Returns every interruption, in order.
pub fn Sitting.account(self) -> List<Interruption> { @interruptions + @unsettled }

table allows_keeping(keep: Keep, evidence: gap.Evidence) -> Bool {
  :same_boot or :any_boot | :measured => true
  :any_boot               | :by_date  => true
  _                       | _         => false
}

// Whether the policy lets the questions be kept through the gap, and that would leave any time.
fn Sitting.can_keep(self, missed: Gap) -> Bool {
  claim result == @may_keep(missed)

  allows_keeping(@policy.keep, missed.evidence)
    and @timer.phase is :in_section
    and @timer.time_left() is some(left)
    and @at_stake() + missed.length < left
}

spec fn Sitting.may_keep(self, missed: Gap) -> Bool {
  is_allowed = match @policy.keep {
    :not_allowed => false
    :same_boot => missed.evidence is :measured
    :any_boot => missed.evidence is not :lower_bound
  }

  is_allowed
    and @timer.phase is :in_section
    and @timer.used + @at_stake() + missed.length < @timer.limits[@timer.current_section()]
}

// Whether a choice is open after the gap. It opens if a question would be locked or replaced.
spec fn Sitting.leaves_choice(self, missed: Gap) -> Bool {
  would_lose_questions = @has_seen_question_in_play()
    and has_enough_spares(@sheet.items, @timer.current_section())
    and (missed.evidence is :by_date
      or refund.allowed(@policy, missed, @policy.allowance - @refunded()).time > 0)
  @may_keep(missed) and (@has_choice() or would_lose_questions)
}

spec fn is_same_event(one: Interruption, other: Interruption) -> Bool {
  one.gap == other.gap and one.section == other.section and one.was_on_break == other.was_on_break
}

// Whether each interruption that was unsettled now has the refund that it was due.
spec fn Sitting.has_granted(self, before: Sitting, decision: Decision) -> Bool {
  every index, earlier in before.unsettled {
    @interruptions.get(before.interruptions.size + index) is some(settled)
      and settled.refund == earlier.refund
      and settled.decision == decision
  }
}

// Settles the open choice by charging all of its interruptions in full.
pub fn Sitting.keep_questions(edit self) {
  claim if not (old self).has_choice() { self == old self }

  // Nothing changes but the time and the account, and the section is still open.
  claim self == Sitting { ..old self, timer: @timer, interruptions: @interruptions, unsettled: [] }
  claim @timer.current_section() == (old @timer).current_section()
    and @timer.phase == old @timer.phase

  // All that was at stake is charged, and none of it is refunded.
  claim @timer.charged() == (old @timer).charged() + (old self).at_stake()
  claim @refunded() == (old self).refunded() and @account().size == (old self).account().size

  // The account says what was turned down, and what stayed in play on the word of a date.
  claim every position, earlier in old @unsettled {
    @interruptions.get(old @interruptions.size + position) is some(settled)
      and settled.decision == :turned_down(earlier.refund.time)
      and settled.refund == Refund { verdict: :turned_down }
      and settled.retired.is_empty()
      and every index, item in @sheet.items {
        settled.left_open.has(index)
          == (earlier.gap.evidence is not :measured and item.is_exposed(@timer.current_section()))
      }
  }

  if not @has_choice() { return }

  exposed = @sheet.exposed(@timer.current_section())
  @timer.charge(@at_stake())
  @interruptions += @unsettled.map(each => Interruption {
    ..each,
    refund: Refund { verdict: :turned_down },
    left_open: if each.gap.evidence is :measured { [] } else { exposed },
    decision: :turned_down(each.refund.time),
  })

  @unsettled.clear()
}

// Settles the open choice by taking its refund, and shows what's now at the student's place.
pub fn Sitting.take_refund(edit self) {
  claim if not (old self).has_choice() { self == old self }
  claim not @has_choice() and @timer == old @timer and @mark == old @mark
  claim @refunded() == (old self).uncharged() and @account().size == (old self).account().size
  claim @has_granted(old self, :taken)

  // The questions go as they would have at once, even for a refund of nothing. One that's new may
  // be shown.
  claim if (old self).has_choice() {
    every index, item in old @sheet.items {
      if item.is_seen() {
        is_retired_fairly(item, @sheet.items[index], @sheet.items, @timer.current_section())
          and not (item.status is :open and @sheet.items[index].status is :locked)
      } else {
        @sheet.items[index].status is :unseen | :open
      }
    }
  }

  // The account names exactly those, under the choice's first interruption.
  claim every position, added in @interruptions[old @interruptions.size..] {
    added.left_open.is_empty() and every index, item in old @sheet.items {
      added.retired.has(index) == (position == 0 and item.is_exposed(@timer.current_section()))
    }
  }

  if not @has_choice() { return }
  @grant_refund(:taken)
  @show(0)
}

// The choice's first interruption takes the questions away, and leaves none for the others to take.
fn Sitting.grant_refund(edit self, decision: Decision) {
  require @has_choice()
  claim @unsettled.is_empty() and @timer == old @timer and @mark == old @mark
  claim @interruptions.size == old @interruptions.size + old @unsettled.size
  claim @refunded() == (old self).uncharged() and @has_granted(old self, decision)
  claim not @has_seen_question_in_play()
  claim all_retired_fairly(old @sheet.items, @sheet.items, @timer.current_section())
  claim locks_no_unfinished(old @sheet.items, @sheet.items)
  claim names_retired(@interruptions[old @interruptions.size..], old @sheet.items, @sheet.items)
  claim every added in @interruptions[old @interruptions.size..] { added.left_open.is_empty() }

  as_left = copy @sheet
  _ = @sheet.retire_exposed(@timer.current_section())
  @unsettled[0].retired = @sheet.changed_since(as_left)
  @interruptions += @unsettled.map(each => Interruption { ..each, decision })
  @unsettled.clear()
}
