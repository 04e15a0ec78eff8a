// The student's choice between a refund and the questions that it would take away.
//
// While it's open, the questions stay as they were left, and the timer is charged as if the refund
// were taken. So taking it only changes the questions, and keeping them only charges more time.
part of sitting

// How a choice was settled.
pub type Decision = taken | taken_for_student | turned_down(refund: Millis)

pub fn Sitting.has_choice(self) -> Bool { not @unsettled.is_empty() }

// Returns the refund that the open choice is about, which is neither charged nor refunded yet.
pub fn Sitting.at_stake(self) -> Millis { @unsettled.sum(each => each.refund.time) }

// Returns every interruption, in order.
pub fn Sitting.account(self) -> List<Interruption> { @interruptions + @unsettled }

table allows_keeping(keep: Keep, evidence: gap.Evidence) -> Bool {
  :same_boot or :any_boot | :measured => true
  :any_boot               | :by_date  => true
  _                       | _         => false
}

// Whether the policy lets the questions be kept through the gap, and that would leave any time.
fn Sitting.can_keep(self, missed: Gap) -> Bool {
  allows_keeping(@policy.keep, missed.evidence)
    and @timer.phase is :in_section
    and @timer.time_left() is some(left)
    and @at_stake() + missed.length < left
}

// Settles the open choice by charging all of its interruptions in full.
pub fn Sitting.keep_questions(edit self) {
  if not @has_choice() { return }

  exposed = @sheet.exposed(@timer.closed.size)
  @timer.charge(@at_stake())
  @interruptions += @unsettled.map(each => Interruption {
    ..each,
    refund: Refund { verdict: :turned_down },
    left_open: if each.gap.evidence is :measured { [] } else { exposed },
    decision: :turned_down(each.refund.time),
  })

  @unsettled.clear()
}

// Settles the open choice by taking its refund, and shows what's now at the student's place.
pub fn Sitting.take_refund(edit self) {
  if not @has_choice() { return }
  @grant_refund(:taken)
  @show(0)
}

// The choice's first interruption takes the questions away, and leaves none for the others to take.
fn Sitting.grant_refund(edit self, decision: Decision) {
  require @has_choice()

  as_left = copy @sheet
  _ = @sheet.retire_exposed(@timer.closed.size)
  @unsettled[0].retired = @sheet.changed_since(as_left)
  @interruptions += @unsettled.map(each => Interruption { ..each, decision })
  @unsettled.clear()
}
