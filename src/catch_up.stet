// What the time between two marks does to a sitting.
part of sitting

// Accounts for all the time since the last mark, and makes a new one. A finished sitting keeps the
// mark at which it was found to be over.
pub fn Sitting.catch_up(edit self, now: Reading, is_restart: Bool) {
  spec before = old self
  spec was_running = before.timer.is_running()
  spec section = before.timer.current_section()
  spec mark = before.mark else Mark { reading: now }  // No time passes before the first mark.
  spec then = mark.reading
  spec unrecorded = gap.between(then, now, fate_after(mark, is_restart))

  // The time. The next gap begins where this one ends, and the exam never starts by itself.
  claim if before.timer.phase is not :finished { @mark == Mark { reading: now } }
  claim if not was_running { self == Sitting { ..before, mark: @mark } }

  // Within one boot, every millisecond is charged, refunded or at stake in a choice.
  claim if was_running and @timer.phase is not :finished and is_measured(then, now) {
    @timer.charged() + @uncharged()
      == before.timer.charged() + before.uncharged() + now.uptime - then.uptime
  }

  // So is all that the clocks show across a reboot, up to the end of the exam, and nothing more.
  claim if was_running {
    @timer.charged() - before.timer.charged()
      == min(elapsed(then, now) - (@uncharged() - before.uncharged()), before.timer.time_to_end())
  }

  // The questions. After a refund, none that was seen can be answered.
  claim if @refunded() > before.refunded() { not @has_seen_question_in_play() }

  // Nor after a reboot with no refund, unless the date is plausible, and either the spares are too
  // few or the questions wait on a choice that `any_boot` allows.
  claim if not is_measured(then, now) and @has_seen_question_in_play() {
    not is_set_back(then, now)
      and (not has_enough_spares(before.sheet.items, section)
        or (@has_choice() and @policy.keep is :any_boot))
  }

  // They're taken away for no other reason, and not from a section that has run out, unless a
  // choice had put that off.
  claim if @sheet != before.sheet and not before.has_choice() {
    @timer.current_section() == section
      and (@refunded() > before.refunded() or not is_measured(then, now))
  }

  // They go by the usual rules, and an unfinished one gets no spare only if a clock was set back.
  claim if @sheet != before.sheet {
    all_retired_fairly(before.sheet.items, @sheet.items, section)
  }

  claim is_set_back(then, now) or locks_no_unfinished(before.sheet.items, @sheet.items)

  // The choice. It opens when questions would be taken away, and stands just as long as they can be
  // kept. When it ends here, the student gets its refund.
  claim @has_choice() == before.leaves_choice(unrecorded)
  claim if @has_choice() {
    @interruptions == before.interruptions
      and @unsettled[..before.unsettled.size] == before.unsettled
  } else {
    @has_granted(before, :taken_for_student)
  }

  // The account. It gains each restart, sleep, freeze and jump of the date, and nothing else.
  claim if was_running and (is_restart or not is_steady(then, now)) {
    @account().size == before.account().size + 1
      and @account().last() is some(added)
      and added.gap == unrecorded
      and added.section == section
      and added.was_on_break == (before.timer.phase is :on_break)
  } else {
    @account().size == before.account().size
  }

  // The refund that's due is given or put to the student, and is recorded with its reason.
  claim every added in @account()[before.account().size..] {
    before.owes(added.gap, added.refund) and @uncharged() == before.uncharged() + added.refund.time
  }

  // What's settled here names the questions that were taken away, and those that stayed in play.
  claim names_retired(@interruptions[before.interruptions.size..], before.sheet.items, @sheet.items)
  claim every added in @interruptions[before.interruptions.size..] {
    names_left_open(added, @sheet.items, @timer.current_section())
  }

  if @timer.phase is :finished { return }
  if @timer.is_running() {
    last = @mark else panic("a running sitting has a mark")
    fate: Fate = if not is_restart { :still_running } else if last.has_quit { :quit } else { :died }
    missed = gap.between(last.reading, now, fate)
    if @has_choice() and not @can_keep(missed) { @grant_refund(:taken_for_student) }
    if missed.is_interruption() { @settle(missed) } else { @timer.charge(missed.length) }
  }

  @mark = Mark { reading: now }
}

// Charges what isn't refunded of a gap. The student may have spent it thinking, so the questions
// that they had seen stay open only if the whole of it is charged. Where the student may choose
// that, the gap is left unsettled.
fn Sitting.settle(edit self, missed: Gap) {
  require @timer.is_running(), not @has_choice() or @can_keep(missed)
  claim @account().last() is some(added) and (old self).owes(missed, added.refund)
  claim @has_choice() == (old self).leaves_choice(missed)
  claim if @sheet != old @sheet {
    @timer.current_section() == (old @timer).current_section()
      and (@refunded() > (old self).refunded() or missed.evidence is not :measured)
      and all_retired_fairly(old @sheet.items, @sheet.items, @timer.current_section())
  }

  var granted = refund.allowed(@policy, missed, @policy.allowance - @refunded() - @at_stake())

  // Try the refund on copies, to see whether it helps and whether the spares are enough.
  var refunded_timer = copy @timer, retired_sheet = copy @sheet
  refunded_timer.charge(missed.length - granted.time)
  has_spares = retired_sheet.retire_exposed(refunded_timer.current_section())
  if granted.time > 0 and refunded_timer.phase is :finished {
    granted = Refund { verdict: :too_late }
  }

  if granted.time > 0 and not has_spares { granted = Refund { verdict: :no_spares } }

  is_retiring = must_retire(missed.evidence, granted.time > 0, has_spares)
  retired = if is_retiring { retired_sheet.changed_since(@sheet) } else { List<Size>() }
  prove if not retired.is_empty() {
    @sheet.items[retired[0]].is_exposed(@timer.current_section())
  }

  is_choice = @can_keep(missed) and (@has_choice() or not retired.is_empty())
  interruption = Interruption {
    gap: missed,
    section: @timer.current_section(),
    was_on_break: @timer.phase is :on_break,
    refund: granted,
    retired: [],
  }

  @timer.charge(missed.length - granted.time)
  if is_choice { return @unsettled.push(interruption) }
  if is_retiring { @sheet = retired_sheet }
  @interruptions.push(Interruption {
    ..interruption,
    retired,
    left_open: if missed.evidence is :measured {
      []
    } else {
      @sheet.exposed(@timer.current_section())
    },
  })
}

// A date can hide part of a gap, so it's trusted only when the spares have run out.
table must_retire(evidence: gap.Evidence, is_refunded: Bool, has_spares: Bool) -> Bool {
  _            | true  | _     => true
  :measured    | false | _     => false
  :by_date     | false | true  => true
  :by_date     | false | false => false
  :lower_bound | false | _     => true
}
