// What the time between two marks does to a sitting.
part of sitting

// Accounts for all the time since the last mark, and makes a new one. A finished sitting keeps the
// mark at which it was found to be over.
pub fn Sitting.catch_up(edit self, now: Reading, is_restart: Bool) {
  // Within one boot, every millisecond is charged, refunded or at stake in a choice.
  claim if (old @timer).is_running() and @timer.phase is not :finished and old @mark is some(last) {
    if last.reading.boot == now.boot and last.reading.uptime <= now.uptime {
      @timer.charged() + @uncharged()
        == (old @timer).charged() + (old self).uncharged() + now.uptime - last.reading.uptime
    }
  }

  // So is all that the clocks show across a reboot, up to the end of the exam, and nothing more.
  claim if (old @timer).is_running() and old @mark is some(last) {
    @timer.charged() - (old @timer).charged() == min(
      elapsed(last.reading, now) - (@uncharged() - (old self).uncharged()),
      (old @timer).time_to_end(),
    )
  }

  // The next gap begins where this one ends.
  claim if old @timer.phase is not :finished { @mark == Mark { reading: now } }

  // The exam doesn't start, or start again, by itself.
  claim if not (old @timer).is_running() { self == Sitting { ..old self, mark: @mark } }

  // After a refund, no question that was seen can be answered.
  claim if @refunded() > (old self).refunded() { not @has_seen_question_in_play() }

  // Nor after a reboot with no refund, unless the spares are too few and the date is plausible, or
  // they wait on a choice that `any_boot` allows.
  claim if old @mark is some(last) and not is_measured(last.reading, now) {
    if is_set_back(last.reading, now)
        or has_enough_spares(old @sheet.items, (old @timer).current_section()) {
      not @has_seen_question_in_play()
        or (@has_choice() and @policy.keep is :any_boot and not is_set_back(last.reading, now))
    }
  }

  // A choice opens when questions would be taken away, and stands just as long as they can be kept.
  claim if old @mark is some(last) {
    (old self).leaves_choice(gap.between(last.reading, now, fate_after(last, is_restart)))
      == @has_choice()
  }

  // When it ends here, the student gets its refund.
  claim if @has_choice() {
    @interruptions == old @interruptions and @unsettled[..old @unsettled.size] == old @unsettled
  } else {
    @has_granted(old self, :taken_for_student)
  }

  // Questions are taken away for no other reason, and not from a section that has run out, unless
  // a choice had put that off.
  claim if old @mark is some(last) and @sheet != old @sheet {
    ((old self).has_choice()
        or (@timer.current_section() == (old @timer).current_section()
          and (@refunded() > (old self).refunded() or not is_measured(last.reading, now))))
      and every index, item in old @sheet.items {
        is_retired_fairly(item, @sheet.items[index], @sheet.items, (old @timer).current_section())
      }
  }

  // An unfinished question is locked with no offer only if a clock was set back.
  claim every index, item in old @sheet.items {
    if item.status is :open and @sheet.items[index].status is :locked {
      old @mark is some(last) and is_set_back(last.reading, now)
    }
  }

  // The account names exactly the questions that were taken away, under the first interruption
  // that's settled here.
  claim every position, added in @interruptions[old @interruptions.size..] {
    every index, item in @sheet.items {
      added.retired.has(index)
        == (position == 0 and item.status != (old @sheet.items)[index].status)
    }
  }

  // It also names exactly those that stayed in play through a time that the uptime didn't measure.
  claim every added in @interruptions[old @interruptions.size..] {
    every index, item in @sheet.items {
      added.left_open.has(index)
        == (added.gap.evidence is not :measured and item.is_exposed(@timer.current_section()))
    }
  }

  // Each restart, sleep, freeze and jump of the date is in the account, with its own gap and place.
  // Nothing else is added.
  claim if (old @timer).is_running() {
    old @mark is some(last)
      and if not is_restart and is_steady(last.reading, now) {
        @account().size == (old self).account().size
      } else {
        @account().size == (old self).account().size + 1
          and @account().last() is some(added)
          and added.gap == gap.between(last.reading, now, fate_after(last, is_restart))
          and added.section == (old @timer).current_section()
          and added.was_on_break == (old @timer.phase is :on_break)
      }
  }

  // The refund that's due is given or put to the student, and is recorded with its reason.
  claim every added in @account()[(old self).account().size..] {
    (old self).owes(added.gap, added.refund)
      and @uncharged() == (old self).uncharged() + added.refund.time
  }

  if @timer.phase is :finished { return }
  if @timer.is_running() {
    last = @mark else panic("a running sitting has a mark")
    fate: Fate = if not is_restart { :still_running } else if last.has_quit { :quit } else { :died }
    missed = gap.between(last.reading, now, fate)
    if @has_choice() and not @can_keep(missed) { @grant_refund(:taken_for_student) }
    if missed.is_interruption() { @settle(missed) } else { @timer.charge(missed.length) }
  }

  @mark = Mark { reading: now }
}

// Charges what isn't refunded of a gap. The student may have spent it thinking, so the questions
// that they had seen stay open only if the whole of it is charged. Where the student may choose
// that, the gap is left unsettled.
fn Sitting.settle(edit self, missed: Gap) {
  require @timer.is_running(), not @has_choice() or @can_keep(missed)
  claim @account().last() is some(added) and (old self).owes(missed, added.refund)
  claim @has_choice() == (old self).leaves_choice(missed)
  claim if @sheet != old @sheet {
    @timer.current_section() == (old @timer).current_section()
      and (@refunded() > (old self).refunded() or missed.evidence is not :measured)
      and every index, item in old @sheet.items {
        is_retired_fairly(item, @sheet.items[index], @sheet.items, @timer.current_section())
      }
  }

  var granted = refund.allowed(@policy, missed, @policy.allowance - @refunded() - @at_stake())

  // Try the refund on copies, to see whether it helps and whether the spares are enough.
  var refunded_timer = copy @timer, retired_sheet = copy @sheet
  refunded_timer.charge(missed.length - granted.time)
  has_spares = retired_sheet.retire_exposed(refunded_timer.current_section())
  if granted.time > 0 and refunded_timer.phase is :finished {
    granted = Refund { verdict: :too_late }
  }

  if granted.time > 0 and not has_spares { granted = Refund { verdict: :no_spares } }

  is_retiring = must_retire(missed.evidence, granted.time > 0, has_spares)
  retired = if is_retiring { retired_sheet.changed_since(@sheet) } else { List<Size>() }
  prove if not retired.is_empty() {
    @sheet.items[retired[0]].is_exposed(@timer.current_section())
  }

  is_choice = @can_keep(missed) and (@has_choice() or not retired.is_empty())
  interruption = Interruption {
    gap: missed,
    section: @timer.current_section(),
    was_on_break: @timer.phase is :on_break,
    refund: granted,
    retired: [],
  }

  @timer.charge(missed.length - granted.time)
  if is_choice { return @unsettled.push(interruption) }
  if is_retiring { @sheet = retired_sheet }
  @interruptions.push(Interruption {
    ..interruption,
    retired,
    left_open: if missed.evidence is :measured {
      []
    } else {
      @sheet.exposed(@timer.current_section())
    },
  })
}

// A date can hide part of a gap, so it's trusted only when the spares have run out.
table must_retire(evidence: gap.Evidence, is_refunded: Bool, has_spares: Bool) -> Bool {
  _            | true  | _     => true
  :measured    | false | _     => false
  :by_date     | false | true  => true
  :by_date     | false | false => false
  :lower_bound | false | _     => true
}
