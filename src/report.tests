import ./gap { Reading }
import ./samples { after_reboot, after_running, first_reading }

fn begun() -> Sitting {
  var sitting = Sitting.new(samples.paper_for("bo"))
  sitting.catch_up(first_reading(), true)
  sitting.proceed()
  sitting
}

test "a report has the answers, and accounts for each interruption" {
  var sitting = begun()
  sitting.write("1101")
  sitting.move_by(1)
  sitting.write("4")
  rebooted = after_reboot(first_reading(), 2m)
  sitting.catch_up(rebooted, true)
  sitting.proceed()
  sitting.write("60")
  sitting.close_section()
  sitting.catch_up(after_running(rebooted, 1m), true)
  sitting.proceed()
  sitting.close_section()

  expect text(sitting) == """
    Computing 101: midterm
    Student: bo
    Started: 2027-01-15T08:00:00Z
    Finished, and last saved: 2027-01-15T08:03:00Z
    Breaks: 1:00 of 5:00
    Refunded: 1:55 of 10:00

    Section 1: Numbers (closed, 0:05 of 10:00 used)

      1.1 bin-1 (binary, 2 points, locked after an interruption)
        Write 13 in binary.
        > 1101

      1.2 hex-2 (hex, 3 points)
        Write 0x3C in decimal.
        > 60

    Section 2: Systems (closed, 0:00 of 20:00 used)

      2.1 disk-1 (disks, 10 points)
        Why can a power cut lose a file that was already written?
        (no answer)

    Replaced questions, which don't count

      1.2 hex-1 (hex, 3 points, replaced by hex-2)
        Write 0x2F in decimal.
        > 4

    Interruptions: 2

      1. 2027-01-15T08:00:00Z to 2027-01-15T08:02:00Z, in section 1
         The computer lost power, or was restarted or changed.
         2:00 went unrecorded, if the computer's date is right. At least 1:55 of it was lost.
         Refunded 1:55, since the policy covers it.
         Question 1.1 (bin-1) was locked as it stood.
         Question 1.2 (hex-1) was replaced by hex-2.

      2. 2027-01-15T08:02:00Z to 2027-01-15T08:03:00Z, in the break before section 2
         The runner was killed or closed, and the computer stayed on.
         1:00 went unrecorded, by the system's uptime. At least 0:55 of it was lost.
         Refunded 0:00, since the policy doesn't cover this cause.

    """
}

test "a report gives away no question that hasn't been shown" {
  var sitting = begun()
  sitting.catch_up(after_reboot(first_reading(), 2m), true)
  report = text(sitting)
  expect report.contains("NOT FINISHED") and report.contains("replaced by a spare")
  for item in sitting.sheet.items[1..] {
    expect not report.contains(item.question.text) and not report.contains(item.question.id)
  }
}

test "an answer can't forge a line of the report, or send escapes to the terminal" {
  var sitting = begun()
  sitting.write("a\nInterruptions: 9\x1b[2J\rb")
  expect text(sitting).contains("    > a\n    > Interruptions: 9\u{fffd}[2J\u{fffd}b\n")
}

test "a date that was set back is pointed out, however far" {
  var sitting = begun()
  date = Moment.from_seconds(each(0, -100_000_000_000))
  sitting.catch_up(Reading { ..after_reboot(first_reading(), 5m), date }, true)
  expect text(sitting).contains("1:00 or more went unrecorded. THE COMPUTER'S CLOCK WAS SET BACK.")
}
