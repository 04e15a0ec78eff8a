# examclock

A timed exam runner for Linux that saves answers and time used together. It refunds real outages,
and doesn't let a student buy thinking time by killing it.

Build it with `stet build -o tmp/examclock`, and then:

    tmp/examclock check sample/exam.json             # each student's times, and any missing spares
    tmp/examclock issue sample/exam.json ann tmp/ann # the instructor makes Ann's folder
    tmp/examclock sit tmp/ann                        # Ann takes the exam, or goes on with it
    tmp/examclock report tmp/ann                     # the answers, and every interruption

Ann takes the folder home and sends it back. The screen lists its keys. The exit code is 1 for a
failure, and 2 for a wrong command line.

**It doesn't protect the folder from its owner.** A student who digs into the file can read the
questions, and one who keeps a copy can put it back.

## The exam file
[sample/exam.json](sample/exam.json) has every field. Times are written like `90s` or `1h30m`.

| Field | Meaning |
|-|-|
| `sections` | Taken in order. Each has a `title`, a `time` and `questions`, with an `id`, `topic`, `points` and `text` |
| `spares` | Questions that can replace one with the same topic and points |
| `breaks` | The total for all the breaks between sections (default: none) |
| `students` | Everyone who may sit it. `extra_percent` lengthens each section, and `extra_breaks` the breaks |
| `outages.allowance` | The most that one student can be refunded in all |
| `outages.max_each` | The most for one outage (default: the allowance) |
| `outages.min_length` | A shorter outage isn't refunded (default: `15s`) |
| `outages.causes` | Which causes, from the table below, are refunded (default: `reboot` and `sleep`) |

## Interruptions
About once a second, the runner saves the answers, the time used, the kernel's boot id and its
clocks, in one synced file. The next reading is compared with that mark.

| Cause | How it's told | Its length comes from |
|-|-|-|
| `reboot` | The boot id has changed, as after a power cut | The date, and at least the new uptime |
| `sleep` | The boot clock ran while the monotonic clock didn't | The boot clock, which can't be set |
| `kill` | A new process in the same boot | The boot clock |
| `freeze` | No mark for over 5 s, as after SIGSTOP or on a full disk | The boot clock |
| `quit` | The student pressed Ctrl-Q or Ctrl-C | The boot clock, or the date after a reboot |

Only time that was certainly lost is refunded: the time asleep, or else the gap less 5 s. The rest is
charged, and runs on through breaks and later sections.

After a refund or a reboot, the questions that the student has seen in the open section are taken
out of play. Finished answers, which the student moved on from, are locked and still count. The
other questions are replaced, and their drafts stay in the report. If there are too few spares for
that, the questions stay and nothing is refunded.

## What's proved
- A sitting's refunds never add up to more than its allowance. The refund that's worked out for
  a gap follows the policy, and is no longer than the gap.
- A closed section never reopens, and its answers never change. No section or break is charged more
  than its limit, and time that was charged is never given back.
- A replacement has the same topic and points, and came from the pool without having been recorded
  as seen. The current question is always recorded as seen.
- After a refund, every question that was seen is locked, replaced or in a closed section, and stays
  so.
- Within one boot, every millisecond from one mark to the next is charged or refunded until the exam
  ends, whatever the date says.
- Every restart during the exam adds an interruption to the account, and none is ever removed.
- Only writing to the current question changes an answer. The runner hands out a sitting, or calls
  an answer saved, only when exactly that has been through a durable save.

These are about the sitting in memory and the calls that save it. They trust the disk to keep what
it has synced.

## What's only tested
- That the screen shows what the runner hands it, and takes no key after a deadline or an outage.
- That a saved sitting reads back after kills, power cuts and disk faults. Power cuts, reboots and
  sleep are simulated. Kills and freezes are also real, in test/interruptions.py.
- Giving the refund that was worked out, telling causes apart, and a gap's length across a reboot.
- Extensions, the report's text, and refusing an exam in which two questions have the same text.
- That only one runner at a time gets a sitting.

A sitting's checksum and the rules on its totals are checked each time it's read.
