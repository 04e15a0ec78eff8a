# examclock

examclock runs a timed exam in a Linux terminal, for students who sit it at home. It saves their
answers and the time that they've used together. It refunds real outages, such as a power cut, and
doesn't let a student buy thinking time by killing it. The instructor gets the answers and an
account of every interruption. Read [its limits](#limits) before you rely on it.

## Running an exam
This builds the program and runs the sample exam for Ann:

    stet build -o tmp/examclock
    tmp/examclock check sample/exam.json
    tmp/examclock issue sample/exam.json ann tmp/ann
    tmp/examclock sit tmp/ann
    tmp/examclock report tmp/ann

1. The instructor writes an exam file. `check` prints each student's times, and any warnings.
2. `issue` makes a folder for one student, who takes it home.
3. The student runs `sit` to take the exam, and again to go on after an interruption. To try it,
   press Ctrl-G, type `1101`, press Tab and type `47`. Close the section with Ctrl-X and Ctrl-Y.
   Begin the next with Ctrl-G, close it in the same way, and quit with Ctrl-Q.
4. The student sends the folder back, and `report` prints the time used, each question that was
   shown with its answer, and every interruption. Each line of an answer starts with `> `:

       1.1 bin-1 (binary, 2 points)
         Write 13 in binary.
         > 1101

A command exits with 1 if it fails, and with 2 if its command line is wrong.

## The exam file
[sample/exam.json](sample/exam.json) has every field. Times are written like `90s` or `1h30m`.

| Field | Meaning |
|-|-|
| `sections` | Taken in order. Each has a `title`, a `time` and `questions`, with an `id`, `topic`, `points` and `text` |
| `spares` | Questions that can replace one with the same topic and points |
| `breaks` | The total for all the breaks between sections (default: none) |
| `students` | Everyone who may sit it. `extra_percent` lengthens each section, and `extra_breaks` the breaks |
| `outages.allowance` | The most that one student can be refunded in all |
| `outages.max_each` | The most for one outage (default: the allowance) |
| `outages.min_length` | A shorter outage isn't refunded (default: `15s`) |
| `outages.causes` | Which causes, from the table below, are refunded (default: `reboot` and `sleep`) |
| `outages.keep` | When a student may [keep their questions](#keeping-the-questions) in place of a refund: `never` (the default), `same_boot` or `any_boot` |

## The student's keys
| Keys | What they do |
|-|-|
| Ctrl-G | Begins the exam, ends a break, or goes on after a notice |
| Tab, Shift-Tab | Go to the next question, or the one before |
| PgUp, PgDn | Scroll a long question or notice |
| Ctrl-O | Lists the section's questions |
| Ctrl-X, then Ctrl-Y | Closes the section for good |
| Ctrl-N, then Ctrl-Y | Gives up a locked draft for the spare that's offered |
| Ctrl-R or Ctrl-K, then Ctrl-Y | Takes the refund or keeps the questions, when there's a choice |
| Ctrl-Q or Ctrl-C | Quits, with the clock still running |

Typing in place of Ctrl-Y cancels the step, and so does Esc or an interruption. An answer is saved
as it's typed. It's a *draft* until the student moves on from it, and then it's *finished*.

### Editing an answer
| Keys | What they do |
|-|-|
| Left, Right, or Ctrl-B, Ctrl-F | Move by a character |
| Ctrl-Left, Ctrl-Right, or Alt-B, Alt-F | Move by a word |
| Up, Down, or Ctrl-P, Ctrl-N | Move by a line |
| Home, End, or Ctrl-A, Ctrl-E | Go to the line's start or end |
| Enter | Starts a new line |
| Backspace or Ctrl-H, and Delete | Delete the character before the cursor, and the one after it |
| Ctrl-W or Alt-Backspace, and Alt-D | Delete the word before the cursor, and the one after it |
| Ctrl-Y | Puts back the words that were deleted last |
| Ctrl-_ | Undoes an edit, and Ctrl-Alt-_ redoes it |

Undo goes back only to when the question's page was last opened, apart from a look at the list.
Ctrl-U and Ctrl-K do nothing in an answer.

### The list of questions
The list shows each question's points, the start of its text and the state of its saved answer, with
the clock running. A question that hasn't been seen has `(not opened yet)` in place of its text. Up,
Down, PgUp and PgDn select a line, and Enter goes there, which finishes a draft as Tab does. Esc,
Ctrl-O or Enter on the current question goes back to it as it was left. An interruption also closes
the list.

## Interruptions
About once a second, the runner saves the answers, the time used, the kernel's boot id and its
clocks, in one synced file. It compares the next reading with that mark.

| Cause | How it's told | Its length comes from |
|-|-|-|
| `reboot` | The boot id has changed, as after a power cut | The date, and at least the new uptime |
| `sleep` | The boot clock ran while the monotonic clock didn't | The boot clock |
| `kill` | A new process in the same boot | The boot clock |
| `freeze` | No mark for over 5 s, as after SIGSTOP or on a full disk | The boot clock |
| `quit` | The student pressed Ctrl-Q or Ctrl-C | The boot clock, or the date after a reboot |

Only time that was certainly lost is refunded: the time asleep, or else the gap less 5 s. The rest
is charged, and runs on through breaks and later sections.

If the date runs over 5 s ahead of the boot clock, it was set, or the computer was paused as a
virtual machine can be. That's an interruption too, with the cause `freeze` if it has no other, but
the jump isn't charged, and takes no question away.

After a refund or a reboot, the questions that the student has seen in the open section are taken
out of play:
- A finished answer is locked and still counts.
- A blank question is replaced by a spare.
- A draft is locked and still counts. A spare is set aside for it, and offered without being shown.

If there are too few spares for that, nothing is refunded, and the questions stay unless the date
was caught being set back. The report marks each one that stayed open over a reboot STAYED OPEN.

An offer stands until its section closes, and the clock runs meanwhile. If the student takes it, the
spare has the question's place for good, and the report lists the draft among the replaced
questions, which don't count. A spare that's set aside serves no other question, even if it's never
taken.

### Keeping the questions
`outages.keep` can let a student turn the refund down. `same_boot` allows that after an interruption
that the boot clock measured. `any_boot` also allows it after one that only the date measured,
unless a clock was caught being set back. There's then a choice whenever a question would be locked
or replaced, if the section would have time left with the whole interruption charged:
- **Ctrl-R takes the refund,** even if it's 0:00, and all is as it would be under `never`.
- **Ctrl-K keeps the questions** as they were left. The whole interruption is charged, and no
  allowance or spare is used.

Until the student has chosen, no question is shown, and the clock runs. The choice stands through
restarts, and later interruptions join it. The refund is taken for the student if the time that
keeping would leave runs out, or if an interruption comes after which keeping isn't allowed. The
report marks a question KEPT OPEN if it was kept through an interruption that only the date
measured.

## Limits
A student can still gain an advantage in these ways:
- **The folder isn't protected from its owner.** A student who digs into the file can read the
  questions or change the answers, and one who keeps a copy can put it back, which reopens closed
  sections and may leave no trace. Stopping that would take a server.
- **Under `any_boot`, or with too few spares, setting the date back while the computer is off can
  gain any amount of time** with the questions that were seen. The report names those questions,
  and `check` warns of `any_boot`.
- With too few spares, seen questions stay open over a reboot, so that an honest power cut doesn't
  cost a question for good. One question without a spare keeps all of its section's open, and a
  student can use the spares up on purpose, by closing the lid.
- **Stopping the boot clock, as by pausing a virtual machine, gains time too.** The report shows it
  only if the date catches up. A student who hibernates and sets the hardware clock back, or
  restarts the runner in a time namespace, can probably hide time as well.
- A pulled plug is treated as a power cut, since no program can tell them apart.

An honest student can lose out in these ways:
- Over a reboot, the date is the measure. One that's wrongly ahead is charged, and can end the exam.
  One that's wrongly behind, as with a flat clock battery, costs the refund. The report says which
  lengths rest on the date, and the instructor judges those.
- Two computers with one machine id count as one, so moving between them can end the exam.
- A sleep in a break spends the outage allowance.
- Under `never`, even a refund of 0:01 takes the questions away.
- Leaving a half-written answer finishes it, so it gets no offer.
- A spare whose save ends after its section does is undone by the next save. If the runner dies
  between the two, the spare stands, and the draft doesn't count.
- Tab and the other keys that act take a save each, which is felt on a slow disk. A save that takes
  over 5 s counts as a freeze, so the exam can't be sat on a disk where every save does.
- A runner that finds a different sitting in its folder leaves that alone, and hides the exam until
  its own is back. But a file that another program copies in at the very instant of a save can be
  lost.

The instructor should know these when writing questions:
- Two questions that differ only in indentation are refused as repeats. Two that ask the same thing
  in other words count as different.
- In the report, a question's line that starts with `> ` looks like a line of the answer.

## What's proved
`stet prove --thorough` proves these rules of the sitting in memory and the calls that save it. The
proofs take the clocks' readings as given, and trust the disk to keep what it has synced and the
student not to edit the file. "Seen" means recorded as seen.
- The screen is given a sitting, or told that an answer is saved, only once that has been synced.
  The saved bytes decode to that sitting, and a runner saves only over a file that it finds is its
  own.
- An answer that isn't blank stops counting only after the runner was told to take its spare, and
  that spare isn't seen until then.
- A closed section never reopens, and its answers never change. No question is seen before its
  section opens, or until the student is taken to it.
- The refunds never add up to more than the allowance. Each is what the policy allows, unless a
  clock was caught being set back, the student keeps their questions, the spares are too few or the
  exam would have ended anyway.
- Until the exam ends, all the time that the clocks show is charged, refunded or at stake in a
  choice, and no more. Within one boot, that's the boot clock's time, whatever the date says.
- After a refund, no question that was seen can be answered. The same holds after a reboot, unless
  the spares are too few or the student keeps their questions under `any_boot`.
- A replacement has the same topic and points, and neither the id nor the text of a seen question.
- A student gets the refund or keeps their questions, never both.
- Every restart during the exam, every sleep of 1 s or more, and every freeze or forward jump of the
  date of over 5 s is recorded, and never removed. Several between two marks are one interruption.

## What's only tested
`stet test --thorough --scripts` tests the rest. Power cuts, reboots, sleep and failing disks are
simulated, and test/interruptions.py also kills and freezes the real program. Only tests show that:
- The screen shows what the runner hands it, each key does what it says, and none is taken after a
  deadline or an outage.
- The report has every answer and interruption, and no question that wasn't shown.
- A spare isn't taken if its section runs out before it's saved.
- The runner reads the right clocks, marks the time about once a second and saves to the right file,
  and a second runner is refused while one has the folder open.
- A sitting opens after a kill, a power cut or a disk fault, and so does one from an older build.
- The times, the extensions and the policy are the ones in the exam file.
