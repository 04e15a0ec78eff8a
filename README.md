# examclock

A timed exam runner for Linux that saves answers and time used together. It refunds real outages,
and doesn't let a student buy thinking time by killing it.

Build it with `stet build -o tmp/examclock`, and then:

    tmp/examclock check sample/exam.json             # each student's times, and any warnings
    tmp/examclock issue sample/exam.json ann tmp/ann # the instructor makes Ann's folder
    tmp/examclock sit tmp/ann                        # Ann takes the exam, or goes on with it
    tmp/examclock report tmp/ann                     # the answers, and every interruption

Ann takes the folder home and sends it back. The screen lists its keys. The exit code is 1 for a
failure, and 2 for a wrong command line.

A runner saves only over the sitting that it last read or saved. If it finds another, as when its
folder has been issued again, it leaves that alone, hides the exam and says so. Quitting then exits
with 1. It goes on if its own folder is put back unchanged.

**It doesn't protect the folder from its owner.** A student who digs into the file can read the
questions or change the answers, and one who keeps a copy can put it back, which reopens closed
sections and may leave no trace. That would take a server, and there is none.

## The exam file
[sample/exam.json](sample/exam.json) has every field. Times are written like `90s` or `1h30m`.

| Field | Meaning |
|-|-|
| `sections` | Taken in order. Each has a `title`, a `time` and `questions`, with an `id`, `topic`, `points` and `text` |
| `spares` | Questions that can replace one with the same topic and points |
| `breaks` | The total for all the breaks between sections (default: none) |
| `students` | Everyone who may sit it. `extra_percent` lengthens each section, and `extra_breaks` the breaks |
| `outages.allowance` | The most that one student can be refunded in all |
| `outages.max_each` | The most for one outage (default: the allowance) |
| `outages.min_length` | A shorter outage isn't refunded (default: `15s`) |
| `outages.causes` | Which causes, from the table below, are refunded (default: `reboot` and `sleep`) |
| `outages.keep` | When a student may [keep their questions](#keeping-the-questions) in place of a refund: `never` (the default), `same_boot` or `any_boot` |

## Editing an answer
| Keys | What they do |
|-|-|
| Left, Right, or Ctrl-B, Ctrl-F | Move by a character |
| Ctrl-Left, Ctrl-Right, or Alt-B, Alt-F | Move by a word |
| Up, Down, or Ctrl-P, Ctrl-N | Move by a line |
| Home, End, or Ctrl-A, Ctrl-E | Go to the line's start or end |
| Enter | Starts a new line |
| Backspace or Ctrl-H, and Delete | Delete the character before the cursor, and the one after it |
| Ctrl-W or Alt-Backspace, and Alt-D | Delete the word before the cursor, and the one after it |
| Ctrl-Y | Puts back the words that were deleted last |
| **Ctrl-_** | **Undoes** an edit, and Ctrl-Alt-_ redoes it |

Undo goes back only to when the question's page was last opened, apart from a look at the list.
Ctrl-U and Ctrl-K do nothing in an answer.

## The list of questions
On a question's page, Ctrl-O lists the section's questions, with the clock running. Each line has
the number, the points, the start of the text, and the state of the saved answer: `no answer`,
`draft`, `finished`, `locked` or `locked, spare offered`. Up, Down, PgUp and PgDn select a line.
Enter goes to that question, and finishes a draft as Tab does. Esc, Ctrl-O or Enter on the current
question goes back to it as it was left. After an interruption the student is back at their
question.

The list makes no question seen. One that hasn't been seen, even a replacement, has
`(not opened yet)` in place of its text.

## Interruptions
About once a second, the runner saves the answers, the time used, the kernel's boot id and its
clocks, in one synced file. The next reading is compared with that mark.

| Cause | How it's told | Its length comes from |
|-|-|-|
| `reboot` | The boot id has changed, as after a power cut | The date, and at least the new uptime |
| `sleep` | The boot clock ran while the monotonic clock didn't | The boot clock |
| `kill` | A new process in the same boot | The boot clock |
| `freeze` | No mark for over 5 s, as after SIGSTOP or on a full disk | The boot clock |
| `quit` | The student pressed Ctrl-Q or Ctrl-C | The boot clock, or the date after a reboot |

Only time that was certainly lost is refunded: the time asleep, or else the gap less 5 s. The rest
is charged, and runs on through breaks and later sections.

If the date runs over 5 s ahead of the boot clock, it was set, or the computer was paused as a
virtual machine can be. That's an interruption too, with the cause `freeze` if it has no other, but
the jump isn't charged, and takes no question away.

After a refund or a reboot, the questions that the student has seen in the open section are taken
out of play:
- A finished answer, which the student moved on from, is locked and still counts.
- A blank question is replaced by a spare.
- A draft is locked and still counts. A spare is set aside for it, and offered without being shown.

If there are too few spares for that, nothing is refunded, and the questions stay unless the date
was caught being set back. The report marks each one that stayed open over a reboot STAYED OPEN.

An offer stands until its section closes, and the clock runs meanwhile. On the draft's page, Ctrl-N
asks for the spare and Ctrl-Y confirms, while any other key or an interruption cancels. The spare
then takes the question's place for good, and the draft is listed among the replaced questions,
which don't count. The account says whether each offer was taken. A spare that's set aside serves
no other question, even if it's never taken, and the draft needs no other in a later interruption.

### Keeping the questions
`outages.keep` can let a student turn the refund down. `same_boot` allows that after an interruption
that the boot clock measured. `any_boot` also allows it after one that only the date measured,
unless a clock was caught being set back. There's then a choice whenever a question would be locked
or replaced, if the section would have time left with the whole interruption charged:
- **Ctrl-R takes the refund,** even if it's 0:00, and all is as it would be under `never`.
- **Ctrl-K keeps the questions** as they were left. The whole interruption is charged, and no
  allowance or spare is used.

Ctrl-Y confirms either for good, while any other key or an interruption cancels. Until then no
question is shown, and the clock runs. The choice stands through restarts, and later interruptions
join it. The refund is taken for the student if the time that keeping would leave runs out, or if an
interruption comes after which keeping isn't allowed.

The account says how each choice was settled, and for how much. It marks a question KEPT OPEN if it
was kept through an interruption that only the date measured. While a choice is open, the report
says so, and doesn't count its refund.

### Limits
- **Under `any_boot`, a date that's set back can gain a student time.** One who turns the computer
  off, sets the date back and then keeps their questions is charged only what the date and the new
  uptime show. `check` warns of this.
- With too few spares, seen questions stay open over a reboot, so that an honest power cut doesn't
  cost a question for good. One question without a spare keeps all of its section's open, and a
  student can use the spares up on purpose, by closing the lid.
- Over a reboot, the date is the measure. One that's wrongly ahead is charged, and can end the exam.
  One that's wrongly behind, as with a flat clock battery, costs the refund. The report says which
  lengths rest on the date, and the instructor judges those.
- A pulled plug is treated as a power cut, since no program can tell them apart.
- A student who hibernates and sets the hardware clock back, or restarts the runner in a time
  namespace, can probably hide time.
- A save that takes over 5 s counts as a freeze, so the exam can't be sat on a disk where every save
  does.

## What's proved
**Refunds**
- A sitting's refunds never add up to more than its allowance, even with an open choice's.
- Each interruption is refunded exactly what the policy allows of the time that was certainly lost,
  at once or when its choice is settled. The reason that's recorded is true.
- That refund is withheld only if a clock was caught being set back, the student keeps their
  questions, the exam would have ended even so, or the spares are too few.
- The spares are too few when the open section's seen, unfinished questions can't each have one of
  their own. A draft that already has an offer needs no other.

**Time**
- All the time that the clocks show from one mark to the next is charged, refunded or at stake in
  an open choice, until the exam ends, and no more. Within one boot that's the uptime, whatever the
  date says. Across a reboot it's what the date says, and on the same computer at least the new
  uptime.
- Charging time ends a section or the exam exactly when its time is used up. That nothing but the
  student's request closes a section sooner is only tested.
- No section or break is charged more than its limit, and time that was charged is never given back.
- A closed section never reopens, and its answers never change or stop counting.

**Questions**
- The current question is always recorded as seen, and none is seen before its section opens.
- After a refund, every question that was seen is locked, replaced or in a closed section, and stays
  so.
- The same goes for a reboot with no refund, unless the spares are too few or `any_boot` gives the
  student a choice. If the date was caught being set back, there's no exception.
- A question is taken away only after a refund, a reboot or an uptime that runs backward, or when
  the student takes its spare.
- A replacement has the same topic and points, and neither the id nor the text of any question that
  was recorded as seen. No sitting is issued in which two questions share an id or a text.
- An unfinished question is locked with no offer only if a clock was caught being set back, and no
  spare that fits it is left.

**Drafts and offers**
- An answer that isn't blank stops counting only when the runner is told to take its spare. That
  replaces the current question, if it has an offer and its section is open, and no other.
- A draft that has an offer never changes, and keeps the offer until it's taken. Once it's given up,
  it never counts again.
- A spare isn't seen while the draft that it's offered for counts, and it serves no other question.

**The list**
- The list is given each answer's true state, which is `no answer` exactly when it's blank.
- It's given none of a question's text until that question is recorded as seen.
- A question is recorded as seen only when the student is taken to it.
- Going to another question changes no answer's text.

**The choice**
- A choice opens and ends exactly as [Keeping the questions](#keeping-the-questions) says. While
  it's open, there's no current question, and no question or answer changes.
- A student gets the refund or keeps their questions, never both. Keeping charges all that was at
  stake, refunds nothing, and leaves the questions, answers, offers and spares as they were, in a
  section that's still open.
- Taking the refund, or having it taken, gives each of the choice's interruptions what it was due,
  and locks or replaces the seen questions by the usual rules.
- The account records how each choice was settled, what was turned down, and exactly which questions
  were kept through an interruption that only the date measured.

**Interruptions**
- The account has every restart during the exam, every sleep of 1 s or more, every freeze of over
  5 s and every forward jump of the date by over 5 s. Several between two marks are one
  interruption.
- No interruption is ever removed, or changed once it's settled.
- Each has the cause and the length that [the table](#interruptions) gives. That it's called a
  `quit` just when the student quit is only tested.
- Each has both dates, its section, and the questions that it took away. After a reboot, it also
  names exactly the seen questions that stayed open.

**Answers**
- Only writing to the current question changes an answer.
- The screen is given a sitting, or told that an answer is saved, only once exactly that has been
  synced to the disk.
- After a restart or a move, the text being edited is the current question's own answer, and isn't
  left over from another.
- A finished answer stays finished, or is locked, until the student changes its text.
- The bytes that are saved decode to exactly that sitting.
- A runner replaces the file only if that holds what it last read or saved, or has since tried to.

### Where the proofs stop
- They're about the sitting in memory and the calls that save it. They trust the disk to keep what
  it has synced, and the student not to edit the file. That a save goes to the right file is only
  tested.
- A save looks at the file just before it replaces it. Runners take turns at that, but a file that
  another program copies in at that very instant can be lost.
- They take the clocks' readings as given. **If the spares are too few, or under `any_boot`, a
  student who sets the date back while the computer is off can gain any amount of time** with the
  questions that they've seen. **So can one who stops the boot clock, as by pausing a virtual
  machine.** The account names the questions in the first case. It shows the second only if the date
  catches up.
- "Seen" means recorded as seen. Two questions that ask the same thing in other words count as
  different.
- Nothing is proved about the screen or the report's text, or that a key does the step that it
  names, such as keeping the questions.

## What's only tested
- That the report holds every answer and every interruption, and no question that wasn't shown. The
  reports of drawn sittings are compared with books that the test keeps. In an answer, a tab becomes
  spaces up to the next multiple of 8 columns,
  and any other control character or direction mark becomes U+FFFD.
- That all the real time with a question that's still open has been charged, apart from the gains
  above. The drawn sittings have kills, quits, freezes, sleep, reboots, other computers, moved
  dates, missing spares and choices.
- That the screen shows what the runner hands it, and takes no key after a deadline or an outage.
  That no title hides the countdown.
- The editing keys, and that no key but undo takes more than a word from an answer.
- That an offer isn't taken if its section runs out before the save works. A save that ends too late
  is undone by the next, so the spare stands if the runner dies between the two.
- That a spare is taken only by Ctrl-N and then Ctrl-Y, and starts blank. That the account says
  truly whether it was taken.
- That a choice is made only by Ctrl-R or Ctrl-K and then Ctrl-Y, and that its notice gives the
  right times. That a student who never keeps their questions ends with the very sitting that
  `never` would give them, apart from the setting and the record of their choices.
- The list's keys and its drawing: that no key in it is typed into an answer, that each line shows
  its own question as it's saved, and that a look at it makes no question seen and finishes no
  draft. Drawn keys, with sleep and kills, are compared with a model of the list.
- That the runner reads the right clocks and ids, and marks the time about once a second. That a
  slow save of under 5 s isn't taken for a freeze.
- That a saved sitting reads back after kills, power cuts and disk faults. Power cuts, reboots and
  sleep are simulated. Kills and freezes are also real, in test/interruptions.py. That a sitting
  saved before there were offers still opens, and its replaced drafts stay replaced. That one issued
  before there was a choice has none.
- That the times, the extensions and the policy are the exam file's, and refusing two questions
  whose texts differ only in spacing, invisible characters or how an accent was typed.
- That a second runner is refused while one has the folder open. That one whose folder is replaced
  says so, and goes on when its own is back. Several runners take drawn keys and disk faults on one
  folder's name.

## What's checked at run time
A sitting is refused when it's read if its checksum is wrong, a total is over its limit, a
replacement or an offer doesn't match, a question was seen before its section, or it has an open
choice that its setting, its time or its spares rule out. That its questions all differ isn't
checked again.
