# Reviews

## 2027-01-08, at 7121cbd
I ran the built program on a real terminal, with real kills and signals. Reboots were staged by
changing the boot id, the machine id and the date in the saved mark. I didn't try a real sleep, a
power cut or a slow disk.

Tried, with no bug found:
- The list: 25 runs of random keys in bursts against a model, pastes, windows down to 1 by 1, a
  section that ends under it, and locked, offered and replaced questions.
- Long, indented and non-Latin questions and answers, 38 stray keys, a closed terminal, and signals.
- Refunds, offers, keeping, and a date that's ahead or behind.
- A sitting that's cut short, linked to, or moved away and back, a second runner, and 15 odd exam
  files.
- 2,000 questions, all listed and then replaced: no step took over 2 s. Sent as single keys and not
  as a paste, 15 KB of text took 8 s.

### Bug: a runner that was left open wipes out the exam that's now in its folder
**Input.**
1. Run `examclock issue sample/exam.json bo ex` and `examclock sit ex`. Leave that window open at
   the instructions.
2. Delete or rename `ex`, and issue it again, as when the instructor sends a corrected folder.
3. In a second window, run `examclock sit ex`. Answer `1101`, `47` and `no sync`, and close both
   sections. The screen says "The exam is over, and your answers are saved". Quit. `report ex` has
   the answers.
4. Press Ctrl-Q in the first window, or just close it.

**Right answer.** `report ex` still has the finished exam. SPEC.md says that an answer shown as
saved is never lost, and that a closed section never reopens. The student edited no file, and put no
old copy back.

**What it did.** `report ex` says NOT STARTED. Every answer is gone, with no copy left, and the
exam can be sat again. The first runner prints nothing, and after Ctrl-Q it exits with 0.

The same loss follows if:
- the first window was left at the end of an earlier exam in a folder of that name. The report is
  then that earlier exam's.
- the folder was moved to another disk, sat there and copied back.
- the first runner's exam is under way. It then overwrites the new sitting within 2 s, with no key
  pressed, even if that's another student's.

### For the owner to decide
README.md or NOTES.md names each of these. I saw each, and each could hurt a user.
1. **A wrong date after a power cut can end the exam.** With the date an hour ahead, the sample
   exam was over, with two of its three questions never shown. With it an hour behind and no spare,
   a blank question was locked for good. Nothing lets the instructor give either back.
2. **A look at the list can cost a refund.** In the sample exam, Bo stays on 1.1 through two power
   cuts, and both are refunded. If he opens the list before each, the second gets nothing, since
   1.2, which he never visited, has used up its spare. This is the open question in NOTES.md.
3. **One seen question with no spare keeps its whole section open over a reboot,** and Ctrl-O is
   enough to see it. If the date then shows no time off, none is charged. The report does say STAYED
   OPEN.
4. **Leaving a half-written answer finishes it.** Bo types `11`, goes to 1.2 by the list, and loses
   power. `11` is locked with no offer, though two spares fit it.
5. **The report can change how code is indented.** A tab is up to 8 columns on the screen, and
   always 4 spaces in the report. A pasted line that starts with a tab and a typed one that starts
   with 8 spaces line up for the student, but not for the instructor.
6. **Two questions that differ only in indentation are refused as repeats,** though in Python they
   can have different answers.
7. **Putting back a copy of the folder leaves no trace.** After seeing a section and closing it, the
   student is back at NOT STARTED.

## 2027-01-08, a second review, at 704e395
I looked where the review above didn't, whose bug is still there. I ran the built program on a real
terminal, under a tracer that moved its clocks as a sleep does, or slowed or failed its disk calls.
Reboots were staged that way too, with a changed boot id in the saved mark. I didn't try a real
sleep or power cut, or a FAT or network disk.

Tried, with no bug found:
- Sleep in a section and in a break, up to the end of the allowance.
- A full disk, a failed sync and a failed rename, and quitting while saves fail. Saves of 1 to
  4.7 s, and typing up to the deadline on a slow disk.
- 48 runs of random editing keys, pastes, sleeps, choices and resizes, in exams of 12 sections.
  None panicked or changed a closed section.
- A terminal that takes no output while the exam ends, long answers in windows of 8 to 18 rows, and
  keys that close a section and open the next one's list in one burst.
- A 300 KB question and a 5 MB answer. Each paste, and 100 more keys, was saved in about a second.
- 46 more exam files, with odd times, policies, students and near repeats. Linked and non-UTF-8
  folder names, a report to a full disk, and the two older sittings in test/.

### Bug: on a disk that takes just under 5 s to save, each key takes 15 s
This needs saves that stay between about 4.75 s and 5 s, so it will be rare.

**Input.** Issue the sample exam to bo, and make each save take 4.8 s, by delaying its two syncs:

    strace -f -o /dev/null -e trace=fsync -e inject=fsync:delay_exit=2400000 examclock sit ex

Press Ctrl-G, and when the question appears, type `the quick brown fox` at five keys a second.

**Right answer.** The answer is saved within a save or two. It is with saves of 4.7 s, which take
7 s over it. README.md rules out only a disk on which every save takes over 5 s.

**What it did.** The question took 19 s to appear, and the 19 keys took 291 s to be saved. That used
5:07 of the section's 10:00. The report has `Interruptions: 0`, so the instructor sees no sign of
it. Saves of 4.9 s did the same.

### For the owner to decide
I saw each of these, and each could hurt a user. README.md or NOTES.md names the first four.
1. **Two computers with one machine id can end an honest student's exam.** Clones of one disk image
   may share it. Bo types `1101`, and two minutes later goes on at a clone that has been up for two
   hours. The exam is over, with two questions never shown, and the report says THE COMPUTER'S CLOCK
   WAS SET BACK.
2. **Pausing a virtual machine buys thinking time.** With the date an hour on and the boot clock
   stopped, Bo answered a question that he'd seen, and had used 0:03. The report does give the jump.
3. **So does a date that's set back under `any_boot`.** With the date 35 s on after a reboot, Bo
   kept his question and was charged 0:36. The report does say KEPT OPEN.
4. **With saves of 5.2 s, no answer can be typed, and all the time is charged.** A minute of it gave
   11 freezes and no refund. Nothing warns of a slow disk before the exam begins.
5. **Closing the lid in a break spends the outage allowance, and lengthens the break.** After two
   sleeps of 5:00, Bo's break of 5:00 still had 4:59 left, and no question was lost. A sleep of 4:00
   in the next section then got nothing. The instructions don't say that a break can use it up.
6. **A refund of a second still takes the questions away.** With 0:01 of the allowance left, a sleep
   of 4:00 was refunded 0:01, and Bo's draft was locked. With none left, it stays open.
7. **Ctrl-U wipes out a saved paragraph, and Ctrl-Z doesn't bring it back.** Ctrl-_ does, but
   neither the screen nor README.md names these keys. After Ctrl-X and going back, even that fails.
8. **A question's line that starts with `> ` reads as part of the answer in the report.** For "What
   does R print?", with the lines `> x <- 5` and `> x * 2`, Bo's `10` is the third of three lines
   that all start with `> `, at the same indentation.
