# Reviews

## 2027-01-08, at 7121cbd
I ran the built program on a real terminal, with real kills and signals. Reboots were staged by
changing the boot id, the machine id and the date in the saved mark. I didn't try a real sleep, a
power cut or a slow disk.

Tried, with no bug found:
- The list: 25 runs of random keys in bursts against a model, pastes, windows down to 1 by 1, a
  section that ends under it, and locked, offered and replaced questions.
- Long, indented and non-Latin questions and answers, 38 stray keys, a closed terminal, and signals.
- Refunds, offers, keeping, and a date that's ahead or behind.
- A sitting that's cut short, linked to, or moved away and back, a second runner, and 15 odd exam
  files.
- 2,000 questions, all listed and then replaced: no step took over 2 s. Sent as single keys and not
  as a paste, 15 KB of text took 8 s.

### Bug: a runner that was left open wipes out the exam that's now in its folder
**Input.**
1. Run `examclock issue sample/exam.json bo ex` and `examclock sit ex`. Leave that window open at
   the instructions.
2. Delete or rename `ex`, and issue it again, as when the instructor sends a corrected folder.
3. In a second window, run `examclock sit ex`. Answer `1101`, `47` and `no sync`, and close both
   sections. The screen says "The exam is over, and your answers are saved". Quit. `report ex` has
   the answers.
4. Press Ctrl-Q in the first window, or just close it.

**Right answer.** `report ex` still has the finished exam. SPEC.md says that an answer shown as
saved is never lost, and that a closed section never reopens. The student edited no file, and put no
old copy back.

**What it did.** `report ex` says NOT STARTED. Every answer is gone, with no copy left, and the
exam can be sat again. The first runner prints nothing, and after Ctrl-Q it exits with 0.

The same loss follows if:
- the first window was left at the end of an earlier exam in a folder of that name. The report is
  then that earlier exam's.
- the folder was moved to another disk, sat there and copied back.
- the first runner's exam is under way. It then overwrites the new sitting within 2 s, with no key
  pressed, even if that's another student's.

### For the owner to decide
README.md or NOTES.md names each of these. I saw each, and each could hurt a user.
1. **A wrong date after a power cut can end the exam.** With the date an hour ahead, the sample
   exam was over, with two of its three questions never shown. With it an hour behind and no spare,
   a blank question was locked for good. Nothing lets the instructor give either back.
2. **A look at the list can cost a refund.** In the sample exam, Bo stays on 1.1 through two power
   cuts, and both are refunded. If he opens the list before each, the second gets nothing, since
   1.2, which he never visited, has used up its spare. This is the open question in NOTES.md.
3. **One seen question with no spare keeps its whole section open over a reboot,** and Ctrl-O is
   enough to see it. If the date then shows no time off, none is charged. The report does say STAYED
   OPEN.
4. **Leaving a half-written answer finishes it.** Bo types `11`, goes to 1.2 by the list, and loses
   power. `11` is locked with no offer, though two spares fit it.
5. **The report can change how code is indented.** A tab is up to 8 columns on the screen, and
   always 4 spaces in the report. A pasted line that starts with a tab and a typed one that starts
   with 8 spaces line up for the student, but not for the instructor.
6. **Two questions that differ only in indentation are refused as repeats,** though in Python they
   can have different answers.
7. **Putting back a copy of the folder leaves no trace.** After seeing a section and closing it, the
   student is back at NOT STARTED.
