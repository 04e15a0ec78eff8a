# Notes

## Rules that must always hold
1. An answer that I was shown as saved is never lost, whatever other runner was left open. It
   counts, unless I changed it or chose to give it up.
2. A section that has closed never reopens, and its answers never change, whatever other runner was
   left open.
3. However often the runner is killed, the refunds never add up to more than the exam's allowance.
4. A replacement question has the same topic and points, and I have never seen it.
5. Nobody buys thinking time: all the time that the boot clock shows, or the date over a reboot, is
   charged or refunded, once any choice about it is settled. After a refund I can't write or change
   an answer to any question that I saw before it. Nor can I after a reboot, while the spares last,
   unless it was kept under `any_boot`. No question is seen before its section opens.
6. The instructor is told of every interruption, and gets every answer that was saved. They're also
   told of time that only the date shows, and of each seen question that stayed open or was kept
   over a reboot.
7. I get the refund that the policy allows, unless I turn it down, the spares are too few or the
   exam would have ended anyway. While a spare fits an unfinished question, it's never locked
   without the offer of that spare.
8. I never see a spare while the draft that it would replace still counts, and I can never go back
   to that draft.
9. My draft stops counting only if its spare is saved in its place while the section is open. There
   is one exception. A save that ends too late is undone by the next, so the spare stands if the
   runner dies between the two.
10. I get the refund or I keep my questions, never both, and I'm shown no question until that's
    settled and saved. If I keep them, they and my answers are as I left them, and all the time that
    the clocks show has been charged.
11. What the list of questions says of each answer is true of what's saved. Using the list never
    changes or loses anything that I've typed. Looking at it never changes what I'm refunded, and
    never shows me a question that I haven't seen.

## Other rules
- An exam has no opening or closing date.
- Breaks come only between sections, so that no open question can be thought over in one. When the
  breaks are used up, the next section starts by itself.
- When a section closes, its unused time is lost, and its drafts count as answers.
- Editing a finished answer makes it a draft again, until the student moves on.
- Spares are used in the file's order. A draft that has an offer needs no other spare in a later
  interruption.
- The list says `no answer` of a blank question even if it's locked, so that it agrees with the
  count that's shown before a section is closed.
- If the save after Ctrl-Y fails, the spare is taken or the choice is settled at the first save that
  works, though a spare still has to be in time for rule 9. If the runner ends before that, the
  offer or the choice stands.
- A clock that's caught being set back rules out keeping for that interruption and any open choice.
  A later interruption can have a choice again.
- An interruption that ends a choice, by its length or because keeping isn't allowed after it, isn't
  part of that choice. It's settled and listed as under `never`.
- While a choice is open, its refund is neither charged nor refunded, so the screen's top line and
  the section's time in the report are as if it were taken.
- A sleep of under 1 s is charged, and isn't an interruption. All that happens between two saved
  marks is one interruption, so a freeze with a sleep in it is listed as a sleep, at their full
  length.
- The clock runs while the notice of an interruption is on the screen.
- If a section would run out even with a refund, its questions aren't replaced, and the refund goes
  to what follows. If the whole exam would, there's no refund.
- A date that's more than 5 s too early for the uptime after a reboot counts as set back. The uptime
  is charged, nothing is refunded, and seen questions are taken away even if they have no spare.
- A folder can be carried to another computer. That counts as a reboot, measured by the date alone.
  Computers are told apart by /etc/machine-id, or by their host names if it holds no real id.
- While a save is failing, the exam is hidden, the clock runs and the save is tried every second.
  Quitting then exits with 1.
- Any other key cancels a step that's waiting for Ctrl-Y, except that closing a section outlasts
  Ctrl-Z and keys that are typed while the exam is hidden. Ctrl-Z never suspends the runner.
- SIGTERM or a closed terminal saves what was typed, and counts as a kill, or as a reboot if one
  follows.
- To an open runner, any file but the one that it last read or saved is a different sitting, even a
  damaged one or an earlier copy of its own. One that's idle finds that out at its next save.
- An open runner saves its file again if that's deleted, but only in the folder that it was read
  from, and not in an empty one that has taken that folder's name.
- `issue` never overwrites a sitting, and `sit` never creates one. A sitting is refused as damaged
  if its checksum is wrong, a total is over its limit, a replacement or an offer doesn't match, a
  question was seen before its section, or it has an open choice that its setting, its time or its
  spares rule out. That its questions all differ is checked only when it's issued.
- A folder holds nothing about other students. The report's dates are in UTC, and stop at the years
  0 and 9999.
- The report says whether each offer was taken, how each choice was settled and for how much, and
  whether one is still open.
- In the report, a tab in a question or an answer becomes spaces up to the next multiple of 8
  columns, and any other control character or direction mark becomes U+FFFD.
- An exam file is refused for an unknown field, a repeated id or question text, an empty section, or
  a time of over a year. `extra_percent` is at most 65,535. Texts that differ only in spacing,
  invisible characters or how an accent was typed are repeats.
