# Notes

## Open questions
- **Who can read the student's disk?** The spec has students kill the runner, and doesn't have them
  edit its files. So nothing stops a student who reads the questions out of the saved sitting, or
  puts an older copy of it back. That takes a server, or an account that the student doesn't have.
- **What if the spares run out?** Then the student keeps the questions and gets no refund. The other
  choice was to take unanswered questions away, which would cost an honest student their points.
- **How long was the computer off?** Only its date can say, and the student can set that. So seen
  questions are replaced after every reboot, refund or not, while the spares last. A date that's
  wrongly ahead is charged, and can close sections for good. The report says which lengths rest on
  the date.
- **Is a pulled plug a real outage?** No program can tell it from a power cut, so both are refunded.
  Neither buys time with a question, since no question that was seen stays open after a refund.

## Rules that must always hold
1. An answer that I was shown as saved is never lost.
2. A section that has closed never reopens, and its answers never change.
3. However often the runner is killed, the refunds never add up to more than the exam's allowance.
4. A replacement question has the same topic and points, and I have never seen it.
5. Nobody buys thinking time: all time is charged or refunded, and after a refund no question that
   was seen before it can be answered.
6. The instructor is told of every interruption.
