# examclock

A timed exam runner for Linux that saves answers and time used together.
