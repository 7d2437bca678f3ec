# Notes

## Open questions
- SPEC.md doesn't say which thread runs a callback that's given to a library call that isn't listed.
  It counts as running on the caller's thread, as a sort key does. If the library really calls it
  from a thread of its own, the builder has to list that call.
- "A few places" is taken to mean as few as can be found, but never a place that would move a
  sensor's own loop to the main thread, since that would freeze the exhibit too.

## Rules that must always hold
1. A function carries the label of every thread that can reach it, and of no other.
2. Work passed through a declared handoff counts as running on the main thread, whoever passed it.
3. Every screen update that a background thread can reach is reported, with a route that leads there.
4. The suggested handoffs together cut every route from a background thread to the display.
5. Code that couldn't be read is never reported as clean.
6. The exhibit's code is only read. It's never run or changed.
