# Notes

## Open questions
SPEC.md is a brief. These are the choices that its owner is likeliest to want changed.

- **Does "every other week" start again each term?** It doesn't. It counts calendar weeks, through
  breaks and holidays, so that editing a term or a break never shifts other meetings. To start it
  again, write `from DATE meets …`.
- **Does an exception that matches nothing stop the feeds from being written?** It doesn't. It's
  reported, the feeds are written, and the exit code is 1.
- **Is a cancelled meeting left out?** It stays, marked as cancelled, so that people who saw it
  learn that it's off. A meeting that falls in a break is left out.
- **Which details does a meeting have if it's moved across the date of a change?** Those of its
  original date. A move changes only what it names.

## Rules that must always hold
1. A meeting keeps its identifier when it's moved, cancelled or changed, or when others are, and no
   two meetings share one.
2. A moved meeting appears once, at its new time, and never at its old one.
3. A meeting at 19:00 is at 19:00 on the local clock, on both sides of a clock change.
4. If I cancel or move a meeting that doesn't exist, I'm told.
5. My feed has every meeting of my audiences, once each, and nobody else's.
6. Nothing meets in a break or out of term, unless I moved it there.
7. A change from a given date leaves the meetings before that date alone.
