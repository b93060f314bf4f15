# Notes

## Rules that must always hold
1. Every read returns what it would have without the move. The machine never uses a stale copy.
2. A late page never overwrites one that the destination has changed.
3. A page that the machine has demanded goes ahead of predicted ones.
4. The source keeps everything until the destination has the machine and every page's current copy,
   and has confirmed them. It never releases its memory once the destination has crashed.
5. A broken connection only pauses the move. Unless a host crashes, the trace finishes, and so does
   a move that isn't cancelled.
6. The report never calls a machine recoverable when some of its memory is gone or stale.
7. The machine never runs on both hosts at once, and no step is skipped or run twice.
8. After a cancel, the source sends nothing and keeps all of its memory.
9. A refused cancel changes nothing but its own row and its line in the log.
10. A trace gives the same answers and the same errors, whether its lines end in LF, CR LF or a CR
    alone, in any mix.

## Other rules
These are the ones that neither SPEC.md nor README.md gives.

### Ticks
- In each tick, crashes come first, then the start or end of an outage, and then the destination's
  turn. Last, the source takes in messages, carries out or refuses a cancel, decides whether to
  switch, runs the machine if it still has it, and sends a page.
- A step counts as run once it has begun.
- The source releases its memory as soon as it has every confirmation and the answer to any
  handover. Without pre-copy, there's no handover.

### Sending pages
- Only pages use up the link. All other messages take its latency, but no turn.
- A page that's demanded while it's in flight isn't sent again until that copy times out. Of several
  demanded pages, the one that the machine stalled on last goes first, whichever demand arrived
  last. Jitter can still reorder pages on the way.
- A copy is "demanded" if a demand for it has reached the source. Otherwise it's "predicted" if it's
  within the lookahead of a recent run or of the page last touched, and "background" if not. A
  predicted page that's lost is predicted again.
- Prediction looks at the last 16 pages that the machine touched for the first time at the
  destination. The destination can't tell that a hint about them was lost, so it only repeats one
  after an outage.

### Outages
- An outage loses every message in flight, and both hosts learn of it at once. The machine keeps
  running on the pages that it has.
- An outage is a pause unless it begins after the release, or in or after the tick of a crash or of
  a cancel that's carried out. Outages that overlap or touch make one pause. It ends when the
  connection is back or the move is cancelled, and never if a host has crashed by then.
- Any other outage isn't in the report. Its start alone is logged, and only if it loses a page or a
  handover, even a repeated one, that's on its way to a destination that's still up. No run lasts
  longer for that line.

### Crashes
- A crash doesn't happen if, before its tick, the trace has finished and the move has finished or
  been cancelled.
- A crashed host never comes back, and neither host sends anything more. What a crashed source had
  sent still arrives. What a crashed destination had sent counts for nothing, so an unfinished move
  stays unfinished. A machine on the surviving host runs on, until its trace ends or it needs a page
  that never came.
- Recovery needs the machine and all of its current memory on one surviving host, with or without a
  cancel. The destination doesn't count if it's still waiting for the handover, or lacks even one
  page that the trace never uses. The source doesn't count once it has released its memory, or the
  machine has written anything at the destination, even a value that was already there. The report
  only says whether recovery is safe: the source never restarts a stopped machine by itself.
- `--reads` warns on standard error exactly if the report would call the trace unfinished, and names
  the first step that hadn't begun, if there is one.

### With `--precopy TICKS` above 0
- Before the switch, the machine never stalls, even in an outage. The source sends background pages,
  sweeping upward from page 0 and wrapping round. It skips a page whose current copy is in flight or
  confirmed. A copy that times out or is lost in an outage waits for the sweep to come round again.
- Any write at the source, even of the same value or after a cancel, makes all earlier copies of its
  page stale. Their confirmations and their timeouts count for nothing.
- The switch comes at the first tick when the connection is up, neither host has crashed, the move
  isn't cancelled, and either tick TICKS has been reached or every page's current copy is confirmed.
  It comes even if the trace has finished, and a trace that ends at that tick has finished.
- At the switch the machine stops, and the source sends a handover, which says which copies are
  stale. Until that's answered, it's repeated after each longest round trip, and when an outage
  ends. From the switch, the source chooses pages as it does without pre-copy.
- In the tick that the handover first arrives, the destination drops its stale copies and runs the
  machine on, beginning with the rest of any `compute`. It takes in the handover ahead of any pages
  that arrive in that tick. A repeated handover isn't a late copy.
- The stop isn't a stall. "Switch" gives its length, even if the trace had finished. It says
  `never ran again` if no handover arrived, and `never` if a crash or a cancel came first.

### With `--cancel AT`
- After a cancel, the move is reported as `unfinished`, and no copy times out. Pages on their way
  still arrive, unless an outage or a crash loses them.
- The log shows the cancel or its refusal, unless both the trace and the move finished before AT. So
  a run that a crash has stopped still lasts until AT.
