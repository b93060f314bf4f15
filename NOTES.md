# Notes

## Rules that must always hold
1. Every read returns what it would have without the move. The machine never uses a stale copy.
2. A late page never overwrites one that the destination has changed.
3. A page that the machine has demanded goes ahead of predicted ones.
4. The source keeps everything until the destination has the machine and every page's current copy,
   and has confirmed them. It never releases its memory once the destination has crashed.
5. A broken connection only pauses the move. Unless a host crashes, the trace finishes, and so does
   a move that isn't cancelled.
6. The report never calls a machine recoverable when some of its memory is gone or stale.
7. The machine never runs on both hosts at once, and no step is skipped or run twice.
8. After a cancel, the source sends nothing and keeps all of its memory.
9. A refused cancel changes nothing but its own row and its line in the log.
10. A trace gives the same answers and the same errors, whether its lines end in LF, CR LF or a CR
    alone, in any mix.

## Other rules
- Without pre-copy, the machine is already at the destination at tick 0, and there's no handover.
- Recovery needs all of the machine's current memory on one surviving host. So going back to the
  source's copy doesn't count once the machine has written anything at the destination, even a value
  that was already there. And one missing page loses the machine, even if the trace never uses it.
- The source never restarts a stopped machine by itself. The report only says whether that's safe.
- The move finishes when the source has every confirmation and the answer to any handover, and
  releases its memory. If the destination crashes in a later tick of the trace, the machine is lost.
- A crashed host never comes back, and nothing more is sent. What a crashed source had sent still
  arrives, and the machine runs on until it needs a page that never came. What the destination had
  sent counts for nothing from the tick of its crash on, so an unfinished move stays unfinished.
- A crash doesn't happen if, before its tick, the trace has finished and the move has finished or
  been cancelled.
- An outage loses every message in flight, and both hosts learn of it at once. The machine keeps
  running on the pages that it has. Outages that overlap or touch make one pause.
- An outage that begins after a crash, a cancel or the release isn't a pause, and isn't in the
  report. Its start alone is logged, and only if it loses a page or a handover, even a repeated one,
  that's on its way to a destination that's still up. No run lasts longer for that line.
- A page that's demanded while it's in flight isn't sent again until that copy times out. Of several
  demanded pages, the one that the machine stalled on last goes first, whichever demand arrived
  last. Jitter can still reorder pages on the way.
- Only pages use up the link. All other messages take its latency, but no turn.
- "Pages sent" counts every copy that the source sent. A copy is "demanded" if a demand for it has
  reached the source. Otherwise it's "predicted" if it's within the lookahead of a recent run or of
  the page last touched, and "background" if not. A predicted page that's lost is predicted again.
- Prediction looks at the last 16 pages that the machine touched for the first time at the
  destination.
- The destination can't tell that a hint was lost, so it only repeats one after an outage.
- A stall or a pause that a crash leaves open is reported as one that never ended, with no length.
- A step counts as run once it has begun. `--reads` warns on standard error exactly if the report
  would call the trace unfinished, and names the first step that hadn't begun, if there is one.
- A comment in a trace ends with its line, and a byte-order mark at the trace's start is ignored.

### With `--precopy TICKS` above 0
- Before the switch, the machine runs at the source and never stalls, even in an outage. In each
  tick the source takes in messages, decides whether to switch, runs the machine, and sends a page.
- It sends background pages, sweeping upward from page 0 and wrapping round. It skips a page whose
  current copy is in flight or confirmed. A copy that times out or is lost in an outage waits for
  the sweep to come round again.
- Any write at the source, even of the same value, makes all earlier copies of its page stale. Their
  confirmations and their timeouts count for nothing.
- The switch comes at the first tick when the connection is up, neither host has crashed, the move
  isn't cancelled, and either tick TICKS has been reached or every page's current copy is confirmed.
  It comes even if the trace has finished, and a trace that ends at that tick has finished.
- At the switch the machine stops, and the source sends a handover, which says which copies are
  stale. Until that's answered, it's repeated after each longest round trip, and when an outage
  ends. From the switch, the source chooses pages as it does without pre-copy.
- In the tick that the handover first arrives, the destination drops its stale copies and runs the
  machine on, beginning with the rest of any `compute`. It takes in the handover ahead of any pages
  that arrive in that tick. The stop isn't a stall.
- A copy is late if it's no newer than the destination's, or is stale and comes after the handover.
  A repeated handover isn't a late copy. A page has "arrived" only if its current copy has.
- "Pre-copy" counts the copies sent before the switch, even lost ones, and how many of those a write
  at the source made stale. They count in "Pages sent" too.
- "Switch" gives the ticks until the handover first arrived, even if the trace had finished. It says
  `never ran again` if none arrived, and `never` if a crash or a cancel came before the switch.
- If the destination alone crashes before the switch, the trace runs to its end at the source. If
  the source alone crashes and no handover ever arrives, the machine is lost, whatever was copied.

### With `--cancel AT`
- Within its tick, the cancel comes after crashes and after the source takes in messages, but before
  it decides whether to switch.
- It's carried out if there's pre-copy, and the source has neither crashed nor switched, even in an
  outage or after the destination has crashed. Otherwise it's refused.
- It's refused from the switch on even if the handover was lost. The source can't tell a lost
  handover from a late one or a lost answer, so the destination may be running the machine, and
  carrying on at the source would break rule 7.
- After a cancel, the machine runs the rest of its trace at the source, and the move is reported as
  `unfinished`. Pages on their way still arrive, unless an outage or a crash loses them. Writes
  still make copies stale, and "Pre-copy" counts those. No copy times out.
- From the cancel's tick on, an outage isn't a pause. A pause that's under way ends at the cancel,
  unless a crash has left it open.
- A crash after a cancel is judged as one before the switch is.
- The report always has a "Cancel" row. The log shows the cancel or its refusal, unless both the
  trace and the move finished before AT. So a run that a crash has stopped still lasts until AT.
