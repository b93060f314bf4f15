# Notes

## Open questions about the spec
- **When is recovery impossible?** The spec doesn't say. Here it's when no surviving host holds all
  of the machine's current memory. So going back to the source's copy doesn't count once the machine
  has written anything at the destination, even a value that was already there. And one missing page
  loses the machine, even if the trace never touches it.
- **Should the source restart the machine when the destination crashes?** Here it doesn't. A real
  source can't tell a crash from a broken connection, and could end up running a second copy. The
  report only says whether a restart there would be safe.

## Rules that must always hold
1. Every read returns what it would have without the move.
2. A late page never overwrites one that the destination has changed.
3. A page that the machine has demanded goes ahead of predicted ones.
4. The source keeps everything until all pages are confirmed.
5. A broken connection only pauses the move. Unless a host crashes, the move and the trace finish.
6. The report never calls a machine recoverable when some of its memory is gone.

## Other rules
- The machine is already at the destination at tick 0. Moving its processor state isn't simulated.
- The move finishes when the source has every confirmation, and releases its memory. If the
  destination has crashed by then, or crashes later in the trace, the machine is lost.
- A crashed host never comes back. What it had sent still arrives, and nothing more is sent. After
  the source crashes, the machine runs on until it needs a page that never came.
- A crash doesn't happen if both the trace and the move have finished before its tick.
- An outage loses every message in flight, and both hosts learn of it at once. The machine keeps
  running on the pages that it has. Outages that overlap or touch make one pause.
- A page that's demanded while it's in flight isn't sent again until that copy times out. Of several
  demanded pages, the one that the machine stalled on last goes first, whichever demand arrived
  last. Jitter can still reorder pages on the way.
- Only pages use up the link. Demands, confirmations and hints take its latency, but no turn.
- "Pages sent" counts every copy that the source sent. A copy is "demanded" if a demand for it has
  reached the source. Otherwise it's "predicted" if it's within the lookahead of a recent run or of
  the page last touched, and "background" if not. A predicted page that's lost is predicted again.
- Prediction looks at the last 16 pages that the machine touched for the first time.
- The destination can't tell that a hint was lost, so it only repeats one after an outage.
- A stall or a pause that a crash leaves open is reported as one that never ended, with no length.
- A trace's lines end in LF or CR LF, and a byte-order mark at its start is ignored.
