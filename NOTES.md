# Notes

## Open questions about the spec
- **When is recovery impossible?** The spec doesn't say. Here it's when no surviving host holds all
  of the machine's current memory. So going back to the source's copy doesn't count once the machine
  has written anything at the destination, even a value that was already there. And one missing page
  loses the machine, even if the trace never touches it.
- **Should the source restart the machine when the destination crashes?** Here it doesn't. A real
  source can't tell a crash from a broken connection, and could end up running a second copy. The
  report only says whether a restart there would be safe.

## Rules that must always hold
1. Every read returns what it would have without the move.
2. A late page never overwrites one that the destination has changed.
3. A page that the machine has demanded goes ahead of predicted ones.
4. The source keeps everything until all pages are confirmed.
5. A broken connection only pauses the move. Unless a host crashes, the move and the trace finish.
6. The report never calls a machine recoverable when some of its memory is gone.
