# Reviews

## 2027-01-08, at 415efef: no bug found

### What was tried
- 20,000 small random moves with pre-copy, cancels, outages and crashes, many of them in the same
  tick. With `--lookahead 0` and no random faults, each report matched a separate model that goes
  tick by tick. That model was written after reading the code, so it could share a misreading.
- The same moves with prediction, loss, jitter and duplicates. The reads were right, each step ran
  once and for its full time, and nothing was sent in an outage or after a cancel. None of the 6,228
  refused cancels changed anything but its row and its log line. Which page is predicted next wasn't
  compared with a model.
- The 16 given cases, the README's examples, and times and percentages at their upper limits.
- Traces that are empty, cut short, in UTF-16 or one inside another, with CR LF, a byte-order mark
  or steps in comments, and read through a link or a pipe. Also a full output device, and the
  program piped into itself.
- The largest machine (9 s and 3.5 GB, or 32 s and 7 GB with every page in flight), 30,000 outages,
  the longest lookahead, and up to 99% loss. The slowest run took 37 s, and sent 100 million copies.

### For the owner to decide
NOTES.md allows each of these, but they could hurt a user.

1. **A cancel is refused from the switch on, even if the handover was lost.** This is the open
   question in NOTES.md. The ticket only names a refusal once the handover has been answered.
   - Input: the trace `pages 2`, `compute 100`, `read 1 0`, with
     `--latency 2 --precopy 3 --outage 4 1000 --cancel 10`.
   - The cancel is refused, and the machine stays stopped for 1,003 ticks, in just the kind of
     outage that a cancel is for. With `--crash-destination 4` in place of the outage, it never runs
     again, though the source has all of it.
   - The refusal does keep the machine from running on both hosts.
2. **The source can release its memory after the destination has crashed.**
   - Input: the trace `pages 1`, `compute 100`, `read 0 0`, with `--crash-destination 6`.
   - A confirmation that was already on its way arrives at tick 10, and the source releases the only
     copy. The report says that the move finished, and that recovery is impossible.
   - Yet the source does react to the crash in another way: it stops sending at once. Keeping its
     memory too would have saved this machine.
3. **A trace whose lines end in CR alone can lose its steps with no warning.**
   - Input: `printf 'pages 2 # c\rread 1 0\r'`.
   - The comment runs to the end of the file, so the report says `0 of 0 steps run`, and the exit
     code is 0. Without the comment, the trace is refused.
