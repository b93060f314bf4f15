# Reviews

## 2027-01-08, at 415efef: no bug found

### What was tried
- 20,000 small random moves with pre-copy, cancels, outages and crashes, many of them in the same
  tick. With `--lookahead 0` and no random faults, each report matched a separate model that goes
  tick by tick. That model was written after reading the code, so it could share a misreading.
- The same moves with prediction, loss, jitter and duplicates. The reads were right, each step ran
  once and for its full time, and nothing was sent in an outage or after a cancel. None of the 6,228
  refused cancels changed anything but its row and its log line. Which page is predicted next wasn't
  compared with a model.
- The 16 given cases, the README's examples, and times and percentages at their upper limits.
- Traces that are empty, cut short, in UTF-16 or one inside another, with CR LF, a byte-order mark
  or steps in comments, and read through a link or a pipe. Also a full output device, and the
  program piped into itself.
- The largest machine (9 s and 3.5 GB, or 32 s and 7 GB with every page in flight), 30,000 outages,
  the longest lookahead, and up to 99% loss. The slowest run took 37 s, and sent 100 million copies.

### For the owner to decide
NOTES.md allows each of these, but they could hurt a user.

1. **A cancel is refused from the switch on, even if the handover was lost.** This is the open
   question in NOTES.md. The ticket only names a refusal once the handover has been answered.
   - Input: the trace `pages 2`, `compute 100`, `read 1 0`, with
     `--latency 2 --precopy 3 --outage 4 1000 --cancel 10`.
   - The cancel is refused, and the machine stays stopped for 1,003 ticks, in just the kind of
     outage that a cancel is for. With `--crash-destination 4` in place of the outage, it never runs
     again, though the source has all of it.
   - The refusal does keep the machine from running on both hosts.
2. **The source can release its memory after the destination has crashed.**
   - Input: the trace `pages 1`, `compute 100`, `read 0 0`, with `--crash-destination 6`.
   - A confirmation that was already on its way arrives at tick 10, and the source releases the only
     copy. The report says that the move finished, and that recovery is impossible.
   - Yet the source does react to the crash in another way: it stops sending at once. Keeping its
     memory too would have saved this machine.
3. **A trace whose lines end in CR alone can lose its steps with no warning.**
   - Input: `printf 'pages 2 # c\rread 1 0\r'`.
   - The comment runs to the end of the file, so the report says `0 of 0 steps run`, and the exit
     code is 0. Without the comment, the trace is refused.

## 2027-01-08, at d675a7f: no bug found in the program, and one wrong figure in README.md

### What was tried
This review looked where the last one didn't.

- 30,000 random moves of up to 400 pages, with prediction, loss, jitter and duplicates as well as
  pre-copy, cancels, outages and crashes. Every line of the log, the report and the reads matched a
  separate model that goes tick by tick and draws the same random numbers. That covers a million
  predicted copies, and every timeout and repeat. The model was written after reading the code, so
  it could share a misreading.
- Whether prediction saves stalls: scans up and down, up to 12 scans that take turns, a matrix by
  columns, tiles, a stencil, and Z, bit-reversed and random orders.
- The largest machine with a trace that uses every page (at most 39 s, with loss, jitter and the
  longest lookahead), and with a short trace and `--log` (8 s).
- Numbers with signs, leading zeros, separators or over 64 bits, odd white space, bytes that aren't
  UTF-8, and options that are repeated, empty or cut short.

### The wrong figure
README.md says that pre-copy takes "up to about 0.6 GB" more memory. It took 1.2 GB more.
- Input: `pages 16777216`, `compute 20`, and then `write P 0 1` for every page P, in order.
- The peak was 4.4 GB with no options, and 5.6 GB with `--precopy 16777216`, in each of two tries.

### For the owner to decide
An owner could have wanted each of these, but they could mislead a user.

1. **An outage after a crash can lose the machine, and neither the report nor the log shows it.**
   - Input: the trace `pages 1`, `read 0 0`, with `--crash-source 1 --outage 2 1 --log`.
   - The report says `impossible: 1 page never arrived` and `Pauses 0`, and the log ends at the
     crash. Without the outage, recovery is possible.
   - The verdict is right, but its cause can't be seen. NOTES.md only says that an outage goes
     unlogged after a cancel.
2. **A repeated crash or cancel replaces the earlier one, with no warning.**
   - Input: the same trace, with `--crash-source 0 --crash-source 50`.
   - The report says `Crashes none` and `Recovery not needed`. The first crash alone loses the
     machine. `--cancel` acts in the same way, though repeats of `--outage` all count.
3. **Prediction misses a steady scan of blocks of three or more neighbouring pages.**
   - Input: `pages 200000`, and for P = 10000, 10100, … 109900, reads of pages P, P + 1 and P + 2,
     and then `compute 20`.
   - There are 2,002 stalls, against 3,000 with `--lookahead 0`. With P + 3 in place of P + 2, there
     are 7. Blocks of 4, 5 and 8 pages also stall two or three times each.
4. **A `compute` that a crash cuts short counts as run, so `--reads` may not mention the crash.**
   - Input: the trace `pages 1`, `read 0 0`, `compute 100`, with `--crash-destination 20`.
   - The report says `unfinished, 2 of 2 steps run`, counting as the given cases do. `--reads` prints
     the right value, but not its usual warning that a crash stopped the trace.
