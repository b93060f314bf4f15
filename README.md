# postcopy

This program simulates moving a running virtual machine from one host to another ahead of its
memory. You give it a trace, which lists the machine's reads and writes. It tells you how long the
machine had to wait, how many pages of memory were sent, and whether a crash would have lost it.

The machine starts at its new host, the destination, with none of its pages. When it needs a missing
page, it stalls, and the destination demands that page from the old host, the source. Meanwhile the
source copies the other pages, beginning with those that it predicts the machine will need. It
releases its own memory once the destination has confirmed every page.

## A first move

A trace is a text file that gives the machine's size, and then one step on each line. This one is in
examples/first.trace:

    pages 100      # The machine has 100 pages.
    read 12 3      # It reads word 3 of page 12.
    write 90 0 -7  # It writes -7 to word 0 of page 90.
    compute 20     # It runs for 20 ticks without using its memory.
    read 90 0      # It reads back what it wrote.

Build the program with `stet build`, and run it on that trace:

    $ tmp/main examples/first.trace
    Trace        finished at tick 43, 4 of 4 steps run
    Move         finished at tick 109, 100 of 100 pages arrived
    Stalls       2 (20 ticks in all, longest 10)
    Pages sent   100 (2 demanded, 83 predicted, 15 background)
    Late copies  0 ignored
    Pauses       0
    Crashes      none
    Recovery     not needed

Time is counted in ticks. By default, a message takes 5 ticks, and the source sends one page in each
tick. So the machine waited 10 ticks for page 12, and 10 more for page 90. It finished its trace
well before the last page had moved.

- **Trace** says when the machine finished its steps, and how many of them it ran.
- **Move** says when the source released its memory, and how many pages have a current copy at the
  destination.
- **Stalls** counts the times that the machine waited for a page.
- **Pages sent** counts every copy that the source sent, even one that was lost. The source sends
  demanded pages first, then predicted ones, and then the rest in the background.
- **Late copies** counts the copies that the destination ignored, because they were no newer than
  its own.
- **Pauses** counts the times that a broken connection held up the move. A stall or a pause that a
  crash leaves open is listed as one that never ended, with no length.
- **Crashes** says which hosts crashed, and when.
- **Recovery** says whether a surviving host could still run the machine after a crash, and why.

## Traces

A machine can have up to 16,777,216 pages. A page has 8 words, and both count from 0. Each word
holds a signed 64-bit integer, and starts as 100 × its page + its number, so the first read above
returns 1203. A read or a write takes one tick.

A line ends at LF, at CR LF or at a CR alone, and a comment runs from `#` to the end of its line. A
byte-order mark at the start is ignored. If you name no file, the trace is read from standard input.

## Options

The options can make the network delay, lose and repeat messages, break the connection, or crash a
host. `--help` lists them all. Here are some to try on a longer trace:

    tmp/main examples/copy.trace --outage 70 50      # The move pauses for 50 ticks from tick 70.
    tmp/main examples/copy.trace --lookahead 0       # With no prediction, 3 stalls become 29.
    tmp/main examples/copy.trace --crash-source 300  # The machine is lost, as 700 pages never come.
    tmp/main examples/copy.trace --log               # This prints each event, with its tick.
    tmp/main examples/copy.trace --reads --loss 40   # This prints each read's value, on a bad link.

Each of `--crash-source`, `--crash-destination` and `--cancel` can only be given once. Every
`--outage` counts, and of any other option that's repeated, only the last does.

The program exits with 0 after any simulation, even one that loses the machine. It exits with 1 for
a mistake in the trace, with 2 for a wrong option or a file that it can't read, and with 101 if it
can't write its output.

## Copying first

`--precopy TICKS` keeps the machine running at the source while its memory is copied. At that tick,
or sooner if every page is confirmed, comes the switch: the source stops the machine and sends a
handover, and the machine runs on at the destination once that arrives. The head start saves stalls,
but a write at the source makes the earlier copies of its page stale.

    $ tmp/main examples/copy.trace --precopy 100
    Trace        finished at tick 81, 61 of 61 steps run
    Move         finished at tick 1,009, 1,000 of 1,000 pages arrived
    Pre-copy     100 sent, 0 stale
    Switch       at tick 100, stopped for 5 ticks
    ...

The report gains two rows. **Pre-copy** counts the copies that were sent before the switch, even
lost ones, and how many of those became stale. They count in "Pages sent" too, and a stale one that
comes after the handover is a late copy. **Switch** says when the machine stopped, and for how long.

## Calling it off

`--cancel AT` gives up the move at that tick, even in an outage or after the destination has
crashed. The source sends nothing more, and runs the rest of the trace itself:

    $ tmp/main examples/copy.trace --precopy 100 --outage 40 500 --cancel 60
    Trace        finished at tick 81, 61 of 61 steps run
    Move         unfinished, 35 of 1,000 pages arrived
    Pre-copy     40 sent, 0 stale
    Switch       never
    Cancel       at tick 60
    ...

With this option, the report always has a **Cancel** row, which says if the cancel was refused. It's
refused if there's no pre-copy, if the source has crashed, or if it has already switched. That's so
even if the handover was lost. The source can't tell a lost handover from a late one or a lost
answer, so carrying on could leave the machine running on both hosts.

NOTES.md has the finer rules for pre-copy, cancels, outages and crashes.

## Limits

Prediction looks for runs of evenly spaced pages, and a new run takes the shortest spacing that
fits. So a scan of blocks of three or more neighbouring pages keeps stalling, because the spacing
inside a block hides the one between blocks. Take a trace with `pages 200000` that reads 1,000
blocks, which start 100 pages apart from page 10,000, with `compute 20` after each block. Blocks of
three pages stall 2,002 times, while blocks of two stall only 4 times.

The largest machine takes 3.5 GB to simulate. A long trace takes more, and so do pre-copy (about
1.2 GB more if every page is written) and copies in flight: with
`--latency 1000000000 --duplication 99`, it's over 11 GB.

## The code

The two hosts' rules are in src/source.stet and src/destination.stet, and their messages are in
src/protocol.stet. The destination spots runs of evenly spaced pages (src/patterns.stet), and the
source copies ahead of them (src/planner.stet). The machine runs in src/original.stet at the source,
and in src/machine.stet at the destination. Each copy carries its page's version
(src/versions.stet), which tells whether it's stale. src/simulation.stet joins the hosts by the
network, and drives them from one clock, whose types are in src/ticks.stet.

The tests of whole moves are grouped by subject, in files such as src/outages.tests and
src/cancel.tests, and share the moves in src/test_moves.tests. `stet prove --thorough` checks the
proofs, and `stet test --thorough --scripts` runs all the tests.

## What's proved

These rules are proved for every trace, with any options. The proofs cover the simulation, from a
parsed trace to its final state, and say nothing of a run that panics or never ends. Those about
sending cover the source's turn in each tick, which is the only time that it sends.

**The machine's memory stays right.**
- Every read, on either host, returns what it would have without the move.
- Once the machine is at the destination, every page there is current. A late copy never overwrites
  a page that the machine has changed there.
- The destination only gets the machine once the source has stopped it for good, and it carries on
  from the same step. The count of steps run only goes up, one at a time.

**Demanded pages go first.**
- A page only counts as demanded if the machine has stalled on it.
- The source takes in every demand that has arrived before it chooses a page, and remembers each one
  until its page is confirmed.
- While a demanded page is waiting to be sent, the source sends only demanded pages. If the machine
  still lacks that page, no other goes ahead of it.

**Nothing is given up early.**
- The source keeps all of its memory until the destination has the machine and every page's current
  copy, and has confirmed them. It releases nothing from the tick of the destination's crash on.
- Until a page is confirmed, it's either waiting to be sent, or has been sent and has a timer.
- Unless a host crashes or the move is cancelled, a run only ends once the whole trace has run,
  every page has arrived and the source has released its memory.
- If the switch never comes and the source survives, the whole trace runs at the source.

**A cancel is safe.**
- A cancel is carried out if there's pre-copy and the source has neither crashed nor switched, and
  is refused otherwise. No move is cancelled unasked.
- After a cancel, the source sends no page or handover and keeps all of its memory, and the
  destination never gets the machine.
- Refusing a cancel during a run adds a line to the log, and changes neither host nor the link.

**Losses are reported truthfully.**
- Recovery is only judged possible on a surviving host that has all of the machine's current memory.
- It's only judged impossible if neither host can run the machine. A surviving destination can if it
  has the machine and every page. A surviving source can if it still has its memory, and the machine
  has written nothing at the destination. The verdict's reason and its count of pages are right.
- When an outage loses a page or a handover, the log gets a line for that loss or for a pause.

## What's only tested

- Tests check that a run ends, which depends on some messages getting through, and that it doesn't
  panic. Indexes and arithmetic are checked as the program runs, and so is the rule that a stall or
  a pause only ends after it has begun.
- The report is compared with a plain model (src/report_model.tests) on generated moves with every
  kind of fault. The events that it counts are compared with the copies on the link.
- Pre-copy is compared with another plain model (src/precopy_model.tests), through outages and
  crashes. That covers the order of its pages, the ticks of the switch and of a cancel, which copies
  are dropped or late, and that a `compute` lasts its full time across the switch.
- The source's choice of predicted pages is compared with a plain rule. Spotting runs is tested by
  examples.
- Tests check when pages, demands, hints and the handover are sent and sent again, that a demand
  reaches the source, and that nothing crosses a broken connection.
- Tests check which outages are pauses, how a cancel ends a pause, and that any other outage is only
  logged if it loses a page or a handover.
- Generated moves check that a crash comes at its tick unless everything is over, and that a refused
  cancel leaves the rest of the run and the report as they would have been.
- Generated traces check that any mix of line ends gives the same steps and line numbers, and that
  `--reads` warns exactly if the report would call the trace unfinished.
- test/speed.sh checks that a slow link, a long lookahead or a long pre-copy doesn't make the
  simulator itself slow.
- All other timing, the reading of the trace and the options, and the wording of everything that's
  printed are only tested too.
