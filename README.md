# postcopy

Simulates moving a running virtual machine ahead of its memory. The machine starts at its
destination with no pages, runs an access trace, and stalls on each missing page until the source
has sent it. Meanwhile the source copies the rest, beginning with the pages that recent accesses
predict. The network can delay, lose and repeat messages, the connection can break, and either host
can crash. With `--precopy`, the machine first runs at the source for a while, as its memory is
copied, and `--cancel` can call the move off in that time.

## Running it

    $ stet build
    $ tmp/main examples/copy.trace --outage 70 50
    Trace        finished at tick 107, 61 of 61 steps run
    Move         finished at tick 1,069, 1,000 of 1,000 pages arrived
    Stalls       3 (26 ticks in all, longest 10)
    Pages sent   1,010 (2 demanded, 230 predicted, 778 background)
    Late copies  5 ignored
    Pauses       1 (50 ticks in all, longest 50)
    Crashes      none
    Recovery     not needed

`--help` lists the options. Some to try:

    tmp/main examples/copy.trace --lookahead 0       # no prediction: 29 stalls in place of 3
    tmp/main examples/copy.trace --crash-source 300  # 700 pages never arrive
    tmp/main examples/copy.trace --log               # each event, with its tick
    tmp/main examples/copy.trace --reads --loss 40   # the value of each read, on a bad link

Each of `--crash-source`, `--crash-destination` and `--cancel` can only be given once. Every
`--outage` counts, and of any other option that's repeated, only the last does.

It exits with 0 after any simulation, even one that loses the machine, with 1 for a mistake in the
trace, with 2 for a wrong option or a file that it can't read, and with 101 if it can't write its
output.

## Copying first

`--precopy TICKS` keeps the machine at the source until that tick, or until all of its memory is
confirmed, and then switches hosts. A head start saves stalls, but a write makes its page's earlier
copies stale, and the machine stops until the handover arrives. The report gains two rows:

    $ tmp/main examples/copy.trace --precopy 100
    Trace        finished at tick 81, 61 of 61 steps run
    Move         finished at tick 1,009, 1,000 of 1,000 pages arrived
    Pre-copy     100 sent, 0 stale
    Switch       at tick 100, stopped for 5 ticks
    ...

## Calling it off

`--cancel AT` gives up the move at that tick, even in an outage. The source sends nothing more, and
runs the rest of the trace itself:

    $ tmp/main examples/copy.trace --precopy 100 --outage 40 500 --cancel 60
    Trace        finished at tick 81, 61 of 61 steps run
    Move         unfinished, 35 of 1,000 pages arrived
    Pre-copy     40 sent, 0 stale
    Switch       never
    Cancel       at tick 60
    ...

A cancel is refused if there's no pre-copy, if the source has crashed, or if it has already
switched. That's so even while the handover is unanswered, since the destination may be running the
machine by then.

NOTES.md has the exact rules for both options.

## Traces

    pages 100      # comes first: the machine's size, up to 16,777,216 pages
    read 12 3      # page 12, word 3. A page has 8 words, and both count from 0
    write 12 3 -7  # a word holds a signed 64-bit integer
    compute 20     # 20 ticks with no access

A read or a write takes one tick. Each word starts as 100 × its page + its number, so that read
returns 1203. A line ends at LF, at CR LF or at a CR alone.

The largest machine takes 3.5 GB to simulate. A long trace takes more, and so do pre-copy (about
1.2 GB more if every page is written) and copies in flight: with
`--latency 1000000000 --duplication 99`, it's over 11 GB.

## The code

The two hosts' rules are in src/source.stet and src/destination.stet, and their messages are in
src/protocol.stet. The destination spots runs of evenly spaced pages (src/patterns.stet), and the
source copies ahead of them (src/planner.stet). src/simulation.stet joins the hosts by the network.
The machine runs in src/original.stet at the source, and in src/machine.stet at the destination.
Each copy carries its page's version (src/versions.stet), which tells whether it's stale.

## What's proved

These hold for every trace, with or without pre-copy or a cancel, and any delays, losses, repeats,
outages and crashes. They're about the simulation, from a parsed trace to its final state, and say
nothing of a run that panics or never ends. What they say about sending is proved of the source's
turn in each tick, which is the only place where it sends. That a crash, the switch or a cancel
comes at the right tick is only tested. The numbers are those of the rules in NOTES.md.

1. Every read that the machine makes, on either host, returns what it would have without the move.
   Once the machine is at the destination, every page there is current.
2. A late page never overwrites one that the destination has changed.
3. While a demanded page is waiting to be sent, the source sends only demanded pages. If the machine
   still lacks that page, no other goes first. A page only counts as demanded if the machine has
   stalled on it. The source takes in every demand that has arrived before it chooses a page, and
   remembers it until that page is confirmed. That a demand reaches the source is only tested.
4. The source keeps all of its memory until the destination has received the machine and every
   page's current copy, and has confirmed them. It releases nothing in the tick of the destination's
   crash, or in any later one.
5. Unless a host crashes or the move is cancelled, a run only ends once the whole trace has run,
   every page has arrived and the source has released its memory. No page is forgotten: until it's
   confirmed, it's either waiting to be sent, or has been sent and has a timer running. If the
   switch never comes, as after a cancel, and the source survives, the whole trace runs there. That
   a run does end is only tested, since it depends on some messages getting through.
6. Recovery is only judged possible on a surviving host that has all of the machine's current
   memory. It's only judged impossible if neither host can run the machine. A surviving destination
   can if it has the machine and every page. A surviving source can if it still has its memory, and
   the machine has written nothing at the destination. The verdict's reason and its count of pages
   are right, but its wording is only tested.
7. The destination only has the machine once the source has stopped it for good, and it begins with
   the step at which the source stopped. The count of steps run only goes up, one at a time. That a
   `compute` lasts its full time across the switch is only tested.
8. A cancel is carried out if there's pre-copy and the source has neither crashed nor switched.
   Otherwise it's refused, even if the handover never arrived. After a cancel, the source sends no
   page or handover and keeps all of its memory, and the destination never gets the machine. No move
   is cancelled unasked.
9. Refusing a cancel during a run adds a line to the log, and changes neither host nor the link.
   That the rest of the run and the report are as without `--cancel` is only tested.

It's also proved that when an outage loses a page or a handover, the log gets a line for that or for
a pause.

## What's only tested

- That a run ends, and that the simulator doesn't panic. Indexes and arithmetic are checked at run
  time, and so is the rule that a stall or a pause only ends after it has begun.
- The report. It's compared with a plain model (src/report_model.tests) on generated moves with
  loss, jitter, duplicates, outages and crashes of either or both hosts. Another test compares the
  events that it counts with the copies on the link.
- When pages, demands, hints and the handover are sent and sent again, and that nothing crosses a
  broken connection.
- Pre-copy's sweep, the ticks of the switch and of a cancel, and which copies are dropped or late.
  They're compared with a plain model (src/precopy_model.tests) on generated moves with outages and
  crashes.
- How a cancel ends a pause, and which crashes still happen after it.
- Which outages are pauses, and that any other goes unlogged unless it loses a page or a handover.
- Rule 10: generated traces with any mix of line ends give the right steps and line numbers.
- That `--reads` warns exactly if the report would call the trace unfinished.
- Prediction. The planner's choices are compared with a plain model, and spotting runs has examples.
- That a slow link, a long lookahead or a long pre-copy doesn't make the simulator itself slow
  (test/speed.sh).
- Timing, reading the trace and the options, and all else that's printed.
