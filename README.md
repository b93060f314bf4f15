# postcopy

Simulates moving a running virtual machine ahead of its memory. The machine starts at its
destination with no pages, runs an access trace, and stalls on each missing page until the source
has sent it. Meanwhile the source copies the rest, beginning with the pages that recent accesses
predict. The network can delay, lose and repeat messages, the connection can break, and either host
can crash.

## Running it

    $ stet build
    $ tmp/main examples/copy.trace --outage 70 50
    Trace        finished at tick 107, 61 of 61 steps run
    Move         finished at tick 1,069, 1,000 of 1,000 pages arrived
    Stalls       3 (26 ticks in all, longest 10)
    Pages sent   1,010 (2 demanded, 230 predicted, 778 background)
    Late copies  5 ignored
    Pauses       1 (50 ticks in all, longest 50)
    Crashes      none
    Recovery     not needed

`--help` lists the options. Some to try:

    tmp/main examples/copy.trace --lookahead 0       # no prediction: 29 stalls in place of 3
    tmp/main examples/copy.trace --crash-source 300  # 700 pages never arrive
    tmp/main examples/copy.trace --log               # each event, with its tick
    tmp/main examples/copy.trace --reads --loss 40   # the value of each read, on a bad link

It exits with 0 after any simulation, even one that loses the machine, with 1 for a mistake in the
trace, and with 2 for a wrong option or a file that it can't read.

## Traces

    pages 100      # comes first: the machine's size, up to 16,777,216 pages (which takes 3.5 GB)
    read 12 3      # page 12, word 3. A page has 8 words, and both count from 0
    write 12 3 -7  # a word holds a signed 64-bit integer
    compute 20     # 20 ticks with no access

A read or a write takes one tick. Each word starts as 100 × its page + its number, so that read
returns 1203.

## The code

The two hosts' rules are in src/source.stet and src/destination.stet, and their messages are in
src/protocol.stet. The destination spots runs of evenly spaced pages (src/patterns.stet), and the
source copies ahead of them (src/planner.stet). src/simulation.stet joins the hosts by the network.

## What's proved

These hold for every trace, and any delays, losses, repeats, outages and crashes:

- Every read that the machine makes returns what it would have without the move.
- A late page never overwrites one that the destination has changed.
- The source keeps all of its memory until every page is confirmed, and a page is only confirmed
  once the destination has it.
- The source remembers each demand that reaches it until that page is confirmed. While such a page
  is waiting to be sent, it sends only demanded pages.
- Recovery is only judged possible on a host that hasn't crashed and has every word of the machine's
  current memory.

## What's only tested

- That the move and the trace finish unless a host crashes, and that the simulator doesn't panic.
- That a stall sends a demand, that lost pages and demands are sent again, and that nothing crosses
  a broken connection.
- That recovery is judged impossible only for the reasons in NOTES.md.
- Prediction, timing, reading the trace and the options, and all that's printed.
