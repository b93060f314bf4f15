// What `--log` prints. The rules for logging an outage or a cancel are tested with those subjects.
import server/scenarios { CommandResult, run_command }
import ./main { printed, with_tool }

test "the log shows each event" with scenarios {
  with_tool(() => {
    expect run_command("--log --reads --latency 1", input: "pages 3\nread 2 4") == printed("""
      0: machine stalls on page 2
      0: destination demands page 2
      0: source sends page 0 (background)
      1: destination installs page 0
      1: source sends page 2 (demanded)
      2: destination installs page 2
      2: machine continues
      2: machine runs read 2 4
      2: source sends page 1 (predicted)
      3: destination installs page 1
      3: machine finishes its trace
      4: source releases its memory
      204
      """)
  })
}

test "the log shows each fault" with scenarios {
  faults = "--latency 1 --outage 2 2 --crash-destination 6 --crash-source 6"
  with_tool(() => {
    outcome = run_command("--log --reads {faults}", input: "pages 1\ncompute 9")
    expect outcome.stderr == "postcopy: a crash stopped the trace before its end\n"
    expect CommandResult { ..outcome, stderr: "" } == printed("""
      0: machine runs compute 9
      0: source sends page 0 (background)
      1: destination installs page 0
      2: connection breaks, and the move pauses
      4: connection is back, and the move resumes
      4: source sends page 0 (background)
      5: destination ignores a late copy of page 0
      6: source crashes
      6: destination crashes
      """)
  })
}
