// Every read returns what it would have without the move, and `--reads` warns if a crash stopped
// the trace.
import server/scenarios { CommandResult, run_command }
import ./events { Host }
import ./main { printed, with_tool }
import ./test_moves { Few, SmallMove, SmallStep, reads_without_a_move, small_machine }

test "on any link, the move finishes and the reads are as without it" (drawn: SmallMove) {
  move = drawn.plain()
  outcome = move.outcome()
  expect outcome.end.destination.machine.reads == reads_without_a_move(move.steps())
  expect outcome.ticks_of(:trace_finished).size == 1
  [released] = outcome.ticks_of(:released) else panic("the source has to release once")
  for page in 0..small_machine {
    expect outcome.ticks_of(:installed(page)) is [installed] and installed < released
  }
}

test "the reads don't depend on the link" with scenarios {
  link = each("", "--loss 60 --duplication 60 --jitter 30 --page-interval 3", "--outage 12 40")
  with_tool(() => {
    expect run_command("small --reads {link}".trim()) == printed("9901\n-7\n5001")
  })
}

test "the reads cover both hosts, on a link that reorders copies" with scenarios {
  options = "--precopy 8 --latency 1 --jitter 30 --loss 30 --duplication 90 --seed 7 --reads"
  input = """
    pages 3
    read 0 0
    write 0 0 1
    write 1 0 2
    write 0 0 3
    read 0 0
    write 2 7 4
    write 1 0 5
    write 0 1 6
    read 2 7
    read 0 0
    read 0 1
    read 1 0
    write 1 0 -8
    compute 60
    read 1 0
    read 2 7
    read 2 0
    """
  with_tool(() => {
    expect run_command(options, input: input) == printed("0\n3\n4\n3\n6\n5\n-8\n4\n200")
  })
}

test "after a cancel, the reads are as without the move" with scenarios {
  options =
    "--precopy 8 --cancel 6 --latency 1 --jitter 9" + " --loss 30 --duplication 60 --seed 3 --reads"
  input = """
    pages 12
    read 0 0
    write 0 0 1
    write 11 7 -2
    compute 5
    read 0 0
    write 0 0 3
    read 11 7
    read 0 0
    read 9 4
    """
  with_tool(() => {
    expect run_command(options, input: input) == printed("0\n1\n-2\n3\n904")
  })
}

test "the reads at the source are listed even if the machine never leaves it" with scenarios {
  with_tool(() => {
    expect run_command("small --reads --precopy 9 --crash-destination 0")
      == printed("9901\n-7\n5001")
    expect run_command("small --reads --precopy 9 --crash-source 3") == CommandResult {
      stdout: "9901\n-7\n",
      stderr: "postcopy: a crash stopped the trace before step 4\n",
    }
  })
}

test "a list of reads says when a crash cut it short" with scenarios {
  with_tool(() => {
    expect run_command("small --reads --crash-source 12") == CommandResult {
      stdout: "9901\n",
      stderr: "postcopy: a crash stopped the trace before step 2\n",
    }
  })
}

test "a list of reads says when a crash cut the last step short" with scenarios {
  input = "pages 1\nread 0 0\ncompute 100\n"
  with_tool(() => {
    expect run_command("--crash-destination 20 --reads", input: input) == CommandResult {
      stdout: "0\n",
      stderr: "postcopy: a crash stopped the trace before its end\n",
    }
  })
}

// Works the warning out from the report's first row.
fn expected_warning(report: Str) -> Text {
  ["Trace", "unfinished,", run, "of", all, ..] = report.words().list() else return ""
  next = (run.to_int() else panic("no count of steps in {report}")) + 1
  place = if run == all { "its end" } else { "step {next}" }
  "postcopy: a crash stopped the trace before {place}\n"
}

test "--reads warns exactly if the report calls the trace unfinished" (
  steps: [SmallStep?; 3],
  precopy: Few?,
  host: Host,
) with scenarios {
  input = "pages {small_machine}\n" + steps.filter_map(small => small?.step().line()).join("\n")
  with_tool(() => {
    for at in 0..30 {
      options = "--latency 1 --precopy {precopy else 0} --crash-{host.name} {at}"
      listed = run_command("{options} --reads", input: input)
      expect listed.stderr == expected_warning(run_command(options, input: input).stdout)
      expect listed.exit_code == 0
    }
  })
}
