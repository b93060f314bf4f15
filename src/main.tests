// These tests run the real main on a simulated machine.
import server/scenarios { CommandResult, run_command, start_command }
import ./test_moves { Few }

const small_trace = "pages 100\nread 99 1\nwrite 50 0 -7\nread 50 0\nread 50 1\n"

pub fn with_tool(scene: fn()) {
  scenarios.run(main, autostart: false, files: [("small", small_trace)], scene)
}

pub fn printed(lines: Str) -> CommandResult { CommandResult { stdout: "{lines}\n" } }

test "a seed repeats its run" with scenarios {
  with_tool(() => {
    first = run_command("small --log --loss 30 --seed 7")
    expect run_command("small --log --loss 30 --seed 7") == first
    expect run_command("small --log --loss 30 --seed 8") != first
  })
}

test "each mistake has its exit code" with scenarios {
  with_tool(() => {
    expect run_command("", input: "pages 2\nread 2 0")
      == CommandResult { exit_code: 1, stderr: "postcopy: line 2: the machine has no such page\n" }
    expect run_command("missing.trace") == CommandResult {
      exit_code: 2,
      stderr: "postcopy: \"missing.trace\": no such file or folder\n",
    }

    for option in ["--loss 100", "--latency 0", "--page-interval 0", "--jitter -1"] {
      expect run_command("small {option}").exit_code == 2
    }

    expect run_command("--help").stdout.contains("usage")
  })
}

test "a CR alone ends a line and its comment, and CR LF is one line end" with scenarios {
  with_tool(() => {
    input = "pages 2 # c\rread 1 0\r\nwrite 1 0 5 # set\rwrite 1 0 6\nread 1 0\r"
    expect run_command("--reads", input: input) == printed("100\n6")
    expect run_command("", input: "pages 2 # c\rread 1 0\r\n\rread 2 0\n")
      == CommandResult { exit_code: 1, stderr: "postcopy: line 4: the machine has no such page\n" }
  })
}

fn refused_repeat(name: Str) -> CommandResult {
  CommandResult { exit_code: 2, stderr: "postcopy: {name} can only be given once (see --help)\n" }
}

test "a second crash of one host, or a second cancel, is a wrong option" with scenarios {
  (options, name) = each(
    ("--crash-source 0 --crash-source 50", "--crash-source"),
    ("--crash-destination=0 --log --crash-destination 50", "--crash-destination"),
    ("--precopy 5 --cancel 3 --cancel 3", "--cancel"),
  )
  with_tool(() => {
    expect run_command(options, input: "pages 1\nread 0 0\n") == refused_repeat(name)
  })
}

test "a trace that's named like an option isn't a repeat of it" with scenarios {
  with_tool(() => {
    scenarios.write_file("--cancel", small_trace)
    expect run_command("--reads --cancel 3 -- --cancel") == printed("9901\n-7\n5001")
  })
}

table NumberOption  | flag: Str             | can_repeat: Bool {
  crash_source      | "--crash-source"      | false
  crash_destination | "--crash-destination" | false
  cancel            | "--cancel"            | false
  latency           | "--latency"           | true
  page_interval     | "--page-interval"     | true
  lookahead         | "--lookahead"         | true
  precopy           | "--precopy"           | true
  jitter            | "--jitter"            | true
  loss              | "--loss"              | true
  duplication       | "--duplication"       | true
  seed              | "--seed"              | true
}

data OptionUse { option: NumberOption, value: Few, is_joined: Bool }

fn run_with(given: [OptionUse]) -> CommandResult {
  words = given.map(one => " {one.option.flag}{if one.is_joined { "=" } else { " " }}{one.value}")
  run_command("small --log" + words.join(""))
}

test "a repeat is refused for a crash or a cancel, and replaces any other number" (
  drawn: List<OptionUse>,
  value: Few,
  is_joined: Bool,
) with scenarios {
  var given = List<OptionUse>()
  for one in drawn {
    if not given.any(other => other.option == one.option) { given.push(one) }
  }

  with_tool(() => {
    expect run_with(given).exit_code == 0
    for OptionUse { option, .. } in given {
      again = OptionUse { option, value, is_joined }
      expected = if option.can_repeat {
        run_with(given.filter(other => other.option != option) + [again])
      } else {
        refused_repeat(option.flag)
      }

      expect run_with(given + [again]) == expected
    }
  })
}

test "a reader that goes away ends the tool with 141" with scenarios {
  with_tool(() => {
    process = start_command("small")
    process.close_output()
    expect process.wait_for_exit(1m) == 141
  })
}

test "pre-copy lasts from 0 to a billion ticks, and 0 is the default" with scenarios {
  with_tool(() => {
    expect run_command("small --log --precopy 0") == run_command("small --log")
    expect run_command("small --precopy 1000000000").exit_code == 0
    for ticks in ["1000000001", "-1"] {
      refusal = run_command("--precopy {ticks}", input: "pages 1\n")
      expect refusal.exit_code == 2 and refusal.stdout == ""
      expect refusal.stderr.contains("1000000000")
    }
  })
}

test "a cancel goes ahead of the switch, and later writes make copies stale" with scenarios {
  options = "--precopy 4 --cancel 4 --latency 2 --lookahead 0"
  input = "pages 8\nread 5 0\nwrite 0 0 7\ncompute 4\nwrite 2 1 9\nread 7 1\nread 0 0"
  with_tool(() => {
    expect run_command(options, input: input) == printed("""
      Trace        finished at tick 9, 6 of 6 steps run
      Move         unfinished, 2 of 8 pages arrived
      Pre-copy     4 sent, 2 stale
      Switch       never
      Cancel       at tick 4
      Stalls       0
      Pages sent   4 (0 demanded, 0 predicted, 4 background)
      Late copies  0 ignored
      Pauses       0
      Crashes      none
      Recovery     not needed
      """)
  })
}

test "a cancel is refused once the handover has been answered" with scenarios {
  options = "--precopy 5 --cancel 14 --latency 2 --lookahead 0 --page-interval 2"
  input = "pages 8\nread 5 0\nwrite 0 0 7\ncompute 4\nread 1 0\nread 7 1\nread 0 0"
  with_tool(() => {
    expect run_command(options, input: input) == printed("""
      Trace        finished at tick 16, 6 of 6 steps run
      Move         finished at tick 20, 8 of 8 pages arrived
      Pre-copy     3 sent, 1 stale
      Switch       at tick 5, stopped for 2 ticks
      Cancel       refused at tick 14
      Stalls       1 (5 ticks in all, longest 5)
      Pages sent   9 (1 demanded, 0 predicted, 8 background)
      Late copies  0 ignored
      Pauses       0
      Crashes      none
      Recovery     not needed
      """)
  })
}

test "a cancel is refused without pre-copy" with scenarios {
  options = "--cancel 1 --latency 2 --lookahead 0"
  input = "pages 2\nread 1 0"
  with_tool(() => {
    expect run_command(options, input: input) == printed("""
      Trace        finished at tick 4, 1 of 1 step run
      Move         finished at tick 5, 2 of 2 pages arrived
      Cancel       refused at tick 1
      Stalls       1 (3 ticks in all, longest 3)
      Pages sent   2 (0 demanded, 0 predicted, 2 background)
      Late copies  0 ignored
      Pauses       0
      Crashes      none
      Recovery     not needed
      """)
  })
}

test "a cancel's tick is from 0 to 10^18" with scenarios {
  with_tool(() => {
    expect run_command("small --precopy 5 --cancel 0").stdout.contains("Cancel       at tick 0\n")
    expect run_command("small --precopy 5 --cancel 1000000000000000000").stdout
      .contains("Cancel       refused at tick 1,000,000,000,000,000,000\n")
    for at in ["1000000000000000001", "-1"] {
      refusal = run_command("--precopy 5 --cancel {at}", input: "pages 1\n")
      expect refusal.exit_code == 2 and refusal.stdout == ""
      expect refusal.stderr.contains("1000000000000000000")
    }
  })
}

fn log_with(options: Str) -> Text {
  run_command("--log --reads --latency 1 {options}", input: "pages 1\ncompute 3").stdout
}

test "the log shows a cancel or its refusal, unless everything has finished" with scenarios {
  with_tool(() => {
    expect log_with("--precopy 9 --cancel 2 --outage 2 5") == """
      0: machine runs compute 3
      0: source sends page 0 (background)
      1: destination installs page 0
      2: source cancels the move, and keeps the machine
      3: machine finishes its trace

      """
    expect log_with("--precopy 9 --cancel 4") == """
      0: machine runs compute 3
      0: source sends page 0 (background)
      1: destination installs page 0
      2: source stops the machine for the switch
      2: source sends the handover
      3: destination gets the handover, and takes over the machine
      4: machine finishes its trace
      4: source releases its memory
      4: cancel is refused

      """
    expect log_with("--precopy 9 --cancel 5") == log_with("--precopy 9")
    expect log_with("--precopy 9 --cancel 50 --crash-source 0")
      == "0: source crashes\n50: cancel is refused\n"
  })
}

test "a cancel is refused in the tick of the source's crash, and the pause stays open"
    with scenarios {
  options = "--precopy 9 --latency 2 --outage 3 5 --crash-source 5 --cancel 5 --log"
  with_tool(() => {
    expect run_command(options, input: "pages 3\ncompute 20\n") == printed("""
      0: machine runs compute 20
      0: source sends page 0 (background)
      1: source sends page 1 (background)
      2: destination installs page 0
      2: source sends page 2 (background)
      3: connection breaks, and the move pauses
      5: source crashes
      5: cancel is refused
      Trace        unfinished, 1 of 1 step run
      Move         unfinished, 1 of 3 pages arrived
      Pre-copy     3 sent, 0 stale
      Switch       never
      Cancel       refused at tick 5
      Stalls       0
      Pages sent   3 (0 demanded, 0 predicted, 3 background)
      Late copies  0 ignored
      Pauses       1 that never ended
      Crashes      source at tick 5
      Recovery     impossible: the machine never reached the destination
      """)
  })
}
