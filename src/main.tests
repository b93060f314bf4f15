// The command's exit codes, input and options. Tests in other files also use `with_tool`, which
// runs the real main on a simulated machine.
import server/scenarios { CommandResult, run_command, start_command }
import ./test_moves { Few }

const small_trace = "pages 100\nread 99 1\nwrite 50 0 -7\nread 50 0\nread 50 1\n"

pub fn with_tool(scene: fn()) {
  scenarios.run(main, autostart: false, files: [("small", small_trace)], scene)
}

pub fn printed(lines: Str) -> CommandResult { CommandResult { stdout: "{lines}\n" } }

test "each mistake has its exit code" with scenarios {
  with_tool(() => {
    expect run_command("", input: "pages 2\nread 2 0")
      == CommandResult { exit_code: 1, stderr: "postcopy: line 2: the machine has no such page\n" }
    expect run_command("missing.trace") == CommandResult {
      exit_code: 2,
      stderr: "postcopy: \"missing.trace\": no such file or folder\n",
    }

    for option in ["--loss 100", "--latency 0", "--page-interval 0", "--jitter -1"] {
      expect run_command("small {option}").exit_code == 2
    }

    expect run_command("--help").stdout.contains("usage")
  })
}

test "a reader that goes away ends the tool with 141" with scenarios {
  with_tool(() => {
    process = start_command("small")
    process.close_output()
    expect process.wait_for_exit(1m) == 141
  })
}

test "a CR alone ends a line and its comment, and CR LF is one line end" with scenarios {
  with_tool(() => {
    input = "pages 2 # c\rread 1 0\r\nwrite 1 0 5 # set\rwrite 1 0 6\nread 1 0\r"
    expect run_command("--reads", input: input) == printed("100\n6")
    expect run_command("", input: "pages 2 # c\rread 1 0\r\n\rread 2 0\n")
      == CommandResult { exit_code: 1, stderr: "postcopy: line 4: the machine has no such page\n" }
  })
}

test "a seed repeats its run" with scenarios {
  with_tool(() => {
    first = run_command("small --log --loss 30 --seed 7")
    expect run_command("small --log --loss 30 --seed 7") == first
    expect run_command("small --log --loss 30 --seed 8") != first
  })
}

test "pre-copy lasts from 0 to a billion ticks, and 0 is the default" with scenarios {
  with_tool(() => {
    expect run_command("small --log --precopy 0") == run_command("small --log")
    expect run_command("small --precopy 1000000000").exit_code == 0
    for ticks in ["1000000001", "-1"] {
      refusal = run_command("--precopy {ticks}", input: "pages 1\n")
      expect refusal.exit_code == 2 and refusal.stdout == ""
      expect refusal.stderr.contains("1000000000")
    }
  })
}

test "a cancel's tick is from 0 to 10^18" with scenarios {
  with_tool(() => {
    expect run_command("small --precopy 5 --cancel 0").stdout.contains("Cancel       at tick 0\n")
    expect run_command("small --precopy 5 --cancel 1000000000000000000").stdout
      .contains("Cancel       refused at tick 1,000,000,000,000,000,000\n")
    for at in ["1000000000000000001", "-1"] {
      refusal = run_command("--precopy 5 --cancel {at}", input: "pages 1\n")
      expect refusal.exit_code == 2 and refusal.stdout == ""
      expect refusal.stderr.contains("1000000000000000000")
    }
  })
}

fn refused_repeat(name: Str) -> CommandResult {
  CommandResult { exit_code: 2, stderr: "postcopy: {name} can only be given once (see --help)\n" }
}

test "a second crash of one host, or a second cancel, is a wrong option" with scenarios {
  (options, name) = each(
    ("--crash-source 0 --crash-source 50", "--crash-source"),
    ("--crash-destination=0 --log --crash-destination 50", "--crash-destination"),
    ("--precopy 5 --cancel 3 --cancel 3", "--cancel"),
  )
  with_tool(() => {
    expect run_command(options, input: "pages 1\nread 0 0\n") == refused_repeat(name)
  })
}

test "a trace that's named like an option isn't a repeat of it" with scenarios {
  with_tool(() => {
    scenarios.write_file("--cancel", small_trace)
    expect run_command("--reads --cancel 3 -- --cancel") == printed("9901\n-7\n5001")
  })
}

table NumberOption  | flag: Str             | can_repeat: Bool {
  crash_source      | "--crash-source"      | false
  crash_destination | "--crash-destination" | false
  cancel            | "--cancel"            | false
  latency           | "--latency"           | true
  page_interval     | "--page-interval"     | true
  lookahead         | "--lookahead"         | true
  precopy           | "--precopy"           | true
  jitter            | "--jitter"            | true
  loss              | "--loss"              | true
  duplication       | "--duplication"       | true
  seed              | "--seed"              | true
}

data OptionUse { option: NumberOption, value: Few, is_joined: Bool }

fn run_with(given: [OptionUse]) -> CommandResult {
  words = given.map(one => " {one.option.flag}{if one.is_joined { "=" } else { " " }}{one.value}")
  run_command("small --log" + words.join(""))
}

test "a repeat is refused for a crash or a cancel, and replaces any other number" (
  drawn: List<OptionUse>,
  value: Few,
  is_joined: Bool,
) with scenarios {
  var given = List<OptionUse>()
  for one in drawn {
    if not given.any(other => other.option == one.option) { given.push(one) }
  }

  with_tool(() => {
    expect run_with(given).exit_code == 0
    for OptionUse { option, .. } in given {
      again = OptionUse { option, value, is_joined }
      expected = if option.can_repeat {
        run_with(given.filter(other => other.option != option) + [again])
      } else {
        refused_repeat(option.flag)
      }

      expect run_with(given + [again]) == expected
    }
  })
}
