import ./test_moves { SmallStep, small_machine }

test "comments, blank lines and CR LF are ignored" {
  parsed =
    parse("# a machine\r\npages 4\r\n\r\n  read 3 7  # the last word\nwrite 0 1 -5\ncompute 9")
  expect parsed.page_count == 4
  expect parsed.steps
    == [:read(Address { page: 3, word: 7 }), :write(Address { page: 0, word: 1 }, -5), :compute(9)]
}

test "a byte-order mark at the start is ignored" {
  expect parse("\u{feff}" + each("pages 4", "# a machine\r\npages 4")).page_count == 4
}

test "a step reads back if the machine has its page" (step: Step) {
  input = "pages 1000\n{step.line()}"
  if step.page() is some(page) and page >= 1000 {
    expect parse(input) fails InvalidLine { line_number: 2, problem: :bad_page }
  } else {
    expect parse(input).steps == [step]
  }
}

fn refusal(input: Str) -> (Int, Problem)? {
  _ = parse(input) catch e { return (e.line_number, e.problem) }
  none
}

test "each mistake is reported with its line" {
  expect refusal(each("", "# nothing\n", "read 0 0", "pages")) == (1, :no_page_count)
  expect refusal(each("pages 0", "pages x", "pages 16777217")) == (1, :bad_page_count)
  expect refusal("pages 2\n\n" + each("jump 1", "read 1", "pages 2")) == (3, :unknown_step)
}

test "each number of a step is checked" {
  expect refusal("pages 2\nread " + each("2 0", "-1 0", "x 0")) == (2, :bad_page)
  expect refusal("pages 2\nread 1 " + each("8", "-1", "x")) == (2, :bad_word)
  expect refusal("pages 2\nwrite 1 1 9223372036854775808") == (2, :bad_value)
  expect refusal("pages 2\ncompute " + each("0", "1000000001", "x")) == (2, :bad_ticks)
}

table LineEnd | spelling: Str {
  lf          | "\n"
  cr_lf       | "\r\n"
  cr          | "\r"
}

data Layout { has_comment: Bool, end: LineEnd }

fn add_line(edit input: Text, words: Str, layout: Layout) {
  line = "{words}{if layout.has_comment { "# compute 1" } else { "" }}{layout.end.spelling}"

  // An LF straight after a CR would be part of that line's end, and not a blank line.
  if input.ends_with("\r") and line == "\n" { input.add(" ") }
  input.add(line)
}

test "with any mix of line ends, every step is read, and a mistake has its line's number" (
  first: Layout,
  lines: List<(SmallStep?, Layout)>,
  last: Layout,
) {
  var input = "", steps = List<Step>()
  add_line(edit input, "pages {small_machine}", first)
  for (drawn, layout) in lines {
    step = drawn.map(small => small.step())
    add_line(edit input, step?.line() else "", layout)
    if step is some(added) { steps.push(added) }
  }

  expect parse(input) == Trace { page_count: small_machine, steps }
  expect parse(input.trim_end()) == parse(input)
  add_line(edit input, "jump", last)
  expect refusal(input) == (lines.size + 2, :unknown_step)
}

test "a damaged trace is refused, or stays inside its machine" (position: u16, byte: u8) {
  var input = copy "pages 12\nread 11 7 # note\nwrite 3 0 -1\ncompute 5\n".bytes
  input[Int(position) % input.size] = byte
  parsed = parse(input) catch _ { return }
  expect parsed.steps.filter_map(step => step.page()).all(page => page < parsed.page_count)
}
