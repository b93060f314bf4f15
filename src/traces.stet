// An access trace says how large the machine is, and what it does from the moment of the move.
import ./memory { Address, PageNumber, WordNumber }
import ./ticks { Ticks }

// The limit keeps a simulation within the memory that README.md gives.
type PageCount = Int where 1 <= it <= 16_777_216

pub type Step = read(Address) | write(Address, Int) | compute(Ticks)

pub type Trace { pub readonly page_count: Size, pub readonly steps: List<Step> = [] }

pub table Problem | message: Str {
  no_page_count   | "a trace has to begin with `pages COUNT`"
  bad_page_count  | "the count of pages has to be from 1 to 16,777,216"
  unknown_step    | "expected `read PAGE WORD`, `write PAGE WORD VALUE` or `compute TICKS`"
  bad_page        | "the machine has no such page"
  bad_word        | "the word has to be from 0 to 7"
  bad_value       | "the value has to be a signed 64-bit integer"
  bad_ticks       | "the ticks have to be from 1 to 1,000,000,000"
}

pub data InvalidLine { line_number: Int, problem: Problem }

// Returns the page that the step needs, if it needs one.
pub fn Step.page(self) -> PageNumber? {
  match self {
    :read(address) | :write(address, _) => address.page
    :compute(_) => none
  }
}

pub fn Step.duration(self) -> Int {
  if self is :compute(ticks) { ticks } else { 1 }
}

// Returns the step as a trace spells it.
pub fn Step.line(self) -> Text {
  match self {
    :read(address) => "read {address.page} {address.word}"
    :write(address, value) => "write {address.page} {address.word} {value}"
    :compute(ticks) => "compute {ticks}"
  }
}

const byte_order_mark = "\u{feff}"

pub fn parse(input: [u8]) -> Trace {
  var parsed: Trace? = none, line_number = 0
  text = input.strip_prefix(byte_order_mark) else input
  for_each_line(text, line => {
    line_number += 1
    words = line.cut('#').0.words().list()
    if words.is_empty() { return }
    {
      if edit parsed is some(so_far) {
        so_far.steps.push(parse_step(words, so_far.page_count))
      } else {
        parsed = Trace { page_count: parse_page_count(words) }
      }
    } catch problem {
      fail InvalidLine { line_number, problem }
    }
  })

  parsed else fail InvalidLine { line_number: 1, problem: :no_page_count }
}

// A line ends at LF, at CR LF or at a CR alone.
fn for_each_line<E>(text: [u8], handle: fn([u8]) fails E) {
  for before_lf in text.split('\n') {
    for line in (before_lf.strip_suffix("\r") else before_lf).split('\r') { handle(line) }
  }
}

fn parse_page_count(words: [[u8]]) -> PageCount {
  ["pages", count] = words else fail Problem.no_page_count
  number = count.to_int() else fail Problem.bad_page_count
  PageCount.of(number) else fail Problem.bad_page_count
}

fn parse_step(words: [[u8]], page_count: Size) -> Step {
  match words {
    ["read", page, word] => :read(parse_address(page, word, page_count))
    ["write", page, word, value] =>
      :write(parse_address(page, word, page_count), value.to_int() else fail Problem.bad_value)
    ["compute", ticks] => {
      number = ticks.to_int() else fail Problem.bad_ticks
      :compute(Ticks.of(number) else fail Problem.bad_ticks)
    }
    else => fail Problem.unknown_step
  }
}

fn parse_address(page_text: [u8], word_text: [u8], page_count: Size) -> Address {
  page = page_text.to_int() else fail Problem.bad_page
  if not 0 <= page < page_count { fail Problem.bad_page }
  word = word_text.to_int() else fail Problem.bad_word
  Address { page, word: WordNumber.of(word) else fail Problem.bad_word }
}
