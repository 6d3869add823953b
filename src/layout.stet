// Lays out text for a terminal. Anything may have come from a stranger's report, so every line that
// goes through here has its control characters replaced.
import printf
import time { Date, DayNumber }
import unicode { Align }
import ./owner { Percent }
import ./traffic { Tally }

pub type Page { pub readonly text: Text = "", pub readonly list_limit: Size }

pub fn Page.new(list_limit: Size) -> Page { Page { list_limit } }

pub fn Page.line(edit self, line: Str) { @text.add("{printf.replace_control_chars(line)}\n") }

pub fn Page.heading(edit self, title: Str) {
  @text.add("\n")
  @line(title.upper_ascii())
}

pub fn Page.columns(edit self, rows: [List<Text>], alignments: [Align]) {
  for line in unicode.format_table(rows, alignments).lines() { @line("  {line}") }
}

// Ends a list of `size` items, of which only the first `list_limit` were written.
pub fn Page.note_unlisted(edit self, size: Size, indent: Str) {
  if size <= @list_limit { return }
  @line("{indent}and {(size - @list_limit).with_commas()} more, which --all lists")
}

pub fn tally_cells(title: Str, tally: Tally) -> List<Text> {
  [title, tally.messages.with_commas(), tally.failed.with_commas(), failure_rate(tally)]
}

// This rounds up, so that a rate which is over the allowance never looks as if it met it.
pub fn failure_rate(tally: Tally) -> Text {
  if tally.messages == 0 { return "-" }
  whole: Percent = 100
  rate = whole.mul_div(tally.failed, tally.messages, :up) else panic("a share is at most the whole")
  "{rate}%"
}

pub fn counted(count: Int, singular: Str, plural: Str) -> Text {
  "{count.with_commas()} {if count == 1 { singular } else { plural }}"
}

pub fn messages(count: Int) -> Text { counted(count, "message", "messages") }

pub fn day_range(first: DayNumber, last: DayNumber) -> Text {
  if first == last { return "{Date.from_day_number(first)}" }
  "{Date.from_day_number(first)} to {Date.from_day_number(last)}"
}

expect counted(1, "day", "days") == "1 day" and counted(1200, "day", "days") == "1,200 days"
expect day_range(0, 0) == "1970-01-01" and day_range(0, 1) == "1970-01-01 to 1970-01-02"

test failure_rate {
  Tally { messages: 0, failed: 0 }                             => "-"
  Tally { messages: 200, failed: 3 }                           => "1.50%"
  Tally { messages: 1_000_000, failed: 1 }                     => "0.01%"
  Tally { messages: Int.max_value(), failed: Int.max_value() } => "100.00%"
}
