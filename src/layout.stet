// Lays out text for a terminal. Anything may have come from a stranger's report, so every line that
// goes through here has its control characters replaced.
import printf
import time { Date, DayNumber }

pub type Page { pub readonly text: Text = "" }

pub fn Page.new() -> Page { Page {} }

pub fn Page.line(edit self, line: Str) { @text.add("{printf.replace_control_chars(line)}\n") }

pub fn Page.heading(edit self, title: Str) {
  @text.add("\n")
  @line(title.upper_ascii())
}

pub fn counted(count: Int, singular: Str, plural: Str) -> Text {
  "{count.with_commas()} {if count == 1 { singular } else { plural }}"
}

pub fn day_range(first: DayNumber, last: DayNumber) -> Text {
  if first == last { return "{Date.from_day_number(first)}" }
  "{Date.from_day_number(first)} to {Date.from_day_number(last)}"
}

expect counted(1, "day", "days") == "1 day" and counted(1200, "day", "days") == "1,200 days"
expect day_range(0, 0) == "1970-01-01" and day_range(0, 1) == "1970-01-01 to 1970-01-02"
