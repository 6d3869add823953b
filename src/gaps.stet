// Finds the days for which reports are missing.
import time { DayNumber }
import ./intake { Intake }
import ./layout { Page, counted, day_range }
import ./report { Days }

// Reports take a while to arrive, so today's and yesterday's aren't missing yet.
const days_to_arrive = 2

// A receiver only reports on days when it got mail, so a gap means little unless it's a regular.
const min_regular_days = 3

pub fn write(edit page: Page, intake: Intake) {
  var by_reporter = Map<Text, List<Days>>()
  for _, entry in intake.ledger.entries {
    by_reporter.get_or_insert(entry.report.reporter, []).push(entry.report.given_days())
  }

  all = by_reporter.values().join([])
  start = intake.period.first_day() else all.map(days => days.first).min() else return
  due = intake.period.last_day() - days_to_arrive
  silence = uncovered(all, start, due)

  page.heading("Gaps in reporting")
  var has_gaps = write_gaps(edit page, "No reports at all", silence)
  for reporter in by_reporter.keys().sorted() {
    reported = by_reporter[reporter]
    span = span_of(reported)
    if not is_regular(reported, span) { continue }

    // The days that nobody reported on are listed only once.
    gaps = uncovered(reported + copy silence, intake.period.first_from(span.first), due)
    if write_gaps(edit page, "Nothing from {reporter}", gaps) { has_gaps = true }
  }

  if not has_gaps { page.line("  None") }
}

// Returns whether there were any.
fn write_gaps(edit page: Page, title: Str, gaps: [Days]) -> Bool {
  if gaps.is_empty() { return false }

  page.line("  {title} for {counted(gaps.sum(length), "day", "days")}:")
  for gap in gaps.reversed().first_items(page.list_limit) {
    page.line("    {day_range(gap.first, gap.last)}")
  }

  page.note_unlisted(gaps.size, "    ")
  true
}

fn length(days: Days) -> Int { days.last - days.first + 1 }

fn span_of(reported: [Days]) -> Days {
  Days {
    first: reported.map(days => days.first).min() else panic("a reporter has a report"),
    last: reported.map(days => days.last).max() else panic("a reporter has a report"),
  }
}

// A regular covers at least half of the days from its first report to its last.
fn is_regular(reported: [Days], span: Days) -> Bool {
  missing = uncovered(reported, span.first, span.last).sum(length)
  length(span) - missing >= max(missing, min_regular_days)
}

// Returns the runs of days from `first` to `last` that aren't in `covered`, in order.
fn uncovered(covered: [Days], first: DayNumber, last: Int) -> List<Days> {
  var gaps = List<Days>(), next: Int = first
  for days in covered.sorted_by(days => days.first) {
    if days.first > last { break }
    if days.first > next { gaps.push(Days { first: next, last: days.first - 1 }) }
    next = max(next, days.last + 1)
  }

  if next <= last { gaps.push(Days { first: next, last }) }
  gaps
}
