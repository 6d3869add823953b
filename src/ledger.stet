// The reports that count. Each is here once, however often it was sent.
import time { DayNumber }
import ./compared { ComparedRow }
import ./report { Count, Days, Report, Row }

// An id is only unique to its reporter, and some reporters use it again for another domain or day.
pub data Label { reporter: Text, id: Text, domain: Text }
pub data Identity { label: Label, last_day: DayNumber }

fn label_of(report: Report) -> Label {
  Label { reporter: report.reporter, id: report.id, domain: report.domain }
}

pub fn identity_of(report: Report) -> Identity {
  claim result.label.reporter == report.reporter and result.label.id == report.id
  claim result.label.domain == report.domain and result.last_day == report.days.last

  Identity { label: label_of(report), last_day: report.days.last }
}

// They have the same reporter, id and domain, and cover a day in common.
pub spec fn is_same_report(a: Report, b: Report) -> Bool {
  a.reporter == b.reporter
    and a.id == b.id
    and a.domain == b.domain
    and max(a.days.first, b.days.first) <= min(a.days.last, b.days.last)
}

pub data Entry { file: Text, report: Report, bulk: Int }

pub type Ledger {
  pub readonly entries: Map<Identity, Entry> = Map(),
  pub readonly total: Count = 0,
  covered: Map<Label, List<Days>> = Map(),  // This finds the entries that may be a report's copies.
}
  // Each report is kept under its own identity, so no two have the same one.
  claim every identity, entry in @entries { identity == identity_of(entry.report) }

  // No report counts twice for any day that it covers.
  claim every one, first in @entries {
    every other, second in @entries {
      one == other or not is_same_report(first.report, second.report)
    }
  }

  claim every _, entry in @entries {
    entry.bulk == as_compared(entry.report.rows).sum(row => row.bulk())
  }
  claim @total == @entries.values().sum(entry => entry.report.rows.sum(row => row.count))

  claim every _, entry in @entries {
    @covered.get(label_of(entry.report)) is some(spans) and spans.has(entry.report.days)
  }

  claim every label, spans in @covered {
    every days in spans {
      @entries.get(Identity { label, last_day: days.last }) is some(entry)
        and entry.report.days == days
    }
  }

pub fn Ledger.new() -> Ledger { Ledger {} }

// Returns whether the report is counted, as itself or as an earlier copy that says the same.
pub spec fn Ledger.holds(self, report: Report) -> Bool {
  @entries.get(identity_of(report)) is some(entry)
    and entry.report.days == report.days
    and entry.report.policy.with_defaults() == report.policy.with_defaults()
    and is_permutation(as_compared(entry.report.rows), as_compared(report.rows))
}

spec fn as_compared(rows: [Row]) -> [ComparedRow] { rows.map(row => ComparedRow.of(row)) }

pub spec fn Ledger.has_copy_of(self, report: Report) -> Bool {
  any _, entry in @entries { is_same_report(entry.report, report) }
}

fn Ledger.find_copy(self, report: Report) -> Identity? {
  claim (result is not none) == @has_copy_of(report)
  claim if result is some(found) {
    @entries.get(found) is some(entry) and is_same_report(entry.report, report)
  }

  label = label_of(report)
  spans = try @covered.get(label)
  shared =
    try spans.first_where(days => days.first <= report.days.last and report.days.first <= days.last)
  Identity { label, last_day: shared.last }
}

pub type Outcome =
  | accepted
  | resent
  | conflicting(first_file: Text)  // It was sent before, and said something else.
  | too_many_messages              // The total wouldn't fit in an Int.

pub fn Ledger.add(edit self, file: Str, report: Report) -> Outcome {
  claim (result is :resent | :conflicting(_)) == (old self).has_copy_of(report)
  claim (result is :resent) == (old self).holds(report)
  claim @entries.size == old @entries.size + if result is :accepted { 1 } else { 0 }
  claim if result is :too_many_messages {
    old @total + report.rows.sum(row => row.count) > Int.max_value()
  }

  // A few rows can't use up the room for other reports. That takes more than nine billion.
  claim if result is :too_many_messages {
    (old @entries).values().sum(entry => entry.report.rows.size) + report.rows.size > 9_000_000_000
  }

  claim if result is :accepted {
    @entries.get(identity_of(report)) is some(entry)
      and entry.report == report
      and @total == old @total + report.rows.sum(row => row.count)
  } else {
    identical(self, old self)
  }

  claim every other: Identity {
    other == identity_of(report) or @entries.get(other) == (old @entries).get(other)
  }

  bulk = report.rows.sum(row => ComparedRow.of(row).bulk())
  if @find_copy(report) is some(found) {
    first = @entries[found]
    proof permutation_sum(
      as_compared(first.report.rows),
      as_compared(report.rows),
      row => row.bulk(),
    )
    is_resent = first.bulk == bulk and says_the_same(first.report, report)
    return if is_resent { :resent } else { :conflicting(first.file) }
  }

  proof messages_by_rows(@entries.values())
  var total = @total
  for row in report.rows {
    total = total.checked_add(row.count) else return :too_many_messages
  }

  @entries[identity_of(report)] = Entry { file, report, bulk }
  @covered.get_or_insert(label_of(report), []).push(report.days)
  @total = total
  :accepted
}

proof fn messages_by_rows(entries: [Entry]) {
  claim entries.sum(entry => entry.report.rows.sum(row => row.count))
    <= 1_000_000_000 * entries.sum(entry => entry.report.rows.size)

  if entries.size > 0 { messages_by_rows(entries[..entries.size - 1]) }
}

// A receiver that writes a report again may put its rows in another order, spell out a default, or
// describe a failure differently.
fn says_the_same(a: Report, b: Report) -> Bool {
  claim result
    == (a.days == b.days
      and a.policy.with_defaults() == b.policy.with_defaults()
      and is_permutation(as_compared(a.rows), as_compared(b.rows)))

  a.days == b.days
    and a.policy.with_defaults() == b.policy.with_defaults()
    and occurrences(a.rows) == occurrences(b.rows)
}

fn occurrences(rows: [Row]) -> Map<ComparedRow, Int> {
  claim every row: ComparedRow {
    result.get(row)
      == if as_compared(rows).has(row) { some(as_compared(rows).count_of(row)) } else { none }
  }

  var counts = Map<ComparedRow, Int>()
  for row in rows { counts.increment(ComparedRow.of(row)) }
  counts
}
