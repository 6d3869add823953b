// Finds the days for which there are reports.
import time { DayNumber }
import ./intake { Intake }
import ./period { Period }
import ./report { Report }

// Returns the days that count toward min_days.
pub fn days_with_reports(intake: Intake) -> Set<DayNumber> {
  claim every day: DayNumber {
    result.has(day)
      == any _, entry in intake.ledger.entries { counts_for(entry.report, intake.period, day) }
  }

  claim result.size <= 7 * intake.ledger.entries.size

  var days = Set<DayNumber>()
  for _, entry in intake.ledger.entries { add_days(edit days, entry.report, intake.period) }
  days
}

fn add_days(edit days: Set<DayNumber>, report: Report, period: Period) {
  claim every day: DayNumber {
    days.has(day) == ((old days).has(day) or counts_for(report, period, day))
  }

  claim days.size <= old days.size + 7

  given = report.given_days()
  for day in period.first_from(given.first)..=given.last { days.add(day) }
}

spec fn counts_for(report: Report, period: Period, day: Int) -> Bool {
  report.gives(day) and not (period.since is some(since) and day < since.day_number())
}

// Returns the day on which each report's mail is dated.
pub fn report_days(intake: Intake) -> List<DayNumber> {
  claim result == intake.ledger.entries.values().map(entry => entry.report.days.last)

  intake.ledger.entries.map((_, entry) => entry.report.days.last)
}
