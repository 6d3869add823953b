import time { Date }
import ./period { Period }
import ./samples { january, read_report, report_xml }

type SmallDay = Int where 0 <= it <= 15

test "gaps are exactly the days that no report covers" (
  pairs: List<(SmallDay, SmallDay)>,
  first: SmallDay,
  last: SmallDay,
) {
  covered = pairs.map(((a, b)) => Days { first: min(a, b), last: max(a, b) })
  gaps = uncovered(covered, first, last)
  for day in -1..=16 {
    is_missing = first <= day <= last and not covered.any(days => days.first <= day <= days.last)
    expect gaps.count(gap => gap.first <= day <= gap.last) == if is_missing { 1 } else { 0 }
  }

  for i in 1..gaps.size { expect gaps[i - 1].last + 1 < gaps[i].first }
}

fn gaps_in(reporters: [(Text, List<Int>)], since: Int?, until: Int, length: Int = 1) -> Text {
  var intake = Intake.new("example.com", Period {
    since: since.map(day => Date.from_day_number(january(day))),
    until: Date.from_day_number(january(until)),
  })

  for (reporter, days) in reporters {
    for day in days {
      intake.add("file", read_report(report_xml(day, [], reporter: reporter, length: length)))
    }
  }

  var page = Page.new(list_limit: 10)
  write(edit page, intake)
  page.text
}

test "silent days and a regular reporter's gaps are listed, but not an occasional one's" {
  reporters: List<(Text, List<Int>)> = [
    ("daily", [3, 4, 5, 6, 9, 10, 11, 12]),
    ("stopped", [4, 6, 9]),
    ("occasional", [3, 6, 12]),
  ]

  expect gaps_in(reporters, 2, 14) == """

    GAPS IN REPORTING
      No reports at all for 3 days:
        2027-01-07 to 2027-01-08
        2027-01-02
      Nothing from stopped for 4 days:
        2027-01-10 to 2027-01-12
        2027-01-05

    """
}

test "a long report fills only its last seven days, for everyone and for its own reporter" {
  expect gaps_in([("slow", [10])], none, 12, length: 20_000).ends_with("  None\n")
  expect gaps_in([("slow", [10, 19]), ("other", [12])], none, 21, length: 8).ends_with("""
    GAPS IN REPORTING
      Nothing from other for 7 days:
        2027-01-13 to 2027-01-19
      Nothing from slow for 2 days:
        2027-01-11 to 2027-01-12

    """)
}

test "today's and yesterday's reports aren't missing yet" {
  expect gaps_in([("daily", [3, 4, 5])], none, 7).ends_with("  None\n")
  expect gaps_in([("daily", [3, 4, 5])], none, 8).ends_with("for 1 day:\n    2027-01-06\n")
}
