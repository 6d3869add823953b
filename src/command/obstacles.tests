// What holds the advice back, and how much evidence it takes to go ahead.
import server/scenarios { write_file }
import ../lists { SampleList, SampleService, newsletter, newsletter_by_domain, office, office_list }
import ../samples { in_2026, january, passing, record, report_xml }
import ./harness { digest_until, expect_digest, section, with_tool }

test "healthy services get the next step, and exit with 0" with scenarios {
  with_tool(() => {
    others = [record("203.0.113.1", 1, reason: "forwarded"), record("203.0.113.2", 30)]
    write_file("reports/b.xml", report_xml(6, others + [passing("198.51.100.7", 40)]))
    outcome = digest_until(6)
    expect outcome.exit_code == 0 and outcome.stdout.contains("""
      ADVICE AS OF 2027-01-06
        Your policy is p=none; sp=none.
        Ready to tighten it to p=quarantine; sp=quarantine.
        Bear in mind:
        - Billing sent nothing that was reported, so it's untested.
        - 1 message failed after likely forwarding.
        - 30 messages from unknown senders failed. Check that none is yours.
      """)
  })
}

test "each obstacle is named, and exits with 1" with scenarios {
  with_tool(() => {
    write_file("reports/b.xml", report_xml(5, [record("192.0.2.1", 250)], id: "2"))
    write_file("reports/c.xml", "")
    outcome = digest_until(12)
    expect outcome.exit_code == 1 and outcome.stdout.contains("""
        Don't tighten yet:
        - Office fails 20.00% overall and 20.00% in its latest week. You allow 2.00%.
        - 1 file couldn't be counted, and may hide failures.
        - There are reports for 1 day, and you ask for 2.
        - There's no report for the last 7 days.
      """)
  })
}

test "with no mail from any service, each way of listing one is named" with scenarios {
  with_tool(() => {
    service = each(newsletter_by_domain, SampleService { ..newsletter, fixed_on: "2027-01-01" })
    write_file("list.json", SampleList { min_days: 1, services: [service] }.json())
    expect section(digest_until(6).stdout, "ADVICE")
      .has("- No mail came from any of your services. Check their ranges, domains and selectors.")
  })
}

test "old mail and a recent empty report aren't enough" with scenarios {
  reports = [
    report_xml(in_2026(6, 20), [passing("192.0.2.10", 400)]),
    report_xml(in_2026(6, 21), [passing("192.0.2.10", 300)]),
    report_xml(5, []),
  ]

  expect_digest(SampleList { ..office_list, min_days: 2 }, reports, 1, """
    example.com: 700 messages in 3 reports, 2026-06-20 to 2027-01-05

    ADVICE AS OF 2027-01-06
      Your policy is p=none; sp=none.
      Don't tighten yet:
      - None of your services sent mail in the last 7 days.
      Bear in mind:
      - Office has sent nothing since 2026-06-21.

    SENDERS
      Sender             Messages  Failed   Rate
      Office                  700       0  0.00%
      Likely forwarding         0       0      -
      Unknown senders           0       0      -
      Total                   700       0  0.00%

    FAILURES BY WEEK
      Week of     Messages  Your services  Forwarding  Unknown
      2026-06-15       700              0           0        0

    GAPS IN REPORTING
      No reports at all for 197 days:
        2026-06-22 to 2027-01-04

    """)
}

test "a service's mail from seven days ago is old, and a stranger's doesn't stand in"
    with scenarios {
  reports = [
    report_xml(in_2026(12, 30), [passing("192.0.2.10", 400)]),
    report_xml(5, [record("198.18.0.9", 400)]),
  ]

  expect_digest(SampleList { ..office_list, min_days: 2 }, reports, 1, """
    example.com: 800 messages in 2 reports, 2026-12-30 to 2027-01-05

    ADVICE AS OF 2027-01-06
      Your policy is p=none; sp=none.
      Don't tighten yet:
      - None of your services sent mail in the last 7 days.
      Bear in mind:
      - 400 messages from unknown senders failed. Check that none is yours.

    SENDERS
      Sender             Messages  Failed     Rate
      Office                  400       0    0.00%
      Likely forwarding         0       0        -
      Unknown senders         400     400  100.00%
      Total                   800     400   50.00%

    UNKNOWN SENDERS
      Network        Messages  Failed     Rate  Last seen   Main finding
      198.18.0.0/24       400     400  100.00%  2027-01-05  DKIM has no pass, SPF has no pass

    FAILURES BY WEEK
      Week of     Messages  Your services  Forwarding        Unknown
      2027-01-04       400              0           0  400 (100.00%)
      2026-12-28       400              0           0              0

    GAPS IN REPORTING
      No reports at all for 5 days:
        2026-12-31 to 2027-01-04

    """)
}

test "a service that's been quiet for 30 days gets a caution, and holds nothing back"
    with scenarios {
  list = SampleList { ..office_list, min_days: 2 }.adding([
    SampleService { name: "News", ranges: ["198.51.100.20"] },
    SampleService { name: "Billing", ranges: ["203.0.113.5"] },
  ])

  reports = [
    report_xml(in_2026(12, 7), [passing("198.51.100.20", 50)]),
    report_xml(in_2026(12, 8), [passing("203.0.113.5", 20)]),
    report_xml(in_2026(12, 31), [passing("192.0.2.10", 400)]),
  ]

  expect_digest(list, reports, 0, """
    example.com: 470 messages in 3 reports, 2026-12-07 to 2026-12-31

    ADVICE AS OF 2027-01-06
      Your policy is p=none; sp=none.
      Ready to tighten it to p=quarantine; sp=quarantine.
      Bear in mind:
      - News has sent nothing since 2026-12-07.

    SENDERS
      Sender             Messages  Failed   Rate
      Office                  400       0  0.00%
      News                     50       0  0.00%
      Billing                  20       0  0.00%
      Likely forwarding         0       0      -
      Unknown senders           0       0      -
      Total                   470       0  0.00%

    FAILURES BY WEEK
      Week of     Messages  Your services  Forwarding  Unknown
      2026-12-28       400              0           0        0
      2026-12-07        70              0           0        0

    GAPS IN REPORTING
      No reports at all for 26 days:
        2027-01-01 to 2027-01-04
        2026-12-09 to 2026-12-30

    """)
}

test "two weekly reports give fourteen days" with scenarios {
  policy = "<p>none</p><np>none</np>"
  reports = [
    report_xml(in_2026(12, 29), [passing("192.0.2.10", 400)], policy: policy, length: 7),
    report_xml(5, [passing("192.0.2.10", 300)], policy: policy, length: 7),
  ]

  expect_digest(SampleList { services: [office] }, reports, 0, """
    example.com: 700 messages in 2 reports, 2026-12-29 to 2027-01-05

    ADVICE AS OF 2027-01-06
      Your policy is p=none; sp=none.
      Ready to tighten it to p=quarantine; sp=quarantine.

    SENDERS
      Sender             Messages  Failed   Rate
      Office                  700       0  0.00%
      Likely forwarding         0       0      -
      Unknown senders           0       0      -
      Total                   700       0  0.00%

    FAILURES BY WEEK
      Week of     Messages  Your services  Forwarding  Unknown
      2027-01-04       300              0           0        0
      2026-12-28       400              0           0        0

    FAILURE RATE BY SERVICE
      Service  Earlier  Latest week
      Office     0.00%        0.00%  steady

    GAPS IN REPORTING
      None

    """)
}

test "a report that starts in 1970 gives seven days, and none before --since counts"
    with scenarios {
  reports = [
    report_xml(in_2026(12, 22), [passing("192.0.2.10", 300)], reporter: "small.example", length: 7),
    report_xml(5, [passing("192.0.2.10", 400)], length: january(5) + 1),
  ]

  expect_digest(
    SampleList { services: [office] },
    reports,
    1,
    """
      example.com: 700 messages in 2 reports, 2026-12-22 to 2027-01-05

      ADVICE AS OF 2027-01-06
        Your policy is p=none; sp=none.
        Don't tighten yet:
        - There are reports for 10 days, and you ask for 14.

      SENDERS
        Sender             Messages  Failed   Rate
        Office                  700       0  0.00%
        Likely forwarding         0       0      -
        Unknown senders           0       0      -
        Total                   700       0  0.00%

      FAILURES BY WEEK
        Week of     Messages  Your services  Forwarding  Unknown
        2027-01-04       400              0           0        0
        2026-12-21       300              0           0        0

      FAILURE RATE BY SERVICE
        Service  Earlier  Latest week
        Office     0.00%        0.00%  steady

      GAPS IN REPORTING
        No reports at all for 7 days:
          2026-12-23 to 2026-12-29
        Nothing from small.example for 6 days:
          2026-12-30 to 2027-01-04

      """,
    "--since 2026-12-20",
  )
}

test "a service that fails exactly as much as is allowed holds nothing back" with scenarios {
  list = SampleList {
    allowed_failure_percent: 2.5,
    min_days: 1,
    services: [SampleService { name: "Office", ranges: ["192.0.2.0/24", "2001:db8:1::/48"] }],
  }

  rows = [
    passing("::ffff:192.0.2.10", 100),
    passing("2001:db8:1::25", 95),
    record("2001:db8:1::25", 5, "fail example.com"),
  ]

  expect_digest(list, [report_xml(5, rows, policy: "<p>reject</p>")], 0, """
    example.com: 200 messages in 1 report, 2027-01-05

    ADVICE AS OF 2027-01-06
      Your policy is p=reject; sp=reject.
      It's as strict as it can be, and your services are healthy.

    SENDERS
      Sender             Messages  Failed   Rate
      Office                  200       5  2.50%
      Likely forwarding         0       0      -
      Unknown senders           0       0      -
      Total                   200       5  2.50%

    WHAT TO FIX
      Office: 5 of 200 messages failed, within your allowance
        5 messages from 2001:db8:1::25, last on 2027-01-05
          DKIM fails for example.com. Check the key in your DNS, and that nothing edits signed mail.
          SPF has no pass. Give the service a bounce address in example.com.

    FAILURES BY WEEK
      Week of     Messages  Your services  Forwarding  Unknown
      2027-01-04       200      5 (2.50%)           0        0

    GAPS IN REPORTING
      None

    """)
}

// A report on another domain, whose mail all passes.
fn report_on(domain: Str, day: Int, count: Int) -> Text {
  row = record("192.0.2.10", count, "pass {domain}", "pass {domain}", "dkim spf", domain)
  report_xml(day, [row], domain: domain)
}

test "a subdomain's old report, a stranger's and a torn one aren't evidence enough" with scenarios {
  reports = [
    report_on("shop.example.com", in_2026(12, 30), 400),
    report_on("notexample.com", 5, 5),
    "<feedback><rec",
  ]

  expect_digest(office_list, reports, 1, """
    example.com: 400 messages in 1 report, 2026-12-30

    ADVICE AS OF 2027-01-06
      Don't tighten yet:
      - 1 file couldn't be counted, and may hide failures.
      - There's no report for the last 7 days.
      - There's no report on example.com itself, so its policy isn't known.

    SENDERS
      Sender             Messages  Failed   Rate
      Office                  400       0  0.00%
      Likely forwarding         0       0      -
      Unknown senders           0       0      -
      Total                   400       0  0.00%

    FAILURES BY WEEK
      Week of     Messages  Your services  Forwarding  Unknown
      2026-12-28       400              0           0        0

    GAPS IN REPORTING
      No reports at all for 5 days:
        2026-12-31 to 2027-01-04

    NOT COUNTED
      c.xml can't be read: XML syntax error on line 1: unexpected EOF
      1 report about notexample.com

    """)
}
