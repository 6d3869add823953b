// How a service is judged once the list gives the day on which it was fixed.
import server/scenarios { CommandResult, write_file }
import ../lists { SampleList, SampleService, newsletter, newsletter_address, office, office_list }
import ../samples { in_2026, passing, record, report_xml }
import ./harness { digest_until, expect_digest, with_tool }

fn newsletter_fixed_on(date: Str) -> SampleList {
  office_list.adding([SampleService { ..newsletter, fixed_on: date }])
}

fn signed_by_mailer(count: Int) -> Text {
  record(newsletter_address, count, "pass mailer.example", "pass mailer.example")
}

test "a list is refused if a fixed_on isn't a real date" with scenarios {
  with_tool(() => {
    write_file("list.json", newsletter_fixed_on("2027-02-30").json())
    expect digest_until(6) == CommandResult {
      exit_code: 2,
      stderr: "mail-readiness: list.json: \"services[1].fixed_on\": must be a date, such as 2026-01-02\n",
    }
  })
}

test "a service's failures before its fix get their own line, and hold nothing back"
    with scenarios {
  by_spf_alone = record(newsletter_address, 50, spf: "pass example.com", credited: "spf")
  reports = [
    report_xml(3, [passing("192.0.2.1", 100), signed_by_mailer(800), by_spf_alone]),
    report_xml(4, [passing("192.0.2.1", 100), passing(newsletter_address, 300)]),
    report_xml(5, [passing("192.0.2.1", 100), passing(newsletter_address, 200)]),
  ]

  list = SampleList { ..newsletter_fixed_on("2027-01-04"), min_days: 3 }
  expect_digest(list, reports, 0, """
    example.com: 1,650 messages in 3 reports, 2027-01-03 to 2027-01-05

    ADVICE AS OF 2027-01-06
      Your policy is p=none; sp=none.
      Ready to tighten it to p=quarantine; sp=quarantine.

    SENDERS
      Sender                        Messages  Failed    Rate
      Office                             300       0   0.00%
      Newsletter                         500       0   0.00%
      Newsletter before 2027-01-04       850     800  94.12%
      Likely forwarding                    0       0       -
      Unknown senders                      0       0       -
      Total                            1,650     800  48.49%

    FAILURES BY WEEK
      Week of     Messages  Your services  Forwarding  Unknown
      2027-01-04       700              0           0        0
      2026-12-28       950   800 (84.22%)           0        0

    GAPS IN REPORTING
      None

    """)
}

test "its passes before the fix don't make up for its failures since" with scenarios {
  reports = [
    report_xml(3, [passing(newsletter_address, 9000), signed_by_mailer(20)]),
    report_xml(4, [
      passing("192.0.2.1", 100),
      passing(newsletter_address, 97),
      record(newsletter_address, 3, "fail example.com"),
    ]),
    report_xml(5, [passing(newsletter_address, 100)]),
  ]

  expect_digest(newsletter_fixed_on("2027-01-04"), reports, 1, """
    example.com: 9,320 messages in 3 reports, 2027-01-03 to 2027-01-05

    ADVICE AS OF 2027-01-06
      Your policy is p=none; sp=none.
      Don't tighten yet:
      - Newsletter fails 1.50% overall and 1.50% in its latest week. You allow 1.00%.

    SENDERS
      Sender                        Messages  Failed   Rate
      Office                             100       0  0.00%
      Newsletter                         200       3  1.50%  misconfigured
      Newsletter before 2027-01-04     9,020      20  0.23%
      Likely forwarding                    0       0      -
      Unknown senders                      0       0      -
      Total                            9,320      23  0.25%

    WHAT TO FIX
      Newsletter: 3 of 200 messages failed, must be fixed first
        3 messages from 198.51.100.20, last on 2027-01-04
          DKIM fails for example.com. Check the key in your DNS, and that nothing edits signed mail.
          SPF has no pass. Give the service a bounce address in example.com.

    FAILURES BY WEEK
      Week of     Messages  Your services  Forwarding  Unknown
      2027-01-04       300      3 (1.00%)           0        0
      2026-12-28     9,020     20 (0.23%)           0        0

    GAPS IN REPORTING
      None

    """)
}

test "one service's fix doesn't excuse another's failures" with scenarios {
  list = SampleList { min_days: 1, services: [newsletter, office] }.with_fixed_on(
    "Newsletter",
    "2027-01-05",
  )
  reports = [
    report_xml(4, [record("192.0.2.1", 10, "fail example.com"), signed_by_mailer(400)]),
    report_xml(5, [
      passing("192.0.2.1", 90),
      passing(newsletter_address, 99),
      record(newsletter_address, 1, "fail example.com"),
    ]),
  ]

  expect_digest(list, reports, 1, """
    example.com: 600 messages in 2 reports, 2027-01-04 to 2027-01-05

    ADVICE AS OF 2027-01-06
      Your policy is p=none; sp=none.
      Don't tighten yet:
      - Office fails 10.00% overall and 10.00% in its latest week. You allow 1.00%.

    SENDERS
      Sender                        Messages  Failed     Rate
      Newsletter                         100       1    1.00%
      Newsletter before 2027-01-05       400     400  100.00%
      Office                             100      10   10.00%  misconfigured
      Likely forwarding                    0       0        -
      Unknown senders                      0       0        -
      Total                              600     411   68.50%

    WHAT TO FIX
      Office: 10 of 100 messages failed, must be fixed first
        10 messages from 192.0.2.1, last on 2027-01-04
          DKIM fails for example.com. Check the key in your DNS, and that nothing edits signed mail.
          SPF has no pass. Give the service a bounce address in example.com.
      Newsletter: 1 of 100 messages failed, within your allowance
        1 message from 198.51.100.20, last on 2027-01-05
          DKIM fails for example.com. Check the key in your DNS, and that nothing edits signed mail.
          SPF has no pass. Give the service a bounce address in example.com.

    FAILURES BY WEEK
      Week of     Messages  Your services  Forwarding  Unknown
      2027-01-04       600   411 (68.50%)           0        0

    GAPS IN REPORTING
      None

    """)
}

test "a weekly report that spans the fix counts as after it" with scenarios {
  helpdesk = SampleService {
    name: "Helpdesk",
    domains: ["helpdesk.example"],
    fixed_on: "2027-01-02",
  }

  list = SampleList { min_days: 1, services: [helpdesk] }
  reports = [
    report_xml(in_2026(12, 29), [record("10.0.1.7", 70, "pass helpdesk.example")], length: 7),
    report_xml(
      5,
      [
        record("10.0.1.7", 30, "pass helpdesk.example"),
        record("10.0.1.7", 40, "pass helpdesk.example, pass example.com hd1", credited: "dkim"),
      ],
      length: 7,
    ),
  ]

  expect_digest(list, reports, 1, """
    example.com: 140 messages in 2 reports, 2026-12-29 to 2027-01-05

    ADVICE AS OF 2027-01-06
      Your policy is p=none; sp=none.
      Don't tighten yet:
      - Helpdesk fails 42.86% overall and 42.86% in its latest week. You allow 1.00%.

    SENDERS
      Sender                      Messages  Failed     Rate
      Helpdesk                          70      30   42.86%  misconfigured
      Helpdesk before 2027-01-02        70      70  100.00%
      Likely forwarding                  0       0        -
      Unknown senders                    0       0        -
      Total                            140     100   71.43%

    WHAT TO FIX
      Helpdesk: 30 of 70 messages failed, must be fixed first
        30 messages from 10.0.1.7, last on 2027-01-05
          DKIM passes only for helpdesk.example. Have the service sign as example.com.
          SPF has no pass. Give the service a bounce address in example.com.

    FAILURES BY WEEK
      Week of     Messages  Your services  Forwarding  Unknown
      2027-01-04        70    30 (42.86%)           0        0
      2026-12-28        70   70 (100.00%)           0        0

    FAILURE RATE BY SERVICE
      Service   Earlier  Latest week
      Helpdesk  100.00%       42.86%  better

    GAPS IN REPORTING
      None

    """)
}

test "--since chooses the reports first, and a line with no earlier mail is left out"
    with scenarios {
  list = newsletter_fixed_on("2027-01-03").with_fixed_on("Office", "2027-01-05")
  reports = [
    report_xml(2, [record("192.0.2.1", 500, "fail example.com"), signed_by_mailer(500)]),
    report_xml(4, [record("192.0.2.1", 5, "fail example.com"), passing(newsletter_address, 60)]),
    report_xml(5, [passing("192.0.2.1", 80), passing(newsletter_address, 40)]),
  ]

  expect_digest(
    list,
    reports,
    0,
    """
      example.com: 185 messages in 2 reports, 2027-01-04 to 2027-01-05

      ADVICE AS OF 2027-01-06
        Your policy is p=none; sp=none.
        Ready to tighten it to p=quarantine; sp=quarantine.

      SENDERS
        Sender                    Messages  Failed     Rate
        Office                          80       0    0.00%
        Office before 2027-01-05         5       5  100.00%
        Newsletter                     100       0    0.00%
        Likely forwarding                0       0        -
        Unknown senders                  0       0        -
        Total                          185       5    2.71%

      FAILURES BY WEEK
        Week of     Messages  Your services  Forwarding  Unknown
        2027-01-04       185      5 (2.71%)           0        0

      GAPS IN REPORTING
        None

      NOT COUNTED
        1 report dated before 2027-01-04 or after 2027-01-06

      """,
    "--since 2027-01-04",
  )
}

test "a fixed service has to meet the allowance in its latest week too" with scenarios {
  list =
    SampleList { min_days: 1, services: [newsletter] }.with_fixed_on("Newsletter", "2026-12-26")
  reports = [
    report_xml(in_2026(12, 25), [signed_by_mailer(500)]),
    report_xml(in_2026(12, 26), [passing(newsletter_address, 1900)]),
    report_xml(5, [
      passing(newsletter_address, 98),
      record(newsletter_address, 2, "fail example.com"),
    ]),
  ]

  expect_digest(list, reports, 1, """
    example.com: 2,500 messages in 3 reports, 2026-12-25 to 2027-01-05

    ADVICE AS OF 2027-01-06
      Your policy is p=none; sp=none.
      Don't tighten yet:
      - Newsletter fails 0.10% overall and 2.00% in its latest week. You allow 1.00%.

    SENDERS
      Sender                        Messages  Failed     Rate
      Newsletter                       2,000       2    0.10%  misconfigured
      Newsletter before 2026-12-26       500     500  100.00%
      Likely forwarding                    0       0        -
      Unknown senders                      0       0        -
      Total                            2,500     502   20.08%

    WHAT TO FIX
      Newsletter: 2 of 2,000 messages failed, must be fixed first
        2 messages from 198.51.100.20, last on 2027-01-05
          DKIM fails for example.com. Check the key in your DNS, and that nothing edits signed mail.
          SPF has no pass. Give the service a bounce address in example.com.

    FAILURES BY WEEK
      Week of     Messages  Your services  Forwarding  Unknown
      2027-01-04       100      2 (2.00%)           0        0
      2026-12-21     2,400   500 (20.84%)           0        0

    FAILURE RATE BY SERVICE
      Service     Earlier  Latest week
      Newsletter   20.84%        2.00%  better

    GAPS IN REPORTING
      No reports at all for 9 days:
        2026-12-27 to 2027-01-04

    """)
}

test "a failing service with no mail since its fix holds the advice back" with scenarios {
  reports = [report_xml(5, [passing("192.0.2.1", 100), signed_by_mailer(800)])]
  expect_digest(newsletter_fixed_on("2027-01-06"), reports, 1, """
    example.com: 900 messages in 1 report, 2027-01-05

    ADVICE AS OF 2027-01-06
      Your policy is p=none; sp=none.
      Don't tighten yet:
      - Newsletter failed more than you allow before 2027-01-06, and no mail since shows that it's fixed.

    SENDERS
      Sender                        Messages  Failed     Rate
      Office                             100       0    0.00%
      Newsletter                           0       0        -
      Newsletter before 2027-01-06       800     800  100.00%
      Likely forwarding                    0       0        -
      Unknown senders                      0       0        -
      Total                              900     800   88.89%

    FAILURES BY WEEK
      Week of     Messages  Your services  Forwarding  Unknown
      2027-01-04       900   800 (88.89%)           0        0

    GAPS IN REPORTING
      None

    """)
}
