// Whose mail each record is, whom it names, and what's offered for the owner to list.
import server/scenarios { write_file }
import ../lists { SampleService, newsletter_by_domain, office_list, signers_list }
import ../samples { in_2026, passing, record, report_xml }
import ./harness { digest_until, expect_digest, with_tool }

test "messages are grouped by sender" with scenarios {
  with_tool(() => {
    write_file("reports/b.xml", report_xml(6, [
      record("2001:db8::1", 10),
      record("198.51.100.7", 40, spf: "pass mailer.example", credited: "spf"),
      record("203.0.113.1", 6, dkim: "pass example.com", credited: "dkim"),
      record("203.0.113.2", 2, reason: "forwarded"),
      record("203.0.113.3", 300),
    ]))

    expect digest_until(6).stdout.contains("""
      SENDERS
        Sender             Messages  Failed     Rate
        Office                1,010      10    1.00%
        News                     40      40  100.00%  misconfigured
        Billing                   0       0        -
        Likely forwarding         8       2   25.00%
        Unknown senders         300     300  100.00%
        Total                 1,358     352   25.93%
      """)
  })
}

test "dmarc=pass in a receiver's comment doesn't clear a failing service" with scenarios {
  mailer = "pass mailer.example"
  overruled = "local_policy"
  report = report_xml(5, [
    passing("192.0.2.10", 455),
    record("198.51.100.20", 850, mailer, mailer, reason: overruled, comment: "arc=fail dmarc=pass"),
    record("203.0.113.9", 4, mailer, mailer, reason: overruled, comment: "dmarc=pass;ARC=Pass"),
  ])

  expect_digest(office_list.adding([newsletter_by_domain]), [report], 1, """
    example.com: 1,309 messages in 1 report, 2027-01-05

    ADVICE AS OF 2027-01-06
      Your policy is p=none; sp=none.
      Don't tighten yet:
      - Newsletter fails 100.00% overall and 100.00% in its latest week. You allow 1.00%.
      Bear in mind:
      - 4 messages failed after likely forwarding.

    SENDERS
      Sender             Messages  Failed     Rate
      Office                  455       0    0.00%
      Newsletter              850     850  100.00%  misconfigured
      Likely forwarding         4       4  100.00%
      Unknown senders           0       0        -
      Total                 1,309     854   65.25%

    WHAT TO FIX
      Newsletter: 850 of 850 messages failed, must be fixed first
        850 messages from 198.51.100.20, last on 2027-01-05
          DKIM passes only for mailer.example. Have the service sign as example.com.
          SPF passes only for mailer.example. Give the service a bounce address in example.com.

    LIKELY FORWARDING
      Network         Messages  Failed     Rate  Last seen   Main finding
      203.0.113.0/24         4       4  100.00%  2027-01-05  DKIM passes only for mailer.example, SPF passes only for mailer.example

    FAILURES BY WEEK
      Week of     Messages  Your services   Forwarding  Unknown
      2027-01-04     1,309   850 (65.14%)  4 (100.00%)        0

    GAPS IN REPORTING
      None

    """)
}

fn scattered_reports() -> List<Text> {
  [
    report_xml(4, [
      passing("192.0.2.10", 400),
      record("10.0.1.7", 20, "pass helpdesk.example h1", "pass bounce.helpdesk.example"),
      record("10.0.2.7", 9, "pass nothelpdesk.example"),
    ]),
    report_xml(5, [
      record("10.0.3.7", 30, "pass relay.example, pass HelpDesk.example.", "", "dkim"),
      record(
        "10.0.4.7",
        60,
        "pass crm.example x, pass example.com CRM1",
        "pass crm.example",
        "dkim",
      ),
      record("10.0.5.7", 9, "fail helpdesk.example", "pass bounce.helpdesk.example"),
      record("10.0.6.7", 4, "pass helpdesk.example", reason: "forwarded"),
      passing("10.0.7.7", 3),
    ]),
  ]
}

test "mail that's scattered over networks is offered under what it signs as" with scenarios {
  expect_digest(office_list, scattered_reports(), 0, """
    example.com: 535 messages in 2 reports, 2027-01-04 to 2027-01-05

    ADVICE AS OF 2027-01-06
      Your policy is p=none; sp=none.
      Ready to tighten it to p=quarantine; sp=quarantine.
      Bear in mind:
      - 4 messages failed after likely forwarding.
      - 68 messages from unknown senders failed. Check that none is yours.

    SENDERS
      Sender             Messages  Failed    Rate
      Office                  400       0   0.00%
      Likely forwarding        64       4   6.25%
      Unknown senders          71      68  95.78%
      Total                   535      72  13.46%

    SENDERS YOU COULD LIST
      Sender                          Messages  Failed     Rate  Last seen
      domain helpdesk.example               50      50  100.00%  2027-01-05
      domain bounce.helpdesk.example         9       9  100.00%  2027-01-05
      domain nothelpdesk.example             9       9  100.00%  2027-01-04
      selector crm1                         60       0    0.00%  2027-01-05

    LIKELY FORWARDING
      Network      Messages  Failed     Rate  Last seen   Main finding
      10.0.6.0/24         4       4  100.00%  2027-01-05  DKIM passes only for helpdesk.example, SPF has no pass
      10.0.4.0/24        60       0    0.00%  2027-01-05  DKIM passes, SPF passes only for crm.example

    UNKNOWN SENDERS
      Network      Messages  Failed     Rate  Last seen   Main finding
      10.0.3.0/24        30      30  100.00%  2027-01-05  DKIM passes only for relay.example and 1 other domain, SPF has no pass
      10.0.1.0/24        20      20  100.00%  2027-01-04  DKIM passes only for helpdesk.example, SPF passes only for bounce.helpdesk.example
      10.0.2.0/24         9       9  100.00%  2027-01-04  DKIM passes only for nothelpdesk.example, SPF has no pass
      10.0.5.0/24         9       9  100.00%  2027-01-05  DKIM has no pass, SPF passes only for bounce.helpdesk.example
      10.0.7.0/24         3       0    0.00%  2027-01-05  DKIM passes, SPF passes

    FAILURES BY WEEK
      Week of     Messages  Your services  Forwarding      Unknown
      2027-01-04       535              0   4 (6.25%)  68 (95.78%)

    GAPS IN REPORTING
      None

    """)
}

test "once that's listed, the mail is a service's, and its failures hold the advice back"
    with scenarios {
  expect_digest(signers_list, scattered_reports(), 1, """
    example.com: 535 messages in 2 reports, 2027-01-04 to 2027-01-05

    ADVICE AS OF 2027-01-06
      Your policy is p=none; sp=none.
      Don't tighten yet:
      - Helpdesk fails 100.00% overall and 100.00% in its latest week. You allow 1.00%.
      Bear in mind:
      - 4 messages failed after likely forwarding.
      - 9 messages from unknown senders failed. Check that none is yours.

    SENDERS
      Sender             Messages  Failed     Rate
      Office                  400       0    0.00%
      Helpdesk                 59      59  100.00%  misconfigured
      CRM                      60       0    0.00%
      Likely forwarding         4       4  100.00%
      Unknown senders          12       9   75.00%
      Total                   535      72   13.46%

    WHAT TO FIX
      Helpdesk: 59 of 59 messages failed, must be fixed first
        30 messages from 10.0.3.7, last on 2027-01-05
          DKIM passes only for relay.example and 1 other domain. Have the service sign as example.com.
          SPF has no pass. Give the service a bounce address in example.com.
        20 messages from 10.0.1.7, last on 2027-01-04
          DKIM passes only for helpdesk.example. Have the service sign as example.com.
          SPF passes only for bounce.helpdesk.example. Give the service a bounce address in example.com.
        9 messages from 10.0.5.7, last on 2027-01-05
          DKIM has no pass. Have the service sign as example.com.
          SPF passes only for bounce.helpdesk.example. Give the service a bounce address in example.com.

    SENDERS YOU COULD LIST
      Sender                      Messages  Failed     Rate  Last seen
      domain nothelpdesk.example         9       9  100.00%  2027-01-04

    LIKELY FORWARDING
      Network      Messages  Failed     Rate  Last seen   Main finding
      10.0.6.0/24         4       4  100.00%  2027-01-05  DKIM passes only for helpdesk.example, SPF has no pass

    UNKNOWN SENDERS
      Network      Messages  Failed     Rate  Last seen   Main finding
      10.0.2.0/24         9       9  100.00%  2027-01-04  DKIM passes only for nothelpdesk.example, SPF has no pass
      10.0.7.0/24         3       0    0.00%  2027-01-05  DKIM passes, SPF passes

    FAILURES BY WEEK
      Week of     Messages  Your services   Forwarding     Unknown
      2027-01-04       535    59 (11.37%)  4 (100.00%)  9 (75.00%)

    GAPS IN REPORTING
      None

    """)
}

test "an address outranks a selector, then a signature, then SPF, then labels, then the order"
    with scenarios {
  list = office_list.adding([
    SampleService { name: "Cloud", domains: ["cloud.example"] },
    SampleService { name: "Helpdesk", domains: ["Helpdesk.Example."] },
    SampleService {
      name: "Billing",
      domains: ["billing.cloud.example", "em1.example.com"],
      selectors: ["bill"],
    },
    SampleService { name: "CRM", selectors: ["crm1"] },
  ])

  own = "pass example.com"
  report = report_xml(5, [
    record("192.0.2.10", 1, "{own} crm1", "", "dkim"),
    record("10.0.1.7", 2, "pass cloud.example, pass mail.example.com crm1", "", "dkim"),
    record("10.0.2.7", 4, "{own}, pass helpdesk.example", "pass billing.cloud.example", "dkim"),
    record("10.0.3.7", 8, "{own}, pass cloud.example, pass eu.billing.cloud.example", "", "dkim"),
    record("10.0.4.7", 16, "{own}, pass a.b.helpdesk.example, pass cloud.example", "", "dkim"),
    record("10.0.5.7", 32, "{own}, fail example.com crm1", "pass em1.example.com", "dkim spf"),
    record("10.0.6.7", 64, "{own}, pass cloud.example crm1", "", "dkim"),
    record("10.0.7.7", 128, "{own} crm1, {own} bill", "", "dkim"),
  ])

  expect_digest(list, [report], 0, """
    example.com: 255 messages in 1 report, 2027-01-05

    ADVICE AS OF 2027-01-06
      Your policy is p=none; sp=none.
      Ready to tighten it to p=quarantine; sp=quarantine.

    SENDERS
      Sender             Messages  Failed   Rate
      Office                    1       0  0.00%
      Cloud                    80       0  0.00%
      Helpdesk                  4       0  0.00%
      Billing                 168       0  0.00%
      CRM                       2       0  0.00%
      Likely forwarding         0       0      -
      Unknown senders           0       0      -
      Total                   255       0  0.00%

    FAILURES BY WEEK
      Week of     Messages  Your services  Forwarding  Unknown
      2027-01-04       255              0           0        0

    GAPS IN REPORTING
      None

    """)
}

test "mail that names a service only gets a caution, if it's old or no newer than the service's own"
    with scenarios {
  reports = [
    report_xml(in_2026(12, 30), [record("10.0.1.7", 1, spf: "softfail bounce.helpdesk.example")]),
    report_xml(4, [
      passing("192.0.2.10", 400),
      record("10.0.2.7", 60, "pass example.com crm1", credited: "dkim"),
      record("10.0.3.7", 40, "fail example.com crm1"),
    ]),
    report_xml(5, [
      record("10.0.4.7", 5, "fail other.example crm1"),
      record("10.0.5.7", 2, "fail example.com crm1", reason: "mailing_list"),
    ]),
  ]

  expect_digest(signers_list, reports, 0, """
    example.com: 508 messages in 3 reports, 2026-12-30 to 2027-01-05

    ADVICE AS OF 2027-01-06
      Your policy is p=none; sp=none.
      Ready to tighten it to p=quarantine; sp=quarantine.
      Bear in mind:
      - Helpdesk sent nothing that was reported, so it's untested.
      - Helpdesk is named, without proof, by 1 failed message.
      - CRM is named, without proof, by 40 failed messages.
      - 2 messages failed after likely forwarding.
      - 46 messages from unknown senders failed. Check that none is yours.

    SENDERS
      Sender             Messages  Failed     Rate
      Office                  400       0    0.00%
      Helpdesk                  0       0        -
      CRM                      60       0    0.00%
      Likely forwarding         2       2  100.00%
      Unknown senders          46      46  100.00%
      Total                   508      48    9.45%

    LIKELY FORWARDING
      Network      Messages  Failed     Rate  Last seen   Main finding
      10.0.5.0/24         2       2  100.00%  2027-01-05  DKIM fails for example.com, SPF has no pass

    UNKNOWN SENDERS
      Network      Messages  Failed     Rate  Last seen   Main finding
      10.0.3.0/24        40      40  100.00%  2027-01-04  DKIM fails for example.com, SPF has no pass
      10.0.4.0/24         5       5  100.00%  2027-01-05  DKIM has no pass, SPF has no pass
      10.0.1.0/24         1       1  100.00%  2026-12-30  DKIM has no pass, SPF has no pass

    FAILURES BY WEEK
      Week of     Messages  Your services   Forwarding       Unknown
      2027-01-04       507              0  2 (100.00%)  45 (100.00%)
      2026-12-28         1              0            0   1 (100.00%)

    GAPS IN REPORTING
      No reports at all for 4 days:
        2026-12-31 to 2027-01-03

    """)
}

test "if the newest mail that names a service is recent and fails, the advice is to wait"
    with scenarios {
  reports = [
    report_xml(in_2026(12, 31), [record("10.0.1.7", 1, spf: "softfail bounce.helpdesk.example")]),
    report_xml(4, [
      passing("192.0.2.10", 400),
      record("10.0.2.7", 60, "pass example.com crm1", credited: "dkim"),
    ]),
    report_xml(5, [record("10.0.3.7", 40, "fail example.com crm1", "pass crm.example")]),
  ]

  expect_digest(signers_list, reports, 1, """
    example.com: 501 messages in 3 reports, 2026-12-31 to 2027-01-05

    ADVICE AS OF 2027-01-06
      Your policy is p=none; sp=none.
      Don't tighten yet:
      - The newest mail that names Helpdesk can't be verified. Check its keys.
      - The newest mail that names CRM can't be verified. Check its keys.
      Bear in mind:
      - Helpdesk sent nothing that was reported, so it's untested.
      - Helpdesk is named, without proof, by 1 failed message.
      - CRM is named, without proof, by 40 failed messages.
      - 41 messages from unknown senders failed. Check that none is yours.

    SENDERS
      Sender             Messages  Failed     Rate
      Office                  400       0    0.00%
      Helpdesk                  0       0        -
      CRM                      60       0    0.00%
      Likely forwarding         0       0        -
      Unknown senders          41      41  100.00%
      Total                   501      41    8.19%

    SENDERS YOU COULD LIST
      Sender              Messages  Failed     Rate  Last seen
      domain crm.example        40      40  100.00%  2027-01-05

    UNKNOWN SENDERS
      Network      Messages  Failed     Rate  Last seen   Main finding
      10.0.3.0/24        40      40  100.00%  2027-01-05  DKIM fails for example.com, SPF passes only for crm.example
      10.0.1.0/24         1       1  100.00%  2026-12-31  DKIM has no pass, SPF has no pass

    FAILURES BY WEEK
      Week of     Messages  Your services  Forwarding       Unknown
      2027-01-04       500              0           0  40 (100.00%)
      2026-12-28         1              0           0   1 (100.00%)

    GAPS IN REPORTING
      No reports at all for 3 days:
        2027-01-01 to 2027-01-03

    """)
}

test "networks that tie keep the report's order, and senders that tie go by name" with scenarios {
  rows = [
    passing("192.0.2.10", 400),
    record("203.0.113.9", 30, "pass z.example"),
    record("198.51.100.9", 30, "pass a.example"),
    record("2001:db8:7:1::1", 25),
    record("2001:db8:7:2::1", 15),
  ]

  small = List.filled_by(8, i => record("10.0.{i + 1}.1", 8 - i))

  expect_digest(office_list, [report_xml(5, rows + small)], 0, """
    example.com: 536 messages in 1 report, 2027-01-05

    ADVICE AS OF 2027-01-06
      Your policy is p=none; sp=none.
      Ready to tighten it to p=quarantine; sp=quarantine.
      Bear in mind:
      - 136 messages from unknown senders failed. Check that none is yours.

    SENDERS
      Sender             Messages  Failed     Rate
      Office                  400       0    0.00%
      Likely forwarding         0       0        -
      Unknown senders         136     136  100.00%
      Total                   536     136   25.38%

    SENDERS YOU COULD LIST
      Sender            Messages  Failed     Rate  Last seen
      domain a.example        30      30  100.00%  2027-01-05
      domain z.example        30      30  100.00%  2027-01-05

    UNKNOWN SENDERS
      Network          Messages  Failed     Rate  Last seen   Main finding
      2001:db8:7::/48        40      40  100.00%  2027-01-05  DKIM has no pass, SPF has no pass
      203.0.113.0/24         30      30  100.00%  2027-01-05  DKIM passes only for z.example, SPF has no pass
      198.51.100.0/24        30      30  100.00%  2027-01-05  DKIM passes only for a.example, SPF has no pass
      10.0.1.0/24             8       8  100.00%  2027-01-05  DKIM has no pass, SPF has no pass
      10.0.2.0/24             7       7  100.00%  2027-01-05  DKIM has no pass, SPF has no pass
      10.0.3.0/24             6       6  100.00%  2027-01-05  DKIM has no pass, SPF has no pass
      10.0.4.0/24             5       5  100.00%  2027-01-05  DKIM has no pass, SPF has no pass
      10.0.5.0/24             4       4  100.00%  2027-01-05  DKIM has no pass, SPF has no pass
      10.0.6.0/24             3       3  100.00%  2027-01-05  DKIM has no pass, SPF has no pass
      10.0.7.0/24             2       2  100.00%  2027-01-05  DKIM has no pass, SPF has no pass
      and 1 more, which --all lists

    FAILURES BY WEEK
      Week of     Messages  Your services  Forwarding        Unknown
      2027-01-04       536              0           0  136 (100.00%)

    GAPS IN REPORTING
      None

    """)
}
