// These tests run the real main, and the real Go code, on a simulated machine.
import server/scenarios { CommandResult, run_command, start_command, write_file }
import ./command/harness { digest_until, expect_digest, section, with_tool }
import ./lists {
  SampleList, SampleService, newsletter, newsletter_address, newsletter_by_domain, office,
  office_list,
}
import ./samples { in_2026, passing, record, report_xml }

test "a long list is cut short unless --all is given" with scenarios {
  with_tool(() => {
    write_file(
      "reports/b.xml",
      report_xml(6, List.filled_by(11, i => record("10.0.{i}.1", 20 - i))),
    )
    brief = digest_until(6).stdout
    expect brief.contains("10.0.9.0/24") and not brief.contains("10.0.10.0/24")
    expect digest_until(6, "--all").stdout.contains("10.0.10.0/24")
  })
}

test "ten senders that could be listed are shown, unless --all is given" with scenarios {
  with_tool(() => {
    rows = List.filled_by(11, i => record("10.0.0.1", 20 - i, "pass example.com s{i}"))
    write_file("reports/b.xml", report_xml(6, rows))
    brief = section(digest_until(6).stdout, "SENDERS YOU COULD LIST")
    expect brief[10].starts_with("selector s9 ") and brief[11] == "and 1 more, which --all lists"
    whole = section(digest_until(6, "--all").stdout, "SENDERS YOU COULD LIST")
    expect whole.size == 12 and whole[11].starts_with("selector s10 ")
  })
}

test "a report can't send control characters to the terminal" with scenarios {
  with_tool(() => {
    write_file("reports/b.xml", report_xml(5, [], domain: "a\u{9b}2J\nREADY"))
    expect digest_until(6).stdout.contains("can't be \"a\u{fffd}2J\u{fffd}READY\"")
  })
}

test "a selector can't send control characters to the terminal" with scenarios {
  with_tool(() => {
    row = record("10.0.0.1", 1, "pass example.com a\u{9b}2j\nready")
    write_file("reports/b.xml", report_xml(6, [row]))
    expect digest_until(6).stdout.contains("\n  selector a\u{fffd}2j\u{fffd}ready  ")
  })
}

test "a mistake in the command exits with 2" with scenarios {
  (arguments, message) = each(
    ("none.json reports", "none.json: no such file or folder"),
    ("list.json none", "none: no such file or folder"),
    ("empty.json reports", `empty.json: "domain": is needed`),
    ("list.json reports --since 2027-01-06 --until 2027-01-05", "--since is after 2027-01-05"),
  )

  with_tool(() => {
    write_file("empty.json", `{}`)
    expect run_command(arguments)
      == CommandResult { exit_code: 2, stderr: "mail-readiness: {message}\n" }
  })
}

test "output that's lost exits with 3" with scenarios {
  with_tool(() => {
    process = start_command("list.json reports")
    process.close_output()
    expect process.wait_for_exit(1m) == 3
  })
}

test "a list is refused if it gives a service a parent domain, or two services one selector"
    with scenarios {
  parent = SampleList { ..office_list, domain: "shop.example.com" }.adding([
    SampleService { name: "Shop", domains: ["example.com"] },
  ])
  twice = office_list.adding([
    SampleService { name: "CRM", selectors: ["crm1"] },
    SampleService { name: "Sales", selectors: ["CRM1"] },
  ])

  (list, message) = each(
    (
      parent,
      "domain example.com can't be listed for Shop, since it's your domain or a parent of it",
    ),
    (twice, "selector crm1 is listed for both CRM and Sales"),
  )

  with_tool(() => {
    write_file("list.json", list.json())
    expect digest_until(6)
      == CommandResult { exit_code: 2, stderr: "mail-readiness: list.json: {message}\n" }
  })
}

fn newsletter_fixed_on(date: Str) -> SampleList {
  office_list.adding([SampleService { ..newsletter, fixed_on: date }])
}

test "a list is refused if a fixed_on isn't a real date" with scenarios {
  with_tool(() => {
    write_file("list.json", newsletter_fixed_on("2027-02-30").json())
    expect digest_until(6) == CommandResult {
      exit_code: 2,
      stderr: "mail-readiness: list.json: \"services[1].fixed_on\": must be a date, such as 2026-01-02\n",
    }
  })
}

fn signed_by_mailer(count: Int) -> Text {
  record(newsletter_address, count, "pass mailer.example", "pass mailer.example")
}

test "a service's failures before its fix get their own line, and hold nothing back"
    with scenarios {
  by_spf_alone = record(newsletter_address, 50, spf: "pass example.com", credited: "spf")
  reports = [
    report_xml(3, [passing("192.0.2.1", 100), signed_by_mailer(800), by_spf_alone]),
    report_xml(4, [passing("192.0.2.1", 100), passing(newsletter_address, 300)]),
    report_xml(5, [passing("192.0.2.1", 100), passing(newsletter_address, 200)]),
  ]

  list = SampleList { ..newsletter_fixed_on("2027-01-04"), min_days: 3 }
  expect_digest(list, reports, 0, """
    example.com: 1,650 messages in 3 reports, 2027-01-03 to 2027-01-05

    ADVICE AS OF 2027-01-06
      Your policy is p=none; sp=none.
      Ready to tighten it to p=quarantine; sp=quarantine.

    SENDERS
      Sender                        Messages  Failed    Rate
      Office                             300       0   0.00%
      Newsletter                         500       0   0.00%
      Newsletter before 2027-01-04       850     800  94.12%
      Likely forwarding                    0       0       -
      Unknown senders                      0       0       -
      Total                            1,650     800  48.49%

    FAILURES BY WEEK
      Week of     Messages  Your services  Forwarding  Unknown
      2027-01-04       700              0           0        0
      2026-12-28       950   800 (84.22%)           0        0

    GAPS IN REPORTING
      None

    """)
}

test "its passes before the fix don't make up for its failures since" with scenarios {
  reports = [
    report_xml(3, [passing(newsletter_address, 9000), signed_by_mailer(20)]),
    report_xml(4, [
      passing("192.0.2.1", 100),
      passing(newsletter_address, 97),
      record(newsletter_address, 3, "fail example.com"),
    ]),
    report_xml(5, [passing(newsletter_address, 100)]),
  ]

  expect_digest(newsletter_fixed_on("2027-01-04"), reports, 1, """
    example.com: 9,320 messages in 3 reports, 2027-01-03 to 2027-01-05

    ADVICE AS OF 2027-01-06
      Your policy is p=none; sp=none.
      Don't tighten yet:
      - Newsletter fails 1.50% overall and 1.50% in its latest week. You allow 1.00%.

    SENDERS
      Sender                        Messages  Failed   Rate
      Office                             100       0  0.00%
      Newsletter                         200       3  1.50%  misconfigured
      Newsletter before 2027-01-04     9,020      20  0.23%
      Likely forwarding                    0       0      -
      Unknown senders                      0       0      -
      Total                            9,320      23  0.25%

    WHAT TO FIX
      Newsletter: 3 of 200 messages failed, must be fixed first
        3 messages from 198.51.100.20, last on 2027-01-04
          DKIM fails for example.com. Check the key in your DNS, and that nothing edits signed mail.
          SPF has no pass. Give the service a bounce address in example.com.

    FAILURES BY WEEK
      Week of     Messages  Your services  Forwarding  Unknown
      2027-01-04       300      3 (1.00%)           0        0
      2026-12-28     9,020     20 (0.23%)           0        0

    GAPS IN REPORTING
      None

    """)
}

test "one service's fix doesn't excuse another's failures" with scenarios {
  list = SampleList { min_days: 1, services: [newsletter, office] }.with_fixed_on(
    "Newsletter",
    "2027-01-05",
  )
  reports = [
    report_xml(4, [record("192.0.2.1", 10, "fail example.com"), signed_by_mailer(400)]),
    report_xml(5, [
      passing("192.0.2.1", 90),
      passing(newsletter_address, 99),
      record(newsletter_address, 1, "fail example.com"),
    ]),
  ]

  expect_digest(list, reports, 1, """
    example.com: 600 messages in 2 reports, 2027-01-04 to 2027-01-05

    ADVICE AS OF 2027-01-06
      Your policy is p=none; sp=none.
      Don't tighten yet:
      - Office fails 10.00% overall and 10.00% in its latest week. You allow 1.00%.

    SENDERS
      Sender                        Messages  Failed     Rate
      Newsletter                         100       1    1.00%
      Newsletter before 2027-01-05       400     400  100.00%
      Office                             100      10   10.00%  misconfigured
      Likely forwarding                    0       0        -
      Unknown senders                      0       0        -
      Total                              600     411   68.50%

    WHAT TO FIX
      Office: 10 of 100 messages failed, must be fixed first
        10 messages from 192.0.2.1, last on 2027-01-04
          DKIM fails for example.com. Check the key in your DNS, and that nothing edits signed mail.
          SPF has no pass. Give the service a bounce address in example.com.
      Newsletter: 1 of 100 messages failed, within your allowance
        1 message from 198.51.100.20, last on 2027-01-05
          DKIM fails for example.com. Check the key in your DNS, and that nothing edits signed mail.
          SPF has no pass. Give the service a bounce address in example.com.

    FAILURES BY WEEK
      Week of     Messages  Your services  Forwarding  Unknown
      2027-01-04       600   411 (68.50%)           0        0

    GAPS IN REPORTING
      None

    """)
}

test "a weekly report that spans the fix counts as after it" with scenarios {
  helpdesk = SampleService {
    name: "Helpdesk",
    domains: ["helpdesk.example"],
    fixed_on: "2027-01-02",
  }

  list = SampleList { min_days: 1, services: [helpdesk] }
  reports = [
    report_xml(in_2026(12, 29), [record("10.0.1.7", 70, "pass helpdesk.example")], length: 7),
    report_xml(
      5,
      [
        record("10.0.1.7", 30, "pass helpdesk.example"),
        record("10.0.1.7", 40, "pass helpdesk.example, pass example.com hd1", credited: "dkim"),
      ],
      length: 7,
    ),
  ]

  expect_digest(list, reports, 1, """
    example.com: 140 messages in 2 reports, 2026-12-29 to 2027-01-05

    ADVICE AS OF 2027-01-06
      Your policy is p=none; sp=none.
      Don't tighten yet:
      - Helpdesk fails 42.86% overall and 42.86% in its latest week. You allow 1.00%.

    SENDERS
      Sender                      Messages  Failed     Rate
      Helpdesk                          70      30   42.86%  misconfigured
      Helpdesk before 2027-01-02        70      70  100.00%
      Likely forwarding                  0       0        -
      Unknown senders                    0       0        -
      Total                            140     100   71.43%

    WHAT TO FIX
      Helpdesk: 30 of 70 messages failed, must be fixed first
        30 messages from 10.0.1.7, last on 2027-01-05
          DKIM passes only for helpdesk.example. Have the service sign as example.com.
          SPF has no pass. Give the service a bounce address in example.com.

    FAILURES BY WEEK
      Week of     Messages  Your services  Forwarding  Unknown
      2027-01-04        70    30 (42.86%)           0        0
      2026-12-28        70   70 (100.00%)           0        0

    FAILURE RATE BY SERVICE
      Service   Earlier  Latest week
      Helpdesk  100.00%       42.86%  better

    GAPS IN REPORTING
      None

    """)
}

test "--since chooses the reports first, and a line with no earlier mail is left out"
    with scenarios {
  list = newsletter_fixed_on("2027-01-03").with_fixed_on("Office", "2027-01-05")
  reports = [
    report_xml(2, [record("192.0.2.1", 500, "fail example.com"), signed_by_mailer(500)]),
    report_xml(4, [record("192.0.2.1", 5, "fail example.com"), passing(newsletter_address, 60)]),
    report_xml(5, [passing("192.0.2.1", 80), passing(newsletter_address, 40)]),
  ]

  expect_digest(
    list,
    reports,
    0,
    """
      example.com: 185 messages in 2 reports, 2027-01-04 to 2027-01-05

      ADVICE AS OF 2027-01-06
        Your policy is p=none; sp=none.
        Ready to tighten it to p=quarantine; sp=quarantine.

      SENDERS
        Sender                    Messages  Failed     Rate
        Office                          80       0    0.00%
        Office before 2027-01-05         5       5  100.00%
        Newsletter                     100       0    0.00%
        Likely forwarding                0       0        -
        Unknown senders                  0       0        -
        Total                          185       5    2.71%

      FAILURES BY WEEK
        Week of     Messages  Your services  Forwarding  Unknown
        2027-01-04       185      5 (2.71%)           0        0

      GAPS IN REPORTING
        None

      NOT COUNTED
        1 report dated before 2027-01-04 or after 2027-01-06

      """,
    "--since 2027-01-04",
  )
}

test "a fixed service has to meet the allowance in its latest week too" with scenarios {
  list =
    SampleList { min_days: 1, services: [newsletter] }.with_fixed_on("Newsletter", "2026-12-26")
  reports = [
    report_xml(in_2026(12, 25), [signed_by_mailer(500)]),
    report_xml(in_2026(12, 26), [passing(newsletter_address, 1900)]),
    report_xml(5, [
      passing(newsletter_address, 98),
      record(newsletter_address, 2, "fail example.com"),
    ]),
  ]

  expect_digest(list, reports, 1, """
    example.com: 2,500 messages in 3 reports, 2026-12-25 to 2027-01-05

    ADVICE AS OF 2027-01-06
      Your policy is p=none; sp=none.
      Don't tighten yet:
      - Newsletter fails 0.10% overall and 2.00% in its latest week. You allow 1.00%.

    SENDERS
      Sender                        Messages  Failed     Rate
      Newsletter                       2,000       2    0.10%  misconfigured
      Newsletter before 2026-12-26       500     500  100.00%
      Likely forwarding                    0       0        -
      Unknown senders                      0       0        -
      Total                            2,500     502   20.08%

    WHAT TO FIX
      Newsletter: 2 of 2,000 messages failed, must be fixed first
        2 messages from 198.51.100.20, last on 2027-01-05
          DKIM fails for example.com. Check the key in your DNS, and that nothing edits signed mail.
          SPF has no pass. Give the service a bounce address in example.com.

    FAILURES BY WEEK
      Week of     Messages  Your services  Forwarding  Unknown
      2027-01-04       100      2 (2.00%)           0        0
      2026-12-21     2,400   500 (20.84%)           0        0

    FAILURE RATE BY SERVICE
      Service     Earlier  Latest week
      Newsletter   20.84%        2.00%  better

    GAPS IN REPORTING
      No reports at all for 9 days:
        2026-12-27 to 2027-01-04

    """)
}

test "a failing service with no mail since its fix holds the advice back" with scenarios {
  reports = [report_xml(5, [passing("192.0.2.1", 100), signed_by_mailer(800)])]
  expect_digest(newsletter_fixed_on("2027-01-06"), reports, 1, """
    example.com: 900 messages in 1 report, 2027-01-05

    ADVICE AS OF 2027-01-06
      Your policy is p=none; sp=none.
      Don't tighten yet:
      - Newsletter failed more than you allow before 2027-01-06, and no mail since shows that it's fixed.

    SENDERS
      Sender                        Messages  Failed     Rate
      Office                             100       0    0.00%
      Newsletter                           0       0        -
      Newsletter before 2027-01-06       800     800  100.00%
      Likely forwarding                    0       0        -
      Unknown senders                      0       0        -
      Total                              900     800   88.89%

    FAILURES BY WEEK
      Week of     Messages  Your services  Forwarding  Unknown
      2027-01-04       900   800 (88.89%)           0        0

    GAPS IN REPORTING
      None

    """)
}

test "unsigned mail isn't blamed on a key, and a HELO result doesn't hide the bounce address"
    with scenarios {
  row = record(
    "203.0.113.9",
    12,
    "none example.com",
    "fail mx.example.com helo, pass shop.example mfrom",
  )
  list = SampleList { min_days: 1, services: [newsletter_by_domain] }
  expect_digest(list, [report_xml(5, [row])], 1, """
    example.com: 12 messages in 1 report, 2027-01-05

    ADVICE AS OF 2027-01-06
      Your policy is p=none; sp=none.
      Don't tighten yet:
      - No mail came from any of your services. Check their ranges, domains and selectors.
      Bear in mind:
      - Newsletter sent nothing that was reported, so it's untested.
      - 12 messages from unknown senders failed. Check that none is yours.

    SENDERS
      Sender             Messages  Failed     Rate
      Newsletter                0       0        -
      Likely forwarding         0       0        -
      Unknown senders          12      12  100.00%
      Total                    12      12  100.00%

    SENDERS YOU COULD LIST
      Sender               Messages  Failed     Rate  Last seen
      domain shop.example        12      12  100.00%  2027-01-05

    UNKNOWN SENDERS
      Network         Messages  Failed     Rate  Last seen   Main finding
      203.0.113.0/24        12      12  100.00%  2027-01-05  DKIM has no pass, SPF passes only for shop.example

    FAILURES BY WEEK
      Week of     Messages  Your services  Forwarding       Unknown
      2027-01-04        12              0           0  12 (100.00%)

    GAPS IN REPORTING
      None

    """)
}

test "a broken key is named, even while SPF passes" with scenarios {
  own = "pass example.com"
  report = report_xml(5, [
    record("192.0.2.10", 20, "pass mailer.example", own, "spf"),
    record("192.0.2.10", 455, "fail example.com", own, "spf"),
    record("192.0.2.10", 30, "", own, "spf"),
    record("192.0.2.11", 10, "None example.com", own, "spf"),
  ])

  expect_digest(office_list, [report], 0, """
    example.com: 515 messages in 1 report, 2027-01-05

    ADVICE AS OF 2027-01-06
      Your policy is p=none; sp=none.
      Ready to tighten it to p=quarantine; sp=quarantine.

    SENDERS
      Sender             Messages  Failed   Rate
      Office                  515       0  0.00%
      Likely forwarding         0       0      -
      Unknown senders           0       0      -
      Total                   515       0  0.00%

    WHAT TO FIX
      Office: 0 of 515 messages failed, within your allowance
        455 messages passed by SPF alone, and would fail if forwarded
          DKIM fails for example.com. Check the key in your DNS, and that nothing edits signed mail.
        40 messages passed by SPF alone, and would fail if forwarded
          DKIM has no pass. Have the service sign as example.com.
        20 messages passed by SPF alone, and would fail if forwarded
          DKIM passes only for mailer.example. Have the service sign as example.com.

    FAILURES BY WEEK
      Week of     Messages  Your services  Forwarding  Unknown
      2027-01-04       515              0           0        0

    GAPS IN REPORTING
      None

    """)
}

test "each failure gets the remedy that would mend it" with scenarios {
  mailer = "pass mailer.example"
  several =
    "{mailer}, pass cloud.example, pass Mailer.example, pass relay.example, fail old.example"
  report = report_xml(5, [
    record(newsletter_address, 850, "none example.com", "none mx.example.com helo, {mailer} mfrom"),
    record(newsletter_address, 60, several, "pass mx.example.com HELO, {mailer}"),
    record(newsletter_address, 7, "{mailer}, {mailer}", "none mx.example.com helo"),
    record(newsletter_address, 83, mailer, "pass mx.example.com helo, {mailer}", "spf"),
  ])

  list = SampleList { min_days: 1, services: [newsletter] }
  expect_digest(list, [report], 1, """
    example.com: 1,000 messages in 1 report, 2027-01-05

    ADVICE AS OF 2027-01-06
      Your policy is p=none; sp=none.
      Don't tighten yet:
      - Newsletter fails 91.70% overall and 91.70% in its latest week. You allow 1.00%.

    SENDERS
      Sender             Messages  Failed    Rate
      Newsletter            1,000     917  91.70%  misconfigured
      Likely forwarding         0       0       -
      Unknown senders           0       0       -
      Total                 1,000     917  91.70%

    WHAT TO FIX
      Newsletter: 917 of 1,000 messages failed, must be fixed first
        850 messages from 198.51.100.20, last on 2027-01-05
          DKIM has no pass. Have the service sign as example.com.
          SPF passes only for mailer.example. Give the service a bounce address in example.com.
        60 messages from 198.51.100.20, last on 2027-01-05
          DKIM passes only for mailer.example and 2 other domains. Have the service sign as example.com.
          SPF passes only for mailer.example. Give the service a bounce address in example.com.
        7 messages from 198.51.100.20, last on 2027-01-05
          DKIM passes only for mailer.example. Have the service sign as example.com.
          SPF fails for mx.example.com. Check that its SPF record is valid and lists the service.
        83 messages passed by SPF alone, and would fail if forwarded
          DKIM passes only for mailer.example. Have the service sign as example.com.

    FAILURES BY WEEK
      Week of     Messages  Your services  Forwarding  Unknown
      2027-01-04     1,000   917 (91.70%)           0        0

    GAPS IN REPORTING
      None

    """)
}
