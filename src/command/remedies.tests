// How failures are described, and what the owner is told to do about them.
import server/scenarios
import ../lists { SampleList, newsletter, newsletter_address, newsletter_by_domain, office_list }
import ../samples { in_2026, passing, record, report_xml }
import ./harness { expect_digest }

test "unsigned mail isn't blamed on a key, and a HELO result doesn't hide the bounce address"
    with scenarios {
  row = record(
    "203.0.113.9",
    12,
    "none example.com",
    "fail mx.example.com helo, pass shop.example mfrom",
  )
  list = SampleList { min_days: 1, services: [newsletter_by_domain] }
  expect_digest(list, [report_xml(5, [row])], 1, """
    example.com: 12 messages in 1 report, 2027-01-05

    ADVICE AS OF 2027-01-06
      Your policy is p=none; sp=none.
      Don't tighten yet:
      - No mail came from any of your services. Check their ranges, domains and selectors.
      Bear in mind:
      - Newsletter sent nothing that was reported, so it's untested.
      - 12 messages from unknown senders failed. Check that none is yours.

    SENDERS
      Sender             Messages  Failed     Rate
      Newsletter                0       0        -
      Likely forwarding         0       0        -
      Unknown senders          12      12  100.00%
      Total                    12      12  100.00%

    SENDERS YOU COULD LIST
      Sender               Messages  Failed     Rate  Last seen
      domain shop.example        12      12  100.00%  2027-01-05

    UNKNOWN SENDERS
      Network         Messages  Failed     Rate  Last seen   Main finding
      203.0.113.0/24        12      12  100.00%  2027-01-05  DKIM has no pass, SPF passes only for shop.example

    FAILURES BY WEEK
      Week of     Messages  Your services  Forwarding       Unknown
      2027-01-04        12              0           0  12 (100.00%)

    GAPS IN REPORTING
      None

    """)
}

test "a broken key is named, even while SPF passes" with scenarios {
  own = "pass example.com"
  report = report_xml(5, [
    record("192.0.2.10", 20, "pass mailer.example", own, "spf"),
    record("192.0.2.10", 455, "fail example.com", own, "spf"),
    record("192.0.2.10", 30, "", own, "spf"),
    record("192.0.2.11", 10, "None example.com", own, "spf"),
  ])

  expect_digest(office_list, [report], 0, """
    example.com: 515 messages in 1 report, 2027-01-05

    ADVICE AS OF 2027-01-06
      Your policy is p=none; sp=none.
      Ready to tighten it to p=quarantine; sp=quarantine.

    SENDERS
      Sender             Messages  Failed   Rate
      Office                  515       0  0.00%
      Likely forwarding         0       0      -
      Unknown senders           0       0      -
      Total                   515       0  0.00%

    WHAT TO FIX
      Office: 0 of 515 messages failed, within your allowance
        455 messages passed by SPF alone, and would fail if forwarded
          DKIM fails for example.com. Check the key in your DNS, and that nothing edits signed mail.
        40 messages passed by SPF alone, and would fail if forwarded
          DKIM has no pass. Have the service sign as example.com.
        20 messages passed by SPF alone, and would fail if forwarded
          DKIM passes only for mailer.example. Have the service sign as example.com.

    FAILURES BY WEEK
      Week of     Messages  Your services  Forwarding  Unknown
      2027-01-04       515              0           0        0

    GAPS IN REPORTING
      None

    """)
}

test "each failure gets the remedy that would mend it" with scenarios {
  mailer = "pass mailer.example"
  several =
    "{mailer}, pass cloud.example, pass Mailer.example, pass relay.example, fail old.example"
  report = report_xml(5, [
    record(newsletter_address, 850, "none example.com", "none mx.example.com helo, {mailer} mfrom"),
    record(newsletter_address, 60, several, "pass mx.example.com HELO, {mailer}"),
    record(newsletter_address, 7, "{mailer}, {mailer}", "none mx.example.com helo"),
    record(newsletter_address, 83, mailer, "pass mx.example.com helo, {mailer}", "spf"),
  ])

  list = SampleList { min_days: 1, services: [newsletter] }
  expect_digest(list, [report], 1, """
    example.com: 1,000 messages in 1 report, 2027-01-05

    ADVICE AS OF 2027-01-06
      Your policy is p=none; sp=none.
      Don't tighten yet:
      - Newsletter fails 91.70% overall and 91.70% in its latest week. You allow 1.00%.

    SENDERS
      Sender             Messages  Failed    Rate
      Newsletter            1,000     917  91.70%  misconfigured
      Likely forwarding         0       0       -
      Unknown senders           0       0       -
      Total                 1,000     917  91.70%

    WHAT TO FIX
      Newsletter: 917 of 1,000 messages failed, must be fixed first
        850 messages from 198.51.100.20, last on 2027-01-05
          DKIM has no pass. Have the service sign as example.com.
          SPF passes only for mailer.example. Give the service a bounce address in example.com.
        60 messages from 198.51.100.20, last on 2027-01-05
          DKIM passes only for mailer.example and 2 other domains. Have the service sign as example.com.
          SPF passes only for mailer.example. Give the service a bounce address in example.com.
        7 messages from 198.51.100.20, last on 2027-01-05
          DKIM passes only for mailer.example. Have the service sign as example.com.
          SPF fails for mx.example.com. Check that its SPF record is valid and lists the service.
        83 messages passed by SPF alone, and would fail if forwarded
          DKIM passes only for mailer.example. Have the service sign as example.com.

    FAILURES BY WEEK
      Week of     Messages  Your services  Forwarding  Unknown
      2027-01-04     1,000   917 (91.70%)           0        0

    GAPS IN REPORTING
      None

    """)
}

test "a pass that the receiver didn't count, or for another From domain, gets its own remedy"
    with scenarios {
  own = "pass example.com"
  rows = [
    passing("192.0.2.10", 60),
    record("192.0.2.11", 10, own),
    record("192.0.2.12", 20, own),
    record("192.0.2.10", 10, own, own, "dkim spf", from: "other.example"),
  ]

  reports = [
    report_xml(in_2026(12, 29), [passing("192.0.2.10", 900)], policy: "<p>reject</p>"),
    report_xml(5, rows, policy: "<p>reject</p>"),
  ]

  expect_digest(office_list, reports, 1, """
    example.com: 1,000 messages in 2 reports, 2026-12-29 to 2027-01-05

    ADVICE AS OF 2027-01-06
      Your policy is p=reject; sp=reject.
      Failures are already rejected, but:
      - Office fails 4.00% overall and 40.00% in its latest week. You allow 1.00%.

    SENDERS
      Sender             Messages  Failed   Rate
      Office                1,000      40  4.00%  misconfigured
      Likely forwarding         0       0      -
      Unknown senders           0       0      -
      Total                 1,000      40  4.00%

    WHAT TO FIX
      Office: 40 of 1,000 messages failed, must be fixed first
        30 messages from 192.0.2.12 and 1 other address, last on 2027-01-05
          DKIM passes, but the receiver didn't count it. Check that it's for the same domain as the From address.
          SPF has no pass. Give the service a bounce address in example.com.
        10 messages from 192.0.2.10, last on 2027-01-05
          DKIM is for mail from other.example. Check the From address, which isn't in example.com.
          SPF is for mail from other.example. Check the From address, which isn't in example.com.

    FAILURES BY WEEK
      Week of     Messages  Your services  Forwarding  Unknown
      2027-01-04       100    40 (40.00%)           0        0
      2026-12-28       900              0           0        0

    FAILURE RATE BY SERVICE
      Service  Earlier  Latest week
      Office     0.00%       40.00%  worse

    GAPS IN REPORTING
      No reports at all for 6 days:
        2026-12-30 to 2027-01-04

    """)
}

test "under a subdomain's strict policy, the remedies name the From domain itself" with scenarios {
  shop = "shop.example.com"
  parent = "pass example.com"
  strict = "<adkim>s</adkim><aspf>s</aspf><p>quarantine</p>"
  rows = [
    record("192.0.2.10", 20, parent, "pass bounce.example.com", from: shop),
    record("192.0.2.10", 10, from: "eu.{shop}"),
  ]

  list = SampleList { ..office_list, domain: shop, organization: "example.com" }
  reports = [
    report_xml(5, [
      passing("192.0.2.10", 9000),
      record("192.0.2.10", 70, parent, "", "dkim", shop),
    ]),
    report_xml(5, rows, domain: shop, policy: strict),
  ]

  expect_digest(list, reports, 1, """
    shop.example.com: 100 messages in 2 reports, 2027-01-05

    ADVICE AS OF 2027-01-06
      Your policy is p=quarantine; sp=quarantine.
      Don't tighten yet:
      - Office fails 30.00% overall and 30.00% in its latest week. You allow 1.00%.

    SENDERS
      Sender             Messages  Failed    Rate
      Office                  100      30  30.00%  misconfigured
      Likely forwarding         0       0       -
      Unknown senders           0       0       -
      Total                   100      30  30.00%

    WHAT TO FIX
      Office: 30 of 100 messages failed, must be fixed first
        20 messages from 192.0.2.10, last on 2027-01-05
          DKIM passes only for example.com, and your policy is strict. Sign as the From domain itself, or set adkim=r.
          SPF passes only for bounce.example.com, and your policy is strict. Use the From domain itself for bounces, or set aspf=r.
        10 messages from 192.0.2.10, last on 2027-01-05
          DKIM has no pass. Have the service sign as eu.shop.example.com.
          SPF has no pass. Give the service a bounce address at eu.shop.example.com itself.

    FAILURES BY WEEK
      Week of     Messages  Your services  Forwarding  Unknown
      2027-01-04       100    30 (30.00%)           0        0

    GAPS IN REPORTING
      None

    """)
}
