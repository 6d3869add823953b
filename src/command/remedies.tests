// How failures are described, and what the owner is told to do about them.
import server/scenarios
import ../lists { SampleList, newsletter, newsletter_address, newsletter_by_domain, office_list }
import ../samples { record, report_xml }
import ./harness { expect_digest }

test "unsigned mail isn't blamed on a key, and a HELO result doesn't hide the bounce address"
    with scenarios {
  row = record(
    "203.0.113.9",
    12,
    "none example.com",
    "fail mx.example.com helo, pass shop.example mfrom",
  )
  list = SampleList { min_days: 1, services: [newsletter_by_domain] }
  expect_digest(list, [report_xml(5, [row])], 1, """
    example.com: 12 messages in 1 report, 2027-01-05

    ADVICE AS OF 2027-01-06
      Your policy is p=none; sp=none.
      Don't tighten yet:
      - No mail came from any of your services. Check their ranges, domains and selectors.
      Bear in mind:
      - Newsletter sent nothing that was reported, so it's untested.
      - 12 messages from unknown senders failed. Check that none is yours.

    SENDERS
      Sender             Messages  Failed     Rate
      Newsletter                0       0        -
      Likely forwarding         0       0        -
      Unknown senders          12      12  100.00%
      Total                    12      12  100.00%

    SENDERS YOU COULD LIST
      Sender               Messages  Failed     Rate  Last seen
      domain shop.example        12      12  100.00%  2027-01-05

    UNKNOWN SENDERS
      Network         Messages  Failed     Rate  Last seen   Main finding
      203.0.113.0/24        12      12  100.00%  2027-01-05  DKIM has no pass, SPF passes only for shop.example

    FAILURES BY WEEK
      Week of     Messages  Your services  Forwarding       Unknown
      2027-01-04        12              0           0  12 (100.00%)

    GAPS IN REPORTING
      None

    """)
}

test "a broken key is named, even while SPF passes" with scenarios {
  own = "pass example.com"
  report = report_xml(5, [
    record("192.0.2.10", 20, "pass mailer.example", own, "spf"),
    record("192.0.2.10", 455, "fail example.com", own, "spf"),
    record("192.0.2.10", 30, "", own, "spf"),
    record("192.0.2.11", 10, "None example.com", own, "spf"),
  ])

  expect_digest(office_list, [report], 0, """
    example.com: 515 messages in 1 report, 2027-01-05

    ADVICE AS OF 2027-01-06
      Your policy is p=none; sp=none.
      Ready to tighten it to p=quarantine; sp=quarantine.

    SENDERS
      Sender             Messages  Failed   Rate
      Office                  515       0  0.00%
      Likely forwarding         0       0      -
      Unknown senders           0       0      -
      Total                   515       0  0.00%

    WHAT TO FIX
      Office: 0 of 515 messages failed, within your allowance
        455 messages passed by SPF alone, and would fail if forwarded
          DKIM fails for example.com. Check the key in your DNS, and that nothing edits signed mail.
        40 messages passed by SPF alone, and would fail if forwarded
          DKIM has no pass. Have the service sign as example.com.
        20 messages passed by SPF alone, and would fail if forwarded
          DKIM passes only for mailer.example. Have the service sign as example.com.

    FAILURES BY WEEK
      Week of     Messages  Your services  Forwarding  Unknown
      2027-01-04       515              0           0        0

    GAPS IN REPORTING
      None

    """)
}

test "each failure gets the remedy that would mend it" with scenarios {
  mailer = "pass mailer.example"
  several =
    "{mailer}, pass cloud.example, pass Mailer.example, pass relay.example, fail old.example"
  report = report_xml(5, [
    record(newsletter_address, 850, "none example.com", "none mx.example.com helo, {mailer} mfrom"),
    record(newsletter_address, 60, several, "pass mx.example.com HELO, {mailer}"),
    record(newsletter_address, 7, "{mailer}, {mailer}", "none mx.example.com helo"),
    record(newsletter_address, 83, mailer, "pass mx.example.com helo, {mailer}", "spf"),
  ])

  list = SampleList { min_days: 1, services: [newsletter] }
  expect_digest(list, [report], 1, """
    example.com: 1,000 messages in 1 report, 2027-01-05

    ADVICE AS OF 2027-01-06
      Your policy is p=none; sp=none.
      Don't tighten yet:
      - Newsletter fails 91.70% overall and 91.70% in its latest week. You allow 1.00%.

    SENDERS
      Sender             Messages  Failed    Rate
      Newsletter            1,000     917  91.70%  misconfigured
      Likely forwarding         0       0       -
      Unknown senders           0       0       -
      Total                 1,000     917  91.70%

    WHAT TO FIX
      Newsletter: 917 of 1,000 messages failed, must be fixed first
        850 messages from 198.51.100.20, last on 2027-01-05
          DKIM has no pass. Have the service sign as example.com.
          SPF passes only for mailer.example. Give the service a bounce address in example.com.
        60 messages from 198.51.100.20, last on 2027-01-05
          DKIM passes only for mailer.example and 2 other domains. Have the service sign as example.com.
          SPF passes only for mailer.example. Give the service a bounce address in example.com.
        7 messages from 198.51.100.20, last on 2027-01-05
          DKIM passes only for mailer.example. Have the service sign as example.com.
          SPF fails for mx.example.com. Check that its SPF record is valid and lists the service.
        83 messages passed by SPF alone, and would fail if forwarded
          DKIM passes only for mailer.example. Have the service sign as example.com.

    FAILURES BY WEEK
      Week of     Messages  Your services  Forwarding  Unknown
      2027-01-04     1,000   917 (91.70%)           0        0

    GAPS IN REPORTING
      None

    """)
}
