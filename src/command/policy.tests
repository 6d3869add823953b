// Which policy is taken to be the current one, and the step from it.
import server/scenarios { write_file }
import ../lists { newsletter_by_domain, office_list }
import ../model { actions }
import ../samples { passing, record, report_xml }
import ./harness { digest_until, expect_digest, section, with_tool }

test "a policy that already rejects is only checked" with scenarios {
  (row, exit_code, words) = each(
    (passing("192.0.2.1", 50), 0, "It's as strict as it can be"),
    (record("192.0.2.1", 50), 1, "Failures are already rejected, but:\n  - Office fails"),
  )

  with_tool(() => {
    write_file("reports/b.xml", report_xml(6, [row], policy: "<p>reject</p>"))
    outcome = digest_until(6)
    expect outcome.exit_code == exit_code and outcome.stdout.contains(words)
  })
}

// Returns how strict a receiver is with the domain, its subdomains, and those that don't exist.
fn strictness(p: Str, sp: Str, np: Str) -> List<Int> {
  subdomains = if sp.is_empty() { p } else { sp }
  [p, subdomains, if np.is_empty() { subdomains } else { np }].map(
    word => actions.find_where(action => action == word) else panic("that's an action")
  )
}

fn tag_in(tags: Str, name: Str) -> Str {
  rest = " {tags}".cut_text(" {name}=").1 else return ""
  actions.first_where(action => rest.starts_with(action)) else panic("a tag has an action")
}

test "any policy that lets a failure through gets a step, which loosens nothing" with scenarios {
  (p, sp, np) =
    (actions[each(0..3)], (actions.get(each(0..4)) else ""), (actions.get(each(0..4)) else ""))
  sampling = each("", "<pct>99</pct>", "<testing>y</testing>")
  policy = "<p>{p}</p><sp>{sp}</sp><np>{np}</np>{sampling}"
  before = strictness(p, sp, np)
  with_tool(() => {
    write_file("reports/b.xml", report_xml(6, [], policy: policy))
    advice = section(digest_until(6).stdout, "ADVICE")[1]
    if before == [2, 2, 2] and sampling.is_empty() {
      expect advice.starts_with("It's as strict as it can be")
    } else {
      expect advice.starts_with("Ready to tighten")
      after = strictness(tag_in(advice, "p"), tag_in(advice, "sp"), tag_in(advice, "np"))
      for at in 0..3 { expect 0 <= after[at] - before[at] <= 1 }
      expect after != before or not sampling.is_empty()
    }
  })
}

test "a subdomain's policy isn't taken for the domain's" with scenarios {
  shop = "shop.example.com"
  policy = each("<p>quarantine</p>", "<p>reject</p>")
  with_tool(() => {
    for (file, day) in [("a.xml", 5), ("b.xml", 6)] {
      xml = report_xml(day, [passing("192.0.2.1", 50)], domain: shop, policy: policy)
      write_file("reports/{file}", xml)
    }

    outcome = digest_until(6)
    expect outcome.exit_code == 1 and outcome.stdout.contains("""
      ADVICE AS OF 2027-01-06
        Don't tighten yet:
        - There's no report on example.com itself, so its policy isn't known.
        Bear in mind:
      """)
  })
}

test "a policy with np=none isn't as strict as it can be, even if one receiver omits it"
    with scenarios {
  reports = [
    report_xml(5, [passing("192.0.2.10", 400)], policy: "<p>reject</p>"),
    report_xml(
      5,
      [passing("192.0.2.10", 30)],
      reporter: "small.example",
      policy: "<p>reject</p><np>none</np>",
    ),
  ]

  expect_digest(office_list, reports, 0, """
    example.com: 430 messages in 2 reports, 2027-01-05

    ADVICE AS OF 2027-01-06
      Your policy is p=reject; sp=reject; np=none.
      Ready to tighten it to p=reject; sp=reject; np=quarantine.

    SENDERS
      Sender             Messages  Failed   Rate
      Office                  430       0  0.00%
      Likely forwarding         0       0      -
      Unknown senders           0       0      -
      Total                   430       0  0.00%

    FAILURES BY WEEK
      Week of     Messages  Your services  Forwarding  Unknown
      2027-01-04       430              0           0        0

    GAPS IN REPORTING
      None

    """)
}

test "np is printed in the step whenever it's printed in the policy" with scenarios {
  report = report_xml(5, [passing("192.0.2.10", 400)], policy: "<p>quarantine</p><np>reject</np>")
  expect_digest(office_list, [report], 0, """
    example.com: 400 messages in 1 report, 2027-01-05

    ADVICE AS OF 2027-01-06
      Your policy is p=quarantine; sp=quarantine; np=reject.
      Ready to tighten it to p=reject; sp=reject; np=reject.

    SENDERS
      Sender             Messages  Failed   Rate
      Office                  400       0  0.00%
      Likely forwarding         0       0      -
      Unknown senders           0       0      -
      Total                   400       0  0.00%

    FAILURES BY WEEK
      Week of     Messages  Your services  Forwarding  Unknown
      2027-01-04       400              0           0        0

    GAPS IN REPORTING
      None

    """)
}

// Two receivers' reports on the same day, which give these policies.
fn reports_of_one_day(big: Str, small: Str) -> List<Text> {
  [
    report_xml(5, [passing("192.0.2.10", 400)], policy: big),
    report_xml(5, [passing("192.0.2.10", 55)], reporter: "small.example", policy: small),
  ]
}

test "a report that leaves out sp doesn't make the step loosen it" with scenarios {
  reports = reports_of_one_day("<p>none</p><sp>reject</sp>", "<p>none</p>")
  expect_digest(office_list, reports, 0, """
    example.com: 455 messages in 2 reports, 2027-01-05

    ADVICE AS OF 2027-01-06
      Your policy is p=none; sp=reject.
      Ready to tighten it to p=quarantine; sp=reject.

    SENDERS
      Sender             Messages  Failed   Rate
      Office                  455       0  0.00%
      Likely forwarding         0       0      -
      Unknown senders           0       0      -
      Total                   455       0  0.00%

    FAILURES BY WEEK
      Week of     Messages  Your services  Forwarding  Unknown
      2027-01-04       455              0           0        0

    GAPS IN REPORTING
      None

    """)
}

test "a report that leaves out np takes another's, and its own pct still counts" with scenarios {
  shared = "<p>quarantine</p><sp>quarantine</sp>"
  reports = reports_of_one_day("{shared}<np>reject</np>", "{shared}<pct>50</pct>")
  expect_digest(office_list, reports, 0, """
    example.com: 455 messages in 2 reports, 2027-01-05

    ADVICE AS OF 2027-01-06
      Your policy is p=quarantine; sp=quarantine; np=reject; pct=50.
      Ready to tighten it to p=quarantine; sp=quarantine; np=reject.

    SENDERS
      Sender             Messages  Failed   Rate
      Office                  455       0  0.00%
      Likely forwarding         0       0      -
      Unknown senders           0       0      -
      Total                   455       0  0.00%

    FAILURES BY WEEK
      Week of     Messages  Your services  Forwarding  Unknown
      2027-01-04       455              0           0        0

    GAPS IN REPORTING
      None

    """)
}

test "if the newest reports disagree about the policy, that's the first caution" with scenarios {
  reports = reports_of_one_day("<p>reject</p><sp>reject</sp>", "<p>none</p>")
  expect_digest(office_list.adding([newsletter_by_domain]), reports, 0, """
    example.com: 455 messages in 2 reports, 2027-01-05

    ADVICE AS OF 2027-01-06
      Your policy is p=none; sp=none.
      Ready to tighten it to p=quarantine; sp=quarantine.
      Bear in mind:
      - The newest reports disagree about your policy. Check your DNS record.
      - Newsletter sent nothing that was reported, so it's untested.

    SENDERS
      Sender             Messages  Failed   Rate
      Office                  455       0  0.00%
      Newsletter                0       0      -
      Likely forwarding         0       0      -
      Unknown senders           0       0      -
      Total                   455       0  0.00%

    FAILURES BY WEEK
      Week of     Messages  Your services  Forwarding  Unknown
      2027-01-04       455              0           0        0

    GAPS IN REPORTING
      None

    """)
}

test "only the copy that counts supplies sp, and describes its failures" with scenarios {
  first = record("192.0.2.10", 400, "fail example.com", "pass example.com mfrom", "spf")
  resent = record("192.0.2.10", 400, "none example.com", "pass example.com helo", "spf")
  reports = [
    report_xml(5, [first]),
    report_xml(5, [resent], policy: "<p>none</p><sp>none</sp>"),
    report_xml(
      5,
      [passing("192.0.2.10", 55)],
      reporter: "small.example",
      policy: "<p>none</p><sp>reject</sp>",
    ),
  ]

  expect_digest(office_list, reports, 0, """
    example.com: 455 messages in 2 reports, 2027-01-05

    ADVICE AS OF 2027-01-06
      Your policy is p=none; sp=reject.
      Ready to tighten it to p=quarantine; sp=reject.

    SENDERS
      Sender             Messages  Failed   Rate
      Office                  455       0  0.00%
      Likely forwarding         0       0      -
      Unknown senders           0       0      -
      Total                   455       0  0.00%

    WHAT TO FIX
      Office: 0 of 455 messages failed, within your allowance
        400 messages passed by SPF alone, and would fail if forwarded
          DKIM fails for example.com. Check the key in your DNS, and that nothing edits signed mail.

    FAILURES BY WEEK
      Week of     Messages  Your services  Forwarding  Unknown
      2027-01-04       455              0           0        0

    GAPS IN REPORTING
      None

    NOT COUNTED
      1 resent report

    """)
}

test "a step from an enforced policy only drops t=y" with scenarios {
  policy = "<p>quarantine</p><sp>none</sp><testing>y</testing>"
  report = report_xml(5, [passing("192.0.2.10", 400)], policy: policy)

  expect_digest(office_list, [report], 0, """
    example.com: 400 messages in 1 report, 2027-01-05

    ADVICE AS OF 2027-01-06
      Your policy is p=quarantine; sp=none; t=y.
      Ready to tighten it to p=quarantine; sp=none.

    SENDERS
      Sender             Messages  Failed   Rate
      Office                  400       0  0.00%
      Likely forwarding         0       0      -
      Unknown senders           0       0      -
      Total                   400       0  0.00%

    FAILURES BY WEEK
      Week of     Messages  Your services  Forwarding  Unknown
      2027-01-04       400              0           0        0

    GAPS IN REPORTING
      None

    """)
}
