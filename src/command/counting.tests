// Which files and reports count, and what's said of those that don't.
import server/scenarios { CommandResult, run_command, write_file }
import ../lists { SampleList, office_list, owner_list }
import ../samples { passing, record, report_xml }
import ./harness { digest_until, expect_digest, section, with_tool }

test "every file is counted or accounted for" with scenarios {
  with_tool(() => {
    write_file(
      "reports/older/b",
      report_xml(4, [record("203.0.113.1", 5)], domain: "a.example.com"),
    )
    write_file("reports/copy.xml", report_xml(5, [passing("192.0.2.1", 1000)]))
    write_file("reports/changed.xml", report_xml(5, [passing("192.0.2.1", 999)]))
    write_file("reports/early.xml", report_xml(3, [passing("192.0.2.1", 1)]))
    write_file("reports/late.xml", report_xml(7, [passing("192.0.2.1", 1)]))
    write_file("reports/theirs.xml", report_xml(5, [], domain: "notexample.com"))
    write_file("reports/torn.xml", "<feedback><rec")
    write_file("reports/wrong.xml", report_xml(6, [record("192.0.2.1", -1)]))
    write_file("reports/.DS_Store", "hidden")
    write_file("reports/.git/config", "hidden")

    output = digest_until(6, "--since 2027-01-04").stdout
    expect output.starts_with(
      "example.com: 1,005 messages in 2 reports, 2027-01-04 to 2027-01-05\n"
    )
    expect output.ends_with("""
      NOT COUNTED
        changed.xml is the same report as a.xml, but differs
        torn.xml can't be read: XML syntax error on line 1: unexpected EOF
        wrong.xml can't be read: <count> can't be "-1"
        1 resent report
        2 reports dated before 2027-01-04 or after 2027-01-06
        1 report about notexample.com

      """)
  })
}

// The claims on read_reports start from the folder's listing, so only this shows that it's whole.
test "a failing report holds the advice back, however deep it is, unless it's hidden"
    with scenarios {
  (path, exit_code) = each(
    ("2027/01/06/big.example/c.xml", 1),
    ("a.b/c.d/no extension", 1),
    ("2027/.old/c.xml", 0),
    ("2027/.c.xml", 0),
  )

  with_tool(() => {
    write_file("reports/b.xml", report_xml(6, [passing("192.0.2.1", 1)]))
    write_file("reports/{path}", report_xml(6, [record("192.0.2.1", 500)], id: "2"))
    expect digest_until(6).exit_code == exit_code
  })
}

// The fake disk denies even a look at a path, so its parent can't be listed.
test "a folder that can't be listed in full never hides a failing report" with scenarios {
  (parent, name) = each(("reports/2027/01", "c.xml"), ("reports/2027", "01"))
  with_tool(() => {
    write_file("reports/b.xml", report_xml(6, [passing("192.0.2.1", 1)]))
    write_file("reports/2027/01/c.xml", report_xml(6, [record("192.0.2.1", 500)], id: "2"))
    scenarios.main_host().edit_disk(disk => { disk.denied = ["{parent}/{name}"] })
    expect digest_until(6)
      == CommandResult { exit_code: 2, stderr: "mail-readiness: {parent}: access is denied\n" }
  })
}

test "a file that's larger than --max-unpacked is named, and holds the advice back" with scenarios {
  xml = report_xml(6, [passing("192.0.2.1", 1)])
  with_tool(() => {
    write_file("reports/b.xml", xml.pad_end(1_000_000))
    expect digest_until(6, "--max-unpacked 1").exit_code == 0

    write_file("reports/b.xml", xml.pad_end(1_000_001))
    outcome = digest_until(6, "--max-unpacked 1")
    expect outcome.exit_code == 1 and outcome.stdout.starts_with("example.com: 1,000 messages")
    expect section(outcome.stdout, "NOT COUNTED")
      == ["b.xml can't be read: it's larger than --max-unpacked allows"]
  })
}

test "a subdomain's mail counts, even in a report on its parent" with scenarios {
  shop = "shop.example.com"
  good = record("192.0.2.1", 1000, dkim: "pass {shop}", credited: "dkim", from: shop)
  with_tool(() => {
    write_file("list.json", SampleList { ..owner_list, domain: shop }.json())
    write_file("reports/b.xml", report_xml(5, [good], domain: shop))
    write_file("reports/c.xml", report_xml(6, [good], domain: shop))
    write_file("reports/d.xml", report_xml(4, [
      record("198.51.100.1", 500, from: shop),
      passing("198.51.100.1", 90_000),
    ]))

    outcome = digest_until(6)
    expect outcome.exit_code == 1 and outcome.stdout.contains("News fails 100.00% overall")
    expect outcome.stdout.starts_with("{shop}: 2,500 messages in 3 reports")
    expect outcome.stdout.ends_with("NOT COUNTED\n  1 report about example.com\n")
  })
}

test "a report from the future doesn't count" with scenarios {
  with_tool(() => {
    write_file("reports/b.xml", report_xml(400, [passing("192.0.2.1", 1)]))
    expect run_command("list.json reports").stdout.contains("1 report dated after 2027-03-01")
  })
}

test "a report whose domain is garbled isn't taken for someone else's" with scenarios {
  domain = each("example.com;", "example.com..", ".", "bücher.example")
  with_tool(() => {
    write_file("reports/b.xml", report_xml(6, [passing("192.0.2.1", 1)]))
    write_file(
      "reports/c.xml",
      report_xml(6, [record("198.51.100.1", 500, from: domain)], domain: domain),
    )
    outcome = digest_until(6)
    expect outcome.exit_code == 1
    expect outcome.stdout.ends_with("c.xml can't be read: <domain> can't be \"{domain}\"\n")
  })
}

test "honest reports aren't blamed for a stranger's count" with scenarios {
  count = Int.max_value() - 5
  with_tool(() => {
    write_file(
      "reports/0.xml",
      report_xml(5, [record("203.0.113.1", count)], reporter: "odd.example"),
    )
    outcome = digest_until(6)
    expect outcome.exit_code == 1 and outcome.stdout.contains("1 file couldn't be counted")
    expect section(outcome.stdout, "NOT COUNTED")
      == ["0.xml can't be read: <count> can't be \"{count}\""]
  })
}

test "a count over a billion refuses its own report" with scenarios {
  reports = [
    report_xml(5, [record("198.18.0.9", 1_000_000_001)], reporter: "odd.example"),
    report_xml(5, [passing("192.0.2.10", 1_000_000_000)]),
  ]

  expect_digest(office_list, reports, 1, """
    example.com: 1,000,000,000 messages in 1 report, 2027-01-05

    ADVICE AS OF 2027-01-06
      Your policy is p=none; sp=none.
      Don't tighten yet:
      - 1 file couldn't be counted, and may hide failures.

    SENDERS
      Sender                  Messages  Failed   Rate
      Office             1,000,000,000       0  0.00%
      Likely forwarding              0       0      -
      Unknown senders                0       0      -
      Total              1,000,000,000       0  0.00%

    FAILURES BY WEEK
      Week of          Messages  Your services  Forwarding  Unknown
      2027-01-04  1,000,000,000              0           0        0

    GAPS IN REPORTING
      None

    NOT COUNTED
      a.xml can't be read: <count> can't be "1000000001"

    """)
}

const attachments = embed "../../test/attachments/"

test "a report counts once, whichever ways it was packed" with scenarios {
  with_tool(() => {
    for (name, content) in attachments { write_file("reports/mail/{name}", content) }
    output = digest_until(6).stdout
    expect output.starts_with("example.com: 1,320 messages in 3 reports")
    expect output.ends_with("""
        mail/empty.zip can't be read: the zip is empty
        mail/several.zip/torn.xml can't be read: XML syntax error on line 1: unexpected EOF
        3 resent reports

      """)
  })
}

test "a report that's resent in Windows-1252 counts once" with scenarios {
  xml = report_xml(5, [passing("192.0.2.1", 455)], reporter: "O’Brien Mail")
  declaration = `<?xml version="1.0" encoding="windows-1252"?>`
  with_tool(() => {
    write_file("reports/a.xml", xml)
    write_file("reports/b.xml", concat([declaration, xml.bytes.replace("’", [0x92])]))
    output = digest_until(6).stdout
    expect output.starts_with("example.com: 455 messages in 1 report")
    expect section(output, "NOT COUNTED") == ["1 resent report"]
  })
}

test "a resend may change a selector's case, but not the selector" with scenarios {
  reports = ["s1", "S1", "s2"].map(selector => report_xml(5, [
    record("192.0.2.10", 400, "pass example.com {selector}", "pass example.com", "dkim spf"),
  ]))

  expect_digest(office_list, reports, 1, """
    example.com: 400 messages in 1 report, 2027-01-05

    ADVICE AS OF 2027-01-06
      Your policy is p=none; sp=none.
      Don't tighten yet:
      - 1 file couldn't be counted, and may hide failures.

    SENDERS
      Sender             Messages  Failed   Rate
      Office                  400       0  0.00%
      Likely forwarding         0       0      -
      Unknown senders           0       0      -
      Total                   400       0  0.00%

    FAILURES BY WEEK
      Week of     Messages  Your services  Forwarding  Unknown
      2027-01-04       400              0           0        0

    GAPS IN REPORTING
      None

    NOT COUNTED
      c.xml is the same report as a.xml, but differs
      1 resent report

    """)
}
