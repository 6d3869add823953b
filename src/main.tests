// Tries the command's options, its mistakes and its output. The tests of what it says are in
// command/, by subject.
import server/scenarios { CommandResult, run_command, start_command, write_file }
import ./command/harness { digest_until, section, with_tool }
import ./lists { SampleList, SampleService, office_list }
import ./samples { record, report_xml }

test "a long list is cut short unless --all is given" with scenarios {
  with_tool(() => {
    write_file(
      "reports/b.xml",
      report_xml(6, List.filled_by(11, i => record("10.0.{i}.1", 20 - i))),
    )
    brief = digest_until(6).stdout
    expect brief.contains("10.0.9.0/24") and not brief.contains("10.0.10.0/24")
    expect digest_until(6, "--all").stdout.contains("10.0.10.0/24")
  })
}

test "ten senders that could be listed are shown, unless --all is given" with scenarios {
  with_tool(() => {
    rows = List.filled_by(11, i => record("10.0.0.1", 20 - i, "pass example.com s{i}"))
    write_file("reports/b.xml", report_xml(6, rows))
    brief = section(digest_until(6).stdout, "SENDERS YOU COULD LIST")
    expect brief[10].starts_with("selector s9 ") and brief[11] == "and 1 more, which --all lists"
    whole = section(digest_until(6, "--all").stdout, "SENDERS YOU COULD LIST")
    expect whole.size == 12 and whole[11].starts_with("selector s10 ")
  })
}

test "a report can't send control characters to the terminal" with scenarios {
  with_tool(() => {
    write_file("reports/b.xml", report_xml(5, [], domain: "a\u{9b}2J\nREADY"))
    expect digest_until(6).stdout.contains("can't be \"a\u{fffd}2J\u{fffd}READY\"")
  })
}

test "a selector can't send control characters to the terminal" with scenarios {
  with_tool(() => {
    row = record("10.0.0.1", 1, "pass example.com a\u{9b}2j\nready")
    write_file("reports/b.xml", report_xml(6, [row]))
    expect digest_until(6).stdout.contains("\n  selector a\u{fffd}2j\u{fffd}ready  ")
  })
}

test "a mistake in the command exits with 2" with scenarios {
  (arguments, message) = each(
    ("none.json reports", "none.json: no such file or folder"),
    ("list.json none", "none: no such file or folder"),
    ("empty.json reports", `empty.json: "domain": is needed`),
    ("list.json reports --since 2027-01-06 --until 2027-01-05", "--since is after 2027-01-05"),
  )

  with_tool(() => {
    write_file("empty.json", `{}`)
    expect run_command(arguments)
      == CommandResult { exit_code: 2, stderr: "mail-readiness: {message}\n" }
  })
}

test "output that's lost exits with 3" with scenarios {
  with_tool(() => {
    process = start_command("list.json reports")
    process.close_output()
    expect process.wait_for_exit(1m) == 3
  })
}

test "a list is refused if it gives a service a parent domain, or two services one selector or range"
    with scenarios {
  parent = SampleList { ..office_list, domain: "shop.example.com" }.adding([
    SampleService { name: "Shop", domains: ["example.com"] },
  ])
  twice = office_list.adding([
    SampleService { name: "CRM", selectors: ["crm1"] },
    SampleService { name: "Sales", selectors: ["CRM1"] },
  ])

  two_mistakes = office_list.adding([
    SampleService { name: "Billing", ranges: ["::ffff:192.0.2.0/120"] },
    SampleService { name: "Office", ranges: ["198.51.100.20"] },
  ])

  (list, message) = each(
    (
      parent,
      "domain example.com can't be listed for Shop, since it's your domain or a parent of it",
    ),
    (twice, "selector crm1 is listed for both CRM and Sales"),
    (two_mistakes, "::ffff:192.0.2.0/120 is listed for both Office and Billing"),
  )

  with_tool(() => {
    write_file("list.json", list.json())
    expect digest_until(6)
      == CommandResult { exit_code: 2, stderr: "mail-readiness: list.json: {message}\n" }
  })
}
