import ./samples { passing, read_report, record, report_xml }

fn two_rows() -> List<Text> { [passing("192.0.2.1", 5), record("203.0.113.1", 2)] }

fn ledger_with_one_report() -> Ledger {
  var ledger = Ledger.new()
  expect ledger.add("first.xml", read_report(report_xml(5, two_rows()))) == :accepted
  ledger
}

test "a resent report is dropped, even with its rows in another order" {
  var ledger = ledger_with_one_report()
  xml = each(
    report_xml(5, two_rows()),
    report_xml(5, two_rows().reversed()),
    report_xml(5, two_rows(), reporter: "BIG.example", domain: "Example.com."),
    report_xml(5, two_rows(), policy: "<p>none</p><np>none</np>"),
  )

  expect ledger.add("again.xml", read_report(xml)) == :resent
  expect ledger.total == 7
}

test "a resend may give none for a failed signature, or another scope" {
  copies = [
    report_xml(5, [record("192.0.2.1", 5, "fail example.com", "pass example.com mfrom")]),
    report_xml(5, [record("192.0.2.1", 5, "none example.com", "pass example.com helo")]),
  ]

  first = each(0, 1)
  var ledger = Ledger.new()
  expect ledger.add("first.xml", read_report(copies[first])) == :accepted
  expect ledger.add("again.xml", read_report(copies[1 - first])) == :resent
}

test "a report that was sent again with other contents is a conflict, and the first one counts" {
  var ledger = ledger_with_one_report()
  xml = each(
    report_xml(5, two_rows()[..1]),
    report_xml(5, two_rows() + two_rows()),
    report_xml(5, two_rows(), policy: "<p>reject</p>"),
    report_xml(5, two_rows(), policy: "<p>none</p><np>reject</np>"),
  )

  expect ledger.add("again.xml", read_report(xml)) == :conflicting("first.xml")
  expect ledger.total == 7
}

test "a report that's sent again with a later end doesn't count twice" {
  longer = report_xml(5, two_rows()).replace("<end>1799193599", "<end>1799279999")
  (first, second) =
    each((report_xml(5, two_rows()), copy longer), (copy longer, report_xml(5, two_rows())))
  var ledger = Ledger.new()
  expect ledger.add("first.xml", read_report(first)) == :accepted
  expect ledger.add("again.xml", read_report(second)) == :conflicting("first.xml")
  expect ledger.total == 7
}

test "another reporter, id, domain or day makes another report" {
  var ledger = ledger_with_one_report()
  xml = each(
    report_xml(5, two_rows(), reporter: "small.example"),
    report_xml(5, two_rows(), id: "2"),
    report_xml(5, two_rows(), domain: "shop.example.com"),
    report_xml(6, two_rows()),
  )

  expect ledger.add("other.xml", read_report(xml)) == :accepted
  expect ledger.total == 14
}

test "a report that would overflow the total is refused" {
  // This total stands in for the billions of rows that it would take.
  var ledger = Ledger { ..ledger_with_one_report(), total: Int.max_value() - 6 }
  expect ledger.add("more.xml", read_report(report_xml(6, two_rows()))) == :too_many_messages
  expect ledger.total == Int.max_value() - 6 and ledger.entries.size == 1
}
