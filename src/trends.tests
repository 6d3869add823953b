import ./ledger { Ledger }
import ./lists { owner_list }
import ./samples { passing, read_report, record, report_xml }

test "failures are shown by week, newest first, and each service's latest week is compared" {
  var ledger = Ledger.new()
  for xml in [
    report_xml(11, [
      passing("192.0.2.1", 90),
      record("192.0.2.1", 10),
      passing("198.51.100.1", 100),
    ]),
    report_xml(3, [passing("192.0.2.1", 100), record("198.51.100.1", 100)]),
    report_xml(4, [record("203.0.113.1", 7), record("203.0.113.2", 2, reason: "forwarded")]),
    report_xml(10, [passing("192.0.2.200", 5)]),
  ] {
    expect ledger.add("file", read_report(xml)) == :accepted
  }

  owner = owner_list.owner()
  var page = Page.new(list_limit: 10)
  write(edit page, owner, Traffic.of(owner, ledger))
  expect page.text == """

    FAILURES BY WEEK
      Week of     Messages  Your services   Forwarding      Unknown
      2027-01-11       200     10 (5.00%)            0            0
      2027-01-04        14              0  2 (100.00%)  7 (100.00%)
      2026-12-28       200   100 (50.00%)            0            0

    FAILURE RATE BY SERVICE
      Service  Earlier  Latest week
      Office     0.00%       10.00%  worse
      News     100.00%        0.00%  better

    """
}

test direction {
  Tally { messages: 1000, failed: 10 }, Tally { messages: 1000, failed: 19 } => :steady
  Tally { messages: 1000, failed: 10 }, Tally { messages: 1000, failed: 20 } => :worse
  Tally { messages: 1000, failed: 10 }, Tally { messages: 1000, failed: 0 }  => :better
}

test "a change of exactly one point counts, and one message less doesn't" {
  (messages, per_mille) = (each(1000, 4_000_000_000_000_000_000), each(0..=20))
  low = Tally { messages, failed: messages / 1000 * per_mille }
  high = Tally { messages, failed: messages / 1000 * (per_mille + 10) }
  expect direction(low, high) == :worse and direction(high, low) == :better

  almost = Tally { messages, failed: high.failed - 1 }
  expect direction(low, almost) == :steady and direction(almost, low) == :steady
}
