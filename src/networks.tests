import ./samples { passing, record, traffic_of }

test "other senders are listed by network, with the most failures first" {
  traffic = traffic_of([
    passing("10.0.0.1", 5000),
    record("2001:db8:1::1", 7),
    passing("203.0.113.1", 30),
    record("203.0.113.2", 10, spf: "pass crm.example"),
  ])

  var page = Page.new(list_limit: 2)
  write(edit page, traffic, :unknown)
  write(edit page, traffic, :forwarding)
  expect page.text == """

    UNKNOWN SENDERS
      Network          Messages  Failed     Rate  Last seen   Main finding
      203.0.113.0/24         40      10   25.00%  2027-01-05  DKIM has no pass, SPF passes only for crm.example
      2001:db8:1::/48         7       7  100.00%  2027-01-05  DKIM has no pass, SPF has no pass
      and 1 more, which --all lists

    """
}
