import ./samples { record, traffic_of }

test "senders that could be listed are sorted by failures, then messages, then name" {
  traffic = traffic_of([
    record("10.0.0.1", 7, "fail example.com s1", "pass c.test"),
    record("10.0.0.2", 7, "pass example.com a"),
    record("10.0.0.3", 7, "pass b.test"),
    record("10.0.0.4", 900, "pass example.com big", credited: "dkim"),
    record("10.0.0.5", 7, "pass z.test"),
    record("10.0.0.6", 1, "pass z.test", "pass example.com", "spf"),
    record("10.0.0.7", 50, "pass z.test", reason: "forwarded"),
    record("192.0.2.1", 50, "pass z.test"),
  ])

  var page = Page.new(list_limit: 4)
  write(edit page, traffic)
  expect page.text == """

    SENDERS YOU COULD LIST
      Sender         Messages  Failed     Rate  Last seen
      domain z.test         8       7   87.50%  2027-01-05
      domain b.test         7       7  100.00%  2027-01-05
      domain c.test         7       7  100.00%  2027-01-05
      selector a            7       7  100.00%  2027-01-05
      and 1 more, which --all lists

    """
}
