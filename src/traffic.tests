import ./lists { SampleList, owner_list, signers_list }
import ./samples { passing, read_report, record, report_xml }

fn batch_of(row: Str, list: SampleList) -> Batch {
  Batch.of(list.owner(), 0, read_report(report_xml(5, [row])).rows[0])
}

fn group_of(row: Str, list: SampleList = owner_list) -> Group { batch_of(row, list).group }

test "a listed address is its service's, however forwarded its mail looks" {
  expect group_of(record("192.0.2.1", 1, reason: "forwarded")) == :service("Office")
  expect group_of(record("::ffff:198.51.100.1", 1, dkim: "pass example.com", credited: "dkim"))
    == :service("News")
}

test "other mail is likely forwarded if only its signature survived, or the receiver says so" {
  expect group_of(record("203.0.113.1", 1, dkim: "pass example.com", credited: "dkim"))
    == :forwarding
  expect group_of(record("203.0.113.1", 1, reason: "mailing_list")) == :forwarding
}

test "anything else is from an unknown sender, even if it passes" {
  expect group_of(passing("203.0.113.1", 1)) == :unknown
  expect group_of(record("203.0.113.1", 1, dkim: "fail example.com")) == :unknown
  expect group_of(record("203.0.113.1", 1, dkim: "pass evil.test", credited: "dkim")) == :unknown
}

test "a listed name claims mail, unless its address is listed or the receiver says it's forwarded" {
  signature = "pass example.com crm1"
  expect group_of(record("203.0.113.1", 1, signature, credited: "dkim"), signers_list)
    == :service("CRM")
  expect group_of(record("192.0.2.1", 1, signature), signers_list) == :service("Office")
  expect group_of(record("203.0.113.1", 1, signature, reason: "forwarded"), signers_list)
    == :forwarding
}

test "only an unknown sender's failed mail names a service, and it names just the best" {
  broken = "fail helpdesk.example, fail example.com crm1"
  (row, group, named) = each(
    (record("203.0.113.1", 1, broken), Group.unknown, "CRM"),
    (record("203.0.113.1", 1, spf: "temperror helpdesk.example"), Group.unknown, "Helpdesk"),
    (record("203.0.113.1", 1, "fail other.example crm1"), Group.unknown, "nobody"),
    (record("203.0.113.1", 1, broken, "pass example.com", "spf"), Group.unknown, "nobody"),
    (record("203.0.113.1", 1, broken, reason: "forwarded"), Group.forwarding, "nobody"),
    (
      record("203.0.113.1", 1, broken, "pass helpdesk.example"),
      Group.service("Helpdesk"),
      "nobody",
    ),
    (record("192.0.2.1", 1, broken), Group.service("Office"), "nobody"),
  )

  batch = batch_of(row, signers_list)
  expect batch.group == group and (batch.named else "nobody") == named
}
