import ./lists { SampleList, owner_list }
import ./samples { read_report, record, report_xml }

fn examine_xml(row: Str, policy: Str = "<p>none</p>", list: SampleList = owner_list) -> Findings {
  examine(list.owner(), read_report(report_xml(5, [row], policy: policy)).rows[0])
}

fn only(domain: Str) -> Passes { Passes { domain } }

// Gives the same result to each mechanism in turn, and expects the same finding.
fn finding_for(outcome: Str, is_credited: Bool, from: Str) -> Finding {
  credited = if is_credited { "dkim spf" } else { "" }
  dkim = examine_xml(record("192.0.2.1", 1, dkim: outcome, credited: credited, from: from))
  spf = examine_xml(record("192.0.2.1", 1, spf: outcome, credited: credited, from: from))
  expect dkim.dkim == spf.spf
  expect dkim.is_pass() == (dkim.dkim == :aligned) and spf.is_pass() == dkim.is_pass()
  dkim.dkim
}

test finding_for {
  "pass example.com", true, "example.com"           => :aligned
  "pass bounce.example.com", true, "a.example.com"  => :aligned
  "pass example.com", true, ""                      => :aligned
  "pass example.com", false, "example.com"          => :failed(:uncredited)
  "temperror example.com", true, "example.com"      => :failed(:broken("example.com"))
  "pass mailer.example", true, "example.com"        => :failed(:unrelated(only("mailer.example")))
  "pass notexample.com", true, "example.com"        => :failed(:unrelated(only("notexample.com")))
  "pass example.com.evil.test", true, "example.com" => :failed(:unrelated(only("example.com.evil.test")))
  "pass com", true, "example.com"                   => :failed(:unrelated(only("com")))
  "pass example.com", true, "evil.test"             => :failed(:foreign_from("evil.test"))
  "fail mailer.example", false, "example.com"       => :failed(:absent)
  "", true, "example.com"                           => :failed(:absent)
}

test "someone else's good signature doesn't make up for the owner's broken one" {
  row = record("192.0.2.1", 1, dkim: "pass mailer.example, fail example.com", credited: "dkim")
  expect examine_xml(row)
    == Findings { dkim: :failed(:broken("example.com")), spf: :failed(:absent) }
}

test "strict alignment applies to its own mechanism" {
  outcome = "pass mail.example.com"
  row = record("192.0.2.1", 1, dkim: outcome, spf: outcome, credited: "dkim spf")
  expect examine_xml(row, "<p>none</p><adkim>s</adkim>")
    == Findings { dkim: :failed(:inexact(only("mail.example.com"))), spf: :aligned }
  expect examine_xml(row, "<p>none</p><aspf>s</aspf>")
    == Findings { dkim: :aligned, spf: :failed(:inexact(only("mail.example.com"))) }
}

test "the first related domain that passes is named, or else the first, and the rest are counted" {
  theirs = "pass z.test, pass a.test, fail b.test, pass A.test."
  row = record("192.0.2.1", 1, "{theirs}, pass mail.example.com", "pass c.test helo, {theirs}")
  expect examine_xml(row, "<p>none</p><adkim>s</adkim>") == Findings {
    dkim: :failed(:inexact(Passes { domain: "mail.example.com", others: 2 })),
    spf: :failed(:unrelated(Passes { domain: "z.test", others: 1 })),
  }
}

test "a parent domain is related only if the owner says so" {
  row = record("192.0.2.1", 1, dkim: "pass example.com", credited: "dkim", from: "a.example.com")
  list = SampleList { domain: "a.example.com" }
  expect examine_xml(row, list: SampleList { ..list, organization: "example.com" }).is_pass()
  expect not examine_xml(row, list: list).is_pass()
}
