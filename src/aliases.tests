import ./lists { SampleList, SampleService, signers_list }
import ./samples { read_report, record, report_xml }

fn row_with(dkim: Str, spf: Str) -> Row {
  read_report(report_xml(5, [record("203.0.113.1", 1, dkim, spf)])).rows[0]
}

fn service_of(dkim: Str, spf: Str) -> Text {
  service_by_alias(signers_list.owner(), row_with(dkim, spf)) else "nobody"
}

test service_of {
  "pass example.com CRM1", ""                   => "CRM"
  "pass mail.example.com crm1", ""              => "CRM"
  "pass a.b.HelpDesk.example.", ""              => "Helpdesk"
  "", "pass bounce.helpdesk.example"            => "Helpdesk"
  "pass helpdesk.example crm1", ""              => "Helpdesk"
  "fail example.com crm1", ""                   => "nobody"
  "pass notexample.com crm1", ""                => "nobody"
  "pass example.com crm10", ""                  => "nobody"
  "pass example.com helpdesk.example", ""       => "nobody"
  "", "pass example.com crm1"                   => "nobody"
  "pass nothelpdesk.example", "pass example"    => "nobody"
  "pass helpdesk.example.evil.test", ""         => "nobody"
  "fail helpdesk.example", "pass other.example" => "nobody"
  "", "softfail helpdesk.example"               => "nobody"
}

test "a selector in an SPF result is nobody's" {
  xml = record("203.0.113.1", 1, spf: "pass example.com crm1").replace("scope>", "selector>")
  row = read_report(report_xml(5, [xml])).rows[0]
  expect service_by_alias(signers_list.owner(), row) is none
}

test "a selector counts throughout the registered domain, which is the domain unless it's given" {
  (organization, service) = each((none, "nobody"), (some("example.com"), "CRM"))
  owner = SampleList { ..signers_list, domain: "shop.example.com", organization }.owner()
  expect (service_by_alias(owner, row_with("pass mail.example.com crm1", "")) else "nobody")
    == service
}

fn offer(dkim: Str, spf: Str) -> Text {
  owner = SampleList { domain: "shop.example.com", organization: "example.com" }.owner()
  alias_to_list(owner, row_with(dkim, spf))?.title() else "nothing"
}

test "whatever is offered can be listed, and then claims the mail" {
  names: List<Text> = ["example.com", "A.example.com.", "a.test", "a.test..", "test", "a;.test"]
  row = row_with(
    "pass {names[each(0..names.size)]} {each("", "S1")}",
    "{each("pass", "fail")} {names[each(0..names.size)]}",
  )

  alias = alias_to_list(SampleList {}.owner(), row) else return
  service = match alias.title().cut(' ') {
    ("domain", some(name)) => SampleService { name: "New", domains: [name] }
    ("selector", some(name)) => SampleService { name: "New", selectors: [name] }
    else => panic("a title is a kind and a name")
  }

  expect service_by_alias(SampleList { services: [service] }.owner(), row) == "New"
}

test offer {
  "pass a.test, pass example.com Z, pass mail.example.com Y", "" => "selector y"
  "pass Z.test. s1, pass b.test, fail a.test", "pass a.test"     => "domain b.test"
  "fail example.com s1", "pass z.test, pass b.test, fail a.test" => "domain b.test"
  "pass example.com, pass shop.example.com", "pass z.test"       => "domain z.test"
  "pass eu.shop.example.com", ""                                 => "domain eu.shop.example.com"
  "pass mail.example.com", ""                                    => "domain mail.example.com"
  "pass a, pass a..test, pass *.test, pass z.test", ""           => "domain z.test"
  "pass bücher.test, pass a.test..", "pass com"                  => "nothing"
}
