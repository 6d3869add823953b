import ./samples { read_report, record, report_xml, signers_list }

fn row_with(dkim: Str, spf: Str) -> Row {
  read_report(report_xml(5, [record("203.0.113.1", 1, dkim, spf)])).rows[0]
}

fn service_of(dkim: Str, spf: Str) -> Text {
  service_by_alias(Owner.read(signers_list), row_with(dkim, spf)) else "nobody"
}

test service_of {
  "pass example.com CRM1", ""                   => "CRM"
  "pass mail.example.com crm1", ""              => "CRM"
  "pass a.b.HelpDesk.example.", ""              => "Helpdesk"
  "", "pass bounce.helpdesk.example"            => "Helpdesk"
  "pass helpdesk.example crm1", ""              => "Helpdesk"
  "fail example.com crm1", ""                   => "nobody"
  "pass notexample.com crm1", ""                => "nobody"
  "pass example.com crm10", ""                  => "nobody"
  "pass example.com helpdesk.example", ""       => "nobody"
  "", "pass example.com crm1"                   => "nobody"
  "pass nothelpdesk.example", "pass example"    => "nobody"
  "pass helpdesk.example.evil.test", ""         => "nobody"
  "fail helpdesk.example", "pass other.example" => "nobody"
  "", "softfail helpdesk.example"               => "nobody"
}

test "a selector counts throughout the registered domain, which is the domain unless it's given" {
  (organization, service) = each(("", "nobody"), (`, "organization": "example.com"`, "CRM"))
  owner = Owner.read(signers_list.replace(`"example.com"`, "\"shop.example.com\"{organization}"))
  expect (service_by_alias(owner, row_with("pass mail.example.com crm1", "")) else "nobody")
    == service
}
