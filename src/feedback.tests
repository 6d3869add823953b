// These tests call the real Go code, in its sandbox.

const every_part = """
  <?xml version="1.0" encoding="UTF-8" ?>
  <feedback xmlns="urn:ietf:params:xml:ns:dmarc-2.0">
    <report_metadata>
      <org_name>Smith &amp; Sons</org_name>
      <email>dmarc@smith.example</email>
      <report_id><![CDATA[<17@smith.example>]]></report_id>
      <date_range><begin> 1798761600 </begin><end>1798847999</end></date_range>
    </report_metadata>
    <policy_published>
      <domain>example.com</domain><adkim>s</adkim><aspf>r</aspf>
      <p>quarantine</p><sp>none</sp><pct>50</pct><testing>n</testing>
    </policy_published>
    <record>
      <row>
        <source_ip>192.0.2.1</source_ip>
        <count>7</count>
        <policy_evaluated>
          <disposition>none</disposition><dkim>pass</dkim><spf>fail</spf>
          <reason><type>local_policy</type><comment>arc=pass</comment></reason>
        </policy_evaluated>
      </row>
      <identifiers><header_from>example.com</header_from></identifiers>
      <auth_results>
        <dkim><domain>example.com</domain><selector>s1</selector><result>pass</result></dkim>
        <dkim><domain>list.example</domain><result>fail</result></dkim>
        <spf><domain>list.example</domain><result>softfail</result></spf>
      </auth_results>
    </record>
  </feedback>
  """

test "every part of a report is read" {
  expect Xml.parse(every_part) == Feedback {
    org_name: "Smith & Sons",
    email: "dmarc@smith.example",
    report_id: "<17@smith.example>",
    begin: "1798761600",
    end: "1798847999",
    published: Published {
      domain: "example.com",
      p: "quarantine",
      sp: "none",
      pct: "50",
      testing: "n",
      adkim: "s",
      aspf: "r",
    },
    records: [
      Record {
        source_ip: "192.0.2.1",
        count: "7",
        header_from: "example.com",
        evaluated_dkim: "pass",
        evaluated_spf: "fail",
        reasons: [Reason { kind: "local_policy", comment: "arc=pass" }],
        dkim: [
          AuthResult { domain: "example.com", outcome: "pass" },
          AuthResult { domain: "list.example", outcome: "fail" },
        ],
        spf: [AuthResult { domain: "list.example", outcome: "softfail" }],
      },
    ],
  }
}

test "a byte-order mark and Latin-1 are read" {
  expect Xml.parse("\u{feff}{every_part}") == Xml.parse(every_part)

  start = `<?xml version="1.0" encoding="ISO-8859-1"?><feedback><report_metadata><org_name>Caf`
  latin1 = concat([start, [0xe9], "</org_name></report_metadata></feedback>"])
  expect Xml.parse(latin1).org_name == "Café"
}

test "a record with two counts doesn't pass for one with the last" {
  row = "<row><count>9</count></row><row><count>1</count></row>"
  expect Xml.parse("<feedback><record>{row}</record></feedback>").records[0].count == "9,1"
}

test "anything but one whole report is refused" {
  document = each(
    "",
    "<html></html>",
    "<feedback><record>",
    "<feedback/><feedback/>",
    `<?xml version="1.0" encoding="EBCDIC"?><feedback/>`,
    `<!DOCTYPE feedback [<!ENTITY x SYSTEM "file:///secret">]><feedback>&x;</feedback>`,
  )

  expect Xml.parse(document) fails glue.LibraryError { .. }
}

test "a damaged report is read or refused, and never crashes the reader" (at: u16, byte: u8) {
  var document = copy every_part.bytes
  document[Int(at) % document.size] = byte
  _ = Xml.parse(document) catch e { expect not e.message.is_empty() }
}
