// These tests call the real Go code, in its sandbox.

const every_part = """
  <?xml version="1.0" encoding="UTF-8" ?>
  <feedback xmlns="urn:ietf:params:xml:ns:dmarc-2.0">
    <report_metadata>
      <org_name>Smith &amp; Sons</org_name>
      <email>dmarc@smith.example</email>
      <report_id><![CDATA[<17@smith.example>]]></report_id>
      <date_range><begin> 1798761600 </begin><end>1798847999</end></date_range>
    </report_metadata>
    <policy_published>
      <domain>example.com</domain><adkim>s</adkim><aspf>r</aspf>
      <p>quarantine</p><sp>none</sp><np> reject </np><pct>50</pct><testing>n</testing>
    </policy_published>
    <record>
      <row>
        <source_ip>192.0.2.1</source_ip>
        <count>7</count>
        <policy_evaluated>
          <disposition>none</disposition><dkim>pass</dkim><spf>fail</spf>
          <reason><type>local_policy</type><comment>arc=pass</comment></reason>
        </policy_evaluated>
      </row>
      <identifiers><header_from>example.com</header_from></identifiers>
      <auth_results>
        <dkim><domain>example.com</domain><selector>s1</selector><result>pass</result></dkim>
        <dkim><domain>list.example</domain><selector> </selector><result>fail</result></dkim>
        <spf><domain>list.example</domain><scope> helo </scope><result>softfail</result></spf>
      </auth_results>
    </record>
  </feedback>
  """

test "every part of a report is read" {
  expect Xml.parse(every_part) == Feedback {
    org_name: "Smith & Sons",
    email: "dmarc@smith.example",
    report_id: "<17@smith.example>",
    begin: "1798761600",
    end: "1798847999",
    published: Published {
      domain: "example.com",
      p: "quarantine",
      sp: "none",
      np: "reject",
      pct: "50",
      testing: "n",
      adkim: "s",
      aspf: "r",
    },
    records: [
      Record {
        source_ip: "192.0.2.1",
        count: "7",
        header_from: "example.com",
        evaluated_dkim: "pass",
        evaluated_spf: "fail",
        reasons: [OverrideReason { kind: "local_policy", comment: "arc=pass" }],
        dkim: [
          AuthResult { domain: "example.com", selector: "s1", outcome: "pass" },
          AuthResult { domain: "list.example", outcome: "fail" },
        ],
        spf: [AuthResult { domain: "list.example", scope: "helo", outcome: "softfail" }],
      },
    ],
  }
}

test "a byte-order mark and Latin-1 are read" {
  expect Xml.parse("\u{feff}{every_part}") == Xml.parse(every_part)

  start = `<?xml version="1.0" encoding="ISO-8859-1"?><feedback><report_metadata><org_name>Caf`
  latin1 = concat([start, [0xe9], "</org_name></report_metadata></feedback>"])
  expect Xml.parse(latin1).org_name == "Café"
}

test "Latin-1 is converted once, however often it's declared" {
  declarations = `<?xml version="1.0" encoding="ISO-8859-1"?>`.repeat(3)
  start = "{declarations}<feedback><report_metadata><org_name>Caf"
  latin1 = concat([start, [0xe9], "</org_name></report_metadata></feedback>"])
  expect Xml.parse(latin1).org_name == "Café"
}

fn refusal_of(document: Str) -> Text {
  _ = Xml.parse(document) catch e { return e.message }
  "it was read"
}

test "a record with two counts doesn't pass for one with the last" {
  row = "<row><count>9</count></row><row><count>1</count></row>"
  expect refusal_of("<feedback><record>{row}</record></feedback>") == "<record> has two of <row>"
}

test "a stranger's pass can't be given the owner's domain afterward" {
  forged = "<domain>evil.example</domain><result>pass</result><domain>example.com</domain>"
  document = every_part.replace("<auth_results>", "<auth_results><dkim>{forged}</dkim>")
  expect refusal_of(document) == "<dkim> has two of <domain>"
}

// Each line has an element of `every_part`, and the names of those in it that may appear once.
const single_elements = """
  feedback report_metadata policy_published
  report_metadata org_name email report_id date_range
  date_range begin end
  policy_published domain adkim aspf p sp np pct testing
  record row identifiers auth_results
  row source_ip count policy_evaluated
  policy_evaluated dkim spf
  reason type comment
  identifiers header_from
  dkim domain selector result
  spf domain result
  """

// Adds to the last element of `every_part` that has this name.
fn with_child(parent: Str, child: Str) -> Text {
  pieces = every_part.split_text("</{parent}>").list()
  "{pieces[..pieces.size - 1].join("</{parent}>")}{child}</{parent}>{pieces[pieces.size - 1]}"
}

test "every element that should appear once is refused if it's repeated, or in capitals" {
  for line in single_elements.lines() {
    names = line.words().list()
    parent = names[0]
    for name in names[1..] {
      expect refusal_of(with_child(parent, "<{name}/>")) == "<{parent}> has two of <{name}>"

      capitals = name.upper_ascii()
      expect refusal_of(with_child(parent, "<{capitals}/>")) == "<{capitals}> should be <{name}>"
    }
  }
}

test "records that are misspelt or misplaced aren't taken for no mail" {
  (start, end, message) = each(
    ("<Record>", "</Record>", "<Record> should be <record>"),
    ("<recrod>", "</recrod>", "<row> can't be in <recrod>"),
    ("<records><record>", "</record></records>", "<record> can't be in <records>"),
    ("<records><RECORD>", "</RECORD></records>", "<RECORD> can't be in <records>"),
    ("<record><record>", "</record></record>", "<record> can't be in <record>"),
    ("", "", "<row> can't be in <feedback>"),
    ("<entry><source_ip/>", "</entry>", "<source_ip> can't be in <entry>"),
  )

  expect refusal_of(every_part.replace("<record>", start).replace("</record>", end)) == message
}

test "markup can't hide part of a value" {
  document = every_part.replace("<domain>example.com", "<domain><b>not</b>example.com")
  expect refusal_of(document) == "<b> can't be in <domain>"
}

test "a selector is a value in a signature, and an unknown element in an SPF result" {
  expect refusal_of(every_part.replace(">s1<", "><b>x</b>s1<")) == "<b> can't be in <selector>"

  selectors = "<selector>a</selector><selector><b/></selector><Selector/>"
  expect Xml.parse(with_child("spf", selectors)) == Xml.parse(every_part)
}

test "no scope gets a report refused, and the last in an SPF result is read" {
  odd = "<scope>mfrom</scope><Scope/><scope><b>x</b>helo</scope>"
  expect Xml.parse(with_child(each("spf", "dkim"), odd)) == Xml.parse(every_part)
}

test "elements that aren't read may be anywhere else, any number of times" {
  parent = each("feedback", "report_metadata", "policy_published", "record", "row", "dkim")
  extra = "<error>a</error><error>b</error><extension><domain/><domain/><count/></extension>"
  expect Xml.parse(with_child(parent, extra)) == Xml.parse(every_part)
}

test "records, reasons and results may be repeated" {
  expect Xml.parse(with_child("feedback", "<record/>")).records.size == 2
  expect Xml.parse(with_child("policy_evaluated", "<reason/>")).records[0].reasons.size == 2
  expect Xml.parse(with_child("auth_results", "<spf/>")).records[0].spf.size == 2
}

test "names may have a namespace's prefix" {
  prefixed = "<d:feedback xmlns:d='urn:dmarc'><d:record><d:row><d:count>7</d:count></d:row>"
  expect Xml.parse("{prefixed}</d:record></d:feedback>").records[0].count == "7"
}

test "anything but one whole report is refused" {
  document = each(
    "",
    "<html></html>",
    "<feedback><record>",
    "<feedback/><feedback/>",
    "<feedback/></feedback>",
    "</feedback>",
    `<?xml version="1.0" encoding="EBCDIC"?><feedback/>`,
    `<!DOCTYPE feedback [<!ENTITY x SYSTEM "file:///secret">]><feedback>&x;</feedback>`,
  )

  expect Xml.parse(document) fails glue.LibraryError { .. }
}

test "a second attachment after the report isn't passed over" {
  rest = "\n--part\nContent-Transfer-Encoding: base64\n\nH4sIAAAAAAAAA7NJS01NSUpMzta3AwA=\n"
  expect refusal_of("{every_part}{rest}") == "there's text outside the report's elements"
}

test "a tag that doesn't match is refused, with its line" {
  expect refusal_of(every_part.replace("</count>", "</row>"))
    == "XML syntax error on line 16: element <count> closed by </row>"
}

test "a damaged report is read or refused, and never crashes the reader" (at: u16, byte: u8) {
  var document = copy every_part.bytes
  document[Int(at) % document.size] = byte
  _ = Xml.parse(document) catch e { expect not e.message.is_empty() }
}
