import ./samples { january, passing, read_report, record, report_xml }

test "values are read in one spelling, with the standard's defaults" {
  row = record(
    "::ffff:192.0.2.1",
    7,
    dkim: "Pass Example.COM. CRM1",
    credited: "dkim",
    from: "EXAMPLE.com",
  )
  xml = report_xml(5, [row], reporter: "Big", policy: "<p>Reject</p><aspf>s</aspf>")
  expect read_report(xml) == Report {
    reporter: "big",
    id: "1",
    domain: "example.com",
    days: Days { first: january(5), last: january(5) },
    policy: Reported { p: :reject },
    rows: [
      Row {
        source: :v4(0xc000_0201),
        count: 7,
        header_from: "example.com",
        dkim: Evidence {
          checks: [Check { domain: "example.com", selector: "crm1", is_pass: true }],
          is_credited: true,
        },
        spf: Evidence { is_strict: true },
      },
    ],
  }
}

test "each tag of a policy is read" {
  tags = "<p>reject</p><sp>none</sp><np>Quarantine</np><pct>5</pct><testing>y</testing>"
  policy = read_report(report_xml(5, [], policy: tags)).policy.with_defaults()
  expect policy.tags(policy) == "p=reject; sp=none; np=quarantine; pct=5; t=y"
}

test "an np that's missing or blank isn't given, and defaults to sp" {
  np = each("", "<np/>", "<np> </np>")
  xml = report_xml(5, [], policy: "<p>reject</p><sp>quarantine</sp>{np}")
  policy = read_report(xml).policy
  expect policy.np is none and policy.with_defaults().np == :quarantine
}

test "a reporter with no name goes by its address" {
  xml = report_xml(5, []).replace("<org_name>big.example</org_name>", "<email>a@b.example</email>")
  expect read_report(xml).reporter == "a@b.example"
}

test "a record of no messages is left out" {
  expect read_report(report_xml(5, [record("", 0)])).rows == []
}

test "an unusable value refuses the report" {
  (good, bad, message) = each(
    (">7<", ">-7<", `<count> can't be "-7"`),
    (">7<", ">1000000001<", `<count> can't be "1000000001"`),
    (">7<", ">9223372036854775808<", `<count> can't be "9223372036854775808"`),
    (">7<", "><", "<count> is missing"),
    ("192.0.2.1", "192.0.2", `<source_ip> can't be "192.0.2"`),
    ("big.example", "", "<org_name> is missing"),
    ("<report_id>1", "<report_id>", "<report_id> is missing"),
    ("<domain>example.com</domain><p>", "<p>", "<domain> is missing"),
    ("<begin>", "<begin>999", `<begin> can't be "9991799107200"`),
    ("<end>17", "<end>16", `<end> can't be "1699193599"`),
    ("<end>17", "<end>x17", `<end> can't be "x1799193599"`),
    ("</p>", "</p><pct>all</pct>", `<pct> can't be "all"`),
    ("<p>none", "<p>drop", `<p> can't be "drop"`),
    ("</p>", "</p><np>drop</np>", `<np> can't be "drop"`),
    ("</p>", "</p><pct>101</pct>", `<pct> can't be "101"`),
  )

  xml = report_xml(5, [passing("192.0.2.1", 7)]).replace(good, bad)
  outcome = read_report(xml).id catch Invalid(invalid) { invalid.message() }
  expect outcome == message
}

// Each record with no From domain gets a copy of it.
test "a report's domain is no longer than the DNS allows" {
  longest = "{"a.".repeat(121)}example.com"
  expect longest.size == 253 and read_report(report_xml(5, [], domain: longest)).domain == longest
  expect read_report(report_xml(5, [], domain: "a{longest}")) fails Invalid {
    element: "domain",
    ..,
  }
}

test read_days {
  "86400", "172799"              => Days { first: 1, last: 1 }
  "86400", "172800"              => Days { first: 1, last: 1 }
  "82800", "169200"              => Days { first: 1, last: 1 }
  "43200", "129600"              => Days { first: 0, last: 0 }
  "86400", "90000"               => Days { first: 1, last: 1 }
  "0", "0"                       => Days { first: 0, last: 0 }
  "0", "604800"                  => Days { first: 0, last: 6 }
  "253402300799", "253402300799" => Days { first: 2_932_896, last: 2_932_896 }
}

test means_forwarded {
  OverrideReason { kind: "Mailing_List", comment: "" }         => true
  OverrideReason { kind: "local_policy", comment: "arc=pass" } => true
  OverrideReason { kind: "local_policy", comment: "arc=fail" } => false
  OverrideReason { kind: "sampled_out", comment: "" }          => false
}

// The checks that a receiver's comment may give a result for. Some names end with another's.
type Method = arc | dmarc | dkim | spf | xarc | v2arc

table Verdict | word: Str {
  passed      | "pass"
  failed      | "fail"
  missing     | "none"
}

table Separator | text: Str {
  space         | " "
  semicolon     | ";"
  bracket       | "("
  line          | "\n"
  hyphen        | "-"
  underscore    | "_"
  accent        | "é"
}

data Mention { method: Method, verdict: Verdict, is_in_capitals: Bool }

test "a comment marks mail as forwarded exactly if it says that ARC passed" (
  mentions: List<Mention>,
  separator: Separator,
) {
  comment = mentions
    .map(mention => {
      words = "{mention.method.name}={mention.verdict.word}"
      if mention.is_in_capitals { words.upper_ascii() } else { words }
    })
    .join(separator.text)

  row = record("203.0.113.1", 1, reason: "local_policy", comment: comment)
  expect read_report(report_xml(5, [row])).rows[0].is_marked_forwarded
    == mentions.any(mention => mention.method == :arc and mention.verdict == :passed)
}
