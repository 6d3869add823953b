// The XML of reports, for the other tests.
import time
import ./feedback { Xml }
import ./ledger { Ledger }
import ./lists { owner_list }
import ./report { Report }
import ./traffic { Traffic }

// Returns the day number of a date in January 2027, whose 4th is a Monday.
pub fn january(day: Int) -> Int {
  time.Date { year: 2027, month: 1, day: 1 }.day_number() + day - 1
}

// Returns a date in 2026 as a day of January 2027, so 31 December is 0.
pub fn in_2026(month: Int, day: Int) -> Int {
  time.Date { year: 2026, month, day }.day_number() - january(0)
}

// `dkim` and `spf` are empty, or a result and its domain, as in "pass example.com". A third word is
// the selector in `dkim`, and the scope in `spf`. Commas separate several results. `credited` names
// the mechanisms that the receiver counted as a DMARC pass.
pub fn record(
  source: Str,
  count: Int,
  dkim: Str = "",
  spf: Str = "",
  credited: Str = "",
  from: Str = "example.com",
  reason: Str = "",
  comment: Str = "",
) -> Text {
  """
    <record>
      <row>
        <source_ip>{source}</source_ip><count>{count}</count>
        <policy_evaluated>
          {verdict("dkim", credited)}{verdict("spf", credited)}
          <reason><type>{reason}</type><comment>{comment}</comment></reason>
        </policy_evaluated>
      </row>
      <identifiers><header_from>{from}</header_from></identifiers>
      <auth_results>
        {results("dkim", "selector", dkim)}{results("spf", "scope", spf)}
      </auth_results>
    </record>
    """
}

fn verdict(mechanism: Str, credited: Str) -> Text {
  "<{mechanism}>{if credited.contains(mechanism) { "pass" } else { "fail" }}</{mechanism}>"
}

fn results(mechanism: Str, third_element: Str, checks: Str) -> Text {
  var xml = ""
  for words in checks.split_text(", ") {
    (outcome, some(rest)) = words.cut(' ') else continue
    (domain, third) = rest.cut(' ')
    detail = if third is some(word) { "<{third_element}>{word}</{third_element}>" } else { "" }
    xml.add(
      "<{mechanism}><domain>{domain}</domain>{detail}<result>{outcome}</result></{mechanism}>"
    )
  }

  xml
}

pub fn passing(source: Str, count: Int) -> Text {
  record(source, count, dkim: "pass example.com", spf: "pass example.com", credited: "dkim spf")
}

// A report that covers `length` days, of which the last is a day of January 2027.
pub fn report_xml(
  day: Int,
  records: [Text],
  reporter: Str = "big.example",
  id: Str = "1",
  domain: Str = "example.com",
  policy: Str = "<p>none</p>",
  length: Int = 1,
) -> Text {
  begin = (january(day) + 1 - length) * 86_400
  """
    <feedback>
      <report_metadata>
        <org_name>{reporter}</org_name><report_id>{id}</report_id>
        <date_range><begin>{begin}</begin><end>{begin + length * 86_400 - 1}</end></date_range>
      </report_metadata>
      <policy_published><domain>{domain}</domain>{policy}</policy_published>
      {records.join("")}
    </feedback>
    """
}

pub fn read_report(xml: Str) -> Report { Report.read(Xml.parse(xml)) }

// Judges one report that has these records, by `owner_list`.
pub fn traffic_of(rows: [Text], policy: Str = "<p>none</p>") -> Traffic {
  var ledger = Ledger.new()
  expect ledger.add("file", read_report(report_xml(5, rows, policy: policy))) == :accepted
  Traffic.of(owner_list.owner(), ledger)
}
