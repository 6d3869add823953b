// A report whose values have been checked. Reports come from strangers, so one that has any
// unusable value is refused whole.
import addr { Addr }
import time { DayNumber }
import ./domains
import ./feedback { AuthResult, Feedback, Published, OverrideReason, Record }
import ./policy { Action, Coverage, Reported }

pub type Count = Int where it >= 0
pub type RowCount = Int where 1 <= it <= 1_000_000_000

// Both days are included, and are in UTC.
pub data Days { first: DayNumber, last: DayNumber } where first <= last

// Whether a check is used to describe why mail fails. It has no say in anything else.
pub type DescriptionRole =
  | usual
  | left_out     // DKIM's "none", which says that there was no signature to go wrong.
  | last_resort  // SPF for the server's HELO name, since DMARC goes by the bounce address.

// One DKIM signature or SPF lookup, which may be for any domain.
pub data Check {
  domain: Text,
  selector: Text = "",  // This is in lower case, and empty unless a signature gave one.
  is_pass: Bool,
  role: DescriptionRole = :usual,
}

// What a receiver says about one mechanism, DKIM or SPF.
pub data Evidence {
  checks: List<Check> = [],
  is_credited: Bool = false,  // The receiver itself counted the mechanism as a DMARC pass.
  is_strict: Bool = false,    // The policy demanded exactly the From domain.
}

// Messages that came from one address and had the same results.
pub data Row {
  source: Addr,
  count: RowCount,
  header_from: Text,
  dkim: Evidence,
  spf: Evidence,
  is_marked_forwarded: Bool = false,
}

pub data Report {
  reporter: Text,
  id: Text,
  domain: domains.Name,
  days: Days,  // Its messages are counted on the last of them.
  policy: Reported,
  rows: List<Row>,
}

const max_given_days = 7

// Returns the days that count toward min_days and fill gaps. A wrong start can't stretch them.
pub fn Report.given_days(self) -> Days {
  claim every day: DayNumber { (result.first <= day <= result.last) == @gives(day) }
  claim result.last - result.first < 7

  Days { first: max(@days.first, @days.last - max_given_days + 1), last: @days.last }
}

// The day is among the last seven that the report covers.
pub spec fn Report.gives(self, day: Int) -> Bool {
  @days.first <= day <= @days.last and @days.last - day < 7
}

pub data Invalid { element: Text, value: Text }

pub fn Invalid.message(self) -> Text {
  if @value.is_empty() { return "<{@element}> is missing" }
  "<{@element}> can't be \"{@value.first_bytes(60)}\""
}

pub fn Report.read(feedback: Feedback) -> Report {
  claim if succeeds {
    result.domain == domains.normalize(feedback.published.domain)
  }

  claim if succeeds {
    are_rows_of(result.rows, feedback.records, feedback.published)
  }

  claim if succeeds { is_policy_of(result.policy, feedback.published) }

  published = feedback.published
  name = if feedback.org_name.is_empty() { feedback.email } else { feedback.org_name }
  Report {
    reporter: required("org_name", name).lower_ascii(),
    id: required("report_id", feedback.report_id),
    domain: read_domain(published.domain),
    days: read_days(feedback.begin, feedback.end),
    policy: read_policy(published),
    rows: read_rows(feedback.records, published),
  }
}

// Each record that has any messages is one row, in order, with the same count, address, From domain
// and passes, and the published alignment.
pub spec fn are_rows_of(rows: [Row], records: [Record], published: Published) -> Bool {
  with_mail = records.filter(record => record.count.to_int() != 0)
  rows.size == with_mail.size and every i, row in rows { is_row_of(row, with_mail[i], published) }
}

spec fn is_row_of(row: Row, record: Record, published: Published) -> Bool {
  record.count.to_int() == row.count
    and addr.parse(record.source_ip) is some(source)
    and row.source == source.unmapped()
    and row.header_from == domains.normalize(
      if record.header_from.is_empty() { published.domain } else { record.header_from }
    )
    and row.dkim.is_strict == published.adkim.equals_no_case_ascii("s")
    and row.spf.is_strict == published.aspf.equals_no_case_ascii("s")
    and is_evidence_of(row.dkim, record.dkim, record.evaluated_dkim)
    and is_evidence_of(row.spf, record.spf, record.evaluated_spf)
}

// Each result stays with its own domain.
spec fn is_evidence_of(evidence: Evidence, results: [AuthResult], evaluated: Str) -> Bool {
  evidence.is_credited == evaluated.equals_no_case_ascii("pass")
    and evidence.checks.size == results.size
    and every i, check in evidence.checks {
      check.domain == domains.normalize(results[i].domain)
        and check.selector == results[i].selector.lower_ascii()
        and check.is_pass == results[i].outcome.equals_no_case_ascii("pass")
    }
}

spec fn is_policy_of(policy: Reported, published: Published) -> Bool {
  published.p.equals_no_case_ascii(policy.p.word)
    and is_tag_of(policy.sp, published.sp)
    and is_tag_of(policy.np, published.np)
    and (if published.pct.is_empty() {
      policy.percent == 100
    } else {
      published.pct.to_int() == policy.percent
    })
    and policy.is_testing == published.testing.equals_no_case_ascii("y")
}

spec fn is_tag_of(tag: Action?, value: Str) -> Bool {
  if tag is some(action) { value.equals_no_case_ascii(action.word) } else { value.is_empty() }
}

fn required(element: Str, value: Str) -> Text {
  if value.is_empty() { fail Invalid { element, value } }
  value
}

// A garbled name may stand for the owner's domain, so it can't be set aside as someone else's.
fn read_domain(value: Str) -> domains.Name {
  domains.Name.of(domains.normalize(value)) else fail Invalid { element: "domain", value }
}

const day_seconds = 24 * 60 * 60

type Seconds = Int where 0 <= it <= time.max_millis / 1000

fn read_seconds(element: Str, value: Str) -> Seconds {
  number = value.to_int() else fail Invalid { element, value }
  Seconds.of(number) else fail Invalid { element, value }
}

// Receivers start their days at different hours, and some end them a second into the next. So a
// report covers each day whose noon it includes, or if there's none, the day on which it begins.
fn read_days(begin_text: Str, end_text: Str) -> Days {
  begin = read_seconds("begin", begin_text)
  end = read_seconds("end", end_text)
  if end < begin { fail Invalid { element: "end", value: end_text } }

  first = (begin - day_seconds / 2).ceil_div(day_seconds)
  last = (end - 1 - day_seconds / 2).floor_div(day_seconds)
  if first <= last { return Days { first, last } }
  Days { first: begin / day_seconds, last: begin / day_seconds }
}

fn read_action(element: Str, value: Str) -> Action {
  Action.all.first_where(action => value.equals_no_case_ascii(action.word))
    else fail Invalid { element, value }
}

fn read_percent(value: Str) -> Coverage {
  number = value.to_int() else fail Invalid { element: "pct", value }
  Coverage.of(number) else fail Invalid { element: "pct", value }
}

fn read_policy(published: Published) -> Reported {
  Reported {
    p: read_action("p", published.p),
    sp: if published.sp.is_empty() { none } else { read_action("sp", published.sp) },
    np: if published.np.is_empty() { none } else { read_action("np", published.np) },
    percent: if published.pct.is_empty() { 100 } else { read_percent(published.pct) },
    is_testing: published.testing.equals_no_case_ascii("y"),
  }
}

fn read_rows(records: [Record], published: Published) -> List<Row> {
  claim if succeeds { are_rows_of(result, records, published) }

  var rows = List<Row>()
  for record in records {
    invalid_count = Invalid { element: "count", value: record.count }
    number = record.count.to_int() else fail invalid_count

    // On a day with no mail, some receivers send one record that's blank but for a count of 0.
    if number == 0 { continue }

    count = RowCount.of(number) else fail invalid_count
    source = addr.parse(record.source_ip)
      else fail Invalid { element: "source_ip", value: record.source_ip }

    // Some receivers leave this blank.
    from = if record.header_from.is_empty() { published.domain } else { record.header_from }
    rows.push(Row {
      source: source.unmapped(),
      count,
      header_from: domains.normalize(from),
      dkim: read_evidence(record.dkim, record.evaluated_dkim, published.adkim, signature_role),
      spf: read_evidence(record.spf, record.evaluated_spf, published.aspf, lookup_role),
      is_marked_forwarded: record.reasons.any(means_forwarded),
    })
  }

  rows
}

// Any word but "pass" is a failure, including one that the standard doesn't have.
fn read_evidence(
  results: [AuthResult],
  evaluated: Str,
  alignment: Str,
  role_of: fn(AuthResult) -> DescriptionRole,
) -> Evidence {
  claim is_evidence_of(result, results, evaluated)

  Evidence {
    checks: results.map(found => Check {
      domain: domains.normalize(found.domain),
      selector: found.selector.lower_ascii(),
      is_pass: found.outcome.equals_no_case_ascii("pass"),
      role: role_of(found),
    }),
    is_credited: evaluated.equals_no_case_ascii("pass"),
    is_strict: alignment.equals_no_case_ascii("s"),
  }
}

fn signature_role(found: AuthResult) -> DescriptionRole {
  if found.outcome.equals_no_case_ascii("none") { :left_out } else { :usual }
}

fn lookup_role(found: AuthResult) -> DescriptionRole {
  if found.scope.equals_no_case_ascii("helo") { :last_resort } else { :usual }
}

fn means_forwarded(reason: OverrideReason) -> Bool {
  match reason.kind.lower_ascii() {
    "forwarded" | "trusted_forwarder" | "mailing_list" => true
    "local_policy" => says_arc_passed(reason.comment.lower_ascii())
    else => false
  }
}

// It has to start a word, since "dmarc=pass" ends the same way.
fn says_arc_passed(comment: [u8]) -> Bool {
  for at in 0..comment.size {
    is_in_word = at > 0 and (comment[at - 1].is_letter() or comment[at - 1].is_digit())
    if not is_in_word and comment[at..].starts_with("arc=pass") { return true }
  }

  false
}
