import time { Date }
import ./lists { SampleList, owner_list, signers_list }
import ./policy { Action }
import ./samples { january, passing, read_report, record, report_xml }

// The sample list allows 2% to fail, and asks for reports on two days.
fn advice_on(reports: [Text], today: Int = 30, list: SampleList = owner_list) -> Advice {
  owner = list.owner()
  period = Period { since: none, until: Date.from_day_number(january(today)) }
  var intake = Intake.new(owner.domain, period)
  for xml in reports { intake.add("file", read_report(xml)) }
  advise(owner, intake, Traffic.of(owner, intake.ledger))
}

fn office(day: Int, passed: Int, failed: Int, policy: Str = "<p>none</p>") -> Text {
  report_xml(day, [passing("192.0.2.1", passed), record("192.0.2.1", failed)], policy: policy)
}

fn published(action: Action) -> CurrentPolicy {
  CurrentPolicy { policy: Policy.uniform(action), is_disputed: false }
}

fn to_quarantine() -> Advice { :tighten(published(:monitor), Policy.uniform(:quarantine)) }

fn wait_for(obstacles: List<Obstacle>) -> Advice { :wait(published(:monitor), obstacles) }

test "a service may fail exactly as much as is allowed, and no more" {
  scale = each(1, 10_000_000)
  good = office(29, 98 * scale, 0)
  expect advice_on([good, office(30, 0, 2 * scale)]) == to_quarantine()
  expect advice_on([good, office(30, 0, 2 * scale + 1)]) == wait_for([:failing("Office")])
}

test "that holds for totals far above any one record's count" {
  scale = 1_000_000_000_000_000
  expect not exceeds(Tally { messages: 100 * scale, failed: 2 * scale }, 2)
  expect exceeds(Tally { messages: 100 * scale + 1, failed: 2 * scale + 1 }, 2)
}

test "a large healthy service doesn't hide a small broken one" {
  billing = report_xml(30, [record("192.0.2.200", 1)])
  expect advice_on([office(29, 1_000_000, 0), billing]) == wait_for([:failing("Billing")])
}

test "a long good record doesn't hide a new fault, even if the service has been quiet since" {
  news = report_xml(30, [passing("198.51.100.1", 1)])
  expect advice_on([office(10, 1, 1), news, office(3, 1000, 0)]) == wait_for([:failing("Office")])
  expect advice_on([office(10, 1, 1), news, office(4, 1000, 0)]) == to_quarantine()
}

test "a good week doesn't make up for a bad record" {
  expect advice_on([office(1, 0, 50), office(30, 100, 0)]) == wait_for([:failing("Office")])
}

test "failures by forwarders and strangers are no obstacle" {
  others =
    report_xml(30, [record("203.0.113.1", 900), record("203.0.113.2", 900, reason: "forwarded")])
  expect advice_on([office(29, 10, 0), others]) == to_quarantine()
}

test "thin, old or doubtful evidence is an obstacle" {
  expect advice_on([])
    == :wait(none, [:too_few_days(0), :no_recent_report, :no_own_report, :no_known_mail])
  expect advice_on([office(30, 10, 0), report_xml(30, [], id: "2")]) == wait_for([:too_few_days(1)])
  expect advice_on([office(22, 10, 0), office(23, 10, 0)]) == wait_for([:no_recent_report])
  expect advice_on([office(22, 10, 0), office(24, 10, 0)]) == to_quarantine()
  expect advice_on([report_xml(29, []), report_xml(30, [passing("203.0.113.1", 5)])])
    == wait_for([:no_known_mail])
  expect advice_on([office(29, 10, 0), office(30, 10, 0), office(30, 0, 10)])
    == wait_for([:uncounted_files(1)])
}

test "old mail is the last obstacle, and isn't named if there's no recent report or no mail" {
  stale = office(23, 10, 0)
  expect advice_on([stale, report_xml(30, [])]) == wait_for([:no_recent_mail])
  expect advice_on([office(24, 10, 0), report_xml(30, [])]) == to_quarantine()
  expect advice_on([stale]) == wait_for([:too_few_days(1), :no_recent_report])
  expect advice_on([report_xml(30, [])]) == wait_for([:too_few_days(1), :no_known_mail])

  // A record of no messages isn't mail.
  expect advice_on([stale, office(30, 0, 0)]) == wait_for([:no_recent_mail])

  shop = "shop.example.com"
  subdomain = [
    report_xml(23, [record("192.0.2.1", 1)], domain: shop),
    report_xml(30, [], domain: shop),
  ]
  expect advice_on(subdomain) == :wait(none, [:failing("Office"), :no_own_report, :no_recent_mail])
}

test "the step starts from the newest policy of the domain itself" {
  rejecting = office(29, 10, 0, "<p>reject</p>")
  expect advice_on([rejecting, office(28, 10, 0)]) == :already_strictest(published(:reject))
  expect advice_on([rejecting, report_xml(30, [], domain: "a.example.com")])
    == :already_strictest(published(:reject))

  disputed = CurrentPolicy { ..published(:monitor), is_disputed: true }
  expect advice_on([rejecting, report_xml(29, [], id: "2"), office(28, 10, 0)])
    == :tighten(disputed, Policy.uniform(:quarantine))
}

fn crm(day: Int, outcome: Str) -> Text {
  report_xml(day, [record("203.0.113.1", 5, "{outcome} example.com crm1", "", "dkim")], id: outcome)
}

test "mail that names a service is an obstacle only if it's recent, and later than all its own" {
  waiting = wait_for([:unverified("CRM")])
  (reports, advice) = each(
    ([crm(24, "fail"), crm(1, "fail")], waiting),
    ([crm(23, "fail"), crm(1, "fail")], to_quarantine()),
    ([crm(29, "fail"), crm(28, "pass")], waiting),
    ([crm(29, "fail"), crm(29, "pass")], to_quarantine()),
    ([crm(29, "fail"), crm(30, "pass")], to_quarantine()),
  )

  expect advice_on([office(30, 10, 0)] + reports, list: signers_list) == advice
}

test "unverified services come after the failing ones, in the list's order, and before the rest" {
  helpdesk = report_xml(29, [record("203.0.113.1", 1, "fail helpdesk.example")])
  reports = [crm(30, "fail"), helpdesk, office(1, 0, 1)]
  expect advice_on(reports, list: signers_list)
    == wait_for([:failing("Office"), :unverified("Helpdesk"), :unverified("CRM"), :no_recent_mail])
}

test "a failing service is cleared by mail from its fixed_on on, and never by the date alone" {
  waiting = wait_for([:untested_fix("Office")])
  (date, advice) = each(
    ("0000-01-01", wait_for([:failing("Office")])),
    ("2027-01-27", wait_for([:failing("Office")])),
    ("2027-01-28", to_quarantine()),
    ("2027-01-29", waiting),
    ("2027-01-31", waiting),
    ("9999-12-31", waiting),
  )

  news = report_xml(30, [passing("198.51.100.1", 1)])
  reports = [office(28, 1, 0), news, office(27, 0, 50)]
  expect advice_on(reports, list: owner_list.with_fixed_on("Office", date)) == advice
}

test "a fix needs no mail to show it, unless the service was failing overall or in its latest week" {
  waiting = wait_for([:untested_fix("Office")])
  (reports, advice) = each(
    ([report_xml(28, []), report_xml(29, [])], to_quarantine()),
    ([office(28, 98, 0), office(29, 0, 2)], to_quarantine()),
    ([office(28, 97, 0), office(29, 0, 3)], waiting),
    ([office(1, 1000, 0), office(29, 1, 1)], waiting),
    ([office(1, 0, 50), office(29, 100, 0)], waiting),
  )

  news = report_xml(30, [passing("198.51.100.1", 1)])
  expect advice_on(reports + [news], list: owner_list.with_fixed_on("Office", "2027-01-30"))
    == advice
}

test "mail from before a fix is still recent mail, and the service's own" {
  list = signers_list.with_fixed_on("CRM", "2027-01-30")
  expect advice_on([crm(29, "pass"), crm(29, "fail")], list: list) == to_quarantine()
}

test "an untested fix comes after the unverified services, and before the rest" {
  expect advice_on(
    [crm(30, "fail"), office(1, 0, 1)],
    list: signers_list.with_fixed_on("Office", "2027-01-02"),
  ) == wait_for([:unverified("CRM"), :untested_fix("Office"), :no_recent_mail])
}
