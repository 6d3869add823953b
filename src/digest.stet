// Writes what the command prints.
import ./advice { Advice }
import ./calendar { report_days }
import ./gaps
import ./intake { Intake }
import ./layout { Page, counted, day_range, messages, tally_cells }
import ./listable
import ./networks
import ./owner { Owner }
import ./remedies
import ./traffic { Group, Tally, Traffic }
import ./trends
import ./verdict

pub fn write(
  owner: Owner,
  intake: Intake,
  traffic: Traffic,
  advice: Advice,
  list_limit: Size,
) -> Text {
  var page = Page.new(list_limit)
  write_overview(edit page, intake)
  verdict.write(edit page, owner, intake.period, traffic, advice)
  write_groups(edit page, owner, traffic, advice)
  remedies.write(edit page, owner, traffic, advice)
  listable.write(edit page, traffic)
  networks.write(edit page, traffic, :forwarding)
  networks.write(edit page, traffic, :unknown)
  trends.write(edit page, owner, traffic)
  gaps.write(edit page, intake)
  write_set_aside(edit page, intake)
  page.text
}

fn write_overview(edit page: Page, intake: Intake) {
  reports = counted(intake.ledger.entries.size, "report", "reports")
  days = report_days(intake)
  dates = if (days.min(), days.max()) is (some(first), some(last)) {
    ", {day_range(first, last)}"
  } else {
    ""
  }

  page.line("{intake.domain}: {messages(intake.ledger.total)} in {reports}{dates}")
}

fn write_groups(edit page: Page, owner: Owner, traffic: Traffic, advice: Advice) {
  var rows: List<List<Text>> = [["Sender", "Messages", "Failed", "Rate"]]
  for name in owner.services {
    var cells = tally_cells(name, Tally.of(traffic.mail_to_judge(owner, name)))
    if advice.blames(name) { cells.push("misconfigured") }
    rows.push(cells)

    fixed_on = owner.fixed_on.get(name) else continue
    earlier = Tally.of(traffic.mail_before_fix(owner, name))
    if earlier.messages > 0 { rows.push(tally_cells("{name} before {fixed_on}", earlier)) }
  }

  for group in [Group.forwarding, :unknown] {
    rows.push(tally_cells(group.title(), Tally.of(traffic.mail_of(group))))
  }

  rows.push(tally_cells("Total", Tally.of(traffic.batches)))
  page.heading("Senders")
  page.columns(rows, [:left, :right, :right, :right])
}

fn write_set_aside(edit page: Page, intake: Intake) {
  if intake.set_aside.is_empty() { return }

  page.heading("Not counted")
  var resent = 0, outside = 0, other_domains = Map<Text, Int>()
  for item in intake.set_aside {
    match item.reason {
      :resent => resent += 1
      :outside_period => outside += 1
      :other_domain(domain) => other_domains.increment(domain)
      :conflicting(first) => page.line("  {item.file} is the same report as {first}, but differs")
      :unreadable(why) => page.line("  {item.file} can't be read: {why}")
    }
  }

  if resent > 0 {
    page.line("  {counted(resent, "resent report", "resent reports")}")
  }

  if outside > 0 {
    before = if intake.period.since is some(since) { "before {since} or " } else { "" }
    page.line("  {counted(outside, "report", "reports")} dated {before}after {intake.period.until}")
  }

  for domain, count in other_domains {
    page.line("  {counted(count, "report", "reports")} about {domain}")
  }
}
