// Shows how failures have changed over time.
import time { Date }
import ./advice { latest_week }
import ./layout { Page, failure_rate }
import ./owner { Owner }
import ./traffic { Batch, Tally, Traffic }

pub fn write(edit page: Page, owner: Owner, traffic: Traffic) {
  write_weeks(edit page, traffic)
  write_services(edit page, owner, traffic)
}

fn write_weeks(edit page: Page, traffic: Traffic) {
  weeks = traffic.batches.group_by(batch => Date.from_day_number(batch.day).monday())
  if weeks.is_empty() { return }

  var rows: List<List<Text>> = [["Week of", "Messages", "Your services", "Forwarding", "Unknown"]]
  for monday in weeks.keys().sorted().reversed().first_items(page.list_limit) {
    mail = weeks[monday]
    rows.push([
      "{monday}",
      Tally.of(mail).messages.with_commas(),
      failures(mail.filter(batch => batch.group is :service(_))),
      failures(mail.filter(batch => batch.group is :forwarding)),
      failures(mail.filter(batch => batch.group is :unknown)),
    ])
  }

  page.heading("Failures by week")
  page.columns(rows, [:left, :right, :right, :right, :right])
  page.note_unlisted(weeks.size, "  ")
}

fn failures(mail: [Batch]) -> Text {
  tally = Tally.of(mail)
  if tally.failed == 0 { "0" } else { "{tally.failed.with_commas()} ({failure_rate(tally)})" }
}

fn write_services(edit page: Page, owner: Owner, traffic: Traffic) {
  var rows: List<List<Text>> = [["Service", "Earlier", "Latest week"]]
  for name in owner.services {
    mail = traffic.mail_of(:service(name))
    overall = Tally.of(mail)
    lately = Tally.of(latest_week(mail))
    earlier = Tally {
      messages: overall.messages - lately.messages,
      failed: overall.failed - lately.failed,
    }

    if earlier.messages == 0 { continue }
    rows.push([name, failure_rate(earlier), failure_rate(lately), direction(earlier, lately).name])
  }

  if rows.size == 1 { return }
  page.heading("Failure rate by service")
  page.columns(rows, [:left, :right, :right])
}

type Direction = better | steady | worse

// A change of less than one percentage point is steady.
fn direction(earlier: Tally, lately: Tally) -> Direction {
  change = percentage(lately) - percentage(earlier)
  if change >= 1.0 { :worse } else if change <= -1.0 { :better } else { :steady }
}

fn percentage(tally: Tally) -> F64 { F64(tally.failed) * 100.0 / F64(tally.messages) }
