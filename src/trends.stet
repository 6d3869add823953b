// Shows how failures have changed over time.
import time { Date }
import ./layout { Page, failure_rate }
import ./owner { Owner }
import ./traffic { Batch, Tally, Traffic, latest_week }

pub fn write(edit page: Page, owner: Owner, traffic: Traffic) {
  write_weeks(edit page, traffic)
  write_services(edit page, owner, traffic)
}

fn write_weeks(edit page: Page, traffic: Traffic) {
  weeks = traffic.batches.group_by(batch => Date.from_day_number(batch.day).monday())
  if weeks.is_empty() { return }

  var rows: List<List<Text>> = [["Week of", "Messages", "Your services", "Forwarding", "Unknown"]]
  for monday in weeks.keys().sorted().reversed().first_items(page.list_limit) {
    mail = weeks[monday]
    rows.push([
      "{monday}",
      Tally.of(mail).messages.with_commas(),
      failures(mail.filter(batch => batch.group is :service(_))),
      failures(mail.filter(batch => batch.group is :forwarding)),
      failures(mail.filter(batch => batch.group is :unknown)),
    ])
  }

  page.heading("Failures by week")
  page.columns(rows, [:left, :right, :right, :right, :right])
  page.note_unlisted(weeks.size, "  ")
}

fn failures(mail: [Batch]) -> Text {
  tally = Tally.of(mail)
  if tally.failed == 0 { "0" } else { "{tally.failed.with_commas()} ({failure_rate(tally)})" }
}

fn write_services(edit page: Page, owner: Owner, traffic: Traffic) {
  var rows: List<List<Text>> = [["Service", "Earlier", "Latest week"]]
  for name in owner.services {
    mail = traffic.mail_of(:service(name))
    overall = Tally.of(mail)
    lately = Tally.of(latest_week(mail))
    earlier = Tally {
      messages: overall.messages - lately.messages,
      failed: overall.failed - lately.failed,
    }

    if earlier.messages == 0 { continue }
    rows.push([name, failure_rate(earlier), failure_rate(lately), direction(earlier, lately).name])
  }

  if rows.size == 1 { return }
  page.heading("Failure rate by service")
  page.columns(rows, [:left, :right, :right])
}

type Direction = better | steady | worse

// A change of less than one percentage point is steady. Floats would make 1.4 - 0.4 less than 1.
fn direction(earlier: Tally, lately: Tally) -> Direction {
  require earlier.messages > 0 and lately.messages > 0
  claim (result is :worse) == is_a_point_higher(lately, earlier)
  claim (result is :better) == is_a_point_higher(earlier, lately)

  // Both of these are fractions of `whole`.
  whole = i128(earlier.messages) * i128(lately.messages)
  change =
    i128(lately.failed) * i128(earlier.messages) - i128(earlier.failed) * i128(lately.messages)
  point = (whole + 99) / 100
  if change >= point { :worse } else if change <= -point { :better } else { :steady }
}

// This is high.failed / high.messages >= low.failed / low.messages + 1 / 100, multiplied out.
spec fn is_a_point_higher(high: Tally, low: Tally) -> Bool {
  100 * high.failed * low.messages >= (100 * low.failed + low.messages) * high.messages
}
