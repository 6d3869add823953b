// Puts the advice into words.
import time { Date }
import ./advice { Advice, Obstacle }
import ./layout { Page, counted, failure_rate, messages }
import ./owner { Owner }
import ./period { Period, week }
import ./traffic { Tally, Traffic, latest_week }

// A service whose newest mail is this old gets a caution.
const quiet_days = 30

pub fn write(edit page: Page, owner: Owner, period: Period, traffic: Traffic, advice: Advice) {
  page.heading("Advice as of {period.until}")
  if advice.current()?.policy is some(policy) {
    page.line("  Your policy is {policy.tags(policy)}.")
  }

  match advice {
    :tighten(current, next) => page.line("  Ready to tighten it to {next.tags(current.policy)}.")
    :already_strictest(_) =>
      page.line("  It's as strict as it can be, and your services are healthy.")
    :wait(current, obstacles) => {
      is_strictest = current is some(known) and known.policy.stricter() is none
      page.line(
        if is_strictest { "  Failures are already rejected, but:" } else { "  Don't tighten yet:" }
      )
      for obstacle in obstacles { page.line("  - {describe(obstacle, owner, traffic)}") }
    }
  }

  write_cautions(edit page, owner, period, traffic, advice)
}

fn describe(obstacle: Obstacle, owner: Owner, traffic: Traffic) -> Text {
  match obstacle {
    :failing(service) => {
      mail = traffic.mail_to_judge(owner, service)
      overall = failure_rate(Tally.of(mail))
      lately = failure_rate(Tally.of(latest_week(mail)))
      "{service} fails {overall} overall and {lately} in its latest week. You allow {owner.allowance}%."
    }
    :unverified(service) =>
      "The newest mail that names {service} can't be verified. Check its keys."
    :untested_fix(service) => "{service} failed more than you allow before {owner.fixed_on[service]}, and no mail since shows that it's fixed."
    :uncounted_files(count) =>
      "{counted(count, "file", "files")} couldn't be counted, and may hide failures."
    :too_few_days(count) =>
      "There are reports for {counted(count, "day", "days")}, and you ask for {owner.min_days}."
    :no_recent_report => "There's no report for the last {week} days."
    :no_own_report => "There's no report on {owner.domain} itself, so its policy isn't known."
    :no_known_mail =>
      "No mail came from any of your services. Check their ranges, domains and selectors."
    :no_recent_mail => "None of your services sent mail in the last {week} days."
  }
}

// These don't hold a stricter policy back, but only the owner can tell whether they matter.
fn write_cautions(edit page: Page, owner: Owner, period: Period, traffic: Traffic, advice: Advice) {
  var cautions = List<Text>()
  if advice.current() is some(current) and current.is_disputed {
    cautions.push("The newest reports disagree about your policy. Check your DNS record.")
  }

  today = period.last_day()
  for service in owner.services {
    match traffic.mail_of(:service(service)).max_by(batch => batch.day) {
      none => cautions.push("{service} sent nothing that was reported, so it's untested.")
      some(newest) => if today - newest.day >= quiet_days {
        cautions.push("{service} has sent nothing since {Date.from_day_number(newest.day)}.")
      }
    }
  }

  for service in owner.services {
    failed = Tally.of(traffic.mail_naming(service)).failed
    if failed == 0 { continue }
    count = counted(failed, "failed message", "failed messages")
    cautions.push("{service} is named, without proof, by {count}.")
  }

  forwarded = Tally.of(traffic.mail_of(:forwarding)).failed
  if forwarded > 0 {
    cautions.push("{messages(forwarded)} failed after likely forwarding.")
  }

  unknown = Tally.of(traffic.mail_of(:unknown)).failed
  if unknown > 0 {
    cautions.push("{messages(unknown)} from unknown senders failed. Check that none is yours.")
  }

  if not cautions.is_empty() { page.line("  Bear in mind:") }
  for caution in cautions { page.line("  - {caution}") }
}
