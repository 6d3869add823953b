// Decides whether the owner should tighten the policy, and what stands in the way.
import ./calendar { days_with_reports, report_days }
import ./current { CurrentPolicy, current_policy, is_newest_own, newest_policies }
import ./intake { Intake }
import ./owner { Allowance, Owner }
import ./period { Period }
import ./policy { Policy }
import ./traffic {
  Batch, Tally, Traffic, counted_mail, judged_mail, latest_week, names_only_services,
}

pub type Obstacle =
  | failing(service: Text)
  | unverified(service: Text)
  | untested_fix(service: Text)
  | uncounted_files(count: Int)
  | too_few_days(count: Int)
  | no_recent_report
  | no_own_report
  | no_known_mail
  | no_recent_mail

// Each case has the policy that was judged. Only a wait can be given without knowing it.
pub type Advice =
  | tighten(current: CurrentPolicy, next: Policy)
  | already_strictest(current: CurrentPolicy)
  | wait(current: CurrentPolicy?, obstacles: List<Obstacle>)

pub fn Advice.current(self) -> CurrentPolicy? {
  match self {
    :tighten(current, _) | :already_strictest(current) => current
    :wait(current, _) => current
  }
}

pub fn Advice.blames(self, service: Str) -> Bool {
  self is :wait(_, obstacles) and obstacles.has(:failing(service))
}

pub fn advise(owner: Owner, intake: Intake, traffic: Traffic) -> Advice {
  proved require traffic.batches == counted_mail(owner, intake.ledger)
  proved require names_only_services(owner, traffic.batches)
  claim (result is not :wait(_, _)) == (is_safe(owner, intake) and has_evidence(owner, intake))

  // Tightening is never recommended while a known service exceeds the allowed failure rate.
  claim if result is not :wait(_, _) {
    every name in owner.services {
      is_healthy(judged_mail(owner, traffic.batches, name), owner.allowance)
    }
  }

  // A date alone never clears a service. If it fails over all its mail, it takes mail from that
  // day or later.
  claim if result is not :wait(_, _) {
    every name in owner.services {
      is_healthy(traffic.batches.filter(batch => batch.group == :service(name)), owner.allowance)
        or (owner.fixed_on.get(name) is some(date) and any own in traffic.batches {
          own.group == :service(name) and own.day >= date.day_number()
        })
    }
  }

  claim if result is not :wait(_, _) {
    every item in intake.set_aside { not (item.reason is :unreadable(_) | :conflicting(_)) }
  }

  // Advice to go ahead never rests on old mail alone.
  claim if result is not :wait(_, _) {
    any batch in traffic.batches {
      batch.group is :service(_) and intake.period.until.day_number() - batch.day < 7
    }
  }

  // Nor is it given while recent mail names a service, and is newer than all of that service's own.
  claim if result is not :wait(_, _) {
    every batch in traffic.batches {
      if batch.named is some(name) and intake.period.until.day_number() - batch.day < 7 {
        any own in traffic.batches { own.group == :service(name) and own.day >= batch.day }
      }
    }
  }

  // No report stands in for more than a week of the days that the owner asks for.
  claim if result is not :wait(_, _) { owner.min_days <= 7 * intake.ledger.entries.size }

  claim result.current() == current_policy(intake)

  // Advice to go ahead starts from the weakest policy in the newest reports on the domain itself.
  claim if result is not :wait(_, _) {
    current_policy(intake) is some(current)
      and current.policy.is_weakest_of(newest_policies(intake))
      and current.policy.stricter() == if result is :tighten(_, next) { some(next) } else { none }
  }

  // A step loosens a tag that one of that day's reports gives only if another contradicts that
  // report, and never because one leaves the tag out.
  claim if result is :tighten(_, next) {
    every _, entry in intake.ledger.entries {
      if is_newest_own(intake, entry.report) and next.loosens(entry.report.policy) {
        any _, other in intake.ledger.entries {
          is_newest_own(intake, other.report)
            and other.report.policy.contradicts(entry.report.policy)
        }
      }
    }
  }

  // Nothing is left to tighten only if all of that day's reports say that every failure is
  // rejected.
  claim if result is :already_strictest(_) {
    every _, entry in intake.ledger.entries {
      if is_newest_own(intake, entry.report) {
        entry.report.policy.with_defaults().rejects_every_failure()
      }
    }
  }

  // The services that are blamed are exactly those that exceed it.
  claim if result is :wait(_, obstacles) {
    every name in owner.services {
      obstacles.has(:failing(name))
        != is_healthy(judged_mail(owner, traffic.batches, name), owner.allowance)
    }
  }

  var obstacles = service_obstacles(owner, traffic, intake.period)
  obstacles.append(evidence_obstacles(owner, intake, traffic))
  current = current_policy(intake) else return :wait(none, obstacles)
  if not obstacles.is_empty() { return :wait(current, obstacles) }
  if current.policy.stricter() is some(next) {
    :tighten(current, next)
  } else {
    :already_strictest(current)
  }
}

// On the same mail, no fixed_on but a service's own has a say in whether it holds the advice back.
pub proof fn only_its_own_fix_counts(before: Owner, after: Owner, mail: [Batch], service: Text) {
  require before.allowance == after.allowance
  require before.fixed_on.get(service) == after.fixed_on.get(service)
  claim is_healthy(judged_mail(before, mail, service), before.allowance)
    == is_healthy(judged_mail(after, mail, service), after.allowance)
  claim has_untested_fix(before, mail, service) == has_untested_fix(after, mail, service)
}

// A service that has no fixed_on is judged on all its mail, and never waits for a fix to be shown.
pub proof fn no_fix_changes_nothing(owner: Owner, mail: [Batch], service: Text) {
  require not owner.fixed_on.has(service)
  claim judged_mail(owner, mail, service) == mail.filter(batch => batch.group == :service(service))
  claim not has_untested_fix(owner, mail, service)
}

// No file is in doubt, and in the reports that count each service is healthy and verified, and
// has no untested fix.
pub spec fn is_safe(owner: Owner, intake: Intake) -> Bool {
  opaque
  mail = counted_mail(owner, intake.ledger)
  not intake.has_problem() and every name in owner.services {
    is_healthy(judged_mail(owner, mail, name), owner.allowance)
      and is_verified(mail, name, intake.period.until.day_number())
      and not has_untested_fix(owner, mail, name)
  }
}

// Only the service's fixed_on keeps it from failing, and none of its mail is that recent.
spec fn has_untested_fix(owner: Owner, mail: [Batch], service: Text) -> Bool {
  judged_mail(owner, mail, service).size == 0
    and not is_healthy(mail.filter(batch => batch.group == :service(service)), owner.allowance)
}

// No mail from the last seven days both names the service and is newer than all of its own.
spec fn is_verified(mail: [Batch], service: Text, today: Int) -> Bool {
  every batch in mail {
    batch.named != service
      or today - batch.day >= 7
      or any own in mail { own.group == :service(service) and own.day >= batch.day }
  }
}

// There are reports for enough days, one from the last seven, one on the domain itself, and mail
// from a known service in the last seven.
pub spec fn has_evidence(owner: Owner, intake: Intake) -> Bool {
  opaque
  days = intake.ledger.entries.values().map(entry => entry.report.days.last)
  days_with_reports(intake).size >= owner.min_days
    and days.any(day => intake.period.until.day_number() - day < 7)
    and intake.ledger.entries.values().any(entry => entry.report.domain == intake.domain)
    and counted_mail(owner, intake.ledger)
      .any(batch => batch.group is :service(_) and intake.period.until.day_number() - batch.day < 7)
}

// The failure rate is allowed over all of a service's mail, and over its latest week of mail.
pub spec fn is_healthy(mail: [Batch], allowance: Allowance) -> Bool {
  is_allowed(mail, allowance)
    and is_allowed(mail.filter(batch => mail.all(other => other.day - batch.day < 7)), allowance)
}

// The allowance's units are hundredths of a percent.
pub spec fn is_allowed(mail: [Batch], allowance: Allowance) -> Bool {
  failed = mail.sum(batch => if batch.findings.is_pass() { 0 } else { batch.count })
  failed * 10_000 <= allowance.units * mail.sum(batch => batch.count)
}

// Returns the reasons why tightening could hurt one of the owner's services.
fn service_obstacles(owner: Owner, traffic: Traffic, period: Period) -> List<Obstacle> {
  claim result.is_empty() == every name in owner.services {
    is_healthy(judged_mail(owner, traffic.batches, name), owner.allowance)
      and is_verified(traffic.batches, name, period.until.day_number())
      and not has_untested_fix(owner, traffic.batches, name)
  }

  claim every name in owner.services {
    result.has(:failing(name))
      != is_healthy(judged_mail(owner, traffic.batches, name), owner.allowance)
  }

  failing_services(owner, traffic).map(name => Obstacle.failing(name))
    + unverified_services(owner, traffic, period).map(name => Obstacle.unverified(name))
    + untested_fixes(owner, traffic).map(name => Obstacle.untested_fix(name))
}

fn failing_services(owner: Owner, traffic: Traffic) -> List<Text> {
  claim every name in owner.services {
    result.has(name) != is_healthy(judged_mail(owner, traffic.batches, name), owner.allowance)
  }

  owner.services.filter(name => is_failing(traffic.mail_to_judge(owner, name), owner.allowance))
}

fn is_failing(mail: [Batch], allowance: Allowance) -> Bool {
  claim result == not is_healthy(mail, allowance)

  exceeds(Tally.of(mail), allowance) or exceeds(Tally.of(latest_week(mail)), allowance)
}

fn exceeds(tally: Tally, allowance: Allowance) -> Bool {
  i128(tally.failed) * 10_000 > i128(allowance.units) * i128(tally.messages)
}

fn unverified_services(owner: Owner, traffic: Traffic, period: Period) -> List<Text> {
  claim every name in result { owner.services.has(name) }
  claim every name in owner.services {
    result.has(name) != is_verified(traffic.batches, name, period.until.day_number())
  }

  owner.services.filter(name => is_unverified(traffic, name, period))
}

// If a service's key breaks, its mail turns unknown, and the mail that's left looks healthy.
fn is_unverified(traffic: Traffic, service: Text, period: Period) -> Bool {
  claim result == not is_verified(traffic.batches, service, period.until.day_number())

  newest = traffic.mail_naming(service).map(batch => batch.day).max() else return false
  period.is_recent(newest) and traffic.mail_of(:service(service)).all(own => own.day < newest)
}

// With no mail since its fix, the newest that's known of a service is that it fails.
fn untested_fixes(owner: Owner, traffic: Traffic) -> List<Text> {
  claim every name in result { owner.services.has(name) }
  claim every name in owner.services {
    result.has(name) == has_untested_fix(owner, traffic.batches, name)
  }

  owner.services.filter(
    name => traffic.mail_to_judge(owner, name).is_empty()
      and is_failing(traffic.mail_of(:service(name)), owner.allowance)
  )
}

// Returns the reasons why the reports can't show that tightening is safe.
fn evidence_obstacles(owner: Owner, intake: Intake, traffic: Traffic) -> List<Obstacle> {
  proved require traffic.batches == counted_mail(owner, intake.ledger)
  claim result.is_empty() == (not intake.has_problem() and has_evidence(owner, intake))
  claim if result.is_empty() { owner.min_days <= 7 * intake.ledger.entries.size }
  claim every obstacle in result { obstacle is not :failing(_) }

  var obstacles = List<Obstacle>()
  problems = intake.set_aside.count(item => item.reason.is_problem())
  if problems > 0 { obstacles.push(:uncounted_files(problems)) }

  days = days_with_reports(intake)
  if days.size < owner.min_days { obstacles.push(:too_few_days(days.size)) }
  has_recent_report = report_days(intake).any(day => intake.period.is_recent(day))
  if not has_recent_report { obstacles.push(:no_recent_report) }
  if current_policy(intake) is none { obstacles.push(:no_own_report) }

  has_recent_mail =
    traffic.batches.any(batch => batch.group is :service(_) and intake.period.is_recent(batch.day))
  if not traffic.batches.any(batch => batch.group is :service(_)) {
    obstacles.push(:no_known_mail)
  } else if has_recent_report and not has_recent_mail {
    obstacles.push(:no_recent_mail)
  }

  obstacles
}
