// Sorts the accepted messages into groups: each known service, likely forwarding and unknown
// senders.
import addr { Addr }
import time { DayNumber }
import ./aliases { alias_to_list, is_shown, same_service, service_by_alias, with_passes }
import ./alignment { Findings, earns_pass, examine }
import ./compared { ComparedRow }
import ./ledger { Entry, Ledger }
import ./owner { Alias, Owner }
import ./period { is_in_week_to }
import ./report { Count, Row, RowCount }

pub type Group = service(Text) | forwarding | unknown

pub fn Group.title(self) -> Text {
  match self {
    :service(name) => name
    :forwarding => "Likely forwarding"
    :unknown => "Unknown senders"
  }
}

// One row of a report, once it's been judged.
pub data Batch {
  day: DayNumber,
  source: Addr,
  count: RowCount,
  findings: Findings,
  group: Group,
  strict_from: Text?,  // The From domain, if DKIM or SPF has to be for exactly that.
  named: Text?,  // The service that an unknown sender's failed mail names, which anyone can forge.
  listable: Alias?,  // The owner could list this to make it a service's mail.
}

pub fn Batch.failed(self) -> Count {
  if @findings.is_pass() { 0 } else { @count }
}

pub fn Batch.of(owner: Owner, day: DayNumber, row: Row) -> Batch {
  claim result.day == day and result.count == row.count and result.findings == examine(owner, row)
  claim result.source == row.source

  // Mail from a listed address is always its service's, and can't be put down to forwarding.
  claim if owner.service_at(row.source) is some(name) { result.group == :service(name) }

  // Other mail is a service's only on a passing check that matches what's listed for it.
  claim if result.group is :service(name) and owner.service_at(row.source) is none {
    any alias, holder in owner.aliases { holder == name and is_shown(owner, row, alias) }
  }

  claim if owner.service_at(row.source) is none {
    if row.is_marked_forwarded {
      result.group == :forwarding
    } else if service_by_alias(owner, row) is some(name) {
      result.group == :service(name)
    } else {
      result.group is not :service(_)
    }
  }

  // No mail is put in a group that the digest doesn't list, and the advice doesn't look at.
  claim if result.group is :service(name) { owner.services.has(name) }

  // An unknown sender's failed mail names the service that would have had it if its checks passed.
  claim result.named
    == if result.group is :unknown and not result.findings.is_pass() {
      service_by_alias(owner, with_passes(row))
    } else {
      none
    }

  claim if result.named is some(name) { owner.services.has(name) }

  findings = examine(owner, row)
  group: Group = if owner.service_at(row.source) is some(name) {
    :service(name)
  } else if row.is_marked_forwarded {
    :forwarding
  } else if service_by_alias(owner, row) is some(name) {
    :service(name)
  } else if looks_forwarded(findings) {
    :forwarding
  } else {
    :unknown
  }

  strict_from: Text? = if row.dkim.is_strict or row.spf.is_strict { row.header_from } else { none }
  is_unproven = group is :unknown and not findings.is_pass()
  named = if is_unproven { service_by_alias(owner, with_passes(row)) } else { none }
  is_settled = group is :service(_) or row.is_marked_forwarded
  listable = if is_settled { none } else { alias_to_list(owner, row) }
  Batch { day, source: row.source, count: row.count, findings, group, strict_from, named, listable }
}

// Forwarding keeps a signature and loses SPF. A broken signature isn't evidence, since anyone can
// add one.
fn looks_forwarded(findings: Findings) -> Bool {
  findings.dkim is :aligned and findings.spf is not :aligned
}

// Listing a service changes whose mail a row is, but never how much there is or whether it passes.
pub proof fn listing_changes_no_count(before: Owner, after: Owner, day: DayNumber, row: Row) {
  require before.domain == after.domain and before.organization == after.organization
  claim if Batch.of(before, day, row) returns first {
    if Batch.of(after, day, row) returns second {
      first.count == second.count and first.failed() == second.failed()
    }
  }
}

// What only serves to describe a failure has no say in whether mail passes, whose it is or whom it
// names. So rows that differ in nothing else are judged alike.
pub proof fn describing_changes_no_judgment(owner: Owner, day: DayNumber, a: Row, b: Row) {
  require ComparedRow.of(a) == ComparedRow.of(b)
  claim if Batch.of(owner, day, a) returns first {
    if Batch.of(owner, day, b) returns second {
      first.count == second.count
        and first.failed() == second.failed()
        and first.group == second.group
        and first.named == second.named
    }
  }

  prove earns_pass(owner, a.header_from, a.dkim) == earns_pass(owner, b.header_from, b.dkim)
  prove earns_pass(owner, a.header_from, a.spf) == earns_pass(owner, b.header_from, b.spf)

  same_service(owner, a, b)
  same_service(owner, with_passes(a), with_passes(b))
}

// No fixed_on has a say in whose mail a row is, or anything else that's found about it.
pub proof fn fixed_on_changes_no_batch(before: Owner, after: Owner, day: DayNumber, row: Row) {
  require before.domain == after.domain and before.organization == after.organization
  require before.services == after.services
  require identical(before.ranges, after.ranges) and identical(before.aliases, after.aliases)
  claim if Batch.of(before, day, row) returns first {
    if Batch.of(after, day, row) returns second { first == second }
  }
}

pub fn batches_of(owner: Owner, entry: Entry) -> List<Batch> {
  claim result.sum(batch => batch.count) == entry.report.rows.sum(row => row.count)
  claim result.size == entry.report.rows.size
  claim names_only_services(owner, result)
  claim every i, row in entry.report.rows {
    result[i] == Batch.of(owner, entry.report.days.last, row)
  }

  entry.report.rows.map(row => Batch.of(owner, entry.report.days.last, row))
}

pub type Traffic {
  pub readonly batches: List<Batch>,
  pub readonly groups: Map<Group, List<Batch>>,
  naming: List<Batch>,  // These are kept apart, so that they're quick to search for each service.
}
  claim @naming == @batches.filter(batch => batch.named is not none)
  claim every batch in @batches { @groups.has(batch.group) }
  claim every group, members in @groups {
    members == @batches.filter(batch => batch.group == group)
  }

// Every row of every report that counts.
pub spec fn counted_mail(owner: Owner, ledger: Ledger) -> [Batch] {
  ledger.entries.values().flat_map(entry => batches_of(owner, entry))
}

pub spec fn names_only_services(owner: Owner, mail: [Batch]) -> Bool {
  every batch in mail {
    if batch.named is some(name) { owner.services.has(name) }
  }
}

pub fn Traffic.of(owner: Owner, ledger: Ledger) -> Traffic {
  claim result.batches == counted_mail(owner, ledger)
  claim names_only_services(owner, result.batches)

  // The groups' message counts add up to the accepted total.
  claim result.groups.values().sum(members => members.sum(batch => batch.count)) == ledger.total

  var batches = List<Batch>()
  for _, entry in ledger.entries { batches.append(batches_of(owner, entry)) }
  proof no_message_is_lost(owner, ledger.entries.values())

  groups = batches.group_by(batch => batch.group)
  proof sum_by_groups(batches, batch => batch.group, groups, batch => batch.count)
  naming = batches.filter(batch => batch.named is not none)
  Traffic { batches, groups, naming }
}

proof fn no_message_is_lost(owner: Owner, entries: [Entry]) {
  require every entry in entries { batches_of(owner, entry) returns _ }
  claim entries.flat_map(entry => batches_of(owner, entry)).sum(batch => batch.count)
    == entries.sum(entry => entry.report.rows.sum(row => row.count))

  if entries.size > 0 { no_message_is_lost(owner, entries[..entries.size - 1]) }
}

pub fn Traffic.mail_of(self, group: Group) -> [Batch] {
  claim result == @batches.filter(batch => batch.group == group)

  @groups.get(group) else []
}

// Returns the mail that a service is judged on, which is all of it if it has no fixed_on.
pub fn Traffic.mail_to_judge(self, owner: Owner, service: Text) -> List<Batch> {
  claim result == judged_mail(owner, @batches, service)

  mail = @mail_of(:service(service))
  fixed_on = owner.fixed_on.get(service) else return mail
  mail.filter(batch => batch.day >= fixed_on.day_number())
}

pub fn Traffic.mail_before_fix(self, owner: Owner, service: Text) -> List<Batch> {
  // A service's two lines add up to all its mail.
  claim result.sum(batch => batch.count)
      + judged_mail(owner, @batches, service).sum(batch => batch.count)
    == @mail_of(:service(service)).sum(batch => batch.count)
  claim result.sum(batch => batch.failed())
      + judged_mail(owner, @batches, service).sum(batch => batch.failed())
    == @mail_of(:service(service)).sum(batch => batch.failed())

  fixed_on = owner.fixed_on.get(service) else return []
  @mail_of(:service(service)).filter(batch => batch.day < fixed_on.day_number())
}

pub spec fn judged_mail(owner: Owner, mail: [Batch], service: Text) -> [Batch] {
  own = mail.filter(batch => batch.group == :service(service))
  fixed_on = owner.fixed_on.get(service) else return own
  own.filter(batch => not (batch.day < fixed_on.day_number()))
}

pub fn Traffic.mail_naming(self, service: Str) -> List<Batch> {
  claim every batch in result { batch.named == service and @batches.has(batch) }
  claim every batch in @batches { batch.named != service or result.has(batch) }

  @naming.filter(batch => batch.named == service)
}

// The week ends with the service's own latest mail, so that it covers one that sends only monthly.
pub fn latest_week(mail: [Batch]) -> List<Batch> {
  claim result == mail.filter(batch => mail.all(other => other.day - batch.day < 7))

  latest = mail.max_by(batch => batch.day) else return []
  mail.filter(batch => is_in_week_to(latest.day, batch.day))
}

pub data Tally { messages: Count, failed: Count }

pub fn Tally.of(batches: [Batch]) -> Tally {
  claim result.messages == batches.sum(batch => batch.count)
  claim result.failed == batches.sum(batch => batch.failed())

  Tally {
    messages: batches.sum(batch => batch.count),
    failed: batches.sum(batch => batch.failed()),
  }
}
