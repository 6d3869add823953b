// Decides what becomes of each file in the folder: its report counts, or it's set aside for a
// reason.
import ./compared { ComparedRow }
import ./domains { is_within }
import ./ledger { Ledger, identity_of }
import ./period { Period }
import ./report { Report, Row }

pub type SetAsideReason =
  | resent
  | outside_period
  | other_domain(Text)
  | conflicting(first_file: Text)
  | unreadable(why: Text)

// Returns whether the file may hold failures of the owner's that weren't counted.
pub table SetAsideReason.is_problem(self) -> Bool {
  :resent or :outside_period or :other_domain(_) => false
  :conflicting(_) or :unreadable(_)              => true
}

pub data SetAside { file: Text, reason: SetAsideReason }

pub type Intake {
  pub readonly domain: Text,
  pub readonly period: Period,
  pub readonly ledger: Ledger = Ledger.new(),
  pub readonly set_aside: List<SetAside> = [],
}
  claim every _, entry in @ledger.entries { is_relevant(entry.report, @domain, @period) }
  claim every method { @domain == old @domain and @period == old @period }

  // Nothing that comes later can take a report out of the count, or clear a problem.
  claim every method {
    every identity, entry in old @ledger.entries { @ledger.entries.get(identity) == entry }
  }

  claim every method {
    if (old self).has_problem() { @has_problem() }
  }

pub fn Intake.new(domain: Str, period: Period) -> Intake {
  claim result.domain == domain and result.period == period
  claim result.ledger.entries.size == 0 and result.set_aside.size == 0

  Intake { domain, period }
}

// The report ends in the period, and is on the owner's domain or has mail from it.
pub spec fn is_relevant(report: Report, domain: Str, period: Period) -> Bool {
  period.includes(report.days.last)
    and (is_within(report.domain, domain)
      or report.rows.any(row => is_within(row.header_from, domain)))
}

// Until a subdomain has a DMARC record of its own, its mail is in the reports on its parent, among
// mail that isn't the owner's.
pub fn own_part(report: Report, domain: Str) -> Report {
  claim result == Report { ..report, rows: result.rows }
  claim every row: Row {
    is_own = is_within(report.domain, domain) or is_within(row.header_from, domain)
    result.rows.count_of(row) == if is_own { report.rows.count_of(row) } else { 0 }
  }

  if is_within(report.domain, domain) { return report }
  Report { ..report, rows: report.rows.filter(row => is_within(row.header_from, domain)) }
}

pub spec fn Intake.has_problem(self) -> Bool {
  any item in @set_aside { item.reason is :unreadable(_) | :conflicting(_) }
}

// No failure in the report can go unnoticed: if it's relevant, it counts or the advice is held
// back.
pub spec fn Intake.accounts_for(self, report: Report) -> Bool {
  not is_relevant(report, @domain, @period)
    or @ledger.holds(own_part(report, @domain))
    or @has_problem()
}

pub fn Intake.add(edit self, file: Str, report: Report) {
  // The report is either counted or set aside.
  claim @ledger.entries.size + @set_aside.size == old (@ledger.entries.size + @set_aside.size) + 1
  claim @accounts_for(report)

  // Mail from the owner's domain is never left out in silence, whatever the report is about.
  claim if @period.includes(report.days.last) and not @has_problem() {
    every row in report.rows {
      if is_within(row.header_from, @domain) {
        @ledger.entries.get(identity_of(report)) is some(entry)
          and entry.report.rows.any(kept => ComparedRow.of(kept) == ComparedRow.of(row))
      }
    }
  }

  // A relevant report counts if it's new and there's room for it, and nothing else comes to count.
  claim if is_relevant(report, @domain, @period) {
    @ledger.entries.has(identity_of(report))
      or (old @ledger).has_copy_of(report)
      or old @ledger.total + own_part(report, @domain).rows.sum(row => row.count) > Int.max_value()
  }

  claim every identity, entry in @ledger.entries {
    entry.report == own_part(report, @domain) or (old @ledger.entries).get(identity) == entry
  }

  // A resend changes nothing, and only a relevant report that isn't counted holds the advice back.
  claim if (old @ledger).holds(own_part(report, @domain)) { identical(@ledger, old @ledger) }
  claim @has_problem()
    == ((old self).has_problem()
      or (is_relevant(report, @domain, @period) and not @ledger.holds(own_part(report, @domain))))

  own = own_part(report, @domain)
  reason: SetAsideReason = if not is_within(report.domain, @domain) and own.rows.is_empty() {
    :other_domain(report.domain)
  } else if not @period.has(report.days.last) {
    :outside_period
  } else {
    match @ledger.add(file, own) {
      :accepted => return
      :resent => :resent
      :conflicting(first_file) => :conflicting(first_file)
      :too_many_messages => :unreadable("it has more messages than can be added up")
    }
  }

  @set_aside.push(SetAside { file, reason })
}

pub fn Intake.add_unreadable(edit self, file: Str, why: Str) {
  claim @has_problem() and identical(@ledger, old @ledger)
  claim @set_aside == old @set_aside + [SetAside { file, reason: :unreadable(why) }]

  @set_aside.push(SetAside { file, reason: :unreadable(why) })
}
