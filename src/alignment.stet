// Decides whether a row's messages passed DMARC for the owner, and if not, why.
//
// A pass needs two things. The report has to show a passing check for a domain of the owner's,
// since a pass for anyone else's proves nothing. And the receiver has to have credited it, since
// it's the receiver that would reject the mail.
import ./domains { is_within }
import ./owner { Owner }
import ./report { Check, Evidence, Row }

// How one mechanism, DKIM or SPF, went.
pub type Finding = aligned | failed(Failure)

// Why a mechanism didn't count as a pass.
pub type Failure =
  | foreign_from(Text)  // The From domain isn't the owner's.
  | uncredited          // It passed for the right domain, but the receiver didn't count it.
  | inexact(Passes)     // It passed for a related domain, and the policy demands an exact match.
  | broken(Text)        // It failed for a domain of the owner's.
  | unrelated(Passes)   // It passed only for someone else's domain.
  | absent

// A domain that passed, and how many different ones did too.
pub data Passes { domain: Text, others: Size = 0 }

pub data Findings { dkim: Finding, spf: Finding }

pub fn Findings.is_pass(self) -> Bool { @dkim is :aligned or @spf is :aligned }

pub fn examine(owner: Owner, row: Row) -> Findings {
  // A pass for an unrelated domain never counts as the owner's.
  claim if result.is_pass() {
    shows_pass_within(row.dkim, owner.organization)
      or shows_pass_within(row.spf, owner.organization)
  }

  claim result.is_pass()
    == (is_within(row.header_from, owner.domain)
      and (earns_pass(owner, row.header_from, row.dkim)
        or earns_pass(owner, row.header_from, row.spf)))

  Findings {
    dkim: finding(owner, row.header_from, row.dkim),
    spf: finding(owner, row.header_from, row.spf),
  }
}

pub spec fn shows_pass_within(evidence: Evidence, organization: Str) -> Bool {
  any check in evidence.checks {
    check.is_pass
      and (check.domain == organization or check.domain.bytes.ends_with(['.'] + organization.bytes))
  }
}

pub spec fn earns_pass(owner: Owner, from: Str, evidence: Evidence) -> Bool {
  evidence.is_credited and any check in evidence.checks {
    check.is_pass
      and is_within(check.domain, owner.organization)
      and (check.domain == from or not evidence.is_strict)
  }
}

fn finding(owner: Owner, from: Str, evidence: Evidence) -> Finding {
  claim (result is :aligned)
    == (is_within(from, owner.domain) and earns_pass(owner, from, evidence))

  if is_aligned(owner, from, evidence) {
    :aligned
  } else {
    :failed(why_failed(owner, from, evidence))
  }
}

fn is_aligned(owner: Owner, from: Str, evidence: Evidence) -> Bool {
  is_within(from, owner.domain)
    and evidence.is_credited
    and has_own_pass(owner, from, evidence.checks, evidence.is_strict)
}

fn why_failed(owner: Owner, from: Str, evidence: Evidence) -> Failure {
  if not is_within(from, owner.domain) { return :foreign_from(from) }

  checks = worth_describing(evidence.checks)
  if has_own_pass(owner, from, checks, evidence.is_strict) { return :uncredited }

  own = checks.filter(check => is_within(check.domain, owner.organization))
  if own.first_where(check => check.is_pass) is some(check) {
    return :inexact(passes_beside(check, checks))
  }

  if own.first() is some(check) { return :broken(check.domain) }
  if checks.first_where(check => check.is_pass) is some(check) {
    return :unrelated(passes_beside(check, checks))
  }

  :absent
}

fn has_own_pass(owner: Owner, from: Str, checks: [Check], is_strict: Bool) -> Bool {
  checks.any(
    check => check.is_pass
      and is_within(check.domain, owner.organization)
      and (check.domain == from or not is_strict)
  )
}

// Leaves out DKIM's results of "none", and SPF's for HELO unless there's nothing else.
fn worth_describing(checks: [Check]) -> List<Check> {
  if checks.all(check => check.role is :last_resort) { return checks }
  checks.filter(check => check.role is :usual)
}

fn passes_beside(named: Check, checks: [Check]) -> Passes {
  others = checks.filter(check => check.is_pass and check.domain != named.domain)
  Passes { domain: named.domain, others: Set.of(others.map(check => check.domain)).size }
}
