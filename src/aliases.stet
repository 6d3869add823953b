// Knows a service by the names in its mail's checks, wherever that mail was sent from. A check
// needs no credit from the receiver, since this only decides whose mail it is.
import ./alignment { shows_pass_within }
import ./domains { is_within }
import ./owner { Alias, Owner }
import ./report { Check, Evidence, Row }

// The ways in which mail can show an alias. An earlier one outranks a later one.
type Sign = selector | signature | bounce_address

// How well a row shows an alias, and its service's position in the list.
data Standing { sign: Sign, depth: Size, position: Size }

// The least is the best.
fn Standing.order(self) -> (Int, Int, Int) { (Int(@sign), -@depth, @position) }

// Returns the service whose listed domain or selector the row shows best.
pub fn service_by_alias(owner: Owner, row: Row) -> Text? {
  claim (result is none) == every alias, _ in owner.aliases { not is_shown(owner, row, alias) }
  claim if result is some(name) {
    any alias, holder in owner.aliases { holder == name and is_best(owner, row, alias, name) }
  }

  standings = owner.aliases.filter_map((alias, name) => standing(owner, row, alias, name))
  best = try standings.min_by(found => found.order())
  prove every alias, name in owner.aliases {
    if is_shown(owner, row, alias) { best.order() <= place(owner, row, alias, name) }
  }

  prove any alias, name in owner.aliases {
    is_shown(owner, row, alias)
      and best.order() == place(owner, row, alias, name)
      and owner.services[best.position] == name
  }

  owner.services[best.position]
}

// Only the checks' names and passes have a say in that.
pub proof fn same_service(owner: Owner, a: Row, b: Row) {
  require have_same_results(a.dkim.checks, b.dkim.checks),
    have_same_results(a.spf.checks, b.spf.checks)
  claim if service_by_alias(owner, a) returns first {
    if service_by_alias(owner, b) returns second { first == second }
  }
}

pub spec fn have_same_results(a: [Check], b: [Check]) -> Bool {
  a.size == b.size and every i, check in a {
    b[i].is_pass == check.is_pass
      and b[i].domain == check.domain
      and b[i].selector == check.selector
  }
}

// Returns none if the row doesn't show the service's alias at all.
fn standing(owner: Owner, row: Row, alias: Alias, name: Text) -> Standing? {
  claim (result is not none) == is_shown(owner, row, alias)
  claim if result is some(found) { found.order() == place(owner, row, alias, name) }

  sign = try best_sign(owner, row, alias)
  position = owner.services.find(name) else panic("an alias is a listed service's")
  Standing { sign, depth: depth(alias), position }
}

// Returns what the owner could list for a service, to claim the row's mail for it.
pub fn alias_to_list(owner: Owner, row: Row) -> Alias? {
  claim if result is some(alias) { owner.can_list(alias) and is_shown(owner, row, alias) }

  signatures = row.dkim.checks.filter(check => check.is_pass)
  own = signatures.filter(check => is_within(check.domain, owner.organization))
  lookups = row.spf.checks.filter(check => check.is_pass)
  first_listable(owner, own.map(check => Alias.selector(check.selector)))
    else first_listable(owner, signatures.map(check => Alias.domain(check.domain)))
    else first_listable(owner, lookups.map(check => Alias.domain(check.domain)))
}

fn first_listable(owner: Owner, aliases: [Alias]) -> Alias? {
  claim if result is some(alias) { owner.can_list(alias) and aliases.has(alias) }

  aliases.filter(alias => owner.can_list(alias)).min_by(alias => alias.title())
}

// Returns the row as it would be if all its checks had passed.
pub fn with_passes(row: Row) -> Row {
  claim are_passes_for(result.dkim.checks, row.dkim.checks)
  claim are_passes_for(result.spf.checks, row.spf.checks)

  Row { ..row, dkim: all_passing(row.dkim), spf: all_passing(row.spf) }
}

fn all_passing(evidence: Evidence) -> Evidence {
  Evidence { ..evidence, checks: evidence.checks.map(check => Check { ..check, is_pass: true }) }
}

spec fn are_passes_for(passes: [Check], checks: [Check]) -> Bool {
  passes.size == checks.size and every i, check in checks {
    passes[i].is_pass and passes[i].domain == check.domain and passes[i].selector == check.selector
  }
}

fn best_sign(owner: Owner, row: Row, alias: Alias) -> Sign? {
  claim (result is not none) == is_shown(owner, row, alias)
  claim if result is some(sign) { Int(sign) == rank(row, alias) }

  match alias {
    :selector(selector) => {
      is_signed = row.dkim.checks.any(
        check => check.is_pass
          and check.selector == selector
          and is_within(check.domain, owner.organization)
      )
      if is_signed { :selector } else { none }
    }
    :domain(domain) if has_pass_within(row.dkim, domain) => :signature
    :domain(domain) if has_pass_within(row.spf, domain) => :bounce_address
    :domain(_) => none
  }
}

fn has_pass_within(evidence: Evidence, domain: Str) -> Bool {
  evidence.checks.any(check => check.is_pass and is_within(check.domain, domain))
}

// Selectors all have the same depth, so only the list's order separates them.
fn depth(alias: Alias) -> Size {
  if alias is :domain(domain) { domain.bytes.count(byte => byte == '.') } else { 0 }
}

// The row has a passing check that matches the alias.
pub spec fn is_shown(owner: Owner, row: Row, alias: Alias) -> Bool {
  match alias {
    :selector(selector) => any check in row.dkim.checks {
      check.is_pass and check.selector == selector and is_within(check.domain, owner.organization)
    }
    :domain(domain) => shows_pass_within(row.dkim, domain) or shows_pass_within(row.spf, domain)
  }
}

// Of the aliases that a row shows, selectors come first, then signed domains, then the rest.
spec fn rank(row: Row, alias: Alias) -> Int {
  :domain(domain) = alias else return 0
  if shows_pass_within(row.dkim, domain) { 1 } else { 2 }
}

// A better rank comes first, then more labels, and then the service that's listed earlier.
spec fn place(owner: Owner, row: Row, alias: Alias, name: Text) -> (Int, Int, Int) {
  dots = if alias is :domain(domain) { domain.bytes.count(byte => byte == '.') } else { 0 }
  (rank(row, alias), -dots, owner.services.find(name) else owner.services.size)
}

spec fn is_best(owner: Owner, row: Row, alias: Alias, name: Text) -> Bool {
  is_shown(owner, row, alias) and every other, rival in owner.aliases {
    if is_shown(owner, row, other) {
      place(owner, row, alias, name) <= place(owner, row, other, rival)
    }
  }
}
