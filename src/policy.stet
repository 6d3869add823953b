// What a domain's DMARC record asks receivers to do with mail that fails.

// From the weakest to the strictest.
pub table Action | word: Str {
  monitor        | "none"
  quarantine     | "quarantine"
  reject         | "reject"
}

pub type Coverage = Int where 0 <= it <= 100

pub data Policy {
  domain: Action,
  subdomains: Action,
  nonexistent: Action,       // np, for subdomains that aren't in the DNS.
  percent: Coverage = 100,   // The share of failing mail that the actions apply to.
  is_testing: Bool = false,  // t=y, which replaces pct=0 in the newer standard.
}

// A policy as one report gives it. A receiver may leave out sp or np, even if it's in the DNS.
pub data Reported {
  domain: Action,
  subdomains: Action? = none,
  nonexistent: Action? = none,
  percent: Coverage = 100,
  is_testing: Bool = false,
}

pub fn Reported.with_defaults(self) -> Policy {
  claim result.domain == @domain and result.percent == @percent and result.is_testing == @is_testing
  claim result.subdomains == (@subdomains else @domain)
  claim result.nonexistent == (@nonexistent else @subdomains else @domain)

  subdomains = @subdomains else @domain
  Policy {
    domain: @domain,
    subdomains,
    nonexistent: @nonexistent else subdomains,
    percent: @percent,
    is_testing: @is_testing,
  }
}

pub fn disagree(reports: [Reported]) -> Bool {
  claim result == any one in reports {
    any other in reports { one.contradicts(other) }
  }

  varies(reports.map(report => report.domain))
    or varies(reports.filter_map(report => report.subdomains))
    or varies(reports.filter_map(report => report.nonexistent))
}

fn varies(actions: [Action]) -> Bool { actions.any(action => action != actions[0]) }

// They both give p, sp or np, with different values.
pub spec fn Reported.contradicts(self, other: Reported) -> Bool {
  @domain != other.domain
    or (@subdomains is not none
      and other.subdomains is not none
      and @subdomains != other.subdomains)
    or (@nonexistent is not none
      and other.nonexistent is not none
      and @nonexistent != other.nonexistent)
}

// It's weaker in p, or in an sp or np that the report gives.
pub spec fn Policy.loosens(self, reported: Reported) -> Bool {
  Int(@domain) < Int(reported.domain)
    or (reported.subdomains is some(given) and Int(@subdomains) < Int(given))
    or (reported.nonexistent is some(given) and Int(@nonexistent) < Int(given))
}

// Returns the weakest policy that one day's reports show, going by p, then sp, np and pct. Among
// those that are still tied, a missing sp or np ties with the weakest that's given.
pub fn weakest(reports: [Reported]) -> Policy? {
  claim (result is none) == reports.is_empty()
  claim if result is some(policy) { policy.is_weakest_of(reports) }

  domain = try weakest_action(reports.map(report => report.domain))
  by_p = reports.filter(report => report.domain == domain)
  subdomains = weakest_action(by_p.filter_map(report => report.subdomains)) else domain
  by_sp = by_p.filter(report => (report.subdomains else subdomains) == subdomains)
  nonexistent = weakest_action(by_sp.filter_map(report => report.nonexistent)) else subdomains
  by_np = by_sp.filter(report => (report.nonexistent else nonexistent) == nonexistent)
  least = by_np.min_by(report => (report.percent, not report.is_testing))
    else panic("each tag leaves a report tied")
  Policy { domain, subdomains, nonexistent, percent: least.percent, is_testing: least.is_testing }
}

fn weakest_action(actions: [Action]) -> Action? { actions.min_by(action => Int(action)) }

pub spec fn Policy.is_weakest_of(self, reports: [Reported]) -> Bool {
  // One report has no tag that differs from it, and none is weaker in the first tag that does.
  (any report in reports {
    @ties_in_np(report) and report.percent == @percent and report.is_testing == @is_testing
  })
    and (every report in reports { not @is_stricter_than(report) })
    // An sp or np is given by a report that's still tied, or if none gives it, is its default.
    and (if any report in reports { report.domain == @domain and report.subdomains is not none } {
      any report in reports {
        report.domain == @domain and report.subdomains == @subdomains
      }
    } else {
      @subdomains == @domain
    })
    and (if any report in reports { @ties_in_sp(report) and report.nonexistent is not none } {
      any report in reports { @ties_in_sp(report) and report.nonexistent == @nonexistent }
    } else {
      @nonexistent == @subdomains
    })
}

spec fn Policy.ties_in_sp(self, report: Reported) -> Bool {
  report.domain == @domain and (report.subdomains is none or report.subdomains == @subdomains)
}

spec fn Policy.ties_in_np(self, report: Reported) -> Bool {
  @ties_in_sp(report) and (report.nonexistent is none or report.nonexistent == @nonexistent)
}

spec fn Policy.is_stricter_than(self, report: Reported) -> Bool {
  if report.domain != @domain { return Int(@domain) > Int(report.domain) }
  if report.subdomains is some(sp) and sp != @subdomains { return Int(@subdomains) > Int(sp) }
  if report.nonexistent is some(np) and np != @nonexistent { return Int(@nonexistent) > Int(np) }
  if report.percent != @percent { return @percent > report.percent }
  report.is_testing and not @is_testing
}

// Returns the policy that takes one action on everything that fails.
pub fn Policy.uniform(action: Action) -> Policy {
  Policy { domain: action, subdomains: action, nonexistent: action }
}

// Returns the current policy, or a step from it, as it's written in the DNS. If the current one has
// an np of its own, a step has to name np even where it comes out the same as sp.
pub fn Policy.tags(self, current: Policy) -> Text {
  var tags = "p={@domain.word}; sp={@subdomains.word}"
  if current.nonexistent != current.subdomains { tags.add("; np={@nonexistent.word}") }
  if @percent < 100 { tags.add("; pct={@percent}") }
  if @is_testing { tags.add("; t=y") }
  tags
}

pub spec fn Policy.rejects_every_failure(self) -> Bool {
  self == Policy { domain: :reject, subdomains: :reject, nonexistent: :reject }
}

// Returns the next step toward rejecting every failure, or none if there's none left.
pub fn Policy.stricter(self) -> Policy? {
  claim (result is none) == @rejects_every_failure()

  // A step changes something, loosens nothing, and never goes from "none" straight to "reject".
  claim if result is some(next) {
    next != self
      and next.percent == 100
      and not next.is_testing
      and 0 <= Int(next.domain) - Int(@domain) <= 1
      and 0 <= Int(next.subdomains) - Int(@subdomains) <= 1
      and 0 <= Int(next.nonexistent) - Int(@nonexistent) <= 1
  }

  // An np that follows sp goes on doing so, and so the step needn't name it.
  claim if result is some(next) and @nonexistent == @subdomains {
    next.nonexistent == next.subdomains
  }

  applies_to_some = @percent < 100 or @is_testing
  if applies_to_some and @domain != :monitor {
    return Policy { ..self, percent: 100, is_testing: false }
  }

  if @domain == :monitor or @subdomains == :monitor or @nonexistent == :monitor {
    return Policy {
      domain: @domain.enforced(),
      subdomains: @subdomains.enforced(),
      nonexistent: @nonexistent.enforced(),
    }
  }

  strictest = Policy.uniform(:reject)
  if self == strictest { none } else { strictest }
}

fn Action.enforced(self) -> Action {
  if self == :monitor { :quarantine } else { self }
}

test "the steps from no policy to the strictest" {
  off = Policy.uniform(:monitor)
  strictest = Policy.uniform(:reject)
  (from, to) = each(
    (Policy { ..off, percent: 5 }, "p=quarantine; sp=quarantine"),
    (Policy { ..off, domain: :quarantine, percent: 5 }, "p=quarantine; sp=none"),
    (Policy.uniform(:quarantine), "p=reject; sp=reject"),
    (Policy { ..off, domain: :reject }, "p=reject; sp=quarantine"),
    (Policy { ..strictest, is_testing: true }, "p=reject; sp=reject"),
    (Policy { ..strictest, nonexistent: :monitor, percent: 5 }, "p=reject; sp=reject; np=none"),
    (Policy { ..strictest, nonexistent: :monitor }, "p=reject; sp=reject; np=quarantine"),
    (Policy { ..strictest, nonexistent: :quarantine }, "p=reject; sp=reject; np=reject"),
  )

  expect from.stricter() is some(next) and next.tags(from) == to
}

test "a policy's tags are in order, without those that have their defaults" {
  strictest = Policy.uniform(:reject)
  (policy, tags) = each(
    (Policy { ..Policy.uniform(:monitor), domain: :reject }, "p=reject; sp=none"),
    (Policy { ..strictest, percent: 5, is_testing: true }, "p=reject; sp=reject; pct=5; t=y"),
    (
      Policy { ..strictest, nonexistent: :monitor, percent: 5 },
      "p=reject; sp=reject; np=none; pct=5",
    ),
  )

  expect policy.tags(policy) == tags
}
