// What a domain's DMARC record asks receivers to do with mail that fails.

// From the weakest to the strictest.
pub table Action | word: Str {
  monitor        | "none"
  quarantine     | "quarantine"
  reject         | "reject"
}

pub type Coverage = Int where 0 <= it <= 100

// The actions are named after their tags.
pub data Policy {
  p: Action,                 // For mail from the domain itself.
  sp: Action,                // For mail from its subdomains.
  np: Action,                // For mail from subdomains that aren't in the DNS.
  percent: Coverage = 100,   // The share of failing mail that the actions apply to.
  is_testing: Bool = false,  // t=y, which replaces pct=0 in the newer standard.
}

// A policy as one report gives it. A receiver may leave out sp or np, even if it's in the DNS.
pub data Reported {
  p: Action,
  sp: Action? = none,
  np: Action? = none,
  percent: Coverage = 100,
  is_testing: Bool = false,
}

pub fn Reported.with_defaults(self) -> Policy {
  claim result.p == @p and result.percent == @percent and result.is_testing == @is_testing
  claim result.sp == (@sp else @p)
  claim result.np == (@np else @sp else @p)

  sp = @sp else @p
  Policy { p: @p, sp, np: @np else sp, percent: @percent, is_testing: @is_testing }
}

pub fn disagree(policies: [Reported]) -> Bool {
  claim result == any one in policies {
    any other in policies { one.contradicts(other) }
  }

  varies(policies.map(given => given.p))
    or varies(policies.filter_map(given => given.sp))
    or varies(policies.filter_map(given => given.np))
}

fn varies(actions: [Action]) -> Bool { actions.any(action => action != actions[0]) }

// They both give p, sp or np, with different values.
pub spec fn Reported.contradicts(self, other: Reported) -> Bool {
  @p != other.p
    or (@sp is not none and other.sp is not none and @sp != other.sp)
    or (@np is not none and other.np is not none and @np != other.np)
}

// It's weaker in p, or in an sp or np that the report gives.
pub spec fn Policy.loosens(self, reported: Reported) -> Bool {
  Int(@p) < Int(reported.p)
    or (reported.sp is some(given) and Int(@sp) < Int(given))
    or (reported.np is some(given) and Int(@np) < Int(given))
}

// Returns the weakest policy that one day's reports show, going by p, then sp, np and pct. Among
// those that are still tied, a missing sp or np ties with the weakest that's given.
pub fn weakest(policies: [Reported]) -> Policy? {
  claim (result is none) == policies.is_empty()
  claim if result is some(policy) { policy.is_weakest_of(policies) }

  p = try weakest_action(policies.map(given => given.p))
  by_p = policies.filter(given => given.p == p)
  sp = weakest_action(by_p.filter_map(given => given.sp)) else p
  by_sp = by_p.filter(given => (given.sp else sp) == sp)
  np = weakest_action(by_sp.filter_map(given => given.np)) else sp
  by_np = by_sp.filter(given => (given.np else np) == np)
  least = by_np.min_by(given => (given.percent, not given.is_testing))
    else panic("each tag leaves a report tied")
  Policy { p, sp, np, percent: least.percent, is_testing: least.is_testing }
}

fn weakest_action(actions: [Action]) -> Action? { actions.min_by(action => Int(action)) }

pub spec fn Policy.is_weakest_of(self, policies: [Reported]) -> Bool {
  // One report has no tag that differs from it, and none is weaker in the first tag that does.
  (any given in policies {
    @ties_in_np(given) and given.percent == @percent and given.is_testing == @is_testing
  })
    and (every given in policies { not @is_stricter_than(given) })
    // An sp or np is given by a report that's still tied, or if none gives it, is its default.
    and (if any given in policies { given.p == @p and given.sp is not none } {
      any given in policies { given.p == @p and given.sp == @sp }
    } else {
      @sp == @p
    })
    and (if any given in policies { @ties_in_sp(given) and given.np is not none } {
      any given in policies { @ties_in_sp(given) and given.np == @np }
    } else {
      @np == @sp
    })
}

spec fn Policy.ties_in_sp(self, given: Reported) -> Bool {
  given.p == @p and (given.sp is none or given.sp == @sp)
}

spec fn Policy.ties_in_np(self, given: Reported) -> Bool {
  @ties_in_sp(given) and (given.np is none or given.np == @np)
}

spec fn Policy.is_stricter_than(self, given: Reported) -> Bool {
  if given.p != @p { return Int(@p) > Int(given.p) }
  if given.sp is some(sp) and sp != @sp { return Int(@sp) > Int(sp) }
  if given.np is some(np) and np != @np { return Int(@np) > Int(np) }
  if given.percent != @percent { return @percent > given.percent }
  given.is_testing and not @is_testing
}

// Returns the policy that takes one action on everything that fails.
pub fn Policy.uniform(action: Action) -> Policy { Policy { p: action, sp: action, np: action } }

// Returns the current policy, or a step from it, as it's written in the DNS. If the current one has
// an np of its own, a step has to name np even where it comes out the same as sp.
pub fn Policy.tags(self, current: Policy) -> Text {
  var tags = "p={@p.word}; sp={@sp.word}"
  if current.np != current.sp { tags.add("; np={@np.word}") }
  if @percent < 100 { tags.add("; pct={@percent}") }
  if @is_testing { tags.add("; t=y") }
  tags
}

pub spec fn Policy.rejects_every_failure(self) -> Bool {
  self == Policy { p: :reject, sp: :reject, np: :reject }
}

// Returns the next step toward rejecting every failure, or none if there's none left.
pub fn Policy.stricter(self) -> Policy? {
  claim (result is none) == @rejects_every_failure()

  // A step changes something, loosens nothing, and never goes from "none" straight to "reject".
  claim if result is some(next) {
    next != self
      and next.percent == 100
      and not next.is_testing
      and 0 <= Int(next.p) - Int(@p) <= 1
      and 0 <= Int(next.sp) - Int(@sp) <= 1
      and 0 <= Int(next.np) - Int(@np) <= 1
  }

  // An np that follows sp goes on doing so, and so the step needn't name it.
  claim if result is some(next) and @np == @sp { next.np == next.sp }

  applies_to_some = @percent < 100 or @is_testing
  if applies_to_some and @p != :monitor {
    return Policy { ..self, percent: 100, is_testing: false }
  }

  if @p == :monitor or @sp == :monitor or @np == :monitor {
    return Policy { p: @p.enforced(), sp: @sp.enforced(), np: @np.enforced() }
  }

  strictest = Policy.uniform(:reject)
  if self == strictest { none } else { strictest }
}

fn Action.enforced(self) -> Action {
  if self == :monitor { :quarantine } else { self }
}

test "the steps from no policy to the strictest" {
  off = Policy.uniform(:monitor)
  strictest = Policy.uniform(:reject)
  (from, to) = each(
    (Policy { ..off, percent: 5 }, "p=quarantine; sp=quarantine"),
    (Policy { ..off, p: :quarantine, percent: 5 }, "p=quarantine; sp=none"),
    (Policy.uniform(:quarantine), "p=reject; sp=reject"),
    (Policy { ..off, p: :reject }, "p=reject; sp=quarantine"),
    (Policy { ..strictest, is_testing: true }, "p=reject; sp=reject"),
    (Policy { ..strictest, np: :monitor, percent: 5 }, "p=reject; sp=reject; np=none"),
    (Policy { ..strictest, np: :monitor }, "p=reject; sp=reject; np=quarantine"),
    (Policy { ..strictest, np: :quarantine }, "p=reject; sp=reject; np=reject"),
  )

  expect from.stricter() is some(next) and next.tags(from) == to
}

test "a policy's tags are in order, without those that have their defaults" {
  strictest = Policy.uniform(:reject)
  (policy, tags) = each(
    (Policy { ..Policy.uniform(:monitor), p: :reject }, "p=reject; sp=none"),
    (Policy { ..strictest, percent: 5, is_testing: true }, "p=reject; sp=reject; pct=5; t=y"),
    (Policy { ..strictest, np: :monitor, percent: 5 }, "p=reject; sp=reject; np=none; pct=5"),
  )

  expect policy.tags(policy) == tags
}
