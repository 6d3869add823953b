// What a domain's DMARC record asks receivers to do with mail that fails.

// From the weakest to the strictest.
pub table Action | word: Str {
  monitor        | "none"
  quarantine     | "quarantine"
  reject         | "reject"
}

pub type Coverage = Int where 0 <= it <= 100

pub data Policy {
  domain: Action,
  subdomains: Action,
  percent: Coverage = 100,   // The share of failing mail that the actions apply to.
  is_testing: Bool = false,  // t=y, which replaces pct=0 in the newer standard.
}

// Returns the policy as it's written in the DNS.
pub fn Policy.tags(self) -> Text {
  var tags = "p={@domain.word}; sp={@subdomains.word}"
  if @percent < 100 { tags.add("; pct={@percent}") }
  if @is_testing { tags.add("; t=y") }
  tags
}

// Returns the next step toward rejecting every failure, or none if there's none left.
pub fn Policy.stricter(self) -> Policy? {
  claim (result is none) == (self == Policy { domain: :reject, subdomains: :reject })

  // A step changes something, loosens nothing, and never goes from "none" straight to "reject".
  claim if result is some(next) {
    next != self
      and next.percent == 100
      and not next.is_testing
      and 0 <= Int(next.domain) - Int(@domain) <= 1
      and 0 <= Int(next.subdomains) - Int(@subdomains) <= 1
  }

  applies_to_some = @percent < 100 or @is_testing
  if applies_to_some and @domain != :monitor {
    return Policy { domain: @domain, subdomains: @subdomains }
  }

  if @domain == :monitor or @subdomains == :monitor {
    return Policy { domain: @domain.enforced(), subdomains: @subdomains.enforced() }
  }

  if @domain == :reject and @subdomains == :reject { return none }
  Policy { domain: :reject, subdomains: :reject }
}

fn Action.enforced(self) -> Action {
  if self == :monitor { :quarantine } else { self }
}

test "the steps from no policy to the strictest" {
  (from, to) = each(
    (Policy { domain: :monitor, subdomains: :monitor, percent: 5 }, "p=quarantine; sp=quarantine"),
    (Policy { domain: :quarantine, subdomains: :monitor, percent: 5 }, "p=quarantine; sp=none"),
    (Policy { domain: :quarantine, subdomains: :quarantine }, "p=reject; sp=reject"),
    (Policy { domain: :reject, subdomains: :monitor }, "p=reject; sp=quarantine"),
    (Policy { domain: :reject, subdomains: :reject, is_testing: true }, "p=reject; sp=reject"),
  )

  expect from.stricter() is some(next) and next.tags() == to
}

expect Policy { domain: :reject, subdomains: :monitor }.tags() == "p=reject; sp=none"

expect Policy { domain: :reject, subdomains: :reject, percent: 5, is_testing: true }.tags()
  == "p=reject; sp=reject; pct=5; t=y"
