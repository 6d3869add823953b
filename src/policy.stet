// What a domain's DMARC record asks receivers to do with mail that fails.

// From the weakest to the strictest.
pub table Action | word: Str {
  monitor        | "none"
  quarantine     | "quarantine"
  reject         | "reject"
}

pub type Coverage = Int where 0 <= it <= 100

pub data Policy {
  domain: Action,
  subdomains: Action,
  percent: Coverage = 100,   // The share of failing mail that the actions apply to.
  is_testing: Bool = false,  // t=y, which replaces pct=0 in the newer standard.
}

// Returns the policy as it's written in the DNS.
pub fn Policy.tags(self) -> Text {
  var tags = "p={@domain.word}; sp={@subdomains.word}"
  if @percent < 100 { tags.add("; pct={@percent}") }
  if @is_testing { tags.add("; t=y") }
  tags
}

expect Policy { domain: :reject, subdomains: :monitor }.tags() == "p=reject; sp=none"

expect Policy { domain: :reject, subdomains: :reject, percent: 5, is_testing: true }.tags()
  == "p=reject; sp=reject; pct=5; t=y"
