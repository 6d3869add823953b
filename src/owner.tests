import ./lists {
  SampleList, SampleService, newsletter, office, office_list, owner_list, signers_list,
}

test "a list needs only its domain and services" {
  owner = Owner.read(`{"domain": "Example.COM.", "services": []}`)
  expect owner.domain == "example.com" and owner.organization == "example.com"
  expect owner.allowance == 1 and owner.min_days == 14
}

test "an address belongs to the service with the smallest range" {
  (source, service) = each(
    ("192.0.2.0", "Office"),
    ("192.0.2.255", "Office"),
    ("2001:db8::25", "Office"),
    ("192.0.2.200", "Billing"),
    ("198.51.100.9", "News"),
    ("192.0.3.0", "nobody"),
  )

  address = addr.parse(source) else panic("that's an address")
  expect (owner_list.owner().service_at(address) else "nobody") == service
}

test "the smallest range wins, in whatever order and form the ranges are listed" {
  services = [
    SampleService { name: "Any", ranges: ["0.0.0.0/0"] },
    SampleService { name: "Mapped", ranges: ["::ffff:192.0.2.0/120"] },
    SampleService { name: "Half", ranges: ["192.0.2.128/25", "::/0"] },
  ]

  order = each([0, 1, 2], [0, 2, 1], [1, 0, 2], [1, 2, 0], [2, 0, 1], [2, 1, 0])
  owner = SampleList { services: order.map(at => services[at]) }.owner()
  for (source, service) in [
    ("192.0.1.255", "Any"),
    ("192.0.2.127", "Mapped"),
    ("::ffff:192.0.2.127", "Mapped"),
    ("192.0.2.128", "Half"),
    ("2001:db8::1", "Half"),
  ] {
    expect owner.service_at(addr.parse(source) else panic("that's an address")) == service
  }
}

fn refusal_of(json: Str) -> Text {
  _ = Owner.read(json) catch e { return e.message }
  "it was read"
}

test "a mistake in the list's own fields is refused, and named" {
  (list, message) = each(
    (SampleList { domain: "com" }, "must be a name such as example.com"),
    (SampleList { domain: "me@example.com" }, "must be a name such as example.com"),
    (SampleList { organization: "ample.com" }, "isn't part of ample.com"),
    (SampleList { allowed_failure_percent: 100.01 }, "must be from 0 to 100"),
  )

  expect refusal_of(list.json()).contains(message)
}

test "a field that's misspelt is refused, and named" {
  expect refusal_of(`{"domain": "example.com", "min_day": 2, "services": []}`).contains("min_day")
}

test "a mistake in a service's name or ranges is refused, and named" {
  (name, range, message) = each(
    ("Office", "192.0.2.200", "two services are named Office"),
    (" ", "192.0.2.200", "can't be blank"),
    ("Billing", "", "can't be empty"),
    ("Billing", "192.0.2.0/24", "192.0.2.0/24 is listed for both Office and Billing"),
    ("Billing", "::ffff:192.0.2.0/120", "is listed for both Office and Billing"),
    ("Billing", "192.0.2.200/24", "services[2].ranges[0]"),
  )

  ranges: List<Text> = if range.is_empty() { [] } else { [range] }
  list = office_list.adding([newsletter, SampleService { name, ranges }])
  expect refusal_of(list.json()).contains(message)
}

const helpdesk = SampleService { name: "Helpdesk", domains: ["Helpdesk.Example."] }

test "domains and selectors are kept in one spelling, and a service may repeat its own" {
  crm = SampleService {
    name: "CRM",
    selectors: ["CRM1", "crm1", "helpdesk.example"],
    domains: ["em1.example.com", "ample.com"],
  }

  expect office_list.adding([helpdesk, crm]).owner().aliases == Map.of_pairs([
    (Alias.domain("helpdesk.example"), "Helpdesk"),
    (Alias.domain("em1.example.com"), "CRM"),
    (Alias.domain("ample.com"), "CRM"),
    (Alias.selector("crm1"), "CRM"),
    (Alias.selector("helpdesk.example"), "CRM"),
  ])
}

test "a mistake in a service's domains or selectors is refused, and named" {
  crm = SampleService { name: "CRM" }
  (service, message) = each(
    (crm, "needs ranges, domains or selectors"),
    (SampleService { ..crm, selectors: [] }, "can't be empty"),
    (SampleService { ..crm, selectors: ["crm1"], domains: [] }, "can't be empty"),
    (SampleService { ..crm, selectors: ["crm1"], ranges: [] }, "can't be empty"),
    (SampleService { ..crm, selectors: [" "] }, "can't be blank"),
    (SampleService { ..crm, domains: ["crm"] }, "must be a name such as example.com"),
    (SampleService { ..crm, domains: ["*.crm.example"] }, "must be a name such as example.com"),
    (
      SampleService { ..crm, domains: ["Example.COM."] },
      "domain example.com can't be listed for CRM",
    ),
    (
      SampleService { ..crm, domains: ["Helpdesk.Example."] },
      "domain helpdesk.example is listed for both Helpdesk and CRM",
    ),
  )

  expect refusal_of(office_list.adding([helpdesk, service]).json()).contains(message)
}

test "a parent of the owner's domain can't be listed" {
  expect refusal_of(SampleList { ..signers_list, domain: "my.helpdesk.example" }.json())
    .contains("domain helpdesk.example can't be listed for Helpdesk")
}

test "two services can't have one selector, in any spelling" {
  list = office_list.adding([
    SampleService { name: "Helpdesk", selectors: ["CRM1"] },
    SampleService { name: "CRM", selectors: ["crm1"] },
  ])

  expect refusal_of(list.json()).contains("selector crm1 is listed for both Helpdesk and CRM")
}

test "a fixed_on is kept for its own service, whatever real date it is" {
  date = each("2027-01-04", "2028-02-29", "0000-01-01", "9999-12-31")
  expect owner_list.with_fixed_on("News", date).owner().fixed_on.map((name, day) => "{name} {day}")
    == ["News {date}"]
}

test "a fixed_on that isn't a real date in that form is refused, and named" {
  date = each(
    "2027-02-29",
    "2027-13-01",
    "2027-1-4",
    "04/01/2027",
    "20270104",
    "2027-01-04 ",
    "2027-01-04T00:00:00Z",
    "",
  )

  refusal = refusal_of(owner_list.with_fixed_on("News", date).json())
  expect refusal.contains("services[1]") and refusal.contains("fixed_on")
}

test "a fixed_on that isn't text is refused, and named" {
  refusal = refusal_of("""
    \{"domain": "example.com", "services": [
      \{"name": "Office", "ranges": ["192.0.2.0/24"]},
      \{"name": "News", "ranges": ["198.51.100.0/24"], "fixed_on": {each("20270104", "null")}}
    ]}
    """)

  expect refusal.contains("services[1]") and refusal.contains("fixed_on")
}

// Each of these is a mistake, once Office and Helpdesk are listed.
const mistakes = Map.of_pairs([
  ("name", SampleService { name: "Office", ranges: ["198.51.100.20"] }),
  ("range", SampleService { name: "Billing", ranges: ["192.0.2.0/24"] }),
  ("both", SampleService { name: "Helpdesk", ranges: ["192.0.2.0/24"] }),
  ("alias", SampleService { name: "CRM", domains: ["helpdesk.example"] }),
  ("blank", SampleService { name: " ", selectors: ["s1"] }),
])

fn refusal_among(kinds: Str, organization: Str) -> Text {
  list = SampleList { organization, services: [office, helpdesk] }
  refusal_of(list.adding(kinds.words().map(kind => mistakes[kind])).json())
}

test refusal_among {
  "name range", "example.com"  => "two services are named Office"
  "range name", "example.com"  => "192.0.2.0/24 is listed for both Office and Billing"
  "both", "example.com"        => "two services are named Helpdesk"
  "both name", "example.com"   => "two services are named Helpdesk"
  "alias name", "example.com"  => "two services are named Office"
  "alias range", "example.com" => "192.0.2.0/24 is listed for both Office and Billing"
  "name", "ample.com"          => "example.com isn't part of ample.com"
  "name blank", "ample.com"    => `"services[3].name": can't be blank`
}
