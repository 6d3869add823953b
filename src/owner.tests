import ./samples { owner_list, signers_list }

test "a list needs only its domain and services" {
  owner = Owner.read(`{"domain": "Example.COM.", "services": []}`)
  expect owner.domain == "example.com" and owner.organization == "example.com"
  expect owner.allowance == 1 and owner.min_days == 14
}

test "an address belongs to the service with the smallest range" {
  (source, service) = each(
    ("192.0.2.0", "Office"),
    ("192.0.2.255", "Office"),
    ("2001:db8::25", "Office"),
    ("192.0.2.200", "Billing"),
    ("198.51.100.9", "News"),
    ("192.0.3.0", "nobody"),
  )

  address = addr.parse(source) else panic("that's an address")
  expect (Owner.read(owner_list).service_at(address) else "nobody") == service
}

test "the smallest range wins, in whatever order and form the ranges are listed" {
  services = [
    `{"name": "Any", "ranges": ["0.0.0.0/0"]}`,
    `{"name": "Mapped", "ranges": ["::ffff:192.0.2.0/120"]}`,
    `{"name": "Half", "ranges": ["192.0.2.128/25", "::/0"]}`,
  ]

  order = each([0, 1, 2], [0, 2, 1], [1, 0, 2], [1, 2, 0], [2, 0, 1], [2, 1, 0])
  listed = order.map(at => services[at]).join(",")
  owner = Owner.read(`{"domain": "example.com", "services": [ALL]}`.replace("ALL", listed))
  for (source, service) in [
    ("192.0.1.255", "Any"),
    ("192.0.2.127", "Mapped"),
    ("::ffff:192.0.2.127", "Mapped"),
    ("192.0.2.128", "Half"),
    ("2001:db8::1", "Half"),
  ] {
    expect owner.service_at(addr.parse(source) else panic("that's an address")) == service
  }
}

test "a mistake in the list is refused, and named" {
  (good, bad, message) = each(
    (`"example.com"`, `"com"`, "must be a name such as example.com"),
    (`"example.com"`, `"me@example.com"`, "must be a name such as example.com"),
    (`"min_days"`, `"organization": "ample.com", "min_days"`, "isn't part of ample.com"),
    (`"min_days"`, `"min_day"`, "min_day"),
    (`percent": 2`, `percent": 100.01`, "must be from 0 to 100"),
    (`"News"`, `"Office"`, "two services are named Office"),
    (`"News"`, `" "`, "can't be blank"),
    (`["192.0.2.200"]`, `[]`, "can't be empty"),
    ("192.0.2.200", "192.0.2.0/24", "192.0.2.0/24 is listed for both Office and Billing"),
    ("192.0.2.200", "::ffff:192.0.2.0/120", "is listed for both Office and Billing"),
    ("192.0.2.200", "192.0.2.200/24", "services[2].ranges[0]"),
  )

  outcome = Owner.read(owner_list.replace(good, bad)).domain catch e { e.message }
  expect outcome.contains(message)
}

test "domains and selectors are kept in one spelling, and a service may repeat its own" {
  more = `["CRM1", "crm1", "helpdesk.example"], "domains": ["em1.example.com", "ample.com"]`
  expect Owner.read(signers_list.replace(`["crm1"]`, more)).aliases == Map.of_pairs([
    (Alias.domain("helpdesk.example"), "Helpdesk"),
    (Alias.domain("em1.example.com"), "CRM"),
    (Alias.domain("ample.com"), "CRM"),
    (Alias.selector("crm1"), "CRM"),
    (Alias.selector("helpdesk.example"), "CRM"),
  ])
}

test "a mistake in a service's domains or selectors is refused, and named" {
  helpdesk = `"domains": ["Helpdesk.Example."]`
  crm = `"selectors": ["crm1"]`
  (good, bad, message) = each(
    (`, "selectors": ["crm1"]`, "", "needs ranges, domains or selectors"),
    (crm, `"selectors": []`, "can't be empty"),
    (crm, `"selectors": ["crm1"], "domains": []`, "can't be empty"),
    (crm, `"selectors": ["crm1"], "ranges": []`, "can't be empty"),
    (crm, `"selectors": [" "]`, "can't be blank"),
    (crm, `"domains": ["crm"]`, "must be a name such as example.com"),
    (crm, `"domains": ["*.crm.example"]`, "must be a name such as example.com"),
    (crm, `"domains": ["Example.COM."]`, "domain example.com can't be listed for CRM"),
    ("example.com", "my.helpdesk.example", "domain helpdesk.example can't be listed for Helpdesk"),
    (crm, helpdesk, "domain helpdesk.example is listed for both Helpdesk and CRM"),
    (helpdesk, `"selectors": ["CRM1"]`, "selector crm1 is listed for both Helpdesk and CRM"),
  )

  outcome = Owner.read(signers_list.replace(good, bad)).domain catch e { e.message }
  expect outcome.contains(message)
}

fn with_fix(value: Str) -> Text {
  owner_list.replace(`"name": "News"`, "\"name\": \"News\", \"fixed_on\": {value}")
}

test "a fixed_on is kept for its own service, whatever real date it is" {
  date = each("2027-01-04", "2028-02-29", "0000-01-01", "9999-12-31")
  expect Owner.read(with_fix("\"{date}\"")).fixed_on.map((name, day) => "{name} {day}")
    == ["News {date}"]
}

test "a fixed_on that isn't a real date in that form is refused, and named" {
  value = each(
    `"2027-02-29"`,
    `"2027-13-01"`,
    `"2027-1-4"`,
    `"04/01/2027"`,
    `"20270104"`,
    `"2027-01-04 "`,
    `"2027-01-04T00:00:00Z"`,
    `""`,
    "20270104",
    "null",
  )

  outcome = Owner.read(with_fix(value)).domain catch e { e.message }
  expect outcome.contains("services[1]") and outcome.contains("fixed_on")
}
