import ./samples { owner_list }

test "a list needs only its domain and services" {
  owner = Owner.read(`{"domain": "Example.COM.", "services": []}`)
  expect owner.domain == "example.com" and owner.organization == "example.com"
  expect owner.allowance == 1 and owner.min_days == 14
}

test "an address belongs to the service with the smallest range" {
  (source, service) = each(
    ("192.0.2.0", "Office"),
    ("192.0.2.255", "Office"),
    ("2001:db8::25", "Office"),
    ("192.0.2.200", "Billing"),
    ("198.51.100.9", "News"),
    ("192.0.3.0", "nobody"),
  )

  address = addr.parse(source) else panic("that's an address")
  expect (Owner.read(owner_list).service_at(address) else "nobody") == service
}

test "the smallest range wins, in whatever order and form the ranges are listed" {
  services = [
    `{"name": "Any", "ranges": ["0.0.0.0/0"]}`,
    `{"name": "Mapped", "ranges": ["::ffff:192.0.2.0/120"]}`,
    `{"name": "Half", "ranges": ["192.0.2.128/25", "::/0"]}`,
  ]

  order = each([0, 1, 2], [0, 2, 1], [1, 0, 2], [1, 2, 0], [2, 0, 1], [2, 1, 0])
  listed = order.map(at => services[at]).join(",")
  owner = Owner.read(`{"domain": "example.com", "services": [ALL]}`.replace("ALL", listed))
  for (source, service) in [
    ("192.0.1.255", "Any"),
    ("192.0.2.127", "Mapped"),
    ("::ffff:192.0.2.127", "Mapped"),
    ("192.0.2.128", "Half"),
    ("2001:db8::1", "Half"),
  ] {
    expect owner.service_at(addr.parse(source) else panic("that's an address")) == service
  }
}

test "a mistake in the list is refused, and named" {
  (good, bad, message) = each(
    (`"example.com"`, `"com"`, "must be a name such as example.com"),
    (`"example.com"`, `"me@example.com"`, "must be a name such as example.com"),
    (`"min_days"`, `"organization": "ample.com", "min_days"`, "isn't part of ample.com"),
    (`"min_days"`, `"min_day"`, "min_day"),
    (`percent": 2`, `percent": 100.01`, "must be from 0 to 100"),
    (`"News"`, `"Office"`, "two services are named Office"),
    (`"News"`, `" "`, "can't be blank"),
    (`["192.0.2.200"]`, `[]`, "can't be empty"),
    ("192.0.2.200", "192.0.2.0/24", "192.0.2.0/24 is listed for both Office and Billing"),
    ("192.0.2.200", "::ffff:192.0.2.0/120", "is listed for both Office and Billing"),
    ("192.0.2.200", "192.0.2.200/24", "services[2].ranges[0]"),
  )

  outcome = Owner.read(owner_list.replace(good, bad)).domain catch e { e.message }
  expect outcome.contains(message)
}
