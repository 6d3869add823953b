// Owners' lists, for the other tests. Nothing is checked here, so a test can make a mistake in one.
import json { Json }
import ./owner { Owner, Percent }

// A field that's none is left out of the JSON.
pub data SampleService {
  name: Text,
  ranges: List<Text>? = none,
  domains: List<Text>? = none,
  selectors: List<Text>? = none,
  fixed_on: Text? = none,
}

pub data SampleList {
  domain: Text = "example.com",
  organization: Text? = none,
  allowed_failure_percent: Percent? = none,
  min_days: Int? = none,
  services: List<SampleService> = [],
}

SampleList is Json

pub fn SampleList.json(self) -> Text { json.encode(self) }

pub fn SampleList.owner(self) -> Owner { Owner.read(@json()) }

pub fn SampleList.adding(self, services: [SampleService]) -> SampleList {
  SampleList { ..self, services: @services + copy services }
}

pub fn SampleList.with_fixed_on(self, name: Str, date: Str) -> SampleList {
  var list = copy self
  at = @services.find_where(service => service.name == name) else panic("that service is listed")
  list.services[at].fixed_on = date
  list
}

pub const office = SampleService { name: "Office", ranges: ["192.0.2.0/24"] }

pub const newsletter_address = "198.51.100.20"
pub const newsletter = SampleService { name: "Newsletter", ranges: [newsletter_address] }
pub const newsletter_by_domain = SampleService { name: "Newsletter", domains: ["mailer.example"] }

pub const office_list = SampleList { min_days: 1, services: [office] }

// Billing's address is inside Office's range.
pub const owner_list = SampleList {
  allowed_failure_percent: 2,
  min_days: 2,
  services: [
    SampleService { name: "Office", ranges: ["192.0.2.0/24", "2001:db8::/48"] },
    SampleService { name: "News", ranges: ["198.51.100.0/24"] },
    SampleService { name: "Billing", ranges: ["192.0.2.200"] },
  ],
}

// Only Office is known by its addresses.
pub const signers_list = office_list.adding([
  SampleService { name: "Helpdesk", domains: ["Helpdesk.Example."] },
  SampleService { name: "CRM", selectors: ["crm1"] },
])
