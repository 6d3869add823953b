// The owner's list: their domain, the services that send its mail, and how much may fail.
import addr { Addr, Net }
import json { Json }
import ./domains

pub type Percent = Decimal(2)
pub type Allowance = Percent where 0 <= it <= 100, "must be from 0 to 100"

type DomainName = Text where is_domain_name(it), "must be a name such as example.com"
type ServiceName = Text where not it.is_blank(), "can't be blank"
type Ranges = List<Net> where it.size > 0, "can't be empty"
type DayCount = Int where it >= 1

data Service { name: ServiceName, ranges: Ranges }

data ListFile {
  domain: DomainName,
  organization: DomainName?,
  allowed_failure_percent: Allowance = 1,
  min_days: DayCount = 14,
  services: List<Service>,
}

ListFile is Json

pub type Owner {
  pub readonly domain: Text,
  pub readonly organization: Text,  // The registered domain, which is `domain` or a parent of it.
  pub readonly allowance: Allowance,
  pub readonly min_days: DayCount,
  pub readonly services: List<Text>,
  service_by_range: addr.Table<Text>,
}

pub data InvalidList { message: Text }

const label_characters = ascii_set_where(c => c is 'a'..='z' | '0'..='9' | '-' | '_')

// One label is refused, since "com" would make every .com domain the owner's.
fn is_domain_name(name: Str) -> Bool {
  normalized = domains.normalize(name)
  labels = normalized.split('.').list()
  labels.size >= 2
    and labels.all(label => not label.is_empty() and label.skip(0, label_characters) == label.size)
}

pub fn Owner.read(source: [u8]) -> Owner {
  file = json.decode_strict<ListFile>(source) catch e { fail InvalidList { message: "{e}" } }
  domain = domains.normalize(file.domain)
  organization = domains.normalize(file.organization else file.domain)
  if not domains.is_within(domain, organization) {
    fail InvalidList { message: "{domain} isn't part of {organization}" }
  }

  var services = List<Text>(), service_by_range = addr.Table<Text>.new()
  for service in file.services {
    name: Text = service.name
    if services.has(name) {
      fail InvalidList { message: "two services are named {name}" }
    }

    services.push(name)

    for range in service.ranges {
      if service_by_range.put(range, name) is some(other) and other != name {
        fail InvalidList { message: "{range} is listed for both {other} and {name}" }
      }
    }
  }

  Owner {
    domain,
    organization,
    allowance: file.allowed_failure_percent,
    min_days: file.min_days,
    services,
    service_by_range,
  }
}

// Returns the name of the service with the smallest range that holds the address.
pub fn Owner.service_at(self, source: Addr) -> Text? { @service_by_range.longest_match(source) }
