// The owner's list: their domain, the services that send its mail, and how much may fail.
import addr { Addr, Net }
import json { Json }
import ./domains
import ./ranges { Range, Ranges, unmapped }

pub type Percent = Decimal(2)
pub type Allowance = Percent where 0 <= it <= 100, "must be from 0 to 100"

type DomainName = Text where is_domain_name(it), "must be a name such as example.com"
type ServiceName = Text where not it.is_blank(), "can't be blank"
type RangeList = List<Range> where it.size > 0, "can't be empty"
type DayCount = Int where it >= 1

data Service { name: ServiceName, ranges: RangeList }

data ListFile {
  domain: DomainName,
  organization: DomainName?,
  allowed_failure_percent: Allowance = 1,
  min_days: DayCount = 14,
  services: List<Service>,
}

ListFile is Json

pub type Owner {
  pub readonly domain: Text,
  pub readonly organization: Text,  // The registered domain, which is `domain` or a parent of it.
  pub readonly allowance: Allowance,
  pub readonly min_days: DayCount,
  pub readonly services: List<Text>,
  pub readonly ranges: Ranges,
}
  claim every _, name in @ranges.services { @services.has(name) }
  claim every name in @services { @services.count_of(name) == 1 }

pub data InvalidList { message: Text }

// One label is refused, since "com" would make every .com domain the owner's.
fn is_domain_name(name: Str) -> Bool {
  normalized = domains.normalize(name)
  domains.is_name(normalized) and normalized.has('.')
}

pub fn Owner.read(source: [u8]) -> Owner {
  file = json.decode_strict<ListFile>(source) catch e { fail InvalidList { message: "{e}" } }
  Owner.of(file)
}

fn Owner.of(file: ListFile) -> Owner {
  claim if succeeds {
    result.domain == domains.normalize(file.domain)
      and result.organization == domains.normalize(file.organization else file.domain)
      and result.allowance == file.allowed_failure_percent
      and result.min_days == file.min_days
  }

  // Each listed range is kept for its own service, and there are no others.
  claim if succeeds { has_ranges_of(result.ranges, file.services) }
  claim if succeeds {
    every range, name in result.ranges.services { is_listed(file.services, range, name) }
  }

  domain = domains.normalize(file.domain)
  organization = domains.normalize(file.organization else file.domain)
  if not domains.is_within(domain, organization) {
    fail InvalidList { message: "{domain} isn't part of {organization}" }
  }

  var services = List<Text>(), ranges = Ranges.new()
  for done, service in file.services {
    invariant has_ranges_of(ranges, file.services[..done])
    invariant every kept, holder in ranges.services {
      services.has(holder) and is_listed(file.services, kept, holder)
    }

    name: Text = service.name
    if services.has(name) {
      fail InvalidList { message: "two services are named {name}" }
    }

    services.push(name)

    for at, range in service.ranges {
      invariant has_ranges_of(ranges, file.services[..done])
      invariant every earlier in service.ranges[..at] {
        ranges.services.get(unmapped(earlier)) == name
      }

      invariant every kept, holder in ranges.services {
        services.has(holder) and is_listed(file.services, kept, holder)
      }

      if ranges.put(range, name) is some(other) and other != name {
        fail InvalidList { message: "{range} is listed for both {other} and {name}" }
      }
    }
  }

  Owner {
    domain,
    organization,
    allowance: file.allowed_failure_percent,
    min_days: file.min_days,
    services,
    ranges,
  }
}

spec fn has_ranges_of(ranges: Ranges, listed: [Service]) -> Bool {
  every service in listed {
    every range in service.ranges { ranges.services.get(unmapped(range)) == service.name }
  }
}

spec fn is_listed(listed: [Service], range: Net, name: Str) -> Bool {
  any service in listed {
    service.name == name and any written in service.ranges { unmapped(written) == range }
  }
}

// Returns the name of the service with the smallest range that holds the address.
pub fn Owner.service_at(self, source: Addr) -> Text? {
  claim (result is none) == every range, _ in @ranges.services { not range.contains(source) }
  claim if result is some(name) { @services.has(name) }
  claim every range, name in @ranges.services {
    if range.contains(source) and result != name {
      any smaller, other in @ranges.services {
        smaller.contains(source) and smaller.prefix_length > range.prefix_length and result == other
      }
    }
  }

  @ranges.services[try @ranges.smallest_with(source)]
}
