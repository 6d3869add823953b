// The owner's list: their domain, the services that send its mail, and how much may fail.
import addr { Addr, Net }
import json { Json }
import time { Date }
import ./domains
import ./ranges { Range, Ranges, unmapped }

pub type Percent = Decimal(2)
pub type Allowance = Percent where 0 <= it <= 100, "must be from 0 to 100"

type DomainName = Text where is_domain_name(it), "must be a name such as example.com"
type ServiceName = Text where not it.is_blank(), "can't be blank"
type Selector = Text where not it.is_blank(), "can't be blank"
type RangeList = List<Range> where it.size > 0, "can't be empty"
type DomainList = List<DomainName> where it.size > 0, "can't be empty"
type SelectorList = List<Selector> where it.size > 0, "can't be empty"
type DayCount = Int where it >= 1

// A name that a service's mail shows in its checks, wherever it's sent from. It's spelt as a
// report's are once they're read.
pub type Alias = selector(Text) | domain(Text)

pub fn Alias.title(self) -> Text {
  match self {
    :selector(selector) => "selector {selector}"
    :domain(domain) => "domain {domain}"
  }
}

data Service {
  name: ServiceName,
  ranges: RangeList?,
  domains: DomainList?,
  selectors: SelectorList?,
  fixed_on: Date??,  // This tells a null, which isn't a date, from a field that's left out.
}
  where ranges is not none or domains is not none or selectors is not none,
    "needs ranges, domains or selectors",
    fixed_on is not some(none), "fixed_on can't be null"

fn Service.listed_ranges(self) -> [Range] { @ranges else [] }

fn Service.fix_date(self) -> Date? { @fixed_on else none }

fn Service.aliases(self) -> List<Alias> {
  listed_domains: [DomainName] = @domains else []
  selectors: [Selector] = @selectors else []
  listed_domains.map(domain => Alias.domain(domains.normalize(domain)))
    + selectors.map(selector => Alias.selector(selector.lower_ascii()))
}

data ListFile {
  domain: DomainName,
  organization: DomainName?,
  allowed_failure_percent: Allowance = 1,
  min_days: DayCount = 14,
  services: List<Service>,
}

ListFile is Json

pub type Owner {
  pub readonly domain: Text,
  pub readonly organization: Text,  // The registered domain, which is `domain` or a parent of it.
  pub readonly allowance: Allowance,
  pub readonly min_days: DayCount,
  pub readonly services: List<Text>,
  pub readonly ranges: Ranges,
  pub readonly aliases: Map<Alias, Text>,  // This gives the service that each is listed for.
  pub readonly fixed_on: Map<Text, Date>,  // This has only the services that give a date.
}
  claim every _, name in @aliases { @services.has(name) }
  claim every _, name in @ranges.services { @services.has(name) }
  claim every name in @services { @services.count_of(name) == 1 }

pub data InvalidList { message: Text }

fn is_domain_name(name: Str) -> Bool { is_well_formed(domains.normalize(name)) }

// One label is refused, since "com" would make every .com domain the owner's.
fn is_well_formed(normalized: Str) -> Bool { domains.is_name(normalized) and normalized.has('.') }

// Returns whether the list can hold the alias, in just that spelling.
pub fn Owner.can_list(self, alias: Alias) -> Bool {
  match alias {
    :selector(selector) => not selector.is_blank()
    :domain(domain) => is_well_formed(domain) and not alias.covers(@domain)
  }
}

pub fn Owner.read(source: [u8]) -> Owner {
  file = json.decode_strict<ListFile>(source) catch e { fail InvalidList { message: "{e}" } }
  Owner.of(file)
}

fn Owner.of(file: ListFile) -> Owner {
  claim if succeeds {
    result.domain == domains.normalize(file.domain)
      and result.organization == domains.normalize(file.organization else file.domain)
      and result.allowance == file.allowed_failure_percent
      and result.min_days == file.min_days
  }

  // Each listed range is kept for its own service, and there are no others.
  claim if succeeds { has_ranges_of(result.ranges, file.services) }
  claim if succeeds {
    every range, name in result.ranges.services { is_listed(file.services, range, name) }
  }

  claim if succeeds { are_aliases_of(result.aliases, file.services) }
  claim if succeeds {
    every alias, _ in result.aliases { not alias.covers(result.domain) }
  }

  claim if succeeds {
    result.services == file.services.map(service => service.name)
  }

  // Each service has just the fixed_on that it gives, and none if it gives none.
  claim if succeeds {
    every service in file.services { result.fixed_on.get(service.name) == service.fix_date() }
  }

  domain = domains.normalize(file.domain)
  organization = domains.normalize(file.organization else file.domain)
  if not domains.is_within(domain, organization) {
    fail InvalidList { message: "{domain} isn't part of {organization}" }
  }

  // The first service with a mistake in its name or ranges is the one that's named, so ranges are
  // only read as far as a repeated name.
  services = names_before_repeat(file.services)
  ranges = read_ranges(file.services[..services.size])
  if file.services.get(services.size) is some(repeated) {
    fail InvalidList { message: "two services are named {repeated.name}" }
  }

  Owner {
    domain,
    organization,
    allowance: file.allowed_failure_percent,
    min_days: file.min_days,
    services,
    ranges,
    aliases: read_aliases(file.services, domain),
    fixed_on: fix_dates(file.services),
  }
}

fn names_before_repeat(services: [Service]) -> List<Text> {
  claim result.size <= services.size
  claim result == services[..result.size].map(service => service.name)
  claim every name in result { result.count_of(name) == 1 }
  claim have_distinct_names(services[..result.size])

  var names = List<Text>()
  for service in services {
    if names.has(service.name) { break }
    names.push(service.name)
  }

  names
}

fn fix_dates(services: [Service]) -> Map<Text, Date> {
  proved require have_distinct_names(services)
  claim every service in services { result.get(service.name) == service.fix_date() }

  var dates = Map<Text, Date>()
  for done, service in services {
    invariant every earlier in services[..done] { dates.get(earlier.name) == earlier.fix_date() }
    invariant every later in services[done..] { not dates.has(later.name) }

    if service.fix_date() is some(date) { dates[service.name] = date }
  }

  dates
}

fn read_ranges(services: [Service]) -> Ranges {
  claim if succeeds { has_ranges_of(result, services) }
  claim if succeeds {
    every range, name in result.services { is_listed(services, range, name) }
  }

  var ranges = Ranges.new()
  for service in services {
    for range in service.listed_ranges() {
      if ranges.put(range, service.name) is some(other) and other != service.name {
        fail InvalidList { message: "{range} is listed for both {other} and {service.name}" }
      }
    }
  }

  ranges
}

fn read_aliases(services: [Service], own_domain: Str) -> Map<Alias, Text> {
  claim if succeeds { are_aliases_of(result, services) }
  claim if succeeds {
    every alias, _ in result { not alias.covers(own_domain) }
  }

  var aliases = Map<Alias, Text>()
  for service in services {
    for alias in service.aliases() {
      if alias.covers(own_domain) {
        fail InvalidList {
          message: "{alias.title()} can't be listed for {service.name}, since it's your domain or a parent of it",
        }
      }

      if aliases.put(alias, service.name) is some(other) and other != service.name {
        fail InvalidList {
          message: "{alias.title()} is listed for both {other} and {service.name}",
        }
      }
    }
  }

  aliases
}

// An alias that covers the owner's domain would give one service all of the owner's mail.
pub fn Alias.covers(self, domain: Str) -> Bool {
  self is :domain(listed) and domains.is_within(domain, listed)
}

// Each listed domain and selector is kept for its own service, and there are no others.
spec fn are_aliases_of(aliases: Map<Alias, Text>, listed: [Service]) -> Bool {
  (every service in listed {
    every alias in service.aliases() { aliases.get(alias) == service.name }
  })
    and every alias, name in aliases {
      any service in listed { service.name == name and service.aliases().has(alias) }
    }
}

spec fn have_distinct_names(listed: [Service]) -> Bool {
  every at, service in listed {
    every earlier in listed[..at] { earlier.name != service.name }
  }
}

spec fn has_ranges_of(ranges: Ranges, listed: [Service]) -> Bool {
  every service in listed {
    every range in service.listed_ranges() { ranges.services.get(unmapped(range)) == service.name }
  }
}

spec fn is_listed(listed: [Service], range: Net, name: Str) -> Bool {
  any service in listed {
    service.name == name and any written in service.listed_ranges() { unmapped(written) == range }
  }
}

// Returns the name of the service with the smallest range that holds the address.
pub fn Owner.service_at(self, source: Addr) -> Text? {
  claim (result is none) == every range, _ in @ranges.services { not range.contains(source) }
  claim if result is some(name) { @services.has(name) }
  claim every range, name in @ranges.services {
    if range.contains(source) and result != name {
      any smaller, other in @ranges.services {
        smaller.contains(source) and smaller.prefix_length > range.prefix_length and result == other
      }
    }
  }

  @ranges.services[try @ranges.smallest_with(source)]
}
