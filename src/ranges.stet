// Finds the service that an address belongs to. addr.Table does the same job in the same way, but
// it isn't proved, and a service's failures only hold the advice back if they're found to be its.
import addr { Addr, Net }

// Every Net is one, but its type doesn't tell a proof so.
pub type Range = Net where Net.new(it.first, it.prefix_length) == it

pub type Ranges {
  pub readonly services: Map<Net, Text> = Map(),
  prefix_lengths: List<Int> = [],  // A search makes one lookup for each of these.
}
  claim every range, _ in @services { @prefix_lengths.has(range.prefix_length) and is_usual(range) }

spec fn is_usual(range: Net) -> Bool {
  addr.is_network_start(range.first, range.prefix_length) and range.first == range.first.unmapped()
}

pub fn Ranges.new() -> Ranges {
  claim result.services.size == 0

  Ranges {}
}

// Returns an IPv4 range that was written as IPv6, such as ::ffff:192.0.2.0/120, in its usual form.
pub fn unmapped(range: Range) -> Net {
  claim every source: Addr { result.contains(source) == range.contains(source) }
  claim is_usual(result)

  if range.first == range.first.unmapped() { return range }
  Net.new(range.first.unmapped(), range.prefix_length - 96)
    else panic("a mapped range is at least /96")
}

// Returns the service that had the range before.
pub fn Ranges.put(edit self, range: Range, service: Str) -> Text? {
  claim result == (old @services).get(unmapped(range))
  claim @services.get(unmapped(range)) == service
  claim every other: Net {
    other == unmapped(range) or @services.get(other) == (old @services).get(other)
  }

  key = unmapped(range)
  previous: Text? = @services.get(key)
  @prefix_lengths.push_unique(key.prefix_length)
  @services[key] = service
  previous
}

// Returns the smallest of the ranges that hold the address.
pub fn Ranges.smallest_with(self, source: Addr) -> Net? {
  claim if result is some(found) { @services.has(found) and found.contains(source) }
  claim every range, _ in @services {
    if range.contains(source) {
      result is some(found) and found.prefix_length >= range.prefix_length
    }
  }

  prove every range, _ in @services {
    range.contains(source) == (Net.new(source.unmapped(), range.prefix_length) == range)
  } by {
    one_range_of_each_length(range, source)
  }

  var smallest: Net? = none
  for at, length in @prefix_lengths {
    invariant every range, _ in @services {
      if range.contains(source) and @prefix_lengths[..at].has(range.prefix_length) {
        smallest is some(found) and found.prefix_length >= range.prefix_length
      }
    }

    if smallest is some(found) and found.prefix_length > length { continue }
    range = Net.new(source.unmapped(), length) else continue
    if @services.has(range) { smallest = range }
  }

  smallest
}

proof fn one_range_of_each_length(range: Net, source: Addr) {
  require is_usual(range)
  claim range.contains(source) == (Net.new(source.unmapped(), range.prefix_length) == range)
}
