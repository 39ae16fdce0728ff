// The fixed layout of a network: sections of line, the devices that join them, and the customers
// on them. How it's switched at the moment is in src/grid.stet.
pub module

import ./src/feeds { Feed, Feeds }

pub table Kind {
  breaker
  switch
  fuse
}

// A network as its owner describes it. A section exists once a substation or a device names it.
pub data Plan {
  substations: List<Text> = [],
  devices: List<PlannedDevice> = [],
  customers: List<PlannedCustomer> = [],
}

// The ends can be in either order, since switching decides which of them is upstream.
pub data PlannedDevice {
  kind: Kind,
  name: Text,
  ends: (Text, Text),
  is_normally_open: Bool = false,
}

pub data PlannedCustomer { name: Text, section: Text }

pub type PlanError =
  | repeated_device(Text)
  | repeated_customer(Text)
  | same_ends(device: Text)
  | unknown_section(Text)
  | unsupplied_section(Text)

pub PlanError is Shown {
  fn text(self) -> Text {
    match self {
      :repeated_device(name) => "there are two devices named {name}"
      :repeated_customer(name) => "there are two customers named {name}"
      :same_ends(name) => "both ends of {name} are on the same section"
      :unknown_section(name) => "section {name} has customers, but no device leads to it"
      :unsupplied_section(name) => "no substation supplies section {name} through closed devices"
    }
  }
}

internal type SectionId = index of Network.sections
internal type DeviceId = index of Network.devices
internal type CustomerId = index of Network.customers

internal data Section {
  name: Text,
  is_substation: Bool = false,
  devices: List<DeviceId> = [],
  customers: List<CustomerId> = [],
}

internal data Device {
  kind: Kind,
  name: Text,
  ends: (SectionId, SectionId),
  is_normally_open: Bool,
}

internal data Customer { name: Text, section: SectionId }

pub type Network {
  internal readonly sections: List<Section> = [],
  internal readonly devices: List<Device> = [],
  internal readonly customers: List<Customer> = [],
  section_ids: Map<Text, SectionId> = Map(),
  device_ids: Map<Text, DeviceId> = Map(),
  customer_ids: Map<Text, CustomerId> = Map(),
}
  // A device joins two different sections, which both list it.
  claim every id: DeviceId {
    if @has_device(id) {
      (first, second) = @devices[id].ends
      first != second
        and @has_section(first)
        and @has_section(second)
        and @sections[first].devices.has(id)
        and @sections[second].devices.has(id)
    }
  }
  // A customer is listed by their section.
  claim every id: CustomerId {
    if @has_customer(id) {
      section = @customers[id].section
      @has_section(section) and @sections[section].customers.has(id)
    }
  }
  // A section lists nothing else, and nothing twice.
  claim every id: SectionId {
    if @has_section(id) {
      (every device in @sections[id].devices { @touches(device, id) })
        and (every customer in @sections[id].customers { @is_on(customer, id) })
        and has_no_repeats(@sections[id].devices)
        and has_no_repeats(@sections[id].customers)
    }
  }
  claim @devices.size <= 1 << 32 and @customers.size <= 1 << 32  // So each has an id.
  // A name finds whatever has that name.
  claim every name, id in @section_ids { @has_section(id) and @sections[id].name == name }
  claim every name, id in @device_ids { @has_device(id) and @devices[id].name == name }
  claim every name, id in @customer_ids { @has_customer(id) and @customers[id].name == name }
  claim every id: DeviceId {
    if @has_device(id) { @device_ids.get(@devices[id].name) == id }
  }
  claim every id: CustomerId {
    if @has_customer(id) { @customer_ids.get(@customers[id].name) == id }
  }

pub fn Network.new(plan: Plan) -> Network fails PlanError {
  claim if succeeds { result.normal_feeds() succeeds }

  var network = Network {}
  for name in plan.substations {
    section = network.find_or_add_section(name)
    network.sections[section].is_substation = true
  }

  for device in plan.devices { network.add_device(device) }
  for customer in plan.customers { network.add_customer(customer) }

  _ = network.normal_feeds()
  network
}

internal fn Network.find_device(self, name: Str) -> DeviceId? {
  claim every id: DeviceId {
    (result == id) == (@has_device(id) and @devices[id].name == name)
  }

  try @device_ids.get(name)
}

internal fn Network.find_customer(self, name: Str) -> CustomerId? {
  claim every id: CustomerId {
    (result == id) == (@has_customer(id) and @customers[id].name == name)
  }

  try @customer_ids.get(name)
}

internal fn Network.customers_on(self, sections: [SectionId]) -> List<CustomerId> {
  claim every customer in result {
    @has_customer(customer) and sections.has(@customers[customer].section)
  }

  claim if has_no_repeats(sections) { has_no_repeats(result) }

  var customers = List<CustomerId>()
  for at, section in sections {
    invariant every customer in customers {
      @has_customer(customer) and sections[..at].has(@customers[customer].section)
    }

    customers.extend(@sections[section].customers)
  }

  customers
}

// Returns the section on the other side of a device.
internal fn Network.across(self, device: DeviceId, from: SectionId) -> SectionId {
  (first, second) = @devices[device].ends
  if from == first { second } else { first }
}

// Finds the device that supplies each section while every device is in its normal position.
internal fn Network.normal_feeds(self) -> Feeds fails PlanError {
  claim if succeeds { @is_fed_by(result) }
  claim if succeeds {
    every id: SectionId {
      if result.feed(id) is some(feed) { not @devices[feed.device].is_normally_open }
    }
  }

  var feeds = Feeds(@sections.size)
  var waiting = Deque<SectionId>()
  for id: SectionId, section in @sections {
    if section.is_substation { waiting.push_back(id) }
  }

  while waiting.pop_front() is some(section) {
    invariant every each in waiting.items() { @is_supplied(feeds, each) }

    for device in @sections[section].devices {
      invariant @is_partly_fed_by(feeds) and @is_supplied(feeds, section)

      next = @across(device, section)
      is_supplied = @sections[next].is_substation or feeds.of(next) is not none
      if is_supplied or @devices[device].is_normally_open { continue }
      proof supply_comes_from_upstream(self, feeds, section, next)
      feeds.set(next, Feed { device, from: section })
      waiting.push_back(next)
    }
  }

  // A section that began dark would be an outage with no start. It's usually a misspelled name.
  for id: SectionId, section in @sections {
    if not section.is_substation and feeds.of(id) is none { fail :unsupplied_section(section.name) }
  }

  feeds
}

fn Network.find_or_add_section(edit self, name: Str) -> SectionId {
  if @section_ids.get(name) is some(known) { return known }
  id = SectionId(@sections.size)
  @sections.push(Section { name })
  @section_ids[name] = id
  id
}

fn Network.add_device(edit self, planned: PlannedDevice) fails PlanError {
  PlannedDevice { kind, name, ends, is_normally_open } = planned
  if @device_ids.has(name) { fail :repeated_device(name) }
  if ends.0 == ends.1 { fail :same_ends(name) }

  id = DeviceId(@devices.size)
  first = @find_or_add_section(ends.0)
  second = @find_or_add_section(ends.1)
  @devices.push(Device { kind, name, ends: (first, second), is_normally_open })
  @device_ids[name] = id
  for end in [first, second] { @sections[end].devices.push(id) }
}

fn Network.add_customer(edit self, planned: PlannedCustomer) fails PlanError {
  if @customer_ids.has(planned.name) { fail :repeated_customer(planned.name) }
  section = @section_ids.get(planned.section) else fail :unknown_section(planned.section)

  id = CustomerId(@customers.size)
  @customers.push(Customer { name: planned.name, section })
  @customer_ids[planned.name] = id
  @sections[section].customers.push(id)
}

internal spec fn Network.has_section(self, id: SectionId) -> Bool { Int(id) < @sections.size }
internal spec fn Network.has_device(self, id: DeviceId) -> Bool { Int(id) < @devices.size }
internal spec fn Network.has_customer(self, id: CustomerId) -> Bool { Int(id) < @customers.size }

internal spec fn Network.touches(self, device: DeviceId, section: SectionId) -> Bool {
  @has_device(device) and (@devices[device].ends.0 == section or @devices[device].ends.1 == section)
}

internal spec fn Network.joins(self, device: DeviceId, one: SectionId, other: SectionId) -> Bool {
  @has_device(device)
    and (@devices[device].ends == (one, other) or @devices[device].ends == (other, one))
}

// Just the substations have no feed, so the feeds lead to them, and do so along real devices.
internal spec fn Network.is_fed_by(self, feeds: Feeds) -> Bool {
  feeds.size() == @sections.size and every id: SectionId {
    if @has_section(id) {
      match feeds.feed(id) {
        some(feed) => not @sections[id].is_substation and @joins(feed.device, id, feed.from)
        none => @sections[id].is_substation
      }
    }
  }
}

spec fn Network.is_supplied(self, feeds: Feeds, id: SectionId) -> Bool {
  @has_section(id) and (@sections[id].is_substation or feeds.feed(id) is not none)
}

spec fn Network.is_partly_fed_by(self, feeds: Feeds) -> Bool {
  feeds.size() == @sections.size and every id: SectionId {
    if feeds.feed(id) is some(feed) {
      not @sections[id].is_substation
        and @joins(feed.device, id, feed.from)
        and not @devices[feed.device].is_normally_open
        and @is_supplied(feeds, feed.from)
    }
  }
}

proof fn supply_comes_from_upstream(
  network: Network,
  feeds: Feeds,
  section: SectionId,
  top: SectionId,
) {
  require network.is_partly_fed_by(feeds), network.is_supplied(feeds, section)
  decreases feeds.depth(section)

  claim if feeds.is_behind(section, top) { network.is_supplied(feeds, top) }

  if feeds.feed(section) is some(feed) {
    supply_comes_from_upstream(network, feeds, feed.from, top)
  }
}

internal spec fn Network.is_on(self, customer: CustomerId, section: SectionId) -> Bool {
  @has_customer(customer) and @customers[customer].section == section
}

internal spec fn has_no_repeats<T: Exact + Equal>(items: [T]) -> Bool {
  every j in 0..items.size, i in 0..j { items[i] != items[j] }
}
