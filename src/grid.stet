// How a network is switched. Every section but a substation has one device as its feed, even while
// it's dark, and following the feeds always leads to a substation. That's what upstream means.
//
// Switching may form a loop, as when a crew closes a tie before opening the old supply. The device
// that closed it is then a spare: closed, but nobody's feed. It takes over if the loop is opened.
import ./network { DeviceId, Network, SectionId }

pub type Position = closed | open

// Sections that are joined by closed devices, each after the one that feeds it.
pub type Area = List<SectionId>

// What closing a device did.
pub type Closing = made_loop | joined(area: Area, upstream: SectionId)

pub type Grid {
  pub readonly network: read Network,
  pub readonly positions: SideTable<DeviceId, Position>,
  pub readonly feeds: SideTable<SectionId, DeviceId?>,
}

pub fn Grid.new(network: Network) -> Grid {
  positions = SideTable<DeviceId, Position>.filled_by(network.devices, device => {
    if device.is_normally_open { :open } else { :closed }
  })

  Grid { network, positions, feeds: network.normal_feeds() }
}

// Opens a device, and returns the area that this cuts off, if there is one.
pub fn Grid.open(edit self, device: DeviceId) -> Area? {
  require @positions[device] is :closed

  @positions[device] = :open
  area = @area_from(try @section_fed_by(device))
  (section, spare) = @spare_leaving(area) else return area
  @reroute(section, spare, device)
  none
}

pub fn Grid.close(edit self, device: DeviceId) -> Closing {
  require @positions[device] is not :closed

  if @section_fed_by(device) is some(section) {
    @positions[device] = :closed
    return :joined(@area_from(section), @network.across(device, section))
  }

  @positions[device] = :closed
  (section, old_break) = @end_to_reroute(device) else return :made_loop
  @reroute(section, device, old_break)
  :joined(@area_from(section), @network.across(device, section))
}

// Returns the section just downstream of a device, or none if it's nobody's feed.
pub fn Grid.section_fed_by(self, device: DeviceId) -> SectionId? {
  (first, second) = @network.devices[device].ends
  if @feeds[first] == device { first } else if @feeds[second] == device { second } else { none }
}

// Returns the devices between a section and its substation, nearest first.
pub fn Grid.upstream_of(self, start: SectionId) -> List<DeviceId> {
  var path = List<DeviceId>(), section = start
  while @feeds[section] is some(feed) {
    path.push(feed)
    section = @network.across(feed, section)
  }

  path
}

// Returns a section, and all those downstream that it reaches through closed devices.
pub fn Grid.area_from(self, top: SectionId) -> Area {
  var area: Area = [top], next = 0
  while area.get(next) is some(section) {
    next += 1
    for device in @network.sections[section].devices {
      beyond = @network.across(device, section)
      if @feeds[beyond] == device and @positions[device] is :closed { area.push(beyond) }
    }
  }

  area
}

fn Grid.is_spare(self, device: DeviceId) -> Bool {
  @positions[device] is :closed and @section_fed_by(device) is none
}

// Finds a spare that joins an area to the rest of the network, and its end in the area.
fn Grid.spare_leaving(self, area: Area) -> (SectionId, DeviceId)? {
  inside = Set.of(area)
  for section in area {
    for device in @network.sections[section].devices {
      if @is_spare(device) and not inside.has(@network.across(device, section)) {
        return (section, device)
      }
    }
  }

  none
}

// Returns the nearest device upstream that keeps power from a section, or none if it has power.
fn Grid.break_above(self, section: SectionId) -> DeviceId? {
  try @upstream_of(section).first_where(device => @positions[device] is not :closed)
}

// Chooses the end of a tie that will be fed through it, and returns that end and its break. Returns
// none if the two ends are joined already.
fn Grid.end_to_reroute(self, tie: DeviceId) -> (SectionId, DeviceId)? {
  (first, second) = @network.devices[tie].ends
  match (@break_above(first), @break_above(second)) {
    (none, none) => none
    (some(above), none) => (first, above)
    (none, some(above)) => (second, above)
    (some(above_first), some(above_second)) => {
      if above_first == above_second { return none }

      // An area can't be fed from one that's downstream of it.
      if @upstream_of(first).has(above_second) { return (first, above_first) }
      (second, above_second)
    }
  }
}

// Feeds `start` through `new_feed`, by turning around the feeds between it and `old_feed`.
fn Grid.reroute(edit self, start: SectionId, new_feed: DeviceId, old_feed: DeviceId) {
  var section = start, feed = new_feed
  loop {
    previous = @feeds[section] else panic("the old feed is upstream of the section")
    @feeds[section] = feed
    if previous == old_feed { return }
    section = @network.across(previous, section)
    feed = previous
  }
}
