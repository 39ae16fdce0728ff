// Remembers each caller's sole supplies, as the network was switched when they called. They form a
// chain up to the substation, and chains share their links, so a long feeder isn't kept once for
// each of its callers.
import ./evidence { Tally }
import ../network { CustomerId, DeviceId, Network }

type LinkId = index of Chains.links

// A link is always added after the one above it.
data Link { device: DeviceId, above: LinkId? }

pub type Chains {
  links: List<Link> = [],
  latest: SideTable<DeviceId, LinkId?>,  // The link that each device's next caller may share.
  ends: SideTable<CustomerId, LinkId?>,
}

pub fn Chains.new(network: Network) -> Chains {
  Chains {
    latest: SideTable.filled(network.devices, none),
    ends: SideTable.filled(network.customers, none),
  }
}

// `devices` go from the substation down, and replace those of any earlier call.
pub fn Chains.record(edit self, caller: CustomerId, devices: [DeviceId]) {
  var above: LinkId? = none
  for device in devices {
    if not (@latest[device] is some(shared) and @links[shared].above == above) {
      @latest[device] = LinkId(@links.size)
      @links.push(Link { device, above })
    }

    above = @latest[device]
  }

  @ends[caller] = above
}

// For each device that lay between `top` and some of these callers, adds up those callers. `top`
// has to be in all their chains.
pub fn Chains.callers_behind(
  self,
  top: DeviceId,
  callers: [(CustomerId, Tally)],
) -> Map<DeviceId, Tally> {
  var by_link = Map<LinkId, Tally>()
  for (caller, tally) in callers {
    var id = @ends[caller] else panic("a caller's chain is recorded")
    by_link.get_or_insert(id, Tally {}).add(tally)
    while @links[id].device != top {
      id = @links[id].above else panic("the top is in each chain")
      if by_link.has(id) { break }
      by_link[id] = Tally {}
    }
  }

  // Each link has all its callers by the time that it passes them up.
  var by_device = Map<DeviceId, Tally>()
  for id in reverse by_link.keys().sorted() {
    Link { device, above } = @links[id]
    if device == top { continue }
    tally = by_link[id]
    by_device.get_or_insert(device, Tally {}).add(tally)
    by_link[above else panic("the top is in each chain")].add(tally)
  }

  by_device
}
