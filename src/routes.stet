// What it means to have power, for claims to use. It goes by the wires alone, and knows nothing of
// feeds or areas. `closed` says of each device whether it carries power.
import ../network { DeviceId, Network, SectionId }

pub spec data Route { devices: List<DeviceId> }

// Some route of closed devices joins the section to a substation.
pub spec fn has_supply(network: Network, closed: [Bool], section: SectionId) -> Bool {
  opaque

  any route: Route { is_route(network, closed, section, route.devices) }
}

// The section has supply, and would lose it if the device failed.
pub spec fn depends_on(
  network: Network,
  closed: [Bool],
  section: SectionId,
  device: DeviceId,
) -> Bool {
  has_supply(network, closed, section) and not has_supply(network, without(closed, device), section)
}

pub spec fn is_route(
  network: Network,
  closed: [Bool],
  start: SectionId,
  devices: [DeviceId],
) -> Bool {
  decreases devices.size

  first =
    devices.first() else return network.has_section(start) and network.sections[start].is_substation
  carries(closed, first)
    and network.touches(first, start)
    and is_route(network, closed, other_end(network, first, start), devices[1..])
}

pub spec fn carries(closed: [Bool], device: DeviceId) -> Bool {
  Int(device) < closed.size and closed[Int(device)]
}

pub spec fn without(closed: [Bool], device: DeviceId) -> [Bool] {
  opaque

  claim every each: DeviceId {
    carries(result, each) == (each != device and carries(closed, each))
  }

  if Int(device) < closed.size { closed.with_item_at(Int(device), false) } else { closed }
}

pub spec fn other_end(network: Network, device: DeviceId, end: SectionId) -> SectionId {
  if not network.has_device(device) { return end }
  (first, second) = network.devices[device].ends
  if end == first { second } else { first }
}

pub proof fn a_route_gives_supply(
  network: Network,
  closed: [Bool],
  section: SectionId,
  route: Route,
) {
  claim if is_route(network, closed, section, route.devices) {
    has_supply(network, closed, section)
  }
}

pub proof fn a_substation_has_supply(network: Network, closed: [Bool], section: SectionId) {
  claim if network.has_section(section) and network.sections[section].is_substation {
    has_supply(network, closed, section)
  }
}

pub proof fn supply_crosses(network: Network, closed: [Bool], device: DeviceId, end: SectionId) {
  spec beyond = other_end(network, device, end)
  claim if carries(closed, device)
      and network.touches(device, end)
      and has_supply(network, closed, beyond) {
    has_supply(network, closed, end)
  }

  unfold has_supply(network, closed, beyond)
  prove every route: Route {
    if carries(closed, device)
        and network.touches(device, end)
        and is_route(network, closed, beyond, route.devices) {
      has_supply(network, closed, end)
    }
  } by {
    prove ([device] + route.devices)[1..] == route.devices
    a_route_gives_supply(network, closed, end, Route { devices: [device] + route.devices })
  }
}

pub proof fn closing_keeps_supply(
  network: Network,
  closed: [Bool],
  device: DeviceId,
  section: SectionId,
) {
  claim if has_supply(network, without(closed, device), section) {
    has_supply(network, closed, section)
  }

  prove every route: Route {
    if is_route(network, without(closed, device), section, route.devices) {
      has_supply(network, closed, section)
    }
  } by {
    closing_keeps_a_route(network, closed, device, section, route.devices)
  }
}

proof fn closing_keeps_a_route(
  network: Network,
  closed: [Bool],
  device: DeviceId,
  section: SectionId,
  devices: [DeviceId],
) {
  decreases devices.size

  claim if is_route(network, without(closed, device), section, devices) {
    is_route(network, closed, section, devices)
  }

  if devices.first() is some(first) {
    closing_keeps_a_route(network, closed, device, other_end(network, first, section), devices[1..])
  }
}
