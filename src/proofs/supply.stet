part of supply

// What `cut_off` found at each end of a device.
spec data Sides { first: Set<SectionId>?, second: Set<SectionId>? }

spec fn Sides.has(self, section: SectionId) -> Bool {
  (@first is some(found) and found.has(section)) or (@second is some(found) and found.has(section))
}

// Without the device, `end` either has supply, or is on an island that has no substation.
spec fn is_side(
  network: Network,
  closed: [Bool],
  device: DeviceId,
  end: SectionId,
  side: Set<SectionId>?,
) -> Bool {
  found = side else return has_supply(network, routes.without(closed, device), end)
  found.has(end) and every section: SectionId {
    if found.has(section) {
      is_linked(network, closed, device, end, section)
        and is_explored(network, closed, device, found, section)
    }
  }
}

// The two sections have supply together, with the device or without it.
spec fn is_linked(
  network: Network,
  closed: [Bool],
  device: DeviceId,
  end: SectionId,
  section: SectionId,
) -> Bool {
  network.has_section(section)
    and has_supply(network, closed, section) == has_supply(network, closed, end)
    and has_supply(network, routes.without(closed, device), section)
      == has_supply(network, routes.without(closed, device), end)
}

// The section isn't a substation, and only `device` can lead from it to one that wasn't found.
spec fn is_explored(
  network: Network,
  closed: [Bool],
  device: DeviceId,
  found: Set<SectionId>,
  section: SectionId,
) -> Bool {
  network.has_section(section)
    and not network.sections[section].is_substation
    and every other in network.sections[section].devices {
      if other != device and carries(closed, other) {
        found.has(other_end(network, other, section))
      }
    }
}

spec fn are_sides(network: Network, closed: [Bool], device: DeviceId, sides: Sides) -> Bool {
  network.has_device(device)
    and carries(closed, device)
    and is_side(network, closed, device, network.devices[device].ends.0, sides.first)
    and is_side(network, closed, device, network.devices[device].ends.1, sides.second)
}

proof fn a_closed_device_links(
  network: Network,
  closed: [Bool],
  without: DeviceId,
  start: SectionId,
  section: SectionId,
  device: DeviceId,
) {
  spec beyond = other_end(network, device, section)
  claim if is_linked(network, closed, without, start, section)
      and device != without
      and carries(closed, device)
      and network.touches(device, section) {
    is_linked(network, closed, without, start, beyond)
  }

  routes.supply_crosses(network, closed, device, section)
  routes.supply_crosses(network, closed, device, beyond)
  routes.supply_crosses(network, routes.without(closed, without), device, section)
  routes.supply_crosses(network, routes.without(closed, without), device, beyond)
}

// A device is the only supply of the island at one of its ends, if its other end has supply.
proof fn sides_say_who_depends(
  network: Network,
  closed: [Bool],
  device: DeviceId,
  sides: Sides,
  section: SectionId,
) {
  claim if are_sides(network, closed, device, sides) {
    depends_on(network, closed, section, device)
      == (sides.has(section) and (sides.first is none or sides.second is none))
  }

  if are_sides(network, closed, device, sides) {
    spec rest = routes.without(closed, device)
    (first, second) = network.devices[device].ends
    prove every route: Route {
      if is_route(network, closed, section, route.devices) {
        could_have_supply(network, closed, device, sides, section)
      }
    } by {
      follow_a_route(network, closed, device, sides, section, route.devices)
    }

    prove every route: Route {
      if is_route(network, rest, section, route.devices) { not sides.has(section) }
    } by {
      no_route_leaves_an_island(network, closed, device, sides, section, route.devices)
    }

    routes.closing_keeps_supply(network, closed, device, first)
    routes.supply_crosses(network, closed, device, first)
    routes.supply_crosses(network, closed, device, second)
  }
}

spec fn could_have_supply(
  network: Network,
  closed: [Bool],
  device: DeviceId,
  sides: Sides,
  section: SectionId,
) -> Bool {
  if sides.has(section) {
    sides.first is none or sides.second is none
  } else {
    has_supply(network, routes.without(closed, device), section)
  }
}

proof fn follow_a_route(
  network: Network,
  closed: [Bool],
  device: DeviceId,
  sides: Sides,
  section: SectionId,
  devices: [DeviceId],
) {
  require are_sides(network, closed, device, sides)
  decreases devices.size

  claim if is_route(network, closed, section, devices) {
    could_have_supply(network, closed, device, sides, section)
  }

  routes.a_substation_has_supply(network, routes.without(closed, device), section)
  if devices.first() is some(first) {
    follow_a_route(network, closed, device, sides, other_end(network, first, section), devices[1..])
    routes.supply_crosses(network, routes.without(closed, device), first, section)
  }
}

proof fn no_route_leaves_an_island(
  network: Network,
  closed: [Bool],
  device: DeviceId,
  sides: Sides,
  section: SectionId,
  devices: [DeviceId],
) {
  require are_sides(network, closed, device, sides)
  decreases devices.size

  claim if is_route(network, routes.without(closed, device), section, devices) {
    not sides.has(section)
  }

  if devices.first() is some(first) {
    no_route_leaves_an_island(
      network,
      closed,
      device,
      sides,
      other_end(network, first, section),
      devices[1..],
    )
  }
}
