part of supply

// What `side` found at each end of a device, as of one time.
spec data Sides { first: Side, second: Side, time: Stamp }

// The section is on an island at one of the ends.
spec fn Sides.has(self, section: SectionId) -> Bool {
  (not @first.supplied.holds(@time) and is_listed(@first.joined, section, @time))
    or (not @second.supplied.holds(@time) and is_listed(@second.joined, section, @time))
}

spec fn Sides.is_either_supplied(self) -> Bool {
  @first.supplied.holds(@time) or @second.supplied.holds(@time)
}

// Without the device, `end` either has supply, or is on an island that has no substation.
spec fn is_side(
  network: Network,
  closed: [Bool],
  device: DeviceId,
  end: SectionId,
  side: Side,
  time: Stamp,
) -> Bool {
  if side.supplied.holds(time) {
    return has_supply(network, routes.without(closed, device), end)
  }

  is_listed(side.joined, end, time) and every section: SectionId {
    if is_listed(side.joined, section, time) {
      is_linked(network, closed, device, end, section)
        and is_explored(network, closed, device, side.joined, section, time)
    }
  }
}

// What a search from `start` has found includes `start`, and has supply just when that does.
spec fn SwitchingLog.is_found_from(
  self,
  start: SectionId,
  without: DeviceId,
  whole: Times,
  joined: SectionTimes,
) -> Bool {
  (every time: Stamp { is_listed(joined, start, time) == whole.holds(time) })
    and every section: SectionId, time: Stamp {
      if is_listed(joined, section, time) {
        whole.holds(time) and is_linked(@network, @closed_at(time), without, start, section)
      }
    }
}

spec fn is_waiting(waiting: [Reached], section: SectionId, time: Stamp) -> Bool {
  any each in waiting { each.section == section and each.times.holds(time) }
}

// The two sections have supply together, with the device or without it.
spec fn is_linked(
  network: Network,
  closed: [Bool],
  device: DeviceId,
  end: SectionId,
  section: SectionId,
) -> Bool {
  network.has_section(section)
    and has_supply(network, closed, section) == has_supply(network, closed, end)
    and has_supply(network, routes.without(closed, device), section)
      == has_supply(network, routes.without(closed, device), end)
}

// The section isn't a substation, and only `device` can lead from it to one that wasn't found.
spec fn is_explored(
  network: Network,
  closed: [Bool],
  device: DeviceId,
  found: SectionTimes,
  section: SectionId,
  time: Stamp,
) -> Bool {
  network.has_section(section)
    and not network.sections[section].is_substation
    and every other in network.sections[section].devices {
      if other != device and carries(closed, other) {
        is_listed(found, other_end(network, other, section), time)
      }
    }
}

spec fn are_sides(network: Network, closed: [Bool], device: DeviceId, sides: Sides) -> Bool {
  network.has_device(device)
    and carries(closed, device)
    and is_side(network, closed, device, network.devices[device].ends.0, sides.first, sides.time)
    and is_side(network, closed, device, network.devices[device].ends.1, sides.second, sides.time)
}

proof fn a_closed_device_links(
  network: Network,
  closed: [Bool],
  without: DeviceId,
  start: SectionId,
  section: SectionId,
  device: DeviceId,
) {
  spec beyond = other_end(network, device, section)
  claim if is_linked(network, closed, without, start, section)
      and device != without
      and carries(closed, device)
      and network.touches(device, section) {
    is_linked(network, closed, without, start, beyond)
  }

  routes.supply_crosses(network, closed, device, section)
  routes.supply_crosses(network, closed, device, beyond)
  routes.supply_crosses(network, routes.without(closed, without), device, section)
  routes.supply_crosses(network, routes.without(closed, without), device, beyond)
}

// A device is the only supply of the island at one of its ends, if its other end has supply.
proof fn sides_say_who_depends(
  network: Network,
  closed: [Bool],
  device: DeviceId,
  sides: Sides,
  section: SectionId,
) {
  claim if are_sides(network, closed, device, sides) {
    depends_on(network, closed, section, device)
      == (sides.has(section) and sides.is_either_supplied())
  }

  if are_sides(network, closed, device, sides) {
    spec rest = routes.without(closed, device)
    (first, second) = network.devices[device].ends
    prove every route: Route {
      if is_route(network, closed, section, route.devices) {
        could_have_supply(network, closed, device, sides, section)
      }
    } by {
      follow_a_route(network, closed, device, sides, section, route.devices)
    }

    prove every route: Route {
      if is_route(network, rest, section, route.devices) { not sides.has(section) }
    } by {
      no_route_leaves_an_island(network, closed, device, sides, section, route.devices)
    }

    routes.closing_keeps_supply(network, closed, device, first)
    routes.supply_crosses(network, closed, device, first)
    routes.supply_crosses(network, closed, device, second)
  }
}

spec fn could_have_supply(
  network: Network,
  closed: [Bool],
  device: DeviceId,
  sides: Sides,
  section: SectionId,
) -> Bool {
  if sides.has(section) {
    sides.is_either_supplied()
  } else {
    has_supply(network, routes.without(closed, device), section)
  }
}

proof fn follow_a_route(
  network: Network,
  closed: [Bool],
  device: DeviceId,
  sides: Sides,
  section: SectionId,
  devices: [DeviceId],
) {
  require are_sides(network, closed, device, sides)
  decreases devices.size

  claim if is_route(network, closed, section, devices) {
    could_have_supply(network, closed, device, sides, section)
  }

  routes.a_substation_has_supply(network, routes.without(closed, device), section)
  if devices.first() is some(first) {
    follow_a_route(network, closed, device, sides, other_end(network, first, section), devices[1..])
    routes.supply_crosses(network, routes.without(closed, device), first, section)
  }
}

proof fn no_route_leaves_an_island(
  network: Network,
  closed: [Bool],
  device: DeviceId,
  sides: Sides,
  section: SectionId,
  devices: [DeviceId],
) {
  require are_sides(network, closed, device, sides)
  decreases devices.size

  claim if is_route(network, routes.without(closed, device), section, devices) {
    not sides.has(section)
  }

  if devices.first() is some(first) {
    no_route_leaves_an_island(
      network,
      closed,
      device,
      sides,
      other_end(network, first, section),
      devices[1..],
    )
  }
}
