// Remembers how the network was switched, to say who depended on a device at an earlier time.
part proofs/supply

import ./feeds { Feeds }
import ../network { DeviceId, Network, SectionId }
import ./routes { Route, carries, depends_on, has_supply, is_route, other_end }
import ./stamp { Stamp }

// A time throughout which a device was the only supply of the same sections.
pub data Period { from: Stamp, until: Stamp, sections: Set<SectionId> }

pub type SwitchingLog {
  pub readonly network: read Network,
  // Each stamp moves its device out of its normal position, or back again.
  moves: SideTable<DeviceId, List<Stamp>>,
}
  claim @moves.items.size == @network.devices.size
  claim every stamps in @moves.items { is_in_order(stamps) }

pub fn SwitchingLog.new(network: Network) -> SwitchingLog {
  claim identical(result.network, network)
  claim every device: DeviceId, time: Stamp {
    if network.has_device(device) { result.was_closed(device, time) != result.is_open(device) }
  }

  claim every device: DeviceId {
    if network.has_device(device) {
      result.is_open(device) == network.devices[device].is_normally_open
    }
  }

  SwitchingLog { network, moves: SideTable.filled(network.devices, []) }
}

pub fn SwitchingLog.record_move(edit self, device: DeviceId, now: Stamp) {
  require @moves[device].last() is none or @moves[device].last() is some(last) and last <= now

  // The device is the other way from `now` on. The past stays as it was, and so do other devices.
  claim every each: DeviceId {
    @is_open(each) == ((old self).is_open(each) != (each == device))
  }

  claim @has_moved_only_at(old self, now)

  @moves[device].push(now)
}

pub fn SwitchingLog.has_moved_since(self, device: DeviceId, since: Stamp) -> Bool {
  claim if not result {
    every time: Stamp {
      if since <= time { @was_closed(device, time) == not @is_open(device) }
    }
  }

  @moves[device].last() is some(last) and last >= since
}

// Returns who a device supplied from `start` until `end`, in order and with no gaps. The device
// has to have been closed all that time. `guide` says where to look for a substation first, and
// changes only how long this takes.
pub fn SwitchingLog.periods(
  self,
  device: DeviceId,
  start: Stamp,
  end: Stamp,
  guide: Feeds,
) -> List<Period> {
  claim every period in result {
    start <= period.from < period.until <= end and @is_right(period, device)
  }

  claim every time: Stamp {
    if start <= time < end {
      any period in result { period.from <= time < period.until }
    }
  }

  (first, second) = @network.devices[device].ends
  var periods = List<Period>(), from = start
  while from < end {
    // The periods so far are right, and leave no gap before `from`.
    invariant every period in periods {
      start <= period.from < period.until <= end and @is_right(period, device)
    }

    invariant start <= from

    invariant every time: Stamp {
      if start <= time < from {
        any period in periods { period.from <= time < period.until }
      }
    }

    var until = end
    first_side = @cut_off(first, device, from, guide, edit until)
    second_side = @cut_off(second, device, from, guide, edit until)
    spec sides = Sides { first: first_side, second: second_side }
    sections = match (first_side, second_side) {
      (some(beyond), none) | (none, some(beyond)) => beyond
      // It was in a loop, or had no supply of its own.
      (none, none) | (some(_), some(_)) => Set()
    }

    prove every time: Stamp, section: SectionId {
      if from <= time < until and @was_closed(device, time) {
        sections.has(section) == @depended_on(section, device, time)
      }
    } by {
      sides_say_who_depends(@network, @closed_at(time), device, sides, section)
    }

    periods.push(Period { from, until, sections })
    from = until
  }

  periods
}

// Returns the sections that were joined to `start` at `time`, other than through `without`, or none
// if that led to a substation. It lowers `until` to the next move that could change the answer.
fn SwitchingLog.cut_off(
  self,
  start: SectionId,
  without: DeviceId,
  time: Stamp,
  guide: Feeds,
  edit until: Stamp,
) -> Set<SectionId>? {
  proved require time < until and @network.has_section(start)

  claim time < until <= old until
  claim every later: Stamp {
    if time <= later < until { is_side(@network, @closed_at(later), without, start, result) }
  }

  spec limit = until
  var found = Set.of([start]), waiting = Deque<SectionId>.of([start])
  while waiting.pop_front() is some(section) {
    // All that's found has supply just if `start` has. Nothing leads out of what's been explored.
    invariant time < until <= limit and found.has(start)
    invariant every each in waiting.items() { found.has(each) }
    invariant every each: SectionId, later: Stamp {
      if found.has(each) and time <= later < until {
        is_linked(@network, @closed_at(later), without, start, each)
      }
    }

    invariant every each: SectionId, later: Stamp {
      if found.has(each) and not waiting.items().has(each) and time <= later < until {
        is_explored(@network, @closed_at(later), without, found, each)
      }
    }

    if @network.sections[section].is_substation {
      prove every later: Stamp {
        has_supply(@network, routes.without(@closed_at(later), without), section)
      }

      return none
    }

    for at, device in @network.sections[section].devices {
      invariant time < until <= limit and found.has(start) and found.has(section)
      invariant every each in waiting.items() { found.has(each) }
      invariant every each: SectionId, later: Stamp {
        if found.has(each) and time <= later < until {
          is_linked(@network, @closed_at(later), without, start, each)
        }
      }

      invariant every each: SectionId, later: Stamp {
        if found.has(each)
            and not waiting.items().has(each)
            and each != section
            and time <= later < until {
          is_explored(@network, @closed_at(later), without, found, each)
        }
      }

      invariant every done in @network.sections[section].devices[..at], later: Stamp {
        if done != without and time <= later < until and @was_closed(done, later) {
          found.has(other_end(@network, done, section))
        }
      }

      if device == without { continue }
      was_open = @was_open(device, time, edit until)
      beyond = @network.across(device, section)
      if was_open or found.has(beyond) { continue }
      prove every later: Stamp {
        if time <= later < until {
          is_linked(@network, @closed_at(later), without, start, beyond)
        }
      } by {
        a_closed_device_links(@network, @closed_at(later), without, start, section, device)
      }

      found.add(beyond)
      if guide.of(section)?.device == device {
        waiting.push_front(beyond)
      } else {
        waiting.push_back(beyond)
      }
    }
  }

  found
}

// Says whether a device was open at `time`, and lowers `until` to its next move.
fn SwitchingLog.was_open(self, device: DeviceId, time: Stamp, edit until: Stamp) -> Bool {
  proved require time < until

  claim time < until <= old until
  claim every later: Stamp {
    if time <= later < until { result == not @was_closed(device, later) }
  }

  moves_made = @moves[device].partition_point(move => move <= time)
  if @moves[device].get(moves_made) is some(next_move) and next_move < until { until = next_move }

  @network.devices[device].is_normally_open == (moves_made % 2 == 0)
}

// As the network was switched at that time, the device was on every route that supplied the
// section, and there was one.
pub spec fn SwitchingLog.depended_on(
  self,
  section: SectionId,
  device: DeviceId,
  time: Stamp,
) -> Bool {
  depends_on(@network, @closed_at(time), section, device)
}

// The period has just the sections that depended on the device.
pub spec fn SwitchingLog.is_right(self, period: Period, device: DeviceId) -> Bool {
  every time: Stamp, section: SectionId {
    if period.from <= time < period.until and @was_closed(device, time) {
      period.sections.has(section) == @depended_on(section, device, time)
    }
  }
}

pub spec fn SwitchingLog.was_closed(self, device: DeviceId, time: Stamp) -> Bool {
  @network.has_device(device) and @was_closed_by_position(Int(device), time)
}

spec fn SwitchingLog.was_closed_by_position(self, at: Int, time: Stamp) -> Bool {
  0 <= at < @network.devices.size
    and (@moves.items[at].count(move => move <= time) % 2 == 1)
      == @network.devices[at].is_normally_open
}

spec fn SwitchingLog.closed_at(self, time: Stamp) -> [Bool] {
  opaque

  claim every device: DeviceId { carries(result, device) == @was_closed(device, time) }

  range_list(0, @network.devices.size).map(at => @was_closed_by_position(at, time))
}

// Any moves that `before` doesn't have were made at `now`.
pub spec fn SwitchingLog.has_moved_only_at(self, before: SwitchingLog, now: Stamp) -> Bool {
  every device: DeviceId, time: Stamp {
    has_moved = now <= time and @is_open(device) != before.is_open(device)
    @was_closed(device, time) == (before.was_closed(device, time) != has_moved)
  }
}

// The device is open after its latest move.
pub spec fn SwitchingLog.is_open(self, device: DeviceId) -> Bool {
  @network.has_device(device)
    and (@moves[device].size % 2 == 0) == @network.devices[device].is_normally_open
}

spec fn is_in_order(stamps: [Stamp]) -> Bool {
  every j in 0..stamps.size, i in 0..j { stamps[i] <= stamps[j] }
}
