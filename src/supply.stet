// Remembers how the network was switched, to say who depended on a device at an earlier time.
part proofs/supply

import ./feeds { Feeds }
import ../network { DeviceId, Network, SectionId }
import ./routes { Route, carries, depends_on, has_supply, is_route, other_end }
import ./stamp { Stamp }
import ./times { Period, Times, covers }

// Some times for each section. One that's left out has none.
pub type SectionTimes = Map<SectionId, Times>

// What one end of a device was joined to, other than through the device.
data Side {
  supplied: Times,       // When that included a substation.
  joined: SectionTimes,  // This is only complete at the other times.
}

// A section that a search has just found to be joined at these times.
data Reached { section: SectionId, times: Times }

pub type SwitchingLog {
  pub readonly network: read Network,
  // Each stamp moves its device out of its normal position, or back again.
  moves: SideTable<DeviceId, List<Stamp>>,
}
  claim @moves.items.size == @network.devices.size
  claim every stamps in @moves.items { is_in_order(stamps) }

pub fn SwitchingLog.new(network: Network) -> SwitchingLog {
  claim identical(result.network, network)
  claim every device: DeviceId, time: Stamp {
    if network.has_device(device) { result.was_closed(device, time) != result.is_open(device) }
  }

  claim every device: DeviceId {
    if network.has_device(device) {
      result.is_open(device) == network.devices[device].is_normally_open
    }
  }

  SwitchingLog { network, moves: SideTable.filled(network.devices, []) }
}

pub fn SwitchingLog.record_move(edit self, device: DeviceId, now: Stamp) {
  require @moves[device].last() is none or @moves[device].last() is some(last) and last <= now

  // The device is the other way from `now` on. The past stays as it was, and so do other devices.
  claim every each: DeviceId {
    @is_open(each) == ((old self).is_open(each) != (each == device))
  }

  claim @has_moved_only_at(old self, now)

  @moves[device].push(now)
}

pub fn SwitchingLog.has_moved_since(self, device: DeviceId, since: Stamp) -> Bool {
  claim if not result {
    every time: Stamp {
      if since <= time { @was_closed(device, time) == not @is_open(device) }
    }
  }

  @moves[device].last() is some(last) and last >= since
}

// Returns when a device was the only supply of each section, from `start` until `end`. The device
// has to have been closed all that time. `guide` says where to look for a substation first, and
// changes only how long this takes.
pub fn SwitchingLog.dependents(
  self,
  device: DeviceId,
  start: Stamp,
  end: Stamp,
  guide: Feeds,
) -> SectionTimes {
  claim every section: SectionId, time: Stamp {
    if start <= time < end {
      not @was_closed(device, time)
        or is_listed(result, section, time) == @depended_on(section, device, time)
    } else {
      not is_listed(result, section, time)
    }
  }

  whole = Times.between(start, end)
  first = @side(@network.devices[device].ends.0, device, whole, guide)
  second = @side(@network.devices[device].ends.1, device, whole, guide)

  // With supply on both sides it was in a loop, and with none it had nothing to pass on.
  var dependents = SectionTimes()
  if not second.supplied.is_empty() {
    add_except(edit dependents, first.joined, first.supplied.union(whole.without(second.supplied)))
  }

  if not first.supplied.is_empty() {
    add_except(edit dependents, second.joined, second.supplied.union(whole.without(first.supplied)))
  }

  prove every section: SectionId, time: Stamp {
    if start <= time < end and @was_closed(device, time) {
      is_listed(dependents, section, time) == @depended_on(section, device, time)
    }
  } by {
    sides_say_who_depends(
      @network,
      @closed_at(time),
      device,
      Sides { first, second, time },
      section,
    )
  }

  dependents
}

fn add_except(edit all: SectionTimes, more: SectionTimes, left_out: Times) {
  claim every each: SectionId, time: Stamp {
    is_listed(all, each, time)
      == (is_listed(old all, each, time)
        or (is_listed(more, each, time) and not left_out.holds(time)))
  }

  spec before = all
  for section, times in more {
    invariant every each: SectionId, time: Stamp {
      is_added = is_listed(more, each, time) and not left_out.holds(time) and not _rest.has(each)
      is_listed(all, each, time) == (is_listed(before, each, time) or is_added)
    }

    rest = times.without(left_out)
    if not rest.is_empty() { add(edit all, section, rest) }
  }
}

fn add(edit all: SectionTimes, section: SectionId, take times: Times) {
  claim every each: SectionId, time: Stamp {
    is_listed(all, each, time)
      == (is_listed(old all, each, time) or (each == section and times.holds(time)))
  }

  edit known = all.get_or_insert(section, Times())
  known = known.union(times)
}

// Finds what was joined to `start` at each of these times, other than through `without`.
fn SwitchingLog.side(
  self,
  start: SectionId,
  without: DeviceId,
  whole: Times,
  guide: Feeds,
) -> Side {
  proved require @network.has_section(start)

  claim @is_found_from(start, without, whole, result.joined)
  claim every time: Stamp {
    if whole.holds(time) {
      is_side(@network, @closed_at(time), without, start, result, time)
    }
  }

  var supplied = Times(), joined = SectionTimes()
  add(edit joined, start, whole)
  var waiting = Deque<Reached>.of([Reached { section: start, times: whole }])
  while waiting.pop_front() is some(reached) {
    invariant @is_found_from(start, without, whole, joined)
    invariant every time: Stamp {
      if supplied.holds(time) {
        has_supply(@network, routes.without(@closed_at(time), without), start)
      }
    }

    invariant every each in waiting.items(), time: Stamp {
      if each.times.holds(time) { is_listed(joined, each.section, time) }
    }

    // At a time with no supply so far, nothing leads out of what's been explored.
    invariant every each: SectionId, time: Stamp {
      if is_listed(joined, each, time) and not supplied.holds(time) {
        is_waiting(waiting.items(), each, time)
          or is_explored(@network, @closed_at(time), without, joined, each, time)
      }
    }

    section = reached.section
    times = reached.times.without(supplied)
    if times.is_empty() { continue }
    if @network.sections[section].is_substation {
      prove every time: Stamp {
        has_supply(@network, routes.without(@closed_at(time), without), section)
      }

      supplied = supplied.union(times)
      continue
    }

    for at, device in @network.sections[section].devices {
      invariant @is_found_from(start, without, whole, joined)
      invariant every time: Stamp {
        if times.holds(time) { is_listed(joined, section, time) }
      }

      invariant every each in waiting.items(), time: Stamp {
        if each.times.holds(time) { is_listed(joined, each.section, time) }
      }

      invariant every each: SectionId, time: Stamp {
        if is_listed(joined, each, time) and not supplied.holds(time) {
          (each == section and times.holds(time))
            or is_waiting(waiting.items(), each, time)
            or is_explored(@network, @closed_at(time), without, joined, each, time)
        }
      }

      invariant every done in @network.sections[section].devices[..at], time: Stamp {
        if done != without and times.holds(time) and @was_closed(done, time) {
          is_listed(joined, other_end(@network, done, section), time)
        }
      }

      if device == without { continue }
      beyond = @network.across(device, section)
      found = match joined.get(beyond) {
        some(known) => @closed_during(device, times.without(known))
        none => @closed_during(device, times)
      }

      if found.is_empty() { continue }
      prove every time: Stamp {
        if found.holds(time) {
          is_linked(@network, @closed_at(time), without, start, beyond)
        }
      } by {
        a_closed_device_links(@network, @closed_at(time), without, start, section, device)
      }

      add(edit joined, beyond, found)
      next = Reached { section: beyond, times: found }
      if guide.of(section)?.device == device {
        waiting.push_front(next)
      } else {
        waiting.push_back(next)
      }
    }
  }

  Side { supplied, joined }
}

// Returns those of the times at which a device was closed.
fn SwitchingLog.closed_during(self, device: DeviceId, times: Times) -> Times {
  claim every time: Stamp {
    result.holds(time) == (times.holds(time) and @was_closed(device, time))
  }

  // Most devices stay as they are all the while.
  last = times.periods.last() else return times
  var steady_until = last.until
  began_open = @was_open(device, times.periods[0].from, edit steady_until)
  if steady_until == last.until {
    return if began_open { Times() } else { times }
  }

  var closed = Times()
  for at, period in times.periods {
    invariant every time: Stamp {
      closed.holds(time) == (covers(times.periods[..at], time) and @was_closed(device, time))
    }

    spec earlier = closed
    var from = period.from
    while from < period.until {
      invariant period.from <= from <= period.until and closed.ends_by(from)
      invariant every time: Stamp {
        closed.holds(time)
          == (earlier.holds(time) or (period.from <= time < from and @was_closed(device, time)))
      }

      var until = period.until
      if not @was_open(device, from, edit until) { closed.push(Period { from, until }) }
      from = until
    }
  }

  closed
}

// Says whether a device was open at `time`, and lowers `until` to its next move.
fn SwitchingLog.was_open(self, device: DeviceId, time: Stamp, edit until: Stamp) -> Bool {
  proved require time < until

  claim time < until <= old until
  claim every later: Stamp {
    if time <= later < until { result == not @was_closed(device, later) }
  }

  moves_made = @moves[device].partition_point(move => move <= time)
  if @moves[device].get(moves_made) is some(next_move) and next_move < until { until = next_move }

  @network.devices[device].is_normally_open == (moves_made % 2 == 0)
}

// As the network was switched at that time, the device was on every route that supplied the
// section, and there was one.
pub spec fn SwitchingLog.depended_on(
  self,
  section: SectionId,
  device: DeviceId,
  time: Stamp,
) -> Bool {
  depends_on(@network, @closed_at(time), section, device)
}

pub spec fn is_listed(all: SectionTimes, section: SectionId, time: Stamp) -> Bool {
  all.get(section) is some(times) and times.holds(time)
}

pub spec fn SwitchingLog.was_closed(self, device: DeviceId, time: Stamp) -> Bool {
  @network.has_device(device) and @was_closed_by_position(Int(device), time)
}

spec fn SwitchingLog.was_closed_by_position(self, at: Int, time: Stamp) -> Bool {
  0 <= at < @network.devices.size
    and (@moves.items[at].count(move => move <= time) % 2 == 1)
      == @network.devices[at].is_normally_open
}

spec fn SwitchingLog.closed_at(self, time: Stamp) -> [Bool] {
  opaque

  claim every device: DeviceId { carries(result, device) == @was_closed(device, time) }

  range_list(0, @network.devices.size).map(at => @was_closed_by_position(at, time))
}

// Any moves that `before` doesn't have were made at `now`.
pub spec fn SwitchingLog.has_moved_only_at(self, before: SwitchingLog, now: Stamp) -> Bool {
  every device: DeviceId, time: Stamp {
    has_moved = now <= time and @is_open(device) != before.is_open(device)
    @was_closed(device, time) == (before.was_closed(device, time) != has_moved)
  }
}

// The device is open after its latest move.
pub spec fn SwitchingLog.is_open(self, device: DeviceId) -> Bool {
  @network.has_device(device)
    and (@moves[device].size % 2 == 0) == @network.devices[device].is_normally_open
}

spec fn is_in_order(stamps: [Stamp]) -> Bool {
  every j in 0..stamps.size, i in 0..j { stamps[i] <= stamps[j] }
}
