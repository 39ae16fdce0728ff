// Remembers how the network was switched, to say who depended on a device at an earlier time.
import ./network { DeviceId, Network, SectionId }
import ./stamp { Stamp }

// A time throughout which a device was the only supply of the same sections.
pub data Period { from: Stamp, until: Stamp, sections: Set<SectionId> }

pub type SwitchingLog {
  network: read Network,
  // Each stamp moves its device out of its normal position, or back again.
  moves: SideTable<DeviceId, List<Stamp>>,
}

pub fn SwitchingLog.new(network: Network) -> SwitchingLog {
  SwitchingLog { network, moves: SideTable.filled(network.devices, []) }
}

pub fn SwitchingLog.record_move(edit self, device: DeviceId, now: Stamp) {
  @moves[device].push(now)
}

pub fn SwitchingLog.has_moved_since(self, device: DeviceId, since: Stamp) -> Bool {
  @moves[device].last() is some(last) and last >= since
}

// Returns who a device supplied from `start` until `end`, in order and with no gaps. The device
// has to have been closed all that time.
pub fn SwitchingLog.periods(self, device: DeviceId, start: Stamp, end: Stamp) -> List<Period> {
  (first, second) = @network.devices[device].ends
  var periods = List<Period>(), from = start
  while from < end {
    var until = end
    sections = match (
      @cut_off(first, device, from, edit until),
      @cut_off(second, device, from, edit until),
    ) {
      (some(beyond), none) | (none, some(beyond)) => beyond
      // It was in a loop, or had no supply of its own.
      (none, none) | (some(_), some(_)) => Set()
    }

    periods.push(Period { from, until, sections })
    from = until
  }

  periods
}

// Returns the sections that were joined to `start` at `time`, other than through `without`, or none
// if that led to a substation. It lowers `until` to the next move that could change the answer.
fn SwitchingLog.cut_off(
  self,
  start: SectionId,
  without: DeviceId,
  time: Stamp,
  edit until: Stamp,
) -> Set<SectionId>? {
  var found = Set.of([start]), waiting: List<SectionId> = [start]
  while waiting.pop() is some(section) {
    if @network.sections[section].is_substation { return none }
    for device in @network.sections[section].devices {
      if device == without { continue }
      moves_made = @moves[device].partition_point(move => move <= time)
      if @moves[device].get(moves_made) is some(next_move) and next_move < until {
        until = next_move
      }

      was_open = @network.devices[device].is_normally_open == (moves_made % 2 == 0)
      beyond = @network.across(device, section)
      if was_open or found.has(beyond) { continue }
      found.add(beyond)
      waiting.push(beyond)
    }
  }

  found
}
