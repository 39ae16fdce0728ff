// Which devices are in a loop, kept up to date so that asking doesn't take a pass over a feeder.
// All the substations count as one place, so a route from one to another is a loop too.
import ../network { DeviceId, Network }

pub type Loops {
  // One for each device that could be opened in turn without cutting anything off. Any other loop
  // is made of pieces of these.
  loops: List<Set<DeviceId>> = [],
  counts: SideTable<DeviceId, Size>,  // How many of those each device is in.
}

pub fn Loops.new(network: Network) -> Loops {
  Loops { counts: SideTable.filled(network.devices, 0) }
}

pub fn Loops.has(self, device: DeviceId) -> Bool { @counts[device] > 0 }

// Adds the loop that closing one of its devices has made.
pub fn Loops.add(edit self, take devices: Set<DeviceId>) {
  for device in devices { @counts[device] += 1 }
  @loops.push(devices)
}

// Opening a device ends one of its loops, and the others now go the long way, around that one.
pub fn Loops.open(edit self, device: DeviceId) {
  if not @has(device) { return }

  ended = @remove(@shortest_through(device))
  for edit devices in @loops {
    if not devices.has(device) { continue }
    for each in ended {
      if devices.swap_remove(each) {
        @counts[each] -= 1
      } else {
        devices.add(each)
        @counts[each] += 1
      }
    }
  }
}

fn Loops.remove(edit self, at: Size) -> Set<DeviceId> {
  devices = @loops.swap_remove(at)
  for device in devices { @counts[device] -= 1 }
  devices
}

// Any would do, but the shortest keeps the others from growing.
fn Loops.shortest_through(self, device: DeviceId) -> Size {
  @loops.find_min_by(devices => (not devices.has(device), devices.size))
    else panic("the device is in a loop")
}
