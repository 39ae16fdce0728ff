// Says when a device can't be blamed, because a crew was later to find it sound. This is worked out
// before the replay, so one replay is enough however many findings there are.
import ./board { Report }
import ../network { DeviceId, Network }
import ./stamp { Stamp }

// A crew's report on a device.
data Visit { stamp: Stamp, is_sound: Bool }

pub type Alibis { visits: SideTable<DeviceId, List<Visit>> }

// `reports` are in the order that things happened.
pub fn Alibis.new(network: Network, reports: [Report]) -> Alibis {
  var visits = SideTable<DeviceId, List<Visit>>.filled(network.devices, [])
  for Report { stamp, action } in reports {
    match action {
      :open(device) | :close(device) | :failed(device) | :sound(device) =>
        visits[device].push(Visit { stamp, is_sound: action is :sound(_) })
      :call(_) | :repair(_) => {}
    }
  }

  Alibis { visits }
}

// A finding reaches back to the visit before it. One on an open device needs no exception, since
// the device was then open all that time, and couldn't be blamed anyway.
pub fn Alibis.covers(self, device: DeviceId, time: Stamp) -> Bool {
  visits = @visits[device]
  visits.get(visits.partition_point(visit => visit.stamp < time)) is some(next) and next.is_sound
}
