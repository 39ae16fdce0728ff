// Says when a device can't be blamed, because a crew was later to find it sound. This is worked out
// before the replay, so one replay is enough however many findings there are.
import ./board { Report }
import ../network { DeviceId, Network }
import ./stamp { Stamp }

// A crew's report on a device.
data Visit { stamp: Stamp, was_found_sound: Bool }

pub type Alibis { visits: SideTable<DeviceId, List<Visit>> }
  claim every visits in @visits.items { is_in_order(visits) }

pub fn Alibis.new(network: Network, reports: [Report]) -> Alibis {
  proved require every j in 0..reports.size, i in 0..j { reports[i].stamp < reports[j].stamp }

  claim every device: DeviceId, time: Stamp {
    result.has(device, time) == is_covered(reports, device, time)
  }

  var visits = SideTable<DeviceId, List<Visit>>.filled(network.devices, [])
  for done, Report { stamp, action } in reports {
    invariant every each in visits.items { is_in_order(each) }
    invariant every device: DeviceId {
      are_visits(visits_to(visits.items, device), reports[..done], device)
    }

    match action {
      :open(device) | :close(device) | :failed(device) | :sound(device) =>
        visits[device].push(Visit { stamp, was_found_sound: action is :sound(_) })
      :call(_, _) | :repair(_) => {}
    }
  }

  alibis = Alibis { visits }
  prove every device: DeviceId, time: Stamp {
    alibis.has(device, time) == is_covered(reports, device, time)
  } by {
    visits_say_what_is_covered(alibis, reports, device, time)
  }

  alibis
}

// A finding reaches back to the visit before it. One on an open device needs no exception, since
// the device was then open all that time, and couldn't be blamed anyway.
pub fn Alibis.covers(self, device: DeviceId, time: Stamp) -> Bool {
  claim result == @has(device, time)

  visits = @visits[device]
  visits.get(visits.partition_point(visit => visit.stamp < time)) is some(next)
    and next.was_found_sound
}

// The device is found sound at or after `time`, with no open, failed or close of it in between.
pub spec fn is_covered(reports: [Report], device: DeviceId, time: Stamp) -> Bool {
  any finding in reports {
    finding.action == :sound(device) and time <= finding.stamp and every report in reports {
      not (switches(report, device) and time <= report.stamp < finding.stamp)
    }
  }
}

pub spec fn switches(report: Report, device: DeviceId) -> Bool {
  report.action is :open(each) | :failed(each) | :close(each) and each == device
}

pub spec fn Alibis.has(self, device: DeviceId, time: Stamp) -> Bool {
  opaque

  visits = visits_to(@visits.items, device)
  any finding in visits {
    finding.was_found_sound and time <= finding.stamp and every visit in visits {
      visit.was_found_sound or not (time <= visit.stamp < finding.stamp)
    }
  }
}

spec fn visits_to(visits: [List<Visit>], device: DeviceId) -> [Visit] {
  if Int(device) < visits.size { visits[Int(device)] } else { [] }
}

spec fn is_in_order(visits: [Visit]) -> Bool {
  every j in 0..visits.size, i in 0..j { visits[i].stamp < visits[j].stamp }
}

spec fn are_visits(visits: [Visit], reports: [Report], device: DeviceId) -> Bool {
  (every visit in visits {
    any report in reports { tells_of(report, device, visit) }
  })
    and every report in reports {
      if report.action == :sound(device) or switches(report, device) {
        any visit in visits { tells_of(report, device, visit) }
      }
    }
}

spec fn tells_of(report: Report, device: DeviceId, visit: Visit) -> Bool {
  report.stamp == visit.stamp
    and if visit.was_found_sound {
      report.action == :sound(device)
    } else {
      switches(report, device)
    }
}

proof fn visits_say_what_is_covered(
  alibis: Alibis,
  reports: [Report],
  device: DeviceId,
  time: Stamp,
) {
  require are_visits(visits_to(alibis.visits.items, device), reports, device)

  claim alibis.has(device, time) == is_covered(reports, device, time)
}
