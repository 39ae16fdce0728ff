// The network that the example tests share. T1 and T2 are normally open.
//
//   north -B1- a -S1- b -S2- c -T1- d -B2- south
//              |      |      |      |
//              F1     F2     F3     F4
//              |      |      |      |
//             ash   beech  cedar   dale         T2 joins a to c.
//
// Each lateral has three customers, such as ash1, ash2 and ash3.
import ../network { Kind, Network, Plan, PlannedCustomer, PlannedDevice }

pub fn town() -> Network {
  var plan = Plan { substations: ["north", "south"] }
  plan.devices = [
    device(:breaker, "B1", "north", "a"),
    device(:switch, "S1", "a", "b"),
    device(:switch, "S2", "b", "c"),
    device(:breaker, "B2", "south", "d"),
    PlannedDevice { ..device(:switch, "T1", "c", "d"), is_normally_open: true },
    PlannedDevice { ..device(:switch, "T2", "c", "a"), is_normally_open: true },
  ]

  for at, (trunk, lateral) in [("a", "ash"), ("b", "beech"), ("c", "cedar"), ("d", "dale")] {
    plan.devices.push(device(:fuse, "F{at + 1}", trunk, lateral))
    for n in 1..=3 {
      plan.customers.push(PlannedCustomer { name: "{lateral}{n}", section: lateral })
    }
  }

  Network(plan) catch e { panic("{e}") }
}

pub fn device(kind: Kind, name: Str, from: Str, to: Str) -> PlannedDevice {
  PlannedDevice { kind, name, ends: (from, to) }
}
