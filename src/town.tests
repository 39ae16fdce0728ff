// The network that the library's tests share. It's example/town.network with a second tie, T2, and
// other customers: three on each lateral, such as ash1, ash2 and ash3. Both ties are normally open.
//
//   north -B1- a -S1- b -S2- c -T1- d -B2- south
//              |      |      |      |
//              F1     F2     F3     F4
//              |      |      |      |
//             ash   beech  cedar   dale         T2 joins a to c.
import ../formats
import ../network { Kind, Network, PlannedCustomer, PlannedDevice }
import ./outages/networks { example_town }

pub fn two_tie_town() -> Network {
  var plan = formats.parse_plan(example_town.utf8_lossy()) catch e { panic("{e}") }
  plan.devices.push(PlannedDevice { ..device(:switch, "T2", "c", "a"), is_normally_open: true })
  plan.customers.clear()
  for lateral in ["ash", "beech", "cedar", "dale"] {
    for n in 1..=3 {
      plan.customers.push(PlannedCustomer { name: "{lateral}{n}", section: lateral })
    }
  }

  Network(plan) catch e { panic("{e}") }
}

pub fn device(kind: Kind, name: Str, from: Str, to: Str) -> PlannedDevice {
  PlannedDevice { kind, name, ends: (from, to) }
}
