// How many calls it takes to blame a device.
//
// The calls behind a device are grouped by branch: those that one device farther downstream would
// explain, or a single customer's. The busiest branch says nothing against the device, however many
// calls it has, so only the callers outside it count.
import ../network { Kind }

pub type Window = Duration where it >= 0s
pub type CustomersPerCaller = Int where it >= 1

// Whether a caller said that the houses around them are dark too.
pub type CallKind = plain | neighbors

pub data Policy {
  // An incident that began longer ago than this is taken to be a separate failure.
  window: Window = 1h,
  // A larger outage takes more callers: one for every this many customers that it would add.
  customers_per_caller: CustomersPerCaller = 100,
}

table fewest_callers(kind: Kind) -> Int {
  :fuse               => 1
  :switch or :breaker => 2
}

// `customers` is how many are behind the device, apart from those in areas that are dark already.
pub fn is_enough(policy: Policy, kind: Kind, customers: Size, callers_by_branch: [Size]) -> Bool {
  spec callers = callers_by_branch.sum()
  claim result
    == (not callers_by_branch.is_empty() and every busiest in callers_by_branch {
      callers - busiest >= (if kind is :fuse { 1 } else { 2 })
        and (callers - busiest) * policy.customers_per_caller >= customers
    })

  // One caller condemns nothing, and nor do calls that a smaller outage would explain.
  claim if result {
    callers >= 2 and every branch in callers_by_branch { branch < callers }
  }

  // One stray caller can't turn a smaller outage into a switch's or a breaker's.
  claim if result and kind is not :fuse {
    every branch in callers_by_branch { branch + 1 < callers }
  }

  busiest = callers_by_branch.max() else return false
  others = callers_by_branch.sum() - busiest
  others >= fewest_callers(kind) and others >= customers.ceil_div(policy.customers_per_caller)
}
