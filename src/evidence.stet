// How many calls it takes to blame a device.
//
// The calls behind a device are grouped by branch: those that one device farther downstream would
// explain, or a single customer's. The busiest branch says nothing against the device, however many
// calls it has, so only the callers outside it count. The branch with the most people may not be
// the one with the most weight, so each is set aside in its turn.
import ../network { Kind }

pub type Window = Duration where it >= 0s
pub type CustomersPerCaller = Int where it >= 1

// A caller who says that the houses around them are dark too counts as two.
pub table CallKind | weight: Size {
  plain            | 1
  neighbors        | 2
}

// How many people have called, and how many callers they count as.
pub data Tally { people: Size = 0, weight: Size = 0 }

pub fn Tally.add(edit self, more: Tally) {
  @people += more.people
  @weight += more.weight
}

pub data Policy {
  // An incident that began longer ago than this is taken to be a separate failure.
  window: Window = 1h,
  // A larger outage takes more callers: one for every this many customers that it would add.
  customers_per_caller: CustomersPerCaller = 100,
}

// These have to be different people, or one stray call about the neighbors could condemn a feeder.
table fewest_callers(kind: Kind) -> Int {
  :fuse               => 1
  :switch or :breaker => 2
}

// `customers` is how many are behind the device, apart from those in areas that are dark already.
pub fn is_enough(policy: Policy, kind: Kind, customers: Size, branches: [Tally]) -> Bool {
  spec people = branches.sum(branch => branch.people)
  spec weight = branches.sum(branch => branch.weight)
  claim result
    == (not branches.is_empty() and every busiest in branches {
      people - busiest.people >= (if kind is :fuse { 1 } else { 2 })
        and (weight - busiest.weight) * policy.customers_per_caller >= customers
    })

  // One caller condemns nothing, and nor do calls that a smaller outage would explain.
  claim if result {
    people >= 2 and every branch in branches { branch.people < people }
  }

  // One stray caller can't turn a smaller outage into a switch's or a breaker's, whatever they say
  // of their neighbors.
  claim if result and kind is not :fuse {
    people >= 3 and every branch in branches { branch.people + 1 < people }
  }

  most_people = branches.max_by(branch => branch.people)?.people else return false
  most_weight = branches.max_by(branch => branch.weight)?.weight else return false
  all = Tally {
    people: branches.sum(branch => branch.people),
    weight: branches.sum(branch => branch.weight),
  }

  outweighs(policy, kind, customers, all, Tally { people: most_people, weight: most_weight })
}

// Enough of a device's callers are left once those of a smaller outage are set aside.
pub fn outweighs(policy: Policy, kind: Kind, customers: Size, all: Tally, smaller: Tally) -> Bool {
  all.people - smaller.people >= fewest_callers(kind)
    and all.weight - smaller.weight >= customers.ceil_div(policy.customers_per_caller)
}
