// How many calls it takes to blame a device.
//
// The callers whom one smaller outage would explain say nothing against a device, however many they
// are, so only the callers outside it count. The smaller outage with the most people may not be the
// one with the most weight, so each is set aside in its turn.
import ../network { Kind }

pub type Window = Duration where it >= 0s
pub type CustomersPerCaller = Int where it >= 1

// A caller who says that the houses around them are dark too counts as two.
pub table CallKind | weight: Size {
  plain            | 1
  neighbors        | 2
}

// How many people have called, and how many callers they count as.
pub data Tally { people: Size = 0, weight: Size = 0 }

pub fn Tally.add(edit self, more: Tally) {
  @people += more.people
  @weight += more.weight
}

// The callers behind a device.
pub data Evidence {
  all: Tally = Tally {},
  // Those whom each smaller outage would explain: that of one device farther downstream, or of a
  // single customer's service. These groups may overlap.
  smaller_outages: List<Tally> = [],
}

// Each caller is on just one of these branches, so they add up to all the callers.
pub fn Evidence.of_branches(take branches: List<Tally>) -> Evidence {
  claim result.smaller_outages == branches
    and result.all.people == branches.sum(branch => branch.people)

  var all = Tally {}
  for branch in branches { all.add(branch) }
  Evidence { all, smaller_outages: branches }
}

pub data Policy {
  // An incident that began longer ago than this is taken to be a separate failure.
  window: Window = 1h,
  // A larger outage takes more callers: one for every this many customers that it would add.
  customers_per_caller: CustomersPerCaller = 100,
}

// These have to be different people, or one stray call about the neighbors could condemn a feeder.
table fewest_callers(kind: Kind) -> Int {
  :fuse               => 1
  :switch or :breaker => 2
}

// Enough callers are left, whichever smaller outage is set aside. `customers` is how many are
// behind the device, apart from those in areas that are dark already.
pub fn is_enough(policy: Policy, kind: Kind, customers: Size, evidence: Evidence) -> Bool {
  spec people = evidence.all.people
  spec weight = evidence.all.weight
  spec outages = evidence.smaller_outages
  spec fewest = if kind is :fuse { 1 } else { 2 }
  claim result
    == (people >= fewest
      and weight * policy.customers_per_caller >= customers
      and every outage in outages {
        people - outage.people >= fewest
          and (weight - outage.weight) * policy.customers_per_caller >= customers
      })

  // One caller condemns nothing, and nor do calls that a smaller outage would explain.
  spec is_anyone_in_one = outages.sum(outage => outage.people) > 0
  claim if result {
    (people >= 2 or not is_anyone_in_one) and every outage in outages { outage.people < people }
  }

  // One stray caller can't turn a smaller outage into a switch's or a breaker's, whatever they say
  // of their neighbors.
  claim if result and kind is not :fuse {
    (people >= 3 or not is_anyone_in_one) and every outage in outages { outage.people + 1 < people }
  }

  most_people = evidence.smaller_outages.max_by(outage => outage.people)?.people else 0
  most_weight = evidence.smaller_outages.max_by(outage => outage.weight)?.weight else 0
  evidence.all.people - most_people >= fewest_callers(kind)
    and evidence.all.weight - most_weight >= customers.ceil_div(policy.customers_per_caller)
}
