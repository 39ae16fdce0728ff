import random
import ../network { Plan }
import ./town { device, two_tie_town }

fn stamp(n: Int) -> Stamp { Stamp { at: Moment.from_seconds(n), report: n } }

// Moves the devices at times 1, 2 and so on, and returns who `name` supplied from time 0.
fn dependents_of(network: Network, name: Str, moved: [Str]) -> SectionTimes {
  var log = SwitchingLog(network)
  for at, each in moved {
    log.record_move(network.find_device(each) else panic("no {each}"), stamp(at + 1))
  }

  asked = network.find_device(name) else panic("no {name}")
  log.dependents(asked, stamp(0), stamp(moved.size + 1), network.normal_feeds())
}

// Lists the sections that `name` supplied at each time.
fn supplied(name: Str, moved: [Str]) -> List<Text> {
  network = two_tie_town()
  dependents = dependents_of(network, name, moved)
  List.filled_by(moved.size + 1, time => {
    sections = dependents.keys().filter(section => dependents[section].has(stamp(time)))
    sections.map(section => network.sections[section].name).sorted().join(" ")
  })
}

test "a device supplies fewer sections once some are moved to another feeder" {
  expect supplied("S1", ["S2", "T1"]) == ["b beech c cedar", "b beech", "b beech"]
  expect supplied("B2", ["S2", "T1"]) == ["d dale", "d dale", "c cedar d dale"]
}

test "nobody depends on a device while it's in a loop, or has no supply itself" {
  expect supplied("S2", ["T1", "T1", "S1"]) == ["c cedar", "", "c cedar", ""]
}

test "a device that's fed from its other end supplies the other side" {
  expect supplied("S2", ["T1", "S1"]) == ["c cedar", "", "b beech"]
}

// Each period is added to each customer, so this keeps a blame from slowing down in a busy hour.
test "switching away from a device's supply doesn't cut its time into periods" (seed: u64) {
  // In this tree, Dn feeds section n from its parent.
  var rng = random.new(seed)
  parents = List.filled_by(30, n => if n == 0 { 0 } else { rng.below(n) })
  var plan = Plan { substations: ["0"] }
  for n in 1..parents.size {
    plan.devices.push(device(:switch, "D{n}", "{parents[n]}", "{n}"))
  }

  rng.shuffle(edit plan.devices)

  // The sections that matter are those behind the device, and those on its way to the substation.
  asked = 1 + rng.below(parents.size - 1)
  var near = Set.of([asked]), above = asked
  for n in asked..parents.size {
    if near.has(parents[n]) { near.add(n) }
  }

  while above > 0 {
    above = parents[above]
    near.add(above)
  }

  var elsewhere = List<Text>()
  for n, parent in parents {
    if not near.has(parent) { elsewhere.push("D{n}") }
  }

  dependents = dependents_of(Network(plan), "D{asked}", elsewhere.map(name => name[..]))
  expect dependents.values().map(times => times.periods.size).max() == 1
}

// A failure can explain a call of any age, so a whole storm's work may lie in between.
test "switching beside a section's own route doesn't cut its time into periods" {
  network = two_tie_town()
  dependents = dependents_of(network, each("B1", "F3"), ["F1", "F2", "F1", "F2"])
  cedar = network.customers[network.find_customer("cedar1") else panic("no cedar1")].section
  expect dependents[cedar].periods == [Period { from: stamp(0), until: stamp(5) }]
}
