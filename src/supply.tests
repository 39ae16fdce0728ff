import ./town { town }

fn stamp(n: Int) -> Stamp { Stamp { at: Moment.from_seconds(n), report: n } }

// Moves the devices at times 1, 2 and so on, and lists who `name` supplied at each time from 0.
fn supplied(name: Str, moved: [Str]) -> List<Text> {
  network = town()
  var log = SwitchingLog(network)
  for at, each in moved {
    log.record_move(network.find_device(each) else panic("no {each}"), stamp(at + 1))
  }

  device = network.find_device(name) else panic("no {name}")
  var lines = List<Text>()
  for period in log.periods(device, stamp(0), stamp(moved.size + 1)) {
    names = period.sections.map(section => network.sections[section].name).sorted().join(" ")
    lines.grow_by(period.until.report - period.from.report, names)
  }

  lines
}

test "a device supplies fewer sections once some are moved to another feeder" {
  expect supplied("S1", ["S2", "T1"]) == ["b beech c cedar", "b beech", "b beech"]
  expect supplied("B2", ["S2", "T1"]) == ["d dale", "d dale", "c cedar d dale"]
}

test "nobody depends on a device while it's in a loop, or has no supply itself" {
  expect supplied("S2", ["T1", "T1", "S1"]) == ["c cedar", "", "c cedar", ""]
}

test "a device that's fed from its other end supplies the other side" {
  expect supplied("S2", ["T1", "S1"]) == ["c cedar", "", "b beech"]
}
