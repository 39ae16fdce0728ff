import random
import ./model { supplied_through }
import ./storms { random_plan }
import ./town { two_tie_town }

// These tests don't look at the log, so the time doesn't matter.
const now = Stamp { at: Moment.epoch(), report: 1 }

fn Grid.device(self, name: Str) -> DeviceId { @network.find_device(name) else panic("no {name}") }

fn Grid.names(self, area: Area) -> Text {
  area.map(section => @network.sections[section].name).sorted().join(" ")
}

// Returns the sections that opening a device cuts off.
fn Grid.cut(edit self, name: Str) -> Text { @names(@open(@device(name), now) else []) }

// The area at the first end is taken to be the older.
fn Grid.join(edit self, name: Str) -> Text {
  device = @device(name)
  match @close(device, @network.devices[device].ends.0, now) {
    :made_loop => "a loop"
    :joined(area, upstream) => "{@names(area)} from {@names([upstream])}"
  }
}

fn Grid.path_from(self, fuse: Str) -> Text {
  section = @section_fed_by(@device(fuse)) else panic("{fuse} feeds nothing")
  @feeds.upstream_of(section).map(device => @network.devices[device].name).join(" ")
}

test "opening a device cuts off all behind it, as far as the next open one" {
  network = two_tie_town()
  var grid = Grid(network)
  expect grid.cut("S2") == "c cedar"
  expect grid.cut("B1") == "a ash b beech"
  expect grid.join("S2") == "c cedar from b"
  expect grid.join("B1") == "a ash b beech c cedar from north"
}

test "a tie feeds a dark area from its other end" {
  network = two_tie_town()
  var grid = Grid(network)
  expect grid.cut("S1") == "b beech c cedar"
  expect grid.path_from("F2") == "F2 S1 B1"
  expect grid.join("T1") == "b beech c cedar from d"
  expect grid.path_from("F2") == "F2 S2 T1 B2"
}

test "opening a loop cuts nobody off" {
  network = two_tie_town()
  var grid = Grid(network)
  expect grid.join("T1") == "a loop"
  expect grid.cut("S1") == ""
  expect grid.path_from("F2") == "F2 S2 T1 B2"
  expect grid.cut("T1") == "b beech c cedar"
}

test "a loop has just the devices that power could go around" {
  network = two_tie_town()
  var grid = Grid(network)
  expect grid.loops().is_empty()
  for tie in ["T1", "T2"] { _ = grid.join(tie) }
  expect grid.loops() == [["B1", "S1", "S2", "T1", "B2"], ["S1", "S2", "T2"]]
}

test "of two dark areas that a tie joins, the one upstream keeps its feed" {
  network = two_tie_town()
  var grid = Grid(network)
  for name in ["B1", "S1", "S2"] { _ = grid.cut(name) }
  expect grid.join("T2") == "c cedar from a"
  expect grid.path_from("F3") == "F3 T2 B1"
}

test "of two suspects that a tie joins, the one with a substation behind it keeps the blame" {
  network = two_tie_town()
  var grid = Grid(network)
  _ = grid.cut("S2")
  _ = grid.join("T1")
  for name in ["S1", "T1"] { grid.suspect(grid.device(name)) }
  _ = grid.cut("B2")
  expect grid.join("S2") == "c cedar from b"
  expect grid.positions[grid.device("S1")] == :suspected
}

test "a section's sole supplies are right, however loops are made and opened" (seed: u64) {
  var rng = random.new(seed)
  plan = random_plan(edit rng)
  network = Network(plan)
  var grid = Grid(network)
  for _ in 0..30 {
    open = Set.of(plan.devices.map(each => each.name))
      .filter(name => grid.positions[grid.device(name)] is :open)
    areas = plan.devices
      .map(each => (each.name, supplied_through(plan, open, each.name)))
      .sorted_by(((_, area)) => -area.size)
    for id: SectionId, section in network.sections {
      if grid.break_above(id) is not none { continue }
      expect grid.sole_supplies(id).map(device => network.devices[device].name)
        == areas.filter(((_, area)) => area.has(section.name)).map(((name, _)) => name)

      // The walk agrees, for a feeder that begins at any of them.
      supplies = grid.sole_supplies(id)
      for at, top in supplies {
        in_loops = grid.walk_loops(grid.area_behind(top))
        expect grid.sole_supplies_given(in_loops, id).last_items(supplies.size - at)
          == supplies[at..]
      }
    }

    // Closing is likelier, so that loops come to overlap.
    if rng.choice(open.keys()) is some(name) and rng.below(3) > 0 {
      _ = grid.join(name)
    } else if rng.choice(plan.devices) is some(device) and not open.has(device.name) {
      _ = grid.cut(device.name)
    }
  }
}
