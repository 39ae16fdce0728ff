fn fuse(name: Str, from: Str, to: Str) -> PlannedDevice {
  PlannedDevice { kind: :fuse, name, ends: (from, to) }
}

fn build(devices: [PlannedDevice], customers: [PlannedCustomer] = []) -> Network {
  Network(Plan { substations: ["north"], devices, customers })
}

test "each section is fed from the substation's side, whichever end is named first" {
  network = build([fuse("F2", "elm", "oak"), fuse("F1", "north", "oak")])
  feeds = network.normal_feeds()
  expect network.sections.map(section => section.name) == ["north", "elm", "oak"]
  expect [0, 1, 2].map(n => feeds.of(SectionId(n))?.device)
    == [none, network.find_device("F2"), network.find_device("F1")]
}

test "a plan with a mistake is refused" {
  oak = fuse("F1", "north", "oak")
  ann = PlannedCustomer { name: "ann", section: "oak" }
  expect build([oak, oak]) fails :repeated_device("F1")
  expect build([oak], [ann, ann]) fails :repeated_customer("ann")
  expect build([fuse("F1", "oak", "oak")]) fails :same_ends("F1")
  expect build([], [ann]) fails :unknown_section("oak")
  expect build([oak, fuse("F2", "oka", "elm")]) fails :unsupplied_section("oka")
  expect build([PlannedDevice { ..oak, is_normally_open: true }]) fails :unsupplied_section("oak")
}

test "each refusal names what's wrong" {
  expect "{PlanError.repeated_device("F1")}" == "there are two devices named F1"
  expect "{PlanError.repeated_customer("ann")}" == "there are two customers named ann"
  expect "{PlanError.same_ends("F1")}" == "both ends of F1 are on the same section"
  expect "{PlanError.unknown_section("oak")}"
    == "section oak has customers, but no device leads to it"
}
