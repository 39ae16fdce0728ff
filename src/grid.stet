// How a network is switched. Every section but a substation has one device as its feed, even while
// it's dark, and following the feeds always leads to a substation. That's what upstream means.
//
// Switching may form a loop, as when a crew closes a tie before opening the old supply. The device
// that closed it is then a spare: closed, but nobody's feed. It takes over if the loop is opened.
part proofs/grid

import ./feeds { Feed, Feeds, behind_is_transitive }
import ./loops { Loops }
import ../network { Device, DeviceId, Network, SectionId, has_no_repeats }
import ./routes { Route, has_supply, is_route, other_end }
import ./stamp { Stamp }
import ./supply { SwitchingLog }

pub type Position =
  | closed
  | open           // A crew has reported it open, or it's normally so.
  | suspected      // It was last known to be closed, but is blamed for calls and carries no power.
  | presumed_open  // It was a suspect until a crew fed around it, and nobody has reported on it.

pub Position is Shown {
  fn text(self) -> Text {
    match self {
      :closed => "closed"
      :open => "open"
      :suspected => "suspected"
      :presumed_open => "presumed open"
    }
  }
}

// A device that's presumed open acts just as an open one does.
pub fn Position.is_open(self) -> Bool { self is :open | :presumed_open }

// Sections that are joined by closed devices, each after the one that feeds it.
pub type Area = List<SectionId>

// What closing a device did.
pub type Closing = made_loop | joined(area: Area, upstream: SectionId)

pub type Grid {
  pub readonly network: read Network,
  pub readonly positions: SideTable<DeviceId, Position>,
  pub readonly feeds: Feeds,
  pub readonly log: SwitchingLog,
  // When a crew last reported each device closed or sound, whether or not that moved it.
  pub readonly last_seen_working: SideTable<DeviceId, Stamp?>,
  in_loops: Loops,
}
  // Following the feeds from any section leads to a substation, however it has been switched.
  claim @network.is_fed_by(@feeds)
  claim @positions.items.size == @network.devices.size
  claim @last_seen_working.items.size == @network.devices.size
  // The log has every move: it ends with just those devices open that are open now.
  claim identical(@log.network, @network)
  claim every device: DeviceId {
    if @network.has_device(device) { @log.is_open(device) == @positions[device].is_open() }
  }

pub fn Grid.new(network: Network) -> Grid {
  claim identical(result.network, network) and result.is_settled()
  claim every section: SectionId { result.head(section) is none }
  claim every device: DeviceId { not result.is_suspected(device) }

  positions = SideTable<DeviceId, Position>.filled_by(network.devices, normal_position)
  feeds = network.normal_feeds() catch _ { panic("Network.new has checked its feeds") }
  prove every section: SectionId { head_of(feeds, positions.items, section) is none }

  last_seen_working = SideTable<DeviceId, Stamp?>.filled(network.devices, none)
  log = SwitchingLog(network)
  var grid = Grid { network, positions, feeds, log, last_seen_working, in_loops: Loops(network) }
  for spare in grid.spares() { grid.in_loops.add(Set.of(grid.loop_of(spare))) }
  grid
}

fn normal_position(device: Device) -> Position {
  if device.is_normally_open { :open } else { :closed }
}

pub fn Grid.off_normal(self) -> Map<Text, Position> {
  claim every id: DeviceId {
    if @network.has_device(id) { position_in(result, @network.devices[id]) == @positions[id] }
  }

  var moved = Map<Text, Position>()
  for id: DeviceId, device in @network.devices {
    invariant every each: DeviceId {
      if @network.has_device(each) {
        if Int(each) < Int(id) {
          position_in(moved, @network.devices[each]) == @positions[each]
        } else {
          not moved.has(@network.devices[each].name)
        }
      }
    }

    if @positions[id] != normal_position(device) { moved[device.name] = @positions[id] }
  }

  moved
}

// Opens a device, and returns the area that this cuts off, if there is one.
pub fn Grid.open(edit self, device: DeviceId, now: Stamp) -> Area? {
  require not @positions[device].is_open()
  proved require @is_settled()

  claim @is_settled() and @has_switched(old self, device, :open)
  claim @log.has_moved_only_at(old @log, now)
  claim every section: SectionId {
    @is_dark(section)
      == ((old self).is_dark(section) or (result is some(area) and area.has(section)))
  }

  spec before = self
  @mark_open(device, :open, now)

  // Opening undoes a closing, unless the device was a suspect, and then it darkens nothing more.
  prove every section: SectionId {
    before.head(section) == @head_once_closed(device, section)
      or not is_closed(before.positions.items, device)
  } by {
    closing_moves_heads(self, before, device, section)
  }

  prove every section: SectionId {
    before.head(section) == @head(section) or is_closed(before.positions.items, device)
  } by {
    heads_go_by_closed_devices(self, before, section)
  }

  area = @area_from(try @section_fed_by(device))
  spec top = area[0]
  prove every section: SectionId { area.has(section) == (@head(section) == top) }
  (section, spare) = @spare_leaving(area) else {
    prove every each: DeviceId { @is_level(each) }
    return area
  }

  // The spare's ends were in one area. So its outer end isn't downstream of this one, and feeding
  // from there puts every section back in the area that it was in.
  spec outer = other_end(@network, spare, section)
  prove before.head(section) == before.head(outer)
  proof head_is_nearest(self, outer, top)
  prove not @feeds.is_behind(outer, top)
  @reroute(section, spare, device)
  prove every each: SectionId { @head(each) == before.head(each) }
  none
}

// A crew has reported a device open that was taken to be, so nothing moves.
pub fn Grid.confirm_open(edit self, device: DeviceId) {
  require @positions[device].is_open()
  proved require @is_settled()

  claim @is_settled() and @has_switched(old self, device, :open)
  claim every section: SectionId { @head(section) == (old self).head(section) }

  spec before = self
  @positions[device] = :open
  prove every section: SectionId { @head(section) == before.head(section) }
}

pub fn Grid.record_working(edit self, device: DeviceId, now: Stamp) {
  @last_seen_working[device] = now
}

pub fn Grid.was_seen_working_since(self, device: DeviceId, since: Stamp) -> Bool {
  @last_seen_working[device] is some(last) and last >= since
}

// If it's a tie between two dark areas, `older_end` is the one whose incident began first.
pub fn Grid.close(edit self, device: DeviceId, older_end: SectionId, now: Stamp) -> Closing {
  require @positions[device] is not :closed
  proved require @is_settled()

  claim @is_settled() and @has_switched(old self, device, :closed)
  claim @log.has_moved_only_at(old @log, now)
  claim every section: SectionId {
    @is_dark(section)
      == if result is :joined(area, upstream) and area.has(section) {
        (old self).is_dark(upstream)
      } else {
        (old self).is_dark(section)
      }
  }

  if @positions[device] is :suspected { @take_as_open(device, now) }
  section = @section_fed_by(device) else @feed_through(device, older_end, now) else {
    @mark_closed(device, now)
    @in_loops.add(Set.of(@loop_of(device)))
    return :made_loop
  }

  area = @area_from(section)
  @mark_closed(device, now)
  :joined(area, @network.across(device, section))
}

// Makes an open tie the feed of the dark area at one of its ends, and returns that end. Returns
// none if the two ends are joined already.
fn Grid.feed_through(edit self, tie: DeviceId, older_end: SectionId, now: Stamp) -> SectionId? {
  proved require @is_settled() and @network.has_device(tie) and @positions[tie].is_open()

  claim @is_settled() and @has_switched(old self, tie, old @positions[tie])
  claim @log.has_moved_only_at(old @log, now)
  claim every section: SectionId { @is_dark(section) == (old self).is_dark(section) }
  claim if result is some(end) {
    @is_feed_of(tie, end)
  } else {
    identical(self, old self) and @has_joined_ends(tie)
  }

  (section, old_break) = try @end_to_reroute(tie, older_end)
  @reroute(section, tie, old_break)

  // A crew that feeds around a suspected device is taking it to be open, so from here on it is.
  if @positions[old_break] is :suspected { @take_as_open(old_break, now) }
  section
}

// The device mustn't be in a loop, or those behind it would still have power.
pub fn Grid.suspect(edit self, device: DeviceId) {
  require @positions[device] is :closed

  spec top = (old self).fed_by(device)
  proved require @is_settled() and @is_feed_of(device, top) and @has_one_way_in(top)

  claim @is_settled()
  claim every section: SectionId {
    @head(section)
      == if (old self).is_in_area(section, top) { top } else { (old self).head(section) }
  }

  spec before = self
  @positions[device] = :suspected
  prove every section: SectionId {
    @head(section) == if before.is_in_area(section, top) { top } else { before.head(section) }
  } by {
    cutting_moves_heads(before, self, device, top, section)
  }
}

pub fn Grid.clear_suspicion(edit self, device: DeviceId) {
  require @positions[device] is :suspected

  spec top = (old self).fed_by(device)
  proved require @is_settled() and @is_feed_of(device, top)

  claim @is_settled()
  claim every each: SectionId {
    if (old self).has_one_way_in(each) { @has_one_way_in(each) }
  }

  claim every section: SectionId {
    @head(section) == (old self).head(section)
      or ((old self).is_dark(section) and @feeds.is_behind(section, top))
  }

  claim every section: SectionId {
    @is_dark(section) == (old self).is_dark(
      if (old self).is_in_area(section, top) { other_end(@network, device, top) } else { section }
    )
  }

  spec before = self
  @positions[device] = :closed
  prove every section: SectionId { @head(section) == before.head_once_closed(device, section) } by {
    closing_moves_heads(before, self, device, section)
  }
}

// Returns the section just downstream of a device, or none if it's nobody's feed.
pub fn Grid.section_fed_by(self, device: DeviceId) -> SectionId? {
  claim every section: SectionId { (result == section) == @is_feed_of(device, section) }

  (first, second) = @network.devices[device].ends
  if @feeds.of(first)?.device == device {
    first
  } else if @feeds.of(second)?.device == device {
    second
  } else {
    none
  }
}

// Returns a section, and all those downstream that it reaches through closed devices.
pub fn Grid.area_from(self, top: SectionId) -> Area {
  claim @is_area_from(top, result)

  var area: Area = [top], next = 0
  while area.get(next) is some(section) {
    // The area has its top, and all that the sections before `next` feed through closed devices.
    invariant 0 <= next <= area.size and area[0] == top and has_no_repeats(area)
    invariant every each in area { @is_in_area(each, top) }
    invariant every each: SectionId {
      area.has(each)
        == (each == top or (@closed_feed(each) is some(feed) and area[..next].has(feed.from)))
    }

    spec done = area[..next]
    prove not done.has(section)
    next += 1
    for at, device in @network.sections[section].devices {
      invariant next <= area.size and area[0] == top and has_no_repeats(area)
      invariant area[..next] == done + [section]
      invariant every each in area { @is_in_area(each, top) }
      invariant every each: SectionId {
        area.has(each)
          == (each == top
            or (@closed_feed(each) is some(feed)
              and (done.has(feed.from)
                or (feed.from == section
                  and @network.sections[section].devices[..at].has(feed.device)))))
      }

      beyond = @network.across(device, section)
      if @feeds.of(beyond)?.device == device and @positions[device] is :closed { area.push(beyond) }
    }
  }

  prove every each: SectionId {
    if @is_in_area(each, top) { area.has(each) }
  } by {
    area_is_whole(self, top, area, each)
  }

  area
}

// The device has to be a feed, as all that are upstream of something or suspected are.
pub fn Grid.area_behind(self, device: DeviceId) -> Area {
  claim result.size > 0 and @is_feed_of(device, result[0]) and @is_area_from(result[0], result)

  @area_from(@section_fed_by(device) else panic("the device is a feed"))
}

// A section's sole supplies are the devices whose failure alone would cut it off, from the
// substation down. A device in a loop isn't one, since power would go around it.
pub fn Grid.sole_supplies(self, section: SectionId) -> List<DeviceId> {
  @path_down_to(section, leaving_out: device => @in_loops.has(device))
}

// Returns the same, going by what `walk_loops` found. Above its feeder, it may keep a device that's
// in a loop.
pub fn Grid.sole_supplies_given(
  self,
  in_loops: Set<DeviceId>,
  section: SectionId,
) -> List<DeviceId> {
  claim every device in result {
    @feeds.path(section).has(device) and not in_loops.has(device)
  }

  @path_down_to(section, leaving_out: device => in_loops.has(device))
}

fn Grid.path_down_to(
  self,
  section: SectionId,
  leaving_out: pure fn(DeviceId) -> Bool,
) -> List<DeviceId> {
  var devices = @feeds.upstream_of(section)
  devices.retain(device => not leaving_out(device))
  devices.reverse()
  devices
}

// Returns the feeds that are in the loops that pass through a feeder. Within the feeder, it's meant
// to agree with `@in_loops`, and grid.tests checks that it does.
//
// Both are needed. A blame rests on the proof that its device is in no loop, and only this walk is
// proved. But the sole supplies of every new caller are recorded, even of one whose call needs no
// search, and a walk for each of those would be slower than asking `@in_loops`.
pub fn Grid.walk_loops(self, feeder: Area) -> Set<DeviceId> {
  proved require @is_settled() and @is_feeder(feeder)

  claim every top in feeder {
    @feeds.feed(top) is some(feed) and (result.has(feed.device) or @has_one_way_in(top))
  }

  var in_loops = Set<DeviceId>()
  for done, section in feeder {
    for at, device in @network.sections[section].devices {
      invariant every each in feeder[..done], spare in @network.sections[each].devices {
        @has_loop_of(in_loops, each, spare)
      }

      invariant every spare in @network.sections[section].devices[..at] {
        @has_loop_of(in_loops, section, spare)
      }

      if not @is_spare(device) { continue }
      near = Set.of(@feeds.upstream_of(section))
      far = Set.of(@feeds.upstream_of(@network.across(device, section)))
      in_loops.add_all(near.difference(far))
      in_loops.add_all(far.difference(near))
    }
  }

  prove every top in feeder {
    @feeds.feed(top) is some(feed) and (in_loops.has(feed.device) or @has_one_way_in(top))
  } by {
    outside_the_loops(self, feeder, in_loops, top)
  }

  in_loops
}

// Returns the loop that each spare makes, as its devices' names.
pub fn Grid.loops(self) -> List<List<Text>> {
  @spares().map(spare => @loop_of(spare).map(each => @network.devices[each].name))
}

fn Grid.spares(self) -> List<DeviceId> {
  var spares = List<DeviceId>()
  for id: DeviceId, _ in @network.devices {
    if @is_spare(id) { spares.push(id) }
  }

  spares
}

// Returns the devices of a spare's loop, in order along the line.
fn Grid.loop_of(self, spare: DeviceId) -> List<DeviceId> {
  (first, second) = @network.devices[spare].ends
  var near = @feeds.upstream_of(first), far = @feeds.upstream_of(second)
  while not near.is_empty() and near.last() == far.last() {
    _ = near.pop()
    _ = far.pop()
  }

  near.reversed() + [spare] + far
}

fn Grid.mark_open(edit self, device: DeviceId, position: Position, now: Stamp) {
  require position.is_open() and not @positions[device].is_open()

  @positions[device] = position
  @in_loops.open(device)
  @log.record_move(device, now)
}

fn Grid.take_as_open(edit self, device: DeviceId, now: Stamp) {
  proved require not is_closed(@positions.items, device)

  claim identical(@feeds, old @feeds) and @has_switched(old self, device, :presumed_open)
  claim @log.has_moved_only_at(old @log, now)
  claim every each: DeviceId {
    is_closed(@positions.items, each) == is_closed(old @positions.items, each)
  }

  claim every section: SectionId { @head(section) == (old self).head(section) }

  @mark_open(device, :presumed_open, now)
}

fn Grid.mark_closed(edit self, device: DeviceId, now: Stamp) {
  require @positions[device].is_open()
  proved require @is_settled()
  proved require @is_feed_of(device, @fed_by(device)) or @has_joined_ends(device)

  claim @is_settled()
  claim @log.has_moved_only_at(old @log, now)
  claim every section: SectionId {
    @head(section) == (old self).head_once_closed(device, section)
  }

  spec before = self
  @positions[device] = :closed
  @log.record_move(device, now)
  prove every section: SectionId { @head(section) == before.head_once_closed(device, section) } by {
    closing_moves_heads(before, self, device, section)
  }
}

fn Grid.is_spare(self, device: DeviceId) -> Bool {
  @positions[device] is :closed and @section_fed_by(device) is none
}

// Finds a spare that joins an area to the rest of the network, and its end in the area.
fn Grid.spare_leaving(self, area: Area) -> (SectionId, DeviceId)? {
  claim if result is some((section, spare)) {
    area.has(section)
      and @network.touches(spare, section)
      and @is_a_spare(spare)
      and not area.has(other_end(@network, spare, section))
  }

  claim if result is none {
    every section in area {
      every device in @network.sections[section].devices {
        not @is_a_spare(device) or area.has(other_end(@network, device, section))
      }
    }
  }

  inside = Set.of(area)
  for section in area {
    for device in @network.sections[section].devices {
      if @is_spare(device) and not inside.has(@network.across(device, section)) {
        return (section, device)
      }
    }
  }

  none
}

// Returns the nearest device upstream that keeps power from a section, or none if it has power.
fn Grid.break_above(self, section: SectionId) -> DeviceId? {
  claim match @head(section) {
    some(head) => result is some(device) and @is_feed_of(device, head)
    none => result is none
  }

  proof head_is_first_break(self, section)
  try @feeds.upstream_of(section).first_where(device => @positions[device] is not :closed)
}

// Chooses the end of a tie that will be fed through it, and returns that end and its break. Returns
// none if the two ends are joined already.
fn Grid.end_to_reroute(self, tie: DeviceId, older_end: SectionId) -> (SectionId, DeviceId)? {
  claim (result is none) == @has_joined_ends(tie)
  claim if result is some((end, old_break)) { @can_reroute(end, tie, old_break) }

  (first, second) = @network.devices[tie].ends
  proof areas_are_in_order(self, first, second)
  proof areas_are_in_order(self, second, first)
  match (@break_above(first), @break_above(second)) {
    (none, none) => none
    (some(above), none) => (first, above)
    (none, some(above)) => (second, above)
    (some(above_first), some(above_second)) => {
      if above_first == above_second { return none }

      // An area can't be fed from one that's downstream of it.
      if @feeds.upstream_of(first).has(above_second) { return (first, above_first) }
      if @feeds.upstream_of(second).has(above_first) { return (second, above_second) }

      first_rank = (@rank_of_break(above_first), first == older_end)
      second_rank = (@rank_of_break(above_second), second == older_end)
      if second_rank > first_rank { (first, above_first) } else { (second, above_second) }
    }
  }
}

// When two dark areas are joined, the break that ranks higher keeps the blame. One that was left
// closed beats one that's open, and one that's also switched through to a substation beats both.
fn Grid.rank_of_break(self, device: DeviceId) -> Int {
  if @positions[device].is_open() { return 0 }
  section = @section_fed_by(device) else panic("a break is a feed")
  if @feeds.upstream_of(section).any(above => @positions[above].is_open()) { 1 } else { 2 }
}

// Feeds `start` through `new_feed`, by turning around the feeds between it and `old_feed`.
fn Grid.reroute(edit self, start: SectionId, new_feed: DeviceId, old_feed: DeviceId) {
  proved require @can_reroute(start, new_feed, old_feed)

  spec top = (old self).head(start)
  spec new_head = if is_closed(old @positions.items, new_feed) {
    (old self).head(other_end(old @network, new_feed, start))
  } else {
    start
  }

  claim @is_feed_of(new_feed, start)
  claim every each: SectionId {
    @head(each) == if (old self).head(each) == top { new_head } else { (old self).head(each) }
  }

  spec before = self
  var section = start, feed = Feed { device: new_feed, from: @network.across(new_feed, start) }
  loop {
    // Each pass moves part of the old area to the new one, and `section` is still in the old one.
    invariant identical(@network, before.network) and identical(@positions, before.positions)
    invariant @network.is_fed_by(@feeds) and @network.joins(feed.device, section, feed.from)
    invariant top is some(head)
      and @head(section) == head
      and @is_feed_of(old_feed, head)
      and not @feeds.is_behind(feed.from, head)
    invariant if is_closed(@positions.items, feed.device) {
      @head(feed.from) == new_head
    } else {
      section == new_head
    }

    invariant (section == start and feed.device == new_feed)
      or (is_closed(@positions.items, feed.device)
        and @is_feed_of(new_feed, start)
        and (top is some(head) and not @feeds.is_behind(start, head)))
    invariant every each: SectionId {
      @head(each) == before.head(each) or (before.head(each) == top and @head(each) == new_head)
    }

    previous = @feeds.of(section) else panic("the old feed is upstream of the section")
    spec earlier = self
    spec head = top else start
    proof behind_is_transitive(@feeds, feed.from, section, head)
    @feeds.set(section, feed)
    prove every each: SectionId { is_moved_along(earlier, self, section, each) } by {
      new_feed_moves_heads(earlier, self, section, feed, each)
    }

    proof new_feed_leaves_the_rest(earlier, self, section, feed, feed.from, head)
    proof new_feed_leaves_the_rest(earlier, self, section, feed, previous.from, head)
    proof new_feed_leaves_the_rest(earlier, self, section, feed, start, head)
    proof behind_is_transitive(earlier.feeds, start, section, head)
    prove @head(section) == new_head

    if previous.device == old_feed { return }
    feed = Feed { device: previous.device, from: section }
    section = previous.from
  }
}

pub spec fn is_closed(positions: [Position], device: DeviceId) -> Bool {
  Int(device) < positions.size and positions[Int(device)] is :closed
}

// Returns the top of the dark area that a section is in, which is the nearest section upstream
// whose feed isn't closed. Returns none if the section has power.
pub spec fn head_of(feeds: Feeds, positions: [Position], section: SectionId) -> SectionId? {
  decreases feeds.depth(section)
  claim if result is some(head) {
    feeds.is_behind(section, head)
      and feeds.feed(head) is some(feed)
      and not is_closed(positions, feed.device)
  }

  feed = feeds.feed(section) else return none
  if is_closed(positions, feed.device) { head_of(feeds, positions, feed.from) } else { section }
}

pub spec fn Grid.head(self, section: SectionId) -> SectionId? {
  head_of(@feeds, @positions.items, section)
}

pub spec fn Grid.is_dark(self, section: SectionId) -> Bool { @head(section) is not none }

pub spec fn position_in(off_normal: Map<Text, Position>, device: Device) -> Position {
  off_normal.get(device.name) else if device.is_normally_open { :open } else { :closed }
}

// By the wires alone: closed devices join the section to a substation.
pub spec fn Grid.has_power(self, section: SectionId) -> Bool {
  has_supply(@network, @closed_devices(), section)
}

pub spec fn Grid.closed_devices(self) -> [Bool] {
  claim every device: DeviceId {
    routes.carries(result, device) == is_closed(@positions.items, device)
  }

  @positions.items.map(position => position is :closed)
}

// Following the feeds gives the same answer as the wires do.
pub proof fn dark_means_no_power(grid: Grid, section: SectionId) {
  require grid.is_settled(), grid.network.has_section(section)

  claim grid.is_dark(section) == not grid.has_power(section)

  closed_feeds_are_a_route(grid, section)
  prove every route: Route {
    if is_route(grid.network, grid.closed_devices(), section, route.devices) {
      not grid.is_dark(section)
    }
  } by {
    no_route_leaves_the_dark(grid, section, route.devices)
  }
}

// The device is in this position, and no other has changed, but for a suspect now presumed open.
pub spec fn Grid.has_switched(self, before: Grid, device: DeviceId, position: Position) -> Bool {
  @network.has_device(device) and @positions[device] == position and every other: DeviceId {
    if other != device and @network.has_device(other) and before.network.has_device(other) {
      @positions[other] == before.positions[other]
        or (before.positions[other] is :suspected and @positions[other] is :presumed_open)
    }
  }
}

pub spec fn Grid.is_suspected(self, device: DeviceId) -> Bool {
  @network.has_device(device) and @positions[device] is :suspected
}

pub spec fn Grid.is_known_open(self, device: DeviceId) -> Bool {
  @network.has_device(device) and @positions[device] is :open
}

// No device has become a known open one, unless it's this one.
pub spec fn Grid.has_opened_only(self, before: Grid, reported: DeviceId?) -> Bool {
  every device: DeviceId {
    if @is_known_open(device) { before.is_known_open(device) or reported == device }
  }
}

pub spec fn Grid.is_same_unless_suspected(self, before: Grid, device: DeviceId) -> Bool {
  was = before.positions.items.get(Int(device))
  was is some(:suspected) or @positions.items.get(Int(device)) == was
}

// No closed device joins one dark area to another, or to power. So no spare has been overlooked.
pub spec fn Grid.is_settled(self) -> Bool {
  every device: DeviceId { @is_level(device) }
}

spec fn Grid.is_level(self, device: DeviceId) -> Bool {
  not is_closed(@positions.items, device) or @has_joined_ends(device)
}

spec fn Grid.has_joined_ends(self, device: DeviceId) -> Bool {
  @network.has_device(device)
    and @head(@network.devices[device].ends.0) == @head(@network.devices[device].ends.1)
}

pub spec fn Grid.is_feed_of(self, device: DeviceId, section: SectionId) -> Bool {
  @feeds.feed(section) is some(feed) and feed.device == device
}

spec fn Grid.closed_feed(self, section: SectionId) -> Feed? {
  if @feeds.feed(section) is some(feed) and is_closed(@positions.items, feed.device) {
    feed
  } else {
    none
  }
}

// The section is downstream of `top`, and all the devices between them are closed.
pub spec fn Grid.is_in_area(self, section: SectionId, top: SectionId) -> Bool {
  @feeds.is_behind(section, top) and @head(section) == @head(top)
}

pub spec fn Grid.is_area_from(self, top: SectionId, area: [SectionId]) -> Bool {
  area.size > 0
    and area[0] == top
    and has_no_repeats(area)
    and every section: SectionId { area.has(section) == @is_in_area(section, top) }
}

// An area with power, which is all that's behind some device.
pub spec fn Grid.is_feeder(self, area: [SectionId]) -> Bool {
  area.size > 0
    and @is_area_from(area[0], area)
    and @closed_feed(area[0]) is not none
    and not @is_dark(area[0])
}

// No spare joins a section that's behind `top` to one that isn't, so its feed isn't in a loop.
pub spec fn Grid.has_one_way_in(self, top: SectionId) -> Bool {
  every device: DeviceId {
    if @is_a_spare(device) {
      @feeds.is_behind(@network.devices[device].ends.0, top)
        == @feeds.is_behind(@network.devices[device].ends.1, top)
    }
  }
}

spec fn Grid.is_a_spare(self, device: DeviceId) -> Bool {
  is_closed(@positions.items, device) and not @is_feed_of(device, @fed_by(device))
}

// Returns the end of a device that it feeds, if it feeds either.
pub spec fn Grid.fed_by(self, device: DeviceId) -> SectionId {
  claim every section: SectionId {
    if @is_feed_of(device, section) { result == section }
  }

  if not @network.has_device(device) { return SectionId(0) }
  (first, second) = @network.devices[device].ends
  if @is_feed_of(device, first) { first } else { second }
}
