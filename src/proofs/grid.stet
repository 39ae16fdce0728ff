part of grid

proof fn area_is_whole(grid: Grid, top: SectionId, area: [SectionId], section: SectionId) {
  require area.has(top), grid.is_in_area(section, top)
  require every each: SectionId {
    if grid.closed_feed(each) is some(feed) and area.has(feed.from) { area.has(each) }
  }

  decreases grid.feeds.depth(section)

  claim area.has(section)

  if section != top and grid.feeds.feed(section) is some(feed) {
    area_is_whole(grid, top, area, feed.from)
  }
}

// Closing the feed of a dark area makes it part of the area upstream.
spec fn Grid.head_once_closed(self, device: DeviceId, section: SectionId) -> SectionId? {
  if @head(section) is some(head) and @feeds.feed(head) is some(feed) and feed.device == device {
    @head(feed.from)
  } else {
    @head(section)
  }
}

// `old_feed` keeps power from `start`, and the other end of `new_feed` isn't downstream of it.
spec fn Grid.can_reroute(self, start: SectionId, new_feed: DeviceId, old_feed: DeviceId) -> Bool {
  @network.touches(new_feed, start)
    and @head(start) is some(head)
    and @is_feed_of(old_feed, head)
    and not @feeds.is_behind(other_end(@network, new_feed, start), head)
}

spec fn is_moved_along(before: Grid, after: Grid, moved: SectionId, section: SectionId) -> Bool {
  after.head(section) == before.head(section)
    or (before.head(section) == before.head(moved) and after.head(section) == after.head(moved))
}

proof fn heads_go_by_closed_devices(one: Grid, other: Grid, section: SectionId) {
  decreases one.feeds.depth(section)

  claim if closes_the_same(one, other) { one.head(section) == other.head(section) }

  if one.feeds.feed(section) is some(feed) { heads_go_by_closed_devices(one, other, feed.from) }
}

spec fn closes_the_same(one: Grid, other: Grid) -> Bool {
  identical(one.feeds, other.feeds) and every device: DeviceId {
    is_closed(one.positions.items, device) == is_closed(other.positions.items, device)
  }
}

spec fn is_closing(before: Grid, after: Grid, device: DeviceId) -> Bool {
  identical(before.network, after.network)
    and identical(before.feeds, after.feeds)
    and not is_closed(before.positions.items, device)
    and every each: DeviceId {
      is_closed(after.positions.items, each)
        == (each == device or is_closed(before.positions.items, each))
    }
}

proof fn closing_moves_heads(before: Grid, after: Grid, device: DeviceId, section: SectionId) {
  decreases before.feeds.depth(section)

  claim if is_closing(before, after, device) {
    after.head(section) == before.head_once_closed(device, section)
  }

  if before.feeds.feed(section) is some(feed) {
    closing_moves_heads(before, after, device, feed.from)
  }
}

// A section that's behind `top` has the same head, or else one that's farther downstream than it.
proof fn head_is_nearest(grid: Grid, section: SectionId, top: SectionId) {
  decreases grid.feeds.depth(section)

  claim if grid.feeds.is_behind(section, top) {
    grid.head(section) == grid.head(top)
      or (grid.head(section) is some(head) and head != top and grid.feeds.is_behind(head, top))
  }

  if grid.feeds.feed(section) is some(feed) { head_is_nearest(grid, feed.from, top) }
}

pub proof fn all_behind_a_head_is_dark(grid: Grid, section: SectionId, top: SectionId) {
  claim if grid.head(top) == top and grid.feeds.is_behind(section, top) { grid.is_dark(section) }
}

proof fn head_is_first_break(grid: Grid, section: SectionId) {
  decreases grid.feeds.depth(section)

  spec path = grid.feeds.path(section)
  claim match grid.head(section) {
    some(head) => any at in 0..path.size {
      grid.is_feed_of(path[at], head)
        and every device in path[..at] { is_closed(grid.positions.items, device) }
    }
    none => every device in path { is_closed(grid.positions.items, device) }
  }

  if grid.feeds.feed(section) is some(feed) { head_is_first_break(grid, feed.from) }
}

proof fn path_has_feeds(grid: Grid, section: SectionId, device: DeviceId, top: SectionId) {
  require grid.is_feed_of(device, top)
  decreases grid.feeds.depth(section)

  claim grid.feeds.path(section).has(device) == grid.feeds.is_behind(section, top)

  if grid.feeds.feed(section) is some(feed) { path_has_feeds(grid, feed.from, device, top) }
}

// Of two different dark areas, at most one is downstream of the other, and an area with power
// isn't.
proof fn areas_are_in_order(grid: Grid, one: SectionId, other: SectionId) {
  claim if grid.head(one) is some(head) and grid.feeds.feed(head) is some(feed) {
    grid.feeds.path(other).has(feed.device) == grid.feeds.is_behind(other, head)
      and if grid.feeds.is_behind(other, head) {
        grid.head(other) is some(lower)
          and (lower == head or grid.feeds.depth(lower) > grid.feeds.depth(head))
      }
  }
}

spec fn is_new_feed(before: Grid, after: Grid, moved: SectionId, feed: Feed) -> Bool {
  identical(before.positions, after.positions)
    and feeds.is_refed(before.feeds, after.feeds, moved, feed)
}

proof fn new_feed_leaves_the_rest(
  before: Grid,
  after: Grid,
  moved: SectionId,
  feed: Feed,
  section: SectionId,
  top: SectionId,
) {
  require is_new_feed(before, after, moved, feed)
  decreases before.feeds.depth(section)

  claim if not before.feeds.is_behind(section, moved) {
    after.head(section) == before.head(section)
      and after.feeds.is_behind(section, top) == before.feeds.is_behind(section, top)
  }

  if before.feeds.feed(section) is some(next) {
    new_feed_leaves_the_rest(before, after, moved, feed, next.from, top)
  }
}

proof fn new_feed_moves_heads(
  before: Grid,
  after: Grid,
  moved: SectionId,
  feed: Feed,
  section: SectionId,
) {
  require is_new_feed(before, after, moved, feed)
  decreases before.feeds.depth(section)

  claim is_moved_along(before, after, moved, section)

  if before.feeds.feed(section) is some(next) {
    new_feed_moves_heads(before, after, moved, feed, next.from)
  }
}

proof fn closed_feeds_are_a_route(grid: Grid, section: SectionId) {
  require grid.network.has_section(section)
  decreases grid.feeds.depth(section)

  claim grid.is_dark(section) or grid.has_power(section)

  if grid.feeds.feed(section) is some(feed) {
    closed_feeds_are_a_route(grid, feed.from)
    routes.supply_crosses(grid.network, grid.closed_devices(), feed.device, section)
  }
}

proof fn no_route_leaves_the_dark(grid: Grid, section: SectionId, devices: [DeviceId]) {
  require grid.is_settled()
  decreases devices.size

  claim if is_route(grid.network, grid.closed_devices(), section, devices) {
    not grid.is_dark(section)
  }

  if devices.first() is some(first) {
    no_route_leaves_the_dark(grid, other_end(grid.network, first, section), devices[1..])
  }
}

proof fn cutting_moves_heads(
  before: Grid,
  after: Grid,
  device: DeviceId,
  top: SectionId,
  section: SectionId,
) {
  require is_closing(after, before, device), before.is_feed_of(device, top)
  decreases before.feeds.depth(section)

  claim after.head(section)
    == if before.is_in_area(section, top) { top } else { before.head(section) }

  if before.feeds.feed(section) is some(feed) {
    cutting_moves_heads(before, after, device, top, feed.from)
  }
}

// A spare in a dark area has both its ends behind whatever that area is behind.
proof fn only_the_feeder_has_loops(
  grid: Grid,
  feeder: [SectionId],
  top: SectionId,
  end: SectionId,
  other: SectionId,
) {
  require grid.is_feeder(feeder), feeder.has(top)

  claim if grid.head(end) == grid.head(other) and grid.feeds.is_behind(end, top) {
    feeder.has(end) or grid.feeds.is_behind(other, top)
  }
}

pub proof fn upstream_is_in_the_feeder(
  grid: Grid,
  feeder: [SectionId],
  section: SectionId,
  top: SectionId,
) {
  require grid.is_feeder(feeder), grid.feeds.is_behind(top, feeder[0])
  decreases grid.feeds.depth(section)

  claim if feeder.has(section) and grid.feeds.is_behind(section, top) {
    feeder.has(top) and grid.is_in_area(section, top)
  }

  if grid.feeds.feed(section) is some(feed) {
    upstream_is_in_the_feeder(grid, feeder, feed.from, top)
  }
}

pub proof fn path_is_of_feeds(grid: Grid, section: SectionId) {
  decreases grid.feeds.depth(section)

  claim every device in grid.feeds.path(section) {
    grid.is_feed_of(device, grid.fed_by(device))
      and grid.feeds.is_behind(section, grid.fed_by(device))
  }

  if grid.feeds.feed(section) is some(feed) { path_is_of_feeds(grid, feed.from) }
}

// The devices before this one on a path are behind it, and only it or a later one can darken it.
pub proof fn path_is_in_order(grid: Grid, section: SectionId, at: Int) {
  require 0 <= at < grid.feeds.path(section).size
  decreases at

  spec path = grid.feeds.path(section)
  spec top = grid.fed_by(path[at])
  claim grid.is_feed_of(path[at], top) and grid.feeds.is_behind(section, top)
  claim every device in path[..=at] { grid.feeds.is_behind(grid.fed_by(device), top) }
  claim not grid.is_dark(top)
    or any device in path[at..] { not is_closed(grid.positions.items, device) }

  if at == 0 {
    head_is_first_break(grid, section)
  } else if grid.feeds.feed(section) is some(feed) {
    path_is_in_order(grid, feed.from, at - 1)
  }
}

// If the device is a spare, `in_loops` has the feeds that are upstream of this end alone.
spec fn Grid.has_loop_of(self, in_loops: Set<DeviceId>, end: SectionId, spare: DeviceId) -> Bool {
  not @is_a_spare(spare) or every device in @feeds.path(end) {
    in_loops.has(device) or @feeds.path(other_end(@network, spare, end)).has(device)
  }
}

proof fn outside_the_loops(
  grid: Grid,
  feeder: [SectionId],
  in_loops: Set<DeviceId>,
  top: SectionId,
) {
  require grid.is_settled(), grid.is_feeder(feeder), feeder.has(top)
  require every end in feeder, spare in grid.network.sections[end].devices {
    grid.has_loop_of(in_loops, end, spare)
  }

  claim grid.feeds.feed(top) is some(feed)
    and (in_loops.has(feed.device) or grid.has_one_way_in(top))

  if grid.feeds.feed(top) is some(feed) and not in_loops.has(feed.device) {
    prove every spare: DeviceId {
      if grid.is_a_spare(spare) {
        grid.feeds.is_behind(grid.network.devices[spare].ends.0, top)
          == grid.feeds.is_behind(grid.network.devices[spare].ends.1, top)
      }
    } by {
      (first, second) = grid.network.devices[spare].ends
      prove grid.is_level(spare)
      only_the_feeder_has_loops(grid, feeder, top, first, second)
      only_the_feeder_has_loops(grid, feeder, top, second, first)
      path_has_feeds(grid, first, feed.device, top)
      path_has_feeds(grid, second, feed.device, top)
      prove if feeder.has(first) { grid.has_loop_of(in_loops, first, spare) }
      prove if feeder.has(second) { grid.has_loop_of(in_loops, second, spare) }
    }
  }
}
