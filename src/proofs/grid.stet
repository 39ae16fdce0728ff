part of grid

proof fn area_is_whole(grid: Grid, top: SectionId, area: [SectionId], section: SectionId) {
  require area.has(top), grid.is_in_area(section, top)
  require every each: SectionId {
    if grid.closed_feed(each) is some(feed) and area.has(feed.from) { area.has(each) }
  }

  decreases grid.feeds.depth(section)

  claim area.has(section)

  if section != top and grid.feeds.feed(section) is some(feed) {
    area_is_whole(grid, top, area, feed.from)
  }
}
