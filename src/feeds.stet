// Which way is upstream. A section has at most one feed, and following the feeds never goes round
// in a circle, so it ends at a section that has none.
import ../network { DeviceId, SectionId }

// The device that a section is supplied through, and the section on its other side.
pub data Feed { device: DeviceId, from: SectionId }

const most_sections = Int(u32.max_value())  // A SectionId has 32 bits.

spec data Depth { value: Int }

pub type Feeds {
  table: SideTable<SectionId, Feed?>,
  // Numbers that fall with each step upstream, which is how the proofs know that there's no circle.
  depths: ProofOnly<List<Depth>>,
}
  claim @depths.size == @table.items.size <= most_sections
  claim every depth in @depths { depth.value >= 0 }
  claim every at, entry in @table.items {
    if entry is some(feed) {
      Int(feed.from) < @depths.size and @depths[Int(feed.from)].value < @depths[at].value
    }
  }

pub fn Feeds.new(sections: Size) -> Feeds {
  require sections <= most_sections

  claim result.size() == sections
  claim every section: SectionId { result.feed(section) is none }

  Feeds {
    table: SideTable.with_size(sections, none),
    depths: proof_only(range_list(0, sections).map(_ => Depth { value: 0 })),
  }
}

pub fn Feeds.of(self, section: SectionId) -> Feed? {
  claim Int(section) < @size() and result == @feed(section)

  @table[section]
}

// Gives a section a new feed. All that's behind it comes along.
pub fn Feeds.set(edit self, section: SectionId, feed: Feed) {
  proved require Int(feed.from) < @size() and not @is_behind(feed.from, section)

  claim is_refed(old self, self, section, feed)

  spec before = self
  spec drop = @depth(feed.from) + 1
  spec depths = range_list(0, @size()).map(at => {
    Depth {
      value: before.depths[at].value
        + if before.is_behind(SectionId(at), section) { drop } else { 0 },
    }
  })

  @table[section] = feed
  @depths = proof_only(depths)
}

// Returns the devices between a section and its substation, nearest first.
pub fn Feeds.upstream_of(self, start: SectionId) -> List<DeviceId> {
  claim result == @path(start)
  claim terminates

  var path = List<DeviceId>(), section = start
  while @of(section) is some(feed) {
    decreases @depth(section)

    path.push(feed.device)
    section = feed.from
  }

  path
}

pub spec fn Feeds.size(self) -> Int { @table.items.size }

pub spec fn Feeds.feed(self, section: SectionId) -> Feed? {
  claim if result is some(feed) {
    Int(section) < @size() and Int(feed.from) < @size() and @depth(feed.from) < @depth(section)
  }

  if Int(section) < @size() { @table[section] } else { none }
}

pub spec fn Feeds.depth(self, section: SectionId) -> Int {
  claim result >= 0

  if Int(section) < @size() { @depths[Int(section)].value } else { 0 }
}

pub spec fn Feeds.path(self, section: SectionId) -> [DeviceId] {
  decreases @depth(section)

  feed = @feed(section) else return []
  [feed.device] + @path(feed.from)
}

// The section is `top`, or is downstream of it.
pub spec fn Feeds.is_behind(self, section: SectionId, top: SectionId) -> Bool {
  decreases @depth(section)
  claim if result { section == top or @depth(top) < @depth(section) }

  section == top or (@feed(section) is some(feed) and @is_behind(feed.from, top))
}

// The two differ only in this section's feed.
pub spec fn is_refed(before: Feeds, after: Feeds, section: SectionId, feed: Feed) -> Bool {
  after.size() == before.size()
    and after.feed(section) == feed
    and every other: SectionId { other == section or after.feed(other) == before.feed(other) }
}

pub proof fn behind_is_transitive(
  feeds: Feeds,
  section: SectionId,
  middle: SectionId,
  top: SectionId,
) {
  decreases feeds.depth(section)

  claim if feeds.is_behind(section, middle) and feeds.is_behind(middle, top) {
    feeds.is_behind(section, top)
  }

  if feeds.feed(section) is some(feed) { behind_is_transitive(feeds, feed.from, middle, top) }
}
