part of board

spec fn Board.are_well_formed(self, guesses: [Guess], feeder: [SectionId]) -> Bool {
  are_apart(@grid, guesses) and every guess in guesses {
    hangs_on(@grid, feeder, guess.suspect) and @were_made(guess.calls)
  }
}

spec fn Board.hang_on_once(self, suspects: [Suspect], feeder: [SectionId]) -> Bool {
  suspects.all_distinct(suspect => suspect)
    and every suspect in suspects { hangs_on(@grid, feeder, suspect) }
}

// A lone caller is on a section with power, and a suspected device carries none.
spec fn Board.is_first_fault(self, suspect: Suspect) -> Bool {
  match suspect {
    :service(_) => not @grid.is_dark(place_of(@grid, suspect))
    :device(device) => not grid.is_closed(@grid.positions.items, device)
  }
}

// Returns the section with power that a suspect is on, or is next to.
spec fn Board.edge_of(self, suspect: Suspect) -> SectionId {
  place = place_of(@grid, suspect)
  if suspect is :device(_) and @grid.feeds.feed(place) is some(feed) { feed.from } else { place }
}

// While the blame moves up to the feed of `top`, only what that's about to darken is out of date.
spec fn Board.is_consistent_outside(self, before: Grid, top: SectionId) -> Bool {
  identical(@grid.network, before.network)
    and identical(@grid.feeds, before.feeds)
    and @grid.is_settled()
    and @grid.has_one_way_in(top)
    and (every section: SectionId { before.is_dark(section) or not @grid.is_dark(section) })
    and (every section: SectionId { @is_marked(section) or @grid.is_in_area(section, top) })
    and every customer: CustomerId {
      @is_up_to_date(customer) or before.is_in_area(@section_of(customer), top)
    }
}

// The customer is out at a past moment just if they were before, or it `is_added`.
spec fn Board.is_backdated(
  self,
  before: Board,
  customer: CustomerId,
  moment: Moment,
  is_added: Bool,
) -> Bool {
  not @grid.network.has_customer(customer)
    or moment >= @now.at
    or @is_out_at(customer, moment) == (before.is_out_at(customer, moment) or is_added)
}
