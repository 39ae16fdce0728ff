part of board

spec fn Board.are_well_formed(self, guesses: [Guess], feeder: [SectionId]) -> Bool {
  are_apart(@grid, guesses) and every guess in guesses {
    hangs_on(@grid, feeder, guess.suspect) and @were_made(guess.calls)
  }
}

spec fn Board.hang_on_once(self, suspects: [Suspect], feeder: [SectionId]) -> Bool {
  suspects.all_distinct(suspect => suspect)
    and every suspect in suspects { hangs_on(@grid, feeder, suspect) }
}

// A lone caller is on a section with power, and a suspected device carries none.
spec fn Board.fits_the_grid(self, suspect: Suspect) -> Bool {
  match suspect {
    :service(_) => not @grid.is_dark(place_of(@grid, suspect))
    :device(device) => not grid.is_closed(@grid.positions.items, device)
  }
}

// Returns the section with power that a suspect is on, or is next to.
spec fn Board.edge_of(self, suspect: Suspect) -> SectionId {
  place = place_of(@grid, suspect)
  if suspect is :device(_) and @grid.feeds.feed(place) is some(feed) { feed.from } else { place }
}

// No lone caller's incident has ended but for these guesses', and only suspects have moved.
spec fn Board.has_withdrawn(self, before: Board, guesses: [Guess]) -> Bool {
  @grid.has_opened_only(before.grid, none)
    and (every device: DeviceId {
      @grid.is_same_unless_suspected(before.grid, device)
        and (before.grid.is_suspected(device) or not @grid.is_suspected(device))
    })
    and every customer: CustomerId {
      if before.has_own_incident(customer) and not @has_own_incident(customer) {
        any guess in guesses { guess.suspect == :service(customer) }
      }
    }
}

spec fn Board.are_cut_off_at(self, top: SectionId, guesses: [Guess]) -> Bool {
  every guess in guesses { @is_cut_off_at(top, guess.suspect) }
}

// A dark area begins at `top`, and the suspect is downstream of the device that heads it.
spec fn Board.is_cut_off_at(self, top: SectionId, suspect: Suspect) -> Bool {
  @grid.head(top) == top
    and @grid.feeds.is_behind(place_of(@grid, suspect), top)
    and (suspect is :service(_) or place_of(@grid, suspect) != top)
}

// The customer is out at a past moment just if they were before, or it `is_added`.
spec fn Board.is_backdated(
  self,
  before: Board,
  customer: CustomerId,
  moment: Moment,
  is_added: Bool,
) -> Bool {
  not @grid.network.has_customer(customer)
    or moment >= @now.at
    or @is_out_at(customer, moment) == (before.is_out_at(customer, moment) or is_added)
}
