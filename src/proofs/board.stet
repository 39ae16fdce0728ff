part of board

spec fn Board.are_sound(self, guesses: [Guess], feeder: [SectionId]) -> Bool {
  are_apart(@grid, guesses) and every guess in guesses {
    hangs_on(@grid, feeder, guess.suspect) and @were_made(guess.calls)
  }
}

// Returns the section with power that a suspect is on, or is next to.
spec fn Board.edge_of(self, suspect: Suspect) -> SectionId {
  place = place_of(@grid, suspect)
  if suspect is :device(_) and @grid.feeds.feed(place) is some(feed) { feed.from } else { place }
}

// While the blame moves up to the feed of `top`, only what that's about to darken is out of date.
spec fn Board.is_sound_outside(self, before: Grid, top: SectionId) -> Bool {
  identical(@grid.network, before.network)
    and identical(@grid.feeds, before.feeds)
    and @grid.is_settled()
    and @grid.has_one_way_in(top)
    and (every section: SectionId { before.is_dark(section) or not @grid.is_dark(section) })
    and (every section: SectionId { @is_marked(section) or @grid.is_in_area(section, top) })
    and every customer: CustomerId {
      @is_up_to_date(customer) or before.is_in_area(@section_of(customer), top)
    }
}

spec fn is_covered(period: Period, section: SectionId, moment: Moment) -> Bool {
  period.from.at <= moment < period.until.at and period.sections.has(section)
}

// The customer's past has gained the period if `is_done`, and nothing else.
spec fn Board.is_backdated(
  self,
  before: Board,
  customer: CustomerId,
  period: Period,
  is_done: Bool,
) -> Bool {
  every moment: Moment {
    if @grid.network.has_customer(customer) and moment < @now.at {
      @is_out_at(customer, moment)
        == (before.is_out_at(customer, moment)
          or (is_done and period.from.at <= moment < period.until.at))
    }
  }
}

proof fn periods_cover_the_outage(
  board: Board,
  verdict: Verdict,
  periods: [Period],
  customer: CustomerId,
  moment: Moment,
) {
  require verdict.guesses.size > 0,
    inference.stayed_closed(board.grid, verdict.device, verdict.guesses[0].since)
  require every period in periods {
    verdict.guesses[0].since <= period.from and board.grid.log.is_right(period, verdict.device)
  }

  require every time: Stamp {
    if verdict.guesses[0].since <= time < board.now {
      any period in periods { period.from <= time < period.until }
    }
  }

  claim if moment < board.now.at {
    board.is_cut_off_by(verdict, customer, moment)
      == any period in periods { is_covered(period, board.section_of(customer), moment) }
  }
}
