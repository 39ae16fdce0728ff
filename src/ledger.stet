// Each customer's time without power. All minutes come from these accounts, and an incident has no
// total of its own, so a split or a merge has nothing to copy or to lose.

// An incident has the number of the report that opened it, which a late report can't change.
pub type IncidentId = distinct Int

// A time without power, which includes `from` and not `to`.
pub data Span { from: Moment, to: Moment, incident: IncidentId } where from < to

// Each end is rounded down, and not the length, so cutting a span in two loses nothing.
pub fn Span.seconds(self) -> Int { @to.seconds() - @from.seconds() }

data Restoration { at: Moment, from: IncidentId }

pub type Account {
  pub readonly spans: List<Span> = [],
  pub readonly counted_to: Moment,
  // The incident that the time from `counted_to` on belongs to, or none if the customer has power.
  pub readonly incident: IncidentId? = none,
  // The spans can't always tell this, since an outage that lasts no time has none.
  last_restoration: Restoration? = none,
}
  claim is_in_order(@spans, @counted_to)

pub fn Account.new(start: Moment) -> Account {
  claim result.spans.is_empty() and result.counted_to == start and result.incident is none
  claim every moment: Moment { result.restored_from(moment) is none }

  Account { counted_to: start }
}

// Counts the time up to `now`, and gives the time after it to `next`.
pub fn Account.hand_over(edit self, now: Moment, next: IncidentId?) {
  require @counted_to <= now

  claim @counted_to == now and @incident == next
  claim every moment: Moment, id: IncidentId {
    is_charged(@spans, moment, id)
      == (is_charged(old @spans, moment, id)
        or (old @incident == id and old @counted_to <= moment < now))
  }

  // So the past is as it was.
  claim every moment: Moment, id: IncidentId {
    if moment < now { @is_under(moment, id) == (old self).is_under(moment, id) }
  }

  claim every moment: Moment {
    if moment < now { @is_out_at(moment) == (old self).is_out_at(moment) }
  }

  // Getting power back is a restoration at just that moment, and keeping it is none.
  claim every moment: Moment {
    if next is none and now <= moment {
      @restored_from(moment)
        == if old @incident is none {
          (old self).restored_from(moment)
        } else if moment == now {
          old @incident
        } else {
          none
        }
    }
  }

  if @incident is some(incident) {
    if @counted_to < now {
      append(edit @spans, Span { from: @counted_to, to: now, incident })
    }

    if next is none { @last_restoration = Restoration { at: now, from: incident } }
  }

  @counted_to = now
  @incident = next
}

// Returns the incident that the customer was last in, if they have power and got it back at `now`.
pub fn Account.restored_from(self, now: Moment) -> IncidentId? {
  if @incident is not none { return none }
  if @last_restoration is some(last) and last.at == now { return last.from }

  // Backdated time ends with no handover, when the customer was switched to another supply.
  span = try @spans.last()
  if span.to == now { span.incident } else { none }
}

// Adds a time in the past when the customer turns out to have had no power. Any part of it that's
// already counted stays with the incident that has it.
pub fn Account.backdate(edit self, outage: Span) {
  require outage.to <= @counted_to

  claim @counted_to == old @counted_to and @incident == old @incident
  claim every moment: Moment, id: IncidentId {
    is_charged(@spans, moment, id)
      == if is_counted(old @spans, moment) {
        is_charged(old @spans, moment, id)
      } else {
        id == outage.incident and covers(outage, moment)
      }
  }

  // So the customer is out for all of it, and no incident loses anything.
  claim every moment: Moment {
    @is_out_at(moment) == ((old self).is_out_at(moment) or covers(outage, moment))
  }

  claim every moment: Moment, id: IncidentId {
    if (old self).is_under(moment, id) { @is_under(moment, id) }
  }

  // Most outages come after all that's counted, or are counted already, and need no new list.
  if (@spans.last()?.to else outage.from) <= outage.from { return append(edit @spans, outage) }
  next = @spans[@spans.partition_point(span => span.to <= outage.from)]
  if next.from <= outage.from and outage.to <= next.to { return }

  var filled = List<Span>(), from = outage.from
  for at, span in @spans {
    spec done_to = if at == 0 { outage.from } else { @spans[at - 1].to }

    invariant from == max(outage.from, done_to)

    // What's been filled is in order, and is the spans so far with their gaps filled in.
    invariant if at == 0 { filled.is_empty() } else { is_in_order(filled, done_to) }
    invariant every moment: Moment, id: IncidentId {
      is_charged(filled, moment, id)
        == if is_counted(@spans[..at], moment) {
          is_charged(@spans[..at], moment, id)
        } else {
          id == outage.incident and covers(outage, moment) and moment < from
        }
    }

    to = min(span.from, outage.to)
    if from < to { append(edit filled, Span { ..outage, from, to }) }
    append(edit filled, span)
    from = max(from, span.to)
  }

  if from < outage.to { append(edit filled, Span { ..outage, from }) }
  prove every moment: Moment {
    is_counted(filled, moment) == (is_counted(@spans, moment) or covers(outage, moment))
  } by {
    prove every span in @spans {
      is_charged(@spans, moment, span.incident) or not covers(span, moment)
    }

    prove every span in filled {
      is_charged(filled, moment, span.incident) or not covers(span, moment)
    }

    prove is_counted(@spans, moment)
      or is_charged(filled, moment, outage.incident) == covers(outage, moment)
  }

  @spans = filled
}

pub fn seconds_by_incident(accounts: [Account]) -> Map<IncidentId, Int> {
  // The incidents' shares add up to the customers' time, and each has just what it's charged with.
  claim result.values().sum() == accounts.sum(account => account.spans.sum(span => span.seconds()))
  claim every id: IncidentId {
    (result.get(id) else 0) == accounts.sum(account => share_of(account.spans, id))
  }

  var shares = Map<IncidentId, Int>()
  for account in accounts {
    for span in account.spans { shares.get_or_insert(span.incident, 0) += span.seconds() }
  }

  shares
}

// Adds a span at the end, or lengthens the last one if this carries straight on from it.
fn append(edit spans: List<Span>, span: Span) {
  proved require is_in_order(spans, span.from)

  claim is_in_order(spans, span.to)
  claim every moment: Moment, id: IncidentId {
    is_charged(spans, moment, id)
      == (is_charged(old spans, moment, id) or (id == span.incident and covers(span, moment)))
  }

  if spans.last() is some(last) and last.to == span.from and last.incident == span.incident {
    spans[spans.size - 1] = Span { ..span, from: last.from }
  } else {
    spans.push(span)
  }
}

pub proof fn no_moment_is_counted_twice(account: Account, moment: Moment) {
  claim account.spans.count(span => covers(span, moment)) <= 1
}

// The moment is counted under this incident, or will be unless the customer is handed over first.
pub spec fn Account.is_under(self, moment: Moment, id: IncidentId) -> Bool {
  is_charged(@spans, moment, id) or (@incident == id and @counted_to <= moment)
}

pub spec fn Account.is_out_at(self, moment: Moment) -> Bool {
  is_counted(@spans, moment) or (@incident is not none and @counted_to <= moment)
}

// No span overlaps another, or goes on past `end`.
spec fn is_in_order(spans: [Span], end: Moment) -> Bool {
  (every span in spans { span.to <= end })
    and every j in 0..spans.size, i in 0..j { spans[i].to <= spans[j].from }
}

spec fn covers(span: Span, moment: Moment) -> Bool { span.from <= moment < span.to }

spec fn is_counted(spans: [Span], moment: Moment) -> Bool {
  any span in spans { covers(span, moment) }
}

pub spec fn is_charged(spans: [Span], moment: Moment, id: IncidentId) -> Bool {
  any span in spans { covers(span, moment) and span.incident == id }
}

spec fn share_of(spans: [Span], id: IncidentId) -> Int {
  spans.sum(span => if span.incident == id { span.seconds() } else { 0 })
}
