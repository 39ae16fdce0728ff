// A set of times, so that one search of the network can answer for all of them at once.
import ./stamp { Stamp }

// It includes `from` and not `until`.
pub data Period { from: Stamp, until: Stamp } where from < until

pub type Times { pub readonly periods: List<Period> = [] }
  claim is_in_order(@periods)

pub fn Times.new() -> Times { Times {} }

pub fn Times.between(from: Stamp, until: Stamp) -> Times {
  claim every time: Stamp { result.holds(time) == (from <= time < until) }

  if from < until { Times { periods: [Period { from, until }] } } else { Times() }
}

pub fn Times.is_empty(self) -> Bool { @periods.is_empty() }

pub fn Times.has(self, time: Stamp) -> Bool {
  claim result == @holds(time)

  @periods.any(period => period.from <= time < period.until)
}

// Adds a period that comes after all the others.
pub fn Times.push(edit self, period: Period) {
  proved require @ends_by(period.from)

  claim @ends_by(period.until)
  claim every time: Stamp {
    @holds(time) == ((old self).holds(time) or period.from <= time < period.until)
  }

  @periods.push(period)
}

pub fn Times.without(self, other: Times) -> Times {
  claim every time: Stamp {
    result.holds(time) == (@holds(time) and not other.holds(time))
  }

  if other.is_empty() { return self }

  var rest = Times(), next = 0
  for at, period in @periods {
    // The cuts before `next` can't touch any period that's still to do.
    invariant 0 <= next <= other.periods.size
    invariant every later in @periods[at..] {
      rest.ends_by(later.from) and every cut in other.periods[..next] { cut.until <= later.from }
    }

    // The periods so far are done.
    invariant every time: Stamp {
      rest.holds(time) == (covers(@periods[..at], time) and not other.holds(time))
    }

    spec earlier = rest
    var from = period.from
    while other.periods.get(next) is some(cut) and cut.until < period.until {
      invariant 0 <= next <= other.periods.size and period.from <= from < period.until
      invariant rest.ends_by(from) and every done in other.periods[..next] { done.until <= from }
      invariant every time: Stamp {
        rest.holds(time)
          == (earlier.holds(time) or (period.from <= time < from and not other.holds(time)))
      }

      if from < cut.from { rest.push(Period { from, until: cut.from }) }
      from = max(from, cut.until)
      next += 1
    }

    until = min(period.until, other.periods.get(next)?.from else period.until)
    if from < until { rest.push(Period { from, until }) }
  }

  rest
}

pub fn Times.union(self, take other: Times) -> Times {
  claim every time: Stamp { result.holds(time) == (@holds(time) or other.holds(time)) }

  last = @periods.last() else return other
  other_last = other.periods.last() else return self
  whole =
    Times.between(min(@periods[0].from, other.periods[0].from), max(last.until, other_last.until))
  whole.without(whole.without(self).without(other))
}

pub spec fn Times.holds(self, time: Stamp) -> Bool { covers(@periods, time) }

pub spec fn Times.ends_by(self, end: Stamp) -> Bool {
  every period in @periods { period.until <= end }
}

pub spec fn covers(periods: [Period], time: Stamp) -> Bool {
  any period in periods { period.from <= time < period.until }
}

spec fn is_in_order(periods: [Period]) -> Bool {
  every j in 0..periods.size, i in 0..j { periods[i].until <= periods[j].from }
}
