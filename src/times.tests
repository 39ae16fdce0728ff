fn stamp(n: Int) -> Stamp { Stamp { at: Moment.from_seconds(n / 2), report: n } }

// Time n is in the set if bit n is 1.
fn times_of(bits: Int) -> Times {
  var times = Times()
  for n in 0..6 {
    if ((bits >> n) & 1) == 1 { times = times.union(Times.between(stamp(n), stamp(n + 1))) }
  }

  times
}

fn bits_of(times: Times) -> Int {
  List.filled_by(7, n => if times.has(stamp(n)) { 1 << n } else { 0 }).sum()
}

test "sets of times combine as bits do" {
  for one in 0..64 {
    for other in 0..64 {
      expect bits_of(times_of(one).union(times_of(other))) == (one | other)
      expect bits_of(times_of(one).without(times_of(other))) == (one & ~other)
    }
  }
}
