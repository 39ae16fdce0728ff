// The network files that the command's tests replay.

// The file has a picture of it.
pub const example_town: [u8] = embed "../../example/town.network"

// On the example town and on the ring, an outage of S1 would explain all of these.
pub const calls_behind_s1 = "08:00 call cat, 08:02 call cyd, 08:04 call bea"

pub const one_fuse = """
  substation north
  fuse F1 north ash
  switch T1 north ash open
  customers ash ann bo cy

  """

pub const short_ring = """
  substation north
  fuse F1 north ash
  switch S1 ash elm
  switch T1 north elm open
  customers ash ann
  customers elm bo

  """

// The example town's north feeder, with a tie from its far end back to its start.
pub const ring = """
  substation north
  breaker B1 north a
  switch S1 a b
  switch S2 b c
  switch T1 c a open
  fuse F1 a ash
  fuse F2 b beech
  fuse F3 c cedar
  customers ash ann abe
  customers beech bea bob
  customers cedar cat cyd
  """

// T1 lacks the word `open`.
pub const closed_tie = """
  substation north
  breaker B1 north a
  breaker B2 north b
  switch T1 a b
  fuse F1 a ash
  customers ash ann

  """

// Closing T1 puts B1 in a loop.
pub const bypassed_breaker = """
  substation north
  breaker B1 north a
  switch T1 north a open
  fuse F1 a b
  fuse F2 b c
  customers b bea
  customers c cat
  """

// bea and cat are fed from south, and can be moved to B1.
pub const two_supplies = """
  substation north
  substation south
  breaker B1 north a
  switch S1 a m open
  switch T1 south m
  fuse F1 m b
  fuse F2 b c
  customers a amy ann abe al
  customers b bea
  customers c cat
  """

// cat is fed from south and bea from B1, and each can be moved to the other's supply.
pub const crossed_supplies = """
  substation north
  substation south
  breaker B1 north a
  switch S1 a m open
  switch T1 south m
  fuse F1 m k
  fuse F2 k c
  switch S2 a b
  switch T2 k b open
  customers a amy ann abe
  customers b bea
  customers c cat
  """

// Closing S2 makes a loop behind F1.
pub const parallel_switches = """
  substation north
  fuse F1 north a
  fuse F2 a b
  switch S1 a c
  switch S2 a c open
  customers b bea
  customers c cat
  """

pub const sparse_line = """
  substation north
  breaker B1 north a
  switch S1 a b
  switch S2 b c
  switch S3 c d
  customers a ann
  customers b bea
  customers c cat
  customers d dan
  """

pub const tied_fuses = """
  substation north
  fuse F1 north ash
  fuse F2 north elm
  switch T1 elm ash open
  customers ash ann abe
  customers elm eve eli
  """
