#   north -B1- a -S1- b -S2- c -T1- d -B2- south
#              |      |      |      |
#              F1     F2     F3     F4
#              |      |      |      |
#             ash   beech  cedar   dale
substation north
substation south

breaker B1 north a
switch  S1 a b
switch  S2 b c
switch  T1 c d open
breaker B2 south d

fuse F1 a ash
fuse F2 b beech
fuse F3 c cedar
fuse F4 d dale

customers ash   ann abe
customers beech bea bob
customers cedar cat cyd
customers dale  dan dot
