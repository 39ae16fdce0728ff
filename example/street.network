substation north
fuse F1 north ash
customers ash ann bo cy
