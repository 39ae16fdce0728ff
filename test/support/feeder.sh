# Sourced by the scripts that draw a large network.

# feeder NUMBER SUPPLY LATERALS CUSTOMERS
#
# Prints a feeder that hangs on the section SUPPLY, with that many customers on each lateral. Every
# name has the feeder's number in it. This is feeder 7, whose first customers are c7.0.0 and c7.0.1:
#
#   SUPPLY -B7- t7.0 -S7.1- t7.1 -S7.2- t7.2 ...
#                |           |           |
#               F7.0        F7.1        F7.2
#                |           |           |
#               l7.0        l7.1        l7.2
feeder() {
  awk -v f="$1" -v supply="$2" -v laterals="$3" -v customers="$4" 'BEGIN {
    print "breaker B" f, supply, "t" f ".0"
    for (l = 0; l < laterals; l++) {
      if (l) print "switch S" f "." l, "t" f "." (l - 1), "t" f "." l
      print "fuse F" f "." l, "t" f "." l, "l" f "." l
      line = "customers l" f "." l
      for (c = 0; c < customers; c++) line = line " c" f "." l "." c
      print line
    }
  }'
}
