#!/bin/sh
# Runs the built program on a square harbor of 301 by 301 cells. The harbor and its seas are their
# own mirror images, so its west and east berths have to get the same waves.
set -eu

cat > large.harbor <<END
cell 1
depth 5
limit 0.1
passage 12
shore # reflects 0.8
sea southwest period 4 from 205 height 0.3
sea southeast period 4 from 155 height 0.3
breakwater shield from 90,300 to 210,300 reflects 0.2
breakwater plug from 131,280 to 169,280 reflects 0.2
map
END
awk 'BEGIN {
  for (row = 0; row <= 300; row++) {
    line = ""
    for (column = 0; column <= 300; column++) {
      is_side = row <= 280 && (column == 0 || column == 300)
      is_front = row == 280 && (column < 120 || column > 180)
      is_berth = row == 60 && (column == 50 || column == 250)
      line = line (row == 0 || is_side || is_front ? "#" : is_berth ? "B" : ".")
    }
    print line
  }
}' >> large.harbor

"$PROGRAM" large.harbor > report

fail() { echo "$1"; grep -v '^ *[0-9]' report; exit 1; }
height_today() { awk -v berth="$1" '$1 == berth { print $2 }' report; }

[ -n "$(height_today B-1)" ] || fail "berth B-1 isn't listed"
[ "$(height_today B-1)" = "$(height_today B-2)" ] || fail "the mirrored berths differ"
grep -q '^plug .*ruled out, cuts off B-1 B-2$' report || fail "gaps of 11 m were let through"
grep -q '^Recommended: shield ' report || fail "the shield isn't recommended"

# The shield covers 121 cells, so it's a whole budget of 121 m.
"$PROGRAM" large.harbor --budget 121 > report
grep -q '^Length: 121.0 m of 121 m$' report || fail "the shield isn't planned"
