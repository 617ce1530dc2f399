#!/bin/sh
# A wide passage mustn't make a run take much longer. Each of these needs a few seconds at most.
set -eu
ulimit -t 30

# check SHAPE COLUMNS ROWS PASSAGE: an `open` map is all water, and a `pond` has a wall around it.
# The berth covers up to 80 by 80 cells in the middle.
check() {
  cat > wide.harbor <<END
cell 1
depth 5
limit 0.1
passage $4
shore # reflects 0.8
sea swell period 6 from 180 height 0.3
map
END
  awk -v shape="$1" -v columns="$2" -v rows="$3" 'BEGIN {
    for (row = 1; row <= rows; row++) {
      line = ""
      for (column = 1; column <= columns; column++) {
        is_edge = row == 1 || row == rows || column == 1 || column == columns
        is_berth = (row - rows / 2) ^ 2 < 1600 && (column - columns / 2) ^ 2 < 1600
        line = line (shape == "pond" && is_edge ? "#" : is_berth ? "A" : ".")
      }
      print line
    }
  }' >> wide.harbor

  status=0
  "$PROGRAM" wide.harbor > printed 2>&1 || status=$?
  case $1 in
    open) [ "$status" = 0 ] && grep -q '^Calm berths today: 0 of 1' printed ;;
    pond) [ "$status" = 1 ] && grep -q 'even today, no passage .* berths: A$' printed ;;
  esac || { echo "$*: it exited with $status"; tail -n 3 printed; exit 1; }
}

for share in 10 2 1; do
  check open 300 300 $((300 / share))
  check open 700 1 $((700 / share))
  check open 1 700 $((700 / share))
  check pond 500 500 $((500 / share))
done
