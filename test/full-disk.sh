#!/bin/sh
# A report that couldn't be written mustn't look like a success.
set -eu

[ -c /dev/full ] || { echo "there's no device that acts as a full disk" > "$SKIP_FILE"; exit 0; }

cat > small.harbor <<END
cell 1
depth 5
limit 0.1
passage 1
sea swell period 6 from 180 height 0.3
map
.A.
END

status=0
"$PROGRAM" small.harbor > /dev/full 2> complaint || status=$?
[ "$status" = 3 ] || { echo "it exited with $status"; exit 1; }
grep -q '^calm-berths: the output is incomplete' complaint || { cat complaint; exit 1; }
