#!/bin/sh
# With C, D and E as day berths, the example gives the shorter plan that the README shows.
set -eu

{ echo 'day C D E'; cat "$(dirname "$0")/../examples/klippviken.harbor"; } > day.harbor
"$PROGRAM" day.harbor --budget 50 > report

cat > expected <<END
Day berths, not counted: C D E
Recommended: island from 27,25 to 38,25 reflects 0.4, 24.0 m
Recommended: arm-108 from 8,14 to 8,14 reflects 0.4, 2.0 m
Length: 26.0 m of 50 m
Calm berths: 8 of 8, up from 3
Close to the limit: H J K
END
{ grep '^Day berths' report; sed -n '/^Recommended: /,$p' report; } | diff expected -
