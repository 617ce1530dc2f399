#!/bin/sh
# The example gives the plans that the README shows. Each run takes well over a thousand solutions.
set -eu

example="$(dirname "$0")/../examples/klippviken.harbor"
"$PROGRAM" "$example" --budget 50 > report

cat > expected <<END
arm-54 + arm-260, 45.4 m: 11 of 11 calm
west-mole + island, 44.0 m: 9 of 11 calm
island + arm-108, 26.0 m: 8 of 11 calm
arm-54, 22.7 m: 7 of 11 calm
west-mole, 20.0 m: 5 of 11 calm
arm-212, 11.4 m: 4 of 11 calm
Recommended: arm-54 from 26,19 to 33,12 reflects 0.4, 22.7 m
Recommended: arm-260 from 47,18 to 40,11 reflects 0.4, 22.7 m
Length: 45.4 m of 50 m
Calm berths: 11 of 11, up from 3
Close to the limit: C D E
END
sed -n '/^Plans within 50 m, best first$/,$p' report \
  | grep -E ' of 11 calm$|^[A-Za-z ]+: ' | diff expected -

# A smaller budget calms as many berths with a shorter plan.
"$PROGRAM" "$example" --budget 46 > report
cat > expected <<END
Length: 44.5 m of 46 m
Calm berths: 11 of 11, up from 3
END
grep -E '^(Length|Calm berths): ' report | diff expected -
