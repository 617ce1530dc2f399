#!/bin/sh
# With a limit of 0.5 m, every berth in the example is calm today. A budget mustn't add much time.
set -eu

sed 's/^limit .*/limit 0.5/' "$(dirname "$0")/../examples/klippviken.harbor" > calm.harbor

# Prints a run's processor time in milliseconds, which other work on the machine barely changes.
time_taken() {
  ("$PROGRAM" calm.harbor "$@" > report; times) > spent
  grep -q '^No breakwater is needed' report || { tail -n 3 report >&2; exit 1; }
  awk -F '[ms]' 'NR == 2 { printf "%d\n", ($1 * 60 + $2) * 1000 }' spent
}

plain=$(time_taken)
planned=$(time_taken --budget 100)
[ "$planned" -le $((3 * plain)) ] || { echo "$planned ms with a budget, $plain without"; exit 1; }
