#!/bin/sh
# The largest election that the limits allow: a million papers, each ranking 100 candidates. It's
# run with no checks, with 2% of the papers differing, and with every ranking differing. Run it in
# an empty folder, with the built server in PROGRAM and a free port in PORT.
set -e
for slips in "" 20 999; do
  python3 "$(dirname "$0")/../test/election.py" 1000000 100 50 $slips
  rm -r data
done
