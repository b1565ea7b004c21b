#!/bin/sh
# The largest election that the limits allow: a million papers, each ranking 100 candidates. Run it
# in an empty folder, with the built server in PROGRAM and a free port in PORT.
set -e
python3 "$(dirname "$0")/../test/election.py" 1000000 100 50
