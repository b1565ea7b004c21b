#!/bin/sh
# A full box in which every batch is checked, and 2% of the papers differ.
exec python3 "$(dirname "$0")/election.py" 1000000 8 3 20
