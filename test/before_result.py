#!/usr/bin/env python3
"""Opens a data folder whose count was completed before there was a result sheet."""
import subprocess
from pathlib import Path

from harness import Client, serving

SHEET = """\
RESULT: Executive, 2 seats
Papers: 17, 16 valid, 1 rejected. Quota: 6.

Candidate      Round 1  Round 2  Round 3
Ann               8.00     6.00     6.00  elected in round 1
Bob               3.00     4.25     6.25  elected in round 3
Cy                3.00     3.50     3.50  not elected
Di                2.00     2.00     0.00  excluded in round 3
Exhausted         0.00     0.25     0.25
Rounding loss     0.00     0.00     0.00
Valid vote       16.00    16.00    16.00

The count is complete. Elected: Ann and Bob.
"""

subprocess.run(["tar", "-xzf", Path(__file__).with_name("before_result.tar.gz")], check=True)
with serving("."):
    indented = "".join(f"  {line}\n" for line in SHEET.splitlines())
    assert Client().ask("RESULT") == f"{indented}OK result after 3 rounds\n"
