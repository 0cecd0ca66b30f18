#!/usr/bin/env python3
"""Checks what takes too long for the gate. Run it in an empty folder, with the built program's path
in PROGRAM."""
import sys
from pathlib import Path

sys.path.append(str(Path(__file__).resolve().parent.parent / "test"))
from studies import *

DEFAULT_SECONDS = 10

# Each of twenty caps has its trades of identical feeders taken out after the time limit.
study = with_standard_rows(seasonal_study(10_000, 200, 12), 20)
caps = [*range(1_000, 4_800, 200), 1_000_000]
for seconds in (1, DEFAULT_SECONDS):
    _, output = outputs_before_and_after(study, seconds, 16, caps)
    deviation = checked_comparison(study, caps, output)[caps[-1]]
    print(f"10000 feeders with 20 rows of demand, twenty caps, {seconds} s: {deviation} kW")
