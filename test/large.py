#!/usr/bin/env python3
"""Runs the built program on a manual of 2,000 joints, and on a flange of 3,000 bolts."""
import json
import math
import os
import re
import subprocess
from pathlib import Path

example = json.loads((Path(__file__).parent.parent / "examples/conveyor.json").read_text())
bracket = example["joints"][0]


def report_for(joints):
    source = json.dumps({**example, "joints": joints})
    command = [os.environ["PROGRAM"]]
    run = subprocess.run(command, input=source, capture_output=True, encoding="utf-8", timeout=120)
    assert run.returncode == 0, run.stderr
    return run.stdout


manual = report_for([{**bracket, "name": f"Joint {n}"} for n in range(2000)])
assert len(re.findall(r"^Joint \d+: 32 N·m$", manual, re.M)) == 2000

count = 3000
angles = [math.tau * n / count for n in range(count)]
bolts = [
    {"name": f"B{n}", "x_mm": 10_000 * math.cos(angle), "y_mm": 10_000 * math.sin(angle)}
    for n, angle in enumerate(angles)
]
loads = [{"name": f"Wind {n}", "force_n": [5000 * n, 0, 0], "at_mm": [0, 0, 30_000]} for n in range(100)]
flange = report_for([{**bracket, "bolts": bolts, "loads": loads}])
rounds = re.findall(r"^    Round .*\n((?:      .*\n)+)", flange, re.M)
assert len(rounds) >= 3
for listed in rounds:
    assert sorted(re.findall(r"B\d+", listed)) == sorted(bolt["name"] for bolt in bolts)
