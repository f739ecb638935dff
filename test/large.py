#!/usr/bin/env python3
"""Runs the built program on manuals of 2,000 joints, and on a flange and a row of 3,000 bolts."""
import json
import math
import os
import re
import subprocess
from pathlib import Path

example = json.loads((Path(__file__).parent.parent / "examples/conveyor.json").read_text())
bracket = example["joints"][0]


def report_for(joints, **lists):
    source = json.dumps({**example, **lists, "joints": joints})
    command = [os.environ["PROGRAM"]]
    run = subprocess.run(command, input=source, capture_output=True, encoding="utf-8", timeout=120)
    assert run.returncode == 0, run.stderr
    return run.stdout


manual = report_for([{**bracket, "name": f"Joint {n}"} for n in range(2000)])
assert len(re.findall(r"^Joint \d+: 32 N·m$", manual, re.M)) == 2000

# Each joint has its own fastener, with a house torque from 1 to 50 N·m. Only 23 to 40 pass.
chart = {f"M10 {n}": 1 + n % 50 for n in range(2000)}
fasteners = [
    {**example["fasteners"][1], "name": name, "house_torque": {"value": value, "unit": "nm"}}
    for name, value in chart.items()
]
manual = report_for([{**bracket, "name": name, "fastener": name} for name in chart], fasteners=fasteners)
assert re.findall(r"^M10 \d+: (.*)$", manual, re.M) == [
    f"{value} N·m (house torque)" if 23 <= value <= 40 else "32 N·m" for value in chart.values()
]
assert re.findall(r"^  The house torque isn't used: it's too (\w+)", manual, re.M) == [
    "low" if value < 23 else "high" for value in chart.values() if not 23 <= value <= 40
]

count = 3000
angles = [math.tau * n / count for n in range(count)]
bolts = [
    {"name": f"B{n}", "x_mm": 10_000 * math.cos(angle), "y_mm": 10_000 * math.sin(angle)}
    for n, angle in enumerate(angles)
]
loads = [{"name": f"Wind {n}", "force_n": [5000 * n, 0, 0], "at_mm": [0, 0, 30_000]} for n in range(100)]
flange = report_for([{**bracket, "bolts": bolts, "loads": loads}])
rounds = re.findall(r"^    Round .*\n((?:      .*\n)+)", flange, re.M)
assert len(rounds) >= 3
for listed in rounds:
    assert sorted(re.findall(r"B\d+", listed)) == sorted(bolt["name"] for bolt in bolts)

order = [int(number) for number in re.findall(r"B(\d+)", rounds[0])]
assert order[::4][:4] == [0, 375, 187, 562]
for at in range(0, count, 4):
    assert [bolt - order[at] for bolt in order[at : at + 4]] == [0, 1500, 750, 2250]

# The row's face is a circle of 100 corners, and each load tips it by 1.2 * 3,000 N·m.
row = [{"name": f"B{n}", "x_mm": 20 * (n - count // 2), "y_mm": 0} for n in range(count)]
face = [[1e6 * math.cos(angle), 1e6 * math.sin(angle)] for angle in angles[:: count // 100]]
loads = [{"name": f"Tip {n}", "moment_nm": [3000 * (-1) ** n, 0, 0]} for n in range(100)]
rail = report_for([{**bracket, "bolts": row, "face_mm": face, "loads": loads}])
heels = re.findall(r"^    (Tip \d+) +333019.1 mm +11 N$", rail, re.M)
assert heels == [load["name"] for load in loads]
