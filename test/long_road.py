#!/usr/bin/env python3
"""Checks and rehearses a road that's far longer than the several kilometers of a usual job."""
import json
import os
import subprocess
import sys

km = int(sys.argv[1]) if sys.argv[1:] else 20
fleet = {"grader": 4, "tipper": 12, "bowser": 3, "roller": 4}
machines = [machine for machine, count in fleet.items() for _ in range(count)]


def places(name, every, **more):
    return [{"name": f"{name} {at}", "km": at, **more} for at in range(0, km + 1, every)]


road = {
    "name": "Long road",
    "supervisor": "+254700",
    "stretches": [{"from_km": i / 2, "to_km": (i + 1) / 2, "loads": 40} for i in range(km * 2)],
    "junctions": places("Junction", 10),
    "villages": places("Village", 3),
    "pits": places("Pit", 5, loads=450),
    "water_points": places("Dam", 4),
    "crews": [
        {"name": f"C{i}", "machine": machine, "phone": f"+25471{i}", "km": 0}
        for i, machine in enumerate(machines)
    ],
}
program = os.environ["PROGRAM"]


def expect_finished():
    with open("road.json", "w") as file:
        json.dump(road, file)

    subprocess.run([program, "check", "road.json"], check=True)
    output = subprocess.check_output([program, "rehearse", "road.json"], text=True)
    assert f"Long road: {km * 2} of {km * 2} stretches finished\n" in output
    assert f"{km * 80:,} loads drawn: {km * 80:,} spread, 0 stockpiled, 0 unaccounted for\n" in output


expect_finished()

# The same road as a dead end, which can only be worked one side at a time.
del road["junctions"][1:]
for stretch in road["stretches"]:
    stretch["half_width"] = True
expect_finished()

# And with lunch so early that every watering has to wait for the afternoon.
road["hours"] = {"lunch": {"start": 8, "end": 9}}
expect_finished()
