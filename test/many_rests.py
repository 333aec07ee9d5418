#!/usr/bin/env python3
"""Asks for the rest of 60,000 bottles, after 120,000 numbered requests that crowd 40 labs."""
import collections
import random
import subprocess
import sys
import time

from sheets import PROGRAM, labels, write_sheet

BOTTLES = int(sys.argv[1]) if len(sys.argv) > 1 else 60_000
BOTTLE_ML = 1000
HEADER = "investigator sample stations depths_m container except analysis volume_ml"


def plan(requests):
    """Returns each met request's sample, analysis, volume and investigator."""
    write_sheet("requests", HEADER, requests)
    start = time.monotonic()
    result = subprocess.run([PROGRAM, "plan", "."], capture_output=True, text=True, timeout=300)
    print(f"{len(requests)} rows took {time.monotonic() - start:.1f} s")
    assert result.returncode == 3, result.stderr[-2000:]
    return {tuple(line.split()[:4]) for line in result.stdout.split("\n\n")[0].splitlines()[1:]}


rng = random.Random(1)
analyses = [f"a{n}" for n in range(16)]
samples = list(labels(2 * BOTTLES))
bottle_of = {sample: n // 2 for n, sample in enumerate(samples)}
write_sheet("analyses", "analysis destructive",
            [(name, "no" if n % 2 else "yes") for n, name in enumerate(analyses)])
write_sheet("bottles", "sample station bottle depth_m bottle_ml container", [
    (sample, n // 48, n // 2 % 24, 5, BOTTLE_ML, "carboy" if n % 2 else "vial")
    for n, sample in enumerate(samples)
])
accepted = [";".join(rng.sample(analyses, 4)) for _ in range(40)]
numbered = [
    (f"PI{n}", rng.choice(samples), "", "", "", "", rng.choice(analyses), 100 * rng.randint(1, 5))
    for n in range(2 * BOTTLES)
]

# The labs are filled first by the numbered requests, and then only by the rests.
for capacity in (BOTTLES // 30, BOTTLES // 20):
    write_sheet("labs", "lab email capacity analyses",
                [(f"lab{n}", "lab@shore.test", capacity, names) for n, names in enumerate(accepted)])
    alone = plan(numbered)
    met = plan([("Reyes", "", "all", "", "carboy", "", "a0", "rest"), *numbered])
    assert alone <= met, "a rest cost a numbered request its place"

    drawn = collections.Counter()
    for sample, _, volume, _ in met:
        drawn[bottle_of[sample]] += int(volume)
    emptied = [bottle_of[sample] for sample, _, _, investigator in met if investigator == "Reyes"]
    assert emptied and all(drawn[bottle] == BOTTLE_ML for bottle in emptied)
    assert max(drawn.values()) <= BOTTLE_ML
    print(f"{len(emptied)} rests, and {len(met) - len(emptied) - len(alone)} more numbered requests")
