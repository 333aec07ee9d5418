#!/usr/bin/env python3
"""Plans cruises whose labs are full before the last requests, so that those need trades."""
import subprocess

from sheets import PROGRAM, labels, write_sheet


def unmet_lines(lab_count, capacity, salinity_step):
    """Every lab does nutrients, which fill them all, and the first half also do salinity."""
    samples = list(labels(lab_count * capacity))
    write_sheet("analyses", "analysis destructive", [("nutrients", "yes"), ("salinity", "no")])
    write_sheet("labs", "lab email capacity analyses", [
        (f"lab{n}", "lab@shore.test", capacity,
         "nutrients;salinity" if n < lab_count // 2 else "nutrients")
        for n in range(lab_count)
    ])
    write_sheet("bottles", "sample station bottle depth_m bottle_ml container",
                [(sample, 1, n, 5, 1000, "vial") for n, sample in enumerate(samples)])
    write_sheet("requests", "investigator sample analysis volume_ml",
                [("Ann", sample, "nutrients", 50) for sample in samples]
                + [("Bo", sample, "salinity", 200) for sample in samples[::salinity_step]])

    result = subprocess.run([PROGRAM, "plan", "."], capture_output=True, text=True, timeout=300)
    assert result.returncode == (3 if result.stderr else 0), result.stderr[-2000:]
    return [int(line.split(":")[2]) for line in result.stderr.splitlines()]


unmet = unmet_lines(lab_count=2, capacity=480, salinity_step=2)
assert not unmet, f"{len(unmet)} unmet"
assert not unmet_lines(lab_count=40, capacity=1500, salinity_step=2)

# There's room for only half of these, so the later half each look for a trade and find none.
assert unmet_lines(lab_count=40, capacity=1500, salinity_step=1) == list(range(90002, 120002))
