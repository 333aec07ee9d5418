#!/usr/bin/env python3
"""Plans and summarizes a thousand range rows on 120,000 samples, in several shapes."""
import subprocess
import time

from sheets import PROGRAM, labels, write_sheet

SAMPLES = 120_000
ROWS = 1000
HEADER = "investigator sample stations depths_m container except analysis volume_ml"


def write_log(per_station):
    """Each sample has its own bottle. Stations count from A0, and each one's depths from 0."""
    write_sheet("bottles", "sample station bottle depth_m bottle_ml container", [
        (sample, f"A{n // per_station}", n % per_station, n % per_station, 1000, "vial")
        for n, sample in enumerate(samples)
    ])


def run(command, shape, exit_code):
    start = time.monotonic()
    result = subprocess.run([PROGRAM, command, "."], capture_output=True, text=True, timeout=120)
    print(f"{shape}: {command} took {time.monotonic() - start:.1f} s")
    assert result.returncode == exit_code, result.stderr[-2000:]
    return result


def check(shape, per_station, cells):
    """Row n has the stations and depths `cells(n)`, which leave it the nth 120 samples."""
    write_log(per_station)
    write_sheet("requests", HEADER, [("Ann", "", *cells(n), "", "", "DIC", 1 + n) for n in range(ROWS)])
    shown = run("plan", shape, 3)
    assert [line.split()[:3] for line in shown.stdout.split("\n\n")[0].splitlines()[1:]] == [
        [sample, "DIC", str(1 + n // 120)] for n, sample in enumerate(samples[:-2])
    ]
    assert [line.split(":")[2] for line in shown.stderr.splitlines()] == ["1001", "1001"]

    last = (SAMPLES - 1) // per_station
    short_at = f"A{last} (2)" if per_station > 1 else f"A{last - 1} (1); A{last} (1)"
    summary = run("summary", shape, 3).stdout.splitlines()[1:]
    assert [line.split(None, 4) for line in summary] == [["Ann", "DIC", "120000", "119998", short_at]]


samples = list(labels(SAMPLES))
write_sheet("analyses", "analysis destructive", [("DIC", "yes")])
write_sheet("labs", "lab email capacity analyses", [("Kiel", "k@kiel.test", SAMPLES - 2, "DIC")])

check("a few stations each", 24, lambda n: (f"A{5 * n}..A{5 * n + 4}", ""))
check("a station for each sample", 1, lambda n: (f"A{120 * n}..A{120 * n + 119}", ""))
check("long lists of depths", SAMPLES,
      lambda n: ("all", ";".join(f"{120 * n + 5 * k}..{120 * n + 5 * k + 4}" for k in range(24))))
check("long lists of stations", 1,
      lambda n: (";".join(f"A{120 * n + 5 * k}..A{120 * n + 5 * k + 4}" for k in range(24)), ""))
check("each row covers those before it", 24, lambda n: (f"A0..A{5 * n + 4}", ""))

# Every row matches every sample, so all but the first are bad.
write_sheet("requests", HEADER, [("Ann", "", "all", "", "", "", "DIC", 5)] * ROWS)
assert run("plan", "repeated rows", 1).stderr.count("has already asked") == ROWS - 1
