#!/usr/bin/env python3
"""Mails a large, oversubscribed cruise through a real socket, edits it, and mails it again.

The rules are then checked on the attachments that arrived, as a mail program would decode them.
"""
import collections
import csv
import email
import email.policy
import io
import os
import random
import socketserver
import subprocess
import sys
import threading

from sheets import PROGRAM, labels, write_sheet

STATIONS = int(sys.argv[1]) if len(sys.argv) > 1 else 100
BOTTLES_PER_STATION = 300
BOTTLE_ML = 1000
received = []


class Relay(socketserver.StreamRequestHandler):
    def handle(self):
        self.wfile.write(b"220 relay\r\n")
        recipients = []
        for line in self.rfile:
            if line.startswith(b"RCPT"):
                recipients.append(line.decode().split("<")[1].split(">")[0])
            if line.startswith(b"DATA"):
                self.wfile.write(b"354 go on\r\n")
                lines = iter(self.rfile.readline, b".\r\n")
                received.append((recipients, b"".join(each.removeprefix(b".") for each in lines)))
            if line.startswith(b"QUIT"):
                return
            self.wfile.write(b"250 ok\r\n")


def run_send(requests, *options):
    write_sheet("cruise/requests", "investigator sample analysis volume_ml", requests)
    return subprocess.run(
        [PROGRAM, *"send cruise --cruise AT42 --from chief@ship.test --partial".split(), *options],
        env={**os.environ, "SMTP": f"127.0.0.1:{relay.server_address[1]}"},
        capture_output=True,
        text=True,
        timeout=300,
    )


def send(requests):
    """Returns the number of requests that were reported as unmet."""
    result = run_send(requests, "--no-tls")
    assert result.returncode == 0, result.stderr[-2000:]
    return result.stderr.count(" is unmet: ")


rng = random.Random(1)
destructive = {f"analysis {n}": n % 2 == 0 for n in range(16)}
analyses = list(destructive)
bottle_count = STATIONS * BOTTLES_PER_STATION
labs = {f"lab{n}@shore.test": (bottle_count // 25, rng.sample(analyses, 4)) for n in range(40)}
log = {}
for n, sample in enumerate(labels(2 * bottle_count)):
    station, bottle = divmod(n // 2, BOTTLES_PER_STATION)
    log[sample] = (str(station), str(bottle), str(10 * bottle))
samples = list(log)
requests = [
    (f"PI {n}", rng.choice(samples), rng.choice(analyses), rng.randint(50, 400))
    for n in range(4 * bottle_count)
]

os.mkdir("cruise")
write_sheet("cruise/analyses", "analysis destructive",
            [(name, "yes" if destructive[name] else "no") for name in analyses])
write_sheet("cruise/labs", "lab email capacity analyses",
            [(lab.split("@")[0], lab, room, ";".join(names)) for lab, (room, names) in labs.items()])
write_sheet("cruise/bottles", "sample station bottle depth_m bottle_ml container",
            [(sample, *place, BOTTLE_ML, "vial") for sample, place in log.items()])

with socketserver.TCPServer(("127.0.0.1", 0), Relay) as relay:
    threading.Thread(target=relay.serve_forever, daemon=True).start()

    # This relay offers no TLS, so without --no-tls it gets nothing, and nothing is promised.
    assert run_send(requests[:10]).returncode == 4
    assert not received and not os.path.exists("cruise/mailed.json")

    send(requests[len(requests) * 3 // 4:])
    unmet = send(requests)  # The new requests come first, and compete with what has been mailed.
    mail_count = len(received)
    assert send(requests) == unmet and len(received) == mail_count, "a repeat sent something"
    relay.shutdown()

# With the last cell left off every request, one run reports them all.
write_sheet("cruise/requests", "investigator sample analysis volume_ml lab", requests)
refused = subprocess.run([PROGRAM, "plan", "cruise"], capture_output=True, text=True, timeout=300)
assert refused.returncode == 1 and refused.stdout == ""
assert refused.stderr.splitlines() == [
    f"manifests: requests.csv:{line}: a row has a different number of cells than the header"
    for line in range(2, len(requests) + 2)
]

# A lab may have acted on any manifest that it was sent, so all of them count.
told = set()
for [lab], data in received:
    [attachment] = email.message_from_bytes(data, policy=email.policy.default).iter_attachments()
    assert attachment.get_filename() == "manifest.csv"
    for row in csv.DictReader(io.StringIO(attachment.get_content().removeprefix("\ufeff"))):
        assert (row["station"], row["bottle"], row["depth_m"]) == log[row["sample"]]
        told.add((lab, row["investigator"], row["sample"], row["analysis"], int(row["volume_ml"])))

assert {entry[1:] for entry in told} <= set(requests)
assert len(told) + unmet == len(requests) and len(told) > bottle_count and unmet > 0

drawn, shipped, destroyers = collections.Counter(), collections.defaultdict(set), {}
for lab, _, sample, analysis, volume in told:
    assert analysis in labs[lab][1]
    assert not destructive[analysis] or destroyers.setdefault(sample, lab) == lab
    drawn[log[sample]] += volume
    shipped[lab].add(sample)
assert max(drawn.values()) <= BOTTLE_ML
assert all(len(shipped[lab]) <= room for lab, (room, _) in labs.items())
print(f"{len(told)} assigned, {unmet} unmet, {mail_count} mails")
