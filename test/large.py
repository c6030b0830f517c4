#!/usr/bin/env python3
# Surveys two years of five-minute recordings, as sparse files, with the built program.
import datetime
import json
import os
import subprocess

FILES, SECONDS, DAY = 730 * 288, 300, 288
LOST, SHORT, CHANGE = 10 * DAY, 20 * DAY, 400 * DAY

for number in range(FILES):
    if number == LOST:
        continue
    start = datetime.datetime(2025, 1, 1) + datetime.timedelta(seconds=number * SECONDS)
    folder = start.strftime("post/ANMO/%Y/%j")
    if number % DAY in (0, 1):
        os.makedirs(folder, exist_ok=True)
    rate = 400 if number < CHANGE else 1200
    with open(start.strftime(folder + "/%Y%m%dT%H%M%S.raw"), "wb") as file:
        file.truncate(512 + rate * SECONDS - (40_002 if number == SHORT else 0))

command = [os.environ["PROGRAM"], "post", "--sample-size", "4"]
[station] = json.loads(subprocess.check_output(command + ["--json"]))["stations"]
assert station["recordings"] == FILES - 1

setups = [period["setups"][0] for period in station["periods"]]
found = [(setup["bytes_per_second"], setup["header_bytes"]["likeliest"]) for setup in setups]
assert found == [(400, 512), (1200, 512)], found
assert [gap["lost_samples"] for gap in station["breaks"]] == [30_000, 10_001], station["breaks"]
assert [partial["file"] for partial in station["partial_samples"]] == [
    "ANMO/2025/021/20250121T000000.raw"
]

assert len(station["days"]) == 730
not_full = [day["date"] for day in station["days"] if day["percent"]["likeliest"] != 100]
assert not_full == ["2025-01-11", "2025-01-21"], not_full

with open("/dev/full", "w") as full:
    assert subprocess.run(command, stdout=full, stderr=subprocess.DEVNULL).returncode == 3

january = subprocess.check_output(command + ["--summary", "--to", "2025-01-31"], text=True)
assert january.splitlines()[:2] == [
    "Summary of 2025-01-01 to 2025-01-31",
    "   99.98%  ANMO/*.raw, 2 gaps, longest 5m",
], january

# The widest window has 73,049 days.
widest = ["--from", "1900-01-01", "--to", "2099-12-31"]
printed = subprocess.check_output(command + widest + ["--json"])
[station] = json.loads(printed)["stations"]
assert len(station["days"]) == 73_049 and len(station["breaks"]) == 4
times = [part["seconds"]["likeliest"] for part in station["days"] + station["breaks"]]
assert sum(round(seconds * 1000) for seconds in times) == 73_049 * 86_400_000

assert subprocess.check_output(command + widest + ["--json", "--output", "saved.json"]) == b""
with open("saved.json", "rb") as saved:
    assert saved.read() == printed

# The summary alone doesn't go through each station's days, of which there would be 365 million.
os.mkdir("many")
for number in range(5000):
    for hour in range(5):
        with open(f"many/S{number}_20260301T{hour:02}0000.raw", "wb") as file:
            file.truncate(512 + 400 * 3600)

lines = subprocess.check_output([os.environ["PROGRAM"], "many", "--summary"] + widest).splitlines()
assert len(lines) == 5002 and lines[-1] == b"    0.00%  all stations at once", lines[-1]
