#!/usr/bin/env python3
# Saves reports with the built program, on a real disk and under its real limits.
import os
import resource
import subprocess
import time


def survey(*arguments, **options):
    return subprocess.run([os.environ["PROGRAM"], *arguments], capture_output=True, **options)


def read(path):
    with open(path, "rb") as file:
        return file.read()


def check_refused(folder, file, **options):
    before = read(REPORT), sorted(os.listdir("status")), sorted(os.listdir("post"))
    run = survey(folder, "--output", file, **options)
    assert (run.returncode, run.stdout) == (3, b"") and file.encode() in run.stderr, run
    assert (read(REPORT), sorted(os.listdir("status")), sorted(os.listdir("post"))) == before


os.mkdir("post")
os.mkdir("status")
for hour in range(5):
    with open(f"post/A_20260301T{hour:02}0000.raw", "wb") as recording:
        recording.truncate(512 + 400 * 3600)

# The JSON of two centuries is several megabytes, so it takes a while to write.
REPORT = "status/report"
KINDS = [["post"], ["post", "--json", "--from", "1900-01-01", "--to", "2099-12-31"]]
printed = [survey(*kind).stdout for kind in KINDS]
for kind, expected in zip(KINDS, printed):
    run = survey(*kind, "--output", REPORT)
    assert (run.returncode, run.stdout, run.stderr) == (0, b"", b""), run
    assert read(REPORT) == expected

# The status page has to be able to read the next report too.
os.chmod(REPORT, 0o640)

# A reader gets a whole report while two runs save at once, and after a run is killed in its save.
for _ in range(5):
    runs = [subprocess.Popen([os.environ["PROGRAM"], *kind, "--output", REPORT]) for kind in KINDS]
    while any(run.poll() is None for run in runs):
        assert read(REPORT) in printed
    assert [run.returncode for run in runs] == [0, 0]

    run = subprocess.Popen([os.environ["PROGRAM"], *KINDS[1], "--output", REPORT])
    while run.poll() is None and os.listdir("status") == ["report"]:
        time.sleep(0.0001)
    run.kill()
    run.wait()
    assert read(REPORT) in printed

    assert survey("post", "--output", REPORT).returncode == 0
    assert os.listdir("status") == ["report"]

assert os.stat(REPORT).st_mode & 0o777 == 0o640

# A limit on a file's size stands in for a disk that fills up partway.
check_refused("post", REPORT, preexec_fn=lambda: resource.setrlimit(resource.RLIMIT_FSIZE, (99, 99)))

os.mkfifo("status/pipe")
os.symlink("../post/new.txt", "status/dangling")
os.symlink("../post", "status/drive")
for file in ["status", "status/no/new", "status/pipe", "/dev/stdout", "post/new", "status/dangling"]:
    check_refused("post", file)

# The limits refuse a link that leads out of FILE, which mustn't hide that FILE is a folder.
check_refused("status/drive", "status")
assert survey("status/drive", "--output", REPORT).returncode == 0
