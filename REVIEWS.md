# Reviews

## 2027-01-09, of b8a38c3

Two bugs, both in working out the setup. None was found in `--output` or in windows.

Tried with the built program:
- About 70 runs of `--output`: odd and long names, links in and out of the surveyed folder, hard links, devices, closed streams, and errors while listing.
- 12,000 made-up histories whose truth is known, with stops, lost files, drift, fractions and changes of rate, and 12,000 more with a tenth to half of the files lost.
- About 45 ways to name files and folders, and a copy of the drive inside itself.
- 6,000 runs with extreme options and lengths, none of which panicked. A year of one-minute files takes 2.4 s with the largest `--max-header`.

### Bug 1: three lost files can halve the rate, and the lost time is then 100% recorded
A station writes daily files at 400 B/s with a header of 512 B. Those of March 4, 6 and 8 are lost.

    mkdir a
    for d in 01 02 03 05 07 09 10 11; do truncate -s 34560512 a/A_202603$d.raw; done
    tmp/main a --header 512 --sample-size 4

**Right:** 400 B/s, three gaps of 24h, and 0% on those days. NOTES.md says that files of the usual length that are further apart "are gaps, and not a slower rate, until there are ten in a row", and README.md gives the same limit. Here there are three, and 400 B/s fits four files where 200 B/s fits three. Rule 5 says that time that wasn't recorded shows as a gap.

**Got:** 200 B/s as the only setup, no gap, four overlaps of 24h, and 100.00% with no range for every day from March 1 to 12. `tmp/main a --summary` prints `100.00%  A_*.raw, no gaps`.

It also happens just after a change of setup, where there's no overlap to give it away. Here the rate goes from 100 to 400 B/s at noon, and hours 13, 15 and 17 are lost.

    mkdir b
    for h in {00..11}; do truncate -s 360512 b/A_20260301T$h.raw; done
    for h in 12 14 16 {18..23}; do truncate -s 1440512 b/A_20260301T$h.raw; done
    tmp/main b --header 512

**Right:** two setups, three gaps of 1h, and 87.50%. **Got:** a third setup of 200 B/s from 12:00 to 18:00, both changes as exact, no gap, and 100.00%. The same three losses in the middle of a long record are reported rightly.

With a third of the files lost at random, and `--header` given, a wrong rate was reported for 15 of 500 records of 31 files, and for 1 of 500 records of 720 files.

### Bug 2: files after restarts get gaps that never happened, under a rate that they rule out
A recorder writes 250 samples of 3 B a second, with a header of 256 B, and cuts its files on the minute. It's off four times at the start of a minute, and comes back at 10:40.4, 25:50.604, 40:30.148 and 55:45.768. Names drop the fraction, and each of those files runs to the next minute.

    mkdir c
    for m in {00..59}; do truncate -s 45256 c/A_20260301T00${m}00.raw; done
    rm c/A_20260301T00{10,25,40,55}00.raw
    truncate -s 14956 c/A_20260301T001040.raw
    truncate -s 7303 c/A_20260301T002550.raw
    truncate -s 22645 c/A_20260301T004030.raw
    truncate -s 10930 c/A_20260301T005545.raw
    tmp/main c --tolerance 2s

**Right:** 750 B/s or a rate next to it, and four gaps. Under the true setup, all four short files end within a second of the next name. Under 700 B/s, each misses by more than the tolerance, so that doesn't fit "equally well". Rule 5 says that unbroken time shows no gap, and README.md says that with a wider tolerance, shorter gaps are taken for errors in the names. Adding `--header 256` gives this answer.

**Got:** `700 B/s, header 3256 B` as the likeliest, with 272 others that "fit equally well", and eight gaps. The four false ones last 2.3 to 4.2 s, and three of their ranges leave out 0s, as in `gap of 4.219s (0.336s to 10s)`. The losses in the real gaps are 7% too low, and three files of whole samples are listed as perhaps partial. The output is the same without `--tolerance`, and 20 restarts in 500 files don't correct the rate. I saw the wrong rate only with one-minute files.

### For the owner to decide
Each of these follows a rule or a limit in README.md or NOTES.md, but could mislead. The worst come first. Unless it says otherwise, a station has 400 B/s and a header of 512 B.

1. **A higher rate in the last three files fills days that haven't happened.** Take ten daily files at 100 B/s from March 1, and then three at 1,000 B/s. A change needs more files, so these are read at the old rate, and March 14 to 22 are 100.00% with no range. The full text has two overlaps of 216h, but `--summary` says `100.00%, no gaps`. A nightly survey passes through this state after each such change. With a lower rate, the files show gaps that aren't real. Should those days be unknown?
2. **A channel's number after the time merges the channels.** `A_20260301T000000.001`, `.002` and `.003` are read as fractions of a second. If channel 2 dies after 10 of 48 hours, the summary of those two days has one station at 99.99%. With `.1.raw`, `.2.raw` and `.3.raw`, three complete channels are one station at 14,400,000 B/s and 0.00%. Daily files that end in `_01`, `_02` and `_03` are read as hours, and give 12.50%. README.md gives these readings, but doesn't say that they merge channels.
3. **`--summary` drops the warnings.** If a day's hourly files are stubs of 4,096 B, the full text has a setup of 1 B/s that may be bare headers, and the summary has just `100.00%, no gaps`. A station whose folder is a link is missing from it with no word, and from "all stations at once", and the exit code is 0.
4. **An empty folder replaces the last good report.** If the drive isn't mounted, `--output` saves "No recordings were found." and exits with 0.
5. **A stop in every file is counted as recorded.** Hourly files that each hold 50 minutes are 100.00%. So are those that each lack 5 s, even with `--header 512 --sample-size 4`. No option lets me give the rate.
6. **One stray file, or a folder's name, spoils "all stations at once".** A copy in progress such as `.A_20260301T230000.raw.Xy12ab` is a station, which makes that share unknown unless `--suffix` is given. Folders `Mar/` and `Apr/` divide one station in two, which makes it 0.00%.
7. **An unbroken record can show gaps.** Ten-minute files at 150 B/s, written in blocks of 512 B, have 32 gaps of 3.41 s in a day. Hourly files that are cut by the clock, from a digitizer that's 0.2 ppm slow, show a lost sample every 14 hours. A restart partway through a second shows as a second gap, of that fraction, after the next file.
8. **A short record with drift can list only a wrong setup.** Take 100 one-minute files at 1,200 B/s with a header of 1,024 B, named to the millisecond by a clock that gains 50 ppm. The one setup that's listed is `1000 B/s, header 13021 B`. With 1,440 files it's right.
9. **A lost file just after a doubled rate is hidden.** The new setup's first file and the lost one look like one file of the old setup, so the change gets an exact time that's too late, and no gap is listed.

## 2027-01-09, of 04a18bc

Five more bugs, numbered on from the review above. The code hasn't changed, so bugs 1 and 2 are still open.

Tried with the built program, where that review didn't look:
- 55,000 made-up histories whose truth is known, with files cut by size, changes of header, brief reboots and partial samples. Sample sizes and drift were checked as well as gaps.
- 3,000 of them again, with every file copied into a second visit's folder.
- Day folders in every zone, folders with serial numbers, names that aren't UTF-8, and folders 3,000 deep with only 20 open files allowed.
- Eleven awkward kinds of record, such as triggered, compressed and weak-battery ones, at up to 200,000 files. None took over 3 s, and nothing panicked.

### Bug 3: two stations in folders with a date and a serial number are merged, and a dead one is 100%
Two recorders are put out on March 1, each with a folder named for that day and its eight-digit serial number. The second dies at 06:00.

    mkdir -p d/20260301_45300123 d/20260301_45300124
    for h in {00..23}; do truncate -s 1440512 d/20260301_45300123/20260301T$h.raw; done
    for h in {00..05}; do truncate -s 1440512 d/20260301_45300124/20260301T$h.raw; done
    tmp/main d --summary

**Right:** two stations, the second at 25.00% with a gap of 18h, and 25.00% for all at once. `45300123` is neither a date nor a time, and README.md says that anything else that varies in a path divides a station. Serial numbers of seven digits give this answer.

**Got:** one station, as `100.00%  *.raw, no gaps`, and 100.00% for all at once. The full text has six overlaps, and no gap.

### Bug 4: a second copy of the files hides a change of rate, and half of the recorded time is called lost
A recorder cuts its files at a fixed size, and goes from 400 to 200 B/s on March 2, with no stop. Its card isn't erased after the first visit, so the second visit's folder has the same files.

    mkdir -p e/20260401
    for h in {00..23}; do truncate -s 1440512 e/20260401/A_20260301T$h.raw; done
    for t in {02,03}T{00..22..2}; do truncate -s 1440512 e/20260401/A_202603$t.raw; done
    cp -r e/20260401 e/20260501
    tmp/main e --header 512

**Right:** two setups, no gap and 100.00% on all three days, which is what it gives before the `cp`. The copies should add only overlaps, since overlapping time is counted once, and rule 5 says that an unbroken record shows no gap. NOTES.md says that ten files in a row make a slower rate, and here there are 23.

**Got:** 400 B/s as the only setup, 23 gaps of 1h, and 50.00% with no range for March 2 and 3. A doubled rate is missed too, with its files read as twice their true duration.

### Bug 5: one brief reboot gives a drift that isn't there, hides the stop, and drops the true setup
A station writes daily files of 20 samples of 4 B a second, with a header of 4,096 B and a perfect clock. On March 7 it stops at 06:00:00 for 30 s.

    mkdir f
    for d in {01..14}; do truncate -s 6916096 f/A_202603${d}T000000.raw; done
    truncate -s 1732096 f/A_20260307T000000.raw
    truncate -s 5185696 f/A_20260307T060030.raw
    tmp/main f

**Right:** 80 B/s with a header of 4096 B, no drift, and one gap of 30s. That setup fits 13 of the 14 files that have a next start, to the byte. NOTES.md says that if nine files in ten do so, "only such setups are listed", and that when one short file chooses among setups, the rest stay in the report. Rule 5 says that the stop shows as a gap. `--header 4096` or `--max-drift 0` gives this answer.

**Got:** one setup, `80 B/s, header 1056 B (0 B to 3004 B)`, and `steady clock drift: the names lose 37.859s a day`, with no word of doubt. There's no gap, March 7 is 100.00%, and March 8 starts with a false overlap of 9.601s. The last file also spills 0.123 s into March 15, so `--summary` gives 93.33% and a gap of almost 24h.

It happened for all 60 times of that reboot that I tried, and for none with 31 files. At 40 B/s with a stop of 60 s, it happened for all 75 with 31 files. I saw it only with daily files, at up to 160 B/s.

### Bug 6: files that end on a disk block give a wrong sample size, and so wrong partial samples and losses
A station writes 100 samples of 3 B a second, with a header of 512 B. Three power cuts leave files that end on a block of 4,096 B.

    mkdir g
    for h in {00..23}; do truncate -s 1080512 g/A_20260301T$h.raw; done
    truncate -s 204800 g/A_20260301T05.raw
    truncate -s 532480 g/A_20260301T11.raw
    truncate -s 823296 g/A_20260301T17.raw
    tmp/main g --header 512

**Right:** the files of 11:00 and 17:00 end with partial samples, and the first gap loses 291,904 samples, as `--sample-size 3` shows. Without that option, the size should be left open, as rule 6 says. Lengths that are all multiples of 4,096 are no evidence for it, and README.md names no such limit.

**Got:** `samples of 4 B, or a factor of that`, which rules out 3, no partial samples, and `218,928 samples lost`.

It goes the other way too. Make the full files 1440512 B, for samples of 4 B, and the one of 20:00 a clean stop at 400516 B. The report has `samples of 16 B, or a factor of that`, but then treats 16 as certain. It says that this file `ends with 4 of 16 B`, with no "if" and with `is_size_known` true in the JSON, though the listed factor 4 leaves it whole. Each loss is a quarter of the true count, with no range.

### Bug 7: day folders of a zone that's over 12 hours ahead make each day a station
A station in New Zealand's summer (UTC+13) cuts its files at local midnight, names them in UTC, and keeps them in folders by local date.

    for d in {10..19}; do
      mkdir -p h/2026/01/$((d + 1))
      truncate -s 34560512 h/2026/01/$((d + 1))/A_202601${d}T1100.raw
    done
    tmp/main h

**Right:** one station with an unbroken record. NOTES.md says that the days of date folders "may be those of another zone". Every zone from -12 to +12 gives that, as does `T1200` in these names.

**Got:** ten stations of one recording each, and every day unknown. Files of 12 hours are divided in the same way, but those of 6 hours or less aren't.

### For the owner to decide
These follow README.md or NOTES.md too, and are numbered on from the list above.

10. **A station's number that could be a time of day merges stations.** Folders `20260301_1001/` and `20260301_1002/` are read as visits at 10:01 and 10:02, with the result of bug 3. `20260301_4530/` and `20260301_4531/` stay apart. Should folders that record at the same time for hours be merged with no warning?
11. **Files that are cut by size usually show a drift under a perfect clock.** Without `--header`, the likeliest setup is the one whose files last whole seconds, which these don't. Thirty files of 512 KiB at 1,000 B/s with no header give `header 288 B` and `the names gain 45.485s a day`. The text adds that another header fits with no drift, but the JSON has `steady_drift`. If the files do last nearly whole seconds, only a wrong header may be listed, with false gaps of 1s, as with 256 MiB at 9,000 B/s and a header of 1,024 B.
12. **A gap that only a tied setup has isn't listed, though the likeliest needs an overlap to avoid it.** Take hourly files at 4 B/s with a header of 4,096 B, one of which holds 10 minutes and is followed by a stop of 5. The likeliest is 5 B/s with an overlap of 5m, and the day is `100.00% (98.95% to 100.00%)`. The true setup is listed as a tie, but no gap is.
13. **One copy of the old setup's last file moves it to the new setup.** Take daily files at 200 B/s, the last of which holds 18h, and then files at 1,200 B/s. That day is 75.00%. If the next visit's folder has that one file again, it counts as overrunning its own copy, and the day is 12.50%. The range covers both.
