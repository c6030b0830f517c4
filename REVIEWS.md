# Reviews

## 2027-01-09, of b8a38c3

Two bugs, both in working out the setup. None was found in `--output` or in windows.

Tried with the built program:
- About 70 runs of `--output`: odd and long names, links in and out of the surveyed folder, hard links, devices, closed streams, and errors while listing.
- 12,000 made-up histories whose truth is known, with stops, lost files, drift, fractions and changes of rate, and 12,000 more with a tenth to half of the files lost.
- About 45 ways to name files and folders, and a copy of the drive inside itself.
- 6,000 runs with extreme options and lengths, none of which panicked. A year of one-minute files takes 2.4 s with the largest `--max-header`.

### Bug 1: three lost files can halve the rate, and the lost time is then 100% recorded
A station writes daily files at 400 B/s with a header of 512 B. Those of March 4, 6 and 8 are lost.

    mkdir a
    for d in 01 02 03 05 07 09 10 11; do truncate -s 34560512 a/A_202603$d.raw; done
    tmp/main a --header 512 --sample-size 4

**Right:** 400 B/s, three gaps of 24h, and 0% on those days. NOTES.md says that files of the usual length that are further apart "are gaps, and not a slower rate, until there are ten in a row", and README.md gives the same limit. Here there are three, and 400 B/s fits four files where 200 B/s fits three. Rule 5 says that time that wasn't recorded shows as a gap.

**Got:** 200 B/s as the only setup, no gap, four overlaps of 24h, and 100.00% with no range for every day from March 1 to 12. `tmp/main a --summary` prints `100.00%  A_*.raw, no gaps`.

It also happens just after a change of setup, where there's no overlap to give it away. Here the rate goes from 100 to 400 B/s at noon, and hours 13, 15 and 17 are lost.

    mkdir b
    for h in {00..11}; do truncate -s 360512 b/A_20260301T$h.raw; done
    for h in 12 14 16 {18..23}; do truncate -s 1440512 b/A_20260301T$h.raw; done
    tmp/main b --header 512

**Right:** two setups, three gaps of 1h, and 87.50%. **Got:** a third setup of 200 B/s from 12:00 to 18:00, both changes as exact, no gap, and 100.00%. The same three losses in the middle of a long record are reported rightly.

With a third of the files lost at random, and `--header` given, a wrong rate was reported for 15 of 500 records of 31 files, and for 1 of 500 records of 720 files.

### Bug 2: files after restarts get gaps that never happened, under a rate that they rule out
A recorder writes 250 samples of 3 B a second, with a header of 256 B, and cuts its files on the minute. It's off four times at the start of a minute, and comes back at 10:40.4, 25:50.604, 40:30.148 and 55:45.768. Names drop the fraction, and each of those files runs to the next minute.

    mkdir c
    for m in {00..59}; do truncate -s 45256 c/A_20260301T00${m}00.raw; done
    rm c/A_20260301T00{10,25,40,55}00.raw
    truncate -s 14956 c/A_20260301T001040.raw
    truncate -s 7303 c/A_20260301T002550.raw
    truncate -s 22645 c/A_20260301T004030.raw
    truncate -s 10930 c/A_20260301T005545.raw
    tmp/main c --tolerance 2s

**Right:** 750 B/s or a rate next to it, and four gaps. Under the true setup, all four short files end within a second of the next name. Under 700 B/s, each misses by more than the tolerance, so that doesn't fit "equally well". Rule 5 says that unbroken time shows no gap, and README.md says that with a wider tolerance, shorter gaps are taken for errors in the names. Adding `--header 256` gives this answer.

**Got:** `700 B/s, header 3256 B` as the likeliest, with 272 others that "fit equally well", and eight gaps. The four false ones last 2.3 to 4.2 s, and three of their ranges leave out 0s, as in `gap of 4.219s (0.336s to 10s)`. The losses in the real gaps are 7% too low, and three files of whole samples are listed as perhaps partial. The output is the same without `--tolerance`, and 20 restarts in 500 files don't correct the rate. I saw the wrong rate only with one-minute files.

### For the owner to decide
Each of these follows a rule or a limit in README.md or NOTES.md, but could mislead. The worst come first. Unless it says otherwise, a station has 400 B/s and a header of 512 B.

1. **A higher rate in the last three files fills days that haven't happened.** Take ten daily files at 100 B/s from March 1, and then three at 1,000 B/s. A change needs more files, so these are read at the old rate, and March 14 to 22 are 100.00% with no range. The full text has two overlaps of 216h, but `--summary` says `100.00%, no gaps`. A nightly survey passes through this state after each such change. With a lower rate, the files show gaps that aren't real. Should those days be unknown?
2. **A channel's number after the time merges the channels.** `A_20260301T000000.001`, `.002` and `.003` are read as fractions of a second. If channel 2 dies after 10 of 48 hours, the summary of those two days has one station at 99.99%. With `.1.raw`, `.2.raw` and `.3.raw`, three complete channels are one station at 14,400,000 B/s and 0.00%. Daily files that end in `_01`, `_02` and `_03` are read as hours, and give 12.50%. README.md gives these readings, but doesn't say that they merge channels.
3. **`--summary` drops the warnings.** If a day's hourly files are stubs of 4,096 B, the full text has a setup of 1 B/s that may be bare headers, and the summary has just `100.00%, no gaps`. A station whose folder is a link is missing from it with no word, and from "all stations at once", and the exit code is 0.
4. **An empty folder replaces the last good report.** If the drive isn't mounted, `--output` saves "No recordings were found." and exits with 0.
5. **A stop in every file is counted as recorded.** Hourly files that each hold 50 minutes are 100.00%. So are those that each lack 5 s, even with `--header 512 --sample-size 4`. No option lets me give the rate.
6. **One stray file, or a folder's name, spoils "all stations at once".** A copy in progress such as `.A_20260301T230000.raw.Xy12ab` is a station, which makes that share unknown unless `--suffix` is given. Folders `Mar/` and `Apr/` divide one station in two, which makes it 0.00%.
7. **An unbroken record can show gaps.** Ten-minute files at 150 B/s, written in blocks of 512 B, have 32 gaps of 3.41 s in a day. Hourly files that are cut by the clock, from a digitizer that's 0.2 ppm slow, show a lost sample every 14 hours. A restart partway through a second shows as a second gap, of that fraction, after the next file.
8. **A short record with drift can list only a wrong setup.** Take 100 one-minute files at 1,200 B/s with a header of 1,024 B, named to the millisecond by a clock that gains 50 ppm. The one setup that's listed is `1000 B/s, header 13021 B`. With 1,440 files it's right.
9. **A lost file just after a doubled rate is hidden.** The new setup's first file and the lost one look like one file of the old setup, so the change gets an exact time that's too late, and no gap is listed.
