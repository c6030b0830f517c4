# Notes

## Open questions about the spec
None.

## Rules that must always hold
1. No recording is ever opened, and nothing on the drive is changed.
2. Overlapping time is counted once, so no day is more than fully recorded.
3. One short file never establishes a new rate.
4. When several setups fit the lengths equally well, I'm told of all of them.
5. Time that wasn't recorded shows up as a gap, and an unbroken record shows none.
6. If the survey couldn't read or work out part of the drive, it says so, and doesn't guess.
7. When a recorder is stopped and restarted with another setup, the true outage and the day's true share lie within the ranges that I'm given, except for the limits that README.md names.
8. A file that fits neither setup never makes the time of a change look certain.
9. A few brief files with stops between them never make a new setup, unless three fit it to the byte or have lengths within 1% of the longest of the three.
10. Two stations that record at the same time, going by their starts, are never merged by the rule for numbered folders in a year.
11. A window never changes a station's setups, or the figures of a day that's listed without it.
12. Unless one of its days is unknown, a station's likeliest recorded time and gaps add up to exactly the window.
13. The share of all stations at once is never above any station's.
14. A saved report has exactly the bytes that the same run without `--output` would have printed.
15. Whoever reads the saved report gets the whole old one or the whole new one, even if the run is killed or the disk fills up.
16. Fewer than ten lost files never make a slower setup of files that have the usual length, if the rest establish the true one.
17. A copy of a recording never changes a station's setups, the times of its gaps, or its days. Rule 10 comes first, so a copy in a second numbered folder still divides a station.
18. One stop under a perfect clock is never reported as drift, if nine files in ten fit the true setup to the byte.

## Other rules

### Names and stations
- **Times** are those of the clock that named the files. A zone in a name isn't applied, years run from 1900 to 2099, and fractions are cut to milliseconds. Of several times in a name, the start is the one that goes furthest towards the second, and then the first.
- **Folders of digits** are dates if nearly all of them at one level hold the recordings of the year, month, day or hour that they spell, perhaps in another zone. One small number with no date above it is a station. Folders of one or two digits directly inside a station's years don't divide it either if, over all those years, each one's first start is after the last start of the one before, whatever their numbers. Any other is a station, unless it's a visit's.
  - Every recording below a folder counts, and it takes two different numbers, so `2026/10/` and `2027/10/` are station 10.
  - A year that fails as a date still counts, if it and those beside it follow one another and each has a recording from within a week of its year.
  - Numbered folders stay apart if they'd join other recordings that were made during one of them.
- **A visit's folder** is a whole date with a recording from within two years of it, and may go on with what a file's name would read as just a time of day or a date. Any other number after the date makes it a station, as `20260301_12345678/` is, since hundredths need a point.
- **Of copies,** the first that's listed is named in an overlap with another file, and the last in a gap after them. Each may be listed as partial, their name has a fraction if any of theirs does, and a setup's count of fitted files leaves them out.

### Setups
- **A setup needs three files** that each ran until the next started, so a station needs four. They must include five in a row, or be a quarter of the files around them. Two like files and one odd file count, if an allowed setup fits them all. Without a setup, days are unknown and no gap is claimed after a file.
- **A file is no evidence** if it implies a gigabyte a second or more, if the next starts within the tolerance, or if it's just the size of a neighboring setup's header, and so holds no time. The report warns if all of a setup's files could be bare headers.
- **Rates** are whole bytes per second, or whole samples with `--sample-size`. Up to three decimals are tried only if no coarser rate fits, or if that needs a drift and leaves the files with no round duration. In that case the finer rate has to fit to the byte, and be the likelier.
- **Of setups that tie,** the likeliest has files of a round duration, and then a round rate and a small header. One that fits only two files never comes first. One short file may put a setup first by fitting it to the byte, but the rest stay in the report and in each day's range until a second file agrees. If over 2,000 rates fit a drifting or rounded series, the roundest are listed and the rest are a range.
- **A mismatch** of one sample is a gap or an overlap if nine files in ten fit a setup to the byte, unless `--tolerance` is wider than its default. Otherwise it has to be about one and a half tolerances, and more in a short series. Setups are also matched that loosely if barely half of the files fit one to the byte, and ruling out a tie would mean trying over 64 kinds of file.
- **A sample's size** is inferred only from three or more files that end at different fractions of a second, counted from the likeliest header, and not on a disk block. Otherwise a file is called partial "if" samples have 2, 3 or 4 bytes. A file that ends on a block is still checked, and counts as evidence if it holds whole seconds.

### Changes, losses and drift
- **A change** needs three files on each side that don't fit the other side. If uncertain files lie between, the ranges of its time, the gap and the day cover both readings, and a stop that only the less likely one has is a gap of `0s` with a range. A change to or from an unknown setup never has an exact time, and its range takes in one more file on that side.
- **A file at a change is certain** only if it fits the setup that the other files give, and the likeliest that's finally reported. It has to fit to the byte if they do, or all but one. Otherwise it may miss by twice as much as the worst of them, within the tolerance, or by the whole tolerance if the clock drifts.
  - It's never certain to be the new setup's if it has only the old one's usual length. A length is usual if half of a setup's files have it, or half of the old one's last 5 or the new one's first 20.
  - It may choose among ties only if it's next to the setup's files, and its spacing is shorter than some of theirs.
  - An uncertain file is no evidence, unless it's within the tolerance and is needed to make three. A period that's left with fewer, or whose final files fit nothing, has no setup.
- **A file at a change goes to the old setup** if it's uncertain or fits both equally, so a change at a moment that the names round off can show a gap whose range starts near 0s. There are three exceptions:
  - An uncertain one goes to the new setup if that shortens it, and the old one would have it overrun or hide a loss after it.
  - One that fits both goes to the new setup if it has the length of its first files, and not of the old one's last.
  - One of a setup's usual length, whose next name is off by no more than the tolerance, stays with that setup, because a slight drift makes such files.
- **Files of the usual length that are further apart are gaps** until ten in a row share a spacing. Lengths are one if they differ by at most a thousandth of what they hold beyond the largest allowed header.
  - At a multiple of the usual spacing, that holds anywhere if the closer files make a setup. A slower setup that has its ten also has the other files of that spacing, back to the nearest closer one.
  - At any other spacing, or without such closer files, it holds beside a setup that has at least as many files.
- **Files of the usual length that are closer together are overlaps,** as after a clock is set back, until three are in a row. That includes spacings that each add up with one beside them to a wider one, which three files have, unless fewer than ten lost files would explain them.
- **A burst of restarts** is a setup that fewer than five files fit, that rule 9 doesn't excuse, and whose files a neighboring likeliest setup would have end early. One may end just as the next starts, so long as none overruns. It's read under that neighbor, or the old one if both explain it, passing over other bursts, and its stops are gaps. Brief files that suggest a line but establish no rate are judged alike, and the station's last file may then be one of the three like lengths.
- **Drift** is reported once it adds up to about three tolerances, and before that its steps may show as one-second gaps or overlaps. Opposite steps cancel out, and it's positive if the names' clock is the faster. It's steady if each third of the files has its share. Files that keep their length while their spacing shifts by under twice the tolerance are drift, and no change of setup.
  - If nine files in ten fit a setup to the byte, an uneven drift needs ten steps. If nearly all are also alike, there's a drift only if an unbroken series of them would show one.
  - If only the files of the usual length show a drift, its figures come from those.
  - With `--max-drift 0`, names that gain about three tolerances on a setup that fits most files to the byte are stops, if they gain unevenly or nine files in ten fit. Otherwise they may be taken as rounded, under another header.

### Windows and saving
- **The days** run from a station's first start to its last recorded moment, and shares are rounded down. Any of `--from`, `--to` and `--summary` sets a window in place of that, unless there are no recordings. A missing end is the first or last day of any station, or the given end if that would leave no days.
- **In a window,** a station has the setups and counts of its whole record, and the partial samples of the files that start inside. Gaps and overlaps are cut to it. One that only a less likely reading puts inside is listed as `0s` at the nearer edge, with a range, and counts in the summary.
  - The gap `before` the first file has no loss, and has `next_file` in place of `file` in the JSON. The gap `after` the last is listed however short it is.
  - If the last file has no setup, no gap follows and the days from then on are unknown, but a day that an earlier, overlong file reaches keeps its figures. If the window then has no unknown day, the rest of it is a gap with no loss.
- **The summary** orders stations by the low end of their recorded time, before it's rounded, and then by name. Longest gaps go by likeliest lengths. An unknown day counts as empty and as full in a share's range, even if a gap is listed in it, and a range whose ends round alike is left out.
  - In the JSON it's the first field, `summary`, with `from`, `to`, `stations` and `all_at_once`. Each station has `name`, `percent`, `gaps` and, if it has a gap, `longest_gap_seconds`. An unknown share has no `likeliest`.
- **`--output FILE`** is taken from the current folder, may be on the surveyed disk, and keeps its permissions. A symbolic link stays, and the file that it leads to is saved. `-`, or a separate value that starts with a dash, is a wrong option, so write `./-x`. If the disk fails once the report is in FILE, it counts as saved, with a warning on standard error, and a power cut may bring the old one back.
- **A save is refused with 3,** and FILE is named, if FILE is a folder, a pipe, a device other than /dev/null or a hard link to a recording, or if its folder is missing or can't be written in. That's checked after the survey, and outranks exit code 1. So a folder that can't be opened exits with 2 first, unless access to it is denied and FILE is a folder.
