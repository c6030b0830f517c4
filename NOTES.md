# Notes

## Open questions about the spec
None.

## Rules that must always hold
1. No recording is ever opened, and nothing on the drive is changed.
2. Overlapping time is counted once, so no day is more than fully recorded.
3. One short file never establishes a new rate.
4. When several setups fit the lengths equally well, I'm told of all of them.
5. Time that wasn't recorded shows up as a gap, and an unbroken record shows none.
6. If the survey couldn't read or work out part of the drive, it says so, and doesn't guess.
7. When a recorder is stopped and restarted with another setup, the true outage and the day's true share lie within the ranges that I'm given, except for the limits that README.md names.
8. A file that fits neither setup never makes the time of a change look certain.
9. A few brief files with stops between them never make a new setup, unless three fit it to the byte or have lengths within 1% of the longest of the three.
10. Two stations that record at the same time, going by their starts, are never merged by the rule for numbered folders in a year.
11. A window never changes a station's setups, or the figures of a day that's listed without it.
12. Unless one of its days is unknown, a station's likeliest recorded time and gaps add up to exactly the window.
13. The share of all stations at once is never above any station's.
14. A saved report has exactly the bytes that the same run without `--output` would have printed.
15. Whoever reads the saved report gets the whole old one or the whole new one, even if the run is killed or the disk fills up.
16. Fewer than ten lost files never make a slower setup of files that have the usual length, if the rest establish the true one.
17. A copy of a recording never changes a station's setups, the times of its gaps, or its days. Rule 10 comes first, so a copy in a second numbered folder still divides a station.
18. One stop under a perfect clock is never reported as drift, if nine files in ten fit the true setup to the byte.

## Other rules
- A setup needs three files that each ran until the next one started, so a station needs four files. Without a setup, its days are unknown and no gap is claimed after its files.
- Two like files and one odd file are three, if an allowed setup fits them all. If it does so to the byte, the setups that fit only the two are listed too.
- One short file may choose among setups that others establish. If it fits one of them to the byte, that one is put first. The rest stay in the report, and in each day's range, until a second file agrees. A gap that only they leave after that file isn't listed.
- A setup's files must include five in a row, or be a quarter of the files around them. Otherwise they're taken as a coincidence.
- A change needs three such files on each side that don't fit the other side. Its time is given as a range if uncertain files lie between.
- A burst of restarts is held against the likeliest setup on each side, passing over any other burst. It goes to the old setup if both explain it. One of its files may end just as the next starts, so long as none overruns.
- Brief files that suggest a line but establish no rate are judged as a burst too. The station's last file may then be one of the three like lengths.
- A file at a change is held against the setup that the other files give. It has to fit to the byte if they do, or all but one. Otherwise it may miss by twice as much as the worst of them, within the tolerance, or by the whole tolerance if the clock drifts.
- So if the others fit to the byte, one that misses by under a second isn't certain, and usually goes to the old setup. A change with no stop, at a moment that the names round off, can then show a gap whose range starts near 0s. But a file of the setup's usual length, whose next name is off by no more than the tolerance, stays with that setup though it's uncertain, because a slight drift makes such files.
- If a file at a change fits both setups equally, it's the old one's, unless it has the length of the new one's first files and not of the old one's last.
- Such a file may choose among setups that tie only if it's next to the setup's files, and the time to the next start is shorter than some of theirs.
- A length is a setup's usual one if half of its files have it, or half of those by the change: the old setup's last 5, or the new one's first 20.
- An uncertain file is no evidence of a setup, unless it's within the tolerance and is needed to make three. A period that's left with fewer has no setup, and nor has one whose final files fit none.
- A file at a change is uncertain if it misses the likeliest setup that's finally reported, even if it fitted a trial one. A change to or from an unknown setup never has an exact time: its range takes in one more file on that side.
- For the rule on lost files, lengths are one if they differ by at most a thousandth of what they hold beyond the largest allowed header. A slower setup that has its ten in a row also has the other files of that spacing, back to the nearest closer one.
- Closer spacings that each add up with one beside them to a wider one, which three files have, are a clock that was set back. But they're losses if that would be fewer than ten lost files.
- A file with a loss after it, just after a change, goes to the new setup if the old one would hide that loss.
- Where the rule on lost files doesn't apply, files of the usual length that are further apart are still gaps if they're no more than the usual ones, until there are ten in a row. Those that are closer together are overlaps, as after a clock is set back, until there are three in a row.
- If the files keep their length and their spacing shifts by under twice the tolerance, that's the clock and not a change of setup.
- Files that are just the size of a neighboring setup's header hold no time. If all of a setup's files could be bare headers, the report warns of that.
- Rates are whole bytes per second, or whole samples with `--sample-size`. Tenths, hundredths and thousandths are tried only if no coarser rate fits, or if that needs a drift and leaves the files with no round duration. A finer rate then has to fit to the byte, and be the likelier.
- A file is no evidence of a rate if it implies a gigabyte a second or more, or if the next starts within the tolerance.
- If nine files in ten fit a setup to the byte, only such setups are listed, and a mismatch of one sample is a gap or an overlap, unless `--tolerance` is wider than its default. Otherwise a mismatch has to be about one and a half times the tolerance, and more in a short series.
- Drift is reported once it has added up to about three times the tolerance. Before that, its steps may show as one-second gaps or overlaps. It's steady if each third of the files has its share. If it's uneven, and nine files in ten fit to the byte, it also needs ten steps. Steps in opposite directions cancel out. Positive drift means that the names' clock is the faster.
- If nearly all files have one length and spacing and fit a setup to the byte, there's a drift only if an unbroken series of such files would show one. If a setup shows a drift only in the files of the usual length, its figures come from those.
- With `--max-drift 0`, names that gain about three tolerances on a setup that fits most files to the byte are stops, if they gain unevenly or nine files in ten fit. Otherwise they may be taken as rounded, under another header.
- Of setups that tie, the likeliest has files of a round duration, and then a round rate and a small header. One that fits only two files may be listed, but never comes first.
- If barely half of the files fit a setup to the byte, and ruling out a tie would mean trying over 64 kinds of file, the setups are matched within the tolerance instead.
- If over 2,000 rates fit a drifting or rounded series, the roundest are listed and the rest are given as a range.
- A sample's size is inferred only from three or more files that end at different fractions of a second, and not on a disk block. Otherwise a file is called partial "if" samples have 2, 3 or 4 bytes.
- If a name has several times, the one that goes on furthest towards the second is its start, and then the first.
- Folders of digits are dates if nearly all of them at one level hold the recordings of the year, month, day or hour that they spell. Days may be those of another zone. Otherwise each is a station, unless they're numbered folders in a year that follow one another. One small number with no date above it is a station too.
- For that rule, a folder's starts are those of every recording below it, and there have to be two different numbers, so `2026/10/` and `2027/10/` are station 10. A year's folder that fails as a date still counts, if it and those beside it follow one another and each has a recording from within a week of its year.
- Numbered folders stay apart if, without their numbers, they'd join other recordings that are made during one of them, such as files directly in the year's folder.
- A folder that's a whole date, such as that of a visit, never divides a station if it has a recording from within two years of that date. A number after that date could be a time of day or a date if it would be read as just that in a file's name. So `12345678` is a serial number, since hundredths need a point.
- Of copies, the first that's listed is named in an overlap with another file, and the last in a gap after them. Their name has a fraction if any of theirs does. A setup's count of fitted files leaves copies out.
- Times and days are those of the clock that named the files. A zone in a name isn't applied, years run from 1900 to 2099, and fractions are cut to milliseconds.
- Without a window, days run from a station's first start to its last recorded moment. Shares are rounded down.
- A gap or an overlap is left out of a window if no reading puts any of it inside. If only a less likely reading does, it starts at the window's nearer edge. The gap after the last file is treated the same, and is listed however short it is.
- An unknown day counts as full at the high end of a summary's range, even if a gap is listed in it. The range of an unknown share is left out too if its ends round to the same figure.
- The summary's stations are in order of the low end of their recorded time, before it's rounded, and then of their names. Their longest gaps go by likeliest lengths.
- `--output` never saves in the surveyed folder or below it, since rule 1 comes first. A FILE elsewhere on the same disk is saved.
- The place for `--output FILE` is checked only once the survey is done. So a folder that can't be opened exits with 2 first, unless access to it is denied and FILE is a folder. And a report that can't be saved exits with 3 even if part of the folder couldn't be read.
- `--output -` is a wrong option, and so is a separate value that starts with a dash. Write `./-x` for such a name.
- If FILE is a symbolic link, the file that it leads to is replaced or created, and the link stays. A hard link to one of the survey's recordings is refused.
- If the disk fails once the new report is in FILE, the report counts as saved, with a warning on standard error. A power cut may then bring the old one back.
