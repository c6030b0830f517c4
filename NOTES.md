# Notes

## Open questions about the spec
- **How are recordings named, and what makes a station?** The spec doesn't say. The survey takes the usual ways of writing a date and time, and files belong to one station when their paths differ only in that.
- **Which setups count as possible?** If every file has the same length and spacing, any rate fits with some header, so the search needs bounds. They are a header of up to 16,384 bytes and a drift of up to 1,000 ppm, and options change both.

## Rules that must always hold
1. No recording is ever opened, and nothing on the drive is changed.
2. Overlapping time is counted once, so no day is more than fully recorded.
3. One short file never establishes a new rate.
4. When several setups fit the lengths equally well, I'm told of all of them.
5. Time that wasn't recorded shows up as a gap, and an unbroken record shows none.
6. If the survey couldn't read or work out part of the drive, it says so, and doesn't guess.
