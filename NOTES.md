# Notes

## Open questions
- **Which batch system is it?** SPEC.md names no hash and no page format, so the planner has a format of its own. Its counts are exact for that format, and only a guide to any other.
- **When is an old file's space free again?** The planner takes the safe reading: not until morning. So all of the night's new copies have to fit in the disk allowance together.
- **Is a layout with fewer but larger reads slower?** It can be. The planner maximizes the page reads saved, as SPEC.md says, but refuses a layout whose reads would take longer. So it favors large pages.
- **Is every saved read worth its disk?** The planner says yes. Given a generous allowance, it will make a file several times larger for the last 1% of its reads. A smaller `--disk` stops that.
- **How near the best does a large site's plan have to be?** The choice among files takes a few seconds at most, so it can be cut short. On made-up sites of varied files, it was within 0.1% of the best saving. But with 1,000 alike files and time for only 24, it saved 2% less than it did given just 30 of them, and said that it might be 4% short.
- **Should an export have to end in a line break?** It doesn't, as CSV allows. So one that's cut short inside its last number, or between lines, is planned on without warning. A record count in the catalog would catch more.

## Rules that must always hold
1. The pages and reads that are predicted for my records are exactly those of the rebuilt copy.
2. Every record survives a rebuild, once, with its key and length intact.
3. Tonight's rebuilds fit in my maintenance window.
4. Tonight's rebuilds fit in my disk allowance.
5. I'm never told to rebuild a file into a slower layout, either for today's records or once it has grown.
6. No other choice among the tested layouts saves more reads, or else the plan says how much it may have missed.
7. No file could have had a better tested layout out of the time and disk that the plan leaves unused.
8. A crowded layout is held to every rule that the others are: exact counts, never slower, within the allowances, and never passed over without the plan saying so.

## Other rules
- For each page size, the tested thresholds are the present one, the powers of two from a sixteenth of a page to four pages, and 1,073,741,824, which stores nothing separately. Of those that divide the records alike, only one is tested, and the present one is preferred.
- The tested group counts are the present one and up to 31 others, from a quarter of what today's entries would fill to enough to be 15% full after growth. More crowded ones are tested too, whatever the allowances: two thirds of the count at which that range begins, rounded down, and so on down to 1. So a range that begins at 20 gains 13, 8, 5, 3, 2 and 1. The range begins at 100,000,000 if a quarter would be more, since no file can have more groups.
- A count is tested and counted once, even if it's also the present one.
- A layout counts as tested even if it was ruled out before all of its records were counted.
- Of a file's layouts that save the same reads, the quickest to rebuild is preferred, and then the smallest.
- Growth compounds monthly and can't be negative, so give 0 for a file that shrinks. New records have the sizes of the supplied ones, and no accesses: the forecast is what today's accesses will cost in the fuller file.
- The same records give the same report, in whatever order they were exported.
- Keys are compared byte for byte, so case and spaces count.
- A mistake in any file stops the whole plan, and nothing is printed but the mistake. Of several, it's the first in the catalog's order.
- A file's name can't be empty, `.` or `..`, or have a slash or a control character. A link can't lead out of the input folder, and one in `records/` can't lead out of that.
- Reports round times up, and sizes to the nearest tenth. The allowances are compared with the exact values.
