# Notes

## Open questions
None.

## Rules that must always hold
They hold for every layout, however crowded, and whatever rules my catalog has.

1. The pages and reads that are predicted for my records are exactly those of the rebuilt copy.
2. Every record survives a rebuild, once, with its key and length intact.
3. Tonight's rebuilds, with their changeovers, fit in my maintenance window and my disk allowance.
4. Every rebuild's time that I'm shown includes the changeover just once, and the plan's total is the sum of those times before rounding.
5. I'm never told to rebuild a file into a slower layout, either for today's records or once it has grown.
6. Every plan that's printed obeys every rule in my catalog. Unless I say `must`, it rebuilds no file to save under 5% of its reads.
7. No other plan that keeps these rules saves more with the tested layouts, or else I'm told how much may have been missed.
8. No file could have had a better tested layout, within these rules, out of the time and disk that the plan leaves unused.
9. I'm told that the files that must be rebuilt don't fit only if that's certain.
10. If my `must` files alone crowd a file out, I'm told so. That goes by the layouts that this plan gives them, even if they have cheaper ones.
11. I never get a report from input whose last line is unfinished, from an export that was seen to change while it was read, or from one whose record count isn't the one that I gave.

## Other rules
These are the ones that neither SPEC.md nor README.md gives.

### Input
- A file's name can't be empty, `.` or `..`, or have a slash or a control character. A link can't lead out of the input folder, and one in `records/` can't lead out of that.
- Keys are compared byte for byte, so case and spaces count. A quoted key may have a line break, and is still one record.
- The same records give the same report, in whatever order they were exported.
- Growth compounds monthly and can't be negative, so give 0 for a file that shrinks. New records have the sizes of the supplied ones, and no accesses: the forecast is what today's accesses will cost in the fuller file.
- Any number of spaces may come between and around the page sizes, but a cell of only spaces is a mistake. `never` and `must` are in lower case, with no spaces.
- An export that's replaced by renaming another over it hasn't changed: the one that was opened is read whole.
- A mistake in any file stops the whole plan, and nothing is printed but the mistake, even if there would have been no plan. Of several, it's the first in the catalog's order. Within one file, a change while it's read comes first, then a mistake in the export's text, then a missing last line break, then a wrong record count, and then growing too large. In the catalog too, a missing last line break comes after any other mistake.
- A `never` file's export and growth are still checked, and its reads are in the totals.

### The layouts that are tested
- For each allowed page size, the tested thresholds are the present one, the powers of two from a sixteenth of a page to four pages, and 1,073,741,824, which stores nothing separately. Of those that divide the records alike, only one is tested, and the present one is preferred.
- The tested group counts are the present one and up to 31 others, from a quarter of what today's entries would fill to enough to be 15% full after growth. More crowded ones are tested too, whatever the allowances: two thirds of the count at which that range begins, rounded down, and so on down to 1. So a range that begins at 20 gains 13, 8, 5, 3, 2 and 1. The range begins at 100,000,000 if a quarter would be more, since no file can have more groups. No count is tested twice.
- A layout counts as tested even if it was ruled out before all of its records were counted, is over `max_size` or `max_time`, or saves under 5%. The present layout always counts, once, and it's the only one that does for a `never` file.
- A layout that's only beaten by one outside its file's limits is listed, and can be chosen.

### Plans and reports
- A plan goes by reads alone, even if that favors large pages or spends much disk on a small gain.
- If some of a file's better layouts fit the allowances by themselves, but none of those saves 5%, that's the reason that it's left alone, even if one that doesn't fit would save more.
- A file has a limit if any of those three cells is filled in, even with one that rules nothing out. What's said of its tested layouts then has "within its limits".
- Of several `must` files that couldn't be rebuilt even by themselves, the first in the catalog is named.
- Reports round times up, and sizes to the nearest tenth. The allowances, the limits and the 5% are compared with the exact values. A changeover is added before rounding, and the sum in the `time` line's brackets is rounded once.
