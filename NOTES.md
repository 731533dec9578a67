# Notes

## Open questions
None.

## Rules that must always hold
1. The pages and reads that are predicted for my records are exactly those of the rebuilt copy.
2. Every record survives a rebuild, once, with its key and length intact.
3. Tonight's rebuilds, with their changeovers, fit in my maintenance window.
4. Tonight's rebuilds fit in my disk allowance.
5. I'm never told to rebuild a file into a slower layout, either for today's records or once it has grown.
6. No plan that obeys my rules, and rule 16, saves more with the tested layouts, or else I'm told how much may have been missed.
7. No file could have had a better tested layout, within my rules and rule 16, out of the time and disk that the plan leaves unused.
8. A crowded layout is held to every rule that the others are: exact counts, never slower, within the allowances, and never passed over without the plan saying so.
9. If I give a file's record count, I never get a report from an export with any other count.
10. Every plan that's printed obeys every rule in my catalog.
11. No rule of mine gets me a slower layout, or a night that's over an allowance.
12. I'm told that the files that must be rebuilt don't fit only if that's certain.
13. Every rebuild's time that I'm shown includes the changeover just once, and the plan's total is the sum of those times before rounding.
14. Without `--changeover`, or with `0s`, no report adds or mentions a changeover.
15. I never get a report from input whose last line is unfinished, or from an export that was seen to change while it was read.
16. Unless I say `must`, no file is rebuilt to save under 5% of its reads.
17. If my `must` files alone crowd a file out, I'm told so.

## Other rules
- The hash and the page format are the planner's own. Its counts are exact for that format, and only a guide to any other.
- An old file's space isn't free until morning. So all of the night's new copies have to fit in the disk allowance together.
- The changeover is part of a rebuild's time wherever that's used: in the reports, against the window and against `max_time`. So it can change which files are rebuilt and which layouts are listed, or leave no plan for the `must` files. A `max_time` that's no longer than the changeover rules out every rebuild of its file. Changeovers don't overlap each other or a rebuild, and a file that's left alone has none.
- The plan maximizes the reads saved, even if that favors large pages or spends much disk on a small gain. It still refuses a layout whose reads would take longer.
- The 5% is of the file's present reads, with those and the saving both added up over the two days. It's compared exactly, and exactly 5% is enough. Only `plan` asks for it, and a layout that falls short still counts as tested.
- If some of a file's better layouts fit the allowances by themselves, but none of those saves 5%, that's the reason that it's left alone, even if one that doesn't fit would save more.
- A large site's plan may fall short of the best, so long as it says by how much at most.
- The forecast is one fixed draw of new records, so "never slower once grown" speaks of that draw.
- For each allowed page size, the tested thresholds are the present one, the powers of two from a sixteenth of a page to four pages, and 1,073,741,824, which stores nothing separately. Of those that divide the records alike, only one is tested, and the present one is preferred.
- The tested group counts are the present one and up to 31 others, from a quarter of what today's entries would fill to enough to be 15% full after growth. More crowded ones are tested too, whatever the allowances: two thirds of the count at which that range begins, rounded down, and so on down to 1. So a range that begins at 20 gains 13, 8, 5, 3, 2 and 1. The range begins at 100,000,000 if a quarter would be more, since no file can have more groups.
- A count is tested and counted once, even if it's also the present one.
- A layout counts as tested even if it was ruled out before all of its records were counted, or is over `max_size` or `max_time`. The present layout always counts, once, and it's the only one that does for a `never` file.
- Of a file's layouts that save the same reads, the quickest to rebuild is preferred, and then the smallest.
- Growth compounds monthly and can't be negative, so give 0 for a file that shrinks. New records have the sizes of the supplied ones, and no accesses: the forecast is what today's accesses will cost in the fuller file.
- The same records give the same report, in whatever order they were exported.
- Keys are compared byte for byte, so case and spaces count.
- The catalog may give a file's record count, in the column `records`. An export with more or fewer is a mistake. The header and blank lines aren't records, and a quoted key with a line break is one.
- Each command checks the exports that it reads, and no others. But a bad `records` cell is a mistake in the catalog, whichever file it's for.
- The catalog may limit a file's rebuild by `page_sizes`, `max_size` and `max_time`. Limits are inclusive and exact, and a present layout that's outside them forces nothing. A layout that only a forbidden one beats is listed, and can be chosen.
- A file has a limit if any of those three cells is filled in, even with one that rules nothing out. What's said of its tested layouts then has "within its limits".
- `rebuild` may be `never` or `must`. A `never` file's export is still checked, and its reads are in the totals. A `must` file's layout is held to all that any other is, and may be a modest one so that another file fits.
- A file that fits by itself is told that the `must` files leave no room for it if no rebuild that it may have, within its limits and saving 5%, fits in what they leave. That goes by the layouts that this plan gives them, even if they have cheaper ones.
- `plan` heeds all four of those columns, `layouts` only the limits, and `simulate` none. But a bad cell or a repeated column is a mistake for every command. So is a heading that differs from one of them, or from `records`, only in capitals or in the white space around it.
- Any number of spaces may come between and around the page sizes, but a cell of only spaces is a mistake. `never` and `must` are in lower case, with no spaces.
- If no plan obeys the catalog, nothing goes to standard output and the exit code is 1. Mistakes in the input come first. Then comes the first `must` file that couldn't be rebuilt even by itself, and then that they don't fit together, or that no way was found. That last is never said if their quickest rebuilds fit together, or their smallest do.
- A mistake in any file stops the whole plan, and nothing is printed but the mistake. Of several, it's the first in the catalog's order. Within one file, a change while it's read comes first, then a mistake in the export's text, then a missing last line break, then a wrong record count, and then growing too large. In the catalog too, a missing last line break comes after any other mistake.
- An export that's replaced by renaming another over it hasn't changed: the one that was opened is read whole.
- A file's name can't be empty, `.` or `..`, or have a slash or a control character. A link can't lead out of the input folder, and one in `records/` can't lead out of that.
- Reports round times up, and sizes to the nearest tenth. The allowances are compared with the exact values. A changeover is added before rounding, and the sum in the `time` line's brackets is rounded once.
