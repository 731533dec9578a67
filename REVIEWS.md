# Reviews

## 2027-01-09, after `--changeover`
**No bug was found.**

### What was tried
- About 10,500 random sites of up to four files, against a model that shares no code with the program. They had quotes, CR LF, long keys, lengths at the edges of pages, limits, `must` and `never` files, and changeovers. With no growth, every list of layouts, count of tested layouts, plan, refusal and printed time agreed, at allowances that just fit or were one short. With growth, they were only run to look for a panic.
- About 170 odd exports, catalogs, names, times and sizes, and both ends of `--changeover`.
- Links, a pipe, a full disk, the same records in three orders, and an export that's replaced or rewritten while it's read.
- Sites of 20,000 files, of 3,000 equal files, and of nothing but `must` files. Files of 79 million records, of 65,000-byte keys, and of nearly 256 GiB.

### For the owner to decide
None of these breaks a stated rule, but each could hurt a user.
1. **"Never slower" can fail once other records arrive than the forecast's.** 300 files of 2,000 records, with a few busy ones, grew 10% a month and had about 6% more disk than their primary pages. 82 were given a rebuild. After three months' new records with other keys, 16 of those took more reads than the old layout would have. The worst was promised 0.6% fewer and took 8.8% more. Should a rebuild have to save some margin?
2. **A catalog that's cut short isn't noticed.** If its last line was `A,3,512,100,1,never` and is cut after the last comma, A is rebuilt. README.md only warns of a cut export. And without `records`, an export that's cut down to its header is left alone because "no tested layout saves reads", with exit code 0.
3. **A misspelled rule heading is ignored.** `Max_Size` is refused, but `max size`, `max-size` and `maxSize` aren't. With `max size` of `1K`, the plan has a 48 KiB copy and no warning.
4. **A long changeover loosens a large plan's bound.** On the whole site with `--window 4h --disk 4G`, it's within 25,321 reads/day of the best with none, and 6,508,322 at `20m`, which is 3% of what that plan saves. The plan says so.
5. **A small file that grows enormously is slow to plan.** The first 1,000 records of the example's ORDERS, listed as `NEW,101,2048,1600,60`, take 101 s and 5 GB with `plan --months 24`. They grow to 79 million, and another file that really has so many took 18 s. That growth seemed too unlikely to count as a bug. At 1.8 million it's under a second.
6. **A `never` file's growth can stop the whole plan,** if it would pass 100 million records or 256 GiB. The message names the file.

## 2027-01-09, a second look
**No bug was found.** This review went where the one above didn't.

### What was tried
- **Growth, against a model.** About 1,800 random sites, with files of up to 140,000 records. The model follows the same rules and draw, in code of its own. Every forecast, list of layouts, count of tested layouts, simulation and plan's saving agreed, but for one tie: 5,000 records at 45.45% for a month are 7,272.5, which the program takes as 7,272 and the model as 7,273. Some files had hundreds of keys with one hash, the least and greatest hashes, and the hashes of forecast records. The runs took turns among one to four cores, and builds with and without AVX-512.
- **Damaged exports.** About 12,900 with a byte or two changed or the end cut off, mostly where the reader's pieces meet. A strict parser agreed on each refusal and its line, and on the counts of those that were accepted.
- **The search's extremes.** About 600 sites of up to 24 files, with 1 GiB records, billions of accesses and `must` files, at allowances that a known choice just fits. Also sites of 60 to 2,000 files, planned again with some or all of the chosen files marked `must`. None panicked, was refused or did worse than it said.
- **Awkward large files.** Exports of 4.5 GB, and files of 20 million records that are all alike, quoted, or in only 7 groups, none of which took over 15 s. 5,000 records that grow to 51 million took 19 s.
- Odd names, paths for DIR, growth rates and `--months`, a plan fed back into its catalog night after night, and the 24 given cases.

### For the owner to decide
None of these breaks a stated rule, but each could hurt a user. The sites are `example/make.sh`'s.
1. **An export that's still being written is read as if it were whole.** Unless the catalog gives `records`, there's no warning. While 3 million records were being written a line at a time, four runs of `layouts` saw from 389,689 to 2,263,868 of them, and each had exit code 0. Should a file that grows while it's read be refused?
2. **A cut in an export's last number can get a much slower layout,** even with `records`. README.md names the gap. Add `TOTALS,1500,2500000` to PARTS and cut it to `TOTALS,1500,2`. For PARTS alone, with `--window 1h --disk 1700K`, the plan promises 40.8% fewer reads. With the whole line, that layout takes 5,357,202 a day, and the present one 3,103,148. Should a last line with no line break get a warning?
3. **With room to spare, the same files are rebuilt again and again for almost nothing.** I carried out each plan for `--window 4h --disk 4G`, and added a day's growth. The next three nights had four more rebuilds, each of which took ORDERS or CUSTOMERS away for over 80 s to save under 0.3% of its reads. Two of those plans said "0.0% fewer". A least margin, as the review above suggests, would settle this too.
4. **A file that's crowded out by a `must` file is given a misleading reason.** With HISTORY as `must` and `--window 7m --disk 50M`, ORDERS is left alone because "the time and disk are better spent on other files". But ORDERS would save 2,035,123 reads a day, and HISTORY saves 17,216. The plan is right, but nothing in it says that the rule is the cause.
5. **`MB` and `GB` are taken as MiB and GiB.** So `--disk 500GB` allows 7.4% more than a disk that's measured in decimal has. The plan does say "of 500.0 GiB", but README.md only speaks of `K`.
