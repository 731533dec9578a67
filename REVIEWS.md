# Reviews

## 2027-01-09, after `--changeover`
**No bug was found.**

### What was tried
- About 10,500 random sites of up to four files, against a model that shares no code with the program. They had quotes, CR LF, long keys, lengths at the edges of pages, limits, `must` and `never` files, and changeovers. With no growth, every list of layouts, count of tested layouts, plan, refusal and printed time agreed, at allowances that just fit or were one short. With growth, they were only run to look for a panic.
- About 170 odd exports, catalogs, names, times and sizes, and both ends of `--changeover`.
- Links, a pipe, a full disk, the same records in three orders, and an export that's replaced or rewritten while it's read.
- Sites of 20,000 files, of 3,000 equal files, and of nothing but `must` files. Files of 79 million records, of 65,000-byte keys, and of nearly 256 GiB.

### For the owner to decide
None of these breaks a stated rule, but each could hurt a user.
1. **"Never slower" can fail once other records arrive than the forecast's.** 300 files of 2,000 records, with a few busy ones, grew 10% a month and had about 6% more disk than their primary pages. 82 were given a rebuild. After three months' new records with other keys, 16 of those took more reads than the old layout would have. The worst was promised 0.6% fewer and took 8.8% more. Should a rebuild have to save some margin?
2. **A catalog that's cut short isn't noticed.** If its last line was `A,3,512,100,1,never` and is cut after the last comma, A is rebuilt. README.md only warns of a cut export. And without `records`, an export that's cut down to its header is left alone because "no tested layout saves reads", with exit code 0.
3. **A misspelled rule heading is ignored.** `Max_Size` is refused, but `max size`, `max-size` and `maxSize` aren't. With `max size` of `1K`, the plan has a 48 KiB copy and no warning.
4. **A long changeover loosens a large plan's bound.** On the whole site with `--window 4h --disk 4G`, it's within 25,321 reads/day of the best with none, and 6,508,322 at `20m`, which is 3% of what that plan saves. The plan says so.
5. **A small file that grows enormously is slow to plan.** The first 1,000 records of the example's ORDERS, listed as `NEW,101,2048,1600,60`, take 101 s and 5 GB with `plan --months 24`. They grow to 79 million, and another file that really has so many took 18 s. That growth seemed too unlikely to count as a bug. At 1.8 million it's under a second.
6. **A `never` file's growth can stop the whole plan,** if it would pass 100 million records or 256 GiB. The message names the file.
