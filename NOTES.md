# Notes

## Open questions
- **Which batch system is it?** SPEC.md names no hash and no page format, so the planner has a format of its own. Its counts are exact for that format, and only a guide to any other.
- **When is an old file's space free again?** The planner takes the safe reading: not until morning. So all of the night's new copies have to fit in the disk allowance together.
- **Is a layout with fewer but larger reads slower?** It can be. The planner maximizes the page reads saved, as SPEC.md says, but refuses a layout whose reads would take longer.

## Rules that must always hold
1. The pages and reads that are predicted for my records are exactly those of the rebuilt copy.
2. Every record survives a rebuild, once, with its key and length intact.
3. Tonight's rebuilds fit in my maintenance window.
4. Tonight's rebuilds fit in my disk allowance.
5. I'm never told to rebuild a file into a slower layout, either for today's records or once it has grown.
6. No other choice among the tested layouts saves more reads, or else the plan says how much it may have missed.
