# Reviews

## 2027-01-08, at 7e75d0e
No bug was found.

### What was tried
- **Games.** 10,000 on random cabinets, about half with a timer, against a model written for the
  review. Every pulse, cause, overrun, STILL SET line and rest agreed, as did the batters, the
  `Timer` line and the first miscount.
- **The quick ways against the plain ones.** 43,000 trials, with a hundred more of a million innings,
  against a build that never surveys, and 14,000 games against working out every turn. The cabinets
  had flat, crowded and all-round cams, uneven wear, and the fastest and slowest motors and parts.
  The output was the same to the byte, with `STET_CORES` from 1 to 16.
- **Inspections.** On 2,600 random cabinets, the condition was as NOTES.md defines it, each count was
  the plain trial's, and the printed repairs left the cabinet good.
- **Sheets.** 2,200 long files, with settings anywhere and bad lines at the joins between pieces,
  against the same text piped in with CR LF. Also a byte order mark, a 300 MB comment, the program's
  own output, and a linked file that's cut, grown, replaced or removed while it's read.
- **Limits.** The timer's edges, hits at 10^15, the largest seed and `--slow`, full and closed
  output, a billion innings (5 s), and 180 lobes on every cam (1.2 s to inspect). A timer doesn't
  slow a sheet of two million hits.

### For the owner to decide
None of these is counted as a bug, but each could mislead or hinder a user.
1. **The timer can end a game with a carry still held.** With `part ones 45 280`, `reels 9`,
   `hit 0 homer` and `hit 0 out`, the second turn clears the carry, and the game ends
   `010, correct`. With `--timer 1000`, it ends `000, 10 runs short`. NOTES.md gives that rule, but
   the summary only tells a held count from a lost one in the first miscount's turn.
2. **A sheet that's cut short can pass as a good cabinet.** `wear run switch 40` miscounts 5,082 of
   10,000 innings. Cut to `wear run switch 4`, with no LF, it miscounts none and gets no repairs.
   README.md allows a last line with no LF, so there's no warning.
3. **A sheet that's edited in place while it's read can be played as a mix.** During a read of eight
   million outs, the first line was changed from `reels 100` to `reels 200`, and then the last to a
   home run. The score was 101, with exit code 0, though the old sheet gives 100 and the new 201.
   It takes an edit within a fraction of a second. Renaming a new file over the old one is safe.
4. **Repairs can't be appended to a sheet that ends in a CR with no LF.** That ending is allowed, but
   after `printf 'motor 900\r' > s; cabinet inspect s --brief >> s`, the sheet is refused with
   `line 1: a carriage return without a line feed`.
