# Reviews

## 2027-01-08, at 7e75d0e
No bug was found.

### What was tried
- **Games.** 10,000 on random cabinets, about half with a timer, against a model written for the
  review. Every pulse, cause, overrun, STILL SET line and rest agreed, as did the batters, the
  `Timer` line and the first miscount.
- **The quick ways against the plain ones.** 43,000 trials, with a hundred more of a million innings,
  against a build that never surveys, and 14,000 games against working out every turn. The cabinets
  had flat, crowded and all-round cams, uneven wear, and the fastest and slowest motors and parts.
  The output was the same to the byte, with `STET_CORES` from 1 to 16.
- **Inspections.** On 2,600 random cabinets, the condition was as NOTES.md defines it, each count was
  the plain trial's, and the printed repairs left the cabinet good.
- **Sheets.** 2,200 long files, with settings anywhere and bad lines at the joins between pieces,
  against the same text piped in with CR LF. Also a byte order mark, a 300 MB comment, the program's
  own output, and a linked file that's cut, grown, replaced or removed while it's read.
- **Limits.** The timer's edges, hits at 10^15, the largest seed and `--slow`, full and closed
  output, a billion innings (5 s), and 180 lobes on every cam (1.2 s to inspect). A timer doesn't
  slow a sheet of two million hits.

### For the owner to decide
None of these is counted as a bug, but each could mislead or hinder a user.
1. **The timer can end a game with a carry still held.** With `part ones 45 280`, `reels 9`,
   `hit 0 homer` and `hit 0 out`, the second turn clears the carry, and the game ends
   `010, correct`. With `--timer 1000`, it ends `000, 10 runs short`. NOTES.md gives that rule, but
   the summary only tells a held count from a lost one in the first miscount's turn.
2. **A sheet that's cut short can pass as a good cabinet.** `wear run switch 40` miscounts 5,082 of
   10,000 innings. Cut to `wear run switch 4`, with no LF, it miscounts none and gets no repairs.
   README.md allows a last line with no LF, so there's no warning.
3. **A sheet that's edited in place while it's read can be played as a mix.** During a read of eight
   million outs, the first line was changed from `reels 100` to `reels 200`, and then the last to a
   home run. The score was 101, with exit code 0, though the old sheet gives 100 and the new 201.
   It takes an edit within a fraction of a second. Renaming a new file over the old one is safe.
4. **Repairs can't be appended to a sheet that ends in a CR with no LF.** That ending is allowed, but
   after `printf 'motor 900\r' > s; cabinet inspect s --brief >> s`, the sheet is refused with
   `line 1: a carriage return without a line feed`.

## 2027-01-08, at a9247d5
No bug was found. This review looked where the one above didn't.

### What was tried
- **All that's printed, to the byte.** 7,700 games, 7,400 trials and 7,600 inspections on random
  cabinets, against a model written for this review, which draws its own random numbers from the
  seed. That covers the chart, the bars, the faces, the summary's faults, how innings are dealt, a
  trial's counts and replay, the margins, the order of breaches, and ties among lists of repairs.
  About 650 of the runs were on an emulated processor.
- **Ways in.** Named pipes, `<(…)`, `/dev/stdin`, a partly read or closed standard input, typing at a
  terminal, a byte at a time, and a writer that stalls for five minutes. Also odd file names, odd
  numbers and spacing in lines and options, repeated options, and repairs appended twice.
- **Ways out.** A terminal, a socket and a pipe, blocking or not, a reader that stalls for five
  minutes, a file that stops growing as late as the last byte, and stopping and resuming the program.
- **Slow motion by the clock.** A game due to take 14.400 s took 14.416 s. The text was the same as
  without `--slow`, with a timer and in a trial's replay too. Ctrl-C ends it.
- **Speed.** Trials of five million innings on 1,500 cabinets with ordinary wear, re-cut cams and
  slow parts. The slowest took 0.3 s. But see item 1.

### For the owner to decide
None of these is counted as a bug, but each could mislead or hinder a user.
1. **A rare seed makes a very long trial forty times slower.** Take the sheet `wear single cam 0-22`,
   `wear out cam 0-24`, `wear out switch 0-26`, `wear run cam 0-28` and `wear run switch 0-30`.
   `trial --brief --innings 200000000` takes 2.4 s with `--seed 1256`, and 98 s with `--seed 1257`,
   with no word of why. README.md only warns that a very intricate cabinet is slow. It isn't counted
   because the seed had to be searched for: by calculation, about one in 650 does this at that
   length, and one in 26,000 at five million innings, where it would cost a few seconds.
2. **A comment can still hide a setting behind what looks like a line's end.** `inspect` calls
   `printf '# worn\xe2\x80\xa8wear run switch 40\n'` good, with no innings miscounted. With an LF in
   place of that Unicode line separator, it finds 5,082. U+0085 and a vertical tab do the same.
   README.md says that only LF ends a line, but this is the harm for which a lone CR is refused.
3. **A harmless missed pulse can hide the real cause of a miscount.** With
   `cam single 10-25 70-85 130-131` and `hit 0 single`, the second lobe takes the runner a base too
   far. Under "What slipped", the summary gives only the third: `needs 50, the lobe gave only 5`.
   Lengthening that lobe would make things worse. NOTES.md gives that rule, and `inspect` does say
   that the cam has too many lobes.
4. **A lobe can't run on through 360 degrees.** `350-10` is refused, and `cam out 0-10 350-360` is
   accepted as two lobes, though on a round cam there's no gap between them. One out counts as two.
