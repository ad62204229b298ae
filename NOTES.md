# Notes

## Open questions
There are none.

## Rules that must always hold
1. In good condition, the reels match the runs earned once the motor rests. Some other cabinets
   count correctly too, but a cabinet is only in good condition if the worst wear leaves every lobe
   long enough to pull its part, and its cams come in order, which means all of these
   (src/condition.stet):
   - Each cam has as many lobes as when it was new, and its part stops before the next one begins.
   - The runners finish their first step by the time that the `run` cam's first lobe begins. They
     finish each later step in the gap before the `run` lobe of the same number.
   - The ones reel stops, after the last `run` lobe, by the time that the `tens` lobe begins. The
     tens reel stops by the time that the `hundreds` lobe begins.
2. Every batter ends up on base, out or home, however worn the cabinet is.
3. A pulse too short to move a reel is recorded as missed and never half counted. A missed pulse
   never has a full bar, and the cause given for it is true: a lobe that's long enough is never
   blamed, nor is a part that came in time.
4. The miscount that is reported is a real one, and none came before it. Whenever its own cam has
   the wrong number of lobes, the summary says so, with the true numbers.
5. No hit is lost because it came while the motor was turning. Every ball that's hit by the time the
   timer runs out is played once, exactly as in the untimed game with the same sheet and seed, and
   every later one is counted as unplayed.
6. The same sheet and seed always give the same account.
7. The account shows STILL SET for just those switches that are set at that rest, however long the
   game.
8. A cabinet that `inspect` calls good never miscounts. Any other has at least one breach listed,
   and every breach listed is real. With the listed repairs added, any cabinet is in good condition,
   and no shorter list would do that.

## Other rules
- A game has as many innings as its hits make. Nobody advances on an out.
- A batter whose every pulse is missed is out, and the out wheel doesn't count him.
- After 999, the reels roll over to 000. That is reported, and isn't a miscount.
- A cam's edge falls on the whole millisecond at or before its angle. If a lobe ends in the
  millisecond that a part arrives, the lobe ends first.
- The wear of a circuit's two contacts adds up.
- A `run`, `tens` or `hundreds` switch that shuts after its cam's last lobe stays shut until the next
  ball's turn, and gets no turn of its own when the game ends. If it's set again while shut, one
  count is lost, which a trial calls an overrun.
- The summary counts batters by where the cabinet really sent them, which may not be where the
  scorebook has them. Runners left at the third out count as on base.
- The summary lists what slipped in the first miscount's turn: each missed pulse, each overrun and
  each switch that's still set when the motor rests. If there are none, it blames the cams. If the
  reels only go wrong in a later play, that play is named too.
- A `cam` line with no lobes is a cam that has worn flat.
- A later setting in a sheet replaces an earlier one, and holds for the whole game.
- Lines that are added to a sheet's file while it's being read aren't played. If a read finds that
  the file has become shorter, the sheet is refused as busy.
- `--slow` doesn't wait while the motor rests, and does nothing with `--brief`.
- In a trial, 55% of balls are outs, 25% singles, 10% doubles, 3% triples and 7% home runs. One seed
  gives every cabinet the same innings.
- Before each inning of a trial, the cabinet is set to the true score. Runs lost or given away are
  how far its reels are from the scorebook when the inning ends.
- `inspect` measures a cam's shortest lobe, and so its Spare, even if it has the wrong number of
  lobes.
- The fewest repairs may include a setting that no breach names, such as the motor. One repair may
  raise the count of miscounted innings until a later one is made.
- The first line of the repairs says `innings` even for a trial of one.
