# Notes

## Open questions
- **What is a miscount?** The spec speaks of the reels, but a runner who is left a base short costs
  a run several plays later. So a miscount is any rest at which the reels, the runners or the outs
  differ from the scorebook. If the reels only go wrong later, that play is named too.
- **What becomes of a batter whose every pulse is missed?** He never reaches first, so he is out.
  No pulse goes to the out wheel for him.
- **What happens after 999 runs?** There are three reels, and they roll over to 000 like an
  odometer. That is reported, and isn't a miscount.

## Rules that must always hold
1. In good condition, the reels match the runs earned once the motor rests. A cabinet is in good
   condition if its cams come in order, and wear leaves every pulse long enough.
2. Every batter ends up on base, out or home, however worn the cabinet is.
3. A pulse too short to move a reel is recorded as missed and never half counted.
4. The miscount that is reported is a real one, and none came before it.
5. No hit is lost because it came while the motor was turning.
6. The same sheet and seed always give the same account.
