# Electromechanical Baseball Cabinet

This command simulates a baseball arcade machine from before processors, for a museum's kiosk. It
shows how a motor, some cams and three score reels count runs, and how runs get lost as the contacts
wear.

## A first game
You give the program a *sheet*, which is a text file that says how the cabinet is worn and which
balls are hit. In this one, sheets/carry.txt, a contact takes 40 ms off each of its pulses, the reels
start at 9, and the player hits a home run at once.

    # The contact that carries into the tens reel is worn.
    wear tens cam 40
    reels 9
    hit 0 homer

Build the program, and play the sheet:

    stet build -o cabinet
    ./cabinet play sheets/carry.txt

It prints a chart of the cams, an *account* of each play, and a summary:

    The cams, at 1800 ms a turn:
    degrees  0           60          120         180         240         300
    single   __###___________________________________________________________________
    double   __###_________###_______________________________________________________
    triple   __###_________###_________###___________________________________________
    homer    __###_________###_________###_________###_______________________________
    out      __###___________________________________________________________________
    run      __________###_________###_________###_________###_______________________
    tens     ______________________________________________________###_______________
    hundreds ______________________________________________________________###_______
    Worn contacts: tens cam 40 ms

    Play 1: home run at 0.000 s
        0.125 s  homer pulse     ###############  75 ms  pulls the runner wheel
        0.225 s  runner wheel    runner on first
        0.425 s  homer pulse     ###############  75 ms  pulls the runner wheel
        0.525 s  runner wheel    runner on second
        0.725 s  homer pulse     ###############  75 ms  pulls the runner wheel
        0.825 s  runner wheel    runner on third
        1.025 s  homer pulse     ###############  75 ms  pulls the runner wheel
        1.125 s  runner wheel    a runner is home, bases empty
        1.225 s  run pulse       ###############  75 ms  pulls the ones reel
        1.305 s  ones reel       turns from 9 to 0
        1.425 s  tens pulse      ........#######  35 ms  MISSED: needs 45, wear took 40
        1.800 s  motor           rests

                    .      +---+---+---+  outs   WRONG: reels at 000; should be 010
                 .     .   | 0 | 0 | 0 |  . .
                    ^      +---+---+---+

    Batters  1: 1 home, 0 out, 0 on base
    Runs     1 earned, for a score of 10
    Reels    000, 10 runs short

    First miscount: play 1, when the motor rested at 1.800 s
      reels at 000; should be 010
    What slipped in that turn:
        1.425 s  tens pulse      ........#######  35 ms  MISSED: needs 45, wear took 40

The ones reel passed 9, but the pulse that should have carried to the tens reel was too short to move
it, and ten runs were lost. That's a *miscount*: the motor came to rest with the reels, the runners or
the outs different from the *scorebook*, which is the true state of the game.

## The commands
Each command reads the sheet that you name, or else standard input. There are more sheets in sheets/.

- `cabinet play SHEET` plays the sheet's hits, as above.
- `cabinet trial SHEET` plays random innings in place of the sheet's hits. It replays the first that
  miscounts, and says how many did.
- `cabinet inspect SHEET` measures the cabinet, says whether it's in good condition, and lists what
  to repair.

| Option | What it does |
|-|-|
| `--brief` | It leaves out the chart and the account, or all of an inspection but its repairs. |
| `--slow N` | It prints each turn as it happens, N times slower than life. |
| `--seed N` | It chooses other random numbers. The seed is 1 unless you give one. |
| `--timer N` | It goes after `play`, and plays only the balls that are hit by N milliseconds. |
| `--innings N` | It goes after `trial` or `inspect`, and plays N innings in place of 10,000. |

The exit code is 0 even after a miscount or a poor inspection, 2 for a bad sheet or option, and 3 if
output was lost. If its reader goes away, as with `| head`, the tool ends quietly with 141.

## The cabinet
Each ball gets one turn of the motor, and the next has to wait until every part has stopped. There
are eight circuits, and each has two contacts: a switch, and a cam that's shut while one of its
*lobes* goes by. A circuit sends a pulse while both are shut. Lobes are given in degrees of the turn.

| Circuit | Its switch is shut by | Its lobes, when new | It moves |
|-|-|-|-|
| `single`, `double`, `triple`, `homer` | that hit | the first 1 to 4 of 10-25, 70-85, 130-145, 190-205 | every runner one base |
| `out` | an out | 10-25 | the out wheel, whose third step clears the bases |
| `run` | a runner coming home | 50-65, 110-125, 170-185, 230-245 | the ones reel |
| `tens` | the ones reel passing 9 | 270-285 | the tens reel |
| `hundreds` | the tens reel passing 9 | 310-325 | the hundreds reel |

A part needs current for its *pull* time, and then takes its *travel* time to move. Worn contacts cut
the front off a pulse, and so does a part that's still moving. The last three switches spring open at
the end of each lobe, whether or not the reel moved, and that's how a run gets lost. A new cabinet's
pulses last 75 ms, so a reel's circuit can stand 30 ms of wear, and a wheel's 25.

A pulse's bar has fifteen places, which stand for the time that its contacts were shut, or for its
part's pull time if that's longer. The `#`s are the pulse's share of that, rounded down.

A missed pulse gives the first of these causes that applies.

| Cause | Meaning |
|-|-|
| `the lobe gave only N` | The whole lobe lasts N ms, which is less than the pull time. |
| `the PART came N ms late` | That part shut the switch N ms into the lobe, and left less than the pull time. |
| `it was still moving` | The part that it was to move didn't stop in time. |
| `wear took N` | Clean contacts would have moved the part. |

A `run`, `tens` or `hundreds` switch that no lobe has opened holds a count that the reels don't have.
At every rest, each such switch gets a line, in that order:

        1.800 s  tens switch     STILL SET: no lobe came after it shut
        1.800 s  motor           rests

If the cam of the first miscount's own hit has a different number of lobes than when new, the summary
says so, after anything that slipped. No other cam gets such a line:

    The single cam has 3 lobes, and needs 1.

## A sheet
A sheet only says what differs from a new cabinet. Times are whole milliseconds, and `#` starts a
comment.

Only LF ends a line. A CR may be the last character of a line, including a last line with no LF.
Anywhere else, even in a comment, it has the sheet refused with `line N: a carriage return without a
line feed`. The first bad line is the one reported, and on that line this reason comes before any
other. Next comes `line N: a line break inside a comment`, for a comment that holds a vertical tab, a
form feed, U+0085, U+2028 or U+2029.

| Line | Meaning |
|-|-|
| `hit 2500 double` | A `single`, `double`, `triple`, `homer` or `out` at that time. Hits go in order of time. |
| `cam tens 270-280 300-310` | All of a cam's lobes, in degrees from 0 to 360, in order and with gaps between them. |
| `wear run switch 12-36` | What a circuit's `cam` or `switch` takes off each pulse. A range is drawn afresh each time. |
| `part ones 45 80` | Pull and travel, for `runners` or `outs` (new: 50 100), or `ones`, `tens` or `hundreds` (45 80). |
| `motor 1800` | The time for one turn, which is at least 360. |
| `reels 98` | What the reels show at the start, from 0 to 999. |

Wear, pull, travel and a turn can each be up to 60,000, and a hit's time up to 10^15.

Sheets have three limits that could mislead you.
- A lobe can't run on through 360 degrees, so `350-10` is refused, and `0-10 350-360` counts as two
  lobes.
- A sheet that's cut short may still be accepted, as when `wear run switch 40` is cut to
  `wear run switch 4`.
- A file that's edited in place while it's read can be played as a mix of the old text and the new,
  so it's safer to rename a new file over it.

## The coin timer
`play --timer N` gives a game N milliseconds on the account's clock, from 0 to 10^15. Every hit at
or before N is played, in order, however long it waits for the motor. No later one is, even if the
motor is still turning. If any hits are left, the summary has a line after `Reels`:

    Timer    ran out at 10.000 s, with 3 hits unplayed

The rest of the summary is about the plays that were made, and the exit code is still 0. Slow motion
doesn't change which hits are played. The whole sheet is still read, so a bad line or a setting
counts wherever it is.

## An inspection
`inspect` reads a sheet and takes options as `trial` does, but `--slow` does nothing. It prints three
sections. Lobes count from 1, and NOTES.md says what good condition is.

**Margins** has a row for each circuit, in milliseconds, with `-` where there's nothing to measure. A
margin of 0 passes.

| Column | Meaning |
|-|-|
| `Lobe` | Its shortest lobe. |
| `Pull` | Its part's pull time. |
| `Wear` | The most that its two contacts can take together. |
| `Spare` | Lobe less Pull and Wear. |
| `Timing` | The least time to spare in good condition's checks on its part's stops after this cam's lobes. A check that involves a cam with the wrong number of lobes is left out. |

**Condition** is `In good condition.`, or else every breach. A check that's left out of `Timing` isn't
a breach either. Breaches go circuit by circuit, and in a circuit the first two of these forms come
first. The rest go lobe by lobe, in this order:

    tens cam has 2 lobes, and needs 1
    run pulses can fall 6 ms short
    homer lobe 1: the runner wheel stops 15 ms after homer lobe 2 begins
    homer lobe 1: the runner wheel stops 115 ms after run lobe 1 begins
    homer lobe 2: the runner wheel stops 5 ms before run lobe 1 ends

**Repairs** are the fewest that leave the cabinet in good condition, even if no inning miscounts.
Each puts back as new one contact, one whole cam, one part's pull and travel, or the motor. Its count
is what `trial` reports with the repairs so far. `--brief` prints this section alone, ready to add to
the end of the sheet:

    # As it is: 2,619 of 10,000 innings miscounted
    wear tens cam 0  # then 2,377
    wear run switch 0  # then 0

Contacts come first, the most worn first by the top of the range. Ties go in the circuits' order,
with cam before switch. Then come the cams in the circuits' order, the parts (`runners`, `outs`,
`ones`, `tens`, `hundreds`) and the motor. Of equally short lists, the one that's given is the one
whose first differing repair comes earlier in that order.

## Speed
These times are for four cores. `STET_CORES=1` keeps it to one, and the output is the same.

| Job | Time | Memory |
|-|-|-|
| A trial of five million innings, with a new cabinet | 15 ms | 5 MB |
| The same, with uneven wear on every contact | 80 ms | 5 MB |
| A sheet of a million hits, with `--brief` | 20 ms | 6 MB |
| The same, with its account of 517 MB written to a file | 90 ms | 10 MB |
| An inspection with all thirty settings changed, apart from its trials | 70 ms | 4 MB |

The machine (src/machine.stet) follows a turn from one cam edge to the next. But few turns are really
different, so it works each out once, and after that it's repeated from memory. src/player.stet does
that for a game, with src/memory.stet. A trial that's run that way is a *survey* (src/survey.stet).
A trial of a very intricate cabinet, such as one with more than 64 lobes, is all played on the
machine (src/trial.stet), at under a million innings a second.

A trial takes about as long with any seed. A survey can't follow the rare random number that has to
be drawn again, so the machine plays some 19,000 innings there, and then the survey goes on.

## What's proved
The compiler proves these for every input. They're about what the program works out for a given
cabinet, and only cover the printed text where they say so.

**A game.** These hold for every play, whether it's worked out or repeated, with any cams, wear and
timing. src/record.stet and src/history.stet spell them out.
- In good condition, the reels, the runners and the outs match the scorebook whenever the motor
  rests. NOTES.md says what good condition is.
- Whenever the motor rests, the counts of batters on base, out and home add up to the batters so far.
- A pulse that's recorded is marked as missed exactly when it's shorter than its part's pull time.
  Each reel and wheel makes one whole step for each of its pulses that wasn't missed, and no more.
- A pulse ends with a lobe of its cam. It began with that lobe, or when its switch shut if that was
  later. It loses an amount of wear that the sheet allows, or the time that its part was still
  moving if that's more. Each lobe of the hit's own cam sends one.
- A missed pulse is given the first cause that applies, of the four under "The cabinet", with the
  lobe's true length and the switch's true lateness.
- The number of places to fill in a missed pulse's bar is less than fifteen. For any other pulse, it's
  fifteen just if none of the pulse was lost.
- The packed contact masks, which test all eight circuits at once, find just those whose cam and
  switch are both shut.
- The scorebook moves every runner as far as the batter, and the third out clears the bases.
- The miscount that's reported is the first rest at which the cabinet and the scorebook differ, and
  none is reported only if there was none. The same goes for the first play with wrong reels.
- If the first miscount's own cam has the wrong number of lobes, the summary's text has the line that
  says so, with the true numbers.
- A turn starts at its hit's time or when the motor next rests, whichever is later. It lasts until
  the motor has gone round and every part has stopped, and the machine always gets there.
- By the summary, each hit that was read has been played once, in order, or is counted as unplayed.
  The unplayed ones are the last on the sheet, and with no timer there are none.
- Every ball that's hit by the time the timer runs out is played, however long it waits for the
  motor. The count of unplayed hits is of just the later ones.

**A sheet.** src/sheet_text.stet says which hits a text has.
- A line adds just the hit that it spells, and no line can crash the program as it's parsed.
- A well-formed hit is only refused for being earlier than the one before it, for a lone CR, or for
  a line break in its comment.
- A line is refused for a lone CR exactly when it has a CR before its last character. Any other is
  refused for a line break exactly when its comment holds one of the five.
- Standard input, or a file of up to 256 KB, gives just the hits on its lines, in order, unless the
  sheet is refused or changes while it's read.
- A longer file is read in pieces. Each piece has just the hits on the lines that it took, and
  joining one on loses and changes none.
- Packing the hits to save memory loses and changes none.

**A trial.** src/trial_proof.stet spells these out. Most trials are surveys (see "Speed"), so the
second point rarely applies.
- The inning that any trial names is a whole inning that was played as a game, and really
  miscounted. So a cabinet in good condition never has one.
- In a trial that isn't a survey, each inning is a game that starts at the true score. Every count
  is the total over those games, and the inning that's named is the first miscounted.

**An inspection.** These cover its margins, its breaches and its choice of repairs.
- A cabinet has no breach exactly when it's in good condition, so one with none never miscounts.
- Every breach that's found is real, with the true number, and none is left out, apart from timing
  checks that involve a cam with the wrong number of lobes.
- Each circuit's Lobe, Spare and Timing are the true ones, and only missing if there's nothing to
  measure.
- With the repairs that are found, any cabinet is in good condition, and no shorter list of repairs
  would do that. The search always finds a list, since a new cabinet is in good condition.

## What's checked as it runs
The program stops if one of these is broken.
- If a survey counts any miscounted innings, the machine finds one to name. So it can't report any
  for a cabinet in good condition. If it counts none, nothing checks that.
- A turn that's added to the game's memory fits the ones already there: if two have gone the same
  way so far, the same pulse's wear or reel's digit decides what happens next.

## What's only tested
**A game.** Several of these are compared, on random cabinets, with a plain version of the machine
that looks at each contact in each millisecond (src/plain.tests).
- Each batter is counted in the right one of on base, out and home, and the summary divides them so.
- Every short pulse to a reel is recorded, and a late switch is blamed on the right part.
- In a cabinet that isn't in good condition, the right lobes of the `run`, `tens` and `hundreds` cams
  send a pulse, and a count is lost just when a switch is set again while it's shut.
- The account shows STILL SET for just the switches that are set at each rest.
- A repeated turn is the very one that the machine would make with the same random numbers.
- Each of a new cabinet's turns takes 1,800 ms. That's tried with every hit from every score that it
  can show, which is 120,000 cases.
- A timed game's plays are the very ones that the untimed game begins with, down to the wear that's
  drawn. Its output, with the `Timer` line, is compared with that of a sheet that's cut by hand, on
  random cabinets, and for a long game on one core and on four.
- The faults that the summary lists for the first miscount account for every runner who came home
  and isn't on the reels.
- The summary's line about a cam's lobes is in the right place, and no other cam gets one.
- A bar that isn't full has the right number of places filled, and every bar is drawn as it was
  worked out.

**A sheet.**
- Each sheet is handed to one of the readers, a good one isn't refused, and an error gives the right
  line number.
- The lines that aren't hits take effect as they're written.
- A long file's pieces are all handed on as they were read, so the whole file gives just its hits.
- A file that grows or shrinks while it's read is played as it was before or after, or is refused.
  One that can't be read is refused.

**A trial.**
- A survey's counts are right, even a count of no miscounts, and the inning that it names is one of
  its own and the first miscounted. Surveys are compared with the proved trial, on random cabinets in
  any state of repair, and with numbers that have to be drawn again at any point.
- The innings are dealt as NOTES.md says, and the replay of one has the same miscount.
- No seed makes a trial much slower. A few of the rarest are timed against usual ones.

**An inspection.**
- Each count of miscounted innings is a trial's, with the repairs so far.
- The breaches and the repairs come in the right order, and the right one of equally short lists is
  given. The repairs are compared with a plain version that tries every list, on random cabinets with
  up to twelve settings changed.
- A repair's line does to a sheet just what the repair does.

**The command.**
- The options, such as `--timer`, take effect as they're written, and the exit codes are as above.
- A seed repeats its account, on one core or four.
- The rest of what's printed is compared with examples that are written out in the tests.

## Running the checks
`stet prove --thorough` checks the proofs, and `stet test --thorough --scripts` runs the tests. Each
module's tests are beside it in src/. Those in src/end_to_end/ run the whole command on a simulated
machine, and the scripts in test/ give the built program its largest inputs.
