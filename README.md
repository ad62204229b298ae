# Electromechanical Baseball Cabinet

Simulates a baseball arcade machine from before processors, to show how it counts, and how it loses
runs as its contacts wear.

    stet build -o cabinet
    ./cabinet play sheets/worn.txt               # the account of each play, and the first miscount
    ./cabinet play sheets/sluggish.txt --slow 5  # the same as it happens, five times slower
    ./cabinet trial sheets/worn.txt --innings 100000 --brief
    echo 'hit 0 homer' | ./cabinet play

`trial` plays random innings in place of the sheet's hits, and replays the first that goes wrong.
`--brief` leaves out the account, and `--seed N` chooses other random numbers. Here the first
example loses ten runs:

       12.305 s  ones reel       turns from 0 to 1
       12.425 s  tens pulse      .......########  42 ms  MISSED: needs 45, wear took 33
       12.800 s  motor           rests

                    .      +---+---+---+  outs   WRONG: reels at 001; should be 011
                 .     .   | 0 | 0 | 1 |  @ .
                    ^      +---+---+---+

The exit code is 0 even after a miscount, 2 for a bad sheet or option, and 3 if output was lost.

## The cabinet
Each ball gets one turn of the motor. There are eight circuits, and each sends a pulse while both its
cam and its switch are shut.

| Circuit | Its switch is shut by | Its lobes, when new | It moves |
|-|-|-|-|
| `single`, `double`, `triple`, `homer` | that hit | the first 1 to 4 of 10-25, 70-85, 130-145, 190-205 | every runner one base |
| `out` | an out | 10-25 | the out wheel, whose third step clears the bases |
| `run` | a runner coming home | 50-65, 110-125, 170-185, 230-245 | the ones reel |
| `tens` | the ones reel passing 9 | 270-285 | the tens reel |
| `hundreds` | the tens reel passing 9 | 310-325 | the hundreds reel |

A part needs current for its *pull* time, and then takes its *travel* time to move. Worn contacts cut
the front off a pulse, and so does a part that's still moving. The last three switches spring open at
the end of each lobe, whether or not the reel moved, and that's how a run gets lost. A new cabinet's
pulses last 75 ms, so a reel's circuit can stand 30 ms of wear, and a wheel's 25.

## A sheet
A sheet only says what differs from a new cabinet. Times are whole milliseconds, and `#` starts a
comment.

| Line | Meaning |
|-|-|
| `hit 2500 double` | A `single`, `double`, `triple`, `homer` or `out` at that time. Hits go in order of time. |
| `cam tens 270-280 300-310` | All of a cam's lobes, in degrees from 0 to 360, in order and with gaps between them. |
| `wear run switch 12-36` | What a circuit's `cam` or `switch` takes off each pulse. A range is drawn afresh each time. |
| `part ones 45 80` | Pull and travel, for `runners` or `outs` (new: 50 100), or `ones`, `tens` or `hundreds` (45 80). |
| `motor 1800` | The time for one turn, which is at least 360. |
| `reels 98` | What the reels show at the start, from 0 to 999. |

Wear, pull, travel and a turn can each be up to 60,000, and a hit's time up to 10^15.

## Speed
These times are for four cores. `STET_CORES=1` keeps it to one, and the output is the same.

| Job | Time | Memory |
|-|-|-|
| A trial of five million innings, with a new cabinet | 15 ms | 5 MB |
| The same, with uneven wear on every contact | 80 ms | 5 MB |
| A sheet of a million hits, with `--brief` | 20 ms | 6 MB |
| The same, with its account of 517 MB written to a file | 90 ms | 10 MB |

The machine (src/machine.stet) follows a turn from one cam edge to the next. But few turns are really
different, so it works each out once, and after that it's repeated from memory. src/player.stet does
that for a game, and src/survey.stet for a trial. A trial of a very intricate cabinet, such as one
with more than 64 lobes, is all played on the machine (src/trial.stet), at under a million innings a
second.

## What's proved
These hold for any cams, wear and timing, in each turn that the machine works out. That a repeated
turn is a true copy is only tested, and most turns of a long game or trial are repeated.
- The turn ends, with every part still. Every batter so far is then on base, out or home.
- A pulse is recorded as missed exactly when it's shorter than its part's pull time. Each reel moves
  one whole digit for each of its pulses that wasn't missed, and no more. Finding the pulses and
  measuring their lengths is only tested.
- In a game, the turn is recorded as the first miscount just if there's been none, and the cabinet
  and the scorebook differ when it rests.
- In a game, the turn starts at its hit's time or when the motor next rests, whichever is later.

These always hold.
- The contact masks find just the circuits whose two contacts are shut.
- The scorebook's table of plays gives what its plain rules do.
- No line of a sheet can crash either the quick reader of hits or the reader of any line. Cutting a
  file into pieces and lines is only tested.

Two rules are checked after each stretch of repeated turns in a game, and the program stops if one is
broken: every batter is on base, out or home, and the cabinet agrees with the scorebook unless a
miscount has been recorded.

## What's only tested
- In good condition, the reels match the runs earned. A new cabinet is tried with every hit from
  every score that it can show, which is 120,000 cases. Worn and re-cut cabinets that are still in
  good condition are tried on random games.
- The mechanism agrees with a plain version that looks at each contact in each millisecond, on random
  cabinets in any state of repair.
- A game or trial with repeated turns agrees with one that's all played on the machine, on random
  cabinets. So do the quick ways of reading a sheet and printing an account, with the plain ways.
- The scorebook's rules, what a sheet's lines mean, a trial's counts, that a seed repeats its
  account, on one core or four, and all that's printed.
