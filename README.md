# Electromechanical Baseball Cabinet

Simulates a baseball arcade machine from before processors, to show how it counts, and how it loses
runs as its contacts wear.

    stet build -o cabinet
    ./cabinet play sheets/worn.txt               # the account of each play, and the first miscount
    ./cabinet play sheets/sluggish.txt --slow 5  # the same as it happens, five times slower
    ./cabinet trial sheets/worn.txt --innings 100000 --brief
    echo 'hit 0 homer' | ./cabinet play

`trial` plays random innings in place of the sheet's hits, at about half a million a second, and
replays the first that goes wrong. `--brief` leaves out the account, and `--seed N` chooses other
random numbers. Here the first example loses ten runs:

       12.305 s  ones reel       turns from 0 to 1
       12.425 s  tens pulse      .......########  42 ms  MISSED: needs 45, wear took 33
       12.800 s  motor           rests

                    .      +---+---+---+  outs   WRONG: reels at 001; should be 011
                 .     .   | 0 | 0 | 1 |  @ .
                    ^      +---+---+---+

The exit code is 0 even after a miscount, 2 for a bad sheet or option, and 3 if output was lost.

## The cabinet
Each ball gets one turn of the motor. There are eight circuits, and each sends a pulse while both its
cam and its switch are shut.

| Circuit | Its switch is shut by | Its lobes, when new | It moves |
|-|-|-|-|
| `single`, `double`, `triple`, `homer` | that hit | the first 1 to 4 of 10-25, 70-85, 130-145, 190-205 | every runner one base |
| `out` | an out | 10-25 | the out wheel, whose third step clears the bases |
| `run` | a runner coming home | 50-65, 110-125, 170-185, 230-245 | the ones reel |
| `tens` | the ones reel passing 9 | 270-285 | the tens reel |
| `hundreds` | the tens reel passing 9 | 310-325 | the hundreds reel |

A part needs current for its *pull* time, and then takes its *travel* time to move. Worn contacts cut
the front off a pulse, and so does a part that's still moving. The last three switches spring open at
the end of each lobe, whether or not the reel moved, and that's how a run gets lost. A new cabinet's
pulses last 75 ms, so a reel's circuit can stand 30 ms of wear, and a wheel's 25.

## A sheet
A sheet only says what differs from a new cabinet. Times are whole milliseconds, and `#` starts a
comment.

| Line | Meaning |
|-|-|
| `hit 2500 double` | A `single`, `double`, `triple`, `homer` or `out` at that time. Hits go in order of time. |
| `cam tens 270-280 300-310` | All of a cam's lobes, in degrees from 0 to 360, in order and with gaps between them. |
| `wear run switch 12-36` | What a circuit's `cam` or `switch` takes off each pulse. A range is drawn afresh each time. |
| `part ones 45 80` | Pull and travel, for `runners` or `outs` (new: 50 100), or `ones`, `tens` or `hundreds` (45 80). |
| `motor 1800` | The time for one turn, which is at least 360. |
| `reels 98` | What the reels show at the start, from 0 to 999. |

Wear, pull, travel and a turn can each be up to 60,000, and a hit's time up to 10^15.

## What's proved
These hold for any cams, wear and timing.
- Every turn ends, with every part still. Every batter so far is then on base, out or home.
- A pulse is recorded as missed exactly when it's shorter than its part's pull time. In a turn, each
  reel moves one whole digit for each of its pulses that wasn't missed, and no more. Finding the
  pulses and measuring their lengths is only tested.
- In a game, a miscount is recorded at the first rest where the cabinet and the scorebook differ,
  and only then.
- A hit's turn starts at its own time or when the motor next rests, whichever is later.
- The contact masks find just the circuits whose two contacts are shut.
- No line of a sheet can crash its reader.

## What's only tested
- In good condition, the reels match the runs earned. A new cabinet is tried with every hit from
  every score that it can show, which is 120,000 cases. Worn and re-cut cabinets that are still in
  good condition are tried on random games.
- The mechanism agrees with a plain version that looks at each contact in each millisecond, on random
  cabinets in any state of repair.
- The scorebook's rules, what a sheet's lines mean, a trial's counts, that a seed repeats its
  account, and all that's printed.
