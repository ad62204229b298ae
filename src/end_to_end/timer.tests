// Which hits `play --timer` plays, and what it says of the rest.
import random
import server/scenarios { run_command }
import /src/account
import /src/samples
import ./tool { output_of, plays_of, refusal, with_tool }

const boardwalk_sheet = """
  wear run switch 12-36
  wear tens cam 20-38
  reels 7
  hit 500 single
  hit 3000 double
  hit 3800 out
  hit 8000 single
  hit 11000 homer
  hit 14000 out
  hit 16500 out

  """

test "the summary of a timed game is about the plays that were made" with scenarios {
  expected = """
    Batters  4: 1 home, 1 out, 2 on base
    Runs     1 earned, for a score of 8
    Reels    008, correct
    Timer    ran out at 10.000 s, with 3 hits unplayed

    No miscount.

    """
  with_tool(files: [("sheet.txt", boardwalk_sheet)], () => {
    expect output_of("play sheet.txt --timer 10000 --brief", "") == expected
  })
}

test "a ball that's hit just as the timer runs out is in time" with scenarios {
  expected = """
    Batters  6: 4 home, 2 out, 0 on base
    Runs     4 earned, for a score of 11
    Reels    001, 10 runs short
    Timer    ran out at 14.000 s, with 1 hit unplayed

    First miscount: play 5, when the motor rested at 12.800 s
      reels at 001; should be 011
    What slipped in that turn:
       12.425 s  tens pulse      .......########  42 ms  MISSED: needs 45, wear took 33

    """
  with_tool(files: [("sheet.txt", boardwalk_sheet)], () => {
    expect output_of("play sheet.txt --timer 14000 --brief", "") == expected
  })
}

test "a ball that's hit in time is played, though the motor is busy" with scenarios {
  expected = """
    Batters  2: 2 home, 0 out, 0 on base
    Runs     2 earned
    Reels    002, correct

    No miscount.

    """
  sheet = "hit 0 single\nhit 100 homer\n"
  with_tool(() => {
    expect output_of("play --timer 1000 --brief", sheet) == expected
  })
}

test "balls wait their turns after the timer runs out, but later ones get none" with scenarios {
  expected = """
    Play 1: single at 0.000 s
        0.125 s  single pulse    ###############  75 ms  pulls the runner wheel
        0.225 s  runner wheel    runner on first
        1.800 s  motor           rests

                    .      +---+---+---+  outs
                 .     @   | 0 | 0 | 0 |  . .
                    ^      +---+---+---+

    Play 2: double at 0.100 s, waits 1.700 s for the motor
        1.925 s  double pulse    ###############  75 ms  pulls the runner wheel
        2.025 s  runner wheel    runners on first and second
        2.225 s  double pulse    ###############  75 ms  pulls the runner wheel
        2.325 s  runner wheel    runners on second and third
        3.600 s  motor           rests

                    @      +---+---+---+  outs
                 @     .   | 0 | 0 | 0 |  . .
                    ^      +---+---+---+

    Play 3: single at 1.000 s, waits 2.600 s for the motor
        3.725 s  single pulse    ###############  75 ms  pulls the runner wheel
        3.825 s  runner wheel    a runner is home, runners on first and third
        3.925 s  run pulse       ###############  75 ms  pulls the ones reel
        4.005 s  ones reel       turns from 0 to 1
        5.400 s  motor           rests

                    .      +---+---+---+  outs
                 @     @   | 0 | 0 | 1 |  . .
                    ^      +---+---+---+

    Batters  3: 1 home, 0 out, 2 on base
    Runs     1 earned
    Reels    001, correct
    Timer    ran out at 1.000 s, with 2 hits unplayed

    No miscount.

    """
  sheet = "hit 0 single\nhit 100 double\nhit 1000 single\nhit 1001 homer\nhit 2000 out\n"
  with_tool(() => { expect plays_of("play --timer 1000", sheet) == expected })
}

test "the motor finishes its turn after the timer runs out, with its carries" with scenarios {
  expected = """
    The cams, at 1800 ms a turn:
    degrees  0           60          120         180         240         300
    single   __###___________________________________________________________________
    double   __###_________###_______________________________________________________
    triple   __###_________###_________###___________________________________________
    homer    __###_________###_________###_________###_______________________________
    out      __###___________________________________________________________________
    run      __________###_________###_________###_________###_______________________
    tens     ______________________________________________________###_______________
    hundreds ______________________________________________________________###_______
    Worn contacts: none

    Play 1: home run at 0.000 s
        0.125 s  homer pulse     ###############  75 ms  pulls the runner wheel
        0.225 s  runner wheel    runner on first
        0.425 s  homer pulse     ###############  75 ms  pulls the runner wheel
        0.525 s  runner wheel    runner on second
        0.725 s  homer pulse     ###############  75 ms  pulls the runner wheel
        0.825 s  runner wheel    runner on third
        1.025 s  homer pulse     ###############  75 ms  pulls the runner wheel
        1.125 s  runner wheel    a runner is home, bases empty
        1.225 s  run pulse       ###############  75 ms  pulls the ones reel
        1.305 s  ones reel       turns from 9 to 0
        1.425 s  tens pulse      ###############  75 ms  pulls the tens reel
        1.505 s  tens reel       turns from 9 to 0
        1.625 s  hundreds pulse  ###############  75 ms  pulls the hundreds reel
        1.705 s  hundreds reel   turns from 0 to 1
        1.800 s  motor           rests

                    .      +---+---+---+  outs
                 .     .   | 1 | 0 | 0 |  . .
                    ^      +---+---+---+

    Batters  1: 1 home, 0 out, 0 on base
    Runs     1 earned, for a score of 100
    Reels    100, correct
    Timer    ran out at 0.300 s, with 1 hit unplayed

    No miscount.

    """
  sheet = "reels 99\nhit 0 homer\nhit 4000 single\n"
  with_tool(() => { expect output_of("play --timer 300", sheet) == expected })
}

test "the timer may run out before the first hit" with scenarios {
  expected = """
    Batters  0: 0 home, 0 out, 0 on base
    Runs     0 earned
    Reels    000, correct
    Timer    ran out at 0.000 s, with 2 hits unplayed

    No miscount.

    """
  sheet = "hit 1 single\nhit 2500 out\n"
  with_tool(() => {
    expect output_of("play --timer 0 --brief", sheet) == expected
  })
}

test "a timer that leaves no hit isn't mentioned" with scenarios {
  expected = """
    Batters  2: 2 home, 0 out, 0 on base
    Runs     2 earned
    Reels    002, correct

    No miscount.

    """
  sheet = "hit 0 double\nhit 2000 homer\n"
  with_tool(() => {
    expect output_of("play --timer 1000000000000000 --brief", sheet) == expected
  })
}

test "a setting holds even if it comes after the unplayed hits" with scenarios {
  expected = """
    Batters  1: 1 home, 0 out, 0 on base
    Runs     1 earned
    Reels    000, 1 run short
    Timer    ran out at 4.999 s, with 2 hits unplayed

    First miscount: play 1, when the motor rested at 1.800 s
      reels at 000; should be 001
    What slipped in that turn:
        1.225 s  run pulse       .......########  44 ms  MISSED: needs 45, wear took 31

    """
  sheet = "hit 0 homer\nhit 5000 homer\nhit 9000 out\nwear run cam 31\n"
  with_tool(() => {
    expect output_of("play --timer 4999 --brief", sheet) == expected
  })
}

test "a bad line is refused even if it comes after the timer runs out" with scenarios {
  with_tool(() => {
    result = run_command("play --timer 2000", input: "hit 0 single\nhit 9000 out\nhit 8000 out\n")
    expect result == refusal(3, "this hit is earlier than the one before it")
  })
}

test "a timer is a whole number from 0 to 10^15, and only for play" with scenarios {
  arguments = each(
    "play --timer 1000000000000001",
    "play --timer -1",
    "play --timer 1.5",
    "play --timer 10s",
    "play --timer",
    "trial --timer 5",
    "inspect --timer 5",
  )
  with_tool(() => {
    result = run_command(arguments, input: "hit 0 single\n")
    expect result.exit_code == 2 and result.stdout == "" and result.stderr.contains("--timer")
  })
}

test "slow motion finishes the last turn, and doesn't wait for the timer" with scenarios {
  (sheet, timer) = ("hit 0 homer\nhit 9 single\nhit 500000 out", each(9, 1800, 499_999))
  with_tool(() => {
    start = Clock.monotonic()
    slowed = output_of("play --slow 10 --timer {timer}", sheet)
    expect 36s <= Clock.monotonic() - start < 37s
    expect slowed == output_of("play --timer {timer}", sheet)
  })
}

test "a timed game prints what a sheet that's cut by hand would, and one more line" (seed: u32)
    with scenarios {
  set_time_limit(120s)
  var rng = random.new(seed)
  (cabinet, hits) = (samples.mixed_cabinet(edit rng), samples.any_hits(12, edit rng))
  lines = samples.list_hits(hits).map(hit => "hit {hit.at} {hit.hit.name}\n")
  (timer, in_time) = samples.any_timer(hits, edit rng)
  command = "play --seed {seed}" + ["", " --brief", " --slow 2"][rng.below(3)]
  settings = samples.sheet_for(cabinet)
  left = (lines.size - in_time).with_noun("hit", "hits")
  with_tool(() => {
    var expected = ""
    for line in output_of(command, settings + lines[..in_time].join("")).lines() {
      expected.add("{line}\n")
      if line.starts_with("Reels") and in_time < lines.size {
        expected.add("Timer    ran out at {account.seconds(timer)}, with {left} unplayed\n")
      }
    }

    expect output_of("{command} --timer {timer}", settings + lines.join("")) == expected
  })
}
