// What `trial` prints: the replay of the first miscounted inning, and the counts.
import server/scenarios
import ./tool { output_of, with_tool }

test "a trial of a new cabinet finds nothing, and ignores the sheet's hits" with scenarios {
  with_tool(() => {
    output = output_of("trial --innings 1000", "")
    expect output.starts_with("Innings  1,000 played, 0 miscounted\n")
    expect output.contains("\nout            3,000           0           0\n")
    expect output_of("trial sheet --innings 1000", "") == output
  })
}

test "a trial's replay has the miscount that the trial found" with scenarios {
  with_tool(() => {
    output = output_of("trial --innings 500 --seed {each(1..=5)}", "wear run cam 0-31")
    expect output.starts_with("Inning ") and output.contains("\nFirst miscount: play ")
    expect output.contains("MISSED: needs 45, wear took 31")
  })
}

test "a trial's replay names a flat cam" with scenarios {
  expected = """
    Inning 1 is the first with a miscount.

    Batters  3: 0 home, 3 out, 0 on base
    Runs     0 earned
    Reels    000, correct

    First miscount: play 1, when the motor rested at 1.800 s
      0 out; should be 1 out
    No pulse was missed in that turn, so a cam's lobes are wrong or out of time.
    The out cam has 0 lobes, and needs 1.

    Innings  10 played, 10 miscounted
    Batters  53
    Runs     17 earned, 0 lost, 0 given away

    Circuit       Pulses      Missed    Overruns
    single            12           0           0
    double             4           0           0
    triple             0           0           0
    homer             36           0           0
    out                0           0           0
    run               17           0           0
    tens               1           0           0
    hundreds           0           0           0

    """
  sheet = "cam out\n"
  with_tool(() => {
    expect output_of("trial --brief --innings 10", sheet) == expected
  })
}

test "a trial counts the runs lost apart from those given away" with scenarios {
  expected = """
    Inning 3 is the first with a miscount.

    Batters  7: 4 home, 3 out, 0 on base
    Runs     3 earned, for a score of 993
    Reels    994, 1 run over

    First miscount: play 2, when the motor rested at 4.800 s
      reels at 991; should be 990
      bases empty; should be runner on third
    No pulse was missed in that turn, so a cam's lobes are wrong or out of time.
    The triple cam has 4 lobes, and needs 3.

    Innings  3,000 played, 430 miscounted
    Batters  16,242
    Runs     3,975 earned, 234 lost, 153 given away

    Circuit       Pulses      Missed    Overruns
    single         3,989           0           0
    double         3,276           0           0
    triple         1,824           0           0
    homer          4,636           0           0
    out            9,000           0           0
    run            4,134           0           0
    tens             413          24           0
    hundreds          39           0           0

    """
  sheet = "cam triple 10-25 70-85 130-145 190-205\nwear tens cam 10-32\nreels 990\n"
  with_tool(() => {
    expect output_of("trial --brief --innings 3000 --seed 5", sheet) == expected
  })
}

test "a trial whose first draw of wear has to be made again" with scenarios {
  expected = """
    Inning 131 is the first with a miscount.

    Batters  4: 1 home, 3 out, 0 on base
    Runs     1 earned, for a score of 140
    Reels    139, 1 run short

    First miscount: play 3, when the motor rested at 7.800 s
      reels at 139; should be 140
    What slipped in that turn:
        7.225 s  run pulse       .......########  44 ms  MISSED: needs 45, wear took 31

    Innings  2,000 played, 22 miscounted
    Batters  10,934
    Runs     2,660 earned, 22 lost, 0 given away

    Circuit       Pulses      Missed    Overruns
    single         2,787           0           0
    double         2,156           0           0
    triple           945           0           0
    homer          3,016           0           0
    out            6,000           0           0
    run            2,660          22           0
    tens             263           0           0
    hundreds          26           0           0

    """
  sheet = "wear run cam 0-16\nwear run switch 0-16\n"
  with_tool(() => {
    expect output_of("trial --brief --innings 2000 --seed 5382687378899015554", sheet) == expected
  })
}

test "a trial of a cabinet with too many lobes to survey" with scenarios {
  expected = """
    Inning 2 is the first with a miscount.

    Batters  7: 4 home, 3 out, 0 on base
    Runs     4 earned
    Reels    003, 1 run short

    First miscount: play 5, when the motor rested at 13.800 s
      reels at 003; should be 004
    What slipped in that turn:
       12.840 s  run pulse       ......#########   9 ms  MISSED: needs 10, wear took 6

    Innings  200 played, 24 miscounted
    Batters  1,063
    Runs     237 earned, 27 lost, 0 given away

    Circuit       Pulses      Missed    Overruns
    single           267           0           0
    double           212           0           0
    triple            81           0           0
    homer            252           0           0
    out              600           0           0
    run              237          27           0
    tens              21           0           0
    hundreds           2           0           0

    """
  lobes = List.filled_by(66, i => "{5 * i}-{5 * i + 3}").join(" ")
  sheet = "cam run {lobes}\npart ones 10 80\nwear run cam 0-6\n"
  with_tool(() => {
    expect output_of("trial --brief --innings 200", sheet) == expected
  })
}
