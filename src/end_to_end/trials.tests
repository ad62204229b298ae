// What `trial` prints: the replay of the first miscounted inning, and the counts.
import server/scenarios
import ./tool { output_of, with_tool }

test "a trial of a new cabinet finds nothing, and ignores the sheet's hits" with scenarios {
  with_tool(() => {
    output = output_of("trial --innings 1000", "")
    expect output.starts_with("Innings  1,000 played, 0 miscounted\n")
    expect output.contains("\nout            3,000           0           0\n")
    expect output_of("trial sheet --innings 1000", "") == output
  })
}

test "a trial's replay has the miscount that the trial found" with scenarios {
  with_tool(() => {
    output = output_of("trial --innings 500 --seed {each(1..=5)}", "wear run cam 0-31")
    expect output.starts_with("Inning ") and output.contains("\nFirst miscount: play ")
    expect output.contains("MISSED: needs 45, wear took 31")
  })
}

test "a trial's replay names a flat cam" with scenarios {
  expected = """
    Inning 1 is the first with a miscount.

    Batters  3: 0 home, 3 out, 0 on base
    Runs     0 earned
    Reels    000, correct

    First miscount: play 1, when the motor rested at 1.800 s
      0 out; should be 1 out
    No pulse was missed in that turn, so a cam's lobes are wrong or out of time.
    The out cam has 0 lobes, and needs 1.

    Innings  10 played, 10 miscounted
    Batters  53
    Runs     17 earned, 0 lost, 0 given away

    Circuit       Pulses      Missed    Overruns
    single            12           0           0
    double             4           0           0
    triple             0           0           0
    homer             36           0           0
    out                0           0           0
    run               17           0           0
    tens               1           0           0
    hundreds           0           0           0

    """
  sheet = "cam out\n"
  with_tool(() => {
    expect output_of("trial --brief --innings 10", sheet) == expected
  })
}
