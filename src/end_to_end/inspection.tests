// What `inspect` prints: the margins, the condition and the repairs.
import random
import server/scenarios { run_command }
import /src/samples
import ./tool { output_of, with_tool }

test "an inspection gives each circuit's margins, and a dash where there's none" with scenarios {
  expected = """
    Circuit         Lobe        Pull        Wear       Spare      Timing
    single            75          50           0          25          25
    double            75          50           0          25          25
    triple            75          50           0          25          25
    homer             75          50           0          25          25
    out                -          50           0           -           -
    run               75          45        2036       -2006          45
    tens              75          45           0          30          45
    hundreds          75          45           0          30           -

    """
  sheet = "cam out\nwear run switch 12-36\nwear run cam 2000"
  with_tool(() => { expect output_of("inspect", sheet).starts_with(expected) })
}

test "a cabinet with nothing to spare is in good condition, and needs no repairs" with scenarios {
  sheet = "wear run cam 10-20\nwear run switch 10\npart runners 50 125\n"
  expected = """
    Circuit         Lobe        Pull        Wear       Spare      Timing
    single            75          50           0          25           0
    double            75          50           0          25           0
    triple            75          50           0          25           0
    homer             75          50           0          25           0
    out               75          50           0          25           -
    run               75          45          30           0          45
    tens              75          45           0          30          45
    hundreds          75          45           0          30           -

    In good condition.

    # As it is: 0 of 10,000 innings miscounted

    """
  with_tool(() => { expect output_of("inspect", sheet) == expected })
}

test "an inspection finds a cam that's out of time" with scenarios {
  sheet = "cam tens 0-15\nreels 9\n"
  expected = """
    Circuit         Lobe        Pull        Wear       Spare      Timing
    single            75          50           0          25          25
    double            75          50           0          25          25
    triple            75          50           0          25          25
    homer             75          50           0          25          25
    out               75          50           0          25           -
    run               75          45           0          30       -1305
    tens              75          45           0          30        1395
    hundreds          75          45           0          30           -

    Not in good condition:
      run lobe 4: the ones reel stops 1305 ms after tens lobe 1 begins

    # As it is: 1,369 of 10,000 innings miscounted
    cam tens 270-285  # then 0

    """
  with_tool(() => { expect output_of("inspect", sheet) == expected })
}

test "an inspection finds cams with the wrong lobes, and takes a trial's options" with scenarios {
  sheet = """
    cam double 10-25
    cam tens
    cam hundreds 300-305 310-325
    cam homer 10-25 28-43 130-145 190-205
    part hundreds 1200 80

    """
  expected = """
    Circuit         Lobe        Pull        Wear       Spare      Timing
    single            75          50           0          25          25
    double            75          50           0          25           -
    triple            75          50           0          25          25
    homer             75          50           0          25         -85
    out               75          50           0          25           -
    run               75          45           0          30         145
    tens               -          45           0           -           -
    hundreds          25        1200           0       -1175           -

    Not in good condition:
      double cam has 1 lobe, and needs 2
      homer lobe 1: the runner wheel stops 85 ms after homer lobe 2 begins
      homer lobe 2: the runner wheel stops 10 ms before run lobe 1 ends
      tens cam has 0 lobes, and needs 1
      hundreds cam has 2 lobes, and needs 1
      hundreds pulses can fall 1175 ms short

    # As it is: 1,101 of 2,000 innings miscounted
    cam double 10-25 70-85  # then 659
    cam homer 10-25 70-85 130-145 190-205  # then 265
    cam tens 270-285  # then 26
    cam hundreds 310-325  # then 26
    part hundreds 45 80  # then 0

    """
  with_tool(() => {
    expect output_of("inspect --innings 2000 --seed 7", sheet) == expected
  })
}

test "an inspection of a worn cabinet lists its contacts, the most worn first" with scenarios {
  sheet = "wear run switch 12-36\nwear tens cam 20-38\nreels 7\nhit 500 single\n"
  expected = """
    Circuit         Lobe        Pull        Wear       Spare      Timing
    single            75          50           0          25          25
    double            75          50           0          25          25
    triple            75          50           0          25          25
    homer             75          50           0          25          25
    out               75          50           0          25           -
    run               75          45          36          -6          45
    tens              75          45          38          -8          45
    hundreds          75          45           0          30           -

    Not in good condition:
      run pulses can fall 6 ms short
      tens pulses can fall 8 ms short

    # As it is: 2,619 of 10,000 innings miscounted
    wear tens cam 0  # then 2,377
    wear run switch 0  # then 0

    """
  with_tool(files: [("sheet.txt", sheet)], () => {
    expect output_of("inspect sheet.txt", "") == expected
    expect output_of("inspect sheet.txt --slow 1000", "") == expected
  })
}

test "a brief inspection has only the repairs" with scenarios {
  sheet = """
    part runners 70 100
    wear single cam 10
    wear double cam 10
    wear triple switch 0-10
    wear out cam 13
    wear out switch 13
    wear run cam 5-14
    wear run switch 10-20

    """
  expected = """
    # As it is: 10,000 of 10,000 innings miscounted
    wear run switch 0  # then 10,000
    wear out cam 0  # then 7,909
    part runners 50 100  # then 0

    """
  with_tool(() => { expect output_of("inspect --brief", sheet) == expected })
}

test "a cabinet gets its repairs even if no inning miscounts" with scenarios {
  sheet = "part ones 45 130\n"
  expected = """
    Circuit         Lobe        Pull        Wear       Spare      Timing
    single            75          50           0          25          25
    double            75          50           0          25          25
    triple            75          50           0          25          25
    homer             75          50           0          25          25
    out               75          50           0          25           -
    run               75          45           0          30          -5
    tens              75          45           0          30          45
    hundreds          75          45           0          30           -

    Not in good condition:
      run lobe 4: the ones reel stops 5 ms after tens lobe 1 begins

    # As it is: 0 of 10,000 innings miscounted
    part ones 45 80  # then 0

    """
  with_tool(() => { expect output_of("inspect", sheet) == expected })
}

test "the motor's repair comes last" with scenarios {
  sheet = "motor 1300\ncam tens 270-279\npart tens 50 80\nwear hundreds cam 12\n"
  expected = """
    # As it is: 4,744 of 10,000 innings miscounted
    cam tens 270-285  # then 4,706
    motor 1800  # then 0

    """
  with_tool(() => { expect output_of("inspect --brief", sheet) == expected })
}

test "each count is a trial's with the repairs so far, and they end in good condition" (seed: u32)
    with scenarios {
  set_time_limit(120s)
  var rng = random.new(seed)
  var sheet = "reels {rng.below(1000)}\n" + samples.sheet_for(samples.worn_cabinet(edit rng))
  options = "--brief --innings 30 --seed {seed}"
  with_tool(() => {
    for line in output_of("inspect {options}", sheet).lines() {
      sheet.add("{line}\n")
      words = line.words().list()
      count = if words[0] == "#" { words[4] } else { words[words.size - 1] }
      expect output_of("trial {options}", sheet).contains("30 played, {count} miscounted\n")
    }

    expect output_of("inspect --innings 30", sheet)
      .ends_with("\n\nIn good condition.\n\n# As it is: 0 of 30 innings miscounted\n")
  })
}

test "an inspection refuses what a trial refuses" with scenarios {
  (arguments, sheet) = each(
    ("", "wear run switch 40\nhit 2000 single\nhit 1000 out\n"),
    (" --brief", "motor 359"),
    ("", "# worn\rwear run switch 40"),
    (" missing", ""),
  )
  with_tool(() => {
    result = run_command("inspect{arguments}", input: sheet)
    expect result.exit_code == 2 and result.stdout == ""
    expect result == run_command("trial{arguments}", input: sheet)
    expect run_command("inspect sheet --innings 0").exit_code == 2
  })
}
