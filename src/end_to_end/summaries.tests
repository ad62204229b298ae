// What the summary of a game says of its batters, its reels and its first miscount.
import random
import server/scenarios
import /src/baseball { Hit }
import /src/cabinet { Cabinet }
import /src/samples
import /src/wiring
import ./tool { output_of, with_tool }

test "a sheet with no hits has no miscount" with scenarios {
  with_tool(() => {
    expect output_of("play", "").ends_with("000, correct\n\nNo miscount.\n")
  })
}

test "the summary of a good game counts runners left on base" with scenarios {
  sheet = "reels 999\nhit 0 homer\nhit 0 double\nhit 0 out\nhit 0 out\nhit 0 out\nhit 0 single"
  expected = """
    Batters  6: 1 home, 3 out, 2 on base
    Runs     1 earned, for a score of 1000
    Reels    000 after 1 rollover, correct

    No miscount.

    """
  with_tool(() => {
    expect output_of("play --brief", sheet) == expected
    expect output_of("play", sheet).ends_with(expected)
  })
}

test "reels that are just a thousand behind aren't called correct" with scenarios {
  with_tool(() => {
    output = output_of("play", "cam run\n" + "hit 0 homer\n".repeat(1000))
    expect output.contains("WRONG: reels at 000; should be 000 after 1 rollover\n")
    expect output.contains("Reels    000, 1,000 runs short\n")
  })
}

test "the summary traces a lost run back to a lost runner" with scenarios {
  expected = """
    Batters  2: 1 home, 1 out, 0 on base
    Runs     2 earned
    Reels    001, 1 run short

    First miscount: play 1, when the motor rested at 1.800 s
      bases empty; should be runner on first
    What slipped in that turn:
        0.125 s  single pulse    ......#########  45 ms  MISSED: needs 50, wear took 30
    The reels first went wrong at play 2.

    """
  sheet = "wear single cam 30\nhit 0 single\nhit 0 homer"
  with_tool(() => { expect output_of("play --brief", sheet) == expected })
}

test "the summary lists two runs that counted as one" with scenarios {
  expected = """
    Batters  2: 2 home, 0 out, 0 on base
    Runs     2 earned
    Reels    001, 1 run short

    First miscount: play 2, when the motor rested at 3.800 s
      reels at 001; should be 002
    What slipped in that turn:
        3.125 s  run switch      LOST: still set, so two count as one

    """
  sheet = "cam run 230-245\nhit 0 single\nhit 2000 homer\n"
  with_tool(() => { expect output_of("play --brief", sheet) == expected })
}

test "the summary lists a pulse that came while its reel was moving" with scenarios {
  expected = """
    Batters  2: 2 home, 0 out, 0 on base
    Runs     2 earned
    Reels    001, 1 run short

    First miscount: play 2, when the motor rested at 3.800 s
      reels at 001; should be 002
    What slipped in that turn:
        3.225 s  run pulse       ...........####  20 ms  MISSED: needs 45, it was still moving

    """
  sheet = "part ones 45 280\nhit 0 single\nhit 2000 homer\n"
  with_tool(() => { expect output_of("play --brief", sheet) == expected })
}

test "a carry that a sluggish reel makes too late isn't blamed on the cams" with scenarios {
  expected = """
    First miscount: play 1, when the motor rested at 1.800 s
      reels at 000; should be 010
    What slipped in that turn:
        1.800 s  tens switch     STILL SET: no lobe came after it shut

    """
  sheet = "part ones 45 280\nreels 9\nhit 0 homer"
  with_tool(() => { expect output_of("play --brief", sheet).ends_with(expected) })
}

test "a cam with a lobe too many gives away a run" with scenarios {
  with_tool(() => {
    output = output_of("play --brief", "cam triple 10-25 70-85 130-145 190-205\nhit 0 triple")
    expect output.contains("001, 1 run over") and output.contains("No pulse was missed")
  })
}

test "a harmless missed pulse doesn't hide a cam with too many lobes" with scenarios {
  expected = """
    Batters  1: 0 home, 0 out, 1 on base
    Runs     0 earned
    Reels    000, correct

    First miscount: play 1, when the motor rested at 1.800 s
      runner on second; should be runner on first
    What slipped in that turn:
        0.655 s  single pulse    ..............#   5 ms  MISSED: needs 50, the lobe gave only 5
    The single cam has 3 lobes, and needs 1.

    """
  sheet = "cam single 10-25 70-85 130-131\nhit 0 single\n"
  with_tool(() => { expect output_of("play --brief", sheet) == expected })
}

test "only the first miscount's own cam is named, before the reels' line" with scenarios {
  expected = """
    Batters  3: 0 home, 1 out, 2 on base
    Runs     1 earned
    Reels    000, 1 run short

    First miscount: play 2, when the motor rested at 3.800 s
      runner on first; should be runner on second
    No pulse was missed in that turn, so a cam's lobes are wrong or out of time.
    The double cam has 1 lobe, and needs 2.
    The reels first went wrong at play 3.

    """
  sheet = "cam double 10-25\ncam triple\nhit 0 out\nhit 2000 double\nhit 4000 double\n"
  with_tool(() => { expect output_of("play --brief", sheet) == expected })
}

test "any summary names the first miscount's cam just if its lobes aren't as many as when new" (
  seed: u32,
) with scenarios {
  set_time_limit(120s)
  var rng = random.new(seed)
  cabinet = samples.mixed_cabinet(edit rng)
  hits = List.filled_by(12, _ => Hit.all[rng.below(5)])
  sheet = samples.sheet_for(cabinet) + "reels 98\n" + hits.map(hit => "hit 0 {hit.name}\n").join("")
  command = ["play", "play --brief", "play --slow 1"][rng.below(3)]
  with_tool(() => {
    output = output_of(command, sheet)
    var expected = List<Text>()
    if output.cut_text("First miscount: play ").1 is some(text) {
      hit = hits[(text.cut(',').0.to_int() else panic("the summary names the play")) - 1]
      cam = Int(wiring.circuit_for(hit))
      (lobes, when_new) = (cabinet.cams[cam].size, Cabinet.new().cams[cam].size)
      noun = if lobes == 1 { "lobe" } else { "lobes" }
      if lobes != when_new {
        expected.push("The {hit.name} cam has {lobes} {noun}, and needs {when_new}.")
        expect text.cut_text("The reels first went wrong").0.ends_with("\n{expected[0]}\n")
      }
    }

    expect output.lines().filter(line => line.contains(" cam has ")).join("") == expected.join("")
  })
}
