// What the account of a game says of each pulse, and of each switch that's still set.
import random
import server/scenarios
import /src/baseball { Hit }
import /src/plain { Plain }
import /src/samples
import ./tool { output_of, plays_of, with_tool }

// Returns a sheet for any cabinet, and the plain version as it stands after each of its hits. The
// reels are about to carry, and the wear is drawn as it is with no `--seed`.
fn any_game(seed: u32) -> (Text, List<Plain>) {
  var rng = random.new(seed), wear_rng = random.new(1)
  cabinet = samples.any_cabinet(edit rng)
  var sheet = samples.sheet_for(cabinet) + "reels 98\n"
  var plain = Plain { digits: [8, 9, 0] }, rests = List<Plain>()
  for _ in 0..20 {
    hit = Hit.all[rng.below(5)]
    sheet.add("hit 0 {hit.name}\n")
    _ = plain.play(cabinet, hit, edit wear_rng)
    rests.push(plain)
  }

  (sheet, rests)
}

fn causes_in(text: Str) -> List<Text> {
  text.lines().filter_map(line => {
    reason = try line.cut_text("MISSED: ").1
    "{try reason.cut_text(", ").1}"
  })
}

// Returns the switches that each play of an account shows as still set. Their lines have to come
// directly before the motor's, and have its time.
fn switches_shown(output: Str) -> List<List<Text>> {
  var rests = List<List<Text>>(), held = List<Str>()
  for line in output.cut_text("\nBatters ").0.lines() {
    if line.strip_suffix("motor           rests") is some(time) {
      expect held.all(start => start.starts_with(time))
      rests.push(held.map(start => "{start[time.size..].trim_end()}"))
      held.clear()
    } else if line.strip_suffix("STILL SET: no lobe came after it shut") is some(start) {
      held.push(start)
    } else {
      expect held.is_empty()
    }
  }

  rests
}

fn switches_set(plain: Plain) -> List<Text> {
  [(5, "run"), (6, "tens"), (7, "hundreds")].filter_map(((circuit, name)) => {
    if plain.switches[circuit] { "{name} switch" } else { none }
  })
}

const readme: [u8] = embed "../../README.md"
const first_sheet: [u8] = embed "../../sheets/carry.txt"

fn as_code_block(text: Str) -> Text {
  "\n\n" + text.lines().map(line => "    {line}".trim_end() + "\n").join("") + "\n"
}

test "README.md's first game runs as it's shown" with scenarios {
  with_tool(files: [("sheet", first_sheet)], () => {
    expect readme.contains(as_code_block(first_sheet.utf8_lossy()))
    expect readme.contains(as_code_block(output_of("play sheet", "")))
  })
}

test "the whole account of an inning that rolls the reels over" with scenarios {
  expected = """
    The cams, at 1800 ms a turn:
    degrees  0           60          120         180         240         300
    single   __###___________________________________________________________________
    double   __###_________###_______________________________________________________
    triple   __###_________###_________###___________________________________________
    homer    __###_________###_________###_________###_______________________________
    out      __###___________________________________________________________________
    run      __________###_________###_________###_________###_______________________
    tens     ______________________________________________________###_______________
    hundreds ______________________________________________________________###_______
    Worn contacts: none

    Play 1: out at 0.000 s
        0.125 s  out pulse       ###############  75 ms  pulls the out wheel
        0.225 s  out wheel       1 out
        1.800 s  batter          never left the plate, and is out
        1.800 s  motor           rests

                    .      +---+---+---+  outs
                 .     .   | 9 | 9 | 9 |  @ .
                    ^      +---+---+---+

    Play 2: triple at 2.000 s
        2.125 s  triple pulse    ###############  75 ms  pulls the runner wheel
        2.225 s  runner wheel    runner on first
        2.425 s  triple pulse    ###############  75 ms  pulls the runner wheel
        2.525 s  runner wheel    runner on second
        2.725 s  triple pulse    ###############  75 ms  pulls the runner wheel
        2.825 s  runner wheel    runner on third
        3.800 s  motor           rests

                    .      +---+---+---+  outs
                 @     .   | 9 | 9 | 9 |  @ .
                    ^      +---+---+---+

    Play 3: out at 4.000 s
        4.125 s  out pulse       ###############  75 ms  pulls the out wheel
        4.225 s  out wheel       2 out
        5.800 s  batter          never left the plate, and is out
        5.800 s  motor           rests

                    .      +---+---+---+  outs
                 @     .   | 9 | 9 | 9 |  @ @
                    ^      +---+---+---+

    Play 4: single at 6.000 s
        6.125 s  single pulse    ###############  75 ms  pulls the runner wheel
        6.225 s  runner wheel    a runner is home, runner on first
        6.325 s  run pulse       ###############  75 ms  pulls the ones reel
        6.405 s  ones reel       turns from 9 to 0
        7.425 s  tens pulse      ###############  75 ms  pulls the tens reel
        7.505 s  tens reel       turns from 9 to 0
        7.625 s  hundreds pulse  ###############  75 ms  pulls the hundreds reel
        7.705 s  hundreds reel   turns from 9 to 0
        7.800 s  motor           rests

                    .      +---+---+---+  outs
                 .     @   | 0 | 0 | 0 |  @ @
                    ^      +---+---+---+

    Play 5: out at 8.000 s
        8.125 s  out pulse       ###############  75 ms  pulls the out wheel
        8.225 s  out wheel       third out, and the bases are cleared
        9.800 s  batter          never left the plate, and is out
        9.800 s  motor           rests

                    .      +---+---+---+  outs
                 .     .   | 0 | 0 | 0 |  . .
                    ^      +---+---+---+

    Batters  5: 1 home, 3 out, 1 on base
    Runs     1 earned, for a score of 1000
    Reels    000 after 1 rollover, correct

    No miscount.

    """
  sheet = "reels 999\nhit 0 out\nhit 2000 triple\nhit 4000 out\nhit 6000 single\nhit 8000 out\n"
  with_tool(() => { expect output_of("play", sheet) == expected })
}

test "the account of a missed carry" with scenarios {
  expected = """
    Play 2: single at 1.000 s, waits 0.800 s for the motor
        1.925 s  single pulse    ###############  75 ms  pulls the runner wheel
        2.025 s  runner wheel    a runner is home, runner on first
        2.125 s  run pulse       ...############  60 ms  pulls the ones reel
        2.205 s  ones reel       turns from 9 to 0
        3.225 s  tens pulse      ........#######  35 ms  MISSED: needs 45, wear took 40
        3.600 s  motor           rests

                    .      +---+---+---+  outs   WRONG: reels at 110; should be 120
                 .     @   | 1 | 1 | 0 |  . .
                    ^      +---+---+---+
    """
  sheet = "reels 119\nwear run switch 15\nwear tens cam 40\nhit 0 triple\nhit 1000 single"
  with_tool(() => { expect output_of("play", sheet).contains(expected) })
}

test "each fault has its own words" with scenarios {
  (sheet, words) = each(
    ("motor 900\nhit 0 single", "37 ms  MISSED: needs 50, the lobe gave only 37"),
    ("motor 900\nhit 0 single", "WRONG: bases empty; should be runner on first"),
    ("part runners 50 900\nhit 0 double", " 0 ms  MISSED: needs 50, it was still moving"),
    ("cam out\nhit 0 out", "WRONG: 0 out; should be 1 out"),
    ("cam run\nhit 0 homer\nhit 0 homer", "run switch      LOST: still set, so two count as one"),
  )
  with_tool(() => { expect output_of("play", sheet).contains(words) })
}

test "a slow runner wheel is named, and its good cam isn't blamed" with scenarios {
  expected = """
    Play 1: home run at 0.000 s
        0.125 s  homer pulse     ###############  75 ms  pulls the runner wheel
        0.305 s  runner wheel    runner on first
        0.425 s  homer pulse     ###############  75 ms  pulls the runner wheel
        0.605 s  runner wheel    runner on second
        0.725 s  homer pulse     ###############  75 ms  pulls the runner wheel
        0.905 s  runner wheel    runner on third
        1.025 s  homer pulse     ###############  75 ms  pulls the runner wheel
        1.205 s  runner wheel    a runner is home, bases empty
        1.225 s  run pulse       .........######  20 ms  MISSED: needs 45, the runner wheel came 55 ms late
        1.800 s  motor           rests

                    .      +---+---+---+  outs   WRONG: reels at 000; should be 001
                 .     .   | 0 | 0 | 0 |  . .
                    ^      +---+---+---+

    Batters  1: 1 home, 0 out, 0 on base
    Runs     1 earned
    Reels    000, 1 run short

    First miscount: play 1, when the motor rested at 1.800 s
      reels at 000; should be 001
    What slipped in that turn:
        1.225 s  run pulse       .........######  20 ms  MISSED: needs 45, the runner wheel came 55 ms late

    """
  sheet = "part runners 50 180\nhit 0 homer\n"
  with_tool(() => { expect plays_of("play", sheet) == expected })
}

test "a late ones reel is blamed before the wear" with scenarios {
  expected = """
    Batters  1: 1 home, 0 out, 0 on base
    Runs     1 earned, for a score of 10
    Reels    000, 10 runs short

    First miscount: play 1, when the motor rested at 1.800 s
      reels at 000; should be 010
    What slipped in that turn:
        1.425 s  tens pulse      ..#############  39 ms  MISSED: needs 45, the ones reel came 31 ms late

    """
  sheet = "part ones 45 156\nwear tens cam 5\nreels 9\nhit 0 homer\n"
  with_tool(() => { expect output_of("play --brief", sheet) == expected })
}

test "a late tens reel is named too" with scenarios {
  expected = """
    Batters  1: 1 home, 0 out, 0 on base
    Runs     1 earned, for a score of 100
    Reels    000, 100 runs short

    First miscount: play 1, when the motor rested at 1.800 s
      reels at 000; should be 100
    What slipped in that turn:
        1.625 s  hundreds pulse  .....##########  30 ms  MISSED: needs 45, the tens reel came 45 ms late

    """
  sheet = "# slow tens\r\npart tens 45 170\r\n\r\nreels 99\r\nhit 0 homer\r"
  with_tool(() => { expect output_of("play --brief", sheet) == expected })
}

test "a short lobe is blamed for its whole length, however late its switch shut" with scenarios {
  expected = """
    Batters  1: 1 home, 0 out, 0 on base
    Runs     1 earned, for a score of 10
    Reels    000, 10 runs short

    First miscount: play 1, when the motor rested at 1.800 s
      reels at 000; should be 010
    What slipped in that turn:
        1.390 s  tens pulse      .....##########  30 ms  MISSED: needs 45, the lobe gave only 40

    """
  sheet = "cam tens 270-278\npart ones 45 135\nreels 9\nhit 0 homer\n"
  with_tool(() => { expect output_of("play --brief", sheet) == expected })
}

test "any missed pulse gives the cause that the plain version finds" (seed: u32) with scenarios {
  set_time_limit(120s)
  (sheet, rests) = any_game(seed)
  with_tool(() => {
    output = output_of("play", sheet)
    (plays, miscount) = output.cut_text("First miscount: play ")
    expect causes_in(plays) == rests.flat_map(rest => rest.causes)
    if miscount is some(text) {
      number = text.cut(',').0.to_int() else panic("the summary names the play")
      expect causes_in(text) == rests[number - 1].causes
    }
  })
}

test "a pulse that's too short for its part has a bar that shows it" with scenarios {
  expected = """
    Batters  1: 0 home, 1 out, 0 on base
    Runs     0 earned
    Reels    000, correct

    First miscount: play 1, when the motor rested at 1.000 s
      bases empty; should be runner on first
    What slipped in that turn:
        0.069 s  single pulse    ...############  42 ms  MISSED: needs 50, the lobe gave only 42

    """
  sheet = "motor 1000  # \u{c5} \u{2026} \u{2027} \u{2005} \u{a8}\t90\u{b0}\nhit 0 single\n"
  with_tool(() => { expect output_of("play --brief", sheet) == expected })
}

test "no missed pulse is printed with a full bar, in the account or the summary" (seed: u32)
    with scenarios {
  set_time_limit(120s)
  (sheet, _) = any_game(seed)
  with_tool(() => {
    for line in output_of("play", sheet).lines() {
      if line.contains("MISSED") { expect line.count("#") < 15 }
    }
  })
}

test "the account shows a carry that's held in its switch until the next turn" with scenarios {
  expected = """
    Play 1: home run at 0.000 s
        0.125 s  homer pulse     ###############  75 ms  pulls the runner wheel
        0.225 s  runner wheel    runner on first
        0.425 s  homer pulse     ###############  75 ms  pulls the runner wheel
        0.525 s  runner wheel    runner on second
        0.725 s  homer pulse     ###############  75 ms  pulls the runner wheel
        0.825 s  runner wheel    runner on third
        1.025 s  homer pulse     ###############  75 ms  pulls the runner wheel
        1.125 s  runner wheel    a runner is home, bases empty
        1.225 s  run pulse       ###############  75 ms  pulls the ones reel
        1.505 s  ones reel       turns from 9 to 0
        1.800 s  tens switch     STILL SET: no lobe came after it shut
        1.800 s  motor           rests

                    .      +---+---+---+  outs   WRONG: reels at 000; should be 010
                 .     .   | 0 | 0 | 0 |  . .
                    ^      +---+---+---+

    Play 2: single at 2.000 s
        2.125 s  single pulse    ###############  75 ms  pulls the runner wheel
        2.225 s  runner wheel    runner on first
        3.425 s  tens pulse      ###############  75 ms  pulls the tens reel
        3.505 s  tens reel       turns from 0 to 1
        3.800 s  motor           rests

                    .      +---+---+---+  outs
                 .     @   | 0 | 1 | 0 |  . .
                    ^      +---+---+---+

    Batters  2: 1 home, 0 out, 1 on base
    Runs     1 earned, for a score of 10
    Reels    010, correct

    First miscount: play 1, when the motor rested at 1.800 s
      reels at 000; should be 010
    What slipped in that turn:
        1.800 s  tens switch     STILL SET: no lobe came after it shut

    """
  sheet = "part ones 45 280\nreels 9\nhit 0 homer\nhit 2000 single\n"
  with_tool(() => { expect plays_of("play", sheet) == expected })
}

test "a switch that stays set is shown at every rest, just before the motor's line" with scenarios {
  expected = """
    Play 1: home run at 0.000 s
        0.125 s  homer pulse     ###############  75 ms  pulls the runner wheel
        0.225 s  runner wheel    runner on first
        0.425 s  homer pulse     ###############  75 ms  pulls the runner wheel
        0.525 s  runner wheel    runner on second
        0.725 s  homer pulse     ###############  75 ms  pulls the runner wheel
        0.825 s  runner wheel    runner on third
        1.025 s  homer pulse     ###############  75 ms  pulls the runner wheel
        1.125 s  runner wheel    a runner is home, bases empty
        1.800 s  run switch      STILL SET: no lobe came after it shut
        1.800 s  motor           rests

                    .      +---+---+---+  outs   WRONG: reels at 000; should be 001
                 .     .   | 0 | 0 | 0 |  . .
                    ^      +---+---+---+

    Play 2: single at 2.000 s
        2.125 s  single pulse    ......#########  45 ms  MISSED: needs 50, wear took 30
        3.800 s  batter          never left the plate, and is out
        3.800 s  run switch      STILL SET: no lobe came after it shut
        3.800 s  motor           rests

                    .      +---+---+---+  outs   WRONG: reels at 000; should be 001
                 .     .   | 0 | 0 | 0 |  . .    WRONG: bases empty; should be runner on first
                    ^      +---+---+---+

    Play 3: single at 4.000 s
        4.125 s  single pulse    ......#########  45 ms  MISSED: needs 50, wear took 30
        5.800 s  batter          never left the plate, and is out
        5.800 s  run switch      STILL SET: no lobe came after it shut
        5.800 s  motor           rests

                    .      +---+---+---+  outs   WRONG: reels at 000; should be 001
                 .     .   | 0 | 0 | 0 |  . .    WRONG: bases empty; should be runners on first and second
                    ^      +---+---+---+

    Batters  3: 1 home, 2 out, 0 on base
    Runs     1 earned
    Reels    000, 1 run short

    First miscount: play 1, when the motor rested at 1.800 s
      reels at 000; should be 001
    What slipped in that turn:
        1.800 s  run switch      STILL SET: no lobe came after it shut

    """
  sheet = "cam run\nwear single cam 30\nhit 0 homer\nhit 2000 single\nhit 4000 single\n"
  with_tool(() => { expect plays_of("play", sheet) == expected })
}

test "every rest shows just the switches that the plain version has set" (seed: u32)
    with scenarios {
  set_time_limit(120s)
  (sheet, rests) = any_game(seed)
  with_tool(() => {
    for command in ["play", "play --slow 1"] {
      expect switches_shown(output_of(command, sheet)) == rests.map(switches_set)
    }
  })
}

test "a trial's replay shows them too" with scenarios {
  with_tool(() => {
    output = output_of(each("trial --innings 50", "trial --innings 50 --slow 1"), "cam run")
    expect switches_shown(output).last() == ["run switch"]
  })
}
