// These tests run the real main on a simulated machine.
import sim
import system { Stdout }
import server/scenarios { CommandResult, main_host, run_command, start_command }
import ./baseball { Hit }
import ./cabinet { Cabinet }
import ./end_to_end/tool { homers, output_of, plays_of, refusal, with_tool }
import ./plain { Plain }
import ./samples
import ./wiring

test "the account of a missed carry" with scenarios {
  expected = """
    Play 2: single at 1.000 s, waits 0.800 s for the motor
        1.925 s  single pulse    ###############  75 ms  pulls the runner wheel
        2.025 s  runner wheel    a runner is home, runner on first
        2.125 s  run pulse       ...############  60 ms  pulls the ones reel
        2.205 s  ones reel       turns from 9 to 0
        3.225 s  tens pulse      ........#######  35 ms  MISSED: needs 45, wear took 40
        3.600 s  motor           rests

                    .      +---+---+---+  outs   WRONG: reels at 110; should be 120
                 .     @   | 1 | 1 | 0 |  . .
                    ^      +---+---+---+
    """
  sheet = "reels 119\nwear run switch 15\nwear tens cam 40\nhit 0 triple\nhit 1000 single"
  with_tool(() => { expect output_of("play", sheet).contains(expected) })
}

test "each fault has its own words" with scenarios {
  (sheet, words) = each(
    ("motor 900\nhit 0 single", "37 ms  MISSED: needs 50, the lobe gave only 37"),
    ("motor 900\nhit 0 single", "WRONG: bases empty; should be runner on first"),
    ("part runners 50 900\nhit 0 double", " 0 ms  MISSED: needs 50, it was still moving"),
    ("cam out\nhit 0 out", "WRONG: 0 out; should be 1 out"),
    ("cam run\nhit 0 homer\nhit 0 homer", "run switch      LOST: still set, so two count as one"),
  )
  with_tool(() => { expect output_of("play", sheet).contains(words) })
}

test "a seed repeats its account, and another seed doesn't" with scenarios {
  sheet = "wear run cam 0-60\n" + "hit 0 homer\n".repeat(8)
  with_tool(() => {
    expect output_of("play --seed 5", sheet) == output_of("play --seed 5", sheet)
    expect output_of("play --seed 5", sheet) != output_of("play --seed 6", sheet)
  })
}

test "a bad sheet is refused before anything is printed" with scenarios {
  with_tool(() => {
    expect run_command("play x")
      == CommandResult { exit_code: 2, stderr: "cabinet: \"x\": no such file or folder\n" }
    expect run_command("play", input: "hit 5 out\n\nhit 4 out")
      == refusal(3, "this hit is earlier than the one before it")
  })
}

test "a long sheet's lines are counted, whichever way they're read" with scenarios {
  ending = each("\n", "\r\n", " # a comment\n")
  hits = "hit 5 homer{ending}".repeat(900)
  with_tool(() => {
    expect output_of("play --brief", "\u{feff}" + hits + "reels 7").contains("score of 907\n")
    for (bad, message) in [("hit 4 out", "is earlier"), ("\u{feff}hit 5 out", "a line starts")] {
      result = run_command("play", input: "{hits}{bad}\n{hits}")
      expect result.stderr.starts_with("cabinet: line 901: ") and result.stderr.contains(message)
    }
  })
}

test "a sheet that grows at any moment is played as it was before or after" with scenarios {
  set_time_limit(120s)
  (count, operation) = (each(10, 20_479, 20_480, 20_481, 21_000), each(1..=20))
  with_tool(files: [("sheet", homers(0, count))], () => {
    (result, growth) = sim.pause_at_file_operation(
      operation,
      1m,
      () => run_command("play sheet --brief"),
      _ => main_host().edit_disk(disk => disk.files["sheet"].extend(homers(count, count + 9))),
    )

    if operation == 20 { expect growth is none }  // So no moment was left out.
    expect result.stderr == ""
    expect [count, count + 9].any(hits => result.stdout.starts_with("Batters  {hits}: {hits} home"))
  })
}

test "a long sheet that's cut short at any moment is refused, or played whole" with scenarios {
  set_time_limit(120s)
  operation = each(1..=20)
  with_tool(files: [("sheet", homers(0, 21_000))], () => {
    (result, cut) = sim.pause_at_file_operation(
      operation,
      1m,
      () => run_command("play sheet --brief"),
      _ => main_host().edit_disk(disk => disk.files["sheet"].truncate(16 * 10_000)),
    )

    if operation == 20 { expect cut is none }  // So no moment was left out.
    if result.exit_code == 0 {
      expect [10_000, 21_000].any(hits => result.stdout.starts_with("Batters  {hits}: "))
    } else {
      expect cut is not none and result.exit_code == 2 and result.stdout == ""
    }
  })
}

test "a reader that goes away ends the tool with 141" with scenarios {
  with_tool(() => {
    process = start_command("play sheet")
    process.close_output()
    expect process.wait_for_exit(1m) == 141
  })
}

test "the summary of a good game counts runners left on base" with scenarios {
  sheet = "reels 999\nhit 0 homer\nhit 0 double\nhit 0 out\nhit 0 out\nhit 0 out\nhit 0 single"
  expected = """
    Batters  6: 1 home, 3 out, 2 on base
    Runs     1 earned, for a score of 1000
    Reels    000 after 1 rollover, correct

    No miscount.

    """
  with_tool(() => {
    expect output_of("play --brief", sheet) == expected
    expect output_of("play", sheet).ends_with(expected)
  })
}

test "the summary traces a lost run back to a lost runner" with scenarios {
  expected = """
    Batters  2: 1 home, 1 out, 0 on base
    Runs     2 earned
    Reels    001, 1 run short

    First miscount: play 1, when the motor rested at 1.800 s
      bases empty; should be runner on first
    What slipped in that turn:
        0.125 s  single pulse    ......#########  45 ms  MISSED: needs 50, wear took 30
    The reels first went wrong at play 2.

    """
  sheet = "wear single cam 30\nhit 0 single\nhit 0 homer"
  with_tool(() => { expect output_of("play --brief", sheet) == expected })
}

test "a cam with a lobe too many gives away a run" with scenarios {
  with_tool(() => {
    output = output_of("play --brief", "cam triple 10-25 70-85 130-145 190-205\nhit 0 triple")
    expect output.contains("001, 1 run over") and output.contains("No pulse was missed")
  })
}

test "a carry that a sluggish reel makes too late isn't blamed on the cams" with scenarios {
  expected = """
    First miscount: play 1, when the motor rested at 1.800 s
      reels at 000; should be 010
    What slipped in that turn:
        1.800 s  tens switch     STILL SET: no lobe came after it shut

    """
  sheet = "part ones 45 280\nreels 9\nhit 0 homer"
  with_tool(() => { expect output_of("play --brief", sheet).ends_with(expected) })
}

test "a sheet with no hits has no miscount" with scenarios {
  with_tool(() => {
    expect output_of("play", "").ends_with("000, correct\n\nNo miscount.\n")
  })
}

test "a trial of a new cabinet finds nothing, and ignores the sheet's hits" with scenarios {
  with_tool(() => {
    output = output_of("trial --innings 1000", "")
    expect output.starts_with("Innings  1,000 played, 0 miscounted\n")
    expect output.contains("\nout            3,000           0           0\n")
    expect output_of("trial sheet --innings 1000", "") == output
  })
}

test "a trial's replay has the miscount that the trial found" with scenarios {
  with_tool(() => {
    output = output_of("trial --innings 500 --seed {each(1..=5)}", "wear run cam 0-31")
    expect output.starts_with("Inning ") and output.contains("\nFirst miscount: play ")
    expect output.contains("MISSED: needs 45, wear took 31")
  })
}

test "a trial needs at least one inning" with scenarios {
  with_tool(() => { expect run_command("trial sheet --innings 0").exit_code == 2 })
}

test "nobody is told that a trial may have no innings" with scenarios {
  with_tool(() => {
    expect not run_command("trial --help").stdout.contains("at least 0")
    expect not run_command("trial sheet --innings -1").stderr.contains("at least 0")
  })
}

// The numbers that a text gives as the least of a range.
fn least_values(text: Str) -> List<Int> {
  words = text.replace("(", " ").replace(")", " ").replace(",", " ").words().map(word => "{word}")
  List.filled_by(words.size, i => i).filter_map(i => {
    if words.get(i - 1) == "least" or words.get(i + 1) == "to" { words[i].to_int() } else { none }
  })
}

test "an option's least value is the one that its help and its refusals give" with scenarios {
  with_tool(() => {
    for line in run_command("trial --help").stdout.lines() {
      [option, "N", ..] = line.words().list() else continue
      for least in least_values(line + run_command("trial sheet {option} -1").stderr) {
        expect run_command("trial sheet --brief {option} {least}").exit_code == 0
        expect run_command("trial sheet --brief {option} {least - 1}").exit_code == 2
      }
    }
  })
}

test "slow motion stretches each turn, skips the rests, and prints the same" with scenarios {
  sheet = "hit 0 homer\nhit 500000 out"
  with_tool(() => {
    start = Clock.monotonic()
    slowed = output_of("play --slow 10", sheet)
    expect 36s <= Clock.monotonic() - start < 37s
    expect slowed == output_of("play", sheet)
  })
}

// Standard output on a disk that fills up.
shared type FillingDisk { room: Int, filled_at: MonotonicTime? = none }

FillingDisk is Stdout {
  fn write_unbuffered(self, _data: [u8], _more_ms: Int) -> Stdout.write_unbuffered {
    panic("the account is buffered")
  }

  fn write(edit self, data: [u8]) {
    @room -= data.size
    if @room < 0 and @filled_at is none { @filled_at = Clock.monotonic() }
  }

  fn flush(self) -> Stdout.flush {
    if @room < 0 { :failed(:full) } else { :done }
  }
}

test "slow motion never waits once its output is lost, wherever that is" (seed: u32) {
  var rng = random.new(seed)
  sheet = Sheet { cabinet: samples.mixed_cabinet(edit rng), hits: samples.any_hits(20, edit rng) }
  command = Command.play(PlayOptions { file: none, timer: none })
  options = Options { brief: false, slow: 3, command }
  with Stdout = FillingDisk { room: rng.below(5000) } {
    expect io.with_stdout(add => show_game(options, sheet, rng, none, add)) fails io.Error { .. }
    expect Stdout.filled_at == Clock.monotonic()
  }
}

test "the cores' shares make up the account that slow motion prints" with scenarios {
  set_time_limit(120s)
  hits = List.filled_by(each(959, 960, 2000), i => "hit {i * 1700} {Hit.all[i * i % 7 % 5].name}\n")
  sheet = "wear run switch 12-36\nwear out cam 0-27\n" + hits.join("")
  with_tool(() => {
    expect output_of("play", sheet) == output_of("play --slow 1", sheet)
  })
}

test "so do shares that are too long to write at once" with scenarios {
  set_time_limit(120s)
  lobes = List.filled_by(12, i => "{30 * i}-{30 * i + 15}").join(" ")
  sheet = "cam homer {lobes}\nwear homer cam 0-40\n" + homers(0, 1000)
  with_tool(() => {
    expect output_of("play", sheet) == output_of("play --slow 1", sheet)
  })
}

test "reels that are just a thousand behind aren't called correct" with scenarios {
  with_tool(() => {
    output = output_of("play", "cam run\n" + "hit 0 homer\n".repeat(1000))
    expect output.contains("WRONG: reels at 000; should be 000 after 1 rollover\n")
    expect output.contains("Reels    000, 1,000 runs short\n")
  })
}

test "a slow runner wheel is named, and its good cam isn't blamed" with scenarios {
  expected = """
    Play 1: home run at 0.000 s
        0.125 s  homer pulse     ###############  75 ms  pulls the runner wheel
        0.305 s  runner wheel    runner on first
        0.425 s  homer pulse     ###############  75 ms  pulls the runner wheel
        0.605 s  runner wheel    runner on second
        0.725 s  homer pulse     ###############  75 ms  pulls the runner wheel
        0.905 s  runner wheel    runner on third
        1.025 s  homer pulse     ###############  75 ms  pulls the runner wheel
        1.205 s  runner wheel    a runner is home, bases empty
        1.225 s  run pulse       .........######  20 ms  MISSED: needs 45, the runner wheel came 55 ms late
        1.800 s  motor           rests

                    .      +---+---+---+  outs   WRONG: reels at 000; should be 001
                 .     .   | 0 | 0 | 0 |  . .
                    ^      +---+---+---+

    Batters  1: 1 home, 0 out, 0 on base
    Runs     1 earned
    Reels    000, 1 run short

    First miscount: play 1, when the motor rested at 1.800 s
      reels at 000; should be 001
    What slipped in that turn:
        1.225 s  run pulse       .........######  20 ms  MISSED: needs 45, the runner wheel came 55 ms late

    """
  sheet = "part runners 50 180\nhit 0 homer\n"
  with_tool(() => { expect plays_of("play", sheet) == expected })
}

test "a late ones reel is blamed before the wear" with scenarios {
  expected = """
    Batters  1: 1 home, 0 out, 0 on base
    Runs     1 earned, for a score of 10
    Reels    000, 10 runs short

    First miscount: play 1, when the motor rested at 1.800 s
      reels at 000; should be 010
    What slipped in that turn:
        1.425 s  tens pulse      ..#############  39 ms  MISSED: needs 45, the ones reel came 31 ms late

    """
  sheet = "part ones 45 156\nwear tens cam 5\nreels 9\nhit 0 homer\n"
  with_tool(() => { expect output_of("play --brief", sheet) == expected })
}

test "a late tens reel is named too" with scenarios {
  expected = """
    Batters  1: 1 home, 0 out, 0 on base
    Runs     1 earned, for a score of 100
    Reels    000, 100 runs short

    First miscount: play 1, when the motor rested at 1.800 s
      reels at 000; should be 100
    What slipped in that turn:
        1.625 s  hundreds pulse  .....##########  30 ms  MISSED: needs 45, the tens reel came 45 ms late

    """
  sheet = "# slow tens\r\npart tens 45 170\r\n\r\nreels 99\r\nhit 0 homer\r"
  with_tool(() => { expect output_of("play --brief", sheet) == expected })
}

test "a short lobe is blamed for its whole length, however late its switch shut" with scenarios {
  expected = """
    Batters  1: 1 home, 0 out, 0 on base
    Runs     1 earned, for a score of 10
    Reels    000, 10 runs short

    First miscount: play 1, when the motor rested at 1.800 s
      reels at 000; should be 010
    What slipped in that turn:
        1.390 s  tens pulse      .....##########  30 ms  MISSED: needs 45, the lobe gave only 40

    """
  sheet = "cam tens 270-278\npart ones 45 135\nreels 9\nhit 0 homer\n"
  with_tool(() => { expect output_of("play --brief", sheet) == expected })
}

// Returns a sheet for any cabinet, and the plain version as it stands after each of its hits. The
// reels are about to carry, and the wear is drawn as it is with no `--seed`.
fn any_game(seed: u32) -> (Text, List<Plain>) {
  var rng = random.new(seed), wear_rng = random.new(1)
  cabinet = samples.any_cabinet(edit rng)
  var sheet = samples.sheet_for(cabinet) + "reels 98\n"
  var plain = Plain { digits: [8, 9, 0] }, rests = List<Plain>()
  for _ in 0..20 {
    hit = Hit.all[rng.below(5)]
    sheet.add("hit 0 {hit.name}\n")
    _ = plain.play(cabinet, hit, edit wear_rng)
    rests.push(plain)
  }

  (sheet, rests)
}

fn causes_in(text: Str) -> List<Text> {
  text.lines().filter_map(line => {
    reason = try line.cut_text("MISSED: ").1
    "{try reason.cut_text(", ").1}"
  })
}

test "any missed pulse gives the cause that the plain version finds" (seed: u32) with scenarios {
  set_time_limit(120s)
  (sheet, rests) = any_game(seed)
  with_tool(() => {
    output = output_of("play", sheet)
    (plays, miscount) = output.cut_text("First miscount: play ")
    expect causes_in(plays) == rests.flat_map(rest => rest.causes)
    if miscount is some(text) {
      number = text.cut(',').0.to_int() else panic("the summary names the play")
      expect causes_in(text) == rests[number - 1].causes
    }
  })
}

test "the account shows a carry that's held in its switch until the next turn" with scenarios {
  expected = """
    Play 1: home run at 0.000 s
        0.125 s  homer pulse     ###############  75 ms  pulls the runner wheel
        0.225 s  runner wheel    runner on first
        0.425 s  homer pulse     ###############  75 ms  pulls the runner wheel
        0.525 s  runner wheel    runner on second
        0.725 s  homer pulse     ###############  75 ms  pulls the runner wheel
        0.825 s  runner wheel    runner on third
        1.025 s  homer pulse     ###############  75 ms  pulls the runner wheel
        1.125 s  runner wheel    a runner is home, bases empty
        1.225 s  run pulse       ###############  75 ms  pulls the ones reel
        1.505 s  ones reel       turns from 9 to 0
        1.800 s  tens switch     STILL SET: no lobe came after it shut
        1.800 s  motor           rests

                    .      +---+---+---+  outs   WRONG: reels at 000; should be 010
                 .     .   | 0 | 0 | 0 |  . .
                    ^      +---+---+---+

    Play 2: single at 2.000 s
        2.125 s  single pulse    ###############  75 ms  pulls the runner wheel
        2.225 s  runner wheel    runner on first
        3.425 s  tens pulse      ###############  75 ms  pulls the tens reel
        3.505 s  tens reel       turns from 0 to 1
        3.800 s  motor           rests

                    .      +---+---+---+  outs
                 .     @   | 0 | 1 | 0 |  . .
                    ^      +---+---+---+

    Batters  2: 1 home, 0 out, 1 on base
    Runs     1 earned, for a score of 10
    Reels    010, correct

    First miscount: play 1, when the motor rested at 1.800 s
      reels at 000; should be 010
    What slipped in that turn:
        1.800 s  tens switch     STILL SET: no lobe came after it shut

    """
  sheet = "part ones 45 280\nreels 9\nhit 0 homer\nhit 2000 single\n"
  with_tool(() => { expect plays_of("play", sheet) == expected })
}

test "a switch that stays set is shown at every rest, just before the motor's line" with scenarios {
  expected = """
    Play 1: home run at 0.000 s
        0.125 s  homer pulse     ###############  75 ms  pulls the runner wheel
        0.225 s  runner wheel    runner on first
        0.425 s  homer pulse     ###############  75 ms  pulls the runner wheel
        0.525 s  runner wheel    runner on second
        0.725 s  homer pulse     ###############  75 ms  pulls the runner wheel
        0.825 s  runner wheel    runner on third
        1.025 s  homer pulse     ###############  75 ms  pulls the runner wheel
        1.125 s  runner wheel    a runner is home, bases empty
        1.800 s  run switch      STILL SET: no lobe came after it shut
        1.800 s  motor           rests

                    .      +---+---+---+  outs   WRONG: reels at 000; should be 001
                 .     .   | 0 | 0 | 0 |  . .
                    ^      +---+---+---+

    Play 2: single at 2.000 s
        2.125 s  single pulse    ......#########  45 ms  MISSED: needs 50, wear took 30
        3.800 s  batter          never left the plate, and is out
        3.800 s  run switch      STILL SET: no lobe came after it shut
        3.800 s  motor           rests

                    .      +---+---+---+  outs   WRONG: reels at 000; should be 001
                 .     .   | 0 | 0 | 0 |  . .    WRONG: bases empty; should be runner on first
                    ^      +---+---+---+

    Play 3: single at 4.000 s
        4.125 s  single pulse    ......#########  45 ms  MISSED: needs 50, wear took 30
        5.800 s  batter          never left the plate, and is out
        5.800 s  run switch      STILL SET: no lobe came after it shut
        5.800 s  motor           rests

                    .      +---+---+---+  outs   WRONG: reels at 000; should be 001
                 .     .   | 0 | 0 | 0 |  . .    WRONG: bases empty; should be runners on first and second
                    ^      +---+---+---+

    Batters  3: 1 home, 2 out, 0 on base
    Runs     1 earned
    Reels    000, 1 run short

    First miscount: play 1, when the motor rested at 1.800 s
      reels at 000; should be 001
    What slipped in that turn:
        1.800 s  run switch      STILL SET: no lobe came after it shut

    """
  sheet = "cam run\nwear single cam 30\nhit 0 homer\nhit 2000 single\nhit 4000 single\n"
  with_tool(() => { expect plays_of("play", sheet) == expected })
}

// Returns the switches that each play of an account shows as still set. Their lines have to come
// directly before the motor's, and have its time.
fn switches_shown(output: Str) -> List<List<Text>> {
  var rests = List<List<Text>>(), held = List<Str>()
  for line in output.cut_text("\nBatters ").0.lines() {
    if line.strip_suffix("motor           rests") is some(time) {
      expect held.all(start => start.starts_with(time))
      rests.push(held.map(start => "{start[time.size..].trim_end()}"))
      held.clear()
    } else if line.strip_suffix("STILL SET: no lobe came after it shut") is some(start) {
      held.push(start)
    } else {
      expect held.is_empty()
    }
  }

  rests
}

fn switches_set(plain: Plain) -> List<Text> {
  [(5, "run"), (6, "tens"), (7, "hundreds")].filter_map(((circuit, name)) => {
    if plain.switches[circuit] { "{name} switch" } else { none }
  })
}

test "every rest shows just the switches that the plain version has set" (seed: u32)
    with scenarios {
  set_time_limit(120s)
  (sheet, rests) = any_game(seed)
  with_tool(() => {
    for command in ["play", "play --slow 1"] {
      expect switches_shown(output_of(command, sheet)) == rests.map(switches_set)
    }
  })
}

test "a trial's replay shows them too" with scenarios {
  with_tool(() => {
    output = output_of(each("trial --innings 50", "trial --innings 50 --slow 1"), "cam run")
    expect switches_shown(output).last() == ["run switch"]
  })
}

const lone_return = "a carriage return without a line feed"

test "a worn cabinet isn't passed as perfect because its lines end in CR" with scenarios {
  with_tool(() => {
    expect run_command("trial --brief", input: "# worn\rwear run switch 40\rhit 0 homer\r")
      == refusal(1, lone_return)
  })
}

test "a CR doesn't pass for a space" with scenarios {
  sheet = "reels 3\r\nhit 0\rhomer\nbunt\n"
  with_tool(files: [("sheet.txt", sheet)], () => {
    expect run_command("play sheet.txt") == refusal(2, lone_return)
  })
}

test "a harmless missed pulse doesn't hide a cam with too many lobes" with scenarios {
  expected = """
    Batters  1: 0 home, 0 out, 1 on base
    Runs     0 earned
    Reels    000, correct

    First miscount: play 1, when the motor rested at 1.800 s
      runner on second; should be runner on first
    What slipped in that turn:
        0.655 s  single pulse    ..............#   5 ms  MISSED: needs 50, the lobe gave only 5
    The single cam has 3 lobes, and needs 1.

    """
  sheet = "cam single 10-25 70-85 130-131\nhit 0 single\n"
  with_tool(() => { expect output_of("play --brief", sheet) == expected })
}

test "only the first miscount's own cam is named, before the reels' line" with scenarios {
  expected = """
    Batters  3: 0 home, 1 out, 2 on base
    Runs     1 earned
    Reels    000, 1 run short

    First miscount: play 2, when the motor rested at 3.800 s
      runner on first; should be runner on second
    No pulse was missed in that turn, so a cam's lobes are wrong or out of time.
    The double cam has 1 lobe, and needs 2.
    The reels first went wrong at play 3.

    """
  sheet = "cam double 10-25\ncam triple\nhit 0 out\nhit 2000 double\nhit 4000 double\n"
  with_tool(() => { expect output_of("play --brief", sheet) == expected })
}

test "a trial's replay names a flat cam" with scenarios {
  expected = """
    Inning 1 is the first with a miscount.

    Batters  3: 0 home, 3 out, 0 on base
    Runs     0 earned
    Reels    000, correct

    First miscount: play 1, when the motor rested at 1.800 s
      0 out; should be 1 out
    No pulse was missed in that turn, so a cam's lobes are wrong or out of time.
    The out cam has 0 lobes, and needs 1.

    Innings  10 played, 10 miscounted
    Batters  53
    Runs     17 earned, 0 lost, 0 given away

    Circuit       Pulses      Missed    Overruns
    single            12           0           0
    double             4           0           0
    triple             0           0           0
    homer             36           0           0
    out                0           0           0
    run               17           0           0
    tens               1           0           0
    hundreds           0           0           0

    """
  sheet = "cam out\n"
  with_tool(() => {
    expect output_of("trial --brief --innings 10", sheet) == expected
  })
}

test "any summary names the first miscount's cam just if its lobes aren't as many as when new" (
  seed: u32,
) with scenarios {
  set_time_limit(120s)
  var rng = random.new(seed)
  cabinet = samples.mixed_cabinet(edit rng)
  hits = List.filled_by(12, _ => Hit.all[rng.below(5)])
  sheet = samples.sheet_for(cabinet) + "reels 98\n" + hits.map(hit => "hit 0 {hit.name}\n").join("")
  command = ["play", "play --brief", "play --slow 1"][rng.below(3)]
  with_tool(() => {
    output = output_of(command, sheet)
    var expected = List<Text>()
    if output.cut_text("First miscount: play ").1 is some(text) {
      hit = hits[(text.cut(',').0.to_int() else panic("the summary names the play")) - 1]
      cam = Int(wiring.circuit_for(hit))
      (lobes, when_new) = (cabinet.cams[cam].size, Cabinet.new().cams[cam].size)
      noun = if lobes == 1 { "lobe" } else { "lobes" }
      if lobes != when_new {
        expected.push("The {hit.name} cam has {lobes} {noun}, and needs {when_new}.")
        expect text.cut_text("The reels first went wrong").0.ends_with("\n{expected[0]}\n")
      }
    }

    expect output.lines().filter(line => line.contains(" cam has ")).join("") == expected.join("")
  })
}

test "a pulse that's too short for its part has a bar that shows it" with scenarios {
  expected = """
    Batters  1: 0 home, 1 out, 0 on base
    Runs     0 earned
    Reels    000, correct

    First miscount: play 1, when the motor rested at 1.000 s
      bases empty; should be runner on first
    What slipped in that turn:
        0.069 s  single pulse    ...############  42 ms  MISSED: needs 50, the lobe gave only 42

    """
  sheet = "motor 1000  # \u{c5} \u{2026} \u{2027} \u{2005} \u{a8}\t90\u{b0}\nhit 0 single\n"
  with_tool(() => { expect output_of("play --brief", sheet) == expected })
}

test "no missed pulse is printed with a full bar, in the account or the summary" (seed: u32)
    with scenarios {
  set_time_limit(120s)
  (sheet, _) = any_game(seed)
  with_tool(() => {
    for line in output_of("play", sheet).lines() {
      if line.contains("MISSED") { expect line.count("#") < 15 }
    }
  })
}

const comment_break = "a line break inside a comment"

test "a worn cabinet isn't called good because a comment swallows its wear" with scenarios {
  with_tool(() => {
    expect run_command("inspect", input: "# worn\u{2028}wear run switch 40\n")
      == refusal(1, comment_break)
  })
}

test "a line break in a comment is reported before a later bad line" with scenarios {
  sheet = "hit 0 single\nhit 2000 out # next\u{85}hit 4000 homer\r\nbunt\n"
  with_tool(() => {
    expect run_command("play", input: sheet) == refusal(2, comment_break)
  })
}
