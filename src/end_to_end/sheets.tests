// How the command reads a sheet, and which ones it refuses.
import sim
import server/scenarios { CommandResult, main_host, run_command }
import ./tool { homers, output_of, refusal, with_tool }

const lone_return = "a carriage return without a line feed"
const comment_break = "a line break inside a comment"

test "the last of each setting holds, however the sheet is spaced" with scenarios {
  expected = """
    The cams, at 360 ms a turn:
    degrees  0           60          120         180         240         300
    single   __###___________________________________________________________________
    double   __###_________###_______________________________________________________
    triple   __###_________###_________###___________________________________________
    homer    __###_________###_________###_________###_______________________________
    out      _:###########:__________________________________________________________
    run      __________###_________###_________###_________###_______________________
    tens     ______________________________________________________###_______________
    hundreds ______________________________________________________________###_______
    Worn contacts: out cam 4 ms, out switch 7 ms, run switch 0-9 ms

    Play 1: out at 600.000 s
      600.068 s  out pulse       ...############  50 ms  pulls the out wheel
      600.168 s  out wheel       1 out
      600.360 s  batter          never left the plate, and is out
      600.360 s  motor           rests

                    .      +---+---+---+  outs
                 .     .   | 0 | 0 | 0 |  @ .
                    ^      +---+---+---+

    Batters  1: 0 home, 1 out, 0 on base
    Runs     0 earned
    Reels    000, correct

    No miscount.

    """
  sheet = "\u{feff}motor 900\ncam out 7-68\nwear out cam 40\n\nhit\t600000  out\n"
    + "wear out cam 4\nwear out switch 7\nwear run switch 0-9\nmotor 360"
  with_tool(() => { expect output_of("play --slow 1", sheet) == expected })
}

test "a bad sheet is refused before anything is printed" with scenarios {
  with_tool(() => {
    expect run_command("play x")
      == CommandResult { exit_code: 2, stderr: "cabinet: \"x\": no such file or folder\n" }
    expect run_command("play", input: "hit 5 out\n\nhit 4 out")
      == refusal(3, "this hit is earlier than the one before it")
  })
}

test "only the first bad line is reported" with scenarios {
  with_tool(() => {
    expect run_command("play", input: "hit 0 out\n\ncam run 50-65 65-80\nreels 1000\n")
      == refusal(3, "each lobe has to start after the one before it ends")
  })
}

test "a long sheet's lines are counted, whichever way they're read" with scenarios {
  ending = each("\n", "\r\n", " # a comment\n")
  hits = "hit 5 homer{ending}".repeat(900)
  with_tool(() => {
    expect output_of("play --brief", "\u{feff}" + hits + "reels 7").contains("score of 907\n")
    for (bad, message) in [("hit 4 out", "is earlier"), ("\u{feff}hit 5 out", "a line starts")] {
      result = run_command("play", input: "{hits}{bad}\n{hits}")
      expect result.stderr.starts_with("cabinet: line 901: ") and result.stderr.contains(message)
    }
  })
}

test "a worn cabinet isn't passed as perfect because its lines end in CR" with scenarios {
  with_tool(() => {
    expect run_command("trial --brief", input: "# worn\rwear run switch 40\rhit 0 homer\r")
      == refusal(1, lone_return)
  })
}

test "a CR doesn't pass for a space" with scenarios {
  sheet = "reels 3\r\nhit 0\rhomer\nbunt\n"
  with_tool(files: [("sheet.txt", sheet)], () => {
    expect run_command("play sheet.txt") == refusal(2, lone_return)
  })
}

test "a worn cabinet isn't called good because a comment swallows its wear" with scenarios {
  with_tool(() => {
    expect run_command("inspect", input: "# worn\u{2028}wear run switch 40\n")
      == refusal(1, comment_break)
  })
}

test "a line break in a comment is reported before a later bad line" with scenarios {
  sheet = "hit 0 single\nhit 2000 out # next\u{85}hit 4000 homer\r\nbunt\n"
  with_tool(() => {
    expect run_command("play", input: sheet) == refusal(2, comment_break)
  })
}

test "a sheet that grows at any moment is played as it was before or after" with scenarios {
  set_time_limit(120s)
  (count, operation) = (each(10, 20_479, 20_480, 20_481, 21_000), each(1..=20))
  with_tool(files: [("sheet", homers(0, count))], () => {
    (result, growth) = sim.pause_at_file_operation(
      operation,
      1m,
      () => run_command("play sheet --brief"),
      _ => main_host().edit_disk(disk => disk.files["sheet"].extend(homers(count, count + 9))),
    )

    if operation == 20 { expect growth is none }  // So no moment was left out.
    expect result.stderr == ""
    expect [count, count + 9].any(hits => result.stdout.starts_with("Batters  {hits}: {hits} home"))
  })
}

test "a long sheet that's cut short at any moment is refused, or played whole" with scenarios {
  set_time_limit(120s)
  operation = each(1..=20)
  with_tool(files: [("sheet", homers(0, 21_000))], () => {
    (result, cut) = sim.pause_at_file_operation(
      operation,
      1m,
      () => run_command("play sheet --brief"),
      _ => main_host().edit_disk(disk => disk.files["sheet"].truncate(16 * 10_000)),
    )

    if operation == 20 { expect cut is none }  // So no moment was left out.
    if result.exit_code == 0 {
      expect [10_000, 21_000].any(hits => result.stdout.starts_with("Batters  {hits}: "))
    } else {
      expect cut is not none and result.exit_code == 2 and result.stdout == ""
    }
  })
}
