// The command's options, and its ways of printing. What it prints is tested in end_to_end/.
import system { Stdout }
import server/scenarios { run_command, start_command }
import ./baseball { Hit }
import ./end_to_end/tool { homers, output_of, with_tool }
import ./samples

// The numbers that a text gives as the least of a range.
fn least_values(text: Str) -> List<Int> {
  words = text.replace("(", " ").replace(")", " ").replace(",", " ").words().map(word => "{word}")
  List.filled_by(words.size, i => i).filter_map(i => {
    if words.get(i - 1) == "least" or words.get(i + 1) == "to" { words[i].to_int() } else { none }
  })
}

// Standard output on a disk that fills up.
shared type FillingDisk { room: Int, filled_at: MonotonicTime? = none }

FillingDisk is Stdout {
  fn write_unbuffered(self, _data: [u8], _more_ms: Int) -> Stdout.write_unbuffered {
    panic("the account is buffered")
  }

  fn write(edit self, data: [u8]) {
    @room -= data.size
    if @room < 0 and @filled_at is none { @filled_at = Clock.monotonic() }
  }

  fn flush(self) -> Stdout.flush {
    if @room < 0 { :failed(:full) } else { :done }
  }
}

test "a seed repeats its account, and another seed doesn't" with scenarios {
  sheet = "wear run cam 0-60\n" + "hit 0 homer\n".repeat(8)
  with_tool(() => {
    expect output_of("play --seed 5", sheet) == output_of("play --seed 5", sheet)
    expect output_of("play --seed 5", sheet) != output_of("play --seed 6", sheet)
  })
}

test "a trial needs at least one inning" with scenarios {
  with_tool(() => { expect run_command("trial sheet --innings 0").exit_code == 2 })
}

test "nobody is told that a trial may have no innings" with scenarios {
  with_tool(() => {
    expect not run_command("trial --help").stdout.contains("at least 0")
    expect not run_command("trial sheet --innings -1").stderr.contains("at least 0")
  })
}

test "an option's least value is the one that its help and its refusals give" with scenarios {
  with_tool(() => {
    for line in run_command("trial --help").stdout.lines() {
      [option, "N", ..] = line.words().list() else continue
      for least in least_values(line + run_command("trial sheet {option} -1").stderr) {
        expect run_command("trial sheet --brief {option} {least}").exit_code == 0
        expect run_command("trial sheet --brief {option} {least - 1}").exit_code == 2
      }
    }
  })
}

test "slow motion stretches each turn, skips the rests, and prints the same" with scenarios {
  sheet = "hit 0 homer\nhit 500000 out"
  with_tool(() => {
    start = Clock.monotonic()
    slowed = output_of("play --slow 10", sheet)
    expect 36s <= Clock.monotonic() - start < 37s
    expect slowed == output_of("play", sheet)
  })
}

test "the cores' shares make up the account that slow motion prints" with scenarios {
  set_time_limit(120s)
  hits = List.filled_by(each(959, 960, 2000), i => "hit {i * 1700} {Hit.all[i * i % 7 % 5].name}\n")
  sheet = "wear run switch 12-36\nwear out cam 0-27\n" + hits.join("")
  with_tool(() => {
    expect output_of("play", sheet) == output_of("play --slow 1", sheet)
  })
}

test "so do shares that are too long to write at once" with scenarios {
  set_time_limit(120s)
  lobes = List.filled_by(12, i => "{30 * i}-{30 * i + 15}").join(" ")
  sheet = "cam homer {lobes}\nwear homer cam 0-40\n" + homers(0, 1000)
  with_tool(() => {
    expect output_of("play", sheet) == output_of("play --slow 1", sheet)
  })
}

test "a reader that goes away ends the tool with 141" with scenarios {
  with_tool(() => {
    process = start_command("play sheet")
    process.close_output()
    expect process.wait_for_exit(1m) == 141
  })
}

test "slow motion never waits once its output is lost, wherever that is" (seed: u32) {
  var rng = random.new(seed)
  sheet = Sheet { cabinet: samples.mixed_cabinet(edit rng), hits: samples.any_hits(20, edit rng) }
  command = Command.play(PlayOptions { file: none, timer: none })
  options = Options { brief: false, slow: 3, command }
  with Stdout = FillingDisk { room: rng.below(5000) } {
    expect io.with_stdout(add => show_game(options, sheet, rng, none, add)) fails io.Error { .. }
    expect Stdout.filled_at == Clock.monotonic()
  }
}
