// The command line. Only this module, sheet_file and print_run read or print.
import cli
import io
import random { Rng }
import system { Stdout }
import tasks
import ./account
import ./chart
import ./game { Game, Play }
import ./hit_log { HitLog }
import ./inspection
import ./player { Player }
import ./print_run
import ./sheet { Sheet }
import ./sheet_file { BadSheet }
import ./summary
import ./survey

// Simulates an electromechanical baseball cabinet, and shows how it loses runs as it wears.
data Options {
  seed: u64 = 1,    // choose other random numbers
  brief: Bool,      // print only the summary
  slow: Slowdown?,  // print each turn as it happens, N times slower than life
  command: Command,
}

type Command =
  | play(PlayOptions)        // play a sheet's hits, and print all that happens
  | trial(InningsOptions)    // test a sheet's cabinet on random innings
  | inspect(InningsOptions)  // measure a sheet's cabinet, and say what to repair

data PlayOptions {
  file: cli.File?,
  timer: Timer?,  // play only the hits that come by N milliseconds
}

data InningsOptions {
  file: cli.File?,
  innings: Innings = 10_000,  // how many innings to play
}

type Slowdown = Int where it >= 1
type Timer = Int where 0 <= it <= 1_000_000_000_000_000
type Innings = Int where 1 <= it <= 1 << 56  // That's the largest Size.

Options is cli.Cli {
  seed as "--seed N", brief as "--brief", slow as "--slow N", command as "COMMAND"
}

PlayOptions is cli.Cli { file as "SHEET", timer as "--timer N" }
InningsOptions is cli.Cli { file as "SHEET", innings as "--innings N" }

// The time while the motor rests isn't waited for, since there's nothing to watch.
fn show_slowly(edit player: Player, hits: HitLog, slow: Slowdown, add: fn([u8]) fails io.Error) {
  proved require player.is_playing(hits)
  claim if succeeds { player.has_finished(hits) }

  while player.work_out(hits)?.play is some(play) {
    add(account.heading(play))
    var now = 0
    for event in player.game.machine.events {
      pause(event.at - now, slow)
      now = event.at
      add(account.event_line(play, event))
    }

    pause(play.rests_at - play.starts_at - now, slow)
    add(account.rest(play))
  }
}

// A sleep would flush the output too, but wouldn't say if that failed.
fn pause(machine_ms: Int, slow: Slowdown) {
  if Stdout.flush() is :failed(reason) { fail io.Error { path: "standard output", reason } }
  _ = tasks.sleep(Duration.from_ms(machine_ms) * slow)
}

// Plays a sheet's hits, and prints the account and the summary.
fn show_game(options: Options, sheet: Sheet, rng: Rng, timer: Size?, add: fn([u8]) fails io.Error) {
  game = Game.new(sheet.cabinet, sheet.reels)
  if not options.brief and options.slow is none {
    return print_run.write_game(game, rng, sheet.hits, timer)
  }

  var player = Player.new(game, rng, timer)
  if not options.brief and options.slow is some(slow) {
    add(chart.draw(sheet.cabinet))
    show_slowly(edit player, sheet.hits, slow, add)
  } else {
    player.finish(sheet.hits)
  }

  add(summary.of_game(player.game, sheet.reels, sheet.hits, timer))
}

fn show_trial(options: Options, sheet: Sheet, innings: Innings, add: fn([u8]) fails io.Error) {
  results = survey.run(sheet.cabinet, sheet.reels, innings, options.seed)
  if results.first_miscounted is some(inning) {
    add("Inning {inning.number.with_commas()} is the first with a miscount.\n\n")
    replay = Sheet { cabinet: sheet.cabinet, reels: inning.reels, hits: inning.timed_hits() }
    show_game(options, replay, inning.wear, timer: none, add)
    add("\n")
  }

  add(summary.of_trial(results))
}

fn show_inspection(options: Options, sheet: Sheet, innings: Innings, add: fn([u8]) fails io.Error) {
  if not options.brief {
    add("{inspection.of_margins(sheet.cabinet)}\n{inspection.of_condition(sheet.cabinet)}\n")
  }

  add(inspection.of_repairs(sheet.cabinet, sheet.reels, innings, options.seed))
}

fn run(options: Options) {
  match options.command {
    :play(chosen) => {
      sheet = sheet_file.read(chosen.file?.path())
      io.with_stdout(add => show_game(options, sheet, random.new(options.seed), chosen.timer, add))
    }
    :trial(chosen) => {
      sheet = sheet_file.read(chosen.file?.path())
      io.with_stdout(add => show_trial(options, sheet, chosen.innings, add))
    }
    :inspect(chosen) => {
      sheet = sheet_file.read(chosen.file?.path())
      io.with_stdout(add => show_inspection(options, sheet, chosen.innings, add))
    }
  }
}

pub fn main() -> u8 {
  options = cli.read<Options>("cabinet") catch e { return cli.report(e) }
  run(options) catch e {
    return match e {
      BadSheet(bad) => io.report(2, "cabinet: {system.unquoted_line(bad.message)}")
      io.Error(error) => io.report(3, "cabinet: output was lost: {error}")
    }
  }

  0
}
