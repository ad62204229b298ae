// The command line. This is the only module that reads or prints.
import cli
import io
import random
import system
import ./account
import ./game { Game }
import ./sheet { Problem, Sheet }
import ./summary

// Simulates an electromechanical baseball cabinet, and shows how it loses runs as it wears.
data Options {
  seed: u64 = 1,  // choose other random numbers
  brief: Bool,    // print only the summary
  command: Command,
}

type Command =
  | play(PlayOptions)  // play a sheet's hits, and print all that happens

data PlayOptions { file: cli.File? }

Options is cli.Cli { seed as "--seed N", brief as "--brief", command as "COMMAND" }
PlayOptions is cli.Cli { file as "SHEET" }

type BadSheet { message: Text }

// Reads standard input if there's no file.
fn read_sheet(file: cli.File?) -> Sheet {
  var sheet = Sheet.new(), line_number = 0
  io.reader_or_stdin(file?.path()).each_line(line => {
    line_number += 1
    sheet.add_line(line)
  }) catch e {
    fail match e {
      Problem(problem) => BadSheet { message: "line {line_number}: {problem.message}" }
      io.Error(error) => BadSheet { message: "{error}" }
    }
  }

  sheet
}

fn play(options: Options, file: cli.File?) {
  sheet = read_sheet(file)
  var game = Game.new(sheet.cabinet, sheet.reels), rng = random.new(options.seed)
  io.with_stdout(add => {
    for hit in sheet.hits {
      played = game.play(hit, edit rng)
      if options.brief { continue }
      add(account.heading(played))
      for event in game.machine.events { add(account.event_line(played, event)) }
      add(account.rest(played))
    }

    add(summary.of_game(game))
  })
}

fn main() -> u8 {
  options = cli.read<Options>("cabinet") catch e { return cli.report(e) }
  match options.command {
    :play(play_options) => play(options, play_options.file)
  } catch e {
    return match e {
      BadSheet(bad) => io.report(2, "cabinet: {system.unquoted_line(bad.message)}")
      io.Error(error) => io.report(3, "cabinet: output was lost: {error}")
    }
  }

  0
}
