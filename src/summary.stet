// What is printed when a game or a trial is over.
import ./account { reading }
import ./condition { lobes_needed }
import ./game { Game, Miscount }
import ./hit_log { HitLog }
import ./trial { Trial }
import ./wiring { Circuit }
import ./wording { table_row }

pub fn of_game(game: Game, runs_before: Size, hits: HitLog, timer: Size?) -> Text {
  proved require game.history.is_whole_game(hits.hits, timer)

  // Whatever else slipped, a wrong cam for the first miscount's hit is given with its true numbers.
  claim if game.first_miscount is some(first) {
    cam = wiring.circuit_for(first.play.hit.hit)
    (lobes, needed) = (game.history.cabinet.cams[Int(cam)].size, lobes_needed(cam))
    lobes == needed
      or result.contains(
        "The {cam.name} cam has {lobes.with_noun("lobe", "lobes")}, and needs {needed}.\n"
      )
  }

  field = game.machine.field
  shown = game.machine.score().runs
  on_base = field.left_on_base + field.bases.count_ones()
  var text =
    "Batters  {field.batters}: {field.came_home} home, {field.put_out} out, {on_base} on base\n"
  text.add("Runs     {game.book.runs - runs_before} earned")
  text.add(if runs_before == 0 { "\n" } else { ", for a score of {game.book.runs}\n" })
  text.add("Reels    {reading(shown)}, {verdict(shown - game.book.runs)}\n")
  if timeout_of(game, hits, timer) is some(timeout) { text.add(of_timeout(timeout)) }
  text.add("\n")

  miscount = game.first_miscount else return text + "No miscount.\n"
  text.add(of_miscount(miscount))
  ball = wiring.circuit_for(miscount.play.hit.hit)
  count = game.machine.cabinet.cams[Int(ball)].size
  if count != lobes_needed(ball) { text.add("The {wording.wrong_lobes(ball, count)}.\n") }

  if game.first_wrong_reels is some(play) and play.number != miscount.play.number {
    text.add("The reels first went wrong at play {play.number}.\n")
  }

  text
}

data Timeout { at: Size, unplayed: Size }

fn timeout_of(game: Game, hits: HitLog, timer: Size?) -> Timeout? {
  proved require game.history.is_whole_game(hits.hits, timer)

  // Every one of the sheet's hits has been played, once and in order, or is counted as unplayed.
  claim match result {
    none => game.history.hits() == hits.hits
    some(timeout) => timer == timeout.at
      and 0 < timeout.unplayed <= hits.hits.size
      and game.history.hits() == hits.hits[..hits.hits.size - timeout.unplayed]
  }

  // The count is of just the balls that were hit too late, so none is lost to a busy motor.
  claim if timer is some(runs_out_at) {
    (result?.unplayed else 0) == hits.hits.count(hit => hit.at > runs_out_at)
  }

  unplayed = hits.size() - game.plays
  if unplayed == 0 { none } else { Timeout { at: try timer, unplayed } }
}

fn of_timeout(timeout: Timeout) -> Text {
  noun = if timeout.unplayed == 1 { "hit" } else { "hits" }  // `with_noun` would add commas.
  "Timer    ran out at {account.seconds(timeout.at)}, with {timeout.unplayed} {noun} unplayed\n"
}

fn verdict(surplus: Int) -> Text {
  if surplus == 0 { return "correct" }
  "{surplus.abs().with_noun("run", "runs")} {if surplus < 0 { "short" } else { "over" }}"
}

fn of_miscount(miscount: Miscount) -> Text {
  play = miscount.play
  var text = "First miscount: play {play.number}, "
  text.add("when the motor rested at {account.seconds(play.rests_at)}\n")
  for phrase in account.differences(play.shown, play.earned) { text.add("  {phrase}\n") }

  faults = miscount.events.filter(event => event.what is :missed(_, _) | :overrun(_))
  if faults.is_empty() and play.latches == 0 {
    return text + "No pulse was missed in that turn, so a cam's lobes are wrong or out of time.\n"
  }

  text.add("What slipped in that turn:\n")
  for fault in faults { text.add(account.event_line(play, fault)) }
  text + account.still_set_lines(play)
}

pub fn of_trial(trial: Trial) -> Text {
  var text = "Innings  {trial.innings.with_commas()} played, "
  text.add("{trial.miscounted.with_commas()} miscounted\n")
  text.add("Batters  {trial.plays.with_commas()}\n")
  text.add("Runs     {trial.runs_earned.with_commas()} earned, ")
  text.add("{trial.runs_lost.with_commas()} lost, {trial.runs_gained.with_commas()} given away\n\n")

  text.add(table_row("Circuit", ["Pulses", "Missed", "Overruns"]))
  for index, tally in trial.by_circuit {
    counts = [tally.pulses, tally.missed, tally.overruns].map(count => count.with_commas())
    text.add(table_row(Circuit.all[index].name, counts))
  }

  text
}
