// Writes the account of a game on several cores.
//
// Text is slow to move between cores, so each writes its own, while it's still in its cache. They
// all play the whole game, which is quick, and take turns to print a share of its plays.
import cores
import random { Rng }
import system { Stdout }
import tasks
import ./chart
import ./game { Game }
import ./hit_log { HitLog }
import ./player { Player }
import ./press { Press }
import ./summary

// A share is about 250 KB, which is long enough that handing over costs little.
const share_plays = 480

// Writing can't overlap, and with this many cores it never has to wait for printing.
const most_cores = 3

// A share that's longer than this is written a piece at a time.
const most_bytes = 512 * 1024

// Says whose share is to be written next.
locked type Baton { share: Size = 0 }

fn Baton.holder(self) -> Size { @share }

const passed = tasks.Notify.new()

fn Baton.pass(edit self) {
  @share += 1
  passed.wake_all()
}

locked port Relay = Baton { holder, pass }

type OutputLost {}

// Writes the chart, the account and the summary. If output is lost, it just stops, and leaves
// `io.with_stdout` to say why.
pub fn write_game(start: Game, rng: Rng, hits: HitLog, timer: Size?) {
  proved require start.plays == 0

  share_count = hits.size() / share_plays + 1
  core_count = min(min(cores.count(), most_cores), share_count)
  with Relay = Baton {} {
    cores.each(core_count, core => {
      var player = Player.new(start, rng, timer), press = Press.new(most_bytes)
      for share in core..share_count by core_count {
        if share == 0 { press.add(chart.draw(start.machine.cabinet)) }
        (first, last) = (share * share_plays, (share + 1) * share_plays)
        press.skip(edit player, hits, first)
        if player.game.plays < first { break }  // The timer ran out in an earlier share.

        while not press.print(edit player, hits, last, most_bytes) { write(edit press, share) }

        // The summary ends the first share that isn't full, which may have no plays at all.
        if player.game.plays < last {
          press.add(summary.of_game(player.game, start.book.runs, hits, timer))
        }

        write(edit press, share)
        Relay.pass()
      }
    }) catch _ {}
  }
}

// The baton usually comes sooner than a core could be woken, so it's looked for first. Looking for
// longer than this only wastes a busy machine's time.
const eager_looks = 2500

fn write(edit press: Press, share: Size) {
  var looks = 0
  while Relay.holder() != share and looks < eager_looks { looks += 1 }
  if not passed.wait_until(test: () => Relay.holder() == share) { fail OutputLost {} }

  Stdout.write(press.text())
  if Stdout.flush() is :failed(_) { fail OutputLost {} }
  press.clear()
}
