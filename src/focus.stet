// Works out how few of a trial's plays have to be followed on a cabinet.
import ./baseball { Bases, Hit, Score }
import ./cabinet { Cabinet }
import ./hazards { Dice, Layout }
import ./machine { Machine, Pose }
import ./steps { Focus }
import ./wiring { Circuit }

pub fn choose(cabinet: Cabinet, layout: Layout) -> Focus {
  linger = [Circuit.run, :tens, :hundreds].count(latch => can_outlast_turn(cabinet, latch))
  out_shut = only_shut_time(cabinet, :out) else return :every_play
  out_pull = cabinet.timings[Int(Circuit.out.part)].pull
  if out_shut - cabinet.total_wear(:out).least < out_pull { return :every_play }
  if has_sound_wheels(cabinet) { return :scoring(linger) }

  if linger > 0 { return :every_play }
  out_bytes = layout.bytes_for(Dice.of(cabinet, :out))
  if out_bytes == 0 { return :hits(0) }

  // The first cells of a step's outs have to fit in one word of tape.
  most_outs = min((8 - layout.bytes_per_cell) / out_bytes + 1, 5)
  if most_outs < 3 { :every_play } else { :hits(most_outs) }
}

// Returns how long a cam is shut for, if it has just one lobe.
pub fn only_shut_time(cabinet: Cabinet, circuit: Circuit) -> Size? {
  [lobe] = cabinet.cams[Int(circuit)] else return none
  cabinet.time_at(lobe.to) - cabinet.time_at(lobe.from)
}

fn can_outlast_turn(cabinet: Cabinet, latch: Circuit) -> Bool {
  last = cabinet.cams[Int(latch)].last() else return true
  cabinet.latch_times(latch).any(at => at >= cabinet.time_at(last.to))
}

// Returns whether every hit moves the runners as the scorebook does, with nothing drawn or missed.
fn has_sound_wheels(cabinet: Cabinet) -> Bool {
  if Hit.all.any(hit => Dice.of(cabinet, wiring.circuit_for(hit)).draws() > 0) { return false }
  var machine = Machine.new(cabinet, 0)
  for bases in 0..8 {
    for hit in Hit.all {
      before = Score { bases: Bases(bases) }
      machine.set(Pose { score: before })
      _ = machine.turn(hit, (own, circuit, _) => own.total_wear(circuit).least)
      field = machine.field
      moved = Score { runs: field.came_home, bases: field.bases, outs: field.outs }
      is_missed = machine.events.any(event => {
        event.what is :missed(pulse, _) and pulse.circuit == wiring.circuit_for(hit)
      })

      if is_missed or moved != before.after(hit) { return false }
    }
  }

  true
}
