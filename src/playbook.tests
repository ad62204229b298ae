import random
import ./lanes { Blocks, lane_count }
import ./samples
import ./tape { Punch }

test "the entries follow the machine, whatever the tape says" (seed: u32) {
  var rng = random.new(seed)
  cabinet = samples.any_cabinet(edit rng)
  layout = Layout.new(cabinet) else return
  if cabinet.lobe_count() > most_lobes { return }

  var wear = random.stream(seed, 1), punched = List.filled(512 * lane_count, u8(0))
  var blocks = Blocks.new(wear, layout.draws_in(512))
  expect Punch.new(layout).fill(blocks.next(), edit punched) == :ordinary

  index = Index { peeks: no_peeks }
  start = rng.between(88, 99)
  var machine = Machine.new(cabinet, start)
  var playbook = Playbook.new(cabinet, layout, :every_play, index)
  var roots = Int(index.inning_start(start, true)), used = 0
  var expected: Tallies = [Tally {}; circuit_count], expected_faults = 0
  for _ in 0..40 {
    if used + reach > punched.size { break }
    (hit, before) = (Hit.all[rng.below(5)], machine.score())
    at = playbook.look_up(roots + index.play_offset(0, hit), punched[used..])
    playbook.entries[at].uses += 1
    entry = playbook.entries[at]
    (roots, used) = (playbook.links[at].roots, used + playbook.links[at].advance)

    _ = machine.play(hit, edit wear)
    trial.count(machine.events, edit expected)
    expected_faults += Int(machine.score() != before.after(hit))
    expect entry.outcome >> fault_bits == machine.score().runs - before.runs
  }

  var by_circuit: Tallies = [Tally {}; circuit_count]
  expect playbook.add_uses(edit by_circuit) == expected_faults and by_circuit == expected
}
