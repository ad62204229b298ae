import random
import ./baseball { Hit }
import ./machine { Machine }
import ./samples

test "circuits that are worn alike share their hazards" {
  wear = [Wear { least: 0, most: 16 }; 8]
  dice = Dice { first: 17, second: 17 }
  expect Layout.new(Cabinet { ..Cabinet.new(), cam_wear: wear, switch_wear: wear }) == Layout {
    dice: [dice],
    hazards: [Hazard { dice, spare: 25 }, Hazard { dice, spare: 30 }],
    draws_per_cell: 2,
    bytes_per_cell: 1,
  }
}

test "wear that's always or never too much is no hazard" {
  var cabinet = Cabinet.new()
  cabinet.switch_wear[Int(Circuit.run)] =
    each(Wear { least: 0, most: 30 }, Wear { least: 31, most: 40 })
  expect Layout.new(cabinet)?.hazards == []
}

test "every hazard that the machine meets is listed" (seed: u32, hits: List<Hit>) {
  var rng = random.new(seed)
  cabinet = samples.any_cabinet(edit rng)
  layout = Layout.new(cabinet) else return
  var machine = Machine.new(cabinet, 97)
  for hit in hits {
    _ = machine.play(hit, edit rng)
    for event in machine.events {
      (:pulled(pulse) | :missed(pulse, _)) = event.what else continue
      hazard = Hazard.of(cabinet, pulse.circuit, pulse.shut) else continue
      expect layout.hazards.has(hazard)
    }
  }
}
