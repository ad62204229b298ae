import random
import ./condition { is_in_good_condition }
import ./samples

test "only a cabinet in good condition has no breach" (seed: u32) {
  var rng = random.new(seed)
  cabinets = [
    samples.good_cabinet(edit rng),
    samples.worn_cabinet(edit rng),
    samples.any_cabinet(edit rng),
    samples.wild_cabinet(edit rng),
  ]
  for cabinet in cabinets {
    expect find(cabinet).is_empty() == is_in_good_condition(cabinet)
  }
}
