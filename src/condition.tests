import random
import ./samples

fn is_good_with(lines: Str) -> Bool { is_in_good_condition(samples.cabinet_with(lines)) }

test "a new cabinet is in good condition, and so are the re-cut samples" (seed: u32) {
  var rng = random.new(seed)
  expect is_in_good_condition(Cabinet.new())
  expect is_in_good_condition(samples.good_cabinet(edit rng))
}

test "one millisecond decides whether a cabinet is in good condition" {
  (good, bad) = each(
    ("wear run cam 0-30", "wear run cam 0-31"),
    ("wear out cam 20; wear out switch 5", "wear out cam 20; wear out switch 6"),
    ("part runners 50 125", "part runners 50 126"),
    ("part ones 45 125", "part ones 45 126"),
    ("part tens 45 125", "part tens 45 126"),
    ("part hundreds 75 60000", "part hundreds 76 1"),
    ("cam tens 261-280; part ones 45 80", "cam tens 261-280; part ones 45 81"),
    ("cam double 10-25 45-55; part runners 50 50", "cam double 10-25 45-55; part runners 50 49"),
  )
  expect is_good_with(good) and not is_good_with(bad)
}

test "a cam with too few lobes or too many isn't in good condition" {
  expect not is_good_with(
    each("cam out", "cam single 10-25 70-85", "cam run 50-65 110-125 170-185")
  )
}
