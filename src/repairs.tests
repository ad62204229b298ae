import random { Rng }
import ./samples { cabinet_with }

fn lines_for(lines: Str) -> Text {
  fewest(cabinet_with(lines)).map(setting => setting.line_as_new()).join("; ")
}

test "only the repairs that are needed are listed" {
  (lines, repairs) = each(
    ("", ""),
    ("wear run cam 0-30; motor 1801; cam out 0-100", ""),
    ("wear run cam 0-10; wear run switch 0-25", "wear run switch 0"),
    ("wear run cam 31; wear run switch 0-32", "wear run switch 0; wear run cam 0"),
    ("cam out", "cam out 10-25"),
  )
  expect lines_for(lines) == repairs
}

test "one repair to the mechanism can save several to the contacts" {
  expect lines_for("motor 1500; wear run cam 20; wear tens cam 20") == "motor 1800"
}

test "a repair that puts something else out of time brings that repair too" {
  expect lines_for("cam tens 300-310 320-330; cam run 50-65 110-125 170-185 270-285")
    == "cam run 50-65 110-125 170-185 230-245; cam tens 270-285"
}

test "a change that makes up for another is left alone" {
  expect lines_for("motor 3600; part ones 100 200; wear out cam 101") == "wear out cam 0"
}

test "of equally short lists, the one with the earlier repair is taken" {
  (lines, repairs) = each(
    ("wear run cam 16; wear run switch 0-16", "wear run cam 0"),
    ("wear out switch 10; cam out 10-21; part outs 52 100", "wear out switch 0"),
    ("cam out 10-21; part outs 56 100", "cam out 10-25"),
    ("part ones 70 80; motor 1600", "part ones 45 80"),
  )
  expect lines_for(lines) == repairs
}

// Tries every list of `count` repairs, from the earliest in the order to the latest.
fn first_that_works(cabinet: Cabinet, settings: [Setting], count: Int) -> List<Setting>? {
  if count == 0 {
    return if is_in_good_condition(cabinet) { [] } else { none }
  }

  for at, setting in settings {
    rest = first_that_works(with_repairs(cabinet, [setting]), settings[at + 1..], count - 1)
      else continue
    return [setting] + rest
  }

  none
}

fn plain_fewest(cabinet: Cabinet) -> List<Setting>? {
  changed = in_order(cabinet).filter(setting => with_repairs(cabinet, [setting]) != cabinet)
  for count in 0..=changed.size {
    if first_that_works(cabinet, changed, count) is some(repairs) { return repairs }
  }

  none
}

fn any_sample(edit rng: Rng) -> Cabinet {
  match rng.below(4) {
    0 => samples.good_cabinet(edit rng)
    1 => samples.wild_cabinet(edit rng)
    else => samples.mixed_cabinet(edit rng)
  }
}

test "the repairs are the first that work, of all lists from the shortest up" (seed: u32) {
  set_time_limit(120s)
  var rng = random.new(seed)
  sample = any_sample(edit rng)

  // The plain version takes too long if many more than a dozen settings have been changed.
  var changed = in_order(sample).filter(setting => with_repairs(sample, [setting]) != sample)
  rng.shuffle(edit changed)
  cabinet = with_repairs(sample, changed[min(12, changed.size)..])
  expect plain_fewest(cabinet) == fewest(cabinet)
}

test "however much has been changed, the repairs are enough and each is needed" (seed: u32) {
  set_time_limit(120s)
  var rng = random.new(seed)
  cabinet = any_sample(edit rng)
  repairs = fewest(cabinet)
  expect is_in_good_condition(with_repairs(cabinet, repairs))
  for left_out in repairs {
    expect not is_in_good_condition(
      with_repairs(cabinet, repairs.filter(setting => setting != left_out))
    )
  }
}
