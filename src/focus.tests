import ./samples

test "each kind of fault needs its own plays followed" {
  (lines, expected) = each(
    ("", Focus.scoring(0)),
    ("wear run switch 12-36; wear tens cam 20-38", Focus.scoring(0)),
    ("part ones 45 280", Focus.scoring(1)),
    ("part ones 45 200", Focus.scoring(1)),
    ("part ones 45 199", Focus.scoring(0)),
    ("cam run; cam tens; cam hundreds", Focus.scoring(3)),
    ("wear single cam 0-1", Focus.hits(0)),
    ("cam single 10-25 70-71", Focus.hits(0)),
    ("cam triple 10-25 70-85", Focus.hits(0)),
    ("wear out cam 0-40", Focus.hits(5)),
    ("wear out cam 0-40; wear out switch 0-1; wear run cam 0-1", Focus.hits(4)),
    ("wear out cam 0-40; part ones 45 280", Focus.every_play),
    ("wear out cam 26-40", Focus.every_play),
    ("cam out 10-25 70-85", Focus.every_play),
  )
  cabinet = samples.cabinet_with(lines)
  expect Layout.new(cabinet).map(layout => choose(cabinet, layout)) == expected
}
