fn steps_of(hits: [Hit], focus: Focus) -> List<Step> {
  digest = Digest.new(focus)
  var codes = List.filled(hits.size + 1, u8(0))
  boiled = digest.boil(hits.map(hit => u8(Int(hit))), edit codes)
  steps = codes[..boiled.step_count].map(code => digest.steps[code])
  expect boiled.runs == steps.sum(step => step.runs)
  steps
}

const three_innings: List<Hit> = [
  :out,
  :triple,
  :single,
  :out,
  :out,
  :out,
  :out,
  :out,
  :out,
  :out,
  :homer,
  :out,
]

test "each out is counted in its own inning" {
  expect steps_of(three_innings, :hits(5)) == [
    Step { closing_outs: 0, is_new_inning: true, opening_outs: 1, hit: :triple },
    Step { closing_outs: 0, is_new_inning: false, hit: :single, runs: 1 },
    Step { closing_outs: 2, is_new_inning: true },
    Step { closing_outs: 3, is_new_inning: true, opening_outs: 2, hit: :homer, runs: 1 },
    Step { closing_outs: 1, is_new_inning: true },
  ]
}

test "an inning is closed early if the next step would have too many outs" {
  expect steps_of(three_innings, :hits(4))[3..5] == [
    Step { closing_outs: 3, is_new_inning: true },
    Step { closing_outs: 0, is_new_inning: true, opening_outs: 2, hit: :homer, runs: 1 },
  ]
}

test "a scoring play is followed for as long as a carry can linger, within its inning" {
  expect steps_of(three_innings, :scoring(1)) == [
    Step { closing_outs: 0, is_new_inning: true, bases: 0b100, hit: :single, runs: 1 },
    Step { closing_outs: 0, is_new_inning: false, bases: 0b001, hit: :out },
    Step { closing_outs: 0, is_new_inning: true, hit: :homer, runs: 1 },
    Step { closing_outs: 0, is_new_inning: false, hit: :out },
    Step { closing_outs: 0, is_new_inning: true },
  ]
}

test "the tables give the steps that come a play at a time" (hits: List<Hit>, choice: u8) {
  focuses: List<Focus> = [:every_play, :hits(0), :hits(3), :hits(5), :scoring(0), :scoring(3)]
  focus = focuses[choice % 6]
  var pending = Pending {}, expected = List<Step>()
  for hit in hits {
    if pending.add(hit, focus) is some(step) { expected.push(step) }
  }

  expected.push(pending.closing_step())
  expect steps_of(hits, focus) == expected
}
