import ./cabinet { Lobe }
import ./peeks { no_peeks }

const index = Index { peeks: no_peeks }

const homers: List<Step> = [
  Step { closing_outs: 0, is_new_inning: true, hit: :homer, runs: 1 },
  Step { closing_outs: 0, is_new_inning: false, hit: :homer, runs: 1 },
]

// Returns where each step's inning starts, or 0 for a step within an inning.
fn starts_of(cabinet: Cabinet, codes: [u8], digits: LastDigits) -> List<Int> {
  var cues = List.filled(codes.size, Cue {})
  Prompter.new(cabinet, homers, index).cue(codes, digits, edit cues)
  cues.map(cue => Int(cue.offset) - index.play_offset(0, :homer))
}

test "only an inning that reaches a hundred keeps track of the tens reel" {
  expect starts_of(Cabinet.new(), [0, 1, 0, 1, 1, 0], 96) == [
    Int(index.inning_start(96, false)),
    0,
    index.inning_start(98, true),
    0,
    0,
    index.inning_start(1, false),
  ]
}

test "every inning does if the cabinet can give runs away" {
  var cabinet = Cabinet.new()
  cabinet.cams[0].push(Lobe { from: 70, to: 85 })
  expect starts_of(cabinet, [0], 42) == [Int(index.inning_start(42, true))]
}
