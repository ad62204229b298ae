fn score_after(hits: [Hit]) -> Score {
  var score = Score {}
  for hit in hits { score = score.after(hit) }
  score
}

test "runners advance as far as the batter" {
  expect score_after([:single]) == Score { bases: 0b001 }
  expect score_after([:single, :double]) == Score { bases: 0b110 }
  expect score_after([:double, :single]) == Score { bases: 0b101 }
  expect score_after([:triple, :single]) == Score { runs: 1, bases: 0b001 }
  expect score_after([:single, :single, :triple]) == Score { runs: 2, bases: 0b100 }
}

test "a home run with the bases loaded earns four" {
  expect score_after([:single, :single, :single, :homer]) == Score { runs: 4 }
}

test "runners hold on an out, and the third out clears them" {
  expect score_after([:homer, :triple, :out, :out]) == Score { runs: 1, bases: 0b100, outs: 2 }
  expect score_after([:homer, :triple, :out, :out, :out]) == Score { runs: 1 }
}
