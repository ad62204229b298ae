import ./samples { cabinet_with }

test "a lobe's length depends on where its edges fall" {
  cabinet = cabinet_with("motor 1000; cam run 50-65 110-125; cam tens 0-15; cam out")
  expect shortest_lobe(cabinet, :run) == 42 and shortest_lobe(cabinet, :tens) == 41
  expect shortest_lobe(cabinet, :out) is none and pulse_spare(cabinet, :out) is none
}

test "the spare allows for the worst of both contacts, on the shortest lobe" {
  cabinet = cabinet_with("cam double 10-25 70-82; wear double cam 1-7; wear double switch 0-4")
  expect pulse_spare(cabinet, :double) == 60 - 50 - 11
}

test "each kind of timing check can be the closest" {
  (lines, circuit, spare) = each(
    ("cam double 10-25 46-61", Circuit.double, 5),
    ("cam double 10-25 70-89", Circuit.double, 5),
    ("cam double 10-25 46-47; cam run 50-66 110-125 170-185 230-245", Circuit.double, 5),
    ("cam run 50-65 80-95 170-185 230-245", Circuit.run, -5),
    ("cam tens 262-280", Circuit.run, 5),
    ("cam hundreds 300-320", Circuit.tens, -5),
  )
  expect timing_spare(cabinet_with(lines), circuit) == spare
}

test "a check is left out if either of its cams has the wrong number of lobes" {
  cabinet = cabinet_with(each("cam run", "cam run 0-5 10-15 20-25 30-35 40-45"))
  expect Circuit.all.map(circuit => timing_spare(cabinet, circuit))
    == [none, 125, 125, 125, none, none, 45, none]
}
