import ./samples { cabinet_with }

test "a margin of 0 passes" {
  cabinet = cabinet_with("wear run cam 10-20; wear run switch 10; part runners 50 125")
  expect of_condition(cabinet) == "In good condition.\n"
}

test "one millisecond is a breach" {
  (lines, breach) = each(
    ("wear run cam 0-31", "run pulses can fall 1 ms short"),
    ("part ones 45 126", "run lobe 4: the ones reel stops 1 ms after tens lobe 1 begins"),
    ("part tens 45 126", "tens lobe 1: the tens reel stops 1 ms after hundreds lobe 1 begins"),
    (
      "cam double 10-25 45-55; part runners 50 49",
      "double lobe 2: the runner wheel stops 1 ms before run lobe 1 ends",
    ),
  )
  expect of_condition(cabinet_with(lines)) == "Not in good condition:\n  {breach}\n"
}

test "breaches go circuit by circuit, and then lobe by lobe" {
  cabinet = cabinet_with(
    "cam single; cam double 10-25; cam triple 50-65 70-85 130-145; wear triple cam 30;"
      + "cam out 10-25 30-31; cam run 50-65 70-160 170-185 230-245; part ones 45 226"
  )
  expect of_condition(cabinet) == """
    Not in good condition:
      single cam has 0 lobes, and needs 1
      double cam has 1 lobe, and needs 2
      triple pulses can fall 5 ms short
      triple lobe 1: the runner wheel stops 75 ms after triple lobe 2 begins
      triple lobe 1: the runner wheel stops 175 ms after run lobe 1 begins
      triple lobe 2: the runner wheel stops 175 ms after run lobe 2 begins
      homer lobe 2: the runner wheel stops 175 ms after run lobe 2 begins
      out cam has 2 lobes, and needs 1
      out pulses can fall 45 ms short
      run lobe 1: the ones reel stops 201 ms after run lobe 2 begins
      run lobe 2: the ones reel stops 176 ms after run lobe 3 begins
      run lobe 3: the ones reel stops 1 ms after run lobe 4 begins
      run lobe 4: the ones reel stops 101 ms after tens lobe 1 begins

    """
}

test "a stop can be too late for its own cam and too early for the run cam" {
  expect of_condition(
    cabinet_with("cam triple 10-20 41-51 55-145; cam run 50-75 110-125 170-185 230-245")
  ) == """
    Not in good condition:
      triple lobe 2: the runner wheel stops 80 ms after triple lobe 3 begins
      triple lobe 2: the runner wheel stops 20 ms before run lobe 1 ends

    """
}
