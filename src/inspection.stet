// What is printed when a cabinet is inspected.
import ./breaches { Breach }
import ./cabinet { Cabinet }
import ./margins { CamLobe }
import ./repairs
import ./survey
import ./wiring { Circuit }
import ./wording { table_row }

pub fn of_margins(cabinet: Cabinet) -> Text {
  var text = table_row("Circuit", ["Lobe", "Pull", "Wear", "Spare", "Timing"])
  for circuit in Circuit.all {
    cells = [
      cell(margins.shortest_lobe(cabinet, circuit)),
      cell(cabinet.timings[Int(circuit.part)].pull),
      cell(cabinet.total_wear(circuit).most),
      cell(margins.pulse_spare(cabinet, circuit)),
      cell(margins.timing_spare(cabinet, circuit)),
    ]
    text.add(table_row(circuit.name, cells))
  }

  text
}

fn cell(millis: Int?) -> Text {
  if millis is some(measured) { "{measured}" } else { "-" }
}

pub fn of_condition(cabinet: Cabinet) -> Text {
  found = breaches.find(cabinet)
  if found.is_empty() { return "In good condition.\n" }
  "Not in good condition:\n" + found.map(breach => "  {of_breach(breach)}\n").join("")
}

fn of_breach(breach: Breach) -> Text {
  match breach {
    :wrong_lobes(circuit, count) => wording.wrong_lobes(circuit, count)
    :short_pulses(circuit, millis) => "{circuit.name} pulses can fall {millis} ms short"
    :mistimed(check, millis) => {
      stop = "{of_lobe(check.pulled_by)}: the {check.pulled_by.circuit.part.title} stops"
      match check.bound {
        :begins => "{stop} {millis} ms after {of_lobe(check.against)} begins"
        :ends => "{stop} {millis} ms before {of_lobe(check.against)} ends"
      }
    }
  }
}

fn of_lobe(lobe: CamLobe) -> Text { "{lobe.circuit.name} lobe {lobe.number + 1}" }

// Each line can go in a sheet, and gives a trial's count after the repairs so far.
pub fn of_repairs(take cabinet: Cabinet, reels: Size, innings: Size, seed: u64) -> Text {
  as_it_is = survey.run(cabinet, reels, innings, seed).miscounted
  var text = "# As it is: {as_it_is.with_commas()} of {innings.with_commas()} innings miscounted\n"
  for setting in repairs.fewest(cabinet) {
    setting.repair(edit cabinet)
    miscounted = survey.run(cabinet, reels, innings, seed).miscounted
    text.add("{setting.line_as_new()}  # then {miscounted.with_commas()}\n")
  }

  text
}
