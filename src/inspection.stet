// What is printed when a cabinet is inspected.
import ./cabinet { Cabinet }
import ./margins
import ./summary { row }
import ./wiring { Circuit }

pub fn of_margins(cabinet: Cabinet) -> Text {
  var text = row("Circuit", ["Lobe", "Pull", "Wear", "Spare", "Timing"])
  for circuit in Circuit.all {
    cells = [
      cell(margins.shortest_lobe(cabinet, circuit)),
      cell(cabinet.timings[Int(circuit.part)].pull),
      cell(cabinet.total_wear(circuit).most),
      cell(margins.pulse_spare(cabinet, circuit)),
      cell(margins.timing_spare(cabinet, circuit)),
    ]
    text.add(row(circuit.name, cells))
  }

  text
}

fn cell(millis: Int?) -> Text {
  if millis is some(measured) { "{measured}" } else { "-" }
}
