// Draws a cabinet's cams unrolled, as a timing chart, and lists its worn contacts.
import ./cabinet { Cabinet, Lobe, Wear }
import ./wiring { Circuit }

const cell_degrees = 5
const label_width = 9

pub fn draw(cabinet: Cabinet) -> Text {
  var text = "The cams, at {cabinet.turn_time} ms a turn:\n"
  text.add("degrees".pad_end(label_width))
  for degrees in 0..360 by 60 { text.add("{degrees}".pad_end(60 / cell_degrees)) }
  text = text.trim_end() + "\n"

  var worn = List<Text>()
  for index, circuit in Circuit.all {
    text.add("{circuit.name.pad_end(label_width)}{profile(cabinet.cams[index])}\n")
    note_wear(edit worn, "{circuit.name} cam", cabinet.cam_wear[index])
    note_wear(edit worn, "{circuit.name} switch", cabinet.switch_wear[index])
  }

  text + "Worn contacts: {if worn.is_empty() { "none" } else { worn.join(", ") }}\n\n"
}

// A colon is a cell that lobes only partly cover.
fn profile(lobes: [Lobe]) -> Text {
  var cells = ""
  for start in 0..360 by cell_degrees {
    covered = lobes.sum(lobe => max(min(lobe.to, start + cell_degrees) - max(lobe.from, start), 0))
    cells.push(if covered == 0 { '_' } else if covered == cell_degrees { '#' } else { ':' })
  }

  cells
}

fn note_wear(edit notes: List<Text>, contact: Str, wear: Wear) {
  if wear.most == 0 { return }
  amount = if wear.least == wear.most { "{wear.most}" } else { "{wear.least}-{wear.most}" }
  notes.push("{contact} {amount} ms")
}

test "the chart shows lobes, parts of lobes and wear" {
  var cabinet = Cabinet.new()
  expect draw(cabinet).ends_with("Worn contacts: none\n\n")
  cabinet.cams[Int(Circuit.out)] = [Lobe { from: 7, to: 15 }, Lobe { from: 359, to: 360 }]
  cabinet.cam_wear[Int(Circuit.out)] = Wear { least: 4, most: 4 }
  cabinet.switch_wear[Int(Circuit.run)] = Wear { least: 0, most: 9 }
  expect draw(cabinet) == """
    The cams, at 1800 ms a turn:
    degrees  0           60          120         180         240         300
    single   __###___________________________________________________________________
    double   __###_________###_______________________________________________________
    triple   __###_________###_________###___________________________________________
    homer    __###_________###_________###_________###_______________________________
    out      _:#____________________________________________________________________:
    run      __________###_________###_________###_________###_______________________
    tens     ______________________________________________________###_______________
    hundreds ______________________________________________________________###_______
    Worn contacts: out cam 4 ms, run switch 0-9 ms


    """
}
