// The pieces of text that a summary and an inspection share.
import ./condition { lobes_needed }
import ./wiring { Circuit }

pub fn wrong_lobes(circuit: Circuit, count: Size) -> Text {
  "{circuit.name} cam has {count.with_noun("lobe", "lobes")}, and needs {lobes_needed(circuit)}"
}

pub fn table_row(label: Str, cells: [Text]) -> Text {
  "{label.pad_end(8)}{cells.map(cell => " {cell.pad_start(11)}").join("")}\n"
}
