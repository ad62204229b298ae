// The thirty settings of a cabinet. A repair puts one of them back as new.
import ./cabinet { Cabinet, Wear }
import ./wiring { Circuit, Part }

pub type Contact = cam | switch

pub type Setting = wear(Circuit, Contact) | cam(Circuit) | part(Part) | motor

pub const factory = Cabinet.new()

pub fn wear_on(cabinet: Cabinet, circuit: Circuit, contact: Contact) -> Wear {
  match contact {
    :cam => cabinet.cam_wear[Int(circuit)]
    :switch => cabinet.switch_wear[Int(circuit)]
  }
}

pub spec fn Setting.is_same_in(self, one: Cabinet, other: Cabinet) -> Bool {
  match self {
    :wear(circuit, contact) => wear_on(one, circuit, contact) == wear_on(other, circuit, contact)
    :cam(circuit) => one.cams[Int(circuit)] == other.cams[Int(circuit)]
    :part(part) => one.timings[Int(part)] == other.timings[Int(part)]
    :motor => one.turn_time == other.turn_time
  }
}

// The settings in the list are as new, and the rest are as they were.
pub spec fn is_repaired(before: Cabinet, repairs: [Setting], after: Cabinet) -> Bool {
  every setting: Setting {
    if repairs.has(setting) {
      setting.is_same_in(after, factory)
    } else {
      setting.is_same_in(after, before)
    }
  }
}

pub fn Setting.repair(self, edit cabinet: Cabinet) {
  claim is_repaired(old cabinet, [self], cabinet)

  match self {
    :wear(circuit, :cam) => cabinet.cam_wear[Int(circuit)] = Wear {}
    :wear(circuit, :switch) => cabinet.switch_wear[Int(circuit)] = Wear {}
    :cam(circuit) => cabinet.cams[Int(circuit)] = factory.cams[Int(circuit)]
    :part(part) => cabinet.timings[Int(part)] = factory.timings[Int(part)]
    :motor => cabinet.turn_time = factory.turn_time
  }
}

pub fn with_repairs(cabinet: Cabinet, repairs: [Setting]) -> Cabinet {
  claim never panics
  claim is_repaired(cabinet, repairs, result)

  var repaired = cabinet
  for setting in repairs { setting.repair(edit repaired) }

  repaired
}

// Returns the sheet's line that makes this repair.
pub fn Setting.line_as_new(self) -> Text {
  match self {
    :wear(circuit, contact) => "wear {circuit.name} {contact.name} 0"
    :cam(circuit) => {
      lobes = factory.cams[Int(circuit)].map(lobe => " {lobe.from}-{lobe.to}")
      "cam {circuit.name}{lobes.join("")}"
    }
    :part(part) => "part {part.name} {part.new_pull} {part.new_travel}"
    :motor => "motor {factory.turn_time}"
  }
}

// Every setting but the contacts' wear, in the order that repairs are listed.
pub const mechanism: List<Setting> = Circuit.all.map(circuit => Setting.cam(circuit))
  + Part.all.map(part => Setting.part(part))
  + [Setting.motor]

// Returns all the settings in the order that repairs are listed, with the most worn contact first.
pub fn in_order(cabinet: Cabinet) -> List<Setting> {
  var contacts = Circuit.all.flat_map(circuit => Contact.all.map(contact => (circuit, contact)))
  contacts.sort_by(((circuit, contact)) => -wear_on(cabinet, circuit, contact).most)
  contacts.map(((circuit, contact)) => Setting.wear(circuit, contact)) + mechanism
}
