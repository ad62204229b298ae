// What a cabinet's lobes mean from one millisecond of a turn to the next. Only claims use this.
import ./cabinet { Cabinet, Edge, Lobe }
import ./wiring { Circuit, Circuits, has }

// The whole millisecond at or before the camshaft reaches this angle.
pub spec fn moment(cabinet: Cabinet, angle: Int) -> Int {
  opaque

  angle * cabinet.turn_time / 360
}

pub spec fn is_shut(cabinet: Cabinet, circuit: Circuit, at: Int) -> Bool {
  opaque

  any lobe in cabinet.cams[Int(circuit)] {
    moment(cabinet, lobe.from) <= at < moment(cabinet, lobe.to)
  }
}

pub spec fn ends_lobe(cabinet: Cabinet, circuit: Circuit, at: Int) -> Bool {
  is_shut(cabinet, circuit, at - 1) and not is_shut(cabinet, circuit, at)
}

// When the stretch began in which a cam has been shut until `at`, which may be an empty one.
pub spec fn shut_since(cabinet: Cabinet, circuit: Circuit, at: Int) -> Int {
  decreases at
  claim result <= at

  if at > 0 and is_shut(cabinet, circuit, at - 1) {
    shut_since(cabinet, circuit, at - 1)
  } else {
    at
  }
}

// How many of a cam's lobes have ended at or before `at`.
pub spec fn lobes_ended(cabinet: Cabinet, circuit: Circuit, at: Int) -> Int {
  decreases at + 1
  claim result >= 0

  if at < 0 { return 0 }
  lobes_ended(cabinet, circuit, at - 1) + Int(ends_lobe(cabinet, circuit, at))
}

// Just these cams are shut in this millisecond.
pub spec fn are_shut(cabinet: Cabinet, cams: Circuits, at: Int) -> Bool {
  opaque

  every circuit: Circuit { has(cams, Int(circuit)) == is_shut(cabinet, circuit, at) }
}

// The cams that are shut from an edge, or from the millisecond before a turn, until the next edge.
pub spec data Phase { from: Int, cams: Circuits }

// Where the camshaft is once it has passed this many edges.
pub spec fn phase_after(edges: [Edge], count: Int) -> Phase {
  if 0 < count <= edges.size {
    Phase { from: edges[count - 1].at, cams: edges[count - 1].cams }
  } else {
    Phase { from: -1, cams: 0 }
  }
}

pub spec fn lasts_until(cabinet: Cabinet, phase: Phase, end: Int) -> Bool {
  opaque

  -1 <= phase.from < end and every at in phase.from..end { are_shut(cabinet, phase.cams, at) }
}

// The edges are in order, and no contact changes between them, up to `end`.
pub spec fn are_edges_until(cabinet: Cabinet, edges: [Edge], end: Int) -> Bool {
  (every i in 0..edges.size { lasts_until(cabinet, phase_after(edges, i), edges[i].at) })
    and lasts_until(cabinet, phase_after(edges, edges.size), end)
}

pub spec fn are_edges(cabinet: Cabinet, edges: [Edge]) -> Bool {
  opaque

  are_edges_until(cabinet, edges, cabinet.turn_time + 1)
    and phase_after(edges, edges.size).cams == 0
}

// Whether one of these lobes covers this degree.
pub spec fn covers(lobes: [Lobe], degree: Int) -> Bool {
  any lobe in lobes { lobe.from <= degree < lobe.to }
}

pub spec fn is_mask_for(cabinet: Cabinet, cams: Circuits, degree: Int) -> Bool {
  every circuit: Circuit {
    has(cams, Int(circuit)) == covers(cabinet.cams[Int(circuit)], degree)
  }
}

// No contact changes within a degree.
pub proof fn degree_is_steady(cabinet: Cabinet, cams: Circuits, degree: Int) {
  require degree >= 0, is_mask_for(cabinet, cams, degree)

  spec phase = Phase { from: moment(cabinet, degree), cams }
  claim lasts_until(cabinet, phase, moment(cabinet, degree + 1))

  prove every at in phase.from..moment(cabinet, degree + 1) { are_shut(cabinet, cams, at) }
}

// Nothing is missed by jumping from one edge to the next.
pub proof fn jump(cabinet: Cabinet, phase: Phase, end: Int, circuit: Circuit) {
  require lasts_until(cabinet, phase, end)
  decreases end + 1

  spec was_shut = has(phase.cams, Int(circuit))
  claim phase.from < end and is_shut(cabinet, circuit, end - 1) == was_shut
  claim lobes_ended(cabinet, circuit, end - 1) == lobes_ended(cabinet, circuit, phase.from)
  claim shut_since(cabinet, circuit, end)
    == if was_shut { shut_since(cabinet, circuit, phase.from) } else { end }

  if phase.from < end - 1 { jump(cabinet, phase, end - 1, circuit) }
}

// What becomes of each cam as the camshaft goes from one edge to the next.
pub proof fn cross(cabinet: Cabinet, edges: [Edge], passed: Int) {
  require are_edges(cabinet, edges), 0 <= passed < edges.size

  spec phase = phase_after(edges, passed)
  spec edge = edges[passed]
  claim phase.from < edge.at
  claim every circuit: Circuit {
    was_shut = has(phase.cams, Int(circuit))
    is_ending = was_shut and not has(edge.cams, Int(circuit))
    ends_lobe(cabinet, circuit, edge.at) == is_ending
      and lobes_ended(cabinet, circuit, edge.at)
        == lobes_ended(cabinet, circuit, phase.from) + Int(is_ending)
      and shut_since(cabinet, circuit, edge.at)
        == if was_shut { shut_since(cabinet, circuit, phase.from) } else { edge.at }
  } by {
    jump(cabinet, phase, edge.at, circuit)
  }

  prove are_shut(cabinet, edge.cams, edge.at)
}
