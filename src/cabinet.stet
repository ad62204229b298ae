// How a cabinet is adjusted: the motor's speed, the shapes of its cams, the timing of its parts and
// the wear on its contacts. Times are whole milliseconds.
import random { Rng }
import ./camshaft {
  are_edges, are_edges_until, covers, is_mask_for, lasts_until, moment, phase_after,
}
import ./record { is_possible_wear }
import ./wiring { Circuit, Circuits, Part, circuit_count, has, part_count }

pub type Millis = Int where 0 <= it <= 60_000
pub type PartTime = Int where 1 <= it <= 60_000

// At the fastest, a degree takes a millisecond, so no lobe or gap is lost to rounding.
pub type TurnTime = Int where 360 <= it <= 60_000
pub type Degrees = Int where 0 <= it <= 360

// A raised stretch of a cam, which holds the cam's contact shut.
pub data Lobe { from: Degrees, to: Degrees } where from < to

// Each time that current passes, a contact takes this many milliseconds off the pulse.
pub data Wear { least: Millis = 0, most: Millis = 0 } where least <= most

pub inline fn Wear.draw(self, edit rng: Rng) -> Millis {
  if @least == @most { @least } else { rng.between(@least, @most) }
}

// A coil needs `pull` milliseconds of current. When the pulse ends, a spring moves the part, which
// takes `travel` milliseconds.
pub data Timing { pull: PartTime, travel: PartTime }

// The arrays are indexed by Circuit, apart from `timings`, which is indexed by Part.
pub data Cabinet {
  turn_time: TurnTime,
  cams: [List<Lobe>; circuit_count],
  cam_wear: [Wear; circuit_count],
  switch_wear: [Wear; circuit_count],
  timings: [Timing; part_count],
}

// From `at` milliseconds into a turn until the next edge, these cams' contacts are shut.
pub data Edge { at: Millis, cams: Circuits }

const new_lobe_width = 15

// Each step of the runner wheel is followed by a lobe that can count a run. A play earns at most
// four, so one carry for each reel at the end of the turn is enough.
fn new_lobe_starts(circuit: Circuit) -> List<Degrees> {
  match circuit {
    :single | :out => [10]
    :double => [10, 70]
    :triple => [10, 70, 130]
    :homer => [10, 70, 130, 190]
    :run => [50, 110, 170, 230]
    :tens => [270]
    :hundreds => [310]
  }
}

// Returns the cabinet as it left the factory.
pub fn Cabinet.new() -> Cabinet {
  var cams = [List<Lobe>(); circuit_count]
  for index, circuit in Circuit.all {
    cams[index] = new_lobe_starts(circuit).map(from => Lobe { from, to: from + new_lobe_width })
  }

  var timings = [Timing { pull: 1, travel: 1 }; part_count]
  for index, part in Part.all {
    timings[index] = Timing { pull: part.new_pull, travel: part.new_travel }
  }

  no_wear = [Wear {}; circuit_count]
  Cabinet { turn_time: 1800, cams, cam_wear: no_wear, switch_wear: no_wear, timings }
}

pub fn Cabinet.lobe_count(self) -> Size { @cams.sum(cam => cam.size) }

// Returns how far into a turn the camshaft reaches this angle.
pub fn Cabinet.time_at(self, angle: Degrees) -> Millis {
  claim result == moment(self, angle)

  angle * @turn_time / 360
}

// What a circuit's two contacts take off a pulse between them.
pub data TotalWear { least: Size, most: Size }

pub fn Cabinet.total_wear(self, circuit: Circuit) -> TotalWear {
  (cam, switch) = (@cam_wear[Int(circuit)], @switch_wear[Int(circuit)])
  TotalWear { least: cam.least + switch.least, most: cam.most + switch.most }
}

pub fn Cabinet.is_uneven(self, circuit: Circuit) -> Bool {
  wear = @total_wear(circuit)
  wear.least < wear.most
}

pub inline fn Cabinet.draw_wear(self, circuit: Circuit, edit rng: Rng) -> Size {
  claim is_possible_wear(self, circuit, result)

  @cam_wear[Int(circuit)].draw(edit rng) + @switch_wear[Int(circuit)].draw(edit rng)
}

// Returns each moment of a turn at which a part could arrive and set this circuit's latch.
pub fn Cabinet.latch_times(self, latch: Circuit) -> List<Size> {
  var times = List<Size>()
  for circuit in Circuit.all {
    if wiring.latch_set_by(circuit.part) != latch { continue }
    travel = @timings[Int(circuit.part)].travel
    for lobe in @cams[Int(circuit)] { times.push(@time_at(lobe.to) + travel) }
  }

  times
}

// Returns the circuits whose cams are shut at each degree.
fn Cabinet.shut_by_degree(self) -> [Circuits; 361] {
  claim every degree in 0..=360 { is_mask_for(self, result[degree], degree) }
  claim result[360] == 0

  var shut = [u8(0); 361]
  for index, circuit in Circuit.all {
    invariant every degree in 0..=360 {
      every i in 0..8 {
        has(shut[degree], i) == (i < index and covers(@cams[i], degree))
      }
    }

    add_cam(edit shut, circuit, @cams[index])
  }

  shut
}

fn add_cam(edit shut: [Circuits; 361], circuit: Circuit, lobes: [Lobe]) {
  claim shut[360] == (old shut)[360]
  claim every degree in 0..=360 {
    shut[degree]
      == if covers(lobes, degree) {
        circuit.added_to((old shut)[degree])
      } else {
        (old shut)[degree]
      }
  }

  for done, lobe in lobes {
    invariant every degree in 0..=360 {
      shut[degree]
        == if covers(lobes[..done], degree) {
          circuit.added_to((old shut)[degree])
        } else {
          (old shut)[degree]
        }
    }

    for degree in lobe.from..lobe.to { shut[degree] = circuit.added_to(shut[degree]) }
  }
}

// Packs the cams into the moments at which any of their contacts changes, in order. All of them are
// open before the first edge and after the last.
pub fn Cabinet.edges(self) -> List<Edge> {
  claim are_edges(self, result)

  shut = @shut_by_degree()
  var edges = List<Edge>(), before = u8(0)
  for degree, cams in shut {
    invariant are_edges_until(self, edges, moment(self, degree))
    invariant phase_after(edges, edges.size).cams == before
    invariant phase_after(edges, edges.size).from <= @turn_time
    invariant degree == 0 or before == shut[degree - 1]

    proof camshaft.degree_is_steady(self, cams, degree)
    if cams != before { edges.push(Edge { at: @time_at(degree), cams }) }
    before = cams
  }

  edges
}
