// What it means for a cabinet to be in good condition. Such a cabinet never miscounts.
import ./cabinet { Cabinet }
import ./camshaft { moment }
import ./wiring { Circuit }

// A hit has a lobe for each base, and the run cam one for each runner who could come home.
pub table lobes_needed(circuit: Circuit) -> Size {
  :single or :out or :tens or :hundreds => 1
  :double                               => 2
  :triple                               => 3
  :homer or :run                        => 4
}

// When a cam's lobe begins, when it ends, and when the part that it pulls arrives.
pub spec fn begins(cabinet: Cabinet, circuit: Circuit, lobe: Int) -> Int {
  moment(cabinet, cabinet.cams[Int(circuit)].get(lobe)?.from else 0)
}

pub spec fn ends(cabinet: Cabinet, circuit: Circuit, lobe: Int) -> Int {
  moment(cabinet, cabinet.cams[Int(circuit)].get(lobe)?.to else 0)
}

pub spec fn arrives(cabinet: Cabinet, circuit: Circuit, lobe: Int) -> Int {
  ends(cabinet, circuit, lobe) + cabinet.timings[Int(circuit.part)].travel
}

pub spec fn is_good(cabinet: Cabinet) -> Bool {
  opaque

  (every circuit: Circuit { has_good_cam(cabinet, circuit) })
    and leads_runs(cabinet, :single)
    and leads_runs(cabinet, :double)
    and leads_runs(cabinet, :triple)
    and leads_runs(cabinet, :homer)
    and arrives(cabinet, :run, 3) <= begins(cabinet, :tens, 0)
    and arrives(cabinet, :tens, 0) <= begins(cabinet, :hundreds, 0)
}

// The worst wear leaves enough of each lobe, and the part has stopped before the next one begins.
pub spec fn has_good_cam(cabinet: Cabinet, circuit: Circuit) -> Bool {
  cabinet.cams[Int(circuit)].size == lobes_needed(circuit)
    and every lobe in 0..lobes_needed(circuit) {
      ends(cabinet, circuit, lobe) - begins(cabinet, circuit, lobe) >= time_needed(cabinet, circuit)
        and (lobe == 0 or arrives(cabinet, circuit, lobe - 1) <= begins(cabinet, circuit, lobe))
    }
}

pub spec fn time_needed(cabinet: Cabinet, circuit: Circuit) -> Int {
  cabinet.cam_wear[Int(circuit)].most
    + cabinet.switch_wear[Int(circuit)].most
    + cabinet.timings[Int(circuit.part)].pull
}

// Each step of the runners arrives in the gap before the run cam's lobe of the same number.
pub spec fn leads_runs(cabinet: Cabinet, hit: Circuit) -> Bool {
  every lobe in 0..lobes_needed(hit) {
    arrives(cabinet, hit, lobe) <= begins(cabinet, :run, lobe)
      and (lobe == 0 or ends(cabinet, :run, lobe - 1) <= arrives(cabinet, hit, lobe))
  }
}

// Tries the definition on a real cabinet.
pub fn is_in_good_condition(cabinet: Cabinet) -> Bool {
  claim result == is_good(cabinet)

  if not (Circuit.all.all(circuit => check_cam(cabinet, circuit))) { return false }
  check_runs(cabinet, :single)
    and check_runs(cabinet, :double)
    and check_runs(cabinet, :triple)
    and check_runs(cabinet, :homer)
    and times(cabinet, :run, 3).arrives <= times(cabinet, :tens, 0).begins
    and times(cabinet, :tens, 0).arrives <= times(cabinet, :hundreds, 0).begins
}

pub data Times { begins: Int, ends: Int, arrives: Int }

pub fn times(cabinet: Cabinet, circuit: Circuit, number: Size) -> Times {
  require number < cabinet.cams[Int(circuit)].size
  claim result.begins == begins(cabinet, circuit, number)
  claim result.ends == ends(cabinet, circuit, number)
  claim result.arrives == arrives(cabinet, circuit, number)

  lobe = cabinet.cams[Int(circuit)][number]
  end = cabinet.time_at(lobe.to)
  travel = cabinet.timings[Int(circuit.part)].travel
  Times { begins: cabinet.time_at(lobe.from), ends: end, arrives: end + travel }
}

fn check_cam(cabinet: Cabinet, circuit: Circuit) -> Bool {
  claim result == has_good_cam(cabinet, circuit)

  if cabinet.cams[Int(circuit)].size != lobes_needed(circuit) { return false }
  needed = cabinet.total_wear(circuit).most + cabinet.timings[Int(circuit.part)].pull
  for number in 0..lobes_needed(circuit) {
    lobe = times(cabinet, circuit, number)
    if lobe.ends - lobe.begins < needed { return false }
    if number > 0 and times(cabinet, circuit, number - 1).arrives > lobe.begins { return false }
  }

  true
}

fn check_runs(cabinet: Cabinet, hit: Circuit) -> Bool {
  claim result == leads_runs(cabinet, hit)

  for number in 0..lobes_needed(hit) {
    step = times(cabinet, hit, number)
    if step.arrives > times(cabinet, :run, number).begins { return false }
    if number > 0 and times(cabinet, :run, number - 1).ends > step.arrives { return false }
  }

  true
}
