// The most that any loading asks of each motor, each brake and each pulley. The rigs are those of
// one layout, in each condition.
import ./conveyor { Conveyor, Drive, Pulley }
import ./loading { Force, newtons, tie_margin }
import ./physics
import ./safety { Rig }
import ./state { Motion }
import ./tension { Ends }

// `running` and `starting` are the watts that the motor has to give. `holding_back` is the watts
// that it has to take from the belt when a load runs downhill, and `braking_force` is the newtons
// at the pulley's rim. No losses are trusted to help with those two. Each is 0 if it's never
// needed.
pub data Motor { running: F64, starting: F64, holding_back: F64, braking_force: F64 }

pub fn motor(conveyor: Conveyor, drive: Drive, rigs: [Rig]) -> Motor {
  speed = conveyor.belt.speed
  running = rim_forces(drive, rigs, :running)
  Motor {
    running: max(running.most, 0.0) * speed / drive.efficiency,
    starting: max(rim_forces(drive, rigs, :starting).most, 0.0) * speed / drive.efficiency,
    holding_back: max(-running.least, 0.0) * speed,
    braking_force: max(-rim_forces(drive, rigs, :braking).least, 0.0),
  }
}

// A force that's negative holds the belt back.
data RimForces { least: F64, most: F64 }

fn rim_forces(drive: Drive, rigs: [Rig], motion: Motion) -> RimForces {
  circuits = rigs.map(rig => rig.circuits.of(:moving(motion)))
  least = circuits.map(circuit => circuit.drags.sum(drag => drag.least())).min()
    else panic("there's a rig")
  most = circuits.map(circuit => circuit.drags.sum(drag => drag.most())).max()
    else panic("there's a rig")
  part = F64(drive.share) / F64(circuits[0].scale)
  RimForces { least: part * newtons(least), most: part * newtons(most) }
}

// The whole newtons that each drive's own brake has to hold, if together they hold `force`.
pub fn brakes(drives: [Drive], force: Int) -> List<Int> {
  // None is weaker than its drive's share, and with a newton less it would be.
  spec all = drives.sum(drive => drive.share)
  claim result.size == drives.size
  claim every at, own in result { (own - 1) * all < force * drives[at].share <= own * all }

  shares = drives.sum(drive => Int(drive.share))
  drives.map(drive => (force * drive.share).ceil_div(shares))
}

pub data PulleyLoad { load: F64, ends: Ends, motion: Motion, condition: Size }

// Of conditions that tie, the first is named.
pub fn peak_load(pulley: Pulley, step: Size, rigs: [Rig], pull: Force) -> PulleyLoad {
  peaks = List.filled_by(rigs.size, condition => {
    loads = Motion.all.flat_map(motion => {
      rigs[condition].circuits.of(:moving(motion)).corners(step, pull).map(ends => PulleyLoad {
        load: physics.pulley_load(pulley, ends),
        ends,
        motion,
        condition,
      })
    })

    loads.max_by(each => each.load) else panic("every step has corners")
  })

  load = peaks.max_by(peak => peak.load)?.load else panic("there's a rig")
  first = peaks.first_where(peak => load - peak.load <= newtons(tie_margin))
    else panic("some condition has that load")
  PulleyLoad { ..first, load }
}
