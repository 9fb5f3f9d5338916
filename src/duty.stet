// The most that any loading asks of each motor and each pulley.
import ./conveyor { Conveyor, Drive, Pulley }
import ./loading { Force, newtons }
import ./physics
import ./safety { Rig }
import ./state { Motion }
import ./tension { Ends }

// `running` and `starting` are the watts that the motor has to give. `holding_back` is the watts
// that it has to take from the belt when a load runs downhill, and `braking_force` is the newtons
// at the pulley's rim. No losses are trusted to help with those two. Each is 0 if it's never
// needed.
pub data Motor { running: F64, starting: F64, holding_back: F64, braking_force: F64 }

pub fn motor(conveyor: Conveyor, drive: Drive, rig: Rig) -> Motor {
  speed = conveyor.belt.speed
  running = rim_forces(drive, rig, :running)
  Motor {
    running: max(running.most, 0.0) * speed / drive.efficiency,
    starting: max(rim_forces(drive, rig, :starting).most, 0.0) * speed / drive.efficiency,
    holding_back: max(-running.least, 0.0) * speed,
    braking_force: max(-rim_forces(drive, rig, :braking).least, 0.0),
  }
}

// A force that's negative holds the belt back.
data RimForces { least: F64, most: F64 }

fn rim_forces(drive: Drive, rig: Rig, motion: Motion) -> RimForces {
  circuit = rig.circuits[Int(motion)]
  part = F64(drive.share) / F64(circuit.scale)
  RimForces {
    least: part * newtons(circuit.drags.sum(drag => drag.least())),
    most: part * newtons(circuit.drags.sum(drag => drag.most())),
  }
}

pub data PulleyLoad { load: F64, ends: Ends, motion: Motion }

pub fn peak_load(pulley: Pulley, step: Size, rig: Rig, pull: Force) -> PulleyLoad {
  loads = Motion.all.flat_map(motion => {
    rig.circuits[Int(motion)].corners(step, pull)
      .map(ends => PulleyLoad { load: physics.pulley_load(pulley, ends), ends, motion })
  })

  loads.max_by(each => each.load) else panic("every step has corners")
}
