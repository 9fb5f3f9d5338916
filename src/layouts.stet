// Tries each way to place the drives and the take-up, and ranks them.
import ./conveyor { Conveyor, Place }
import ./counterweight { Sizing }
import ./loading { Force }
import ./physics { Motion }
import ./safety { Demand, Rig }
import ./statement { Problem }
import ./tension { Circuit, Share }

// It has a place for each of the conveyor's drives, in their order.
pub data Layout { drives: List<Place>, take_up: Place }

// Every choice of places in which no pulley has two jobs.
fn all_layouts(conveyor: Conveyor) -> List<Layout> {
  var layouts = conveyor.take_up.places.map(take_up => Layout { drives: [], take_up })
  for drive in conveyor.drives {
    layouts = layouts.flat_map(layout => {
      drive.places
        .filter(place => not layout.occupies(place))
        .map(place => Layout { ..layout, drives: layout.drives + [place] })
    })
  }

  layouts
}

fn Layout.occupies(self, place: Place) -> Bool {
  @take_up.at == place.at or @drives.any(drive => drive.at == place.at)
}

// A circuit's steps are the conveyor's parts, turned so that the take-up comes last.
pub fn Layout.by_step<T: Copy>(self, by_part: [T]) -> List<T> {
  by_part[@take_up.at + 1..] + by_part[..@take_up.at + 1]
}

pub fn Layout.by_part<T: Copy>(self, by_step: [T]) -> List<T> {
  first = by_step.size - @take_up.at - 1
  by_step[first..] + by_step[..first]
}

// Its circuits are in the order of `Motion.all`.
pub fn Layout.rig(self, conveyor: Conveyor) -> Rig {
  belt = conveyor.belt
  var shares: List<Share> = List.filled(conveyor.parts.size, 0)
  var demands: List<Demand> = conveyor.parts.map(part => match part {
    :run(run) => Demand.span(physics.sag_tension(run, belt))
    :pulley(_) => Demand.idle
  })

  for index, drive in conveyor.drives {
    place = @drives[index]
    shares[place.at] = drive.share
    demands[place.at] = :driven(physics.grip(drive.grip, place.pulley))
  }

  circuits = Motion.all.map(motion => {
    drags = conveyor.parts.map(part => physics.drag(part, belt, motion))

    // The pull is the mean of the take-up's two strands, which differ by that pulley's own drag.
    Circuit(@by_step(drags), @by_step(shares), drags[@take_up.at].empty / 2)
  })

  Rig(circuits, @by_step(demands), physics.strength(belt))
}

// A layout with the fewest plates that stop it slipping and sagging, their pull, and the highest
// tension that they lead to.
pub data Design { layout: Layout, sizing: Sizing, pull: Force, peak: Force }

fn design(conveyor: Conveyor, layout: Layout) -> Design {
  rig = layout.rig(conveyor)
  stack = physics.stack(conveyor.take_up, layout.take_up.pulley)
  sizing = counterweight.size(rig, stack)
  pull = stack.pull(sizing.fewest)
  Design { layout, sizing, pull, peak: pull - sizing.window.most.pull + rig.strength }
}

// Gives a design for every layout, with the best first.
pub fn compare(conveyor: Conveyor) -> List<Design> {
  claim if succeeds { result.size > 0 and leads(result[0], result) }

  layouts = all_layouts(conveyor)
  if layouts.is_empty() {
    fail Problem {
      line: none,
      message: "each drive and the take-up needs a pulley of its own, and their at= lists don't allow that",
    }
  }

  rank(layouts.map(layout => design(conveyor, layout)))
}

// If any design works, the first does, and none that works has fewer plates.
pub spec fn leads(first: Design, designs: [Design]) -> Bool {
  every other in designs {
    if other.sizing.works() {
      first.sizing.works() and first.sizing.fewest <= other.sizing.fewest
    }
  }
}

fn rank(take designs: List<Design>) -> List<Design> {
  claim is_permutation(result, old designs)
  claim if result.size > 0 { leads(result[0], result) }

  designs.sort_by(each => (not each.sizing.works(), each.sizing.fewest, each.peak))
  designs
}
