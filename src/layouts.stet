// Tries each way to place the drives and the take-up, and ranks them.
import sorted { SortedSet }
import ./conveyor { Conveyor, Drive, Place, TakeUp }
import ./counterweight { Sizing, Stack }
import ./loading { Force, tie_margin }
import ./physics
import ./rigging { rig_of, rigs_of }
import ./statement { Problem }

part proofs/layouts

// It has a place for each of the conveyor's drives, in their order.
pub data Layout { drives: List<Place>, take_up: Place }

// Whether the take-up and each drive are at a place on their own list, and no pulley has two jobs.
pub spec fn Layout.is_offered(self, take_up: TakeUp, drives: [Drive]) -> Bool {
  is_listed(@take_up, take_up.places)
    and @drives.size == drives.size
    and every i, place in @drives {
      is_listed(place, drives[i].places)
        and place.at != @take_up.at
        and every j in 0..i { @drives[j].at != place.at }
    }
}

spec fn is_listed<T: Exact>(item: T, list: [T]) -> Bool {
  any each in list { identical(each, item) }
}

// Whether these are all of the layouts that are offered, and no others.
pub spec fn are_all_offered(layouts: [Layout], take_up: TakeUp, drives: [Drive]) -> Bool {
  (every layout in layouts { layout.is_offered(take_up, drives) }) and every layout: Layout {
    if layout.is_offered(take_up, drives) { is_listed(layout, layouts) }
  }
}

fn all_layouts(conveyor: Conveyor) -> List<Layout> {
  claim are_all_offered(result, conveyor.take_up, conveyor.drives)

  var layouts = conveyor.take_up.places.map(take_up => Layout { drives: [], take_up })
  for placed, drive in conveyor.drives {
    invariant are_all_offered(layouts, conveyor.take_up, conveyor.drives[..placed])

    spec before = layouts
    layouts = layouts.flat_map(layout => layout.extensions(drive))
    proof one_more_drive(before, layouts, conveyor.take_up, conveyor.drives[..placed + 1])
  }

  layouts
}

// The ways to add one more drive.
fn Layout.extensions(self, drive: Drive) -> List<Layout> {
  claim every next in result {
    any place in drive.places { @grows_into(next, place) }
  }

  claim every place in drive.places {
    if @is_free(place) {
      any next in result { @grows_into(next, place) }
    }
  }

  drive.places
    .filter(place => not @occupies(place))
    .map(place => Layout { ..self, drives: @drives + [place] })
}

fn Layout.occupies(self, place: Place) -> Bool {
  @take_up.at == place.at or @drives.any(drive => drive.at == place.at)
}

// A layout with the fewest plates that stop it slipping and sagging, and the highest tension that
// they lead to. `to_hang` includes the spares, and `pull` is that of those plates.
pub data Design { layout: Layout, sizing: Sizing, peak: Force, to_hang: i128, pull: Force }

pub fn Layout.stack(self, conveyor: Conveyor) -> Stack {
  physics.stack(conveyor.take_up, @take_up.pulley)
}

// Whether the belt never slips, sags or breaks in this layout, with this many plates, in any
// condition.
pub spec fn Layout.is_safe(self, conveyor: Conveyor, plates: Int) -> Bool {
  opaque
  every nth in 0..conveyor.conditions.size {
    rig_of(self, conveyor, nth).is_safe(@stack(conveyor).pull_of(plates))
  }
}

// Whether its plates, its governing cases and its pull are those of its own layout.
pub spec fn Design.is_sized_for(self, conveyor: Conveyor) -> Bool {
  opaque
  stack = @layout.stack(conveyor)
  @sizing.is_exact(rigs_of(@layout, conveyor), stack) and @pull == stack.pull_of(@to_hang)
}

// Whether the plates to hang are safe, and leave off a spare only if it wouldn't be.
pub spec fn Design.has_safe_spares(self, conveyor: Conveyor) -> Bool {
  opaque
  wanted = @sizing.fewest + conveyor.take_up.spare
  @layout.is_safe(conveyor, @to_hang)
    and @sizing.fewest <= @to_hang <= wanted
    and every plates: Size {
      if @to_hang < plates <= wanted { not @layout.is_safe(conveyor, plates) }
    }
}

fn design(conveyor: Conveyor, layout: Layout) -> Design {
  claim identical(result.layout, layout) and result.is_sized_for(conveyor)
  claim result.sizing.fewest >= 0
  claim if result.sizing.works() { layout.is_safe(conveyor, result.sizing.fewest) }
  claim every plates: Size {
    layout.is_safe(conveyor, plates) == (result.sizing.fewest <= plates <= result.sizing.most)
  }

  claim if result.sizing.works() { result.has_safe_spares(conveyor) }

  rigs = rigs_of(layout, conveyor)
  stack = layout.stack(conveyor)
  sizing = counterweight.size(rigs, stack)
  peak = stack.pull(sizing.fewest) - sizing.most_pull + physics.strength(conveyor.belt)
  to_hang = sizing.with_spare(conveyor.take_up.spare)
  Design { layout, sizing, peak, to_hang, pull: stack.pull(to_hang) }
}

// Gives a design for every layout, with the best first.
pub fn compare(conveyor: Conveyor) -> List<Design> {
  claim if succeeds { result.size > 0 and leads(result[0], result) }
  claim if succeeds { is_ranked(result) }
  claim if succeeds {
    are_all_offered(result.map(each => each.layout), conveyor.take_up, conveyor.drives)
  }

  claim if succeeds {
    every each in result { each.is_sized_for(conveyor) }
  }

  // If the first design is recommended, it is safe.
  claim if succeeds and result[0].sizing.works() {
    result[0].layout.is_safe(conveyor, result[0].sizing.fewest)
  }

  // So is what the fitter is told to hang.
  claim if succeeds and result[0].sizing.works() { result[0].has_safe_spares(conveyor) }

  // No layout that was offered is safe with fewer plates, or at all if none is recommended.
  claim if succeeds {
    every layout: Layout {
      every plates: Size {
        if layout.is_offered(conveyor.take_up, conveyor.drives)
            and layout.is_safe(conveyor, plates) {
          result[0].sizing.works() and result[0].sizing.fewest <= plates
        }
      }
    }
  }

  claim if fails {
    every layout: Layout { not layout.is_offered(conveyor.take_up, conveyor.drives) }
  }

  layouts = all_layouts(conveyor)
  if layouts.is_empty() {
    fail Problem {
      line: none,
      message: "each drive and the take-up needs a pulley of its own, and their at= lists don't allow that",
    }
  }

  designs = layouts.map(layout => design(conveyor, layout))
  prove every layout: Layout {
    if layout.is_offered(conveyor.take_up, conveyor.drives) {
      any each in designs { identical(each.layout, layout) }
    }
  }

  prove every each in designs {
    every plates: Size {
      each.layout.is_safe(conveyor, plates) == (each.sizing.fewest <= plates <= each.sizing.most)
    }
  }

  rank(designs)
}

// If any design works, the first does, and none that works has fewer plates.
pub spec fn leads(first: Design, designs: [Design]) -> Bool {
  every other in designs {
    if other.sizing.works() {
      first.sizing.works() and first.sizing.fewest <= other.sizing.fewest
    }
  }
}

// The designs that work come first, by their plates and then by their peak tension, unless those
// tie.
pub spec fn is_ranked(designs: [Design]) -> Bool {
  every at, later in designs {
    every earlier in designs[..at] {
      if later.sizing.works() {
        earlier.sizing.works()
          and (earlier.sizing.fewest < later.sizing.fewest
            or (earlier.sizing.fewest == later.sizing.fewest
              and earlier.peak <= later.peak + tie_margin))
      }
    }
  }
}

// Each place goes to the first design that ties with the best of those that are left.
fn rank(take designs: List<Design>) -> List<Design> {
  claim is_permutation(result, old designs)
  claim if result.size > 0 { leads(result[0], result) }
  claim is_ranked(result)

  peaks = tied_peaks(designs)
  var entries = List<(Design, Force)>()
  for at, each in take designs {
    invariant identical(entries.map(entry => entry.0), (old designs)[..at])
    invariant every entry in entries { entry.0.peak - tie_margin <= entry.1 <= entry.0.peak }

    entries.push((each, peaks[at]))
  }

  entries.sort_by(((each, peak)) => (not each.sizing.works(), each.sizing.fewest, peak))
  spec in_order = entries
  var ranked = List<Design>()
  for at, entry in take entries {
    invariant identical(ranked, in_order[..at].map(each => each.0))

    ranked.push(entry.0)
  }

  ranked
}

// The peak to sort each design by. One that ties with a later, lower one borrows that one's peak,
// so that a stable sort leaves it ahead. A borrowed peak isn't lent again, or ties would add up.
fn tied_peaks(designs: [Design]) -> List<Force> {
  claim result.size == designs.size
  claim every at, peak in result { designs[at].peak - tie_margin <= peak <= designs[at].peak }

  var peaks = designs.map(each => each.peak), lenders = SortedSet<(Bool, i128, Force)>.new()
  for at, each in reverse designs {
    (works, plates) = (each.sizing.works(), each.sizing.fewest)
    own = (works, plates, each.peak)
    low = (works, plates, each.peak - tie_margin)
    if lenders.iter().at_least(low).first() is some(lender) and low <= lender <= own {
      peaks[at] = lender.2
    } else {
      _ = lenders.add(own)
    }
  }

  peaks
}
