// Compares the designs of all of a conveyor's layouts, and puts the best first.
import sorted { SortedSet }
import ./conveyor { Conveyor }
import ./designs { Design, design, is_safe }
import ./layouts { Layout, all_layouts, are_all_offered }
import ./loading { Force, tie_margin }
import ./statement { Problem }

// Gives a design for every layout, with the best first.
pub fn compare(conveyor: Conveyor) -> List<Design> {
  claim if succeeds { result.size > 0 and is_ranked(result) }
  claim if succeeds {
    are_all_offered(result.map(each => each.layout), conveyor.take_up, conveyor.drives)
  }

  claim if succeeds {
    every each in result { each.is_sized_for(conveyor) }
  }

  // If the first design is recommended, it is safe.
  claim if succeeds and result[0].sizing.works() {
    is_safe(result[0].layout, conveyor, result[0].sizing.fewest)
  }

  // So is what the fitter is told to hang.
  claim if succeeds and result[0].sizing.works() { result[0].has_safe_spares(conveyor) }

  // No layout that was offered is safe with fewer plates, or at all if none is recommended.
  claim if succeeds {
    every layout: Layout {
      every plates: Size {
        if layout.is_offered(conveyor.take_up, conveyor.drives)
            and is_safe(layout, conveyor, plates) {
          result[0].sizing.works() and result[0].sizing.fewest <= plates
        }
      }
    }
  }

  claim if fails {
    every layout: Layout { not layout.is_offered(conveyor.take_up, conveyor.drives) }
  }

  layouts = all_layouts(conveyor)
  if layouts.is_empty() {
    fail Problem {
      line: none,
      message: "each drive and the take-up needs a pulley of its own, and their at= lists don't allow that",
    }
  }

  designs = layouts.map(layout => design(conveyor, layout))
  prove every layout: Layout {
    if layout.is_offered(conveyor.take_up, conveyor.drives) {
      any each in designs { identical(each.layout, layout) }
    }
  }

  prove every each in designs {
    every plates: Size {
      is_safe(each.layout, conveyor, plates) == (each.sizing.fewest <= plates <= each.sizing.most)
    }
  }

  rank(designs)
}

// The designs that work come first, by their plates and then by their peak tension, unless those
// tie.
pub spec fn is_ranked(designs: [Design]) -> Bool {
  every at, later in designs {
    every earlier in designs[..at] {
      if later.sizing.works() {
        earlier.sizing.works()
          and (earlier.sizing.fewest < later.sizing.fewest
            or (earlier.sizing.fewest == later.sizing.fewest
              and earlier.peak <= later.peak + tie_margin))
      }
    }
  }
}

// Each place goes to the first design that ties with the best of those that are left.
fn rank(take designs: List<Design>) -> List<Design> {
  claim is_permutation(result, old designs)
  claim is_ranked(result)

  peaks = tied_peaks(designs)
  var entries = List<(Design, Force)>()
  for at, each in take designs {
    invariant identical(entries.map(entry => entry.0), (old designs)[..at])
    invariant every entry in entries { entry.0.peak - tie_margin <= entry.1 <= entry.0.peak }

    entries.push((each, peaks[at]))
  }

  entries.sort_by(((each, peak)) => (not each.sizing.works(), each.sizing.fewest, peak))
  spec in_order = entries
  var ranked = List<Design>()
  for at, entry in take entries {
    invariant identical(ranked, in_order[..at].map(each => each.0))

    ranked.push(entry.0)
  }

  ranked
}

// The peak to sort each design by. One that ties with a later, lower one borrows that one's peak,
// so that a stable sort leaves it ahead. A borrowed peak isn't lent again, or ties would add up.
fn tied_peaks(designs: [Design]) -> List<Force> {
  claim result.size == designs.size
  claim every at, peak in result { designs[at].peak - tie_margin <= peak <= designs[at].peak }

  var peaks = designs.map(each => each.peak), lenders = SortedSet<(Bool, i128, Force)>.new()
  for at, each in reverse designs {
    (works, plates) = (each.sizing.works(), each.sizing.fewest)
    own = (works, plates, each.peak)
    low = (works, plates, each.peak - tie_margin)
    if lenders.iter().at_least(low).first() is some(lender) and low <= lender <= own {
      peaks[at] = lender.2
    } else {
      _ = lenders.add(own)
    }
  }

  peaks
}
