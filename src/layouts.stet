// Lists each way to place the drives and the take-up.
import ./conveyor { Conveyor, Drive, Place, TakeUp }

part proofs/layouts

// It has a place for each of the conveyor's drives, in their order.
pub data Layout { drives: List<Place>, take_up: Place }

// Whether the take-up and each drive are at a place on their own list, and no pulley has two jobs.
pub spec fn Layout.is_offered(self, take_up: TakeUp, drives: [Drive]) -> Bool {
  is_listed(@take_up, take_up.places)
    and @drives.size == drives.size
    and every i, place in @drives {
      is_listed(place, drives[i].places)
        and place.at != @take_up.at
        and every j in 0..i { @drives[j].at != place.at }
    }
}

spec fn is_listed<T: Exact>(item: T, list: [T]) -> Bool {
  any each in list { identical(each, item) }
}

// Whether these are all of the layouts that are offered, and no others.
pub spec fn are_all_offered(layouts: [Layout], take_up: TakeUp, drives: [Drive]) -> Bool {
  (every layout in layouts { layout.is_offered(take_up, drives) }) and every layout: Layout {
    if layout.is_offered(take_up, drives) { is_listed(layout, layouts) }
  }
}

pub fn all_layouts(conveyor: Conveyor) -> List<Layout> {
  claim are_all_offered(result, conveyor.take_up, conveyor.drives)

  var layouts = conveyor.take_up.places.map(take_up => Layout { drives: [], take_up })
  for placed, drive in conveyor.drives {
    invariant are_all_offered(layouts, conveyor.take_up, conveyor.drives[..placed])

    spec before = layouts
    layouts = layouts.flat_map(layout => layout.extensions(drive))
    proof one_more_drive(before, layouts, conveyor.take_up, conveyor.drives[..placed + 1])
  }

  layouts
}

// The ways to add one more drive.
fn Layout.extensions(self, drive: Drive) -> List<Layout> {
  claim every next in result {
    any place in drive.places { @grows_into(next, place) }
  }

  claim every place in drive.places {
    if @is_free(place) {
      any next in result { @grows_into(next, place) }
    }
  }

  drive.places
    .filter(place => not @occupies(place))
    .map(place => Layout { ..self, drives: @drives + [place] })
}

fn Layout.occupies(self, place: Place) -> Bool {
  @take_up.at == place.at or @drives.any(drive => drive.at == place.at)
}
