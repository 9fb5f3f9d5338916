part of layouts

spec fn Layout.is_free(self, place: Place) -> Bool {
  @take_up.at != place.at and every drive in @drives { drive.at != place.at }
}

spec fn Layout.grows_into(self, next: Layout, place: Place) -> Bool {
  @is_free(place)
    and identical(next.take_up, @take_up)
    and identical(next.drives, @drives + [place])
}

proof fn one_more_drive(before: [Layout], after: [Layout], take_up: TakeUp, drives: [Drive]) {
  require drives.size > 0, are_all_offered(before, take_up, drives[..drives.size - 1])
  require every next in after {
    any layout in before {
      any place in drives[drives.size - 1].places { layout.grows_into(next, place) }
    }
  }

  require every layout in before {
    every place in drives[drives.size - 1].places {
      if layout.is_free(place) {
        any next in after { layout.grows_into(next, place) }
      }
    }
  }

  claim are_all_offered(after, take_up, drives)

  last = drives.size - 1

  // Without its last drive, a layout that's offered is one of those that there were before.
  prove every next: Layout {
    if next.is_offered(take_up, drives) { is_listed(next, after) }
  } by {
    shorter = Layout { ..next, drives: next.drives[..last] }
    prove shorter.is_offered(take_up, drives[..last])
    prove is_listed(shorter, before)
    prove shorter.is_free(next.drives[last])
    prove is_listed(next.drives[last], drives[last].places)
    prove any grown in after { shorter.grows_into(grown, next.drives[last]) }
    prove identical(next.drives, shorter.drives + [next.drives[last]])
  }
}
