part of route

proof fn closed_in_order(links: [Link], order: [Size]) {
  require is_one_loop(links, order), links.sum(link => link.rise) == 0

  claim order.size == links.size and is_closed(order.map(at => links[at]))

  positions = order.map(at => Int(at))
  all = range_list(0, links.size)
  prove every at in all { positions.has(at) }
  prove every at in positions { all.has(at) } by { prove 0 <= at < all.size and all[at] == at }
  same_items(positions, all)

  // Reordering the rises doesn't change their sum.
  permutation_sum(positions, all, at => links.get(at)?.rise.units else 0)
  prove order.map(at => links[at]).sum(link => link.rise).units
    == positions.sum(at => links.get(at)?.rise.units else 0)
}

proof fn same_items(a: [Int], b: [Int]) {
  require has_no_repeat(a), has_no_repeat(b)
  require (every item in a { b.has(item) }), every item in b { a.has(item) }

  claim is_permutation(a, b)

  prove every item in a + b { a.count_of(item) == b.count_of(item) }
}

spec fn has_no_repeat(items: [Int]) -> Bool {
  every i in 0..items.size {
    every j in 0..i { items[i] != items[j] }
  }
}
