// Checks that the runs of a belt form one closed loop, and puts them in the order of travel.
import ./amount { Amount }

part proofs/route

// A run between two named points, and the metres that it climbs.
pub data Link { from: Text, to: Text, rise: Amount }

// Each Size is the link at fault.
pub type Fault =
  | no_links
  | fork(Size)      // Another link leaves the point that this one leaves.
  | merge(Size)     // Another link reaches the point that this one reaches.
  | dead_end(Size)  // No link leaves the point that this one reaches.
  | apart(Size)     // The first link's loop doesn't include this one.
  | gap(Amount)     // The belt ends this much higher than it began.

// Returns the links' positions in the order of travel, beginning with the first link.
pub fn close(links: [Link]) -> List<Size> {
  claim if succeeds { is_one_loop(links, result) }
  claim if succeeds { links.sum(link => link.rise) == 0 }
  claim if succeeds {
    result.size == links.size and is_closed(result.map(at => links[at]))
  }

  if links.is_empty() { fail Fault.no_links }
  leaving = links_by_start(links)
  var order: List<Size> = [0], is_passed = List.filled(links.size, false), at: Size = 0
  is_passed[0] = true
  loop {
    invariant is_path(links, order) and order[0] == 0 and order[order.size - 1] == at
    invariant every link in 0..links.size { is_passed[link] == order.has(link) }

    next = leaving.get(links[at].to) else fail Fault.dead_end(at)
    if next == 0 { break }
    if is_passed[next] { fail Fault.merge(at) }
    is_passed[next] = true
    order.push(next)
    at = next
  }

  if is_passed.find(false) is some(missed) { fail Fault.apart(missed) }
  gap = links.sum(link => link.rise)
  if gap != 0 { fail Fault.gap(gap) }
  proof closed_in_order(links, order)
  order
}

fn links_by_start(links: [Link]) -> Map<Text, Size> {
  claim if succeeds { has_no_fork(links) }
  claim if succeeds {
    every point, at in result { at < links.size and links[at].from == point }
  }

  var leaving = Map<Text, Size>()
  for at, link in links {
    if leaving.has(link.from) { fail Fault.fork(at) }
    leaving[link.from] = at
  }

  leaving
}

spec fn has_no_fork(links: [Link]) -> Bool {
  every a in 0..links.size {
    every b in 0..a { links[a].from != links[b].from }
  }
}

// Each link begins where the one before it ends, and none is used twice.
spec fn is_path(links: [Link], order: [Size]) -> Bool {
  order.size > 0
    and (every at in order { at < links.size })
    and (every i in 1..order.size { links[order[i - 1]].to == links[order[i]].from })
    and every i in 0..order.size {
      every j in 0..i { order[i] != order[j] }
    }
}

pub spec fn is_one_loop(links: [Link], order: [Size]) -> Bool {
  is_path(links, order)
    and links[order[order.size - 1]].to == links[order[0]].from
    and (every link in 0..links.size { order.has(link) })
    and has_no_fork(links)
}

// Whether links that are already in the order of travel go once around a loop, and back to the
// height where they began.
pub spec fn is_closed(links: [Link]) -> Bool {
  links.size > 0
    and (every i in 1..links.size { links[i - 1].to == links[i].from })
    and links[links.size - 1].to == links[0].from
    and has_no_fork(links)
    and links.sum(link => link.rise) == 0
}
