// "ab bc" is a level link from a to b, and another from b to c.
fn level(pairs: Str) -> List<Link> {
  pairs.words().map(pair => Link { from: pair[..1], to: pair[1..], rise: 0 })
}

expect close(level("ab ca bc")) == [0, 2, 1]
expect close(level("")) fails :no_links
expect close(level("ab bc")) fails :dead_end(1)
expect close(level("ab ba bc")) fails :fork(2)
expect close(level("ab bc cb")) fails :merge(2)
expect close(level("ab ba cd dc")) fails :apart(2)
expect close(level("ab ba ca")) fails :apart(2)

test "the belt has to come back to the height where it began" {
  var links = level("ab bc ca")
  links[0].rise = 0.1
  links[1].rise = 0.2
  links[2].rise = -0.3
  expect close(links) == [0, 1, 2]
  links[2].rise = -0.301
  expect close(links) fails :gap(-0.001)
}

test "a loop is accepted in whatever order its links are listed" (keys: List<u8>) {
  count = keys.size + 1
  listed = List.filled_by(count, i => i).sorted_by(i => keys.get(i) else 128)
  links = listed.map(i => Link { from: "p{i}", to: "p{(i + 1) % count}", rise: 0 })
  expect close(links).map(at => listed[at]) == List.filled_by(count, i => (listed[0] + i) % count)
}
