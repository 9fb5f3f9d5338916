// A circuit's steps are the conveyor's parts, turned so that a layout's take-up comes last. These
// put a list with an item for each of them in the other order.
import ./layouts { Layout }

// The position of a step's part, in a loop of `count` parts.
pub spec fn part_at(layout: Layout, step: Int, count: Int) -> Int {
  at = layout.take_up.at + 1 + step
  if at < count { at } else { at - count }
}

pub fn by_step<T: Copy>(layout: Layout, of_parts: [T]) -> List<T> {
  claim result.size == of_parts.size
  claim every step, item in result {
    identical(item, of_parts[part_at(layout, step, result.size)])
  }

  of_parts[layout.take_up.at + 1..] + of_parts[..layout.take_up.at + 1]
}

pub fn by_part<T: Copy>(layout: Layout, of_steps: [T]) -> List<T> {
  claim result.size == of_steps.size
  claim every step, item in of_steps { identical(item, result[part_at(layout, step, result.size)]) }

  first = of_steps.size - layout.take_up.at - 1
  of_steps[first..] + of_steps[..first]
}
