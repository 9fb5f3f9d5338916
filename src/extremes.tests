// Odd and extreme descriptions, which are given straight to the reader, the search and the report.
import ./description
import ./ranking
import ./report
import ./samples { ramp, wet_chute }
import ./statement { Quantity }

// Changes one byte of a description, or cuts it short.
test "damaged input is either refused or answered" (position: u16, new_byte: u8?) {
  var input = copy each(ramp, wet_chute).bytes
  index = Int(position) % input.size
  if new_byte is some(byte) { input[index] = byte } else { input.truncate(index) }
  conveyor = description.parse(input.utf8() else return) catch _ { return }
  designs = ranking.compare(conveyor) catch _ { return }
  expect report.write(conveyor, designs, true).contains("Load cases")
}

test "each number can be at either end of its range" (is_high: [Bool; 24], is_steep: Bool) {
  var values = Map<Quantity, Text>()
  for quantity in Quantity.all {
    amount = if is_high[Int(quantity)] { quantity.high } else { quantity.low }
    values[quantity] = "{quantity.key}={amount}{quantity.unit}"
  }

  rise = if not is_steep { "0" } else if is_high[Int(Quantity.length)] { "100000" } else { "0.001" }
  run = settings(values, [:length, :bags, :friction, :rollers, :spacing])
  pulley = settings(values, [:wrap, :drag, :pulley_mass])

  // A condition can only scale a number away from the end of its range that it's at.
  friction = if is_high[Int(Quantity.friction)] or is_high[Int(Quantity.drag)] { 1 } else { 1000 }
  grip = if is_high[Int(Quantity.grip)] { 1 } else { 1000 }
  condition = each("", "condition far friction={friction}% grip={grip}%")
  conveyor = description.parse("""
    belt {settings(values, [:speed, :belt_mass, :strength, :sag, :start, :brake, :hold])}
    pulley a {pulley}
    pulley b {pulley}
    run a b {run} rise={rise}m
    run b a {run} rise=-{rise}m
    drive main at=a,b {settings(values, [:grip, :efficiency, :share])}
    takeup at=a,b {settings(values, [:plate, :carriage, :spare])}
    {condition}
    """)
  text = report.write(conveyor, ranking.compare(conveyor), true)
  expect not text.contains("NaN") and not text.contains("Infinity")
}

fn settings(values: Map<Quantity, Text>, wanted: [Quantity]) -> Text {
  wanted.map(quantity => values.get(quantity) else panic("every quantity has a value")).join(" ")
}
