// These tests run the real main on a simulated machine.
import server/scenarios { CommandResult, run_command }
import ./samples { chute, descent, level, mornings, ramp, terminal, wet_chute }
import ./statement { Quantity }

pub fn run_on(input: Str, arguments: Str = "-") -> CommandResult {
  var result = CommandResult {}
  scenarios.run(main, autostart: false, () => { result = run_command(arguments, input: input) })
  result
}

const reports = embed "../test/reports/"

// A whole report, from test/reports. A test first shows the lines that it's about, and then
// compares all that was printed with one of these.
pub fn saved_report(name: Str) -> Text {
  (_, bytes) = reports.first_where(file => file.0 == "{name}.report") else panic("no {name}.report")
  bytes.utf8() else panic("{name}.report isn't text")
}

test "bad input prints no report, and exits with 2" with scenarios {
  expect run_on(ramp.replace("run head tail", "run head tial")) == CommandResult {
    exit_code: 2,
    stderr: "belt: line 5: the belt isn't one closed loop: no run leaves tial\n",
  }
}

test "so does a mistake that isn't on one line" with scenarios {
  (input, message) = each(
    (
      ramp.replace("takeup", "#"),
      "there has to be exactly one tensioning device (a takeup line), but there's none",
    ),
    (
      ramp.replace("-7m", "-6m"),
      "the belt isn't one closed loop: its rises add up to 1m, and not to 0m",
    ),
    (
      ramp.replace("head,tail", "head").replace("tail,head", "head"),
      "each drive and the take-up needs a pulley of its own, and their at= lists don't allow that",
    ),
  )
  expect run_on(input) == CommandResult { exit_code: 2, stderr: "belt: {message}\n" }
}

test "so does a carriage return that would hide a line in a comment" with scenarios {
  expect run_on(chute + "\n# the spare\rtakeup at=foot plate=5kg\n") == CommandResult {
    exit_code: 2,
    stderr: "belt: line 8: a carriage return can only be at the end of a line\n",
  }
}

test "so does a missing file" with scenarios {
  expect run_on("", "x")
    == CommandResult { exit_code: 2, stderr: "belt: \"x\": no such file or folder\n" }
}

test "a loop whose lengths can't meet is refused, with the long run's line" with scenarios {
  text = """
    belt speed=2m/s mass=10kg/m strength=30kN start=4s brake=2s friction=0.05 rollers=5kg/m spacing=1m
    pulley tail wrap=180deg
    pulley head wrap=180deg
    run tail head length=25m bags=40kg/m
    run head tail length=250m
    drive main at=head grip=0.35 efficiency=80%
    takeup at=tail plate=20kg
    """
  expect run_on(text) == CommandResult {
    exit_code: 2,
    stderr: "belt: line 5: the belt isn't one closed loop: this run is 250m long, which is more than twice the 25m of all the others together\n",
  }
}

// Changes one byte of a description, or cuts it short.
test "damaged input is either refused or answered" (position: u16, new_byte: u8?) {
  var input = copy each(ramp, wet_chute).bytes
  index = Int(position) % input.size
  if new_byte is some(byte) { input[index] = byte } else { input.truncate(index) }
  conveyor = description.parse(input.utf8() else return) catch _ { return }
  designs = layouts.compare(conveyor) catch _ { return }
  expect report.write(conveyor, designs, true).contains("Load cases")
}

test "each number can be at either end of its range" (is_high: [Bool; 24], is_steep: Bool) {
  var values = Map<Quantity, Text>()
  for quantity in Quantity.all {
    amount = if is_high[Int(quantity)] { quantity.high } else { quantity.low }
    values[quantity] = "{quantity.key}={amount}{quantity.unit}"
  }

  rise = if not is_steep { "0" } else if is_high[Int(Quantity.length)] { "100000" } else { "0.001" }
  run = settings(values, [:length, :bags, :friction, :rollers, :spacing])
  pulley = settings(values, [:wrap, :drag, :pulley_mass])

  // A condition can only scale a number away from the end of its range that it's at.
  friction = if is_high[Int(Quantity.friction)] or is_high[Int(Quantity.drag)] { 1 } else { 1000 }
  grip = if is_high[Int(Quantity.grip)] { 1 } else { 1000 }
  condition = each("", "condition far friction={friction}% grip={grip}%")
  conveyor = description.parse("""
    belt {settings(values, [:speed, :belt_mass, :strength, :sag, :start, :brake, :hold])}
    pulley a {pulley}
    pulley b {pulley}
    run a b {run} rise={rise}m
    run b a {run} rise=-{rise}m
    drive main at=a,b {settings(values, [:grip, :efficiency, :share])}
    takeup at=a,b {settings(values, [:plate, :carriage, :spare])}
    {condition}
    """)
  text = report.write(conveyor, layouts.compare(conveyor), true)
  expect not text.contains("NaN") and not text.contains("Infinity")
}

fn settings(values: Map<Quantity, Text>, wanted: [Quantity]) -> Text {
  wanted.map(quantity => values.get(quantity) else panic("every quantity has a value")).join(" ")
}
