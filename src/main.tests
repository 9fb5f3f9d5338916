// These tests run the real main on a simulated machine.
import server/scenarios { CommandResult, run_command }
import ./samples { chute, descent, level, mornings, ramp, terminal, wet_chute }
import ./statement { Quantity }

pub fn run_on(input: Str, arguments: Str = "-") -> CommandResult {
  var result = CommandResult {}
  scenarios.run(main, autostart: false, () => { result = run_command(arguments, input: input) })
  result
}

const reports = embed "../test/reports/"

// A whole report, from test/reports. A test first shows the lines that it's about, and then
// compares all that was printed with one of these.
pub fn saved_report(name: Str) -> Text {
  (_, bytes) = reports.first_where(file => file.0 == "{name}.report") else panic("no {name}.report")
  bytes.utf8() else panic("{name}.report isn't text")
}

test "the best layout comes first, with its governing case" with scenarios {
  result = run_on(ramp)
  expect result.exit_code == 0
  expect result.stdout.starts_with("""
    Best layout
      Drive main      at head
      Take-up         at tail
      Counterweight   30 plates, 630.0 kg with the carriage
      Governing case  sag after tail, braking, full
      At most         153 plates, for strength at head, starting, full
    """)
  expect result.stdout.contains("""
    Lightest counterweight for each layout
      Drive at  Take-up at  Plates  Mass kg  Peak N  Governing case
      head      tail            30    630.0    7919  sag after tail, braking, full
      tail      head            79   1610.0    7954  sag after tail, starting, full
    """)
}

test "if no layout works, it says why and exits with 1" with scenarios {
  result = run_on(ramp.replace("20kN", "7kN"))
  expect result.exit_code == 1
  expect result.stdout.starts_with("No layout works.\n")
  expect result.stdout.contains("needs 30 plates for sag after tail, braking, full\n")
  expect result.stdout.contains(
    "but over 20 plates is too much for strength at head, starting, full\n"
  )
  expect run_on(ramp.replace("20kN", "1kN")).stdout.contains("but the bare carriage is too much")
}

test "bad input prints no report, and exits with 2" with scenarios {
  expect run_on(ramp.replace("run head tail", "run head tial")) == CommandResult {
    exit_code: 2,
    stderr: "belt: line 5: the belt isn't one closed loop: no run leaves tial\n",
  }
}

test "so does a mistake that isn't on one line" with scenarios {
  (input, message) = each(
    (
      ramp.replace("takeup", "#"),
      "there has to be exactly one tensioning device (a takeup line), but there's none",
    ),
    (
      ramp.replace("-7m", "-6m"),
      "the belt isn't one closed loop: its rises add up to 1m, and not to 0m",
    ),
    (
      ramp.replace("head,tail", "head").replace("tail,head", "head"),
      "each drive and the take-up needs a pulley of its own, and their at= lists don't allow that",
    ),
  )
  expect run_on(input) == CommandResult { exit_code: 2, stderr: "belt: {message}\n" }
}

test "so does a carriage return that would hide a line in a comment" with scenarios {
  expect run_on(chute + "\n# the spare\rtakeup at=foot plate=5kg\n") == CommandResult {
    exit_code: 2,
    stderr: "belt: line 8: a carriage return can only be at the end of a line\n",
  }
}

test "so does a missing file" with scenarios {
  expect run_on("", "x")
    == CommandResult { exit_code: 2, stderr: "belt: \"x\": no such file or folder\n" }
}

test "it gives motor power and pulley loads" with scenarios {
  expect run_on(ramp).stdout.contains("""
    Motor power, the most under any loading
      Drive  Running kW  Starting kW  Holding back kW  Braking force N
      main         9.44        11.72             0.00              272

    Pulley loads in the best layout, the most under any loading
      Pulley  Load N  Entering N  Leaving N  While
      tail      6178        3039       3139  running
      head     11268        7919       3349  starting
    """)
}

// Bags on a descent pull the belt along, so it is slackest at the bottom. With the take-up there,
// that is half of the pulley's drag below the pull, and the drag is highest while starting.
test "sag at the end of a run is named by the point where it ends" with scenarios {
  expect run_on(descent).stdout.contains("Governing case  sag before head, starting, full\n")
}

// Alone, one drive would give 1395, 2432 and 3434 W, and brake with 3547 N.
test "each of two drives has its own place, and its share of the work" with scenarios {
  text = descent
      .replace(
        "run head tail length=25m rise=7m",
        "run head bend length=12.5m rise=3.5m\nrun bend tail length=12.5m rise=3.5m",
      )
      .replace("at=head,tail", "at=head share=3")
    + "\npulley bend wrap=180deg\ndrive booster at=bend grip=0.3 efficiency=40%"
  report = run_on(text).stdout
  expect report.starts_with("""
    Best layout
      Drive main      at head
      Drive booster   at bend
      Take-up         at tail
    """)
  expect report.contains("""
      main           1.05         1.82             2.58             2660
      booster        0.70         1.22             0.86              887
    """)
}

test "a heavy enough carriage needs no plates" with scenarios {
  expect run_on(ramp.replace("30kg", "620kg")).stdout.contains(" 0 plates, 620.0 kg with")
  expect run_on(ramp.replace("30kg", "610kg")).stdout.contains(" 1 plate, 630.0 kg with")
}

// The loaded span needs 60 kg/m * 1.5 m / (8 * 3%) = 375 kg on each of the take-up's two strands,
// which is exactly 30 plates. They lead to 4777 N at the head.
test "plates that hold the sag exactly at its limit are enough" with scenarios {
  result = run_on("""
    belt speed=1m/s mass=10kg/m strength={each("20kN", "4.8kN")} sag=3% start=10s brake=10s friction=0.03 rollers=5kg/m spacing=1.5m
    pulley tail wrap=180deg
    pulley head wrap=180deg
    run tail head length=20m rise=1m bags=50kg/m
    run head tail length=20m rise=-1m
    drive main at=head grip=0.35 efficiency=80%
    takeup at=tail plate=25kg
    """)
  expect result.stdout.contains("Counterweight   30 plates, 750.0 kg with the carriage\n")
  expect result.exit_code == 0
}

test "each load case is listed, and flagged if it runs backward" with scenarios {
  expect run_on(ramp).stdout.ends_with("""
    Load cases, with the force in N that the drives give together
      Case  Running  Starting  Braking  Without power  Loading
      A         558       973     -272  stays          empty
      B        3775      4690     1945  RUNS BACKWARD  full

    """)
}

test "--tensions follows each case around the loop" with scenarios {
  expect run_on(ramp, each("- --tensions", "-t -")).stdout.contains("""
    Tension in N around the best layout, running
      Point             A     B
      leaving tail   3139  3139
      entering head  4005  7221
      leaving head   3547  3547
      entering tail  3039  3039
      leaving tail   3139  3139
    """)
}

test "a slider bed needs no rollers on either line, but keeps those that it's given"
    with scenarios {
  text = """
    belt speed=1m/s mass=4kg/m strength=20kN start=3s brake=3s friction=0.3 spacing=0m
    pulley tail wrap=180deg
    pulley head wrap=180deg
    run tail foot length=4m bags=30kg/m
    run foot head length=6m rise=1m bags=30kg/m rollers=2kg/m
    run head tail length=20m rise=-1m friction=0.03 rollers=3kg/m spacing=1m
    drive main at=head grip=0.35 efficiency=80%
    takeup at=tail plate=20kg
    """
  expect run_on(text) == CommandResult {
    stdout: """
      Best layout
        Drive main      at head
        Take-up         at tail
        Counterweight   9 plates, 180.0 kg with the carriage
        Governing case  grip at head, starting, full
        At most         188 plates, for strength at head, starting, full

      Without power, trusting 50% of the friction
        No loading runs backward.
        No loading runs forward.

      Lightest counterweight for each layout
        Drive at  Take-up at  Plates  Mass kg  Peak N  Governing case
        head      tail             9    180.0    2361  grip at head, starting, full

      Motor power, the most under any loading
        Drive  Running kW  Starting kW  Holding back kW  Braking force N
        main         1.70         1.91             0.00                0

      Pulley loads in the best layout, the most under any loading
        Pulley  Load N  Entering N  Leaving N  While
        tail      1765         883        883  running
        head      3195        2361        834  starting

      Load cases, with the force in N that the drives give together
        Case  Running  Starting  Braking  Without power  Loading
        A         193       257      129  stays          empty
        B        1363      1527     1199  stays          full
        C        1010      1134      886  stays          bags on foot>head

      """,
  }
}

test "a loop whose lengths can't meet is refused, with the long run's line" with scenarios {
  text = """
    belt speed=2m/s mass=10kg/m strength=30kN start=4s brake=2s friction=0.05 rollers=5kg/m spacing=1m
    pulley tail wrap=180deg
    pulley head wrap=180deg
    run tail head length=25m bags=40kg/m
    run head tail length=250m
    drive main at=head grip=0.35 efficiency=80%
    takeup at=tail plate=20kg
    """
  expect run_on(text) == CommandResult {
    exit_code: 2,
    stderr: "belt: line 5: the belt isn't one closed loop: this run is 250m long, which is more than twice the 25m of all the others together\n",
  }
}

test "of two layouts whose peaks differ only by rounding, the take-up's first choice is best"
    with scenarios {
  text = """
    belt speed=1m/s mass=10kg/m strength=20kN start=4s brake=4s friction=0.03 rollers=5kg/m spacing=1m
    pulley east wrap=180deg
    pulley west wrap=180deg
    run east west length=30m bags=30kg/m
    run west mid length=15m bags=30kg/m
    run mid east length=15m bags=30kg/m
    drive main at=east,west grip=0.35 efficiency=80%
    takeup at=east,west plate=20kg
    """
  expect run_on(text) == CommandResult {
    stdout: """
      Best layout
        Drive main      at west
        Take-up         at east
        Counterweight   33 plates, 660.0 kg with the carriage
        Governing case  sag after west, starting, bags on west>east
        At most         196 plates, for strength at west, starting, bags on east>west

      Without power, trusting 50% of the friction
        No loading runs backward.
        No loading runs forward.

      Lightest counterweight for each layout
        Drive at  Take-up at  Plates  Mass kg  Peak N  Governing case
        west      east            33    660.0    3971  sag after west, starting, bags on west>east
        east      west            33    660.0    3971  sag after east, starting, bags on east>west

      Motor power, the most under any loading
        Drive  Running kW  Starting kW  Holding back kW  Braking force N
        main         0.99         1.84             0.00                0

      Pulley loads in the best layout, the most under any loading
        Pulley  Load N  Entering N  Leaving N  While
        east      6472        3236       3236  running
        west      6962        3971       2991  starting

      Load cases, with the force in N that the drives give together
        Case  Running  Starting  Braking  Without power  Loading
        A         265       490       40  stays          empty
        B         794      1469      119  stays          full
        C         530       980       80  stays          bags on west>east
        D         530       980       80  stays          bags on east>west

      """,
  }
}

// Changes one byte of a description, or cuts it short.
test "damaged input is either refused or answered" (position: u16, new_byte: u8?) {
  var input = copy each(ramp, wet_chute).bytes
  index = Int(position) % input.size
  if new_byte is some(byte) { input[index] = byte } else { input.truncate(index) }
  conveyor = description.parse(input.utf8() else return) catch _ { return }
  designs = layouts.compare(conveyor) catch _ { return }
  expect report.write(conveyor, designs, true).contains("Load cases")
}

test "each number can be at either end of its range" (is_high: [Bool; 24], is_steep: Bool) {
  var values = Map<Quantity, Text>()
  for quantity in Quantity.all {
    amount = if is_high[Int(quantity)] { quantity.high } else { quantity.low }
    values[quantity] = "{quantity.key}={amount}{quantity.unit}"
  }

  rise = if not is_steep { "0" } else if is_high[Int(Quantity.length)] { "100000" } else { "0.001" }
  run = settings(values, [:length, :bags, :friction, :rollers, :spacing])
  pulley = settings(values, [:wrap, :drag, :pulley_mass])

  // A condition can only scale a number away from the end of its range that it's at.
  friction = if is_high[Int(Quantity.friction)] or is_high[Int(Quantity.drag)] { 1 } else { 1000 }
  grip = if is_high[Int(Quantity.grip)] { 1 } else { 1000 }
  condition = each("", "condition far friction={friction}% grip={grip}%")
  conveyor = description.parse("""
    belt {settings(values, [:speed, :belt_mass, :strength, :sag, :start, :brake, :hold])}
    pulley a {pulley}
    pulley b {pulley}
    run a b {run} rise={rise}m
    run b a {run} rise=-{rise}m
    drive main at=a,b {settings(values, [:grip, :efficiency, :share])}
    takeup at=a,b {settings(values, [:plate, :carriage, :spare])}
    {condition}
    """)
  text = report.write(conveyor, layouts.compare(conveyor), true)
  expect not text.contains("NaN") and not text.contains("Infinity")
}

fn settings(values: Map<Quantity, Text>, wanted: [Quantity]) -> Text {
  wanted.map(quantity => values.get(quantity) else panic("every quantity has a value")).join(" ")
}
