// What the command says of the best layout and of the others, in the order of the report.
import server/scenarios { CommandResult }
import ../main { run_on, saved_report }
import ../samples { descent, ramp }

test "the best layout comes first, with its governing case" with scenarios {
  result = run_on(ramp)
  expect result.exit_code == 0
  expect result.stdout.starts_with("""
    Best layout
      Drive main      at head
      Take-up         at tail
      Counterweight   30 plates, 630.0 kg with the carriage
      Governing case  sag after tail, braking, full
      At most         153 plates, for strength at head, starting, full
    """)
  expect result.stdout.contains("""
    Lightest counterweight for each layout
      Drive at  Take-up at  Plates  Mass kg  Peak N  Governing case
      head      tail            30    630.0    7919  sag after tail, braking, full
      tail      head            79   1610.0    7954  sag after tail, starting, full
    """)
}

// Bags on a descent pull the belt along, so it is slackest at the bottom. With the take-up there,
// that is half of the pulley's drag below the pull, and the drag is highest while starting.
test "sag at the end of a run is named by the point where it ends" with scenarios {
  expect run_on(descent).stdout.contains("Governing case  sag before head, starting, full\n")
}

test "a heavy enough carriage needs no plates" with scenarios {
  expect run_on(ramp.replace("30kg", "620kg")).stdout.contains(" 0 plates, 620.0 kg with")
  expect run_on(ramp.replace("30kg", "610kg")).stdout.contains(" 1 plate, 630.0 kg with")
}

// The loaded span needs 60 kg/m * 1.5 m / (8 * 3%) = 375 kg on each of the take-up's two strands,
// which is exactly 30 plates. They lead to 4777 N at the head.
test "plates that hold the sag exactly at its limit are enough" with scenarios {
  result = run_on("""
    belt speed=1m/s mass=10kg/m strength={each("20kN", "4.8kN")} sag=3% start=10s brake=10s friction=0.03 rollers=5kg/m spacing=1.5m
    pulley tail wrap=180deg
    pulley head wrap=180deg
    run tail head length=20m rise=1m bags=50kg/m
    run head tail length=20m rise=-1m
    drive main at=head grip=0.35 efficiency=80%
    takeup at=tail plate=25kg
    """)
  expect result.stdout.contains("Counterweight   30 plates, 750.0 kg with the carriage\n")
  expect result.exit_code == 0
}

test "a slider bed needs no rollers on either line, but keeps those that it's given"
    with scenarios {
  text = """
    belt speed=1m/s mass=4kg/m strength=20kN start=3s brake=3s friction=0.3 spacing=0m
    pulley tail wrap=180deg
    pulley head wrap=180deg
    run tail foot length=4m bags=30kg/m
    run foot head length=6m rise=1m bags=30kg/m rollers=2kg/m
    run head tail length=20m rise=-1m friction=0.03 rollers=3kg/m spacing=1m
    drive main at=head grip=0.35 efficiency=80%
    takeup at=tail plate=20kg
    """
  result = run_on(text)
  expect result.stdout.contains("""
      Counterweight   9 plates, 180.0 kg with the carriage
      Governing case  grip at head, starting, full
    """)
  expect result.stdout.contains("""
    Load cases, with the force in N that the drives give together
      Case  Running  Starting  Braking  Without power  Loading
      A         193       257      129  stays          empty
      B        1363      1527     1199  stays          full
      C        1010      1134      886  stays          bags on foot>head
    """)
  expect result == CommandResult { stdout: saved_report("slider_beds") }
}

test "if no layout works, it says why and exits with 1" with scenarios {
  result = run_on(ramp.replace("20kN", "7kN"))
  expect result.exit_code == 1
  expect result.stdout.starts_with("No layout works.\n")
  expect result.stdout.contains("needs 30 plates for sag after tail, braking, full\n")
  expect result.stdout.contains(
    "but over 20 plates is too much for strength at head, starting, full\n"
  )
  expect run_on(ramp.replace("20kN", "1kN")).stdout.contains("but the bare carriage is too much")
}

test "of two layouts that need no plates, the one with the lower peak is best" with scenarios {
  text = """
    belt speed=2m/s mass=10kg/m strength=20kN start=4s brake=4s friction=0.05 rollers=5kg/m spacing=1m
    pulley tail wrap=180deg
    pulley head wrap=180deg
    run tail head length=25m rise=1m bags=40kg/m
    run head tail length=25m rise=-1m rollers=2kg/m spacing=2m
    drive main at=head,tail grip=0.35 efficiency=80%
    takeup at=tail,head plate=20kg carriage=2000kg
    """
  result = run_on(text)
  expect result.stdout.contains("""
    Lightest counterweight for each layout
      Drive at  Take-up at  Plates  Mass kg  Peak N  Governing case
      tail      head             0   2000.0   10006  sag after tail, starting, full
      head      tail             0   2000.0   11658  sag after tail, running, full
    """)
  expect result == CommandResult { stdout: saved_report("heavy_carriage") }
}

// The two halves of its loop are the same, but one is written as two runs.
const even_loop = """
  belt speed=1m/s mass=10kg/m strength=20kN start=4s brake=4s friction=0.03 rollers=5kg/m spacing=1m
  pulley east wrap=180deg
  pulley west wrap=180deg
  run east west length=30m bags=30kg/m
  run west mid length=15m bags=30kg/m
  run mid east length=15m bags=30kg/m
  drive main at=east,west grip=0.35 efficiency=80%
  takeup at=east,west plate=20kg
  """

test "of two layouts whose peaks differ only by rounding, the take-up's first choice is best"
    with scenarios {
  result = run_on(even_loop)
  expect result.stdout.contains("""
    Best layout
      Drive main      at west
      Take-up         at east
    """)
  expect result.stdout.contains("""
    Lightest counterweight for each layout
      Drive at  Take-up at  Plates  Mass kg  Peak N  Governing case
      west      east            33    660.0    3971  sag after west, starting, bags on west>east
      east      west            33    660.0    3971  sag after east, starting, bags on east>west
    """)
  expect result == CommandResult { stdout: saved_report("tied_layouts") }
}

test "layouts that tie and don't work also keep the order of the take-up's list" with scenarios {
  result = run_on(even_loop.replace("20kN", "3kN"))
  expect result.stdout.contains("""
    Lightest counterweight for each layout
      Drive at  Take-up at  Plates  Mass kg  Peak N  Governing case
      west      east          none        -       -  needs 33 plates for sag after west, starting, bags on west>east
                                                     but over 23 plates is too much for strength at west, starting, bags on east>west
      east      west          none        -       -  needs 33 plates for sag after east, starting, bags on east>west
                                                     but over 23 plates is too much for strength at east, starting, bags on west>east
    """)
  expect result == CommandResult { exit_code: 1, stdout: saved_report("tied_layouts_too_weak") }
}

test "it gives motor power and pulley loads" with scenarios {
  expect run_on(ramp).stdout.contains("""
    Motor power, the most under any loading
      Drive  Running kW  Starting kW  Holding back kW  Braking force N
      main         9.44        11.72             0.00              272

    Pulley loads in the best layout, the most under any loading
      Pulley  Load N  Entering N  Leaving N  While
      tail      6178        3039       3139  running
      head     11268        7919       3349  starting
    """)
}

// Alone, one drive would give 1395, 2432 and 3434 W, and brake with 3547 N.
test "each of two drives has its own place, and its share of the work" with scenarios {
  text = descent
      .replace(
        "run head tail length=25m rise=7m",
        "run head bend length=12.5m rise=3.5m\nrun bend tail length=12.5m rise=3.5m",
      )
      .replace("at=head,tail", "at=head share=3")
    + "\npulley bend wrap=180deg\ndrive booster at=bend grip=0.3 efficiency=40%"
  report = run_on(text).stdout
  expect report.starts_with("""
    Best layout
      Drive main      at head
      Drive booster   at bend
      Take-up         at tail
    """)
  expect report.contains("""
      main           1.05         1.82             2.58             2660
      booster        0.70         1.22             0.86              887
    """)
}

test "each load case is listed, and flagged if it runs backward" with scenarios {
  expect run_on(ramp).stdout.ends_with("""
    Load cases, with the force in N that the drives give together
      Case  Running  Starting  Braking  Without power  Loading
      A         558       973     -272  stays          empty
      B        3775      4690     1945  RUNS BACKWARD  full

    """)
}

test "--tensions follows each case around the loop" with scenarios {
  expect run_on(ramp, each("- --tensions", "-t -")).stdout.contains("""
    Tension in N around the best layout, running
      Point             A     B
      leaving tail   3139  3139
      entering head  4005  7221
      leaving head   3547  3547
      entering tail  3039  3039
      leaving tail   3139  3139
    """)
}
