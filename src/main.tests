// These tests run the real main on a simulated machine.
import server/scenarios { CommandResult, run_command }
import ./samples { chute, descent, level, mornings, ramp, terminal, wet_chute }
import ./statement { Quantity }

pub fn run_on(input: Str, arguments: Str = "-") -> CommandResult {
  var result = CommandResult {}
  scenarios.run(main, autostart: false, () => { result = run_command(arguments, input: input) })
  result
}

const reports = embed "../test/reports/"

// A whole report, from test/reports. A test first shows the lines that it's about, and then
// compares all that was printed with one of these.
pub fn saved_report(name: Str) -> Text {
  (_, bytes) = reports.first_where(file => file.0 == "{name}.report") else panic("no {name}.report")
  bytes.utf8() else panic("{name}.report isn't text")
}

fn with_spare(input: Str, count: Int) -> Text { input.replace("plate=", "spare={count} plate=") }

test "the best layout comes first, with its governing case" with scenarios {
  result = run_on(ramp)
  expect result.exit_code == 0
  expect result.stdout.starts_with("""
    Best layout
      Drive main      at head
      Take-up         at tail
      Counterweight   30 plates, 630.0 kg with the carriage
      Governing case  sag after tail, braking, full
      At most         153 plates, for strength at head, starting, full
    """)
  expect result.stdout.contains("""
    Lightest counterweight for each layout
      Drive at  Take-up at  Plates  Mass kg  Peak N  Governing case
      head      tail            30    630.0    7919  sag after tail, braking, full
      tail      head            79   1610.0    7954  sag after tail, starting, full
    """)
}

test "if no layout works, it says why and exits with 1" with scenarios {
  result = run_on(ramp.replace("20kN", "7kN"))
  expect result.exit_code == 1
  expect result.stdout.starts_with("No layout works.\n")
  expect result.stdout.contains("needs 30 plates for sag after tail, braking, full\n")
  expect result.stdout.contains(
    "but over 20 plates is too much for strength at head, starting, full\n"
  )
  expect run_on(ramp.replace("20kN", "1kN")).stdout.contains("but the bare carriage is too much")
}

test "bad input prints no report, and exits with 2" with scenarios {
  expect run_on(ramp.replace("run head tail", "run head tial")) == CommandResult {
    exit_code: 2,
    stderr: "belt: line 5: the belt isn't one closed loop: no run leaves tial\n",
  }
}

test "so does a mistake that isn't on one line" with scenarios {
  (input, message) = each(
    (
      ramp.replace("takeup", "#"),
      "there has to be exactly one tensioning device (a takeup line), but there's none",
    ),
    (
      ramp.replace("-7m", "-6m"),
      "the belt isn't one closed loop: its rises add up to 1m, and not to 0m",
    ),
    (
      ramp.replace("head,tail", "head").replace("tail,head", "head"),
      "each drive and the take-up needs a pulley of its own, and their at= lists don't allow that",
    ),
  )
  expect run_on(input) == CommandResult { exit_code: 2, stderr: "belt: {message}\n" }
}

test "so does a carriage return that would hide a line in a comment" with scenarios {
  expect run_on(chute + "\n# the spare\rtakeup at=foot plate=5kg\n") == CommandResult {
    exit_code: 2,
    stderr: "belt: line 8: a carriage return can only be at the end of a line\n",
  }
}

test "so does a missing file" with scenarios {
  expect run_on("", "x")
    == CommandResult { exit_code: 2, stderr: "belt: \"x\": no such file or folder\n" }
}

test "it gives motor power and pulley loads" with scenarios {
  expect run_on(ramp).stdout.contains("""
    Motor power, the most under any loading
      Drive  Running kW  Starting kW  Holding back kW  Braking force N
      main         9.44        11.72             0.00              272

    Pulley loads in the best layout, the most under any loading
      Pulley  Load N  Entering N  Leaving N  While
      tail      6178        3039       3139  running
      head     11268        7919       3349  starting
    """)
}

// The bags lift 280 g, and their friction is 48 g. The rest of the loop has 36.5 g and 200 N.
test "a loading that runs backward is flagged, even if no layout works" with scenarios {
  expect run_on(ramp.replace("20kN", each("20kN", "1kN"))).stdout.contains("""
    Without power, trusting 50% of the friction
      WARNING: the belt runs backward. It takes a backstop or brake of 2232 N to hold it.
        Worst loading: full
      No loading runs forward.
    """)
}

test "the same bags on a descent run forward, with the same force" with scenarios {
  report = run_on(descent).stdout
  expect report.contains("""
      No loading runs backward.
      WARNING: the belt runs forward. It takes a brake of 2232 N to hold it.
        Worst loading: full

    """)
  expect report.contains("RUNS FORWARD   full\n")
}

// Bags on a descent pull the belt along, so it is slackest at the bottom. With the take-up there,
// that is half of the pulley's drag below the pull, and the drag is highest while starting.
test "sag at the end of a run is named by the point where it ends" with scenarios {
  expect run_on(descent).stdout.contains("Governing case  sag before head, starting, full\n")
}

// Alone, one drive would give 1395, 2432 and 3434 W, and brake with 3547 N.
test "each of two drives has its own place, and its share of the work" with scenarios {
  text = descent
      .replace(
        "run head tail length=25m rise=7m",
        "run head bend length=12.5m rise=3.5m\nrun bend tail length=12.5m rise=3.5m",
      )
      .replace("at=head,tail", "at=head share=3")
    + "\npulley bend wrap=180deg\ndrive booster at=bend grip=0.3 efficiency=40%"
  report = run_on(text).stdout
  expect report.starts_with("""
    Best layout
      Drive main      at head
      Drive booster   at bend
      Take-up         at tail
    """)
  expect report.contains("""
      main           1.05         1.82             2.58             2660
      booster        0.70         1.22             0.86              887
    """)
}

test "a heavy enough carriage needs no plates" with scenarios {
  expect run_on(ramp.replace("30kg", "620kg")).stdout.contains(" 0 plates, 620.0 kg with")
  expect run_on(ramp.replace("30kg", "610kg")).stdout.contains(" 1 plate, 630.0 kg with")
}

// The loaded span needs 60 kg/m * 1.5 m / (8 * 3%) = 375 kg on each of the take-up's two strands,
// which is exactly 30 plates. They lead to 4777 N at the head.
test "plates that hold the sag exactly at its limit are enough" with scenarios {
  result = run_on("""
    belt speed=1m/s mass=10kg/m strength={each("20kN", "4.8kN")} sag=3% start=10s brake=10s friction=0.03 rollers=5kg/m spacing=1.5m
    pulley tail wrap=180deg
    pulley head wrap=180deg
    run tail head length=20m rise=1m bags=50kg/m
    run head tail length=20m rise=-1m
    drive main at=head grip=0.35 efficiency=80%
    takeup at=tail plate=25kg
    """)
  expect result.stdout.contains("Counterweight   30 plates, 750.0 kg with the carriage\n")
  expect result.exit_code == 0
}

test "hold says how much of the friction is trusted" with scenarios {
  expect run_on(ramp.replace("brake=", "hold=100% brake=")).stdout.contains("brake of 1718 N")
}

test "the report gives hold as it is, with no trailing zeros" with scenarios {
  (given, shown) = each(
    ("99.5", "99.5"),
    ("12.5", "12.5"),
    ("50.0", "50"),
    ("100", "100"),
    ("0", "0"),
    ("0.000001", "0.000001"),
  )
  expect run_on(chute.replace("brake=", "hold={given}% brake=")).stdout
    .contains("Without power, trusting {shown}% of the friction\n")
}

// The bags on the lift weigh 4.05 kg, and half of the friction is 0.03 * 9 kg/m * 30 m / 2.
test "a belt that its friction exactly holds isn't flagged" with scenarios {
  report = run_on("""
    belt speed=1m/s mass=9kg/m strength=20kN start=10s brake=10s friction=0.03 rollers=0kg/m spacing=1m
    pulley a wrap=180deg
    pulley b wrap=180deg
    run a b length=1m rise=1m bags=4.05kg/m
    run b c length=10m
    run c d length=1m rise=-1m
    run d a length=20m
    drive main at=b grip=0.35 efficiency=80%
    takeup at=a plate=20kg
    """).stdout
  expect report.contains("  No loading runs backward.\n")
  expect not report.contains("RUNS")
}

test "a frictionless belt with no bags isn't moved by its own weight" with scenarios {
  text = ramp
    .replace("bags=40kg/m", "")
    .replace("brake=", "hold=0% brake=")
    .replace(
      "run head tail length=25m rise=-7m",
      "run head x length=9m rise=-3.00005m\nrun x tail length=9m rise=-3.99995m",
    )
  expect run_on(text).stdout.contains("  No loading runs backward.\n  No loading runs forward.\n")
  expect not run_on(text).stdout.contains("RUNS")
}

test "each load case is listed, and flagged if it runs backward" with scenarios {
  expect run_on(ramp).stdout.ends_with("""
    Load cases, with the force in N that the drives give together
      Case  Running  Starting  Braking  Without power  Loading
      A         558       973     -272  stays          empty
      B        3775      4690     1945  RUNS BACKWARD  full

    """)
}

test "--tensions follows each case around the loop" with scenarios {
  expect run_on(ramp, each("- --tensions", "-t -")).stdout.contains("""
    Tension in N around the best layout, running
      Point             A     B
      leaving tail   3139  3139
      entering head  4005  7221
      leaving head   3547  3547
      entering tail  3039  3039
      leaving tail   3139  3139
    """)
}

test "spares change what to hang and the pulley loads, and nothing else" with scenarios {
  expect run_on(with_spare(terminal, 2)) == CommandResult {
    stdout: """
      Best layout
        Drive main      at head
        Take-up         at low
        Counterweight   32 plates, 860.0 kg with the carriage
        To hang         34 plates, 910.0 kg with the carriage (2 spare)
        Governing case  sag before dip, braking, bags on tail>foot and bridge>dip
        At most         43 plates, for strength at head, starting, bags on tail>brow and dip>head

      Without power, trusting 50% of the friction
        WARNING: the belt runs backward. It takes a backstop or brake of 3303 N to hold it.
          Worst loading: bags on foot>bridge and dip>head
        WARNING: the belt runs forward. It takes a brake of 1704 N to hold it.
          Worst loading: bags on brow>dip

      Lightest counterweight for each layout
        Drive at  Take-up at  Plates  Mass kg  Peak N  Governing case
        head      low             32    860.0   14628  sag before dip, braking, bags on tail>foot and bridge>dip
        head      high            36    960.0   14896  sag before dip, braking, bags on tail>foot and bridge>dip
        head      tail            41   1085.0   14533  grip at head, starting, bags on tail>brow and dip>head
        low       tail            49   1285.0   15726  grip at low, starting, bags on tail>brow and dip>head
        tail      low           none        -       -  needs 114 plates for grip at tail, starting, bags on tail>brow and dip>head
                                                       but over 100 plates is too much for strength at bridge, braking, bags on bridge>dip
        tail      high          none        -       -  needs 116 plates for grip at tail, starting, bags on tail>brow and dip>head
                                                       but over 104 plates is too much for strength at bridge, braking, bags on bridge>dip
        low       high          none        -       -  needs 126 plates for grip at low, starting, bags on tail>brow and dip>head
                                                       but over 104 plates is too much for strength at under, braking, bags on tail>foot and bridge>dip

      Motor power, the most under any loading
        Drive  Running kW  Starting kW  Holding back kW  Braking force N
        main        13.13        18.26             0.99             2645

      Pulley loads in the best layout, the most under any loading
        Pulley  Load N  Entering N  Leaving N  While
        tail     11320        5608       5711  starting
        head     19344       14873       4687  starting
        high      9852        4888       4965  braking
        low       8924        4417       4507  running

      Load cases, with the force in N that the drives give together
        Case  Running  Starting  Braking  Without power  Loading
        A        1738      3268      208  stays          empty
        B        5042      8344     1741  RUNS BACKWARD  full
        C        6780      8966     4594  RUNS BACKWARD  bags on foot>bridge and dip>head
        D        -660      1263    -2584  RUNS FORWARD   bags on brow>dip
        E           0      2646    -2645  RUNS FORWARD   bags on tail>foot and bridge>dip
        F        7441     10349     4533  RUNS BACKWARD  bags on tail>brow and dip>head

      """,
  }
}

const slider_bed = """
  belt speed=1m/s mass=10kg/m strength=20kN start=5s brake=5s
  pulley top wrap=150deg
  pulley foot wrap=200deg drag=60N
  run top foot length=25m rise=-3m bags=40kg/m friction=0.25 rollers=0kg/m spacing=0m
  run foot top length=25m rise=3m friction=0.03 rollers=3kg/m spacing=1m
  drive main at=foot grip=0.35 efficiency=80%
  takeup spare=3 at=top plate=12.5kg
  """

test "the tensions are for the plates to hang" with scenarios {
  expect run_on(slider_bed, "- --tensions") == CommandResult {
    stdout: """
      Best layout
        Drive main      at foot
        Take-up         at top
        Counterweight   23 plates, 287.5 kg with the carriage
        To hang         26 plates, 325.0 kg with the carriage (3 spare)
        Governing case  grip at foot, starting, full
        At most         286 plates, for strength at foot, starting, full

      Without power, trusting 50% of the friction
        No loading runs backward.
        No loading runs forward.

      Lightest counterweight for each layout
        Drive at  Take-up at  Plates  Mass kg  Peak N  Governing case
        foot      top             23    287.5    3281  grip at foot, starting, full

      Motor power, the most under any loading
        Drive  Running kW  Starting kW  Holding back kW  Braking force N
        main         2.53         2.92             0.00                0

      Pulley loads in the best layout, the most under any loading
        Pulley  Load N  Entering N  Leaving N  While
        top       3187        1650       1650  running
        foot      4613        3471       1196  starting

      Load cases, with the force in N that the drives give together
        Case  Running  Starting  Braking  Without power  Loading
        A         764       879      649  stays          empty
        B        2021      2336     1706  stays          full

      Tension in N around the best layout, running
        Point             A     B
        leaving top    1650  1650
        entering foot  1964  3221
        leaving foot   1261  1261
        entering top   1650  1650
        leaving top    1650  1650

      Tension in N around the best layout, starting
        Point             A     B
        leaving top    1650  1650
        entering foot  2014  3471
        leaving foot   1196  1196
        entering top   1650  1650
        leaving top    1650  1650

      Tension in N around the best layout, braking
        Point             A     B
        leaving top    1650  1650
        entering foot  1914  2971
        leaving foot   1326  1326
        entering top   1650  1650
        leaving top    1650  1650

      """,
  }
}

test "spares make no difference if no layout works" with scenarios {
  expect run_on(slider_bed.replace("20kN", "6kN").replace("0.35", "0.05")) == CommandResult {
    exit_code: 1,
    stdout: """
      No layout works.

      Without power, trusting 50% of the friction
        No loading runs backward.
        No loading runs forward.

      Lightest counterweight for each layout
        Drive at  Take-up at  Plates  Mass kg  Peak N  Governing case
        foot      top           none        -       -  needs 196 plates for grip at foot, starting, full
                                                       but over 65 plates is too much for strength at foot, starting, full

      Motor power, the most under any loading
        Drive  Running kW  Starting kW  Holding back kW  Braking force N
        main         2.53         2.92             0.00                0

      Load cases, with the force in N that the drives give together
        Case  Running  Starting  Braking  Without power  Loading
        A         764       879      649  stays          empty
        B        2021      2336     1706  stays          full

      """,
  }
}

test "each condition's own plates have no spares" with scenarios {
  text = """
    belt speed=1.5m/s mass=12kg/m strength=30kN start=6s brake=6s friction=0.03 rollers=5kg/m spacing=1m
    pulley tail wrap=180deg
    pulley head wrap=210deg drag=120N mass=50kg
    pulley snub wrap=220deg drag=100N mass=40kg
    pulley bend wrap=180deg
    run tail head length=80m rise=4m bags=40kg/m
    run head snub length=5m rise=-1m
    run snub bend length=10m rise=-2m
    run bend tail length=67m rise=-1m spacing=2m
    drive first at=head grip=0.35 efficiency=85% share=2
    drive second at=snub grip=0.3 efficiency=80%
    takeup at=bend,tail plate=20kg carriage=40kg spare=4
    condition frost friction=180% grip=62.5%
    """
  expect run_on(text) == CommandResult {
    stdout: """
      Best layout
        Drive first     at head
        Drive second    at snub
        Take-up         at tail
        Counterweight   31 plates, 660.0 kg with the carriage
        To hang         35 plates, 740.0 kg with the carriage (4 spare)
        Governing case  sag after tail, running, full (usual)
        At most         246 plates, for strength at head, starting, full (frost)

      Without power, trusting 50% of the friction
        WARNING: the belt runs backward. It takes a backstop or brake of 585 N to hold it.
          Worst loading: full (usual)
          Each drive needs its own: 390 N for first, 195 N for second
        No loading runs forward.

      Lightest counterweight for each layout
        Drive at   Take-up at  Plates  Mass kg  Peak N  Governing case
        head,snub  tail            31    660.0    8828  sag after tail, running, full (usual)
        head,snub  bend            32    680.0    9696  sag after tail, braking, full (usual)

      Plates for each condition alone, in the first layout
        Condition  Grip needs  Sag needs  Strength allows
        usual              10         31              257
        frost              25         31              246

      Motor power, the most under any loading
        Drive   Running kW  Starting kW  Holding back kW  Braking force N
        first         6.02         7.79             0.00                0
        second        3.20         4.14             0.00                0

      Pulley loads in the best layout, the most under any loading
        Pulley  Load N  Entering N  Leaving N  While
        tail      7257        3628       3628  running (usual)
        head     13810        9220       5033  starting (frost)
        snub      7928        4510       3924  braking (usual)
        bend      7392        3696       3696  braking (usual)

      Load cases, with the force in N that the drives give together (usual)
        Case  Running  Starting  Braking  Without power  Loading
        A        1029      1740      318  stays          empty
        B        3538      5049     2027  RUNS BACKWARD  full

      Load cases, with the force in N that the drives give together (frost)
        Case  Running  Starting  Braking  Without power  Loading
        A        1852      2563     1141  stays          empty
        B        5113      6624     3602  stays          full

      """,
  }
}

test "a spare can go on a bare carriage" with scenarios {
  expect run_on(with_spare(level.replace("3kN", "8kN"), 1)) == CommandResult {
    stdout: """
      Best layout
        Drive main      at head
        Take-up         at tail
        Counterweight   0 plates, 200.0 kg with the carriage
        To hang         1 plate, 210.0 kg with the carriage (1 spare)
        Governing case  grip at head, starting, full
        At most         126 plates, for strength at head, starting, full

      Without power, trusting 50% of the friction
        No loading runs backward.
        No loading runs forward.

      Lightest counterweight for each layout
        Drive at  Take-up at  Plates  Mass kg  Peak N  Governing case
        head      tail             0    200.0    1809  grip at head, starting, full

      Motor power, the most under any loading
        Drive  Running kW  Starting kW  Holding back kW  Braking force N
        main         0.92         1.29             0.00                0

      Pulley loads in the best layout, the most under any loading
        Pulley  Load N  Entering N  Leaving N  While
        tail      2059        1030       1030  running
        head      2681        1858        823  starting

      Load cases, with the force in N that the drives give together
        Case  Running  Starting  Braking  Without power  Loading
        A         294       414      174  stays          empty
        B         735      1035      435  stays          full

      """,
  }
}

test "spare=0 is the same as no spare" with scenarios {
  text = level.replace("3kN", "8kN")
  expect run_on(each(text, with_spare(text, 0))) == CommandResult {
    stdout: """
      Best layout
        Drive main      at head
        Take-up         at tail
        Counterweight   0 plates, 200.0 kg with the carriage
        Governing case  grip at head, starting, full
        At most         126 plates, for strength at head, starting, full

      Without power, trusting 50% of the friction
        No loading runs backward.
        No loading runs forward.

      Lightest counterweight for each layout
        Drive at  Take-up at  Plates  Mass kg  Peak N  Governing case
        head      tail             0    200.0    1809  grip at head, starting, full

      Motor power, the most under any loading
        Drive  Running kW  Starting kW  Holding back kW  Braking force N
        main         0.92         1.29             0.00                0

      Pulley loads in the best layout, the most under any loading
        Pulley  Load N  Entering N  Leaving N  While
        tail      1961         981        981  running
        head      2583        1809        774  starting

      Load cases, with the force in N that the drives give together
        Case  Running  Starting  Braking  Without power  Loading
        A         294       414      174  stays          empty
        B         735      1035      435  stays          full

      """,
  }
}

// The example needs 32 plates, and its strength allows 43.
test "spares that would break the belt are left off, and the report says so" with scenarios {
  all_fit = run_on(with_spare(terminal, 11), "- --tensions")
  line = "  To hang         43 plates, 1135.0 kg with the carriage (11 spare)\n"
  expect all_fit.stdout.contains(line + "  Governing case")

  wanted = each(12, 100)
  reason = "but not the {wanted} spare that you asked for, which is too much for strength"
  expect run_on(with_spare(terminal, wanted), "- --tensions")
    == CommandResult { stdout: all_fit.stdout.replace(line, "{line}{" ".repeat(18)}{reason}\n") }
}

test "the condition that allows the fewest plates limits the spares" with scenarios {
  expect run_on(with_spare(mornings, 3)).stdout.contains("""
      To hang         40 plates, 1060.0 kg with the carriage (2 spare)
                      but not the 3 spare that you asked for, which is too much for strength
    """)
}

test "a layout that has no room for a spare still works" with scenarios {
  tight = ramp.replace("20kN", "7.955kN")
  result = run_on(with_spare(tight, 1), "- --tensions")
  lines = """
      To hang         30 plates, 630.0 kg with the carriage (0 spare)
                      but not the 1 spare that you asked for, which is too much for strength

    """
  expect result.exit_code == 0 and result.stdout.contains(lines)
  expect result.stdout.replace(lines, "") == run_on(tight, "- --tensions").stdout
}

test "a bad spare is refused with its line's number" with scenarios {
  (spare, message) = each(
    ("1.5", "spare has to be a whole number"),
    ("101", "spare has to be from 0 to 100, with at most 6 decimals, and not '101'"),
  )
  expect run_on(level.replace("3kN", "8kN") + " spare={spare}\n")
    == CommandResult { exit_code: 2, stderr: "belt: line 7: {message}\n" }
}

test "with two drives, a warning gives each its own force" with scenarios {
  text = """
    belt speed=1m/s mass=3kg/m strength=30kN start=5s brake=5s friction=0.03 rollers=3kg/m spacing=0.25m
    pulley tail wrap=180deg
    pulley head wrap=180deg
    pulley mid wrap=180deg
    run tail head length=25m rise=8m bags=40kg/m
    run head mid length=12.5m rise=-4m
    run mid tail length=12.5m rise=-4m
    drive one at=head grip=0.35 efficiency=80%
    drive two at=mid grip=0.35 efficiency=80%
    takeup at=tail plate=20kg
    """
  expect run_on(text) == CommandResult {
    stdout: """
      Best layout
        Drive one       at head
        Drive two       at mid
        Take-up         at tail
        Counterweight   9 plates, 180.0 kg with the carriage
        Governing case  grip at mid, starting, full
        At most         265 plates, for strength at head, starting, full

      Without power, trusting 50% of the friction
        WARNING: the belt runs backward. It takes a backstop or brake of 2956 N to hold it.
          Worst loading: full
          Each drive needs its own: 1478 N for one, 1478 N for two
        No loading runs forward.

      Lightest counterweight for each layout
        Drive at  Take-up at  Plates  Mass kg  Peak N  Governing case
        head,mid  tail             9    180.0    4808  grip at mid, starting, full

      Motor power, the most under any loading
        Drive  Running kW  Starting kW  Holding back kW  Braking force N
        one          2.19         2.35             0.00                0
        two          2.19         2.35             0.00                0

      Pulley loads in the best layout, the most under any loading
        Pulley  Load N  Entering N  Leaving N  While
        tail      1765         883        883  running
        head      7734        4808       2926  starting
        mid       3809        2845        964  starting

      Load cases, with the force in N that the drives give together
        Case  Running  Starting  Braking  Without power  Loading
        A          86       146       26  stays          empty
        B        3503      3763     3243  RUNS BACKWARD  full

      """,
  }
}

test "each drive's force is its share of the printed one, rounded up, in both directions"
    with scenarios {
  text = """
    belt speed=1m/s mass=6kg/m strength=8kN start=5s brake=5s friction=0.03 rollers=4kg/m spacing=0.5m
    pulley tail wrap=180deg drag=60N
    pulley head wrap=200deg drag=80N
    pulley snub wrap=180deg drag=60N
    pulley bend wrap=180deg
    run tail brow length=24m rise=7m bags=35kg/m
    run brow head length=18m rise=-5m bags=35kg/m
    run head snub length=3m rise=-1m
    run snub bend length=20m rise=3m
    run bend tail length=20m rise=-4m
    drive west at=head grip=0.35 efficiency=85% share=4
    drive east at=snub grip=0.35 efficiency=85% share=2
    drive aid at=tail grip=0.35 efficiency=85%
    takeup at=bend plate=25kg
    condition warm friction=70%
    """
  expect run_on(text) == CommandResult {
    stdout: """
      Best layout
        Drive west      at head
        Drive east      at snub
        Drive aid       at tail
        Take-up         at bend
        Counterweight   24 plates, 600.0 kg with the carriage
        Governing case  sag before head, braking, bags on brow>head (warm)
        At most         41 plates, for strength at brow, starting, full (usual)

      Without power, trusting 50% of the friction
        WARNING: the belt runs backward. It takes a backstop or brake of 2164 N to hold it.
          Worst loading: bags on tail>brow (warm)
          Each drive needs its own: 1237 N for west, 619 N for east, 310 N for aid
        WARNING: the belt runs forward. It takes a brake of 1498 N to hold it.
          Worst loading: bags on brow>head (warm)
          Each drive needs its own: 856 N for west, 428 N for east, 214 N for aid

      Lightest counterweight for each layout
        Drive at        Take-up at  Plates  Mass kg  Peak N  Governing case
        head,snub,tail  bend            24    600.0    5913  sag before head, braking, bags on brow>head (warm)

      Plates for each condition alone, in the first layout
        Condition  Grip needs  Sag needs  Strength allows
        usual              15         23               41
        warm               17         24               41

      Motor power, the most under any loading
        Drive  Running kW  Starting kW  Holding back kW  Braking force N
        west         2.07         2.30             0.73              900
        east         1.04         1.15             0.37              450
        aid          0.52         0.58             0.18              225

      Pulley loads in the best layout, the most under any loading
        Pulley  Load N  Entering N  Leaving N  While
        tail      5783        2805       2979  starting (usual)
        head      9001        5505       3629  starting (usual)
        snub      6252        3585       2667  starting (usual)
        bend      5884        2942       2942  running (usual)

      Load cases, with the force in N that the drives give together (usual)
        Case  Running  Starting  Braking  Without power  Loading
        A         446       616      276  stays          empty
        B        1546      2010     1082  RUNS BACKWARD  full
        C        3085      3423     2747  RUNS BACKWARD  bags on tail>brow
        D       -1093      -797    -1389  RUNS FORWARD   bags on brow>head

      Load cases, with the force in N that the drives give together (warm)
        Case  Running  Starting  Braking  Without power  Loading
        A         312       482      142  stays          empty
        B        1288      1752      824  RUNS BACKWARD  full
        C        2880      3218     2542  RUNS BACKWARD  bags on tail>brow
        D       -1280      -984    -1576  RUNS FORWARD   bags on brow>head

      """,
  }
}

test "a slider bed doesn't take the belt line's rollers, which would hide its warning"
    with scenarios {
  text = """
    belt speed=1m/s mass=5kg/m strength=20kN start=3s brake=3s friction=0.03 rollers=8kg/m spacing=1m
    pulley foot wrap=180deg
    pulley top wrap=180deg
    run foot top length=20m rise=4m bags=35kg/m friction=0.3 spacing=0m
    run top foot length=20m rise=-4m rollers=3kg/m
    drive main at=top grip=0.35 efficiency=80%
    takeup at=foot plate=20kg
    """
  expect run_on(text) == CommandResult {
    stdout: """
      Best layout
        Drive main      at top
        Take-up         at foot
        Counterweight   20 plates, 400.0 kg with the carriage
        Governing case  grip at top, starting, full
        At most         161 plates, for strength at top, starting, full

      Without power, trusting 50% of the friction
        WARNING: the belt runs backward. It takes a backstop or brake of 197 N to hold it.
          Worst loading: full
        No loading runs forward.

      Lightest counterweight for each layout
        Drive at  Take-up at  Plates  Mass kg  Peak N  Governing case
        top       foot            20    400.0    6103  grip at top, starting, full

      Motor power, the most under any loading
        Drive  Running kW  Starting kW  Holding back kW  Braking force N
        main         4.66         5.06             0.00                0

      Pulley loads in the best layout, the most under any loading
        Pulley  Load N  Entering N  Leaving N  While
        foot      3923        1961       1961  running
        top       8161        6103       2058  starting

      Load cases, with the force in N that the drives give together
        Case  Running  Starting  Braking  Without power  Loading
        A         335       421      248  stays          empty
        B        3725      4045     3405  RUNS BACKWARD  full

      """,
  }
}

test "a slider bed needs no rollers on either line, but keeps those that it's given"
    with scenarios {
  text = """
    belt speed=1m/s mass=4kg/m strength=20kN start=3s brake=3s friction=0.3 spacing=0m
    pulley tail wrap=180deg
    pulley head wrap=180deg
    run tail foot length=4m bags=30kg/m
    run foot head length=6m rise=1m bags=30kg/m rollers=2kg/m
    run head tail length=20m rise=-1m friction=0.03 rollers=3kg/m spacing=1m
    drive main at=head grip=0.35 efficiency=80%
    takeup at=tail plate=20kg
    """
  expect run_on(text) == CommandResult {
    stdout: """
      Best layout
        Drive main      at head
        Take-up         at tail
        Counterweight   9 plates, 180.0 kg with the carriage
        Governing case  grip at head, starting, full
        At most         188 plates, for strength at head, starting, full

      Without power, trusting 50% of the friction
        No loading runs backward.
        No loading runs forward.

      Lightest counterweight for each layout
        Drive at  Take-up at  Plates  Mass kg  Peak N  Governing case
        head      tail             9    180.0    2361  grip at head, starting, full

      Motor power, the most under any loading
        Drive  Running kW  Starting kW  Holding back kW  Braking force N
        main         1.70         1.91             0.00                0

      Pulley loads in the best layout, the most under any loading
        Pulley  Load N  Entering N  Leaving N  While
        tail      1765         883        883  running
        head      3195        2361        834  starting

      Load cases, with the force in N that the drives give together
        Case  Running  Starting  Braking  Without power  Loading
        A         193       257      129  stays          empty
        B        1363      1527     1199  stays          full
        C        1010      1134      886  stays          bags on foot>head

      """,
  }
}

test "a loop whose lengths can't meet is refused, with the long run's line" with scenarios {
  text = """
    belt speed=2m/s mass=10kg/m strength=30kN start=4s brake=2s friction=0.05 rollers=5kg/m spacing=1m
    pulley tail wrap=180deg
    pulley head wrap=180deg
    run tail head length=25m bags=40kg/m
    run head tail length=250m
    drive main at=head grip=0.35 efficiency=80%
    takeup at=tail plate=20kg
    """
  expect run_on(text) == CommandResult {
    exit_code: 2,
    stderr: "belt: line 5: the belt isn't one closed loop: this run is 250m long, which is more than twice the 25m of all the others together\n",
  }
}

test "of two layouts whose peaks differ only by rounding, the take-up's first choice is best"
    with scenarios {
  text = """
    belt speed=1m/s mass=10kg/m strength=20kN start=4s brake=4s friction=0.03 rollers=5kg/m spacing=1m
    pulley east wrap=180deg
    pulley west wrap=180deg
    run east west length=30m bags=30kg/m
    run west mid length=15m bags=30kg/m
    run mid east length=15m bags=30kg/m
    drive main at=east,west grip=0.35 efficiency=80%
    takeup at=east,west plate=20kg
    """
  expect run_on(text) == CommandResult {
    stdout: """
      Best layout
        Drive main      at west
        Take-up         at east
        Counterweight   33 plates, 660.0 kg with the carriage
        Governing case  sag after west, starting, bags on west>east
        At most         196 plates, for strength at west, starting, bags on east>west

      Without power, trusting 50% of the friction
        No loading runs backward.
        No loading runs forward.

      Lightest counterweight for each layout
        Drive at  Take-up at  Plates  Mass kg  Peak N  Governing case
        west      east            33    660.0    3971  sag after west, starting, bags on west>east
        east      west            33    660.0    3971  sag after east, starting, bags on east>west

      Motor power, the most under any loading
        Drive  Running kW  Starting kW  Holding back kW  Braking force N
        main         0.99         1.84             0.00                0

      Pulley loads in the best layout, the most under any loading
        Pulley  Load N  Entering N  Leaving N  While
        east      6472        3236       3236  running
        west      6962        3971       2991  starting

      Load cases, with the force in N that the drives give together
        Case  Running  Starting  Braking  Without power  Loading
        A         265       490       40  stays          empty
        B         794      1469      119  stays          full
        C         530       980       80  stays          bags on west>east
        D         530       980       80  stays          bags on east>west

      """,
  }
}

// Changes one byte of a description, or cuts it short.
test "damaged input is either refused or answered" (position: u16, new_byte: u8?) {
  var input = copy each(ramp, wet_chute).bytes
  index = Int(position) % input.size
  if new_byte is some(byte) { input[index] = byte } else { input.truncate(index) }
  conveyor = description.parse(input.utf8() else return) catch _ { return }
  designs = layouts.compare(conveyor) catch _ { return }
  expect report.write(conveyor, designs, true).contains("Load cases")
}

test "each number can be at either end of its range" (is_high: [Bool; 24], is_steep: Bool) {
  var values = Map<Quantity, Text>()
  for quantity in Quantity.all {
    amount = if is_high[Int(quantity)] { quantity.high } else { quantity.low }
    values[quantity] = "{quantity.key}={amount}{quantity.unit}"
  }

  rise = if not is_steep { "0" } else if is_high[Int(Quantity.length)] { "100000" } else { "0.001" }
  run = settings(values, [:length, :bags, :friction, :rollers, :spacing])
  pulley = settings(values, [:wrap, :drag, :pulley_mass])

  // A condition can only scale a number away from the end of its range that it's at.
  friction = if is_high[Int(Quantity.friction)] or is_high[Int(Quantity.drag)] { 1 } else { 1000 }
  grip = if is_high[Int(Quantity.grip)] { 1 } else { 1000 }
  condition = each("", "condition far friction={friction}% grip={grip}%")
  conveyor = description.parse("""
    belt {settings(values, [:speed, :belt_mass, :strength, :sag, :start, :brake, :hold])}
    pulley a {pulley}
    pulley b {pulley}
    run a b {run} rise={rise}m
    run b a {run} rise=-{rise}m
    drive main at=a,b {settings(values, [:grip, :efficiency, :share])}
    takeup at=a,b {settings(values, [:plate, :carriage, :spare])}
    {condition}
    """)
  text = report.write(conveyor, layouts.compare(conveyor), true)
  expect not text.contains("NaN") and not text.contains("Infinity")
}

fn settings(values: Map<Quantity, Text>, wanted: [Quantity]) -> Text {
  wanted.map(quantity => values.get(quantity) else panic("every quantity has a value")).join(" ")
}
