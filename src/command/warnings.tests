// What the command says of a belt that would run without power.
import server/scenarios { CommandResult }
import ../main { run_on, saved_report }
import ../samples { chute, descent, ramp }

// The bags lift 280 g, and their friction is 48 g. The rest of the loop has 36.5 g and 200 N.
test "a loading that runs backward is flagged, even if no layout works" with scenarios {
  expect run_on(ramp.replace("20kN", each("20kN", "1kN"))).stdout.contains("""
    Without power, trusting 50% of the friction
      WARNING: the belt runs backward. It takes a backstop or brake of 2232 N to hold it.
        Worst loading: full
      No loading runs forward.
    """)
}

test "the ramp's bags run forward on a descent, with the same force" with scenarios {
  report = run_on(descent).stdout
  expect report.contains("""
      No loading runs backward.
      WARNING: the belt runs forward. It takes a brake of 2232 N to hold it.
        Worst loading: full

    """)
  expect report.contains("RUNS FORWARD   full\n")
}

test "hold says how much of the friction is trusted" with scenarios {
  expect run_on(ramp.replace("brake=", "hold=100% brake=")).stdout.contains("brake of 1718 N")
}

test "the report gives hold as it is, with no trailing zeros" with scenarios {
  (given, shown) = each(
    ("99.5", "99.5"),
    ("12.5", "12.5"),
    ("50.0", "50"),
    ("100", "100"),
    ("0", "0"),
    ("0.000001", "0.000001"),
  )
  expect run_on(chute.replace("brake=", "hold={given}% brake=")).stdout
    .contains("Without power, trusting {shown}% of the friction\n")
}

// The bags on the lift weigh 4.05 kg, and half of the friction is 0.03 * 9 kg/m * 30 m / 2.
test "a belt that its friction exactly holds isn't flagged" with scenarios {
  report = run_on("""
    belt speed=1m/s mass=9kg/m strength=20kN start=10s brake=10s friction=0.03 rollers=0kg/m spacing=1m
    pulley a wrap=180deg
    pulley b wrap=180deg
    run a b length=1m rise=1m bags=4.05kg/m
    run b c length=10m
    run c d length=1m rise=-1m
    run d a length=20m
    drive main at=b grip=0.35 efficiency=80%
    takeup at=a plate=20kg
    """).stdout
  expect report.contains("  No loading runs backward.\n")
  expect not report.contains("RUNS")
}

test "a frictionless belt with no bags isn't moved by its own weight" with scenarios {
  text = ramp
    .replace("bags=40kg/m", "")
    .replace("brake=", "hold=0% brake=")
    .replace(
      "run head tail length=25m rise=-7m",
      "run head x length=9m rise=-3.00005m\nrun x tail length=9m rise=-3.99995m",
    )
  expect run_on(text).stdout.contains("  No loading runs backward.\n  No loading runs forward.\n")
  expect not run_on(text).stdout.contains("RUNS")
}

test "with two drives, a warning gives each its own force" with scenarios {
  text = """
    belt speed=1m/s mass=3kg/m strength=30kN start=5s brake=5s friction=0.03 rollers=3kg/m spacing=0.25m
    pulley tail wrap=180deg
    pulley head wrap=180deg
    pulley mid wrap=180deg
    run tail head length=25m rise=8m bags=40kg/m
    run head mid length=12.5m rise=-4m
    run mid tail length=12.5m rise=-4m
    drive one at=head grip=0.35 efficiency=80%
    drive two at=mid grip=0.35 efficiency=80%
    takeup at=tail plate=20kg
    """
  result = run_on(text)
  expect result.stdout.contains("""
      WARNING: the belt runs backward. It takes a backstop or brake of 2956 N to hold it.
        Worst loading: full
        Each drive needs its own: 1478 N for one, 1478 N for two
    """)
  expect result == CommandResult { stdout: saved_report("two_drives") }
}

test "each drive's force is its share of the printed one, rounded up, in both directions"
    with scenarios {
  text = """
    belt speed=1m/s mass=6kg/m strength=8kN start=5s brake=5s friction=0.03 rollers=4kg/m spacing=0.5m
    pulley tail wrap=180deg drag=60N
    pulley head wrap=200deg drag=80N
    pulley snub wrap=180deg drag=60N
    pulley bend wrap=180deg
    run tail brow length=24m rise=7m bags=35kg/m
    run brow head length=18m rise=-5m bags=35kg/m
    run head snub length=3m rise=-1m
    run snub bend length=20m rise=3m
    run bend tail length=20m rise=-4m
    drive west at=head grip=0.35 efficiency=85% share=4
    drive east at=snub grip=0.35 efficiency=85% share=2
    drive aid at=tail grip=0.35 efficiency=85%
    takeup at=bend plate=25kg
    condition warm friction=70%
    """
  result = run_on(text)
  expect result.stdout.contains("""
      WARNING: the belt runs backward. It takes a backstop or brake of 2164 N to hold it.
        Worst loading: bags on tail>brow (warm)
        Each drive needs its own: 1237 N for west, 619 N for east, 310 N for aid
      WARNING: the belt runs forward. It takes a brake of 1498 N to hold it.
        Worst loading: bags on brow>head (warm)
        Each drive needs its own: 856 N for west, 428 N for east, 214 N for aid
    """)
  expect result == CommandResult { stdout: saved_report("three_drives") }
}

test "a slider bed doesn't take the belt line's rollers, which would hide its warning"
    with scenarios {
  text = """
    belt speed=1m/s mass=5kg/m strength=20kN start=3s brake=3s friction=0.03 rollers=8kg/m spacing=1m
    pulley foot wrap=180deg
    pulley top wrap=180deg
    run foot top length=20m rise=4m bags=35kg/m friction=0.3 spacing=0m
    run top foot length=20m rise=-4m rollers=3kg/m
    drive main at=top grip=0.35 efficiency=80%
    takeup at=foot plate=20kg
    """
  result = run_on(text)
  expect result.stdout.contains("""
      WARNING: the belt runs backward. It takes a backstop or brake of 197 N to hold it.
        Worst loading: full
    """)
  expect result == CommandResult { stdout: saved_report("slider_bed_climb") }
}
