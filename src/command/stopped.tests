// What the command says of a stopped belt, which has to grip its drives.
import server/scenarios { CommandResult }
import ../main { run_on, saved_report }
import ../samples { chute }

// Stopped and full, the belt enters the foot 2256 N below the pull and leaves it 733 N below. It
// grips if those are at most 3.003 to 1, which takes a pull of 3016 N, or 30.8 plates. The other
// figures are those of a moving belt with 31 plates.
test "the plates are enough for the brake to hold a stopped belt" with scenarios {
  result = run_on(chute, "- --tensions")
  expect result.stdout.contains("""
      Counterweight   31 plates, 620.0 kg with the carriage
      Governing case  grip at foot holding back, stopped, full
    """)
  expect result == CommandResult { stdout: saved_report("chute") }
}

test "no layout works if the plates that hold the stopped belt would break it" with scenarios {
  result = run_on(chute.replace("20kN", "2.5kN"))
  expect result.exit_code == 1
  expect result.stdout.starts_with("No layout works.\n")
  expect result.stdout.contains("""
    Lightest counterweight for each layout
      Drive at  Take-up at  Plates  Mass kg  Peak N  Governing case
      foot      top           none        -       -  needs 31 plates for grip at foot holding back, stopped, full
                                                     but over 25 plates is too much for strength at top, running, full
    """)
}

test "a stopped belt can change which layout is best" with scenarios {
  report = run_on("""
    belt speed=1m/s mass=10kg/m strength=20kN start=5s brake=5s
    pulley top wrap=180deg drag=40N
    pulley foot wrap=210deg drag=60N
    pulley bend wrap=180deg drag=50N
    run top foot length=25m rise=-6m bags=40kg/m friction=0.25 rollers=0kg/m spacing=0m
    run foot bend length=10m rise=2m friction=0.03 rollers=3kg/m spacing=0.5m
    run bend top length=16m rise=4m friction=0.03 rollers=3kg/m spacing=0.5m
    drive main at=top,foot grip=0.35 efficiency=80%
    takeup at=bend plate=10kg
    """).stdout
  expect report.contains("""
    Lightest counterweight for each layout
      Drive at  Take-up at  Plates  Mass kg  Peak N  Governing case
      top       bend            25    250.0    1744  grip at top, starting, full
      foot      bend            27    270.0    2165  grip at foot holding back, stopped, full
    """)
}

test "drives hold a stopped belt against running backward by their shares" with scenarios {
  report = run_on("""
    belt speed=1.5m/s mass=14kg/m strength=20kN start=20s brake=20s friction=0.1 rollers=0kg/m spacing=0m hold=30%
    pulley tail wrap=180deg drag=150N
    pulley head wrap=270deg
    pulley bend wrap=180deg
    run tail head length=50m rise=13m bags=35kg/m
    run head bend length=68m rise=-7m
    run bend tail length=51m rise=-6m friction=0.2 rollers=5kg/m
    drive small at=tail grip=0.5 efficiency=80%
    drive large at=head grip=0.35 efficiency=80% share=3
    takeup at=bend plate=10kg
    """).stdout
  expect report.starts_with("""
    Best layout
      Drive small     at tail
      Drive large     at head
      Take-up         at bend
      Counterweight   49 plates, 490.0 kg with the carriage
      Governing case  grip at tail, stopped, full
      At most         254 plates, for strength at head, starting, full

    Without power, trusting 30% of the friction
      WARNING: the belt runs backward. It takes a backstop or brake of 2876 N to hold it.
        Worst loading: full
        Each drive needs its own: 719 N for small, 2157 N for large
      No loading runs forward.
    """)
}

test "a stopped belt isn't checked for sag" with scenarios {
  report = run_on("""
    belt speed=1m/s mass=10kg/m strength=20kN start=20s brake=20s friction=0.1 rollers=3kg/m spacing=1m hold=12.5%
    pulley top wrap=180deg drag=40N
    pulley foot wrap=200deg drag=60N
    run top foot length=25m rise=-7m bags=40kg/m
    run foot top length=25m rise=7m friction=0.03
    drive main at=foot grip=0.35 efficiency=80%
    takeup at=top plate=20kg carriage=30kg
    """).stdout
  expect report.starts_with("""
    Best layout
      Drive main      at foot
      Take-up         at top
      Counterweight   53 plates, 1090.0 kg with the carriage
      Governing case  sag before foot, braking, full
      At most         202 plates, for strength at top, running, full
    """)
}

test "a stopped belt needs no more plates if enough of its friction is trusted" with scenarios {
  expect run_on(chute.replace("brake=", "hold=99.5% brake=")).stdout.starts_with("""
    Best layout
      Drive main      at foot
      Take-up         at top
      Counterweight   17 plates, 340.0 kg with the carriage
      Governing case  grip at foot holding back, braking, full
      At most         203 plates, for strength at top, running, full
    """)
}

test "a stopped belt has to grip a drive whose own drag is all that holds it" with scenarios {
  text = """
    belt speed=0.5m/s mass=3kg/m strength=20kN start=2s brake=2s
    pulley top wrap=180deg
    pulley foot wrap=180deg drag=300N
    run top foot length=4m rise=-1m bags=30kg/m friction=0.25 rollers=0kg/m spacing=0m
    run foot top length=4m rise=1m friction=0.03 rollers=3kg/m spacing=0.5m
    drive main at=foot grip=0.25 efficiency=80%
    takeup at=top plate=10kg
    """
  result = run_on(text)
  expect result.stdout.contains("""
      Counterweight   6 plates, 60.0 kg with the carriage
      Governing case  grip at foot holding back, stopped, full
    """)
  expect result.stdout.contains("""
    Without power, trusting 50% of the friction
      No loading runs backward.
      No loading runs forward.
    """)
  expect result == CommandResult { stdout: saved_report("held_by_drag") }
}

test "a belt that its drive's drag holds is checked at rest by layout and by condition"
    with scenarios {
  text = """
    belt speed=0.5m/s mass=3kg/m strength=20kN start=2s brake=2s
    pulley top wrap=180deg
    pulley foot wrap=180deg drag=400N
    pulley bend wrap=180deg
    run top foot length=4m rise=-1m bags=30kg/m friction=0.25 rollers=0kg/m spacing=0m
    run foot bend length=1m friction=0.03 rollers=3kg/m spacing=0.25m
    run bend top length=3m rise=1m friction=0.03 rollers=3kg/m spacing=0.25m
    drive main at=foot,bend grip=0.25 efficiency=80%
    takeup at=top plate=5kg spare=1
    condition warm friction=80%
    """
  result = run_on(text)
  expect result.stdout.contains("""
      WARNING: the belt runs forward. It takes a brake of 7 N to hold it.
        Worst loading: full (warm)
    """)
  expect result.stdout.contains("""
    Lightest counterweight for each layout
      Drive at  Take-up at  Plates  Mass kg  Peak N  Governing case
      foot      top             14     70.0     366  grip at foot holding back, stopped, full (warm)
      bend      top             18     90.0     867  grip at bend, starting, full (usual)
    """)
  expect result.stdout.contains("""
    Plates for each condition alone, in the first layout
      Condition  Grip needs  Sag needs  Strength allows
      usual              12          4              814
      warm               14          5              815
    """)
  expect result == CommandResult { stdout: saved_report("held_by_drag_or_brake") }
}
