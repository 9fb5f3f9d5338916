// What the command says when it's asked for spare plates.
import server/scenarios { CommandResult }
import ../main { run_on, saved_report }
import ../samples { frosty, gentle_chute, level, mornings, ramp, terminal, with_spare }

test "spares change what to hang and the pulley loads, and nothing else" with scenarios {
  lightest = "  Counterweight   32 plates, 860.0 kg with the carriage\n"
  to_hang = "  To hang         34 plates, 910.0 kg with the carriage (2 spare)\n"
  loads_without = """
      tail     10829        5363       5466  starting
      head     18863       14628       4441  starting
      high      9362        4643       4719  braking
      low       8434        4172       4262  running
    """
  loads_with = """
      tail     11320        5608       5711  starting
      head     19344       14873       4687  starting
      high      9852        4888       4965  braking
      low       8924        4417       4507  running
    """
  expected = saved_report("terminal")
    .replace(lightest, lightest + to_hang)
    .replace(loads_without, loads_with)
  expect expected.contains(to_hang) and expected.contains(loads_with)
  expect run_on(with_spare(terminal, 2)) == CommandResult { stdout: expected }
}

// Its take-up has less than half a turn of wrap, and plates that aren't whole kilograms.
const chute_with_spares: Text =
  with_spare(gentle_chute.replace("180deg", "150deg").replace("plate=10kg", "plate=12.5kg"), 3)

// Each strand holds 325 kg / (2 sin 75deg), which is 1650 N.
test "the tensions are for the plates to hang" with scenarios {
  result = run_on(chute_with_spares, "- --tensions")
  expect result.stdout.contains("To hang         26 plates, 325.0 kg with the carriage (3 spare)\n")
  expect result.stdout.contains("""
    Tension in N around the best layout, running
      Point             A     B
      leaving top    1650  1650
    """)
  expect result == CommandResult { stdout: saved_report("chute_with_spares") }
}

test "spares make no difference if no layout works" with scenarios {
  result = run_on(chute_with_spares.replace("20kN", "6kN").replace("0.35", "0.05"))
  expect result.stdout.starts_with("No layout works.\n") and not result.stdout.contains("spare")
  expect result == CommandResult { exit_code: 1, stdout: saved_report("chute_too_weak") }
}

test "each condition's own plates have no spares" with scenarios {
  result = run_on(with_spare(frosty, 4))
  expect result.stdout.contains("""
      Counterweight   31 plates, 660.0 kg with the carriage
      To hang         35 plates, 740.0 kg with the carriage (4 spare)
    """)
  expect result.stdout.contains("""
    Plates for each condition alone, in the first layout
      Condition  Grip needs  Sag needs  Strength allows
      usual              10         31              257
      frost              25         31              246
    """)
  expect result == CommandResult { stdout: saved_report("frosty_with_spares") }
}

test "a spare can go on a bare carriage" with scenarios {
  result = run_on(with_spare(level.replace("3kN", "8kN"), 1))
  expect result.stdout.contains("""
      Counterweight   0 plates, 200.0 kg with the carriage
      To hang         1 plate, 210.0 kg with the carriage (1 spare)
    """)
  expect result == CommandResult { stdout: saved_report("level_with_spare") }
}

test "spare=0 is the same as no spare" with scenarios {
  text = level.replace("3kN", "8kN")
  result = run_on(each(text, with_spare(text, 0)))
  expect not result.stdout.contains("To hang")
  expect result == CommandResult { stdout: saved_report("level") }
}

// The example needs 32 plates, and its strength allows 43.
test "spares that would break the belt are left off, and the report says so" with scenarios {
  all_fit = run_on(with_spare(terminal, 11), "- --tensions")
  line = "  To hang         43 plates, 1135.0 kg with the carriage (11 spare)\n"
  expect all_fit.stdout.contains(line + "  Governing case")

  wanted = each(12, 100)
  reason = "but not the {wanted} spare that you asked for, which is too much for strength"
  expect run_on(with_spare(terminal, wanted), "- --tensions")
    == CommandResult { stdout: all_fit.stdout.replace(line, "{line}{" ".repeat(18)}{reason}\n") }
}

test "the condition that allows the fewest plates limits the spares" with scenarios {
  expect run_on(with_spare(mornings, 3)).stdout.contains("""
      To hang         40 plates, 1060.0 kg with the carriage (2 spare)
                      but not the 3 spare that you asked for, which is too much for strength
    """)
}

test "the pulley loads are for the spares that every condition has room for" with scenarios {
  text = """
    belt speed=1.5m/s mass=8kg/m strength=7.5kN start=4s brake=3s friction=0.03 rollers=5kg/m spacing=0.8m
    pulley tail wrap=180deg
    pulley head wrap=200deg drag=120N mass=50kg
    run tail head length=40m rise=5m bags=35kg/m
    run head tail length=40m rise=-5m rollers=2kg/m spacing=2m
    drive main at=head grip=0.35 efficiency=85%
    takeup at=tail plate=25kg carriage=40kg spare=20
    condition cold friction=140%
    """
  result = run_on(text)
  expect result.stdout.contains("""
      To hang         30 plates, 790.0 kg with the carriage (14 spare)
                      but not the 20 spare that you asked for, which is too much for strength
      Governing case  sag after tail, running, full (usual)
      At most         30 plates, for strength at head, starting, full (cold)
    """)
  expect result.stdout.contains("""
    Pulley loads in the best layout, the most under any loading
      Pulley  Load N  Entering N  Leaving N  While
      tail      7747        3874       3874  running (usual)
      head     11282        7487       3952  starting (cold)
    """)
  expect result == CommandResult { stdout: saved_report("cold_with_spares") }
}

test "a layout that has no room for a spare still works" with scenarios {
  tight = ramp.replace("20kN", "7.955kN")
  result = run_on(with_spare(tight, 1), "- --tensions")
  lines = """
      To hang         30 plates, 630.0 kg with the carriage (0 spare)
                      but not the 1 spare that you asked for, which is too much for strength

    """
  expect result.exit_code == 0 and result.stdout.contains(lines)
  expect result.stdout.replace(lines, "") == run_on(tight, "- --tensions").stdout
}

test "a bad spare is refused with its line's number" with scenarios {
  (spare, message) = each(
    ("1.5", "spare has to be a whole number"),
    ("101", "spare has to be from 0 to 100, with at most 6 decimals, and not '101'"),
  )
  expect run_on(level.replace("3kN", "8kN") + " spare={spare}\n")
    == CommandResult { exit_code: 2, stderr: "belt: line 7: {message}\n" }
}
