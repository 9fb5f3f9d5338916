// What the command says of a belt that has condition lines.
import server/scenarios { CommandResult }
import ../main { run_on, saved_report }
import ../samples { frosty, level, mornings, terminal, wet_chute }

test "the plates suit every condition, and each limit names its own" with scenarios {
  expect run_on(mornings).stdout.starts_with("""
    Best layout
      Drive main      at head
      Take-up         at low
      Counterweight   38 plates, 1010.0 kg with the carriage
      Governing case  grip at head, starting, bags on tail>brow and dip>head (wet)
      At most         40 plates, for strength at head, starting, bags on tail>brow and dip>head (cold)
    """)
}

test "a condition that slides is warned of and checked at rest, even if no other is"
    with scenarios {
  result = run_on(wet_chute, "- --tensions")
  expect result.stdout.contains("""
      Counterweight   31 plates, 310.0 kg with the carriage
      Governing case  grip at foot holding back, stopped, full (wet)
    """)
  expect result.stdout.contains("""
      WARNING: the belt runs forward. It takes a brake of 538 N to hold it.
        Worst loading: full (wet)
    """)
  expect result == CommandResult { stdout: saved_report("wet_chute") }
}

test "the load cases, and then the tensions, are given for each condition in turn" with scenarios {
  report = run_on(wet_chute, "- --tensions").stdout
  headings = report.split_text("\n\n").map(section => section.lines()[0] + "")
  expect headings.last_items(8).join("\n") == """
    Load cases, with the force in N that the drives give together (usual)
    Load cases, with the force in N that the drives give together (wet)
    Tension in N around the best layout, running (usual)
    Tension in N around the best layout, starting (usual)
    Tension in N around the best layout, braking (usual)
    Tension in N around the best layout, running (wet)
    Tension in N around the best layout, starting (wet)
    Tension in N around the best layout, braking (wet)
    """
}

test "no layout works if one condition needs more plates than another allows" with scenarios {
  text = terminal.replace("at=head,tail,low", "at=head").replace("at=high,low,tail", "at=low")
    + "condition winter friction=130%\ncondition summer friction=70%\n"
  result = run_on(text)
  expect result.stdout.contains(
    "head      low           none        -       -  needs 38 plates for sag before dip, braking, bags on tail>foot and bridge>dip (summer)\n"
  )
  expect result.stdout.contains(
    "but over 36 plates is too much for strength at head, starting, bags on tail>brow and dip>head (winter)\n"
  )
  expect result.stdout.contains("""
    Plates for each condition alone, in the first layout
      Condition  Grip needs  Sag needs  Strength allows
      usual              31         32               43
      winter             35         28               36
      summer             34         38               49
    """)
  expect result == CommandResult { exit_code: 1, stdout: saved_report("winter_and_summer") }
}

test "a condition that only ties with the usual one isn't named" with scenarios {
  result = run_on(frosty + "\ncondition same")
  expect result.stdout.contains("Governing case  sag after tail, running, full (usual)\n")
  expect result.stdout.contains("Worst loading: full (usual)\n")
  expect result.stdout.contains("""
    Plates for each condition alone, in the first layout
      Condition  Grip needs  Sag needs  Strength allows
      usual              10         31              257
      frost              25         31              246
      same               10         31              257
    """)
  expect result == CommandResult { stdout: saved_report("frosty_and_same") }
}

test "a condition alone needs no fewer than 0 plates, and may allow none" with scenarios {
  result = run_on(level + "\ncondition seized friction=400% grip=200%")
  expect result.stdout.contains("""
    Plates for each condition alone, in the first layout
      Condition  Grip needs  Sag needs  Strength allows
      usual               0          0               24
      seized              0          0             none
    """)
  expect result == CommandResult { exit_code: 1, stdout: saved_report("seized") }
}

test "a bad condition is refused with its line's number" with scenarios {
  (lines, message) = each(
    (
      "condition dry grip=120%\ncondition sticky grip=200.1%\n",
      "line 9: this condition takes the grip of the drive main out of its range, from 0.01 to 1",
    ),
    (
      "condition usual friction=90%\n",
      "line 8: a condition can't be named usual, which is the belt as it's described",
    ),
    (
      "condition cold friction=130%\n# and again\ncondition cold grip=80%\n",
      "line 10: there's already a condition named cold",
    ),
  )
  expect run_on(level + "\n" + lines) == CommandResult { exit_code: 2, stderr: "belt: {message}\n" }
}
