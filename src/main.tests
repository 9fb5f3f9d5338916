// Runs the real main on a simulated machine. The tests here are of what it reads and what it
// refuses, and those in command/ are of its reports.
import server/scenarios { CommandResult, run_command, write_file }
import ./samples { chute, ramp }

pub fn run_on(input: Str, arguments: Str = "-") -> CommandResult {
  var result = CommandResult {}
  scenarios.run(main, autostart: false, () => { result = run_command(arguments, input: input) })
  result
}

const reports = embed "../test/reports/"

// A whole report, from test/reports. A test first shows the lines that it's about, and then
// compares all that was printed with one of these.
pub fn saved_report(name: Str) -> Text {
  (_, bytes) = reports.first_where(file => file.0 == "{name}.report") else panic("no {name}.report")
  bytes.utf8() else panic("{name}.report isn't text")
}

test "a file that was saved on Windows is read, with its tabs and comments" with scenarios {
  text = """
    # Saved on Windows

    belt speed=1m/s mass=6kg/m strength=12kN start=3s brake=2s friction=0.04 rollers=4kg/m spacing=0.6m
    pulley tail wrap=180deg
    pulley\thead\twrap=190deg drag=80N mass=30kg
    run tail brow length=18m rise=3m bags=30kg/m
    run brow head length=12m rise=-1m bags=30kg/m
    run head tail length=30m rise=-2m spacing=1.5m
    drive main at=head grip=0.35 efficiency=80%
    takeup at=tail plate=10kg# no carriage
    """
  scenarios.run(main, autostart: false, () => {
    write_file("hump.belt", "\u{feff}" + (text + "\n").replace("\n", "\r\n"))
    expect run_command("-t hump.belt") == CommandResult { stdout: saved_report("from_windows") }
  })
}

test "bad input prints no report, and exits with 2" with scenarios {
  expect run_on(ramp.replace("run head tail", "run head tial")) == CommandResult {
    exit_code: 2,
    stderr: "belt: line 5: the belt isn't one closed loop: no run leaves tial\n",
  }
}

test "a mistake that isn't on one line is refused with no line's number" with scenarios {
  (input, message) = each(
    (
      ramp.replace("takeup", "#"),
      "there has to be exactly one tensioning device (a takeup line), but there's none",
    ),
    (
      ramp.replace("-7m", "-6m"),
      "the belt isn't one closed loop: its rises add up to 1m, and not to 0m",
    ),
    (
      ramp.replace("-7m", "-6.5m"),
      "the belt isn't one closed loop: its rises add up to 0.5m, and not to 0m",
    ),
    (
      ramp.replace("head,tail", "head").replace("tail,head", "head"),
      "each drive and the take-up needs a pulley of its own, and their at= lists don't allow that",
    ),
  )
  expect run_on(input) == CommandResult { exit_code: 2, stderr: "belt: {message}\n" }
}

test "a second take-up is refused with its line's number" with scenarios {
  expect run_on(ramp + "\ntakeup at=head plate=5kg\n") == CommandResult {
    exit_code: 2,
    stderr: "belt: line 8: there has to be exactly one tensioning device (a takeup line), and line 7 has another\n",
  }
}

test "a carriage return that would hide a line in a comment is refused" with scenarios {
  expect run_on(chute + "\n# the old one\rtakeup at=foot plate=5kg\n") == CommandResult {
    exit_code: 2,
    stderr: "belt: line 8: a carriage return can only be at the end of a line\n",
  }
}

test "a missing file is refused" with scenarios {
  expect run_on("", "x")
    == CommandResult { exit_code: 2, stderr: "belt: \"x\": no such file or folder\n" }
}

test "a loop whose lengths can't meet is refused, with the long run's line" with scenarios {
  text = """
    belt speed=2m/s mass=10kg/m strength=30kN start=4s brake=2s friction=0.05 rollers=5kg/m spacing=1m
    pulley tail wrap=180deg
    pulley head wrap=180deg
    run tail head length=25m bags=40kg/m
    run head tail length=250m
    drive main at=head grip=0.35 efficiency=80%
    takeup at=tail plate=20kg
    """
  expect run_on(text) == CommandResult {
    exit_code: 2,
    stderr: "belt: line 5: the belt isn't one closed loop: this run is 250m long, which is more than twice the 25m of all the others together\n",
  }
}

test "any other mistake is reported ahead of lengths that can't meet" with scenarios {
  text = ramp.replace("25m rise=-7m", "250m rise=-7m").replace("plate=20kg ", "")
  expect run_on(text)
    == CommandResult { exit_code: 2, stderr: "belt: line 7: this takeup needs plate=\n" }
}
