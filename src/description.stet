// Reads the engineer's description of a conveyor. README.md gives the format.
import ./amount { Amount, float, plain }
import ./condition { Condition, usual }
import ./conveyor {
  Belt, Conveyor, Drive, Part, Place, Pulley, Run, TakeUp, is_closed_loop, lengths_can_meet,
  links_of, pulleys_lead_runs,
}
import ./route { Link }
import ./statement { Keyword, Problem, Quantity, Statement, begins_with, stays_in_range }
import ./tension { Share }

// That the result is one closed loop is claimed of every Conveyor.
pub fn parse(text: Str) -> Conveyor {
  claim if succeeds { count_lines(text, "takeup") == 1 }

  // No run is left off the loop.
  claim if succeeds { count_lines(text, "run") == links_of(result.parts).size }

  // Nor is a condition left out, and the usual one counts too.
  claim if succeeds { count_lines(text, "condition") + 1 == result.conditions.size }

  // No carriage return hides one line in another.
  claim if succeeds { has_plain_line_ends(text) }

  check_line_ends(text)
  var statements = List<Statement>()
  lines = text.trim_prefix("\u{feff}").lines()
  for index, line in lines {
    invariant statements.count(each => each.keyword == :takeup)
      == lines[..index].count(each => begins_with(each, "takeup"))
    invariant statements.count(each => each.keyword == :run)
      == lines[..index].count(each => begins_with(each, "run"))
    invariant statements.count(each => each.keyword == :condition)
      == lines[..index].count(each => begins_with(each, "condition"))

    if statement.parse(index + 1, line) is some(found) { statements.push(found) }
  }

  assemble(statements)
}

fn check_line_ends(text: [u8]) {
  claim succeeds == has_plain_line_ends(text)

  for at in 1..text.size {
    if text[at - 1] == '\r' and text[at] != '\n' {
      line = 1 + text[..at].count(byte => byte == '\n')
      fail Problem { line, message: "a carriage return can only be at the end of a line" }
    }
  }
}

// Whether each carriage return is the last thing on its line.
pub spec fn has_plain_line_ends(text: [u8]) -> Bool {
  every at in 1..text.size {
    if text[at - 1] == '\r' { text[at] == '\n' }
  }
}

pub spec fn count_lines(text: Str, keyword: Str) -> Int {
  text.trim_prefix("\u{feff}").lines().count(line => begins_with(line, keyword))
}

fn assemble(statements: [Statement]) -> Conveyor {
  claim if succeeds { statements.count(each => each.keyword == :takeup) == 1 }
  claim if succeeds {
    statements.count(each => each.keyword == :run) == links_of(result.parts).size
  }

  claim if succeeds {
    statements.count(each => each.keyword == :condition) + 1 == result.conditions.size
  }

  belt_line = the_only(statements, :belt, "belt line")
  take_up_line = the_only(statements, :takeup, "tensioning device (a takeup line)")
  Listing { parts, lines } =
    read_parts(belt_line, all_of(statements, :run), all_of(statements, :pulley))
  places = places_by_name(parts)
  drive_lines = all_of(statements, :drive)
  if drive_lines.is_empty() {
    fail Problem { line: none, message: "there has to be a drive line" }
  }

  check_names_differ(drive_lines)
  belt = read_belt(belt_line)
  drives = drive_lines.map(drive => read_drive(drive, places))
  take_up = TakeUp {
    places: read_places(take_up_line, places),
    plate: take_up_line.number(:plate),
    carriage: take_up_line.number(:carriage, 0),
    spare: Size(take_up_line.whole_number(:spare, 0)),
  }

  condition_lines = all_of(statements, :condition)
  check_names_differ(condition_lines)
  conditions = condition_lines.map(line => read_condition(line, parts, drives))

  // Lengths that can't meet only suggest a slip, and may blame the wrong line for it. So they're
  // checked last, and a description that has a plain mistake too is told of that one.
  check_lengths(parts, lines)
  Conveyor(belt, parts, drives, take_up, conditions)
}

fn places_by_name(parts: [Part]) -> Map<Text, Place> {
  claim every _, place in result { place.is_on(parts) }

  var places = Map<Text, Place>()
  for at, part in parts {
    if part is :pulley(pulley) { places[pulley.name] = Place { at, pulley } }
  }

  places
}

fn all_of(statements: [Statement], keyword: Keyword) -> List<Statement> {
  statements.filter(each => each.keyword == keyword)
}

fn the_only(statements: [Statement], keyword: Keyword, noun: Str) -> Statement {
  claim succeeds == (statements.count(each => each.keyword == keyword) == 1)

  match all_of(statements, keyword) {
    [] => fail Problem {
      line: none,
      message: "there has to be exactly one {noun}, but there's none",
    }
    [only] => only
    [first, second, ..] =>
      fail second.problem("there has to be exactly one {noun}, and line {first.line} has another")
  }
}

fn check_names_differ(statements: [Statement]) {
  var seen = Set<Text>()
  for each in statements {
    name = each.names[0]
    if seen.has(name) {
      fail each.problem("there's already a {each.keyword.name} named {name}")
    }

    seen.add(name)
  }
}

fn read_belt(belt: Statement) -> Belt {
  // The runs may not use these defaults, but a mistake in one is still a mistake.
  for quantity in [Quantity.friction, :rollers, :spacing] { _ = belt.amount(quantity, 0) }
  Belt {
    speed: belt.number(:speed),
    mass: belt.number(:belt_mass),
    strength: belt.number(:strength) * 1000.0,
    sag: belt.number(:sag, 2) / 100.0,
    start_time: belt.number(:start),
    brake_time: belt.number(:brake),
    hold_percent: belt.amount(:hold, 50),
  }
}

// The parts in the order of travel, and the number of each one's line.
data Listing { parts: List<Part>, lines: List<Int> }

fn read_parts(belt: Statement, runs: [Statement], pulleys: [Statement]) -> Listing {
  claim if succeeds {
    is_closed_loop(result.parts) and links_of(result.parts).size == runs.size
  }

  links = runs.map(run => Link { from: run.names[0], to: run.names[1], rise: run.amount(:rise, 0) })
  order = route.close(links) catch fault { fail explain(fault, runs) }

  check_names_differ(pulleys)
  points = Set.of(links.map(link => link.from))
  if pulleys.first_where(pulley => not points.has(pulley.names[0])) is some(stray) {
    fail stray.problem("no run passes the pulley {stray.names[0]}")
  }

  by_name = Map.of(pulleys, pulley => (pulley.names[0], pulley))
  var parts = List<Part>(), lines = List<Int>()
  for passed, at in order {
    invariant links_of(parts) == order[..passed].map(each => links[each])
    invariant pulleys_lead_runs(parts)

    if by_name.get(links[at].from) is some(pulley) {
      parts.push(:pulley(read_pulley(pulley)))
      lines.push(pulley.line)
    }

    parts.push(:run(read_run(runs[at], belt)))
    lines.push(runs[at].line)
  }

  Listing { parts, lines }
}

fn open_loop(line: Int?, reason: Str) -> Problem {
  Problem { line, message: "the belt isn't one closed loop: {reason}" }
}

fn explain(fault: route.Fault, runs: [Statement]) -> Problem {
  match fault {
    :no_links => open_loop(none, "there's no run line")
    :fork(at) => open_loop(runs[at].line, "another run also leaves {runs[at].names[0]}")
    :merge(at) => open_loop(runs[at].line, "another run also reaches {runs[at].names[1]}")
    :dead_end(at) => open_loop(runs[at].line, "no run leaves {runs[at].names[1]}")
    :apart(at) => open_loop(runs[at].line, "this run isn't on the loop through {runs[0].names[0]}")
    :gap(rise) => open_loop(none, "its rises add up to {plain(rise)}m, and not to 0m")
  }
}

fn check_lengths(parts: [Part], lines: [Int]) {
  claim succeeds == lengths_can_meet(parts)

  all = parts.sum(part => part.length())
  for at, part in parts {
    (own, others) = (part.length(), all - part.length())
    if own > others * 2 {
      fail open_loop(
        lines[at],
        "this run is {plain(own)}m long, which is more than twice the {plain(others)}m of all the others together",
      )
    }
  }
}

fn read_pulley(pulley: Statement) -> Pulley {
  Pulley {
    name: pulley.names[0],
    wrap: pulley.number(:wrap).to_radians(),
    drag: pulley.amount(:drag, 0),
    mass: pulley.number(:pulley_mass, 0),
  }
}

fn read_run(run: Statement, belt: Statement) -> Run {
  (length, rise) = (run.amount(:length), run.amount(:rise, 0))
  if rise.abs() > length {
    fail run.problem("a run can't rise or fall by more than its length")
  }

  Run {
    from: run.names[0],
    to: run.names[1],
    length,
    rise,
    bags: run.number(:bags, 0),
    friction: inherited(run, belt, :friction),
    rollers: float(read_rollers(run, belt)),
    spacing: float(inherited(run, belt, :spacing)),
  }
}

// A slider bed has no rollers, unless its own line gives them. A missing spacing isn't refused
// here, so that a run that lacks both is asked for them in the order of its settings.
fn read_rollers(run: Statement, belt: Statement) -> Amount {
  is_slider_bed = given(run, belt, :spacing) == 0
  if is_slider_bed { run.amount(:rollers, 0) } else { inherited(run, belt, :rollers) }
}

// A run's own setting, or else the belt line's. It's none if neither has one.
fn given(run: Statement, belt: Statement, quantity: Quantity) -> Amount? {
  if run.has(quantity) { return run.amount(quantity) }
  if belt.has(quantity) { return belt.amount(quantity) }
  none
}

// The same, for a setting that one of them has to have.
fn inherited(run: Statement, belt: Statement, quantity: Quantity) -> Amount {
  given(run, belt, quantity)
    else fail run.problem("this run needs {quantity.key}=, since the belt line has none")
}

fn read_drive(drive: Statement, places: Map<Text, Place>) -> Drive {
  claim if succeeds { are_among(result.places, places) }

  share = drive.whole_number(:share, 1)
  Drive {
    name: drive.names[0],
    places: read_places(drive, places),
    grip: drive.amount(:grip),
    efficiency: drive.number(:efficiency) / 100.0,
    share: Share(share),
  }
}

fn read_condition(line: Statement, parts: [Part], drives: [Drive]) -> Condition {
  name = line.names[0]
  if name == usual.name {
    fail line.problem("a condition can't be named {name}, which is the belt as it's described")
  }

  (friction, grip) = (line.amount(:friction_scale, 100), line.amount(:grip_scale, 100))
  for part in parts {
    match part {
      :run(run) => if not stays_in_range(:friction, run.friction, friction) {
        fail out_of_range(line, :friction, "the run from {run.from} to {run.to}")
      }
      :pulley(pulley) => if not stays_in_range(:drag, pulley.drag, friction) {
        fail out_of_range(line, :drag, "the pulley {pulley.name}")
      }
    }
  }

  if drives.first_where(drive => not stays_in_range(:grip, drive.grip, grip)) is some(drive) {
    fail out_of_range(line, :grip, "the drive {drive.name}")
  }

  Condition { name, friction_percent: friction, grip_percent: grip }
}

fn out_of_range(line: Statement, quantity: Quantity, owner: Str) -> Problem {
  line.problem(
    "this condition takes the {quantity.key} of {owner} out of its range, {quantity.range()}"
  )
}

fn read_places(owner: Statement, places: Map<Text, Place>) -> List<Place> {
  claim if succeeds { are_among(result, places) }

  names = owner.text("at")
  var chosen = Map<Text, Place>()
  for name in names.split(',') {
    if chosen.has(name) { fail owner.problem("at= lists {name} twice") }
    chosen[name] =
      places.get(name) else fail owner.problem("at= lists '{name}', which has no pulley line")
  }

  chosen.values()
}

spec fn are_among(chosen: [Place], places: Map<Text, Place>) -> Bool {
  every place in chosen {
    any _, known in places { identical(known, place) }
  }
}
