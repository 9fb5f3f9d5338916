// Reads a printed report back, in the slow model's terms.
import ./description
import ./model { Morning, Placing, Sample, drive_names }
import ./ranking
import ./report { write }

pub fn report_of(text: Str) -> Text {
  conveyor = description.parse(text)
  write(conveyor, ranking.compare(conveyor), true)
}

// The cells of each line under a heading, or no lines if the report doesn't have that heading.
pub fn section(report: Str, heading: Str) -> List<List<Text>> {
  text = report.split_text("\n\n").first_where(each => each.starts_with(heading)) else return []
  text.lines()[1..].map(line => {
    line.split_text("  ").filter(cell => not cell.is_blank()).map(cell => cell.trim() + "")
  })
}

pub fn whole(text: Str) -> Int { text.to_int() else panic("'{text}' isn't a whole number") }
pub fn number(text: Str) -> F64 { text.to_float() else panic("'{text}' isn't a number") }

pub fn placing_of(row: [Text]) -> Placing {
  Placing { drives: row[0].split(',').map(whole), take_up: whole(row[1]) }
}

// Turns "bags on 0>2 and 3>0" into the model's bits.
pub fn loading_of(text: Str) -> Int {
  if text == "empty" { return 0 }
  if text == "full" { return 255 }
  var bits = 0
  for stretch in text.trim_prefix("bags on ").split_text(" and ") {
    (from, to) = (whole(stretch[..1]), whole(stretch[2..]))
    for run in from..if to > from { to } else { to + 4 } { bits |= 3 << (2 * (run % 4)) }
  }

  bits
}

// How a case or a title ends in this condition.
pub fn ending(morning: Morning) -> Text {
  if morning.sample.conditions.is_empty() { "" } else { " ({morning.name})" }
}

// Splits "full (wet)" into "full" and the condition, which has to be named if there's a choice.
pub fn in_morning(sample: Sample, text: Str) -> (Text, Morning) {
  for morning in sample.mornings() {
    if text.strip_suffix(ending(morning)) is some(rest) { return (rest, morning) }
  }

  panic("'{text}' names no condition")
}

// Splits "43 plates, for strength at 1, …" into the 43 and what follows the separator.
pub fn count_and_rest(text: Str, separator: Str) -> (F64, Text) {
  (count, some(rest)) = text.cut_text(separator) else panic("'{text}' has no '{separator}'")
  (number(count.cut(' ').0), rest)
}

// The layout that's listed first and the plates to hang, which are none if it doesn't work.
pub fn first_layout(report: Str) -> (Placing, F64?) {
  row = section(report, "Lightest counterweight")[1]
  for cells in section(report, "Best layout") {
    if cells[0] == "To hang" { return (placing_of(row), count_and_rest(cells[1], ", ").0) }
  }

  (placing_of(row), row[2].to_float())
}

pub const each_drive = "Each drive needs its own: "

// The force of the brake that the fitter is told to put on each drive, against a slide one way. A
// force that names no drive is one brake, which goes on the first.
pub fn brakes(sample: Sample, report: Str, way: Str) -> List<F64> {
  lines = section(report, "Without power").map(cells => cells[0])
  var forces = sample.drives().map(_ => 0.0)
  at = lines.find_where(line => line.starts_with("WARNING: the belt runs {way}")) else return forces
  if lines.get(at + 2)?.strip_prefix(each_drive) is some(list) {
    for item in list.split_text(", ") {
      (force, name) = count_and_rest(item, " N for ")
      forces[drive_names.find(name) else panic("'{name}' isn't a drive")] = force
    }
  } else {
    forces[0] = number(lines[at].trim_suffix(" N to hold it.").cut_last(' ').1 else "")
  }

  forces
}

// The cells of each load case in one condition's table.
pub fn load_cases(report: Str, morning: Morning) -> List<List<Text>> {
  section(
    report,
    "Load cases, with the force in N that the drives give together{ending(morning)}\n",
  )[1..]
}

// The lines that spare plates don't change.
pub fn about_the_lightest(report: Str) -> List<Text> {
  report.split_text("\n\n")
    .filter(part => not part.starts_with("Pulley loads") and not part.starts_with("Tension in N"))
    .flat_map(part => part.lines().map(line => line + ""))
    .filter(line => not line.contains(" spare"))
}
