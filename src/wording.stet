// How the report names cases and loadings, and writes numbers.
import unicode { Align }
import ./conveyor { Conveyor, Part }
import ./counterweight { Cause }
import ./layouts { Layout }
import ./steps { by_part, by_step }

// As in "grip at head, starting, bags on foot>top (wet)".
pub fn case(conveyor: Conveyor, layout: Layout, cause: Cause) -> Text {
  limit = cause.limit
  (entry, exit) = match by_step(layout, conveyor.parts)[limit.case.step] {
    :pulley(pulley) => (pulley.name, pulley.name)
    :run(run) => (run.from, run.to)
  }

  check = match limit.case.rule {
    :sag_entering => "sag after {entry}"
    :sag_leaving => "sag before {exit}"
    :grip_pulling => "grip at {entry}"
    :grip_holding => "grip at {entry} holding back"
    :strength => "strength at {entry}"
  }

  state = match limit.case.state {
    :moving(motion) => motion.name
    :stopped(_) => "stopped"
  }

  bags = loading(conveyor.parts, by_part(layout, limit.loading))
  "{check}, {state}, {bags}{ending(conveyor, cause.condition)}"
}

// Names a condition at the end of a case or a title, unless there's only the usual one.
pub fn ending(conveyor: Conveyor, condition: Size) -> Text {
  if conveyor.conditions.size == 1 { "" } else { " ({conveyor.conditions[condition].name})" }
}

pub fn carries(part: Part) -> Bool { part is :run(run) and run.bags > 0.0 }

// Says "empty", "full", or which stretches have bags, with runs that meet joined together.
pub fn loading(parts: [Part], is_full: [Bool]) -> Text {
  var stretches = List<(Text, Text)>(), has_room = false
  for at, part in parts {
    :run(run) = part else continue
    if not carries(part) { continue }
    if not is_full[at] {
      has_room = true
    } else if stretches.last() is some((_, end)) and end == run.from {
      stretches[stretches.size - 1].1 = run.to
    } else {
      stretches.push((run.from, run.to))
    }
  }

  if stretches.is_empty() { return "empty" }
  if not has_room { return "full" }
  "bags on " + stretches.map(((from, to)) => "{from}>{to}").join(" and ")
}

pub fn fixed(number: F64, places: Int) -> Text { number.round_to(places).to_fixed(places) }

// `sides` has an l or an r for each column.
pub fn columns(rows: [List<Text>], sides: Str) -> Text {
  alignments = sides.bytes.map(side => if side == 'r' { Align.right } else { Align.left })
  unicode.format_table(rows, alignments).lines().map(line => "  {line}\n").join("")
}
