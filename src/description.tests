import ./samples { ramp }

// What is said of the ramp after one piece of its text is replaced.
fn refusal(from: Str, to: Str) -> Text {
  _ = parse(ramp.replace(from, to)) catch problem {
    return "{problem.line else 0}: {problem.message}"
  }

  "accepted"
}

fn refusal_with(line: Str) -> Text { refusal("carriage=30kg", "carriage=30kg\n{line}") }

test "the parts are in the order of travel, and a run falls back on the belt's settings" {
  conveyor = parse(ramp)
  [:pulley(tail), :run(up), :pulley(head), :run(down)] = conveyor.parts else panic("wrong parts")
  expect (tail.name, head.name) == ("tail", "head")
  expect (up.spacing, up.bags, down.spacing, down.bags) == (1.0, 40.0, 2.0, 0.0)
  expect conveyor.drives[0].places.map(place => place.at) == [2, 0]
  expect (conveyor.belt.strength, conveyor.belt.sag, conveyor.belt.hold) == (20_000.0, 0.02, 0.5)
}

test "a file that was saved on Windows reads the same" {
  expect parse("\u{feff}" + ramp.replace("\n", "\r\n")) == parse(ramp)
}

test "there has to be exactly one tensioning device" {
  rule = "there has to be exactly one tensioning device (a takeup line)"
  expect refusal("takeup", "# takeup") == "0: {rule}, but there's none"
  expect refusal_with("takeup at=head plate=5kg") == "8: {rule}, and line 7 has another"
}

test "the belt has to be one closed loop" {
  rule = "the belt isn't one closed loop"
  expect refusal("run ", "# ") == "0: {rule}: there's no run line"
  expect refusal("run head tail", "run head tial") == "5: {rule}: no run leaves tial"
  expect refusal("run head tail", "run head head") == "5: {rule}: another run also reaches head"
  expect refusal_with("run head x length=1m") == "8: {rule}: another run also leaves head"
  expect refusal_with("run x x length=1m") == "8: {rule}: this run isn't on the loop through tail"
  expect refusal("rise=-7m", "rise=-6.5m") == "0: {rule}: its rises add up to 0.5m, and not to 0m"
}

test "other mistakes" {
  expect refusal("belt ", "# ") == "0: there has to be exactly one belt line, but there's none"
  expect refusal("drive", "#") == "0: there has to be a drive line"
  expect refusal_with("drive main") == "8: there's already a drive named main"
  expect refusal_with("pulley head wrap=9deg") == "8: there's already a pulley named head"
  expect refusal_with("pulley snub wrap=9deg") == "8: no run passes the pulley snub"
  expect refusal("at=head,tail", "at=head,x") == "6: at= lists 'x', which has no pulley line"
  expect refusal("at=head,tail", "at=head,head") == "6: at= lists head twice"
  expect refusal("grip=", "share=1.5 grip=") == "6: share has to be a whole number"
  expect refusal("25m", "6m") == "4: a run can't rise or fall by more than its length"
  expect refusal("spacing=1m", "") == "4: this run needs spacing=, since the belt line has none"
}
