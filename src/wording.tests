import ./description

const hills = """
  belt speed=1m/s mass=9kg/m strength=9kN start=1s brake=1s friction=0 rollers=0kg/m spacing=1m
  pulley a wrap=180deg
  run a b length=9m bags=9kg/m
  run b c length=9m bags=9kg/m
  run c d length=9m bags=9kg/m
  run d a length=9m
  drive main at=a grip=0.3 efficiency=90%
  takeup at=a plate=9kg
  """

// There's an x or a dot for the pulley, and for each run.
fn named(marks: Str) -> Text {
  loading(description.parse(hills).parts, marks.bytes.map(mark => mark == 'x'))
}

expect named("x...x") == "empty"
expect named(".xxx.") == "full"
expect named(".xx..") == "bags on a>c"
expect named(".x.xx") == "bags on a>b and c>d"
expect fixed(-0.001, 2) == "0.00"
