// The descriptions of conveyors that several tests share.

// A climb, with numbers that are easy to work by hand.
pub const ramp = """
  belt speed=2m/s mass=10kg/m strength=20kN start=4s brake=2s friction=0.05 rollers=5kg/m spacing=1m
  pulley tail wrap=180deg drag=100N mass=40kg
  pulley head wrap=180deg drag=100N mass=40kg
  run tail head length=25m rise=7m bags=40kg/m
  run head tail length=25m rise=-7m spacing=2m
  drive main at=head,tail grip=0.35 efficiency=80%
  takeup at=tail,head plate=20kg carriage=30kg
  """

// The same, but carrying its bags downhill.
pub const descent: Text = ramp.replace("7m bags", "-7m bags").replace("-7m spacing", "7m spacing")

// A descent on a slider bed. Its friction does much of the braking, but only half of that is
// trusted once the belt has stopped.
pub const chute = """
  belt speed=1m/s mass=10kg/m strength=20kN start=5s brake=5s
  pulley top wrap=180deg
  pulley foot wrap=180deg
  run top foot length=25m rise=-7m bags=40kg/m friction=0.2 rollers=0kg/m spacing=0m
  run foot top length=25m rise=7m friction=0.03 rollers=3kg/m spacing=1m
  drive main at=foot grip=0.35 efficiency=80%
  takeup at=top plate=20kg
  """

// A gentler descent, which its friction holds.
pub const gentle_chute = """
  belt speed=1m/s mass=10kg/m strength=20kN start=5s brake=5s
  pulley top wrap=180deg
  pulley foot wrap=200deg drag=60N
  run top foot length=25m rise=-3m bags=40kg/m friction=0.25 rollers=0kg/m spacing=0m
  run foot top length=25m rise=3m friction=0.03 rollers=3kg/m spacing=1m
  drive main at=foot grip=0.35 efficiency=80%
  takeup at=top plate=10kg
  """

// The same, with a wet morning on which it runs away.
pub const wet_chute: Text = gentle_chute + "\ncondition wet friction=40% grip=50%"

// A short slider bed, whose carriage is heavy enough by itself.
pub const level = """
  belt speed=1m/s mass=10kg/m strength=3kN start=5s brake=5s friction=0.05 rollers=0kg/m spacing=0m
  pulley tail wrap=180deg
  pulley head wrap=180deg
  run tail head length=30m bags=30kg/m
  run head tail length=30m
  drive main at=head grip=0.5 efficiency=80%
  takeup at=tail plate=10kg carriage=200kg
  """

// A long, gentle climb with two drives, which has more friction and less grip in a frost.
pub const frosty = """
  condition frost friction=180% grip=62.5%
  belt speed=1.5m/s mass=12kg/m strength=30kN start=6s brake=6s friction=0.03 rollers=5kg/m spacing=1m
  pulley tail wrap=180deg
  pulley head wrap=210deg drag=120N mass=50kg
  pulley snub wrap=220deg drag=100N mass=40kg
  pulley bend wrap=180deg
  run tail head length=80m rise=4m bags=40kg/m
  run head snub length=5m rise=-1m
  run snub bend length=10m rise=-2m
  run bend tail length=67m rise=-1m spacing=2m
  drive first at=head grip=0.35 efficiency=85% share=2
  drive second at=snub grip=0.3 efficiency=80%
  takeup at=bend,tail plate=20kg carriage=40kg
  """

// The two longer examples, which README.md quotes from.
pub const terminal: Str = embed "../examples/terminal.belt"
pub const mornings: Str = embed "../examples/mornings.belt"

// Adds `spare` to a description's takeup line.
pub fn with_spare<T: Shown>(description: Str, spare: T) -> Text {
  description.replace("plate=", "spare={spare} plate=")
}
