// The layers' colors, which run from meadow green to snow as they do on a map.

pub data Tint { red: F64, green: F64, blue: F64 }
pub Tint is vector

fn Tint.new(red: F64, green: F64, blue: F64) -> Tint { Tint { red, green, blue } }

const ramp = [
  Tint(126.0, 168.0, 116.0),
  Tint(184.0, 201.0, 126.0),
  Tint(233.0, 208.0, 138.0),
  Tint(217.0, 164.0, 122.0),
  Tint(250.0, 249.0, 246.0),
]

const shade = Tint(52.0, 48.0, 74.0)

pub fn of_layer(index: Int, count: Int) -> Tint {
  along = F64(index * (ramp.size - 1)) / F64(count - 1)
  below = along.floor().to_int_clamped(0, ramp.size - 2)
  ramp[below].toward(ramp[below + 1], along - F64(below))
}

fn Tint.toward(self, other: Tint, share: F64) -> Tint { self + (other - self) * share }

pub fn Tint.shaded(self, share: F64) -> Tint { @toward(shade, share) }

pub fn Tint.css(self) -> Text { "rgb({@red.round()} {@green.round()} {@blue.round()})" }
