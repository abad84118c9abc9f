// Converts between color profiles, as an editor does. It shares none of the coder's arithmetic.
import ./canvas { Color, mixed, per_channel }

// How a profile's samples stand for light, which runs from 0 to 1.
pub type Encoding = srgb | gamma(F64)

pub fn Encoding.decode(self, color: Color) -> Color {
  per_channel(color, sample => {
    part = sample / 255.0
    match self {
      :srgb if part <= 0.04045 => part / 12.92
      :srgb => ((part + 0.055) / 1.055).pow(2.4)
      :gamma(power) => part.pow(power)
    }
  })
}

pub fn Encoding.encode(self, color: Color) -> Color {
  per_channel(color, light => {
    part = light.clamp(0.0, 1.0)
    255.0 * match self {
      :srgb if part <= 0.0031308 => 12.92 * part
      :srgb => 1.055 * part.pow(1.0 / 2.4) - 0.055
      :gamma(power) => part.pow(1.0 / power)
    }
  })
}

pub fn in_linear_light(color: Color, change: fn(Color) -> Color) -> Color {
  Encoding.srgb.encode(change(Encoding.srgb.decode(color)))
}

pub table Conversion | from: Encoding | to: Encoding {
  adobe_to_srgb      | :gamma(2.2)    | :srgb
  srgb_to_adobe      | :srgb          | :gamma(563.0 / 256.0)
  p3_to_srgb         | :srgb          | :srgb
  prophoto_to_srgb   | :gamma(1.8)    | :srgb
}

table weights(conversion: Conversion) -> [Color; 3] {
  :adobe_to_srgb    => [[1.398, -0.398, 0.0], [0.0, 1.0, 0.0], [0.0, -0.043, 1.043]]
  :srgb_to_adobe    => [[0.715, 0.285, 0.0], [0.0, 1.0, 0.0], [0.0, 0.041, 0.959]]
  :p3_to_srgb       => [[1.225, -0.225, 0.0], [-0.042, 1.042, 0.0], [-0.02, -0.079, 1.099]]
  :prophoto_to_srgb => [[2.034, -0.727, -0.307], [-0.229, 1.232, -0.003], [-0.009, -0.153, 1.162]]
}

pub fn Conversion.apply(self, color: Color) -> Color {
  @to.encode(mixed(weights(self), @from.decode(color)))
}
