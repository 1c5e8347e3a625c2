// Small tools that all the shaders use.
import shading { Quad, Rgb, Vec2, abs, cos, fract, rgb, sign, srgb, vec2 }
import ../meters { Outline }
import ../rules/plan { Exit }

// Each exit has a color, and so do the umbrellas that are bound for it.
pub table color_of(exit: Exit) -> Rgb {
  :trams    => srgb(0x2fd6b5)
  :old_town => srgb(0xffc531)
  :station  => srgb(0xff4a3d)
  :offices  => srgb(0x3f9bff)
  :buses    => srgb(0xf56ad8)
}

// Raincoats are muted, so that the umbrellas stand out. `luck` runs from 0 to 1.
pub fn coat_color(luck: F32) -> Rgb {
  hue = rgb(cos(luck * 40), cos(luck * 40 - 0.9), cos(luck * 40 - 2.4))
  (hue * 0.45 + 0.6) * (0.2 + luck * 0.4)
}

pub fn hair_color(luck: F32) -> Rgb {
  rgb(0.02, 0.012, 0.01).mix(rgb(0.55, 0.32, 0.12), luck.powi(3))
}

// A number from 0 to 1 that looks random, for a cell of some pattern.
pub fn hash(cell: Vec2) -> F32 {
  mixed = (cell * vec2(0.1031, 0.0973) + 0.37).map(fract)
  stirred = mixed + mixed.dot(vec2(mixed.y, mixed.x) + 33.33)
  fract((stirred.x + stirred.y) * stirred.x)
}

// How far x is from the nearest whole number, which makes joints, planks and ribs.
pub fn from_seam(x: F32) -> F32 { 0.5 - abs(fract(x) - 0.5) }

pub fn quad_around(outline: Outline, margin: F32) -> Quad {
  Quad.rectangle(outline.center, (outline.half_size + outline.rounding + margin) * 2, 0)
}

// A place on a hipped roof. `rise` is measured in from the eaves and `run` along them, and `facing`
// runs from -1 on the side that's in shade to 1 on the side that's toward the light.
pub data Slope { rise: F32, run: F32, facing: F32 }

pub fn slope_at(roof: Outline, at: Vec2) -> Slope {
  local = at - roof.center
  inset = roof.half_size - local.abs()
  if inset.x < inset.y {
    Slope { rise: inset.x, run: local.y, facing: sign(local.x) * -0.6 }
  } else {
    Slope { rise: inset.y, run: local.x, facing: -sign(local.y) }
  }
}
